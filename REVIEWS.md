# Reviews

## 2027-01-08, after "Undo a cancellation"

One bug, in a message. I found no way to break a noise limit, promise a room or a piece twice, or put back anything but the booking that was canceled. Cases are in the sample building, with The Amps in Studio A 11:00-13:00 with Drum kit #1, unless they say otherwise.

### What I tried
- **The built program, on a terminal:** undoing twice, from another day, in a long list, at a booking's end and a minute later, and after retyping it. Also an offer that lapses, odd names, extreme dates and numbers, small screens, and two desks taking one room at once.
- **Files:** cut short, empty, doubled, with repeated keys, replaced while in use, and reached through links. Each was read correctly or reported.
- **150 kills during a change of date,** to an earlier day or a later one. 72 left it unfinished, and every restart had one booking, on one list.
- **About 4,000 random bookings, changes, cancellations and undos** at two desks, in a copy that differed only in its clock. A separate model checked rooms, noise, each piece's moves and what was put back.
- **Size:** 60 rooms with a year of bookings, and 2,000 chairs lent 100 at a time. The slowest answer took 3 s.

### Bug
**1. A refused undo gives advice that loses the booking for good.**
- Input: at 09:00, also book Choir, 18 people, in the Recital Room 15:00-16:00. In building.json, make that room hold 15. Cancel The Amps by mistake, and press `u`. Do as the answer says, by canceling Choir, and press `u` again.
- Right answer: the refusal doesn't advise canceling at this desk, or warns that it would forget The Amps. README.md says "you can press `u` again once that's resolved", and the ticket's aim is that a wrongly canceled group's figures aren't lost.
- What it did: the first `u` said "Can't put back The Amps (Studio A, 11:00-13:00). Choir (Recital Room, 15:00-16:00) no longer fits. Recital Room only holds 15. Cancel a booking or correct building.json." The second said "Can't put back Choir ...", and The Amps were gone. Remembering only the last cancellation is what the ticket asks, so the fault is in the advice. Changing Choir with `e` does let `u` work, but the desk doesn't mention that.

### For the owner to decide
I saw each of these. They look deliberate, or are named in README.md or NOTES.md, but could hurt a user.

1. **A group with gear may have only seconds to be put back.** Canceled at 12:00:57, The Amps were refused at 12:01, since the kit counts as gone. A new booking with a kit was offered from 12:45. The same happens just before a move is due: canceled at 10:30:57, refused at 10:31. The ticket has `u` work until the end, and the desk says "Press u to undo." with no hint of hurry.
2. **The selection can slip to another group.** With One, Two and Three listed and Two selected, another desk cancels One. Within 5 s Three is selected, and `x` `y` cancels Three. The question does name Three.
3. **Canceling whoever is in the way of an undo replaces what's remembered.** If Other has since taken Studio A, and this desk cancels Other to make room, `u` puts back Other.
4. **`u` after retyping gives a group two rooms,** with no warning. Cancel a quartet with no gear, book it again for that time in another room, and press `u`.
5. **A list can give a "by" time that's too late.** The kit is in Studio A until 12:00, and then in Studio C for one group at 12:30 and another at 13:00. Cancel the 12:30 group at 12:00, and undo at 12:01. The list says "12:00 Move ... by 13:00". The desk said to give out the list without that group, and doesn't say to replace it.
6. **One save by a clock that's fast spoils the day's gear.** After a booking made with the clock at 21:00, and the clock put right to 09:00, no kit was offered before 21:30. Canceling The Amps left their 10:30 move on the list, and `u` said "Their booking is over." The desk never mentions the clock.
7. **One booking that no longer fits, even a finished one, takes every job off the day's list.** Mended at 10:45, the list had a 10:30 move that it had never shown.
8. **Deleting moving_times.json undoes an edit.** A kit's move that had gone from 10:30 to 10:00 was back at 10:30 when the desk started at 10:15.
9. **In a building that's open at night,** a 23:30 move is only on the next day's list. A kit was promised for 01:00 in one room and 02:00 in another on the night that the clocks go forward. And after the hours were lengthened on a day that kept its 120 minutes, a kit that left at 24:00 was fetched from the store at 00:20.

### What's called proved
I planted four slips in a copy, and all the claims still proved. The committed program gets all four right, and README.md now says where those proofs stop.

| Slip | Tests |
|-|-|
| A change to an earlier date skips its record and saves the old day first, so a crash would lose the booking | Pass |
| Taking an offer for a new booking ignores the 15 minutes' limit on a start that has passed | Pass |
| A group that's under way is refused every change | Fail |
| A change's offers are worked out with the old booking still in the day | Fail |

## 2027-01-08, a second look

One small bug, in the form. I found nothing that breaks a rule about noise, rooms or gear. The code hasn't changed since the review above, so its bug stands. Cases start as they do there.

### What I tried
All of it was in the built program, on a terminal.
- **The form and the offers:** going back and typing again, times between the quarter hours, pasted text, names in other scripts, keys typed ahead, the mouse, and refusals taller than the screen.
- **Upgrades:** 60 days of random bookings and cancellations, made by the programs at 070198d and 1b587c0 as the hours passed. This version opened every one, with the same setup list.
- **Files:** unknown keys, a newer version, a byte order mark, a day copied to another date, folders removed while in use, a limit on file size, and a lock that's never released. Each was read correctly or reported, apart from the copied day below.
- **Time:** a desk left on past midnight, finished bookings, and past days after an edit to the building.
- **Size:** one group borrowing 300 chairs on a busy day got its offers in 0.5 s, and one borrowing 1,000 in 8 s.

### Bug
**1. After going back from the offers, typing adds to the field and doesn't replace it.**
- Input: press `e` on The Amps, Tab to Start, type `14` and press Enter. To try another time, press Esc, type `15`, and press Enter twice.
- Right answer: they're changed to 15:00-17:00. README.md says to "type over" a field, and that's what happens if you leave the field and come back to it first.
- What it did: the field became `1415`, which is a valid time, and the answer was "Changed The Amps (Studio A, 11:00-13:00) to The Amps (Studio A, 14:15-16:15)." The screen shows the wrong figure, but nothing warns of it. A new booking does the same, in whichever field was typed in last: People `1` and then `2` booked the Live Room for 12, and Drum kit `2` and then `1` asked for 21.

### For the owner to decide
I saw each of these. They look deliberate, or follow from README.md or NOTES.md, but could hurt a user.

1. **"No room suits them that day." can be untrue.** The Recital Room is free only 14:00-16:00, and 15 people ask for two hours from 13:40. They get that answer, though asking for 14:00 is offered the room. So does a request for 14:00 when it's free 13:50-15:55. README.md gives the steps of 15 minutes, but the screen doesn't, so a group could be turned away.
2. **A new booking can change a move of gear that's out, with no advice to give the staff the new list.** At 12:55, book Studio A from 13:00 with a kit. That drops the 13:00 move to the store, and the answer ends at "The setup list is saved." Staff with the earlier list would carry the kit away. Canceling, changing and undoing all give that advice, so its absence suggests that the old list will do.
3. **Canceling a finished booking says "Press u to undo.", though `u` can't work.** Canceled at 13:05, The Amps were refused at once as over, and their figures were gone. The ticket asks for both answers, and nothing warns before `y`.
4. **Two bookings that no longer fit stop each other from being changed.** Book Studio A twice tomorrow, and rename it in building.json. Changing either is refused because of the other. Canceling one lets the other move, but `u` is then refused, so the canceled group has to be retyped.
5. **Looking at a past day can overwrite its setup list.** After Studio A was renamed, pressing Left replaced yesterday's list with "Ask the front desk ...". The desk advised canceling yesterday's booking, which couldn't be undone.
6. **A desk left on overnight stays on yesterday,** with its setup list. Only "(today)" goes from the title. A new booking is for yesterday too, and is told "It's too late to book Studio A from 09:00."
7. **A neighbor that nobody could hear can rule out a room.** With 100 dB in Studio A and 70 dB in the Drum Booth, a limit of 50 was refused Studio B for "51 dB", from 50 dB and -5 dB. The true level is 50.00001 dB. The form steps levels by 5, so being exactly at a limit is common.
8. **Copying a day's file to repeat it next week spoils that day's gear.** A copy of a day that was last saved at 18:00 offered no kit before 18:30, a week ahead, because it "can't get there in time". README.md doesn't invite copying, but the desk accepts the file without a word.
