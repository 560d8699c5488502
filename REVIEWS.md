# Reviews

## 2027-01-08, after "Undo a cancellation"

One bug, in a message. I found no way to break a noise limit, promise a room or a piece twice, or put back anything but the booking that was canceled. Cases are in the sample building, with The Amps in Studio A 11:00-13:00 with Drum kit #1, unless they say otherwise.

### What I tried
- **The built program, on a terminal:** undoing twice, from another day, in a long list, at a booking's end and a minute later, and after retyping it. Also an offer that lapses, odd names, extreme dates and numbers, small screens, and two desks taking one room at once.
- **Files:** cut short, empty, doubled, with repeated keys, replaced while in use, and reached through links. Each was read correctly or reported.
- **150 kills during a change of date,** to an earlier day or a later one. 72 left it unfinished, and every restart had one booking, on one list.
- **About 4,000 random bookings, changes, cancellations and undos** at two desks, in a copy that differed only in its clock. A separate model checked rooms, noise, each piece's moves and what was put back.
- **Size:** 60 rooms with a year of bookings, and 2,000 chairs lent 100 at a time. The slowest answer took 3 s.

### Bug
**1. A refused undo gives advice that loses the booking for good.**
- Input: at 09:00, also book Choir, 18 people, in the Recital Room 15:00-16:00. In building.json, make that room hold 15. Cancel The Amps by mistake, and press `u`. Do as the answer says, by canceling Choir, and press `u` again.
- Right answer: the refusal doesn't advise canceling at this desk, or warns that it would forget The Amps. README.md says "you can press `u` again once that's resolved", and the ticket's aim is that a wrongly canceled group's figures aren't lost.
- What it did: the first `u` said "Can't put back The Amps (Studio A, 11:00-13:00). Choir (Recital Room, 15:00-16:00) no longer fits. Recital Room only holds 15. Cancel a booking or correct building.json." The second said "Can't put back Choir ...", and The Amps were gone. Remembering only the last cancellation is what the ticket asks, so the fault is in the advice. Changing Choir with `e` does let `u` work, but the desk doesn't mention that.

### For the owner to decide
I saw each of these. They look deliberate, or are named in README.md or NOTES.md, but could hurt a user.

1. **A group with gear may have only seconds to be put back.** Canceled at 12:00:57, The Amps were refused at 12:01, since the kit counts as gone. A new booking with a kit was offered from 12:45. The same happens just before a move is due: canceled at 10:30:57, refused at 10:31. The ticket has `u` work until the end, and the desk says "Press u to undo." with no hint of hurry.
2. **The selection can slip to another group.** With One, Two and Three listed and Two selected, another desk cancels One. Within 5 s Three is selected, and `x` `y` cancels Three. The question does name Three.
3. **Canceling whoever is in the way of an undo replaces what's remembered.** If Other has since taken Studio A, and this desk cancels Other to make room, `u` puts back Other.
4. **`u` after retyping gives a group two rooms,** with no warning. Cancel a quartet with no gear, book it again for that time in another room, and press `u`.
5. **A list can give a "by" time that's too late.** The kit is in Studio A until 12:00, and then in Studio C for one group at 12:30 and another at 13:00. Cancel the 12:30 group at 12:00, and undo at 12:01. The list says "12:00 Move ... by 13:00". The desk said to give out the list without that group, and doesn't say to replace it.
6. **One save by a clock that's fast spoils the day's gear.** After a booking made with the clock at 21:00, and the clock put right to 09:00, no kit was offered before 21:30. Canceling The Amps left their 10:30 move on the list, and `u` said "Their booking is over." The desk never mentions the clock.
7. **One booking that no longer fits, even a finished one, takes every job off the day's list.** Mended at 10:45, the list had a 10:30 move that it had never shown.
8. **Deleting moving_times.json undoes an edit.** A kit's move that had gone from 10:30 to 10:00 was back at 10:30 when the desk started at 10:15.
9. **In a building that's open at night,** a 23:30 move is only on the next day's list. A kit was promised for 01:00 in one room and 02:00 in another on the night that the clocks go forward. And after the hours were lengthened on a day that kept its 120 minutes, a kit that left at 24:00 was fetched from the store at 00:20.

### What's called proved
I planted four slips in a copy, and all the claims still proved. The committed program gets all four right, and README.md now says where those proofs stop.

| Slip | Tests |
|-|-|
| A change to an earlier date skips its record and saves the old day first, so a crash would lose the booking | Pass |
| Taking an offer for a new booking ignores the 15 minutes' limit on a start that has passed | Pass |
| A group that's under way is refused every change | Fail |
| A change's offers are worked out with the old booking still in the day | Fail |
