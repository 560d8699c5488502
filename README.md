# Rehearsal Room Booking Form

This is a full-screen terminal program for the front desk of a rehearsal building. You enter a group's size, loudness, noise limit, gear and preferred time. It offers the rooms that suit them, and says which room, gear or neighbor rules out the others. Then it saves the booking, and a setup list that tells the staff what to carry where.

## Make a first booking

Build the program, and start it on a new folder. It puts a sample building there.

    stet build
    tmp/main data

1. Press `n` to open the form, and type `The Amps`.
2. Press Tab four times to reach Date, and type `2040-03-02`.
3. Press Tab to reach Start, and type `11`.
4. Press Tab twice to reach Drum kit, and type `1`.
5. Press Enter to see the offers. The first is Studio B, 11:00-13:00.
6. Press Enter to take it. The desk says "Booked The Amps (Studio B, 11:00-13:00). The setup list is saved."
7. Press `q` to quit.

The staff's list is now in data/setup/2040-03-02.txt, ready to print:

    Setup list for Fri 2040-03-02

    10:30  Move Drum kit #1 from the store to Studio B by 11:00
    11:00  Have Studio B ready for The Amps (4 people, until 13:00) with Drum kit #1
    13:00  Move Drum kit #1 from Studio B to the store

## Use the desk

| Screen | Keys |
|-|-|
| Bookings | `n` starts a booking, `e` changes the selected one and `x` cancels it. `u` undoes the last cancellation. `s` shows the setup list and `q` quits. Left and Right change the day, and `t` goes to today. Page Up and Page Down scroll a long chart of rooms. |
| Form | Tab, Up and Down choose a field. Type over it, or step it with Left and Right. Enter finds rooms, and Esc discards the form. |
| Offers | Up and Down choose, Enter takes the offer, and Esc goes back to the form. Tab moves to the refusals, to scroll them. |

**Booking.** A group that walks in can be booked from up to 15 minutes ago. A room that's refused is offered at the nearest time that works in steps of 15 minutes, or if there's none, at the nearest minute. The nearest offers come first, and of those, the smallest room.

**Changing.** Nothing changes until you take an offer. Until 15 minutes after its start, anything about a booking can change, including the date. It gets the offers that a new request would if it were canceled, with its own room first if that's free as asked, and on the same day it keeps the pieces of gear that can serve. After that, through the minute of its end, only the name and the minutes can change. If a longer stay is refused, the desk offers the latest end that works, in steps of 15 minutes.

**Undoing.** From any day, `u` puts back the booking that this desk canceled last, through the minute of its end. The desk remembers it until it's put back, you cancel another, or you quit. Undo at once if the group has gear, since `u` is refused once a piece has left or can't arrive in time. It's also refused if something else is now in the way, or the day has a booking that no longer fits. Change that booking or correct the building, and press `u` again. Canceling it would lose the one that you want back, and the desk then warns of that.

**The setup list.** A move that has begun is never taken back. If anything that you save changes the moves of gear that's out, the desk says to give the staff the new list.

**Several desks** on one computer can share a folder. If another desk changes or cancels your selected booking, yours says so, and `e` and `x` do nothing until you choose a booking again.

## Describe your building

Edit building.json in the desk's folder. It has this form:

    {
      "hours": "09:00-23:00",
      "rooms": { "Studio A": { "holds": 6 }, "Studio B": { "holds": 5 } },
      "wall_losses": { "Studio A": { "Studio B": 50 } },
      "gear": { "Drum kit": { "count": 2, "move_minutes": 30 } }
    }

A wall's loss is in decibels, and applies both ways. Here a drummer at 105 dB in Studio A is heard at 55 dB in Studio B, which rules that room out for a quartet with a limit of 35. Neighbors that play together add up by their power, so two at 42 dB are just over a limit of 45. **A pair of rooms that isn't listed counts as soundproof,** so list every pair that sound gets between, even if they don't touch.

A new moving time counts from when any desk first sees it. A day takes it only if none of its moves of that kind has begun by then, under either time. Otherwise the day keeps its old time, and its screen says so. Other edits apply at once. While any day from today on has a booking that no longer fits, the bookings screen gives the first such date and how many there are.

The desks write the folder's other files, so back them up together and leave them as they are. Each day has a file in bookings/ and a list in setup/, and moving_times.json records the edits to moving times. If a change of date is interrupted, bookings/unfinished-change records it, and the desks warn that the group may be listed twice until one of them can finish it. A desk from before bookings could be changed wouldn't finish it, so upgrade every desk together.

## Limits

- The rooms, wall losses and gear are only as right as your building.json. The sample's figures are made up.
- A wall has one loss and a group has one level, in whole decibels, though real walls stop less bass than treble.
- Nobody rehearses past midnight. A move that has to start the night before is on its booking's list, and not on the previous day's.
- There are always enough staff, so several moves may fall at the same time.
- Desks that share a folder are on one computer. On a network drive, the folder's lock may not keep two computers apart, and a booking could be lost.
- Staff are taken to make a day's moves even while its list only says to ask the front desk, since they may have printed it earlier. Those moves count as begun when their minutes pass, and are listed again once the day is mended, so check where the gear is if the staff never had the list. If a new moving time broke the day, putting it back no longer mends the day once a move of that kind is due.
- Don't lengthen the hours on a day that keeps a longer moving time. The night is checked against the times in building.json, so that day's last move could run into the next day's first.
- Only the places in a file's begun moves are checked, so one whose minute is edited by hand is still listed.
- Times go by the wall clock. If the building is open when the clocks go forward, gear can be promised with no real time to move it.

## What's proved

The compiler proves these for every input. `stet prove` checks them.

- **The check.** Every offer passes one check, as does every day that a booking, a change or an undo saves. It accepts a booking exactly when every group stays within its noise limit, no room or piece of gear is promised twice, counting moving time, each room is open and holds its group, and each piece exists and can reach the groups that haven't finished. Sound is rounded up, so a total that's a few millionths under a limit can be refused. Canceling can't break a day that passes.
- **The search,** given a day and the time. A new booking is for the group, length and gear that were asked for, and starts no more than 15 minutes ago. Each room is offered as asked or refused for a real cause, and a refusal for noise names just the groups that are heard. Other times are chosen and ordered as described above, and a room is only left out if no minute that's still to come works.
- **Saving.** Each day is saved as it was read, but for the booking concerned, and an operation succeeds only once the bookings and then the setup list are saved. A day is only taken for empty if its file says so, or it has neither file.
- **Changing.** A booking that's over isn't changed, and one that's under way only gets a new name or end. That end is offered exactly when it works, and otherwise the latest end that does, in steps of 15 minutes back to the present end. The steps that move a booking to another date are in a safe order, and a desk that finishes them removes the old booking only once the new one is saved. That every change of date takes those steps is only tested.
- **Undoing.** `u` puts back only the cancellation that the desk remembers, exactly once, and never after the minute of its end.
- **The setup list** of a day that has always passed the check, before it's put into words. It has a job for every booking, in order of time. Staff who follow it have each piece in its room on time, and back in the store at the end. No booking, change, cancellation, undo or new moving time alters the moves that have begun.
- **The timer** that reads the files again never changes the form, the offers or the last answer, and never moves the selection to another booking.

## What's only tested

`stet test --scripts` runs the tests, which include the example above.

- Decibels are turned into power correctly, which the noise proof relies on. That's compared with floating point for every level and limit.
- The screens and messages say the right thing, and pass the right request, day and minute to the proved code. That includes an offer whose 15 minutes run out while it's on the screen, the selection, the advice about the new list, and the warnings about undoing and about days that no longer fit.
- Of the pieces that can come, those that a booking already has or that are used in its room are lent first. A change before a group is under way gets a new request's offers, a group that's under way may ask for a change at all, and an undo isn't refused without cause.
- The text of the setup list can be followed, piece by piece, through generated days and buildings.
- A change to an earlier or a later date leaves exactly one booking, and lists that agree, wherever the desk is killed. For a later date, tests also fail the disk and cut the power.
- The lock keeps desks apart, the desk's answer matches the file when the disk fails, and a list that's out of date is repaired. These tests try a sample of the possible faults.
- Files read back the same, old ones still open, and a day that fails the check keeps its begun moves. Edits to moving times are recorded, and each day gets the right ones.
- One day's moves end before the next day's begin, which is checked whenever building.json is read.
