# Rehearsal Room Booking Form

A full-screen form for the front desk. Enter a group's size, loudness, noise limit, gear and preferred time. It offers the rooms that suit them, at that time or the nearest one that works, and says which room, gear or neighbor rules out the others. Then it saves the booking, and a setup list for the staff.

    stet build
    tmp/main data

`data` is the desk's folder, and a new one starts with a sample building. Several desks on one computer can share a folder. On a network drive, the folder's lock may not keep two computers apart.

| In the folder | What it has |
|-|-|
| building.json | The hours, rooms, wall losses and gear. Edit it to match your building |
| bookings/DATE.json | One day's bookings, each with the moves that had already taken its gear from the group before |
| setup/DATE.txt | That day's setup list, ready to print |

## Keys

| Screen | Keys |
|-|-|
| Bookings | `n` starts a booking, `x` cancels the selected one, `s` shows the setup list and `q` quits. Left and Right change the day, and `t` goes to today |
| Form | Tab, Up and Down choose a field. Type over it, or step it with Left and Right. Enter finds rooms, and Esc discards the form |
| Offers | Up and Down choose, Enter books, and Esc goes back to the form. Tab moves to the refusals, to scroll them |

If the chart has more rooms than fit, Page Up and Page Down scroll it.

## The building

    {
      "hours": "09:00-23:00",
      "rooms": { "Studio A": { "holds": 6 }, "Studio B": { "holds": 5 } },
      "wall_losses": { "Studio A": { "Studio B": 50 } },
      "gear": { "Drum kit": { "count": 2, "move_minutes": 30 } }
    }

A wall's loss is in decibels, and applies both ways. **A pair of rooms that isn't listed counts as soundproof,** so list every pair that sound gets between, even if they don't touch. Here a drummer at 105 dB in Studio A is heard at 55 dB in Studio B, and a quartet that asks for that room is told:

    Studio B is too noisy: 55 dB at 13:00 against a limit of 35, from Dana in Studio A (55 dB).

Neighbors that play at the same time add up by their power, so two at 42 dB are just over a limit of 45.

## What's proved

**The check.** Every offer and new booking goes through one check, and so does a saved day each time that it's read. It's proved to accept a booking exactly when all of these would still hold for that day:

- Every group, old or new, is within its noise limit in every minute of its booking. Each neighbor's power is rounded up to a millionth of the limit, so a total that's a few millionths under it can be refused.
- No room has two groups at once.
- No piece of gear has two groups at once, and a piece that changes rooms has its moving time in between.
- Each group's room exists, is open and holds it, and each of its pieces exists.
- A move that had begun when a group booked leaves time for the piece to reach them.

Making a booking only ever saves a day on which those hold, and taking a booking out can't break them.

**Offers and refusals.**

- An offer or a booking is for the group and the length that were asked for, with exactly the kinds and counts of gear.
- Every room is either offered at the preferred time or refused, and never both.
- A refusal has a real cause. The room, piece or group that it names is too small, closed, missing, listed twice, taken, late or over its limit, or the time has passed, or too few pieces of that kind are owned, are free or can arrive.
- A refusal for noise names every group that's heard at that time, and no other.
- No booking starts more than 15 minutes before it's made.
- A refused room is offered at the nearest time that works, if there's one still to come that day in steps of 15 minutes. The later wins a tie.
- The nearest offers come first, and of those, the smallest room.

**The setup list** of a day that passes the check, as far as its moves and jobs, before they're put into words.

- It has a job for every booking, and is in order of time.
- Staff can make each piece's moves one after another, from the store and back to it. If each starts at its listed minute and takes the moving time, every group has its pieces from its start to its end.
- A new booking leaves the moves before the current minute as they were, and adds none. For a booking that's already over when it's made, that rests on a check at run time, which refuses it otherwise.

Canceling can change a move that has begun. The list is then proved to work from the start of the day, but not from where the staff have left the gear, so the desk has to tell them. An edit to a moving time can do that too, or shift a move that hasn't been made to a minute that has passed, with no warning.

**Saving.** Booking saves every booking that it read for that day, and the new one. Canceling saves all but the one. Either succeeds only once the bookings and then their setup list are saved, and nothing else saves a day. Neither takes a file that can't be read for an empty day, though a missing one counts as that. Both go by what building.json says, and the sample is only written to a folder that has no bookings.

**The screen.** The timer that reads the files again never changes the form, the offers or the answer to the last booking.

## What's only tested

- Turning decibels into power, which the noise proof relies on. It's compared with floating point for every level and limit.
- Which of the pieces that can come are chosen.
- The wording of refusals, with the levels that they give.
- The text of the setup list. Tests follow it piece by piece through generated days and buildings, with bookings made and canceled as the day goes by.
- That a saved file reads back the same, that the lock keeps desks apart, and that a list that's out of date is repaired. Tests book and cancel at several desks at once, with crashes and a failing disk, on a sample of the possible faults.
- That the desk's answer matches the file, wherever the disk fails in a booking or a cancellation.
- That one day's moves of gear end before the next day's begin. This is checked whenever building.json is read.
- The form and the screens, and that they pass on the right request, date and minute.

The offers, their times and their order are also compared with a minute-by-minute model, in generated buildings.
