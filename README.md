# Rehearsal Room Booking Form

A full-screen form for the front desk. Enter a group's size, loudness, noise limit, gear and preferred time. It offers the rooms that suit them, at that time or the nearest one that works, and says which room, gear or neighbor rules out the others. Then it saves the booking, and a setup list for the staff.

    stet build
    tmp/main data

`data` is the desk's folder, and a new one starts with a sample building. Several desks can share a folder.

| In the folder | What it has |
|-|-|
| building.json | The hours, rooms, wall losses and gear. Edit it to match your building |
| bookings/DATE.json | One day's bookings, each with the moves that had already taken its gear from the group before |
| setup/DATE.txt | That day's setup list, ready to print |

## Keys

| Screen | Keys |
|-|-|
| Bookings | `n` starts a booking, `x` cancels the selected one, `s` shows the setup list and `q` quits. Left and Right change the day, and `t` goes to today |
| Form | Tab, Up and Down choose a field. Type over it, or step it with Left and Right. Enter finds rooms, and Esc discards the form |
| Offers | Up and Down choose, Enter books, and Esc goes back to the form. Tab moves to the refusals, to scroll them |

## The building

    {
      "hours": "09:00-23:00",
      "rooms": { "Studio A": { "holds": 6 }, "Studio B": { "holds": 5 } },
      "wall_losses": { "Studio A": { "Studio B": 50 } },
      "gear": { "Drum kit": { "count": 2, "move_minutes": 30 } }
    }

A wall's loss is in decibels, and applies both ways. **A pair of rooms that isn't listed counts as soundproof,** so list every pair that sound gets between, even if they don't touch. Here a drummer at 105 dB in Studio A is heard at 55 dB in Studio B, and a quartet that asks for that room is told:

    Studio B is too noisy: 55 dB at 13:00 against a limit of 35, from Dana in Studio A (55 dB).

Neighbors that play at the same time add up by their power, so two at 42 dB are just over a limit of 45.

## What's proved

Every offer and new booking goes through one check. It's proved to accept a booking exactly when all of these would still hold for that day:

- Every group, old or new, is within its noise limit in every minute of its booking.
- No room has two groups at once.
- No piece of gear has two groups at once, and a piece that changes rooms has its moving time in between.
- Each group's room exists, is open and holds it, and each of its pieces exists.

Making a booking only ever saves a day on which those hold, and taking a booking out can't break them. When the check refuses, the room, piece or group that it names really is too small, closed, missing, listed twice, taken or over its limit.

## What's only tested

- Turning decibels into power, which the noise proof relies on. It's compared with floating point for every level and limit.
- The search: choosing pieces, allowing for short notice, and finding and ordering other times. The rooms that it offers at the preferred time are compared with a minute-by-minute model.
- The wording of refusals, with the levels and the list of noisy neighbors.
- The setup list, which tests follow piece by piece through generated days, with bookings made and canceled as the day goes by. They check that gear is on time, that a new booking leaves the moves that have begun alone, and that gear is refused only if too few pieces can come.
- That one day's moves of gear end before the next day's begin. This is checked whenever building.json is read.
- Reading and saving the files, with several desks at once, crashes and a failing disk.
- The form and the screens.
