# Rehearsal Room Booking Form

A full-screen form for the front desk. Enter a group's size, loudness, noise limit, gear and preferred time. It offers the rooms that suit them, at that time or the nearest one that works, and says which room, gear or neighbor rules out the others. Then it saves the booking, and a setup list for the staff. A booking can be changed without giving it up, and a cancellation can be undone.

    stet build
    tmp/main data

`data` is the desk's folder, and a new one starts with a sample building. Several desks on one computer can share a folder.

| In the folder | What it has |
|-|-|
| building.json | The hours, rooms, wall losses and gear. Edit it to match your building |
| moving_times.json | The desks' record of each edit to a moving time, and when it was first seen. Leave it as it is, and back it up with the bookings |
| bookings/DATE.json | One day's bookings and moving times, and the moves that had begun by its last change |
| bookings/unfinished-change | Only there while a booking is being moved to another date. Leave it for the desks to finish |
| setup/DATE.txt | That day's setup list, ready to print |

**A day that has a setup list but no bookings file** counts as one whose file can't be read. The desk names the missing file, takes no booking for that day and leaves its list alone. If that day is today, the program doesn't start. Restore the file, or delete the list to make the day empty.

**A file whose begun moves don't lead on** from the store, one to the next, can't be read either. The desk names the move, and leaves the file and its list alone.

## Keys

| Screen | Keys |
|-|-|
| Bookings | `n` starts a booking, `e` changes the selected one and `x` cancels it. `u` undoes the last cancellation. `s` shows the setup list and `q` quits. Left and Right change the day, and `t` goes to today |
| Form | Tab, Up and Down choose a field. Type over it, or step it with Left and Right. Enter finds rooms, and Esc discards the form |
| Offers | Up and Down choose, Enter takes the offer, and Esc goes back to the form. Tab moves to the refusals, to scroll them |

The selection stays on its booking, whatever other desks do to the rest. If another desk cancels or changes that one, the desk says so, and `e` and `x` do nothing until you choose a booking with Up or Down.

If the chart has more rooms than fit, Page Up and Page Down scroll it.

## The building

    {
      "hours": "09:00-23:00",
      "rooms": { "Studio A": { "holds": 6 }, "Studio B": { "holds": 5 } },
      "wall_losses": { "Studio A": { "Studio B": 50 } },
      "gear": { "Drum kit": { "count": 2, "move_minutes": 30 } }
    }

A wall's loss is in decibels, and applies both ways. **A pair of rooms that isn't listed counts as soundproof,** so list every pair that sound gets between, even if they don't touch. Here a drummer at 105 dB in Studio A is heard at 55 dB in Studio B, and a quartet that asks for that room is told:

    Studio B is too noisy: 55 dB at 13:00 against a limit of 35, from Dana in Studio A (55 dB).

Neighbors that play at the same time add up by their power, so two at 42 dB are just over a limit of 45.

## Changing a booking

`e` opens the form with the selected booking in it. Nothing changes until an offer is taken.

| When | What can change | What's offered |
|-|-|-|
| Until 15 minutes after its start | Anything, including the date | What a new request would get if it were canceled, with its present room first if that's free as asked. On the same day it keeps the pieces that can serve |
| After that, through the minute of its end | The name and the minutes | Its own room, start and pieces. If a longer stay is refused, the latest end that works, in steps of 15 minutes |
| Once it's over | Nothing | |

On a day with a booking that no longer fits, one can be changed if the rest fit without it. If a change gives new moves to gear that's out, the desk says to give the staff the new list.

If a crash or a failing disk interrupts a change of date, the group may be listed on both days for a while. The desks warn of that, and the first that can save finishes the change. An earlier version of the program wouldn't, so upgrade every desk together.

## Undoing a cancellation

`u` puts back the booking that this desk canceled last, with the same date, room, times, group and numbered pieces. It works from any day's bookings, through the minute of the booking's end. A desk remembers one cancellation until it's put back, that desk cancels another, or it quits.

The booking has to pass the same check as any other. If its room or gear has been taken, a neighbor is now in the way, or its day has a booking that no longer fits, the desk says so, and you can press `u` again once that's resolved. Resolve it by changing the other booking or correcting the building. Canceling another booking at this desk would lose the one that you want back, so the question warns of that once `u` has been refused.

**Undo at once if the group's gear is out.** Canceling usually sends the gear away in that minute, or as soon as it arrives, and a move that has begun is never taken back. After that the desk names the piece, and the group needs a new booking. The same goes for gear that's still in the store once it should have set off.

## Changes during the day

**A new booking** can change the moves of gear that's out, as when it keeps a kit in the room. The desk then says to give the staff the new list.

**Canceling** leaves the moves that have begun on the list, and takes the group's gear on from where it really is. If that changes the moves of gear that's out, the desk says to give the staff the new list.

**A new moving time** counts from when any desk first sees it. A day takes it only if none of its moves of that kind has begun by then, under either the old time or the new. Otherwise the day keeps its old time, and its screen says so.

**Other edits** to building.json apply at once. While any day from today on has a booking that no longer fits, the bookings screen gives the first such date and how many there are.

## Limits

- The rooms, wall losses and gear are only as right as your building.json. The sample's figures are made up.
- A wall has one loss and a group has one level, in whole decibels, though real walls stop less bass than treble.
- Nobody rehearses past midnight. A move that has to start the night before is on its booking's list, and not on the previous day's.
- There are always enough staff, so several moves may fall at the same time.
- Desks that share a folder are on one computer. On a network drive, the folder's lock may not keep two computers apart, and a booking could be lost.
- Staff are taken to make a day's moves even while its list only says to ask the front desk, since they may have printed it earlier. Those moves count as begun when their minutes pass, and are listed again once the day is mended, so check where the gear is if the staff never had the list. If a new moving time broke the day, putting it back no longer mends the day once a move of that kind is due.
- Don't lengthen the hours on a day that keeps a longer moving time. The night is checked against the times in building.json, so that day's last move could run into the next day's first.
- Only the places in a file's begun moves are checked, so one whose minute is edited by hand is still listed.
- Times go by the wall clock. If the building is open when the clocks go forward, gear can be promised with no real time to move it.

## What's proved

**The check.** Every offer and every booking that's made, changed or put back goes through one check, and so does a saved day each time that it's read. It's proved to accept a booking exactly when all of these would still hold for that day:

- Every group, old or new, is within its noise limit in every minute of its booking. Each neighbor's power is rounded up to a millionth of the limit, so a total that's a few millionths under it can be refused.
- No room has two groups at once.
- No piece of gear has two groups at once, and a piece that changes rooms has its moving time in between.
- Each group's room exists, is open and holds it, and each of its pieces exists.
- Each piece can finish any move that has begun, and still reach its groups by their start. That leaves out groups that had finished when the day was last saved.

Making, changing or putting back a booking only ever saves days on which those hold, and taking a booking out can't break them.

**Offers and refusals** for a new booking. Here and for a change, the proofs are about the search, given a day's bookings and the time. That the desk gives it the right ones isn't proved.

- An offer or a booking is for the group and the length that were asked for, with exactly the kinds and counts of gear.
- Every room is either offered at the preferred time or refused, and never both.
- A refusal has a real cause: the room is too small, closed, missing or taken, the group that it names would be over its noise limit, too few pieces are owned, are free or can arrive, or the time has passed.
- A refusal for noise names every group that's heard at that time, and no other.
- A start more than 15 minutes ago is refused. That this still holds if the time runs out while the offer is on the screen is neither proved nor tested.
- A refused room is offered at the nearest time that works in steps of 15 minutes, or if there's none, at the nearest minute that works. The later wins a tie.
- A room is only left out of the offers if it works at no minute that's still to come that day.
- The nearest offers come first, and of those, the smallest room.

**Changing a booking.**

- The new booking is for the group, room, time and gear that were asked for. The old one isn't over, and after its first 15 minutes only the name and the end differ, and the end hasn't passed.
- A group that's under way is offered the end that it asks for exactly when that passes the check and isn't in the past. Otherwise it's given a real cause, and offered the latest end that works, in steps of 15 minutes back, if that's after its present end. That the desk lets such a group ask at all is only tested.
- Each day is saved with the bookings that were read, but for the old one and the new. A change succeeds only once each day and its setup list are saved.
- The steps for a change of date are in a safe order: record the change, save the new day, save the old day, remove the record. That every change of date takes those steps isn't proved, and nor is it that a crash leaves exactly one booking.
- A desk that finishes an interrupted change takes out nothing but the old booking, and only once the new one is on the disk. It keeps the record until then, unless the new day doesn't have the booking.

**Undoing a cancellation.**

- After a cancellation that succeeds, the desk remembers that booking and its date. `u` puts back nothing but what's remembered, and forgets it once that succeeds.
- The day is saved with every booking that was read, unchanged, and that one exactly once. An undo succeeds only once the day and its setup list are saved.
- No booking is put back after the minute of its end, or called over before then. There's one exception, if the clock has been put back: a booking with gear is called over if its day was last saved after its end.

**The setup list** of a day that passes the check, as far as its moves and jobs, before they're put into words.

- It has a job for every booking, and is in order of time.
- At the start of the day, staff can make each piece's moves one after another, from the store and back to it. If each starts at its listed minute and takes the moving time, every group has its pieces from its start to its end.
- Every booking, change, cancellation and undo keeps that true, at whatever minute it's made. It leaves the moves before that minute as they were, and adds none.
- A day is only read if each piece's begun moves lead on from the store, place by place, apart from one kind of gap that the previous version saved (see NOTES.md).
- The moves still to come start from where the begun ones leave each piece, serve every group that hadn't finished, and end in the store.

**A new moving time.** Given a day and the minute that an edit was seen, the day takes it exactly when none of its moves of that kind has begun under either time. Its begun moves are the same afterwards. Recording the edits, and giving each day the right ones, is only tested.

**Saving.** Booking saves every booking that it read for that day, and the new one. Canceling saves all but the one. Either succeeds only once the bookings and then their setup list are saved, and nothing else saves a day but a change or an undo. A day is only taken for empty if its file says so, or it has neither a bookings file nor a setup list. Booking and canceling go by building.json, apart from the day's own moving times. The sample building is only written to a folder that has no bookings or lists.

**The screen.** The timer that reads the files again never changes the form, the offers, the answer to the last booking or the cancellation that's remembered. Nor does it move the selection to another booking, or select one once the selected booking has gone.

## What's only tested

- Turning decibels into power, which the noise proof relies on. It's compared with floating point for every level and limit.
- Which of the pieces that can come are chosen, including those that a change keeps.
- That a change before a group is under way has a new request's offers and refusals, with its present room first.
- That an undo isn't refused without cause, and that the desk still remembers the booking after a refusal, or after other bookings and changes.
- The advice after a refused undo, and the warning before another cancellation.
- That the selection stays on its booking through the form and the other screens, and that `e` and `x` act on that booking or on none. Tests draw what a second desk does meanwhile.
- The wording of refusals, with the levels that they give.
- The text of the setup list. Tests follow it piece by piece through generated days and buildings, with bookings made, changed, canceled and put back, and moving times edited, as the day goes by.
- The moves that are kept when a booking is changed or canceled on a day that doesn't pass the check, and that such a day still opens afterwards.
- That the days saved by earlier versions open with their moves.
- The count of days with a booking that no longer fits, and when the desk says to give out a new list.
- That a saved file reads back the same, that the lock keeps desks apart, and that a list that's out of date is repaired. Tests book, change, cancel and undo at several desks at once, with crashes and a failing disk, on a sample of the possible faults.
- That the desk's answer matches the file, wherever the disk fails in a booking, a change, a cancellation or an undo.
- That a change to a later date ends with one booking, and lists that agree. Tests kill the desk, fail the disk and cut the power at each step. A change to an earlier date takes the same steps, but no test would notice if it didn't.
- That one day's moves of gear end before the next day's begin. This is checked whenever building.json is read.
- The form and the screens, and that they pass on the right request, date and minute. That includes when they say that no room suits a group.

The offers, their times and their order are also compared with a minute-by-minute model, in generated buildings.
