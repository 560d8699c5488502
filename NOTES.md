# Notes

## Open questions about the spec
- **Should a broken day's own line stop advising a cancellation once `u` has been refused?** We assume not, since only the refusal was named. So "Cancel a booking or correct building.json." stays at the top of that day, above a refusal that advises a change. The question from `x` warns before anything is lost.

## Rules that must always hold
1. A booking that's made, changed or put back never pushes another group past its noise limit, and its group is within its own.
2. No room is promised to two groups at once.
3. No piece of equipment is promised twice at once, including the time to move it.
4. A group only gets a room that holds it, and gear that the building owns.
5. Every refusal names the room, gear or neighbor that caused it.
6. A booking that the desk has confirmed is never lost, and it's on the staff's setup list.
7. Staff who do what the list says at each minute have every piece in its room on time, and back in the store at the end, whatever is booked, changed, canceled or put back meanwhile.
8. No booking, change, cancellation, undo or new moving time rewrites a begun move, or adds one at a minute that has passed.
9. A change happens whole or not at all. Even after a crash or a failing disk, the group has its old booking or its new one, never neither, and not both once a desk can save again.
10. A booking that's put back is exactly the one that was canceled.
11. Undoing leaves every other booking as it is.
12. Whenever a booking, change, cancellation or undo changes a move of gear that's out, the desk says to give the staff the new list.
13. Nothing that another desk does moves the selection to a different group.
14. The desk says that no room suits a group only if no room works at any start that's still to come that day.

## Other rules
- A sound that's exactly at a group's limit is allowed. Levels on the screen are rounded up to a whole decibel.
- One group can follow another in a room with no gap, and gear that stays in the room needs no moving time.
- A booking keeps its room and its numbered pieces until it's changed. They aren't swapped around to fit in a later request.
- A booking can start up to 15 minutes ago, for a group that has walked in. One that's already over is refused if its gear would have had to leave at its end.
- A move has begun once the clock is past its listed minute. A booking, a change, a cancellation or an undo is made in the minute that it's confirmed, by that desk's clock. If the clock is put back, a day's gear still goes by the minute of its last change.
- A piece finishes a begun move, which takes its moving time, before it starts another. It's lent only if it can then be in the room by the start, or is there already. If too few can, the room is refused for that time.
- A begun move keeps its "by" time on the list, even if a new booking uses the piece in that room sooner.
- A refused room shows only its first reason. The room is checked first, then the gear, and then the noise.
- A refused room is offered at the nearest start that works in steps of 15 minutes from the one asked for. Only if none does, it's offered at the nearest minute that works. Either has to be the present minute or later, and the later wins a tie. So a step can be offered though another minute is nearer.
- Of two equally near offers in rooms of one size, the room that's first in building.json is first.
- Gear starts and ends the day in the store. It goes back there between two bookings only if the gap is more than twice its moving time, or it had set off before the second was booked.
- The building has to be closed each night for at least twice the longest moving time.
- A move that has to start before midnight is on its booking's list, marked "The night before". It isn't on the previous day's.
- An edit to a moving time counts from when any desk first sees it. If the desk can't record it, it warns, and the edit counts from when it can.
- A day takes a kind's new time only if none of its moves of that kind has begun by then, under either the old time or the new. Otherwise it keeps its old time for its list, checks, offers and new bookings, even if those moves are later canceled, and its screen says so. Other edits apply at once.
- A day that an earlier version saved has the moving times that building.json had when this version first ran.
- If an edit to the files makes a saved booking break a rule, that day names it and takes no new bookings until it's resolved. Canceling still works. One of its bookings can be changed, even to another day, only if the rest fit without it, and otherwise the desk names one that's in the way. Nothing moves onto another day that's broken or can't be read.
- While a day has such a booking, its setup list only says to ask the front desk.
- While any day from today on has such a booking, the bookings screen gives the earliest date and the number of those days, whichever day it shows. That never replaces the answer to a booking or a cancellation, and other days still take bookings.
- A file that can't be read is reported and never overwritten. The program doesn't start if that's building.json, moving_times.json or today's bookings, or if a folder with bookings or setup lists has no building.json.
- A day's file can't be read unless each piece's begun moves lead on from the store, each starting where the last one ended. Their minutes aren't checked. The one exception is a gap that the previous version could save: after a move that had too little time, and before that move had arrived.
- On a day with a booking that no longer fits, a piece's move doesn't count as begun until the one before it has.
- A day that has a setup list but no bookings file counts as one whose file can't be read, and its list is left alone.
- "Not confirmed" means that nothing was booked or changed. If the disk fails and a change may have been saved even so, the desk says that instead.
- The day on the screen is read again every 5 seconds, and its setup list is rewritten if it's out of date. The lists from today on are checked when a desk starts, and when building.json or that day's file changes. One that can't be repaired is reported until it is, or its day has passed.
- Once the form has been sent, however it comes back, typing replaces the current figure, time or date, as on moving to that field. A name is added to.
- Going to a day selects its first booking, as does a booking that appears on an empty day. Canceling selects the next booking, or else the one before. A form that's discarded leaves the selection as it was, unless it was for a new booking and showed another day.
- If the selected booking goes or changes, and this desk didn't do it, the desk names it and selects no row, even if it's then put back. That lasts until Up or Down chooses the row above or below its place, the day on the screen changes, or this desk books or puts back a group.
- The offers show the names of rooms and gear in full. The chart, the form and the table of bookings shorten those that don't fit.
- A canceled group's "Have ... ready" line goes, and their room and noise stop counting at once. A piece that's in their room for them, or on its way, is free from that minute, or when its move finishes if that's later. It goes on as if a booking had ended there then.
- A piece is out from when it leaves the store until it's back there. After a new booking or a change, the advice to give the staff the new list says for which day. If the disk fails and the day may be saved even so, it says that they'll need the list if the gear is out.
- Until 15 minutes after a booking's start, any field can change. The offers and refusals are those that a new request would get if it were canceled in that minute, except that its present room comes first if it's offered as asked.
- A booking that's changed within its day keeps each of its pieces that can serve, the lowest numbers first if it wants fewer. Any others are chosen as for a new booking.
- After those 15 minutes, up to and including the minute of its end, only its name and minutes can change, and the form puts any other field back. It keeps its room, start and pieces, has to pass the same check as any booking, and can't end before the present minute.
- If a longer stay is refused, the desk offers the latest end that works, in steps of 15 minutes back from the one asked for, if that's later than the present end.
- A booking that's over can't be changed, even within 15 minutes of its start. What can change is decided again when the offer is taken.
- A change leaves other groups' bookings as they are, and gear that's no longer wanted goes on as after canceling.
- If an offer for a change has lapsed, the old booking stays and the search is made again. If another desk has changed or canceled the booking, nothing is saved.
- A change of date counts once the new day is saved. If it's interrupted after that, the next desk that can save takes the old booking off, as if it were canceled in that minute, and says so. Until then the desks warn, those two days take no booking, cancellation or undo, and no other booking can be changed. If the record of that change can't be read, that goes for every day.
- A desk remembers its last cancellation until it's put back, that desk cancels another, or that desk quits. One that fails and leaves the booking listed doesn't count. One that the disk may have saved does.
- `u` puts a booking back up to and including the minute of its end, if it passes the same check as any booking, with its own pieces and over its whole time. If the clock has been put back, one with gear is also over once the day's last change is past its end.
- `u` is refused once the booking's gear has left or can't arrive by its start, and on a day that has a booking that no longer fits.
- A refused `u` never advises canceling. After a refusal for any reason, and for as long as that booking is remembered, the question before a cancellation on any day warns by name that it will be lost.
- If `u` is refused, the screen stays on its day, and the desk gives the reason and still remembers the booking. If the disk fails but the booking is listed again, it counts as put back.
- A booking that's put back is listed after any others that start in the same minute.
