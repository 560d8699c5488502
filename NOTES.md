# Notes

## Rules that must always hold
1. A booking that's made, changed or put back never pushes another group past its noise limit, and its group is within its own.
2. No room is promised to two groups at once.
3. No piece of equipment is promised twice at once, including the time to move it.
4. A group only gets a room that holds it, and gear that the building owns.
5. Every refusal names the room, gear or neighbor that caused it.
6. A booking that the desk has confirmed is never lost, and it's on the staff's setup list.
7. Staff who do what the list says at each minute have every piece in its room on time, and back in the store at the end, whatever is booked, changed, canceled or put back meanwhile.
8. No booking, change, cancellation, undo or new moving time rewrites a begun move, or adds one at a minute that has passed.
9. A change happens whole or not at all. Even after a crash or a failing disk, the group has its old booking or its new one, never neither, and not both once a desk can save again.
10. A booking that's put back is exactly the one that was canceled.
11. Undoing leaves every other booking as it is.
12. Whenever a booking, change, cancellation or undo changes a move of gear that's out, the desk says to give the staff the new list.
13. Nothing that another desk does moves the selection to a different group.
14. The desk says that no room suits a group only if no room works at any start that's still to come that day.

## Other rules
These add to SPEC.md and README.md.

### Offers
- A sound that's exactly at a group's limit is allowed. Levels on the screen are rounded up to a whole decibel.
- One group can follow another in a room with no gap, and gear that stays in the room needs no moving time.
- Bookings' rooms and numbered pieces aren't swapped around to fit in a later request.
- A walk-in's booking that would already be over is refused if its gear would have had to leave at its end.
- A refused room shows only its first reason. The room is checked first, then the gear, and then the noise.
- A start other than the one asked for has to be the present minute or later. Of two that are equally near, the later is offered, and of two equally near offers in rooms of one size, the room that's first in building.json is first.

### Moving gear
- A move has begun once the clock is past its listed minute. A booking, a change, a cancellation or an undo is made in the minute that it's confirmed, by that desk's clock. If the clock is put back, a day's gear still goes by the minute that the day was last saved, so a booking with gear that had ended by then can't be put back.
- A piece finishes a begun move, which takes its moving time, before it starts another. It's lent only if it can then be in the room by the start, or is there already. The begun move keeps its "by" time on the list, even if a new booking uses the piece there sooner.
- A piece goes back to the store between two bookings only if the gap is more than twice its moving time, or it had set off before the second was booked.
- A canceled group's "Have ... ready" line goes, and their room and noise stop counting at once. A piece that's in their room for them, or on its way, is free from that minute, or when its move finishes if that's later. It goes on as if a booking had ended there then, as does a piece that a change gives up.
- A piece is out from when it leaves the store until it's back there. After a new booking or a change, the advice to give the staff the new list says for which day.
- The building has to be closed each night for at least twice the longest moving time. A move that has to start before midnight is marked "The night before".

### Changing and undoing
- A booking that's over can't be changed, even within 15 minutes of its start. One that's under way can't be made to end before the present minute, and the form puts back any field that it can't change. A shorter stay is only offered if it ends after the present end.
- A change that wants fewer pieces keeps the lowest numbers that can serve. Any further pieces are chosen as for a new booking.
- What can change is decided again when an offer is taken. If the offer has lapsed, the old booking stays and the search is made again. If another desk has changed or canceled the booking, nothing is saved.
- A change of date counts once the new day is saved. The desk that finishes an interrupted one takes the old booking off, as if it were canceled in that minute, and says so. Until then those two days take no booking, cancellation or undo, and no other booking can be changed. If the record of that change can't be read, that goes for every day.
- A booking that's put back is checked over its whole time, and is listed after any others that start in the same minute.
- A refused `u` leaves the screen on its day, and never advises canceling, though a broken day's own line does. After a refusal for any reason, the question before a cancellation on any day warns by name, for as long as that booking is remembered.

### Edits and damaged files
- If a desk can't record a new moving time, it warns, and the edit counts from when it can. A day that keeps its old time uses it for its list, checks, offers and new bookings, even if the booking that needed those moves is later canceled.
- A day is broken if an edit to the files makes one of its bookings break a rule. It names that booking and takes no new ones, and its setup list only says to ask the front desk, though canceling still works and other days take bookings. A piece's move there doesn't count as begun until the one before it has. The count of broken days never replaces the answer to a booking or a cancellation.
- A booking on a broken day can be changed, even to another day, only if the rest fit without it. Otherwise the desk names one that's in the way. Nothing moves onto another day that's broken or can't be read.
- A file that can't be read is reported and never overwritten, and that day takes no booking and keeps its list. That includes a missing bookings file if the day has a setup list, and one in which a piece's begun moves don't lead on from the store, each starting where the last one ended. The program doesn't start if that's building.json, moving_times.json or today's bookings, or if a folder with bookings or setup lists has no building.json.
- Two kinds of old file still open. A version 1 file has the moving times that building.json had when a desk first recorded them. An early version 2 file may have a gap in a piece's begun moves, after a move that had too little time and before that move had arrived.
- "Not confirmed" means that nothing was booked or changed. If the disk fails and the day may be saved even so, the desk says that instead, and that the staff will need the list if the gear is out. It then remembers a cancellation unless the booking is still listed, and counts an undo as done if the booking is listed again.
- The day on the screen is read again every 5 seconds, and its setup list is rewritten if it's out of date. The lists from today on are checked when a desk starts, and when building.json or that day's file changes. One that can't be repaired is reported until it is, or its day has passed.

### The screens
- Once the form has been sent, however it comes back, typing replaces the current figure, time or date, as on moving to that field. A name is added to.
- Going to a day selects its first booking, as does a booking that appears on an empty day. Canceling selects the next booking, or else the one before. Discarding a form keeps the selection, unless the form was for a new booking and showed another day.
- A selection that another desk has changed or canceled stays lost, even if that booking is put back. That lasts until Up or Down chooses the row above or below its place, the day on the screen changes, or this desk books or puts back a group.
- The offers show the names of rooms and gear in full. The chart, the form and the table of bookings shorten those that don't fit.
