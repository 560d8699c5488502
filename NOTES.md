# Notes

## Open questions about the spec
- **Do staff make a day's moves while its list only says to ask the front desk?** We assume so, since they may have printed it earlier. Its moves count as begun when their minutes pass, and are listed again once the day is mended. So if the day was broken before the staff ever had its list, the desk has to check where the gear is. And if a new moving time broke it, putting that time back no longer mends it once a move of that kind is due, so a booking has to be canceled. The alternative is to go on listing the jobs of the bookings that still fit.
- **Can the hours grow on a day that keeps a longer moving time?** We assume not. The night is checked against the times in building.json, so that day's last move could then run into the next day's first.

## Rules that must always hold
1. A new booking never pushes an existing group past its noise limit, and the new group is within its own.
2. No room is promised to two groups at once.
3. No piece of equipment is promised twice at once, including the time to move it.
4. A group only gets a room that holds it, and gear that the building owns.
5. Every refusal names the room, gear or neighbor that caused it.
6. A booking that the desk has confirmed is never lost, and it's on the staff's setup list.
7. Staff who do what the list says at each minute have every piece in its room on time, and back in the store at the end, whatever is booked or canceled meanwhile.
8. No booking, cancellation or new moving time rewrites a begun move, or adds one at a minute that has passed.

## Other rules
- A sound that's exactly at a group's limit is allowed. Levels on the screen are rounded up to a whole decibel.
- One group can follow another in a room with no gap, and gear that stays in the room needs no moving time.
- A booking keeps its room and its numbered pieces. They aren't swapped around to fit in a later request.
- A booking can start up to 15 minutes ago, for a group that has walked in. One that's already over is refused if its gear would have had to leave at its end.
- A move has begun once the clock is past its listed minute. A booking or a cancellation is made in the minute that it's confirmed, by that desk's clock. If the clock is put back, a day's gear still goes by the minute of its last change.
- A piece finishes a begun move, which takes its moving time, before it starts another. It's lent only if it can then be in the room by the start, or is there already. If too few can, the room is refused for that time.
- A begun move keeps its "by" time on the list, even if a new booking uses the piece in that room sooner.
- A refused room shows only its first reason. The room is checked first, then the gear, and then the noise.
- Of two equally near offers in rooms of one size, the room that's first in building.json is first.
- Gear starts and ends the day in the store. It goes back there between two bookings only if the gap is more than twice its moving time, or it had set off before the second was booked.
- The building has to be closed each night for at least twice the longest moving time.
- A move that has to start before midnight is on its booking's list, marked "The night before". It isn't on the previous day's.
- An edit to a moving time counts from when any desk first sees it. If the desk can't record it, it warns, and the edit counts from when it can.
- A day takes a kind's new time only if none of its moves of that kind has begun by then, under either the old time or the new. Otherwise it keeps its old time for its list, checks, offers and new bookings, even if those moves are later canceled, and its screen says so. Other edits apply at once.
- A day that an earlier version saved has the moving times that building.json had when this version first ran.
- If an edit to the files makes a saved booking break a rule, that day names it and takes no new bookings until it's resolved. Canceling still works.
- While a day has such a booking, its setup list only says to ask the front desk.
- While any day from today on has such a booking, the bookings screen gives the earliest date and the number of those days, whichever day it shows. That never replaces the answer to a booking or a cancellation, and other days still take bookings.
- A file that can't be read is reported and never overwritten. The program doesn't start if that's building.json, moving_times.json or today's bookings, or if a folder with bookings or setup lists has no building.json.
- A day that has a setup list but no bookings file counts as one whose file can't be read, and its list is left alone.
- "Not confirmed" means that nothing was booked. If the disk fails and a change may have been saved even so, the desk says that instead.
- The day on the screen is read again every 5 seconds, and its setup list is rewritten if it's out of date. The lists from today on are checked when a desk starts, and when building.json or that day's file changes. One that can't be repaired is reported until it is, or its day has passed.
- The offers show the names of rooms and gear in full. The chart, the form and the table of bookings shorten those that don't fit.
- A canceled group's "Have ... ready" line goes, and their room and noise stop counting at once. A piece that's in their room for them, or on its way, is free from that minute, or when its move finishes if that's later. It goes on as if a booking had ended there then.
- When canceling changes any move of a piece that's out, the desk says to give the staff the new list. A piece is out from when it leaves the store until it's back there.
