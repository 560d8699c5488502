# Notes

## Open questions about the spec
- **Which building is it?** The spec gives no rooms, wall losses or gear, so they come from a file that the owner edits. The sample's figures are made up.
- **Is one figure enough for a wall?** Real walls stop less bass than treble. Here a group has one level and a wall has one loss, in whole decibels.
- **Does anyone rehearse past midnight?** We assume not, so a booking lies within one day's opening hours.
- **Are there always staff to move gear?** We assume so, and several moves may fall at the same time.
- **Should canceling keep the moves that have begun?** We assume not, as the last rule here says. The list then goes on as if that booking had never been made, and later bookings trust it. So rule 7 holds only if the desk tells the staff where its gear now belongs.

## Rules that must always hold
1. A new booking never pushes an existing group past its noise limit, and the new group is within its own.
2. No room is promised to two groups at once.
3. No piece of equipment is promised twice at once, including the time to move it.
4. A group only gets a room that holds it, and gear that the building owns.
5. Every refusal names the room, gear or neighbor that caused it.
6. A booking that the desk has confirmed is never lost, and it's on the staff's setup list.
7. Staff who do what the list says at each minute have every piece in its room on time, whenever the booking was made.
8. A new booking never rewrites a move that has begun, and adds no move at a minute that has passed.

## Other rules
- A sound that's exactly at a group's limit is allowed. Levels on the screen are rounded up to a whole decibel.
- One group can follow another in a room with no gap, and gear that stays in the room needs no moving time.
- A booking keeps its room and its numbered pieces. They aren't swapped around to fit in a later request.
- A booking can start up to 15 minutes ago, for a group that has walked in. One that's already over is refused if its gear would have had to leave at its end.
- A move has begun once the clock is past its listed minute. A booking is made in the minute that Enter confirms it, by that desk's clock.
- A piece finishes a begun move, which takes its moving time, before it starts another. It's lent only if it can then be in the room by the start, or is there already. If too few can, the room is refused for that time.
- A begun move keeps its "by" time on the list, even if a new booking uses the piece in that room sooner.
- A refused room shows only its first reason. The room is checked first, then the gear, and then the noise.
- Of two equally near offers in rooms of one size, the room that's first in building.json is first.
- Gear starts and ends the day in the store. It goes back there between two bookings only if the gap is more than twice its moving time, or it had set off before the second was booked.
- The building has to be closed each night for at least twice the longest moving time.
- Times are those on the wall clock. A change of the clocks during opening hours isn't allowed for.
- If an edit to the files makes a saved booking break a rule, that day names it and takes no new bookings until it's resolved. Canceling still works. That includes a longer moving time that makes a begun move late, even for a booking that's over.
- While a day has such a booking, its setup list only says to ask the front desk.
- A file that can't be read is reported and never overwritten. The program doesn't start if that's building.json or today's bookings.
- The day on the screen is read again every 5 seconds, and its setup list is rewritten if it's out of date.
- A canceled booking's moves leave the setup list, so the desk has to tell the staff about any of its gear that's already out.
