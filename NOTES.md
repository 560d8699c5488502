# Notes

## Open questions about the spec
- **Which building is it?** The spec gives no rooms, wall losses or gear, so they come from a file that the owner edits. The sample's figures are made up.
- **Is one figure enough for a wall?** Real walls stop less bass than treble. Here a group has one level and a wall has one loss, in whole decibels.
- **Does anyone rehearse past midnight?** We assume not, so a booking lies within one day's opening hours.
- **Are there always staff to move gear?** We assume so, and several moves may fall at the same time.

## Rules that must always hold
1. A new booking never pushes an existing group past its noise limit, and the new group is within its own.
2. No room is promised to two groups at once.
3. No piece of equipment is promised twice at once, including the time to move it.
4. A group only gets a room that holds it, and gear that the building owns.
5. Every refusal names the room, gear or neighbor that caused it.
6. A booking that the desk has confirmed is never lost, and it's on the staff's setup list.
