// The rules in NOTES.md about moving gear, stated for the prover. Each is about one piece, which
// takes `minutes` to move. They call none of the code that makes the setup list.
part proofs/on_time, proofs/begun

import ./booking { Booking, Move, Piece, Place, Trip }
import ./building { Building, Name }
import ./rules
import ./times { Minutes, Span }

// Rule 7. Staff can make a piece's trips one after another, and every group then has it on time.
pub proof fn gear_is_on_time(building: Building, bookings: [Booking], piece: Piece) {
  require rules.all_hold(building, bookings)

  spec minutes = moving_time(building, piece)
  claim can_be_followed(trips(building, bookings, piece), minutes)
  claim every user in bookings {
    if user.gear.has(piece) { serves(trips(building, bookings, piece), minutes, user) }
  }

  users_are_those_with_the_piece(bookings, piece)
  users_take_turns(building, bookings, piece)
  route_is_on_time(piece, minutes, users(bookings, piece))
}

// They start and end in the store, and each sets off from where the one before has arrived.
pub spec fn can_be_followed(listed: [Trip], minutes: Minutes) -> Bool {
  is_joined_up(listed, minutes) and place_after(listed) is :store
}

spec fn is_joined_up(listed: [Trip], minutes: Minutes) -> Bool {
  (listed.is_empty() or listed[0].from is :store) and every at in 1..listed.size {
    listed[at].from == listed[at - 1].to and listed[at - 1].start + minutes <= listed[at].start
  }
}

spec fn place_after(listed: [Trip]) -> Place {
  if listed.is_empty() { :store } else { listed[listed.size - 1].to }
}

// A trip has the piece in the user's room by the start, and the next doesn't leave until the end.
pub spec fn serves(listed: [Trip], minutes: Minutes, user: Booking) -> Bool {
  any at in 1..listed.size {
    listed[at - 1].to == :room(user.room)
      and listed[at - 1].start + minutes <= Int(user.span.start)
      and Int(user.span.end) <= listed[at].start
  }
}

// Rule 8. With the new booking, a piece has just the same trips before `now` as it had without it.
pub spec fn keeps_begun_trips(
  building: Building,
  bookings: [Booking],
  added: Booking,
  piece: Piece,
  now: Int,
) -> Bool {
  opaque
  every trip: Trip {
    if trip.start < now {
      trips(building, bookings, piece).has(trip)
        == trips(building, bookings + [added], piece).has(trip)
    }
  }
}

// No group has the piece at that time, or too near it to move the piece between their rooms.
pub spec fn is_free(
  building: Building,
  bookings: [Booking],
  piece: Piece,
  room: Name,
  span: Span,
) -> Bool {
  opaque
  every other in bookings { not holds(building, other, piece, room, span) }
}

pub spec fn holds(
  building: Building,
  holder: Booking,
  piece: Piece,
  room: Name,
  span: Span,
) -> Bool {
  minutes = if holder.room == room { 0 } else { moving_time(building, piece) }
  holder.gear.has(piece)
    and Int(holder.span.end) + minutes > Int(span.start)
    and Int(span.end) + minutes > Int(holder.span.start)
}

// Once it has finished its begun trips, the piece is in the room or can be brought there in time.
pub spec fn is_within_reach(
  building: Building,
  bookings: [Booking],
  piece: Piece,
  room: Name,
  span: Span,
  now: Int,
) -> Bool {
  opaque
  can_come(trips(building, bookings, piece), moving_time(building, piece), room, span, now)
}

spec fn can_come(listed: [Trip], minutes: Minutes, room: Name, span: Span, now: Int) -> Bool {
  latest_start = Int(span.start) - minutes
  last = last_begun(listed, now) else return now <= latest_start
  if last.to == :room(room) { return last.start <= latest_start }
  now <= latest_start and last.start + minutes <= latest_start
}

pub spec fn last_begun(listed: [Trip], now: Int) -> Trip? {
  listed.last_where(trip => trip.start < now)
}

// The trips that the setup list should have for a piece, in order.
pub spec fn trips(building: Building, bookings: [Booking], piece: Piece) -> [Trip] {
  route(piece, moving_time(building, piece), users(bookings, piece))
}

pub spec fn moving_time(building: Building, piece: Piece) -> Minutes {
  building.gear.get(piece.kind)?.move_minutes else 0
}

// The bookings that have the piece, in order of their start.
pub spec fn users(bookings: [Booking], piece: Piece) -> [Booking] {
  newest = bookings.last() else return []
  others = users(bookings[..bookings.size - 1], piece)
  if not newest.gear.has(piece) { return others }
  at = turn_of(others, newest.span)
  others[..at] + [newest] + others[at..]
}

// How many of these users come before a new one.
pub spec fn turn_of(turns: [Booking], span: Span) -> Int {
  turns.find_where(other => other.span.start > span.start) else turns.size
}

pub spec fn route(piece: Piece, minutes: Minutes, turns: [Booking]) -> [Trip] {
  route_to(piece, minutes, turns, turns.size)
}

// The trips until the piece is with the user at this position, or after the last, in the store.
pub spec fn route_to(piece: Piece, minutes: Minutes, turns: [Booking], at: Int) -> [Trip] {
  if at < 0 { return [] }
  route_to(piece, minutes, turns, at - 1)
    + between(piece, minutes, turns.get(at - 1), turns.get(at))
}

// There's no previous user at the start of the day, and no next one at its end.
pub spec fn between(piece: Piece, minutes: Minutes, previous: Booking?, next: Booking?) -> [Trip] {
  user = previous else return fetching(minutes, :store, next)
  trip = leaving(piece, minutes, user, next) else return []
  [trip] + fetching(minutes, trip.to, next)
}

pub spec fn fetching(minutes: Minutes, from: Place, next: Booking?) -> [Trip] {
  user = next else return []
  if from == :room(user.room) { return [] }
  due = Int(user.span.start)
  [Trip { from, to: :room(user.room), start: due - minutes, due }]
}

// A move that had begun when the next user booked stays. Otherwise the piece goes back to the
// store, unless it's needed within twice its moving time.
pub spec fn leaving(piece: Piece, minutes: Minutes, user: Booking, next: Booking?) -> Trip? {
  (from, start) = (Place.room(user.room), Int(user.span.end))
  if next is some(follower) {
    if kept_trip(piece, user, follower) is some(trip) { return trip }
    due = Int(follower.span.start)
    if due - start <= 2 * minutes {
      if follower.room == user.room { return none }
      return Trip { from, to: :room(follower.room), start, due }
    }
  }

  Trip { from, to: :store, start, due: start + minutes }
}

pub spec fn kept_trip(piece: Piece, user: Booking, next: Booking) -> Trip? {
  next.begun_moves.first_where(
    move => move.piece == piece
      and move.trip.from == :room(user.room)
      and move.trip.start == Int(user.span.end)
  )?.trip
}
