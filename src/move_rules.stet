// The rules in NOTES.md about moving gear, stated for the prover. Each is about one piece, which
// takes `minutes` to move. They call none of the code that makes the setup list.
part proofs/on_time, proofs/begun

import ./booking { Booking, Piece, Place, Trip }
import ./building { Building, Name }
import ./route { Progress, Stop }
import ./rules
import ./saved_day { SavedDay }
import ./times { Minutes, Span }

// Rule 7, for a day on which nothing has happened yet.
pub proof fn gear_is_on_time(
  building: Building,
  bookings: [Booking],
  progress: Progress,
  piece: Piece,
) {
  require rules.all_hold(building, bookings, progress)
  require progress.begun.is_empty(), progress.minute <= 0
  claim is_on_time(building, bookings, progress, piece)

  the_rest_is_on_time(building, bookings, progress, piece)
}

// Rules 7 and 8, for a booking, a change, a cancellation or an undo at any minute.
pub proof fn gear_stays_on_time(
  building: Building,
  before: SavedDay,
  after: SavedDay,
  now: Int,
  piece: Piece,
) {
  require rules.all_hold(building, before.bookings, before.progress)
  require rules.all_hold(building, after.bookings, after.progress)
  require goes_on_from(building, before, after, now)
  claim begun_by(trips(building, after.bookings, after.progress, piece), now)
    == begun_by(trips(building, before.bookings, before.progress, piece), now)
  claim if is_on_time(building, before.bookings, before.progress, piece) {
    is_on_time(building, after.bookings, after.progress, piece)
  }

  minutes = moving_time(building, piece)
  minute = after.progress.minute
  earlier = trips(building, before.bookings, before.progress, piece)
  later = trips(building, after.bookings, after.progress, piece)
  prove listed_in(after.progress.begun, piece) == begun_by(earlier, minute)
  the_rest_is_on_time(building, after.bookings, after.progress, piece)
  begun_trips_come_first(building, before.bookings, before.progress, piece, minute)
  count = begun_by(earlier, minute).size
  shared_trips_stay(earlier, later, count, minute, now)
  if is_on_time(building, before.bookings, before.progress, piece) {
    prove every user in after.bookings {
      if user.gear.has(piece) { serves(later, minutes, user) }
    } by {
      shared_trips_serve(earlier, later, count, minute, minutes, user)
    }
  }
}

// Staff can make the piece's trips one after another, from the store and back to it, and every
// group then has it on time.
pub spec fn is_on_time(
  building: Building,
  bookings: [Booking],
  progress: Progress,
  piece: Piece,
) -> Bool {
  (listed, minutes) = (trips(building, bookings, progress, piece), moving_time(building, piece))
  can_be_followed(listed, minutes, 0) and every user in bookings {
    if user.gear.has(piece) { serves(listed, minutes, user) }
  }
}

// From the one at `first` on, each sets off from where the piece has arrived. They end in the
// store.
pub spec fn can_be_followed(listed: [Trip], minutes: Minutes, first: Int) -> Bool {
  is_joined_up(listed, minutes, first) and place_after(listed) is :store
}

spec fn is_joined_up(listed: [Trip], minutes: Minutes, first: Int) -> Bool {
  (first > 0 or listed.is_empty() or listed[0].from is :store) and every at in 1..listed.size {
    if at >= first {
      listed[at].from == listed[at - 1].to and listed[at - 1].start + minutes <= listed[at].start
    }
  }
}

spec fn place_after(listed: [Trip]) -> Place {
  if listed.is_empty() { :store } else { listed[listed.size - 1].to }
}

// A trip has the piece in the user's room by the start, and the next doesn't leave until the end.
pub spec fn serves(listed: [Trip], minutes: Minutes, user: Booking) -> Bool {
  any at in 1..listed.size {
    listed[at - 1].to == :room(user.room)
      and listed[at - 1].start + minutes <= Int(user.span.start)
      and Int(user.span.end) <= listed[at].start
  }
}

// What a booking, change, cancellation or undo owes a day that passed the check: it saves the trips
// that have begun, and only lends pieces that can come from where those leave them.
pub spec fn goes_on_from(building: Building, before: SavedDay, after: SavedDay, now: Int) -> Bool {
  if not rules.all_hold(building, before.bookings, before.progress) { return true }
  after.progress.minute == max(now, before.progress.minute)
    and catches_up(building, before.bookings, before.progress, after.progress)
    and every user in after.bookings {
      before.bookings.has(user) or every piece in user.gear {
        is_within_reach(building, after.progress, piece, user.room, user.span)
      }
    }
}

// Each piece's begun trips start from the store, and then each from where the last one ended. The
// exception is the gap that an early version 2 file may have, which NOTES.md gives.
pub spec fn begun_moves_lead_on(saved: SavedDay) -> Bool {
  opaque
  every piece, listed in saved.progress.begun {
    every at in 0..listed.size {
      listed[at].from == place_after(listed[..at])
        or (at > 0
          and max(listed[at - 1].due, listed[at].start)
            < listed[at - 1].start + (saved.move_minutes.get(piece.kind) else 0))
    }
  }
}

// The later progress has exactly the trips that were listed before its minute.
pub spec fn catches_up(
  building: Building,
  bookings: [Booking],
  earlier: Progress,
  later: Progress,
) -> Bool {
  opaque
  every piece: Piece {
    listed_in(later.begun, piece)
      == begun_by(trips(building, bookings, earlier, piece), later.minute)
  }
}

pub spec fn listed_in(begun: Map<Piece, List<Trip>>, piece: Piece) -> [Trip] {
  begun.get(piece) else []
}

pub spec fn begun_by(listed: [Trip], now: Int) -> [Trip] { listed.filter(trip => trip.start < now) }

// With this moving time, one of the day's moves of that kind would have begun.
pub spec fn has_any_begun(
  minutes: Minutes,
  bookings: [Booking],
  progress: Progress,
  kind: Name,
  now: Int,
) -> Bool {
  any piece: Piece {
    piece.kind == kind and has_set_off(minutes, bookings, progress, piece, now)
  }
}

pub spec fn has_set_off(
  minutes: Minutes,
  bookings: [Booking],
  progress: Progress,
  piece: Piece,
  now: Int,
) -> Bool {
  opaque
  not begun_by(trips_taking(minutes, bookings, progress, piece), now).is_empty()
}

// No group has the piece at that time, or too near it to move the piece between their rooms.
pub spec fn is_free(
  building: Building,
  bookings: [Booking],
  piece: Piece,
  room: Name,
  span: Span,
) -> Bool {
  opaque
  every other in bookings { not holds(building, other, piece, room, span) }
}

pub spec fn holds(
  building: Building,
  holder: Booking,
  piece: Piece,
  room: Name,
  span: Span,
) -> Bool {
  minutes = if holder.room == room { 0 } else { moving_time(building, piece) }
  holder.gear.has(piece)
    and Int(holder.span.end) + minutes > Int(span.start)
    and Int(span.end) + minutes > Int(holder.span.start)
}

// Once it has finished its begun trips, the piece is in the room or can be brought there in time.
pub spec fn is_within_reach(
  building: Building,
  progress: Progress,
  piece: Piece,
  room: Name,
  span: Span,
) -> Bool {
  opaque
  can_come(
    listed_in(progress.begun, piece),
    moving_time(building, piece),
    room,
    span,
    progress.minute,
  )
}

spec fn can_come(begun: [Trip], minutes: Minutes, room: Name, span: Span, now: Int) -> Bool {
  latest_start = Int(span.start) - minutes
  last = begun.last() else return now <= latest_start
  if last.to == :room(room) { return last.start <= latest_start }
  now <= latest_start and last.start + minutes <= latest_start
}

// The piece would wait in the room for another group.
pub spec fn stays_after(
  building: Building,
  bookings: [Booking],
  piece: Piece,
  added: Booking,
) -> Bool {
  opaque
  next = users(bookings, piece, Int(added.span.end)).first()
  leaving(moving_time(building, piece), stop_after(added), next) is none
}

// The trips that the setup list should have for a piece, in order.
pub spec fn trips(
  building: Building,
  bookings: [Booking],
  progress: Progress,
  piece: Piece,
) -> [Trip] {
  trips_taking(moving_time(building, piece), bookings, progress, piece)
}

pub spec fn trips_taking(
  minutes: Minutes,
  bookings: [Booking],
  progress: Progress,
  piece: Piece,
) -> [Trip] {
  whole_route(minutes, progress, piece, users(bookings, piece, progress.minute))
}

pub spec fn moving_time(building: Building, piece: Piece) -> Minutes {
  building.gear.get(piece.kind)?.move_minutes else 0
}

// The bookings that have the piece and don't end before `from`, in order of their start.
pub spec fn users(bookings: [Booking], piece: Piece, from: Int) -> [Booking] {
  newest = bookings.last() else return []
  others = users(bookings[..bookings.size - 1], piece, from)
  if not is_user(newest, piece, from) { return others }
  at = turn_of(others, newest.span)
  others[..at] + [newest] + others[at..]
}

pub spec fn is_user(booked: Booking, piece: Piece, from: Int) -> Bool {
  booked.gear.has(piece) and from <= Int(booked.span.end)
}

// How many of these users come before a new one.
spec fn turn_of(turns: [Booking], span: Span) -> Int {
  turns.find_where(other => other.span.start > span.start) else turns.size
}

pub spec fn whole_route(
  minutes: Minutes,
  progress: Progress,
  piece: Piece,
  turns: [Booking],
) -> [Trip] {
  route_to(minutes, progress, piece, turns, turns.size)
}

// The trips until the piece is with the user at this position, or after the last, in the store.
pub spec fn route_to(
  minutes: Minutes,
  progress: Progress,
  piece: Piece,
  turns: [Booking],
  at: Int,
) -> [Trip] {
  claim listed_in(progress.begun, piece).is_prefix_of(result)

  if at < 0 { return listed_in(progress.begun, piece) }
  route_to(minutes, progress, piece, turns, at - 1)
    + between(minutes, stop_before(minutes, progress, piece, turns, at), turns.get(at))
}

spec fn stop_before(
  minutes: Minutes,
  progress: Progress,
  piece: Piece,
  turns: [Booking],
  at: Int,
) -> Stop {
  previous = turns.get(at - 1) else return first_stop(minutes, progress, piece)
  stop_after(previous)
}

// A piece is free from the minute of the last change, or when its move finishes if that's later.
pub spec fn first_stop(minutes: Minutes, progress: Progress, piece: Piece) -> Stop {
  last = listed_in(progress.begun, piece).last()
    else return Stop { place: :store, free: progress.minute }
  Stop { place: last.to, free: max(progress.minute, last.start + minutes) }
}

spec fn stop_after(user: Booking) -> Stop {
  Stop { place: :room(user.room), free: Int(user.span.end) }
}

// There's no next user at the end of the day.
pub spec fn between(minutes: Minutes, stop: Stop, next: Booking?) -> [Trip] {
  trip = leaving(minutes, stop, next) else return fetching(minutes, stop.place, next)
  [trip] + fetching(minutes, trip.to, next)
}

spec fn fetching(minutes: Minutes, from: Place, next: Booking?) -> [Trip] {
  user = next else return []
  if from == :room(user.room) { return [] }
  due = Int(user.span.start)
  [Trip { from, to: :room(user.room), start: due - minutes, due }]
}

// A piece in a room goes back to the store, unless it's needed within twice its moving time.
pub spec fn leaving(minutes: Minutes, stop: Stop, next: Booking?) -> Trip? {
  (from, start) = (stop.place, stop.free)
  if from is :store { return none }
  if next is some(follower) {
    due = Int(follower.span.start)
    if due - start <= 2 * minutes {
      if from == :room(follower.room) { return none }
      return Trip { from, to: :room(follower.room), start, due }
    }
  }

  Trip { from, to: :store, start, due: start + minutes }
}
