// The staff's list for a day: what to carry where, and who to get each room ready for.
import ./booking { Booking, Move, Piece, Place, Trip }
import ./move_rules
import ./schedule { Schedule }
import ./times { Minutes, clock_text }

pub data Job { minute: Int, text: Text }

// In order of time. A move comes before a room's setup in the same minute.
pub fn jobs(day: Schedule) -> List<Job> {
  claim every booked in day.bookings {
    result.has(Job { minute: Int(booked.span.start), text: ready_text(booked) })
  }

  claim every trip, pieces in loads(day) {
    result.has(Job { minute: trip.start, text: move_text(trip, pieces) })
  }

  claim result.size == day.bookings.size + loads(day).size
  claim every at in 1..result.size { result[at - 1].minute <= result[at].minute }

  var listed =
    loads(day).map((trip, pieces) => Job { minute: trip.start, text: move_text(trip, pieces) })
  for booked in day.bookings {
    listed.push(Job { minute: Int(booked.span.start), text: ready_text(booked) })
  }

  listed.sort_by(job => job.minute)
  listed
}

// The pieces to carry on each trip.
fn loads(day: Schedule) -> Map<Trip, List<Piece>> {
  claim every trip: Trip {
    every piece: Piece { carries(result, trip, piece) == is_due(day, trip, piece) }
  }

  var carried = Map<Trip, List<Piece>>()
  pieces = pieces_lent(day)
  for at, piece in pieces {
    invariant every trip: Trip {
      every other: Piece {
        carries(carried, trip, other) == (pieces[..at].has(other) and is_due(day, trip, other))
      }
    }

    load(edit carried, piece, trips_of(day, piece))
  }

  prove every piece: Piece {
    pieces.has(piece) or move_rules.trips(day.building, day.bookings, piece).is_empty()
  } by {
    move_rules.idle_piece_stays(day.building, day.bookings, piece)
  }

  carried
}

spec fn carries(carried: Map<Trip, List<Piece>>, trip: Trip, piece: Piece) -> Bool {
  carried.get(trip) is some(pieces) and pieces.has(piece)
}

spec fn is_due(day: Schedule, trip: Trip, piece: Piece) -> Bool {
  move_rules.trips(day.building, day.bookings, piece).has(trip)
}

fn load(edit carried: Map<Trip, List<Piece>>, piece: Piece, trips: [Trip]) {
  claim every trip: Trip {
    every other: Piece {
      carries(carried, trip, other)
        == (carries(old carried, trip, other) or (other == piece and trips.has(trip)))
    }
  }

  for trip in trips { carried.get_or_insert(trip, []).push(copy piece) }
}

// In order of their first use.
fn pieces_lent(day: Schedule) -> List<Piece> {
  claim every booked in day.bookings {
    every piece in booked.gear { result.has(piece) }
  }

  var lent = Set<Piece>()
  in_order = day.bookings.sorted_by(booked => booked.span.start)
  for at, booked in in_order {
    invariant every earlier in in_order[..at] {
      every piece in earlier.gear { lent.has(piece) }
    }

    lent.extend(booked.gear)
  }

  lent.keys()
}

fn trips_of(day: Schedule, piece: Piece) -> List<Trip> {
  claim result == move_rules.trips(day.building, day.bookings, piece)

  route(piece, bookings_of(day, piece), moving_time(day, piece))
}

// One piece's trips, given its bookings in order. It starts and ends the day in the store.
fn route(piece: Piece, bookings: [Booking], move_minutes: Minutes) -> List<Trip> {
  proved require move_rules.take_turns(piece, move_minutes, bookings)
  claim result == move_rules.route(piece, move_minutes, bookings)

  var trips = List<Trip>(), place = Place.store
  for at, booked in bookings {
    invariant trips + move_rules.fetching(move_minutes, place, bookings.get(at))
      == move_rules.route_to(piece, move_minutes, bookings, at)

    here = Place.room(booked.room)
    start = Int(booked.span.start)
    if place != here {
      trips.push(Trip { from: place, to: here, start: start - move_minutes, due: start })
    }

    place = here
    if departure(piece, booked, bookings.get(at + 1), move_minutes) is some(trip) {
      place = trip.to
      trips.push(trip)
    }
  }

  trips
}

// The trip that takes a piece away after one of its bookings, or none if it stays for the next. It
// goes back to the store if there's time to spare, or if it had set off before the next was made.
fn departure(
  piece: Piece,
  booked: Booking,
  following: read Booking?,
  move_minutes: Minutes,
) -> Trip? {
  proved require if following is some(next) { booked.span.start <= next.span.start }
  claim result == move_rules.leaving(piece, move_minutes, booked, following)

  (here, end) = (Place.room(booked.room), Int(booked.span.end))
  put_away = Trip { from: here, to: :store, start: end, due: end + move_minutes }
  next = following else return put_away

  // A move that belonged to a booking which has since been canceled doesn't match.
  for move in next.begun_moves {
    if move.piece == piece and move.trip.from == here and move.trip.start == end {
      return move.trip
    }
  }

  if booked.span.gap_to(next.span) > 2 * move_minutes { return put_away }
  if next.room == booked.room { return none }
  Trip { from: here, to: :room(next.room), start: end, due: Int(next.span.start) }
}

fn bookings_of(day: Schedule, piece: Piece) -> List<Booking> {
  claim result == move_rules.users(day.bookings, piece)
  claim move_rules.take_turns(piece, move_rules.moving_time(day.building, piece), result)

  found =
    day.bookings.filter(booked => booked.gear.has(piece)).sorted_by(booked => booked.span.start)
  proof move_rules.users_have_one_order(day.building, day.bookings, piece, found)
  found
}

fn last_begun_trip(day: Schedule, piece: Piece, now: Int) -> Trip? {
  claim result == move_rules.last_begun(move_rules.trips(day.building, day.bookings, piece), now)

  trips_of(day, piece).last_where(trip => trip.has_begun(now))
}

// The move that the staff are making with this piece, if any.
pub fn move_under_way(day: Schedule, piece: Piece, now: Int) -> Move? {
  trip = try last_begun_trip(day, piece, now)
  if now < trip.start + moving_time(day, piece) { some(Move { piece, trip }) } else { none }
}

// Whether the staff can have a piece in the planned room by the start, once they've finished its
// begun moves. It doesn't ask whether another group needs the piece.
pub fn can_arrive(day: Schedule, piece: Piece, planned: Booking, now: Int) -> Bool {
  claim result == move_rules.is_within_reach(
    day.building, day.bookings, piece, planned.room, planned.span, now,
  )

  (start, move_minutes) = (Int(planned.span.start), moving_time(day, piece))
  last = last_begun_trip(day, piece, now) else return now + move_minutes <= start
  arrival = last.start + move_minutes
  if last.to == :room(planned.room) { return arrival <= start }
  max(now, arrival) + move_minutes <= start
}

// The moves that the planned booking has to be saved with, or else it could rewrite them.
pub fn begun_moves(day: Schedule, planned: Booking, now: Int) -> List<Move> {
  proved require every piece in planned.gear {
    move_rules.is_free(day.building, day.bookings, piece, planned.room, planned.span)
  }

  claim every move in result { planned.gear.has(move.piece) }
  claim every piece in planned.gear {
    move_rules.records(
      result,
      piece,
      move_rules.trip_to_keep(day.building, day.bookings, piece, planned.span, now),
    )
  }

  planned.gear.filter_map(piece => Move {
    piece,
    trip: try begun_departure(day, piece, planned, now),
  })
}

fn begun_departure(day: Schedule, piece: Piece, planned: Booking, now: Int) -> Trip? {
  proved require move_rules.is_free(day.building, day.bookings, piece, planned.room, planned.span)
  claim result == move_rules.trip_to_keep(day.building, day.bookings, piece, planned.span, now)

  proof move_rules.free_piece_has_a_gap(day.building, day.bookings, piece, planned)
  bookings = bookings_of(day, piece)
  previous = try bookings.find_last_where(booked => booked.span.end <= planned.span.start)
  trip =
    try departure(piece, bookings[previous], bookings.get(previous + 1), moving_time(day, piece))
  if trip.has_begun(now) { trip } else { none }
}

// Whether the booking is already over, and the staff would have had to take its gear away by now.
pub fn is_overdue(day: Schedule, planned: Booking, now: Int) -> Bool {
  claim result
    == (Int(planned.span.end) < now and any piece in planned.gear {
      not move_rules.stays_after(day.building, day.bookings, piece, planned)
    })

  Int(planned.span.end) < now and planned.gear.any(piece => leaves_after(day, piece, planned))
}

fn leaves_after(day: Schedule, piece: Piece, planned: Booking) -> Bool {
  claim result == not move_rules.stays_after(day.building, day.bookings, piece, planned)

  bookings = bookings_of(day, piece)
  next = bookings.first_where(booked => booked.span.start > planned.span.start)
  departure(piece, planned, next, moving_time(day, piece)) is not none
}

fn moving_time(day: Schedule, piece: Piece) -> Minutes {
  gear = day.building.gear.get(piece.kind) else panic("a schedule only lends gear that's owned")
  gear.move_minutes
}

fn move_text(trip: Trip, pieces: [Piece]) -> Text {
  deadline = if trip.to is :store { "" } else { " by {clock_text(trip.due)}" }
  night = if trip.start < 0 { "The night before: " } else { "" }
  "{night}Move {booking.labels(pieces)} from {trip.from.label()} to {trip.to.label()}{deadline}"
}

fn ready_text(booked: Booking) -> Text {
  people = booked.group.headcount()
  gear = if booked.gear.is_empty() { "" } else { " with {booking.labels(booked.gear)}" }
  "Have {booked.room} ready for {booked.group.name} ({people}, until {booked.span.end}){gear}"
}
