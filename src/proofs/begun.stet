// The proof of rule 8. A new booking changes only the trips in the gap that it goes into.
part of move_rules

// The trip that has taken the piece from the previous user, if it has left.
pub spec fn begun_leaving(
  piece: Piece,
  minutes: Minutes,
  previous: Booking?,
  next: Booking?,
  now: Int,
) -> Trip? {
  trip = try leaving(piece, minutes, try previous, next)
  if trip.start < now { trip } else { none }
}

// These moves have that trip of the piece, and no other.
pub spec fn records(moves: [Move], piece: Piece, begun: Trip?) -> Bool {
  (every move in moves {
    if move.piece == piece { begun == move.trip }
  }) and (begun is none or any move in moves { move.piece == piece })
}

pub spec fn trip_to_keep(
  building: Building,
  bookings: [Booking],
  piece: Piece,
  span: Span,
  now: Int,
) -> Trip? {
  opaque
  turns = users(bookings, piece)
  at = turn_of(turns, span)
  begun_leaving(piece, moving_time(building, piece), turns.get(at - 1), turns.get(at), now)
}

pub spec fn stays_after(
  building: Building,
  bookings: [Booking],
  piece: Piece,
  added: Booking,
) -> Bool {
  opaque
  turns = users(bookings, piece)
  leaving(piece, moving_time(building, piece), added, turns.get(turn_of(turns, added.span))) is none
}

pub proof fn free_piece_has_a_gap(
  building: Building,
  bookings: [Booking],
  piece: Piece,
  added: Booking,
) {
  require rules.all_hold(building, bookings),
    is_free(building, bookings, piece, added.room, added.span)

  spec turns = users(bookings, piece)
  spec minutes = moving_time(building, piece)
  claim take_turns(piece, minutes, turns)
  claim every at in 0..turn_of(turns, added.span) { can_follow(minutes, turns[at], added) }
  claim every at in turn_of(turns, added.span)..turns.size { can_follow(minutes, added, turns[at]) }

  users_are_those_with_the_piece(bookings, piece)
  users_take_turns(building, bookings, piece)
}

pub proof fn all_begun_trips_stay(
  building: Building,
  bookings: [Booking],
  added: Booking,
  now: Int,
) {
  require rules.all_hold(building, bookings)
  require every move in added.begun_moves { added.gear.has(move.piece) }
  require every piece in added.gear {
    is_free(building, bookings, piece, added.room, added.span)
      and is_within_reach(building, bookings, piece, added.room, added.span, now)
      and records(
        added.begun_moves,
        piece,
        trip_to_keep(building, bookings, piece, added.span, now),
      )
      and (now <= Int(added.span.end) or stays_after(building, bookings, piece, added))
  }

  claim every piece: Piece { keeps_begun_trips(building, bookings, added, piece, now) }
  claim every move in added.begun_moves { not rules.is_late(building, added, move) } by {
    begun_trips_stay(building, bookings, added, move.piece, now)
  }

  prove every piece in added.gear { keeps_begun_trips(building, bookings, added, piece, now) } by {
    begun_trips_stay(building, bookings, added, piece, now)
  }
}

proof fn begun_trips_stay(
  building: Building,
  bookings: [Booking],
  added: Booking,
  piece: Piece,
  now: Int,
) {
  require rules.all_hold(building, bookings), added.gear.has(piece)
  require is_free(building, bookings, piece, added.room, added.span)
  require is_within_reach(building, bookings, piece, added.room, added.span, now)
  require records(
    added.begun_moves,
    piece,
    trip_to_keep(building, bookings, piece, added.span, now),
  )
  require now <= Int(added.span.end) or stays_after(building, bookings, piece, added)
  claim keeps_begun_trips(building, bookings, added, piece, now)
  claim every move in added.begun_moves {
    if move.piece == piece { not rules.is_late(building, added, move) }
  }

  turns = users(bookings, piece)
  minutes = moving_time(building, piece)
  at = turn_of(turns, added.span)
  longer = turns[..at] + [added] + turns[at..]

  // The new booking goes into one gap, and splits it in two.
  prove users(bookings + [added], piece) == longer
  free_piece_has_a_gap(building, bookings, piece, added)
  gap_is_open(piece, minutes, turns, at, added, now)
  prove every trip: Trip {
    if trip.start < now {
      route(piece, minutes, turns).has(trip) == route(piece, minutes, longer).has(trip)
    }
  } by {
    split_gap_keeps_begun(piece, minutes, turns.get(at - 1), added, turns.get(at), now, trip)
    other_gaps_stay(piece, minutes, turns, at, added, trip)
  }
}

spec fn gap_at(piece: Piece, minutes: Minutes, turns: [Booking], at: Int) -> [Trip] {
  opaque
  between(piece, minutes, turns.get(at - 1), turns.get(at))
}

proof fn route_is_its_gaps(
  piece: Piece,
  minutes: Minutes,
  turns: [Booking],
  last: Int,
  trip: Trip,
) {
  require last >= -1
  decreases last + 1
  claim route_to(piece, minutes, turns, last).has(trip)
    == any at in 0..last + 1 { gap_at(piece, minutes, turns, at).has(trip) }

  if last >= 0 {
    route_is_its_gaps(piece, minutes, turns, last - 1, trip)
    prove route_to(piece, minutes, turns, last)
      == route_to(piece, minutes, turns, last - 1) + gap_at(piece, minutes, turns, last)
  }
}

proof fn other_gaps_stay(
  piece: Piece,
  minutes: Minutes,
  turns: [Booking],
  at: Int,
  added: Booking,
  trip: Trip,
) {
  require 0 <= at <= turns.size
  require between(piece, minutes, turns.get(at - 1), turns.get(at)).has(trip)
    == (between(piece, minutes, turns.get(at - 1), added).has(trip)
      or between(piece, minutes, added, turns.get(at)).has(trip))

  spec longer = turns[..at] + [added] + turns[at..]
  claim route(piece, minutes, turns).has(trip) == route(piece, minutes, longer).has(trip)

  route_is_its_gaps(piece, minutes, turns, turns.size, trip)
  route_is_its_gaps(piece, minutes, longer, longer.size, trip)
  prove every i in 0..at {
    gap_at(piece, minutes, turns, i) == gap_at(piece, minutes, longer, i)
  } by {
    prove turns.get(i - 1) == longer.get(i - 1) and turns.get(i) == longer.get(i)
  }

  prove every i in at + 1..turns.size + 1 {
    gap_at(piece, minutes, turns, i) == gap_at(piece, minutes, longer, i + 1)
  } by {
    prove turns.get(i - 1) == longer.get(i) and turns.get(i) == longer.get(i + 1)
  }

  prove longer.get(at - 1) == turns.get(at - 1)
    and longer.get(at) == added
    and longer.get(at + 1) == turns.get(at)
  prove gap_at(piece, minutes, turns, at).has(trip)
    == (gap_at(piece, minutes, longer, at).has(trip)
      or gap_at(piece, minutes, longer, at + 1).has(trip))
}

// What `can_come` means in the gap between two users.
spec fn is_open(
  piece: Piece,
  minutes: Minutes,
  previous: Booking?,
  added: Booking,
  next: Booking?,
  now: Int,
) -> Bool {
  start = Int(added.span.start)
  if between(piece, minutes, previous, next).any(trip => start - minutes < trip.start < now) {
    return false
  }

  can_be_fetched = now + minutes <= start
  if previous is none { return can_be_fetched }
  left = begun_leaving(piece, minutes, previous, next, now) else return true
  can_finish(minutes, left, added) and (can_be_fetched or left.to == :room(added.room))
}

proof fn trips_are_in_order(listed: [Trip], minutes: Minutes) {
  require is_joined_up(listed, minutes)
  claim every j in 0..listed.size {
    every i in 0..j { listed[i].start <= listed[j].start }
  }

  if listed.size > 0 { trips_are_in_order(listed[..listed.size - 1], minutes) }
}

// A trip that arrives before the user at this position starts is either the one that leaves the
// user before, or is earlier than that user.
proof fn trip_is_earlier(piece: Piece, minutes: Minutes, turns: [Booking], at: Int, trip: Trip) {
  require take_turns(piece, minutes, turns), 0 <= at <= turns.size
  require route(piece, minutes, turns).has(trip)
  require if at < turns.size { trip.start + minutes < Int(turns[at].span.start) }
  claim at > 0
    and (trip.start <= Int(turns[at - 1].span.start)
      or leaving(piece, minutes, turns[at - 1], turns.get(at)) == trip)

  route_is_its_gaps(piece, minutes, turns, turns.size, trip)
}

proof fn gap_is_open(
  piece: Piece,
  minutes: Minutes,
  turns: [Booking],
  at: Int,
  added: Booking,
  now: Int,
) {
  require take_turns(piece, minutes, turns), 0 <= at <= turns.size
  require if at < turns.size { can_follow(minutes, added, turns[at]) }
  require can_come(route(piece, minutes, turns), minutes, added.room, added.span, now)
  claim is_open(piece, minutes, turns.get(at - 1), added, turns.get(at), now)

  whole = route(piece, minutes, turns)
  route_reaches(piece, minutes, turns, turns.size)
  trips_are_in_order(whole, minutes)
  gap = between(piece, minutes, turns.get(at - 1), turns.get(at))
  prove gap == gap_at(piece, minutes, turns, at)
  prove every trip in gap { whole.has(trip) } by {
    route_is_its_gaps(piece, minutes, turns, turns.size, trip)
  }

  if last_begun(whole, now) is some(last) {
    trip_is_earlier(piece, minutes, turns, at, last)
    prove every trip in gap {
      if trip.start < now { trip.start <= last.start }
    }
  } else {
    prove every trip in gap { trip.start >= now }
  }
}

proof fn split_gap_keeps_begun(
  piece: Piece,
  minutes: Minutes,
  previous: Booking?,
  added: Booking,
  next: Booking?,
  now: Int,
  trip: Trip,
) {
  require if previous is some(user) { can_follow(minutes, user, added) }
  require if next is some(user) {
    can_follow(minutes, added, user) and has_time_for_moves(piece, minutes, user)
  }

  require is_open(piece, minutes, previous, added, next, now)
  require records(added.begun_moves, piece, begun_leaving(piece, minutes, previous, next, now))
  require now <= Int(added.span.end) or leaving(piece, minutes, added, next) is none
  require trip.start < now
  claim between(piece, minutes, previous, next).has(trip)
    == between(piece, minutes, previous, added).has(trip)
  claim not between(piece, minutes, added, next).has(trip)
}
