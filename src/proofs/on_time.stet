// The proof of rule 7.
part of move_rules

pub spec fn can_follow(minutes: Minutes, first: Booking, second: Booking) -> Bool {
  Int(first.span.end) + (if first.room == second.room { 0 } else { minutes })
    <= Int(second.span.start)
}

spec fn can_finish(minutes: Minutes, trip: Trip, user: Booking) -> Bool {
  trip.start + minutes + (if trip.to == :room(user.room) { 0 } else { minutes })
    <= Int(user.span.start)
}

spec fn has_time_for_moves(piece: Piece, minutes: Minutes, user: Booking) -> Bool {
  every move in user.begun_moves {
    if move.piece == piece { can_finish(minutes, move.trip, user) }
  }
}

// What the schedule's rules come to for one piece.
pub spec fn take_turns(piece: Piece, minutes: Minutes, turns: [Booking]) -> Bool {
  (every user in turns { has_time_for_moves(piece, minutes, user) }) and every j in 0..turns.size {
    every i in 0..j { can_follow(minutes, turns[i], turns[j]) }
  }
}

pub proof fn users_are_those_with_the_piece(bookings: [Booking], piece: Piece) {
  claim is_permutation(users(bookings, piece), bookings.filter(user => user.gear.has(piece)))
  claim every user in users(bookings, piece) { bookings.has(user) and user.gear.has(piece) }
  claim every user in bookings {
    if user.gear.has(piece) { users(bookings, piece).has(user) }
  }

  if bookings.size > 0 {
    users_are_those_with_the_piece(bookings[..bookings.size - 1], piece)
  }
}

pub proof fn users_take_turns(building: Building, bookings: [Booking], piece: Piece) {
  require every booked in bookings { rules.fits(building, booked) }
  require rules.nothing_is_promised_twice(building, bookings)
  claim take_turns(piece, moving_time(building, piece), users(bookings, piece))

  if bookings.last() is some(newest) {
    older = bookings[..bookings.size - 1]
    users_take_turns(building, older, piece)
    if newest.gear.has(piece) {
      users_are_those_with_the_piece(older, piece)
      prove every other in older { not rules.clash_over_piece(building, other, newest, piece) }
      one_more_turn(piece, moving_time(building, piece), users(older, piece), newest)
    }
  }
}

pub proof fn users_have_one_order(
  building: Building,
  bookings: [Booking],
  piece: Piece,
  found: [Booking],
) {
  require rules.all_hold(building, bookings)
  require is_permutation(found, bookings.filter(user => user.gear.has(piece)))
  require found.sorted((a, b) => a.span.start < b.span.start)
  claim found == users(bookings, piece)
  claim take_turns(piece, moving_time(building, piece), found)

  users_are_those_with_the_piece(bookings, piece)
  users_take_turns(building, bookings, piece)
}

pub proof fn idle_piece_stays(building: Building, bookings: [Booking], piece: Piece) {
  claim bookings.any(user => user.gear.has(piece)) or trips(building, bookings, piece).is_empty()
}

proof fn one_more_turn(piece: Piece, minutes: Minutes, turns: [Booking], user: Booking) {
  require take_turns(piece, minutes, turns), has_time_for_moves(piece, minutes, user)
  require every other in turns {
    can_follow(minutes, other, user) or can_follow(minutes, user, other)
  }

  spec at = turn_of(turns, user.span)
  claim take_turns(piece, minutes, turns[..at] + [user] + turns[at..])
}

pub proof fn turn_is_between(piece: Piece, minutes: Minutes, turns: [Booking], user: Booking) {
  require take_turns(piece, minutes, turns)
  require every other in turns {
    can_follow(minutes, other, user) or can_follow(minutes, user, other)
  }

  claim every at in 0..turn_of(turns, user.span) { can_follow(minutes, turns[at], user) }
  claim every at in turn_of(turns, user.span)..turns.size { can_follow(minutes, user, turns[at]) }
}

spec fn place_of(user: Booking?) -> Place {
  if user is some(booked) { :room(booked.room) } else { :store }
}

// The trips between two users lead from one to the other, within the gap.
proof fn gap_is_bridged(piece: Piece, minutes: Minutes, previous: Booking?, next: Booking?) {
  require if next is some(user) { has_time_for_moves(piece, minutes, user) }
  require if previous is some(first) and next is some(second) { can_follow(minutes, first, second) }

  spec gap = between(piece, minutes, previous, next)
  claim gap.size <= 2
  claim if gap.is_empty() {
    place_of(previous) == place_of(next)
  } else {
    gap[0].from == place_of(previous) and gap[gap.size - 1].to == place_of(next)
  }

  claim if gap.size == 2 {
    gap[1].from == gap[0].to and gap[0].start + minutes <= gap[1].start
  }

  claim if previous is some(user) {
    every trip in gap { Int(user.span.end) <= trip.start }
  }

  claim if next is some(user) {
    every trip in gap { trip.start + minutes <= Int(user.span.start) }
  }
}

proof fn route_reaches(piece: Piece, minutes: Minutes, turns: [Booking], at: Int) {
  require take_turns(piece, minutes, turns), 0 <= at <= turns.size

  spec listed = route_to(piece, minutes, turns, at)
  claim is_joined_up(listed, minutes)
  claim place_after(listed) == place_of(turns.get(at))
  claim if at < turns.size {
    every trip in listed { trip.start + minutes <= Int(turns[at].span.start) }
  }

  gap_is_bridged(piece, minutes, turns.get(at - 1), turns.get(at))
  if at > 0 { route_reaches(piece, minutes, turns, at - 1) }
}

// Once the piece is with a user, the rest of its trips wait until that user has finished.
proof fn route_waits(piece: Piece, minutes: Minutes, turns: [Booking], at: Int, later: Int) {
  require take_turns(piece, minutes, turns), 0 <= at < turns.size, at <= later <= turns.size

  spec first = route_to(piece, minutes, turns, at)
  spec whole = route_to(piece, minutes, turns, later)
  claim first.is_prefix_of(whole)
  claim every i in first.size..whole.size { Int(turns[at].span.end) <= whole[i].start }

  if later > at { route_waits(piece, minutes, turns, at, later - 1) }
}

proof fn route_is_on_time(piece: Piece, minutes: Minutes, turns: [Booking]) {
  require take_turns(piece, minutes, turns)

  spec whole = route(piece, minutes, turns)
  claim can_be_followed(whole, minutes)
  claim every at in 0..turns.size { serves(whole, minutes, turns[at]) } by {
    route_reaches(piece, minutes, turns, at)
    route_waits(piece, minutes, turns, at, turns.size)
  }

  route_reaches(piece, minutes, turns, turns.size)
}
