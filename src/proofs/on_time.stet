// The proof of rule 7, for the trips that are still to come.
part of move_rules

pub spec fn can_follow(minutes: Minutes, first: Booking, second: Booking) -> Bool {
  Int(first.span.end) + (if first.room == second.room { 0 } else { minutes })
    <= Int(second.span.start)
}

// What the schedule's rules come to for one piece.
spec fn take_turns(minutes: Minutes, turns: [Booking]) -> Bool {
  every j in 0..turns.size {
    every i in 0..j { can_follow(minutes, turns[i], turns[j]) }
  }
}

spec fn can_be_served(
  minutes: Minutes,
  progress: Progress,
  piece: Piece,
  turns: [Booking],
) -> Bool {
  take_turns(minutes, turns) and every user in turns {
    progress.minute <= Int(user.span.end)
      and can_come(listed_in(progress.begun, piece), minutes, user.room, user.span, progress.minute)
  }
}

proof fn users_are_those_with_the_piece(bookings: [Booking], piece: Piece, from: Int) {
  claim is_permutation(
    users(bookings, piece, from),
    bookings.filter(user => is_user(user, piece, from)),
  )
  claim every user in users(bookings, piece, from) {
    bookings.has(user) and is_user(user, piece, from)
  }

  claim every user in bookings {
    if is_user(user, piece, from) { users(bookings, piece, from).has(user) }
  }

  if bookings.size > 0 {
    users_are_those_with_the_piece(bookings[..bookings.size - 1], piece, from)
  }
}

proof fn users_take_turns(
  building: Building,
  bookings: [Booking],
  progress: Progress,
  piece: Piece,
  from: Int,
) {
  require every booked in bookings { rules.fits(building, progress, booked) }
  require rules.nothing_is_promised_twice(building, bookings)
  claim take_turns(moving_time(building, piece), users(bookings, piece, from))

  if bookings.last() is some(newest) {
    older = bookings[..bookings.size - 1]
    users_take_turns(building, older, progress, piece, from)
    if is_user(newest, piece, from) {
      users_are_those_with_the_piece(older, piece, from)
      prove every other in older { not rules.clash_over_piece(building, other, newest, piece) }
      one_more_turn(moving_time(building, piece), users(older, piece, from), newest)
    }
  }
}

pub proof fn users_have_one_order(
  building: Building,
  bookings: [Booking],
  progress: Progress,
  piece: Piece,
  from: Int,
  found: [Booking],
) {
  require is_permutation(found, bookings.filter(user => is_user(user, piece, from)))
  require found.sorted((a, b) => a.span.start < b.span.start)
  claim if rules.all_hold(building, bookings, progress) { found == users(bookings, piece, from) }

  if rules.all_hold(building, bookings, progress) {
    users_are_those_with_the_piece(bookings, piece, from)
    users_take_turns(building, bookings, progress, piece, from)
  }
}

pub proof fn idle_piece_stays(
  building: Building,
  bookings: [Booking],
  progress: Progress,
  piece: Piece,
) {
  claim bookings.any(user => user.gear.has(piece))
    or progress.begun.has(piece)
    or trips(building, bookings, progress, piece).is_empty()
}

proof fn one_more_turn(minutes: Minutes, turns: [Booking], user: Booking) {
  require take_turns(minutes, turns)
  require every other in turns {
    can_follow(minutes, other, user) or can_follow(minutes, user, other)
  }

  spec at = turn_of(turns, user.span)
  claim take_turns(minutes, turns[..at] + [user] + turns[at..])
}

spec fn place_of(user: Booking?) -> Place {
  if user is some(booked) { :room(booked.room) } else { :store }
}

spec fn has_arrived(listed: [Trip], minutes: Minutes, minute: Int) -> Bool {
  listed.is_empty() or listed[listed.size - 1].start + minutes <= minute
}

// The trips from a stop lead to the next user, within the gap.
proof fn gap_is_bridged(minutes: Minutes, listed: [Trip], first: Int, stop: Stop, next: Booking?) {
  require 0 <= first <= listed.size, is_joined_up(listed, minutes, first)
  require place_after(listed) == stop.place, has_arrived(listed, minutes, stop.free)
  require if next is some(user) { can_come(listed, minutes, user.room, user.span, stop.free) }

  spec gap = between(minutes, stop, next)
  claim every trip in gap { stop.free <= trip.start }
  claim is_joined_up(listed + gap, minutes, first)
  claim place_after(listed + gap) == place_of(next)
  claim if next is some(user) { has_arrived(listed + gap, minutes, Int(user.span.start)) }
}

proof fn route_reaches(
  minutes: Minutes,
  progress: Progress,
  piece: Piece,
  turns: [Booking],
  at: Int,
) {
  require can_be_served(minutes, progress, piece, turns), 0 <= at <= turns.size

  spec listed = route_to(minutes, progress, piece, turns, at)
  spec first = listed_in(progress.begun, piece).size
  claim is_joined_up(listed, minutes, first)
  claim place_after(listed) == place_of(turns.get(at))
  claim if at < turns.size { has_arrived(listed, minutes, Int(turns[at].span.start)) }
  claim every i in first..listed.size { progress.minute <= listed[i].start }

  if at > 0 { route_reaches(minutes, progress, piece, turns, at - 1) }
  stop = stop_before(minutes, progress, piece, turns, at)
  gap_is_bridged(
    minutes,
    route_to(minutes, progress, piece, turns, at - 1),
    first,
    stop,
    turns.get(at),
  )
}

// Once the piece is with a user, the rest of its trips wait until that user has finished.
proof fn route_waits(
  minutes: Minutes,
  progress: Progress,
  piece: Piece,
  turns: [Booking],
  at: Int,
  later: Int,
) {
  require take_turns(minutes, turns), 0 <= at < turns.size, at <= later <= turns.size

  spec first = route_to(minutes, progress, piece, turns, at)
  spec whole = route_to(minutes, progress, piece, turns, later)
  claim first.is_prefix_of(whole)
  claim every i in first.size..whole.size { Int(turns[at].span.end) <= whole[i].start }

  if later > at { route_waits(minutes, progress, piece, turns, at, later - 1) }
}

proof fn route_is_on_time(minutes: Minutes, progress: Progress, piece: Piece, turns: [Booking]) {
  require can_be_served(minutes, progress, piece, turns)

  spec whole = whole_route(minutes, progress, piece, turns)
  claim every at in 0..turns.size { serves(whole, minutes, turns[at]) } by {
    route_reaches(minutes, progress, piece, turns, at)
    route_waits(minutes, progress, piece, turns, at, turns.size)
  }
}

// Whatever trips a day was saved with, the rest go on from them, and none is in a minute that had
// passed. They serve every group that hadn't finished.
pub proof fn the_rest_is_on_time(
  building: Building,
  bookings: [Booking],
  progress: Progress,
  piece: Piece,
) {
  require rules.all_hold(building, bookings, progress)

  spec minutes = moving_time(building, piece)
  spec begun = listed_in(progress.begun, piece)
  spec whole = trips(building, bookings, progress, piece)
  claim begun.is_prefix_of(whole) and splits_at(whole, begun.size, progress.minute)
  claim can_be_followed(whole, minutes, begun.size)
  claim every user in bookings {
    if is_user(user, piece, progress.minute) { serves(whole, minutes, user) }
  }

  turns = users(bookings, piece, progress.minute)
  users_are_those_with_the_piece(bookings, piece, progress.minute)
  users_take_turns(building, bookings, progress, piece, progress.minute)

  route_reaches(minutes, progress, piece, turns, turns.size)
  route_is_on_time(minutes, progress, piece, turns)
}
