// The proof of rule 8, and that rule 7 outlasts a change. The lists before and after it start with
// the same begun trips.
part of move_rules

// The first `count` trips have begun, and no other has.
pub spec fn splits_at(listed: [Trip], count: Int, now: Int) -> Bool {
  0 <= count <= listed.size
    and every at in 0..listed.size { (listed[at].start < now) == (at < count) }
}

spec fn share_begun_trips(earlier: [Trip], later: [Trip], count: Int, now: Int) -> Bool {
  splits_at(earlier, count, now)
    and splits_at(later, count, now)
    and earlier[..count] == later[..count]
}

proof fn split_has_begun(listed: [Trip], count: Int, now: Int) {
  require splits_at(listed, count, now)
  claim begun_by(listed, now) == listed[..count]

  if listed.size > count { split_has_begun(listed[..listed.size - 1], count, now) }
}

proof fn begun_trips_come_first(
  building: Building,
  bookings: [Booking],
  progress: Progress,
  piece: Piece,
  now: Int,
) {
  require rules.all_hold(building, bookings, progress), progress.minute <= now

  spec whole = trips(building, bookings, progress, piece)
  claim splits_at(whole, begun_by(whole, now).size, now)
  claim begun_by(whole, now) == whole[..begun_by(whole, now).size]

  the_rest_is_on_time(building, bookings, progress, piece)
  split_has_begun(whole, whole.find_where(trip => trip.start >= now) else whole.size, now)
}

// On a day that passes the check, no trip has begun after the first that hasn't.
pub proof fn first_to_come_splits(
  building: Building,
  bookings: [Booking],
  progress: Progress,
  piece: Piece,
  now: Int,
  count: Int,
) {
  spec whole = trips(building, bookings, progress, piece)
  claim if rules.all_hold(building, bookings, progress)
      and progress.minute <= now
      and 0 <= count <= whole.size
      and (every at in 0..count { whole[at].start < now })
      and (count == whole.size or now <= whole[count].start) {
    begun_by(whole, now) == whole[..count]
  }

  if rules.all_hold(building, bookings, progress) and progress.minute <= now {
    begun_trips_come_first(building, bookings, progress, piece, now)
  }
}

// The trips that are still to come would get it there, so it's within reach.
proof fn piece_is_never_late(
  building: Building,
  bookings: [Booking],
  earlier: Progress,
  later: Progress,
  user: Booking,
  piece: Piece,
) {
  require rules.all_hold(building, bookings, earlier), earlier.minute <= later.minute
  require catches_up(building, bookings, earlier, later), bookings.has(user), user.gear.has(piece)
  claim not rules.is_late(building, later, user, piece)

  if later.minute <= Int(user.span.end) {
    the_rest_is_on_time(building, bookings, earlier, piece)
    begun_trips_come_first(building, bookings, earlier, piece, later.minute)
  }
}

// So saving the trips that have begun needs no check.
pub proof fn time_keeps_the_rules(
  building: Building,
  bookings: [Booking],
  earlier: Progress,
  later: Progress,
) {
  require rules.all_hold(building, bookings, earlier), earlier.minute <= later.minute
  require catches_up(building, bookings, earlier, later)
  claim rules.all_hold(building, bookings, later)

  prove every user in bookings { rules.fits(building, later, user) } by {
    prove every piece in user.gear { not rules.is_late(building, later, user, piece) } by {
      piece_is_never_late(building, bookings, earlier, later, user, piece)
    }
  }
}

proof fn shared_trips_stay(earlier: [Trip], later: [Trip], count: Int, minute: Int, now: Int) {
  require share_begun_trips(earlier, later, count, minute), now <= minute
  claim begun_by(earlier, now) == begun_by(later, now)
}

// A group that has finished was served by trips that have begun.
proof fn shared_trips_serve(
  earlier: [Trip],
  later: [Trip],
  count: Int,
  now: Int,
  minutes: Minutes,
  user: Booking,
) {
  require share_begun_trips(earlier, later, count, now), place_after(later) is :store
  claim if Int(user.span.end) < now and serves(earlier, minutes, user) {
    serves(later, minutes, user)
  }

  claim if Int(user.span.end) < now
      and can_come(later[..count], minutes, user.room, user.span, now) {
    serves(later, minutes, user)
  }
}

pub proof fn first_trip_decides(
  minutes: Minutes,
  bookings: [Booking],
  progress: Progress,
  piece: Piece,
  now: Int,
) {
  require progress.minute <= now
  claim has_set_off(minutes, bookings, progress, piece, now)
    == (progress.begun.has(piece) or any user in bookings {
      is_user(user, piece, progress.minute) and Int(user.span.start) - minutes < now
    })

  turns = users(bookings, piece, progress.minute)
  whole = trips_taking(minutes, bookings, progress, piece)
  users_are_those_with_the_piece(bookings, piece, progress.minute)
  users_are_in_order(bookings, piece, progress.minute)
  prove has_set_off(minutes, bookings, progress, piece, now)
    == any trip in whole { trip.start < now }
  if not progress.begun.has(piece) and turns.size > 0 {
    fetch_comes_first(minutes, progress, piece, turns, turns.size)
  }
}

proof fn users_are_in_order(bookings: [Booking], piece: Piece, from: Int) {
  spec turns = users(bookings, piece, from)
  claim every user in turns { turns[0].span.start <= user.span.start }

  if bookings.size > 0 {
    users_are_in_order(bookings[..bookings.size - 1], piece, from)
  }
}

proof fn fetch_comes_first(
  minutes: Minutes,
  progress: Progress,
  piece: Piece,
  turns: [Booking],
  at: Int,
) {
  require not progress.begun.has(piece), 0 <= at <= turns.size, turns.size > 0
  require every user in turns { turns[0].span.start <= user.span.start }

  spec listed = route_to(minutes, progress, piece, turns, at)
  spec fetch = Int(turns[0].span.start) - minutes
  claim listed.size > 0 and listed[0].start == fetch
  claim every trip in listed { fetch <= trip.start }

  if at > 0 { fetch_comes_first(minutes, progress, piece, turns, at - 1) }
}
