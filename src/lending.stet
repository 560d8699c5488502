// Which pieces of gear to lend for a booking in one room, at one time.
import ./booking { Booking, Move, Piece, Request }
import ./building { Gear, Name }
import ./move_rules
import ./obstacle { Obstacle }
import ./refusal { Hold }
import ./route { Stop }
import ./schedule { Schedule }
import ./search_rules
import ./times

// Fails with an Obstacle if there are too few of some kind. Any pieces in `kept` that can serve are
// chosen first.
pub fn choose_gear(
  day: Schedule,
  request: Request,
  planned: Booking,
  kept: [Piece],
) -> List<Piece> {
  spec room = planned.room
  spec span = planned.span
  claim if succeeds {
    search_rules.is_gear_asked_for(request, result)
      and search_rules.can_lend_all(day, result, room, span)
  }

  claim if fails obstacle {
    any kind, wanted in request.gear {
      search_rules.is_shortage(day, kind, wanted, room, span, obstacle)
    }
  }

  var chosen = List<Piece>()
  for kind, wanted in request.gear {
    invariant every other: Name {
      chosen.count(piece => piece.kind == other)
        == if _rest.has(other) { 0 } else { request.gear.get(other) else 0 }
    }

    more = choose_pieces(day, planned, kind, wanted, kept)
    proof search_rules.kinds_add_up(day, chosen, more, kind, room, span)
    chosen += more
  }

  chosen
}

fn choose_pieces(
  day: Schedule,
  planned: Booking,
  kind: Name,
  wanted: Size,
  kept: [Piece],
) -> List<Piece> {
  spec room = planned.room
  spec span = planned.span
  claim if succeeds {
    result.size == wanted and every piece in result { piece.kind == kind }
  }

  claim if succeeds { search_rules.can_lend_all(day, result, room, span) }
  claim if fails obstacle {
    search_rules.is_shortage(day, kind, wanted, room, span, obstacle)
  }

  if wanted == 0 { return [] }
  gear = day.building.gear.get(kind) else fail Obstacle.too_few_owned(kind, wanted, 0)
  if wanted > gear.count { fail Obstacle.too_few_owned(kind, wanted, gear.count) }

  // The pieces past the last one that's lent today are all alike, so only a few need looking at.
  last = last_number_lent(day, kind, gear, kept)
  enough = min(gear.count, last + wanted)
  proof search_rules.few_pieces_are_enough(day, kind, last, wanted, gear.count, room, span)

  (free, holds) = free_and_held(day, planned, kind, gear, enough)
  if free.size < wanted { fail Obstacle.too_few_free(kind, wanted, free.size, holds) }

  in_time = within_reach(day, planned, free)
  prove in_time.size
    == search_rules.count_lendable(day, search_rules.pieces(kind, enough), room, span)
  if in_time.size < wanted {
    under_way = moves_under_way(day, free.filter(piece => not in_time.has(piece)))
    fail Obstacle.too_late_to_move(kind, gear.move_minutes, under_way)
  }

  handiest(day, planned, in_time, wanted, kept)
}

fn last_number_lent(day: Schedule, kind: Name, gear: Gear, kept: [Piece]) -> Int {
  proved require day.building.gear.get(kind) == gear
  claim search_rules.none_lent_between(day, kind, result, gear.count)
  claim 0 <= result <= gear.count

  var last = 0
  for other in day.bookings {
    for piece in other.gear {
      if piece.kind == kind { last = max(last, piece.number) }
    }
  }

  // These may be from a booking that's gone, and the owner may have given them up since.
  for piece in day.progress.begun.keys() + kept {
    if piece.kind == kind and piece.number <= gear.count { last = max(last, piece.number) }
  }

  last
}

// Looks at the pieces numbered from 1 to `count`.
fn free_and_held(
  day: Schedule,
  planned: Booking,
  kind: Name,
  gear: Gear,
  count: Size,
) -> (List<Piece>, List<Hold>) {
  proved require day.building.gear.get(kind) == gear

  spec room = planned.room
  spec span = planned.span
  claim result.0 == search_rules.free_among(day, search_rules.pieces(kind, count), room, span)
  claim result.1.map(hold => hold.piece)
    == search_rules.taken_among(day, search_rules.pieces(kind, count), room, span)
  claim every hold in result.1 { search_rules.is_held(day, hold, room, span) }
  claim every piece in result.0 {
    piece.kind == kind and 1 <= piece.number <= count and result.0.count_of(piece) <= 1
  }

  var free = List<Piece>(), holds = List<Hold>()
  for at in 0..count {
    invariant free == search_rules.free_among(day, search_rules.pieces(kind, at), room, span)
    invariant holds.map(hold => hold.piece)
      == search_rules.taken_among(day, search_rules.pieces(kind, at), room, span)
    invariant every hold in holds { search_rules.is_held(day, hold, room, span) }
    invariant every piece in free {
      piece.kind == kind and 1 <= piece.number <= at and free.count_of(piece) <= 1
    }

    piece = Piece { kind, number: at + 1 }
    if day.hold_on(piece, gear, planned) is some(hold) {
      holds.push(hold)
    } else {
      free.push(piece)
    }
  }

  (free, holds)
}

fn within_reach(day: Schedule, planned: Booking, free: [Piece]) -> List<Piece> {
  claim result == search_rules.reachable_among(day, free, planned.room, planned.span)

  free.filter(piece => day.can_arrive(piece, planned))
}

fn moves_under_way(day: Schedule, late: [Piece]) -> List<Move> {
  claim every move in result {
    late.has(move.piece) and search_rules.is_under_way(day, move)
  }

  late.filter_map(piece => move_under_way(day, piece))
}

// The move that the staff are making with this piece, if any.
fn move_under_way(day: Schedule, piece: Piece) -> Move? {
  trip = try day.progress.last_trip(piece)
  arrival = trip.start + route.moving_time(day.building, piece)
  if day.progress.minute < arrival { some(Move { piece, trip }) } else { none }
}

// Reusing a piece in one room saves the staff a trip, and leaves the others free to move.
fn handiest(
  day: Schedule,
  planned: Booking,
  take free: List<Piece>,
  wanted: Size,
  kept: [Piece],
) -> List<Piece> {
  require wanted <= free.size
  claim result.size == wanted
  claim every piece in result {
    (old free).has(piece) and result.count_of(piece) <= (old free).count_of(piece)
  }

  free.sort_by(piece => {
    if kept.has(piece) and not is_overdue(day, Booking { ..planned, gear: [piece] }) {
      return (0, piece.number)
    }

    (1, minutes_from_use_in_room(day, piece, planned) else times.minutes_per_day)
  })

  free[..wanted].sorted_by(piece => piece.number)
}

fn minutes_from_use_in_room(day: Schedule, piece: Piece, planned: Booking) -> Int? {
  var gaps = day.bookings.filter_map(other => {
    if other.room == planned.room and other.gear.has(piece) {
      some(other.span.gap_to(planned.span))
    } else {
      none
    }
  })

  if left_behind_from(day, piece, planned.room) is some(free) {
    gaps.push(Int(planned.span.start) - free)
  }

  gaps.min()
}

// If a cancellation has left the piece in this room, or on its way there, the minute that it's
// free.
fn left_behind_from(day: Schedule, piece: Piece, room: Name) -> Int? {
  stop = day.progress.stop(piece, route.moving_time(day.building, piece))
  if stop.place != :room(room) { return none }
  unfinished = route.bookings_of(day.bookings, piece, day.progress.minute)
  if unfinished.first()?.room == room { none } else { stop.free }
}

// Whether the booking is already over, and the staff would have had to take its gear away by now.
pub fn is_overdue(day: Schedule, planned: Booking) -> Bool {
  claim result
    == (Int(planned.span.end) < day.progress.minute and any piece in planned.gear {
      not move_rules.stays_after(day.building, day.bookings, piece, planned)
    })

  Int(planned.span.end) < day.progress.minute
    and planned.gear.any(piece => leaves_after(day, piece, planned))
}

fn leaves_after(day: Schedule, piece: Piece, planned: Booking) -> Bool {
  claim result == not move_rules.stays_after(day.building, day.bookings, piece, planned)

  end = Int(planned.span.end)
  later = route.bookings_of(day.bookings, piece, end)
  proof move_rules.users_have_one_order(day.building, day.bookings, day.progress, piece, end, later)
  Stop.after(planned).departure(later.first(), route.moving_time(day.building, piece)) is not none
}
