// Turns what a group asks for into bookings that it could have. The search only proposes them, and
// the schedule decides.
import ./barrier { Barrier }
import ./booking { Booking, Group, Move, Piece, Request }
import ./building { Gear, Name }
import ./move_rules
import ./obstacle { Obstacle }
import ./refusal { Hold, Refusal }
import ./rules
import ./schedule { Schedule }
import ./search_rules
import ./setup
import ./times { Minutes, Span }

// Other times are tried first in steps of this many minutes from the preferred one.
pub const step_minutes = 15

// A group that has just walked in can be booked from this many minutes ago.
pub const grace_minutes = 15

// Chooses gear for the request in one room, or fails with an Obstacle. `now` counts minutes from
// the start of the schedule's day, so it's negative until that day comes. The gear is taken to be
// where the schedule's progress has it, so pass `day.at(now)`. Any pieces in `kept` that can serve
// are chosen first.
pub fn plan(day: Schedule, request: Request, room: Name, now: Int, kept: [Piece] = []) -> Booking {
  require now <= day.progress.minute
  claim if succeeds {
    rules.all_hold(day.building, day.bookings + [result], day.progress)
  }

  claim if succeeds { search_rules.is_as_asked(request, room, result) }
  claim if succeeds { now <= Int(result.span.start) + 15 }
  claim if fails obstacle { search_rules.is_cause(day, request, room, now, obstacle) }
  claim if succeeds {
    every piece in result.gear {
      move_rules.is_within_reach(day.building, day.progress, piece, room, request.span)
    }
  }

  if Int(request.span.start) + grace_minutes < now { fail Obstacle.time_passed(room, request.span) }
  var planned = Booking { group: request.group, room, span: request.span, gear: [] }

  // A room that can't be had is a better reason than any about its gear.
  if day.room_refusal(planned) is some(reason) { fail Obstacle.refused(reason) }
  planned.gear = choose_gear(day, request, planned, kept)
  if setup.is_overdue(day, planned) { fail Obstacle.time_passed(room, request.span) }
  if day.refusal(planned) is some(reason) { fail Obstacle.refused(reason) }
  planned
}

fn choose_gear(day: Schedule, request: Request, planned: Booking, kept: [Piece]) -> List<Piece> {
  spec room = planned.room
  spec span = planned.span
  claim if succeeds {
    search_rules.is_gear_asked_for(request, result)
      and search_rules.can_lend_all(day, result, room, span)
  }

  claim if fails obstacle {
    any kind, wanted in request.gear {
      search_rules.is_shortage(day, kind, wanted, room, span, obstacle)
    }
  }

  var chosen = List<Piece>()
  for kind, wanted in request.gear {
    invariant every other: Name {
      chosen.count(piece => piece.kind == other)
        == if _rest.has(other) { 0 } else { request.gear.get(other) else 0 }
    }

    more = choose_pieces(day, planned, kind, wanted, kept)
    proof search_rules.kinds_add_up(day, chosen, more, kind, room, span)
    chosen += more
  }

  chosen
}

fn choose_pieces(
  day: Schedule,
  planned: Booking,
  kind: Name,
  wanted: Size,
  kept: [Piece],
) -> List<Piece> {
  spec room = planned.room
  spec span = planned.span
  claim if succeeds {
    result.size == wanted and every piece in result { piece.kind == kind }
  }

  claim if succeeds { search_rules.can_lend_all(day, result, room, span) }
  claim if fails obstacle {
    search_rules.is_shortage(day, kind, wanted, room, span, obstacle)
  }

  if wanted == 0 { return [] }
  gear = day.building.gear.get(kind) else fail Obstacle.too_few_owned(kind, wanted, 0)
  if wanted > gear.count { fail Obstacle.too_few_owned(kind, wanted, gear.count) }

  // The pieces past the last one that's lent today are all alike, so only a few need looking at.
  last = last_number_lent(day, kind, gear, kept)
  enough = min(gear.count, last + wanted)
  proof search_rules.few_pieces_are_enough(day, kind, last, wanted, gear.count, room, span)

  (free, holds) = free_and_held(day, planned, kind, gear, enough)
  if free.size < wanted { fail Obstacle.too_few_free(kind, wanted, free.size, holds) }

  in_time = within_reach(day, planned, free)
  prove in_time.size
    == search_rules.count_lendable(day, search_rules.pieces(kind, enough), room, span)
  if in_time.size < wanted {
    under_way = moves_under_way(day, free.filter(piece => not in_time.has(piece)))
    fail Obstacle.too_late_to_move(kind, gear.move_minutes, under_way)
  }

  handiest(day, planned, in_time, wanted, kept)
}

// Looks at the pieces numbered from 1 to `count`.
fn free_and_held(
  day: Schedule,
  planned: Booking,
  kind: Name,
  gear: Gear,
  count: Size,
) -> (List<Piece>, List<Hold>) {
  proved require day.building.gear.get(kind) == gear

  spec room = planned.room
  spec span = planned.span
  claim result.0 == search_rules.free_among(day, search_rules.pieces(kind, count), room, span)
  claim result.1.map(hold => hold.piece)
    == search_rules.taken_among(day, search_rules.pieces(kind, count), room, span)
  claim every hold in result.1 { search_rules.is_held(day, hold, room, span) }
  claim every piece in result.0 {
    piece.kind == kind and 1 <= piece.number <= count and result.0.count_of(piece) <= 1
  }

  var free = List<Piece>(), holds = List<Hold>()
  for at in 0..count {
    invariant free == search_rules.free_among(day, search_rules.pieces(kind, at), room, span)
    invariant holds.map(hold => hold.piece)
      == search_rules.taken_among(day, search_rules.pieces(kind, at), room, span)
    invariant every hold in holds { search_rules.is_held(day, hold, room, span) }
    invariant every piece in free {
      piece.kind == kind and 1 <= piece.number <= at and free.count_of(piece) <= 1
    }

    piece = Piece { kind, number: at + 1 }
    if day.hold_on(piece, gear, planned) is some(hold) {
      holds.push(hold)
    } else {
      free.push(piece)
    }
  }

  (free, holds)
}

fn within_reach(day: Schedule, planned: Booking, free: [Piece]) -> List<Piece> {
  claim result == search_rules.reachable_among(day, free, planned.room, planned.span)

  free.filter(piece => day.can_arrive(piece, planned))
}

fn moves_under_way(day: Schedule, late: [Piece]) -> List<Move> {
  claim every move in result {
    late.has(move.piece) and search_rules.is_under_way(day, move)
  }

  late.filter_map(piece => setup.move_under_way(day, piece))
}

// Reusing a piece in one room saves the staff a trip, and leaves the others free to move.
fn handiest(
  day: Schedule,
  planned: Booking,
  take free: List<Piece>,
  wanted: Size,
  kept: [Piece],
) -> List<Piece> {
  require wanted <= free.size
  claim result.size == wanted
  claim every piece in result {
    (old free).has(piece) and result.count_of(piece) <= (old free).count_of(piece)
  }

  free.sort_by(piece => {
    if kept.has(piece) and not setup.is_overdue(day, Booking { ..planned, gear: [piece] }) {
      return (0, piece.number)
    }

    (1, minutes_from_use_in_room(day, piece, planned) else times.minutes_per_day)
  })

  free[..wanted].sorted_by(piece => piece.number)
}

fn last_number_lent(day: Schedule, kind: Name, gear: Gear, kept: [Piece]) -> Int {
  proved require day.building.gear.get(kind) == gear
  claim search_rules.none_lent_between(day, kind, result, gear.count)
  claim 0 <= result <= gear.count

  var last = 0
  for other in day.bookings {
    for piece in other.gear {
      if piece.kind == kind { last = max(last, piece.number) }
    }
  }

  // These may be from a booking that's gone, and the owner may have given them up since.
  for piece in day.progress.begun.keys() + kept {
    if piece.kind == kind and piece.number <= gear.count { last = max(last, piece.number) }
  }

  last
}

fn minutes_from_use_in_room(day: Schedule, piece: Piece, planned: Booking) -> Int? {
  var gaps = day.bookings.filter_map(other => {
    if other.room == planned.room and other.gear.has(piece) {
      some(other.span.gap_to(planned.span))
    } else {
      none
    }
  })

  if setup.left_behind_from(day, piece, planned.room) is some(free) {
    gaps.push(Int(planned.span.start) - free)
  }

  gaps.min()
}

pub data Refused { room: Name, obstacle: Obstacle }

// `refused` has each room that can't be had at the preferred time. If another time that day works
// for such a room, the nearest is among the offers.
pub data Findings { offers: List<Booking>, refused: List<Refused> }

// The offers nearest to the preferred time come first. Of those, the smallest room is first, which
// keeps the large ones for large groups.
pub fn find_rooms(day: Schedule, request: Request, now: Int) -> Findings {
  claim every offer in result.offers {
    rules.all_hold(day.building, day.bookings + [offer], day.progress)
  }

  // Each room is either offered at the preferred time or refused, and never both.
  claim every room, _ in day.building.rooms {
    result.offers.count(offer => offer.room == room and offer.span == request.span)
        + result.refused.count(entry => entry.room == room)
      == 1
  }

  claim every entry in result.refused {
    search_rules.is_cause(day, request, entry.room, now, entry.obstacle)
  }

  claim every offer in result.offers { search_rules.is_nearest(day, request, now, offer) }
  claim every room, _ in day.building.rooms {
    result.offers.any(offer => offer.room == room)
      or search_rules.is_ruled_out_all_day(day, request, room, now)
  }

  claim search_rules.are_in_order(day, request.span, result.offers)

  var offers = List<Booking>(), refused = List<Refused>()
  rooms = day.building.rooms_by_size()
  for at, room in rooms {
    invariant every name: Name {
      offers.count(offer => offer.room == name and offer.span == request.span)
          + refused.count(entry => entry.room == name)
        == Int(rooms[..at].has(name))
    }

    invariant every offer in offers { rooms[..at].has(offer.room) }
    invariant every name in rooms[..at] {
      offers.any(offer => offer.room == name)
        or search_rules.is_ruled_out_all_day(day, request, name, now)
    }

    invariant search_rules.are_by_size(day, offers)

    offer = some(plan(day, request, room, now)) catch obstacle {
      refused.push(Refused { room, obstacle })
      at_nearest_time(day, request, room, now)
    }

    offers.push(offer else continue)
  }

  offers.sort_by(offer => (Int(offer.span.start) - Int(request.span.start)).abs())
  Findings { offers, refused }
}

// The steps of 15 minutes are tried first, and the minutes between them only if none works.
fn at_nearest_time(day: Schedule, request: Request, room: Name, now: Int) -> Booking? {
  proved require search_rules.is_ruled_out(day, request, room, request.span, now)
  claim if result is some(offer) {
    offer.room == room
      and offer.span != request.span
      and rules.all_hold(day.building, day.bookings + [offer], day.progress)
  }

  claim if result is some(offer) {
    search_rules.is_nearest(day, request, now, offer)
  } else {
    search_rules.is_ruled_out_all_day(day, request, room, now)
  }

  var barriers = List<Barrier>()
  nearest_among(day, request, room, now, edit barriers, is_on_step: true)
    else nearest_among(day, request, room, now, edit barriers, is_on_step: false)
}

// Of two times that are equally near, it takes the later.
fn nearest_among(
  day: Schedule,
  request: Request,
  room: Name,
  now: Int,
  edit barriers: List<Barrier>,
  is_on_step: Bool,
) -> Booking? {
  proved require search_rules.is_ruled_out(day, request, room, request.span, now)
  proved require search_rules.are_real(day, request, room, barriers)
  claim search_rules.are_real(day, request, room, barriers)
  claim if result is some(offer) {
    offer.span != request.span
      and search_rules.is_open(request.span, offer.span, now)
      and search_rules.is_on_step(request.span, offer.span) == is_on_step
      and search_rules.is_as_asked(Request { ..request, span: offer.span }, room, offer)
      and rules.all_hold(day.building, day.bookings + [offer], day.progress)
  }

  claim every span: Span {
    if search_rules.is_open(request.span, span, now)
        and search_rules.is_on_step(request.span, span) == is_on_step
        and (if result is some(offer) {
          search_rules.is_nearer(request.span, span, offer.span)
        } else {
          true
        }) {
      search_rules.is_ruled_out(day, request, room, span, now)
    }
  }

  for distance in 1..times.minutes_per_day {
    // Every nearer time has been ruled out.
    invariant every span: Span {
      if search_rules.is_open(request.span, span, now)
          and search_rules.is_on_step(request.span, span) == is_on_step
          and search_rules.distance(request.span, span) < distance {
        search_rules.is_ruled_out(day, request, room, span, now)
      }
    }

    if (distance % step_minutes == 0) != is_on_step { continue }
    offer = plan_shifted(day, request, room, distance, now, edit barriers)
      else plan_shifted(day, request, room, -distance, now, edit barriers)
    if offer is not none { return offer }
  }

  none
}

// `barriers` has what's been learned about this room from the times that were refused.
fn plan_shifted(
  day: Schedule,
  request: Request,
  room: Name,
  shift: Int,
  now: Int,
  edit barriers: List<Barrier>,
) -> Booking? {
  proved require search_rules.are_real(day, request, room, barriers)
  claim search_rules.are_real(day, request, room, barriers)
  claim if result is some(offer) {
    request.span.shifted(shift) == offer.span
      and now <= Int(offer.span.start)
      and search_rules.is_as_asked(Request { ..request, span: offer.span }, room, offer)
      and rules.all_hold(day.building, day.bookings + [offer], day.progress)
  }

  claim if result is none and request.span.shifted(shift) is some(span) and now <= Int(span.start) {
    search_rules.is_ruled_out(day, request, room, span, now)
  }

  span = try request.span.shifted(shift)
  if Int(span.start) < now or barriers.any(known => known.stops(span)) { return none }
  plan(day, Request { ..request, span }, room, now) catch obstacle {
    learned = try barrier.behind(day, obstacle)
    proof search_rules.obstacle_lasts(day, request, span, room, now, obstacle, learned)
    barriers.push(learned)
    return none
  }
}
