// Turns what a group asks for into bookings that it could have. The search only proposes them, and
// the schedule decides.
import ./booking { Booking, Group, Move, Piece }
import ./building { Gear, Name }
import ./move_rules
import ./refusal { Hold, Refusal }
import ./rules
import ./schedule { Schedule }
import ./search_rules
import ./setup
import ./times { Minutes, Span }

// Other times are tried in steps of this many minutes from the preferred one.
pub const step_minutes = 15

// A group that has just walked in can be booked from this many minutes ago.
const grace_minutes = 15

// `gear` says how many pieces of each kind the group wants to borrow.
pub data Request { group: Group, span: Span, gear: Map<Name, Size> = Map() }

// Why a request can't have a room.
pub type Obstacle =
  | refused(Refusal)
  | time_passed(room: Name, span: Span)
  | too_few_owned(kind: Name, wanted: Size, owned: Size)
  | too_few_free(kind: Name, wanted: Size, free: Size, holds: List<Hold>)
  | too_late_to_move(kind: Name, move_minutes: Minutes, under_way: List<Move>)

pub Obstacle is Shown {
  fn text(self) -> Text {
    match self {
      :refused(reason) => "{reason}"
      :time_passed(room, span) => "It's too late to book {room} from {span.start}."
      :too_few_owned(kind, wanted, owned) =>
        "{kind}: {wanted} wanted, but the building has {owned}."
      :too_few_free(kind, wanted, free, holds) =>
        "{kind}: {wanted} wanted, {free} free. " + holds.map(hold => hold.sentence()).join(" ")
      :too_late_to_move(kind, move_minutes, under_way) =>
        "{kind} takes {move_minutes} min to move, so it can't get there in time."
          + under_way.map(move => " {under_way_sentence(move, move_minutes)}").join("")
    }
  }
}

fn under_way_sentence(move: Move, move_minutes: Minutes) -> Text {
  arrival = times.clock_text(move.trip.start + move_minutes)
  "{move.piece.label()} is on its way to {move.trip.to.label()} until {arrival}."
}

// Chooses gear for the request in one room, or fails with an Obstacle. `now` counts minutes from
// the start of the schedule's day, so it's negative until that day comes.
pub fn plan(day: Schedule, request: Request, room: Name, now: Int) -> Booking {
  claim if succeeds { rules.all_hold(day.building, day.bookings + [result]) }
  claim if succeeds {
    result.group == request.group and result.room == room and result.span == request.span
  }

  claim if succeeds { search_rules.has_gear_asked_for(request, result) }
  claim if succeeds {
    every piece: Piece {
      move_rules.keeps_begun_trips(day.building, day.bookings, result, piece, now)
    }
  }

  if Int(request.span.start) + grace_minutes < now { fail Obstacle.time_passed(room, request.span) }
  var planned = Booking { group: request.group, room, span: request.span, gear: [] }

  // A room that can't be had is a better reason than any about its gear.
  if day.room_refusal(planned) is some(reason) { fail Obstacle.refused(reason) }
  for kind, wanted in request.gear {
    invariant every other: Name {
      planned.gear.count(piece => piece.kind == other)
        == if _rest.has(other) { 0 } else { request.gear.get(other) else 0 }
    }

    invariant every piece in planned.gear {
      search_rules.can_lend(day, piece, room, request.span, now)
    }

    planned.gear += choose_pieces(day, planned, kind, wanted, now)
  }

  planned.begun_moves = setup.begun_moves(day, planned, now)
  if setup.is_overdue(day, planned, now) { fail Obstacle.time_passed(room, request.span) }
  proof move_rules.all_begun_trips_stay(day.building, day.bookings, planned, now)
  if day.refusal(planned) is some(reason) { fail Obstacle.refused(reason) }
  planned
}

fn choose_pieces(
  day: Schedule,
  planned: Booking,
  kind: Name,
  wanted: Size,
  now: Int,
) -> List<Piece> {
  claim if succeeds {
    result.size == wanted and every piece in result { piece.kind == kind }
  }

  claim if succeeds {
    every piece in result {
      search_rules.can_lend(day, piece, planned.room, planned.span, now)
    }
  }

  if wanted == 0 { return [] }
  gear = day.building.gear.get(kind) else fail Obstacle.too_few_owned(kind, wanted, 0)
  if wanted > gear.count { fail Obstacle.too_few_owned(kind, wanted, gear.count) }

  // The pieces past the last one that's lent today are all alike, so only a few need looking at.
  var free = List<Piece>(), holds = List<Hold>()
  for number in 1..=min(gear.count, last_number_lent(day, kind) + wanted) {
    invariant every piece in free {
      piece.kind == kind
        and move_rules.is_free(day.building, day.bookings, piece, planned.room, planned.span)
    }

    piece = Piece { kind, number }
    if day.hold_on(piece, gear, planned) is some(hold) {
      holds.push(hold)
    } else {
      free.push(piece)
    }
  }

  if free.size < wanted { fail Obstacle.too_few_free(kind, wanted, free.size, holds) }

  // With more notice, any piece has time to finish one move and make another.
  if Int(planned.span.start) - 2 * gear.move_minutes < now {
    late = free.filter(piece => not setup.can_arrive(day, piece, planned, now))
    if free.size - late.size < wanted {
      under_way = late.filter_map(piece => setup.move_under_way(day, piece, now))
      fail Obstacle.too_late_to_move(kind, gear.move_minutes, under_way)
    }

    free.retain(piece => not late.has(piece))
  }

  prove every piece in free {
    search_rules.can_lend(day, piece, planned.room, planned.span, now)
  }

  // Reusing a piece in one room saves the staff a trip, and leaves the others free to move.
  free.sort_by(piece => minutes_from_use_in_room(day, piece, planned) else times.minutes_per_day)
  free[..wanted].sorted_by(piece => piece.number)
}

fn last_number_lent(day: Schedule, kind: Name) -> Int {
  var last = 0
  for other in day.bookings {
    for piece in other.gear {
      if piece.kind == kind { last = max(last, piece.number) }
    }
  }

  last
}

fn minutes_from_use_in_room(day: Schedule, piece: Piece, planned: Booking) -> Int? {
  gaps = day.bookings.filter_map(other => {
    if other.room == planned.room and other.gear.has(piece) {
      some(other.span.gap_to(planned.span))
    } else {
      none
    }
  })

  gaps.min()
}

pub data Refused { room: Name, obstacle: Obstacle }

// `refused` has each room that can't be had at the preferred time. If another time that day works
// for such a room, the nearest is among the offers.
pub data Findings { offers: List<Booking>, refused: List<Refused> }

// The offers nearest to the preferred time come first. Of those, the smallest room is first, which
// keeps the large ones for large groups.
pub fn find_rooms(day: Schedule, request: Request, now: Int) -> Findings {
  claim every offer in result.offers { rules.all_hold(day.building, day.bookings + [offer]) }

  var offers = List<Booking>(), refused = List<Refused>()
  for room in day.building.rooms_by_size() {
    offer = some(plan(day, request, room, now)) catch obstacle {
      refused.push(Refused { room, obstacle })
      at_nearest_time(day, request, room, now)
    }

    offers.push(offer else continue)
  }

  offers.sort_by(offer => (Int(offer.span.start) - Int(request.span.start)).abs())
  Findings { offers, refused }
}

// Of two times that are equally near, it takes the later.
fn at_nearest_time(day: Schedule, request: Request, room: Name, now: Int) -> Booking? {
  var moved = copy request
  for distance in step_minutes..times.minutes_per_day by step_minutes {
    for shift in [distance, -distance] {
      moved.span = request.span.shifted(shift) else continue
      if Int(moved.span.start) < now { continue }
      return plan(day, moved, room, now) catch _ { continue }
    }
  }

  none
}
