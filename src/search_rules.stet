// What the search owes a group, stated for the prover. None of it calls the search's code.
part proofs/choosing, proofs/barriers

import ./barrier { Barrier }
import ./booking { Booking, Move, Piece, Request }
import ./building { Building, Name }
import ./move_rules
import ./noise { Noise }
import ./obstacle { Obstacle }
import ./refusal { Hold, Refusal }
import ./rules
import ./schedule { Schedule }
import ./sound
import ./times { Span }

pub spec fn is_as_asked(request: Request, room: Name, offer: Booking) -> Bool {
  offer.group == request.group
    and offer.room == room
    and offer.span == request.span
    and is_gear_asked_for(request, offer.gear)
}

// It has as many pieces of each kind as were asked for, and none of any other kind.
pub spec fn is_gear_asked_for(request: Request, gear: [Piece]) -> Bool {
  every kind: Name {
    gear.count(piece => piece.kind == kind) == (request.gear.get(kind) else 0)
  }
}

pub spec fn can_lend_all(day: Schedule, gear: [Piece], room: Name, span: Span) -> Bool {
  opaque
  every piece in gear {
    rules.is_owned(day.building, piece)
      and gear.count_of(piece) <= 1
      and can_lend(day, piece, room, span)
  }
}

spec fn can_lend(day: Schedule, piece: Piece, room: Name, span: Span) -> Bool {
  move_rules.is_free(day.building, day.bookings, piece, room, span)
    and move_rules.is_within_reach(day.building, day.progress, piece, room, span)
}

// What the obstacle names really does keep the request from having this room, and its counts are
// right.
pub spec fn is_cause(
  day: Schedule,
  request: Request,
  room: Name,
  now: Int,
  obstacle: Obstacle,
) -> Bool {
  opaque
  span = request.span
  match obstacle {
    // The search never blames a piece that it chose itself, since another might have done.
    :refused(:no_such_piece(_) | :piece_listed_twice(_) | :piece_taken(_) | :piece_late(_, _, _)) =>
      false
    :refused(reason) => any wanted: Booking {
      wanted.group == request.group
        and wanted.room == room
        and wanted.span == span
        and rules.is_cause(day.building, day.bookings, day.progress, wanted, reason)
    }
    :end_passed(_, _) => false
    :time_passed(named, passed) => named == room
      and passed == span
      and (Int(span.start) + 15 < now or needs_a_past_move(day, request, room))
    :too_few_owned(_, _, _)
      | :too_few_free(_, _, _, _)
      | :too_late_to_move(_, _, _) => any kind, wanted in request.gear {
        is_shortage(day, kind, wanted, room, span, obstacle)
      }
  }
}

// The booking would already be over, and a piece of its gear would have had to leave at its end.
spec fn needs_a_past_move(day: Schedule, request: Request, room: Name) -> Bool {
  Int(request.span.end) < day.progress.minute and any wanted: Booking {
    is_as_asked(request, room, wanted)
      and can_lend_all(day, wanted.gear, room, wanted.span)
      and any piece in wanted.gear {
        not move_rules.stays_after(day.building, day.bookings, piece, wanted)
      }
  }
}

pub spec fn is_shortage(
  day: Schedule,
  kind: Name,
  wanted: Size,
  room: Name,
  span: Span,
  obstacle: Obstacle,
) -> Bool {
  opaque
  owned = pieces(kind, day.building.gear.get(kind)?.count else 0)
  match obstacle {
    :too_few_owned(named, asked, count) =>
      named == kind and asked == wanted and count == owned.size and count < wanted
    :too_few_free(named, asked, count, holds) => named == kind
      and asked == wanted
      and count == free_among(day, owned, room, span).size
      and count < wanted <= owned.size
      and holds.map(hold => hold.piece) == taken_among(day, owned, room, span)
      and every hold in holds { is_held(day, hold, room, span) }
    :too_late_to_move(named, minutes, under_way) => named == kind
      and day.building.gear.get(kind)?.move_minutes == minutes
      and count_lendable(day, owned, room, span) < wanted <= free_among(day, owned, room, span).size
      and every move in under_way { move.piece.kind == kind and is_under_way(day, move) }
    :refused(_) | :time_passed(_, _) | :end_passed(_, _) => false
  }
}

// Those numbered from 1 to `count`.
pub spec fn pieces(kind: Name, count: Size) -> [Piece] {
  claim result.size == count
  claim every at, piece in result { piece.kind == kind and piece.number == at + 1 }

  if count == 0 { [] } else { pieces(kind, count - 1) + [Piece { kind, number: count }] }
}

pub spec fn free_among(day: Schedule, among: [Piece], room: Name, span: Span) -> [Piece] {
  among.filter(piece => move_rules.is_free(day.building, day.bookings, piece, room, span))
}

pub spec fn taken_among(day: Schedule, among: [Piece], room: Name, span: Span) -> [Piece] {
  among.filter(piece => not move_rules.is_free(day.building, day.bookings, piece, room, span))
}

pub spec fn count_lendable(day: Schedule, among: [Piece], room: Name, span: Span) -> Int {
  reachable_among(day, free_among(day, among, room, span), room, span).size
}

pub spec fn reachable_among(day: Schedule, among: [Piece], room: Name, span: Span) -> [Piece] {
  among.filter(piece => move_rules.is_within_reach(day.building, day.progress, piece, room, span))
}

pub spec fn is_held(day: Schedule, hold: Hold, room: Name, span: Span) -> Bool {
  day.bookings.has(hold.holder)
    and hold.move_minutes
      == (if hold.holder.room == room {
        0
      } else {
        move_rules.moving_time(day.building, hold.piece)
      })
    and move_rules.holds(day.building, hold.holder, hold.piece, room, span)
}

pub spec fn is_under_way(day: Schedule, move: Move) -> Bool {
  move_rules.trips(day.building, day.bookings, day.progress, move.piece).has(move.trip)
    and move.trip.start
      < day.progress.minute
      < move.trip.start + move_rules.moving_time(day.building, move.piece)
}

// The offer is what was asked for, at a candidate time, and every better candidate is ruled out.
pub spec fn is_nearest(day: Schedule, request: Request, now: Int, offer: Booking) -> Bool {
  opaque
  is_as_asked(Request { ..request, span: offer.span }, offer.room, offer)
    and is_candidate(request.span, offer.span, now)
    and every span: Span {
      if is_candidate(request.span, span, now) and is_better(request.span, span, offer.span) {
        is_ruled_out(day, request, offer.room, span, now)
      }
    }
}

pub spec fn is_ruled_out_all_day(day: Schedule, request: Request, room: Name, now: Int) -> Bool {
  opaque
  every span: Span {
    if is_candidate(request.span, span, now) { is_ruled_out(day, request, room, span, now) }
  }
}

// The room can't be had at this time, which is known in one of two ways. A time that the search
// tries gets an obstacle with a real cause. One that it skips because of a barrier has no obstacle
// of its own, and is proved to be blocked instead.
pub spec fn is_ruled_out(
  day: Schedule,
  request: Request,
  room: Name,
  span: Span,
  now: Int,
) -> Bool {
  opaque
  is_blocked(day, request, room, span) or any obstacle: Obstacle {
    is_cause(day, Request { ..request, span }, room, now, obstacle)
  }
}

// The booking would break a rule even with no gear, or too few pieces of some kind are free.
pub spec fn is_blocked(day: Schedule, request: Request, room: Name, span: Span) -> Bool {
  opaque
  without_gear = Booking { group: request.group, room, span, gear: [] }
  not rules.all_hold(day.building, day.bookings + [without_gear], day.progress)
    or any kind, wanted in request.gear {
      owned = pieces(kind, day.building.gear.get(kind)?.count else 0)
      free_among(day, owned, room, span).size < wanted
    }
}

// A time that the search has to consider: the preferred one, or any that's as long and hasn't
// passed.
pub spec fn is_candidate(preferred: Span, span: Span, now: Int) -> Bool {
  shift = Int(span.start) - Int(preferred.start)
  Int(span.end) - Int(preferred.end) == shift and (shift == 0 or now <= Int(span.start))
}

// A time that's a multiple of 15 minutes from the preferred one beats any that isn't.
spec fn is_better(preferred: Span, a: Span, b: Span) -> Bool {
  if is_on_step(preferred, a) == is_on_step(preferred, b) { return is_nearer(preferred, a, b) }
  is_on_step(preferred, a)
}

pub spec fn is_on_step(preferred: Span, span: Span) -> Bool { distance(preferred, span) % 15 == 0 }

// The later one wins a tie.
pub spec fn is_nearer(preferred: Span, a: Span, b: Span) -> Bool {
  distance(preferred, a) < distance(preferred, b)
    or (distance(preferred, a) == distance(preferred, b) and a.start > b.start)
}

pub spec fn distance(preferred: Span, span: Span) -> Int {
  max(Int(span.start) - Int(preferred.start), Int(preferred.start) - Int(span.start))
}

// The nearest is first, and of those that are equally near, the one in the smallest room.
pub spec fn are_in_order(day: Schedule, preferred: Span, offers: [Booking]) -> Bool {
  every j in 0..offers.size {
    every i in 0..j {
      (first, second) = (distance(preferred, offers[i].span), distance(preferred, offers[j].span))
      first < second
        or (first == second
          and size_of(day.building, offers[i].room) <= size_of(day.building, offers[j].room))
    }
  }
}

pub spec fn size_of(building: Building, room: Name) -> Int {
  building.rooms.get(room)?.holds else 0
}
