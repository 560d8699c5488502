// Finds the rooms and times that a group could have, with gear that `lending` chooses. The search
// only proposes bookings, and the schedule decides.
import ./barrier { Barrier }
import ./booking { Booking, Piece, Request }
import ./building { Name }
import ./lending
import ./move_rules
import ./obstacle { Obstacle }
import ./rules
import ./schedule { Schedule }
import ./search_rules
import ./times { Span }

// Other times are tried first in steps of this many minutes from the preferred one.
pub const step_minutes = 15

// A group that has just walked in can be booked from this many minutes ago.
pub const grace_minutes = 15

// Chooses gear for the request in one room, or fails with an Obstacle. `now` counts minutes from
// the start of the schedule's day, so it's negative until that day comes. The gear is taken to be
// where the schedule's progress has it, so pass `day.at(now)`. Any pieces in `kept` that can serve
// are chosen first.
pub fn plan(day: Schedule, request: Request, room: Name, now: Int, kept: [Piece] = []) -> Booking {
  require now <= day.progress.minute
  claim if succeeds {
    rules.all_hold(day.building, day.bookings + [result], day.progress)
  }

  claim if succeeds { search_rules.is_as_asked(request, room, result) }
  claim if succeeds { now <= Int(result.span.start) + 15 }
  claim if fails obstacle { search_rules.is_cause(day, request, room, now, obstacle) }
  claim if succeeds {
    every piece in result.gear {
      move_rules.is_within_reach(day.building, day.progress, piece, room, request.span)
    }
  }

  if Int(request.span.start) + grace_minutes < now { fail Obstacle.time_passed(room, request.span) }
  var planned = Booking { group: request.group, room, span: request.span, gear: [] }

  // A room that can't be had is a better reason than any about its gear.
  if day.room_refusal(planned) is some(reason) { fail Obstacle.refused(reason) }
  planned.gear = lending.choose_gear(day, request, planned, kept)
  if lending.is_overdue(day, planned) { fail Obstacle.time_passed(room, request.span) }
  if day.refusal(planned) is some(reason) { fail Obstacle.refused(reason) }
  planned
}

pub data Refused { room: Name, obstacle: Obstacle }

// `refused` has each room that can't be had at the preferred time. If another time that day works
// for such a room, the nearest is among the offers.
pub data Findings { offers: List<Booking>, refused: List<Refused> }

// The offers nearest to the preferred time come first. Of those, the smallest room is first, which
// keeps the large ones for large groups.
pub fn find_rooms(day: Schedule, request: Request, now: Int) -> Findings {
  claim every offer in result.offers {
    rules.all_hold(day.building, day.bookings + [offer], day.progress)
  }

  // Each room is either offered at the preferred time or refused, and never both.
  claim every room, _ in day.building.rooms {
    result.offers.count(offer => offer.room == room and offer.span == request.span)
        + result.refused.count(entry => entry.room == room)
      == 1
  }

  claim every entry in result.refused {
    search_rules.is_cause(day, request, entry.room, now, entry.obstacle)
  }

  claim every offer in result.offers { search_rules.is_nearest(day, request, now, offer) }
  claim every room, _ in day.building.rooms {
    result.offers.any(offer => offer.room == room)
      or search_rules.is_ruled_out_all_day(day, request, room, now)
  }

  claim search_rules.are_in_order(day, request.span, result.offers)

  var offers = List<Booking>(), refused = List<Refused>()
  rooms = day.building.rooms_by_size()
  for at, room in rooms {
    invariant every name: Name {
      offers.count(offer => offer.room == name and offer.span == request.span)
          + refused.count(entry => entry.room == name)
        == Int(rooms[..at].has(name))
    }

    invariant every offer in offers { rooms[..at].has(offer.room) }
    invariant every name in rooms[..at] {
      offers.any(offer => offer.room == name)
        or search_rules.is_ruled_out_all_day(day, request, name, now)
    }

    invariant search_rules.are_by_size(day, offers)

    offer = some(plan(day, request, room, now)) catch obstacle {
      refused.push(Refused { room, obstacle })
      at_nearest_time(day, request, room, now)
    }

    offers.push(offer else continue)
  }

  offers.sort_by(offer => (Int(offer.span.start) - Int(request.span.start)).abs())
  Findings { offers, refused }
}

// The steps of 15 minutes are tried first, and the minutes between them only if none works.
fn at_nearest_time(day: Schedule, request: Request, room: Name, now: Int) -> Booking? {
  proved require search_rules.is_ruled_out(day, request, room, request.span, now)
  claim if result is some(offer) {
    offer.room == room
      and offer.span != request.span
      and rules.all_hold(day.building, day.bookings + [offer], day.progress)
  }

  claim if result is some(offer) {
    search_rules.is_nearest(day, request, now, offer)
  } else {
    search_rules.is_ruled_out_all_day(day, request, room, now)
  }

  var barriers = List<Barrier>()
  nearest_among(day, request, room, now, edit barriers, is_on_step: true)
    else nearest_among(day, request, room, now, edit barriers, is_on_step: false)
}

// Of two times that are equally near, it takes the later.
fn nearest_among(
  day: Schedule,
  request: Request,
  room: Name,
  now: Int,
  edit barriers: List<Barrier>,
  is_on_step: Bool,
) -> Booking? {
  proved require search_rules.is_ruled_out(day, request, room, request.span, now)
  proved require search_rules.are_real(day, request, room, barriers)
  claim search_rules.are_real(day, request, room, barriers)
  claim if result is some(offer) {
    offer.span != request.span
      and search_rules.is_candidate(request.span, offer.span, now)
      and search_rules.is_on_step(request.span, offer.span) == is_on_step
      and search_rules.is_as_asked(Request { ..request, span: offer.span }, room, offer)
      and rules.all_hold(day.building, day.bookings + [offer], day.progress)
  }

  claim every span: Span {
    if search_rules.is_candidate(request.span, span, now)
        and search_rules.is_on_step(request.span, span) == is_on_step
        and (if result is some(offer) {
          search_rules.is_nearer(request.span, span, offer.span)
        } else {
          true
        }) {
      search_rules.is_ruled_out(day, request, room, span, now)
    }
  }

  for distance in 1..times.minutes_per_day {
    // Every nearer time has been ruled out.
    invariant every span: Span {
      if search_rules.is_candidate(request.span, span, now)
          and search_rules.is_on_step(request.span, span) == is_on_step
          and search_rules.distance(request.span, span) < distance {
        search_rules.is_ruled_out(day, request, room, span, now)
      }
    }

    if (distance % step_minutes == 0) != is_on_step { continue }
    offer = plan_shifted(day, request, room, distance, now, edit barriers)
      else plan_shifted(day, request, room, -distance, now, edit barriers)
    if offer is not none { return offer }
  }

  none
}

// `barriers` has what's been learned about this room from the times that were refused.
fn plan_shifted(
  day: Schedule,
  request: Request,
  room: Name,
  shift: Int,
  now: Int,
  edit barriers: List<Barrier>,
) -> Booking? {
  proved require search_rules.are_real(day, request, room, barriers)
  claim search_rules.are_real(day, request, room, barriers)
  claim if result is some(offer) {
    request.span.shifted(shift) == offer.span
      and now <= Int(offer.span.start)
      and search_rules.is_as_asked(Request { ..request, span: offer.span }, room, offer)
      and rules.all_hold(day.building, day.bookings + [offer], day.progress)
  }

  claim if result is none and request.span.shifted(shift) is some(span) and now <= Int(span.start) {
    search_rules.is_ruled_out(day, request, room, span, now)
  }

  span = try request.span.shifted(shift)
  if Int(span.start) < now or barriers.any(known => known.stops(span)) { return none }
  plan(day, Request { ..request, span }, room, now) catch obstacle {
    learned = try barrier.behind(day, obstacle)
    proof search_rules.obstacle_lasts(day, request, span, room, now, obstacle, learned)
    barriers.push(learned)
    return none
  }
}
