// Lemmas about why an obstacle at one time rules out others.
part of search_rules

pub spec fn are_real(day: Schedule, request: Request, room: Name, barriers: [Barrier]) -> Bool {
  every barrier in barriers { blocks_all(day, request, room, barrier) }
}

spec fn blocks_all(day: Schedule, request: Request, room: Name, barrier: Barrier) -> Bool {
  opaque
  every span: Span {
    if barrier.from < Int(span.end) and Int(span.start) < barrier.until {
      is_blocked(day, request, room, span)
    }
  }
}

pub spec fn follows_from(day: Schedule, obstacle: Obstacle, barrier: Barrier) -> Bool {
  match obstacle {
    :refused(:room_taken(holder)) =>
      Int(holder.span.start) <= barrier.from and barrier.until <= Int(holder.span.end)
    :refused(:too_noisy(heard) | :would_disturb(heard)) =>
      outlasts(day, heard, barrier) and barrier.from < barrier.until
    :too_few_free(_, _, _, holds) => are_held_throughout(holds, barrier)
    :too_few_owned(_, _, _) => true
    else => false
  }
}

pub proof fn obstacle_lasts(
  day: Schedule,
  request: Request,
  span: Span,
  room: Name,
  now: Int,
  obstacle: Obstacle,
  barrier: Barrier,
) {
  require is_cause(day, Request { ..request, span }, room, now, obstacle),
    follows_from(day, obstacle, barrier)
  claim blocks_all(day, request, room, barrier)

  asked = Request { ..request, span }
  match obstacle {
    :refused(:too_noisy(heard)) =>
      noise_lasts(day, asked, room, now, :too_noisy(heard), heard, barrier)
    :refused(:would_disturb(heard)) =>
      noise_lasts(day, asked, room, now, :would_disturb(heard), heard, barrier)
    :too_few_free(_, _, _, _) => shortage_lasts(day, asked, room, now, obstacle, barrier)
    else => {}
  }
}

pub spec fn are_held_throughout(holds: [Hold], barrier: Barrier) -> Bool {
  every hold in holds {
    Int(hold.holder.span.start) - hold.move_minutes <= barrier.from
      and barrier.until <= Int(hold.holder.span.end) + hold.move_minutes
  }
}

// The listener, and everyone that it hears at that time, are there throughout the barrier.
pub spec fn outlasts(day: Schedule, heard: Noise, barrier: Barrier) -> Bool {
  every other in day.bookings {
    if other.span.covers(Int(heard.time))
        and (other == heard.listener
          or rules.noise_from(day.building, other, heard.listener, Int(heard.time)) > 0) {
      Int(other.span.start) <= barrier.from and barrier.until <= Int(other.span.end)
    }
  }
}

pub proof fn noise_lasts(
  day: Schedule,
  request: Request,
  room: Name,
  now: Int,
  reason: Refusal,
  heard: Noise,
  barrier: Barrier,
) {
  require reason == :too_noisy(heard) or reason == :would_disturb(heard)
  require is_cause(day, request, room, now, :refused(reason))
  require outlasts(day, heard, barrier), barrier.from < barrier.until
  claim blocks_all(day, request, room, barrier)

  prove every span: Span {
    if barrier.from < Int(span.end) and Int(span.start) < barrier.until {
      is_blocked(day, request, room, span)
    }
  } by {
    minute = max(barrier.from, Int(span.start))
    moved = Booking { group: request.group, room, span, gear: [] }
    listener = if reason is :too_noisy(_) { moved } else { heard.listener }
    noise_is_no_less(day.building, day.bookings, heard.listener, Int(heard.time), listener, minute)
    prove rules.noise_at(day.building, day.bookings + [moved], listener, minute) > sound.allowance
    prove not rules.is_quiet_enough(day.building, day.bookings + [moved], listener)
  }
}

proof fn noise_is_no_less(
  building: Building,
  bookings: [Booking],
  first: Booking,
  then: Int,
  second: Booking,
  minute: Int,
) {
  require every source in bookings {
    rules.noise_from(building, source, first, then)
      <= rules.noise_from(building, source, second, minute)
  }

  claim rules.noise_at(building, bookings, first, then)
    <= rules.noise_at(building, bookings, second, minute)
}

pub proof fn shortage_lasts(
  day: Schedule,
  request: Request,
  room: Name,
  now: Int,
  obstacle: Obstacle,
  barrier: Barrier,
) {
  require is_cause(day, request, room, now, obstacle)
  require obstacle is :too_few_free(_, _, _, holds) and are_held_throughout(holds, barrier)
  claim blocks_all(day, request, room, barrier)

  :too_few_free(kind, wanted, _, holds) = obstacle else return
  owned = pieces(kind, day.building.gear.get(kind)?.count else 0)
  prove is_shortage(day, kind, wanted, room, request.span, obstacle)
    and request.gear.get(kind) == wanted
  prove every span: Span {
    if barrier.from < Int(span.end) and Int(span.start) < barrier.until {
      is_blocked(day, request, room, span)
    }
  } by {
    prove every hold in holds {
      not move_rules.is_free(day.building, day.bookings, hold.piece, room, span)
    }

    prove every piece in taken_among(day, owned, room, request.span) {
      not move_rules.is_free(day.building, day.bookings, piece, room, span)
    }

    no_more_are_free(day, owned, room, request.span, span)
  }
}

proof fn no_more_are_free(day: Schedule, among: [Piece], room: Name, first: Span, second: Span) {
  require every piece in taken_among(day, among, room, first) {
    not move_rules.is_free(day.building, day.bookings, piece, room, second)
  }

  claim free_among(day, among, room, second).size <= free_among(day, among, room, first).size

  if not among.is_empty() {
    no_more_are_free(day, among[..among.size - 1], room, first, second)
  }
}
