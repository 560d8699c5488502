// What a group hears from the other rooms.
import ./booking { Booking }
import ./building { Building }
import ./rules
import ./sound { Heard }
import ./times { Span, Time }

// A neighbor, and how loud it is in the listener's room.
pub data Leak { source: Booking, level: Heard }

// Everything that one group hears at one time, with the loudest first.
pub data Noise { listener: Booking, time: Time, leaks: List<Leak> }

pub fn Noise.at(building: Building, bookings: [Booking], listener: Booking, time: Time) -> Noise {
  claim result.listener == listener and result.time == time
  claim rules.names_the_neighbors(building, bookings, result)

  var leaks = bookings.filter_map(source => Leak {
    source,
    level: try level_from(building, source, listener, time),
  })

  leaks.sort_by(leak => -leak.level)
  Noise { listener, time, leaks }
}

// The combined level in decibels, or none for silence.
pub fn Noise.level(self) -> Int? { sound.combined(@leaks.map(leak => leak.level)) }

// The most that the listener hears at any time, or none if it hears nobody.
pub fn peak_level(building: Building, bookings: [Booking], listener: Booking) -> Int? {
  levels = bookings.filter_map(source => {
    if not source.span.overlaps(listener.span) { return none }
    Noise.at(building, bookings, listener, max(source.span.start, listener.span.start)).level()
  })

  levels.max()
}

fn level_from(building: Building, source: Booking, listener: Booking, time: Time) -> Heard? {
  if not source.span.covers(Int(time)) or source.room == listener.room { return none }
  source.group.loudness - try building.loss_between(source.room, listener.room)
}

fn is_over_limit(building: Building, bookings: [Booking], listener: Booking, time: Time) -> Bool {
  claim result == (rules.noise_at(building, bookings, listener, Int(time)) > sound.allowance)

  used = bookings.sum(source => {
    level = level_from(building, source, listener, time) else return 0
    sound.share(level, listener.group.noise_limit)
  })

  used > sound.allowance
}

// Finds a time at which the listener hears more than its limit. The noise only rises when a group
// starts, so those are the only times to try, and only during a booking that's new.
pub fn time_over_limit(
  building: Building,
  bookings: [Booking],
  listener: Booking,
  during: Span,
) -> Time? {
  proved require every minute in Int(listener.span.start)..Int(listener.span.end) {
    Int(during.start) <= minute < Int(during.end)
      or rules.noise_at(building, bookings, listener, minute) <= sound.allowance
  }

  claim (result is none) == rules.is_quiet_enough(building, bookings, listener)
  claim if result is some(time) {
    listener.span.start <= time < listener.span.end
      and rules.noise_at(building, bookings, listener, Int(time)) > sound.allowance
  }

  first = listener.span.start
  if during.covers(Int(first)) and is_over_limit(building, bookings, listener, first) {
    return first
  }

  for source in bookings {
    start = source.span.start
    if first < start < listener.span.end
        and during.covers(Int(start))
        and is_over_limit(building, bookings, listener, start) {
      return start
    }
  }

  prove every minute in Int(listener.span.start)..Int(listener.span.end) {
    rules.noise_at(building, bookings, listener, minute) <= sound.allowance
  } by {
    starts_are_enough(building, bookings, listener, minute)
  }

  none
}

// A group that's within its limit whenever somebody starts is within it at every minute.
proof fn starts_are_enough(
  building: Building,
  bookings: [Booking],
  listener: Booking,
  minute: Int,
) {
  require Int(listener.span.start) <= minute < Int(listener.span.end)
  require rules.noise_at(building, bookings, listener, Int(listener.span.start)) <= sound.allowance
  require every source in bookings {
    if listener.span.start < source.span.start < listener.span.end {
      rules.noise_at(building, bookings, listener, Int(source.span.start)) <= sound.allowance
    }
  }

  claim rules.noise_at(building, bookings, listener, minute) <= sound.allowance

  // If nobody starts in this minute, it's no louder than the one before.
  if minute > Int(listener.span.start)
      and not bookings.any(source => Int(source.span.start) == minute) {
    starts_are_enough(building, bookings, listener, minute - 1)
  }
}
