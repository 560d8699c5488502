// The rules in NOTES.md, stated for the prover. Apart from `sound.share`, they call none of the
// code that enforces them, so that a slip there can't change them too.
import ./booking { Booking, Piece }
import ./building { Building }
import ./move_rules
import ./noise { Noise }
import ./refusal { Refusal }
import ./route { Progress }
import ./sound { Decibels }

// The room exists, holds the group and is open. Each piece of gear exists and is listed once, and
// can get there after the moves that have begun.
pub spec fn fits(building: Building, progress: Progress, booking: Booking) -> Bool {
  fits_room(building, booking)
    and (every piece in booking.gear { not is_late(building, progress, booking, piece) })
    and every piece in booking.gear {
      is_owned(building, piece) and booking.gear.count(other => other == piece) <= 1
    }
}

pub spec fn fits_room(building: Building, booking: Booking) -> Bool {
  building.rooms.get(booking.room) is some(room)
    and booking.group.people <= room.holds
    and building.hours.start <= booking.span.start
    and booking.span.end <= building.hours.end
}

pub spec fn is_owned(building: Building, piece: Piece) -> Bool {
  building.gear.get(piece.kind) is some(gear) and 1 <= piece.number <= gear.count
}

// A group that has finished waits for nothing.
pub spec fn is_late(
  building: Building,
  progress: Progress,
  booking: Booking,
  piece: Piece,
) -> Bool {
  progress.minute <= Int(booking.span.end)
    and not move_rules.is_within_reach(building, progress, piece, booking.room, booking.span)
}

// One of the two ends at least this many minutes before the other starts.
spec fn are_apart(a: Booking, b: Booking, minutes: Int) -> Bool {
  Int(a.span.end) + minutes <= Int(b.span.start) or Int(b.span.end) + minutes <= Int(a.span.start)
}

pub spec fn clash_over_room(a: Booking, b: Booking) -> Bool {
  a.room == b.room and not are_apart(a, b, 0)
}

// A piece that stays in one room needs no time to move.
pub spec fn clash_over_piece(building: Building, a: Booking, b: Booking, piece: Piece) -> Bool {
  a.gear.has(piece)
    and b.gear.has(piece)
    and building.gear.get(piece.kind) is some(gear)
    and not are_apart(a, b, if a.room == b.room { 0 } else { gear.move_minutes })
}

pub spec fn clash_over_gear(building: Building, a: Booking, b: Booking) -> Bool {
  any piece in b.gear { clash_over_piece(building, a, b, piece) }
}

pub spec fn nothing_is_promised_twice(building: Building, bookings: [Booking]) -> Bool {
  every j in 0..bookings.size {
    every i in 0..j {
      not clash_over_room(bookings[i], bookings[j])
        and not clash_over_gear(building, bookings[i], bookings[j])
    }
  }
}

spec fn wall_loss(building: Building, a: Text, b: Text) -> Decibels? {
  if building.wall_losses.get(a) is some(row) and row.has(b) { return row.get(b) }
  if building.wall_losses.get(b) is some(row) { row.get(a) } else { none }
}

// The share of the listener's noise limit that one other group uses in this minute.
pub spec fn noise_from(building: Building, source: Booking, listener: Booking, minute: Int) -> Int {
  if source.room != listener.room
      and Int(source.span.start) <= minute < Int(source.span.end)
      and wall_loss(building, source.room, listener.room) is some(loss) {
    sound.share(source.group.loudness - loss, listener.group.noise_limit)
  } else {
    0
  }
}

pub spec fn noise_at(
  building: Building,
  bookings: [Booking],
  listener: Booking,
  minute: Int,
) -> Int {
  bookings.sum(source => noise_from(building, source, listener, minute))
}

pub spec fn is_quiet_enough(building: Building, bookings: [Booking], listener: Booking) -> Bool {
  every minute in Int(listener.span.start)..Int(listener.span.end) {
    noise_at(building, bookings, listener, minute) <= sound.allowance
  }
}

pub spec fn all_hold(building: Building, bookings: [Booking], progress: Progress) -> Bool {
  (every booking in bookings { fits(building, progress, booking) })
    and nothing_is_promised_twice(building, bookings)
    and every listener in bookings { is_quiet_enough(building, bookings, listener) }
}

// What the refusal names really does stand in the way of the wanted booking.
pub spec fn is_cause(
  building: Building,
  bookings: [Booking],
  progress: Progress,
  wanted: Booking,
  reason: Refusal,
) -> Bool {
  match reason {
    :no_such_room(room) => room == wanted.room and not building.rooms.has(room)
    :too_small(room, holds) => room == wanted.room
      and building.rooms.get(room)?.holds == holds
      and holds < wanted.group.people
    :closed(room, hours) => room == wanted.room
      and hours == building.hours
      and (wanted.span.start < hours.start or hours.end < wanted.span.end)
    :room_taken(holder) => bookings.has(holder) and clash_over_room(holder, wanted)
    :no_such_piece(piece) => wanted.gear.has(piece) and not is_owned(building, piece)
    :piece_listed_twice(piece) => wanted.gear.count(other => other == piece) > 1
    :piece_taken(hold) =>
      bookings.has(hold.holder) and clash_over_piece(building, hold.holder, wanted, hold.piece)
    :piece_late(piece, last_begun, _) => wanted.gear.has(piece)
      and last_begun == move_rules.listed_in(progress.begun, piece).last()
      and is_late(building, progress, wanted, piece)
    :too_noisy(heard) =>
      heard.listener == wanted and is_too_much(building, bookings + [wanted], heard)
    :would_disturb(heard) =>
      bookings.has(heard.listener) and is_too_much(building, bookings + [wanted], heard)
  }
}

spec fn is_too_much(building: Building, bookings: [Booking], heard: Noise) -> Bool {
  heard.listener.span.start <= heard.time < heard.listener.span.end
    and noise_at(building, bookings, heard.listener, Int(heard.time)) > sound.allowance
    and names_the_neighbors(building, bookings, heard)
}

// It names every group that the listener hears at that time, and no other.
pub spec fn names_the_neighbors(building: Building, bookings: [Booking], heard: Noise) -> Bool {
  opaque
  minute = Int(heard.time)
  (every leak in heard.leaks {
    bookings.has(leak.source) and noise_from(building, leak.source, heard.listener, minute) > 0
  })
    and every source in bookings {
      noise_from(building, source, heard.listener, minute) == 0
        or any leak in heard.leaks { leak.source == source }
    }
}

// So a cancellation needs no check.
pub proof fn canceling_keeps_the_rules(
  building: Building,
  bookings: [Booking],
  progress: Progress,
  at: Int,
) {
  require all_hold(building, bookings, progress), 0 <= at < bookings.size
  claim all_hold(building, bookings.without(at), progress)
}

pub proof fn first_few_keep_the_rules(
  building: Building,
  bookings: [Booking],
  progress: Progress,
  count: Int,
) {
  require 0 <= count <= bookings.size
  decreases bookings.size - count
  claim if all_hold(building, bookings, progress) {
    all_hold(building, bookings[..count], progress)
  }

  if count < bookings.size and all_hold(building, bookings, progress) {
    first_few_keep_the_rules(building, bookings, progress, count + 1)
    canceling_keeps_the_rules(building, bookings[..count + 1], progress, count)
  }
}
