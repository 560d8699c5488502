// One day's bookings. `add` is the only way in, and it refuses whatever would break a rule.
import ./booking { Booking, Piece }
import ./building { Building }
import ./move_rules
import ./noise { Noise }
import ./refusal { Hold, Refusal }
import ./route { Progress }
import ./rules

pub type Schedule {
  pub readonly building: Building,
  pub readonly bookings: List<Booking>,
  pub readonly progress: Progress,
}
  claim rules.all_hold(@building, @bookings, @progress)

pub fn Schedule.new(take building: Building, take progress: Progress = Progress {}) -> Schedule {
  Schedule { building, bookings: [], progress }
}

// The same day, once the staff have begun the moves before `now`.
pub fn Schedule.at(self, now: Int) -> Schedule {
  claim identical(result.building, @building) and result.bookings == @bookings
  claim result.progress.minute == max(now, @progress.minute)
  claim move_rules.catches_up(@building, @bookings, @progress, result.progress)

  progress = @progress.at(now, @building, @bookings)
  proof move_rules.time_keeps_the_rules(@building, @bookings, @progress, progress)
  Schedule { ..self, progress }
}

pub fn Schedule.add(edit self, booking: Booking) {
  // A booking is refused only if it would break a rule, and no other booking changes.
  claim succeeds == rules.all_hold(old @building, old @bookings + [booking], old @progress)
  claim @bookings == if succeeds { old @bookings + [booking] } else { old @bookings }
  claim identical(@building, old @building) and identical(@progress, old @progress)

  if @refusal(booking) is some(reason) { fail reason }
  @bookings.push(booking)
}

// Returns the first reason that `add` would refuse this booking.
pub fn Schedule.refusal(self, booking: Booking) -> Refusal? {
  claim (result is none) == rules.all_hold(@building, @bookings + [booking], @progress)
  claim if result is some(reason) {
    rules.is_cause(@building, @bookings, @progress, booking, reason)
  }

  @room_refusal(booking)
    else @gear_refusal(booking)
    else @move_refusal(booking)
    else @noise_refusal(booking)
}

pub fn Schedule.room_refusal(self, booking: Booking) -> Refusal? {
  claim (result is none)
    == (rules.fits_room(@building, booking)
      and every other in @bookings { not rules.clash_over_room(other, booking) })

  room = @building.rooms.get(booking.room) else return :no_such_room(booking.room)
  if booking.group.people > room.holds { return :too_small(booking.room, room.holds) }
  if not @building.hours.contains(booking.span) { return :closed(booking.room, @building.hours) }
  :room_taken(
    try @bookings.first_where(
      other => other.room == booking.room and other.span.overlaps(booking.span)
    )
  )
}

fn Schedule.gear_refusal(self, booking: Booking) -> Refusal? {
  claim if result is some(reason) {
    rules.is_cause(@building, @bookings, @progress, booking, reason)
  }

  claim (result is none) == every piece in booking.gear {
    rules.is_owned(@building, piece)
      and booking.gear.count(other => other == piece) <= 1
      and every other in @bookings { not rules.clash_over_piece(@building, other, booking, piece) }
  }

  for piece in booking.gear {
    gear = @building.gear.get(piece.kind) else return :no_such_piece(piece)
    if not 1 <= piece.number <= gear.count { return :no_such_piece(piece) }
    if booking.gear.count(other => other == piece) > 1 { return :piece_listed_twice(piece) }
    if @hold_on(piece, gear, booking) is some(hold) { return :piece_taken(hold) }
  }

  none
}

// Finds a booking that keeps this piece from being in the wanted room for the wanted time.
pub fn Schedule.hold_on(self, piece: Piece, gear: building.Gear, wanted: Booking) -> Hold? {
  for holder in @bookings {
    move_minutes = if holder.room == wanted.room { 0 } else { gear.move_minutes }
    if holder.span.gap_to(wanted.span) < move_minutes and holder.gear.has(piece) {
      return Hold { piece, holder, move_minutes }
    }
  }

  none
}

// The search allows for the moves that have begun, so this only refuses a booking that's put back,
// or after an edit to the files.
fn Schedule.move_refusal(self, booking: Booking) -> Refusal? {
  claim if result is some(reason) {
    rules.is_cause(@building, @bookings, @progress, booking, reason)
  }

  claim (result is none)
    == every piece in booking.gear { not rules.is_late(@building, @progress, booking, piece) }

  if Int(booking.span.end) < @progress.minute { return none }
  late = try booking.gear.first_where(piece => not @can_arrive(piece, booking))
  :piece_late(late, @progress.last_trip(late), route.moving_time(@building, late))
}

// Whether the staff can have a piece in the wanted room by the start, once they've finished its
// begun moves. It doesn't ask whether another group needs the piece.
pub fn Schedule.can_arrive(self, piece: Piece, wanted: Booking) -> Bool {
  claim result == move_rules.is_within_reach(@building, @progress, piece, wanted.room, wanted.span)

  (start, move_minutes) = (Int(wanted.span.start), route.moving_time(@building, piece))
  last = @progress.last_trip(piece) else return @progress.minute + move_minutes <= start
  arrival = last.start + move_minutes
  if last.to == :room(wanted.room) { return arrival <= start }
  max(@progress.minute, arrival) + move_minutes <= start
}

fn Schedule.noise_refusal(self, booking: Booking) -> Refusal? {
  claim if result is some(reason) {
    rules.is_cause(@building, @bookings, @progress, booking, reason)
  }

  claim (result is none) == every listener in @bookings + [booking] {
    rules.is_quiet_enough(@building, @bookings + [booking], listener)
  }

  everyone = @bookings + [booking]
  for neighbor in @bookings {
    if not neighbor.span.overlaps(booking.span) {
      // They hear just what they did before.
      prove rules.is_quiet_enough(@building, everyone, neighbor)
      continue
    }

    if noise.time_over_limit(@building, everyone, neighbor, booking.span) is some(time) {
      return :would_disturb(Noise.at(@building, everyone, neighbor, time))
    }
  }

  time = try noise.time_over_limit(@building, everyone, booking, booking.span)
  :too_noisy(Noise.at(@building, everyone, booking, time))
}
