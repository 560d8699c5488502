// One day's bookings. `add` is the only way in, and it refuses whatever would break a rule.
import ./booking { Booking, Piece }
import ./building { Building }
import ./noise { Noise }
import ./refusal { Hold, Refusal }
import ./rules

pub type Schedule { pub readonly building: Building, pub readonly bookings: List<Booking> }
  claim rules.all_hold(@building, @bookings)

pub fn Schedule.new(take building: Building) -> Schedule { Schedule { building, bookings: [] } }

pub fn Schedule.add(edit self, booking: Booking) {
  // A booking is refused only if it would break a rule, and no other booking changes.
  claim succeeds == rules.all_hold(old @building, old @bookings + [booking])
  claim @bookings == if succeeds { old @bookings + [booking] } else { old @bookings }
  claim identical(@building, old @building)

  if @refusal(booking) is some(reason) { fail reason }
  @bookings.push(booking)
}

// Returns the first reason that `add` would refuse this booking.
pub fn Schedule.refusal(self, booking: Booking) -> Refusal? {
  claim (result is none) == rules.all_hold(@building, @bookings + [booking])
  claim if result is some(reason) { rules.is_cause(@building, @bookings, booking, reason) }

  @room_refusal(booking)
    else @gear_refusal(booking)
    else @move_refusal(booking)
    else @noise_refusal(booking)
}

pub fn Schedule.room_refusal(self, booking: Booking) -> Refusal? {
  claim (result is none)
    == (rules.fits_room(@building, booking)
      and every other in @bookings { not rules.clash_over_room(other, booking) })

  room = @building.rooms.get(booking.room) else return :no_such_room(booking.room)
  if booking.group.people > room.holds { return :too_small(booking.room, room.holds) }
  if not @building.hours.contains(booking.span) { return :closed(booking.room, @building.hours) }
  :room_taken(
    try @bookings.first_where(
      other => other.room == booking.room and other.span.overlaps(booking.span)
    )
  )
}

fn Schedule.gear_refusal(self, booking: Booking) -> Refusal? {
  claim if result is some(reason) { rules.is_cause(@building, @bookings, booking, reason) }
  claim (result is none) == every piece in booking.gear {
    rules.is_owned(@building, piece)
      and booking.gear.count(other => other == piece) <= 1
      and every other in @bookings { not rules.clash_over_piece(@building, other, booking, piece) }
  }

  for piece in booking.gear {
    gear = @building.gear.get(piece.kind) else return :no_such_piece(piece)
    if not 1 <= piece.number <= gear.count { return :no_such_piece(piece) }
    if booking.gear.count(other => other == piece) > 1 { return :piece_listed_twice(piece) }
    if @hold_on(piece, gear, booking) is some(hold) { return :piece_taken(hold) }
  }

  none
}

// Finds a booking that keeps this piece from being in the wanted room for the wanted time.
pub fn Schedule.hold_on(self, piece: Piece, gear: building.Gear, wanted: Booking) -> Hold? {
  for holder in @bookings {
    move_minutes = if holder.room == wanted.room { 0 } else { gear.move_minutes }
    if holder.span.gap_to(wanted.span) < move_minutes and holder.gear.has(piece) {
      return Hold { piece, holder, move_minutes }
    }
  }

  none
}

// The search allows for the moves that have begun, so this only refuses after an edit to the files.
fn Schedule.move_refusal(self, booking: Booking) -> Refusal? {
  claim if result is some(reason) { rules.is_cause(@building, @bookings, booking, reason) }
  claim (result is none)
    == every begun in booking.begun_moves { not rules.is_late(@building, booking, begun) }

  for begun in booking.begun_moves {
    gear = @building.gear.get(begun.piece.kind) else continue
    moves = if begun.trip.to == :room(booking.room) { 1 } else { 2 }
    if begun.trip.start > Int(booking.span.start) - moves * gear.move_minutes {
      return :piece_late(begun, gear.move_minutes)
    }
  }

  none
}

fn Schedule.noise_refusal(self, booking: Booking) -> Refusal? {
  claim if result is some(reason) { rules.is_cause(@building, @bookings, booking, reason) }
  claim (result is none) == every listener in @bookings + [booking] {
    rules.is_quiet_enough(@building, @bookings + [booking], listener)
  }

  everyone = @bookings + [booking]
  for neighbor in @bookings {
    if not neighbor.span.overlaps(booking.span) { continue }
    if noise.time_over_limit(@building, everyone, neighbor) is some(time) {
      return :would_disturb(Noise.at(@building, everyone, neighbor, time))
    }
  }

  time = try noise.time_over_limit(@building, everyone, booking)
  :too_noisy(Noise.at(@building, everyone, booking, time))
}
