// What a save owes a day, stated for the prover. Every operation saves the day as it was read, but
// for one booking. They differ only in whether the day then has to pass the check.
import time { Date }
import ./booking { Booking }
import ./building { Building }
import ./move_rules
import ./rules
import ./saved_day { SavedDay }
import ./store

// The building and the day are those that were last read from the folder, less any booking that's
// leaving and with any that's joining.
pub spec fn is_as_read_but_for(
  leaving: Booking?,
  joining: [Booking],
  folder: Path,
  date: Date,
  described: Building,
  saved: SavedDay,
  now: Int,
) -> Bool {
  last store.read_building(folder) returned current
    and identical(described, current)
    and last store.read_current(folder, date, _) returned had
    and keeps_the_rest(described, had, saved, leaving, joining, now)
}

// The other bookings, the moving times and the begun moves are as they were.
spec fn keeps_the_rest(
  described: Building,
  before: SavedDay,
  after: SavedDay,
  leaving: Booking?,
  joining: [Booking],
  now: Int,
) -> Bool {
  opaque
  (if leaving is some(booked) {
    any at in 0..before.bookings.size {
      before.bookings[at] == booked and after.bookings == before.bookings.without(at) + joining
    }
  } else {
    after.bookings == before.bookings + joining
  })
    and identical(after.move_minutes, before.move_minutes)
    and identical(after.last_edit, before.last_edit)
    and move_rules.goes_on_from(described.with_moving_times(after.move_minutes), before, after, now)
}

// This is required of a day that a booking, a change or an undo saves.
pub spec fn passes_check(described: Building, saved: SavedDay) -> Bool {
  rules.all_hold(described.with_moving_times(saved.move_minutes), saved.bookings, saved.progress)
}

// A cancellation owes less. It may leave a day broken, since it can take several to mend one.
pub spec fn passes_check_if_it_did(
  folder: Path,
  date: Date,
  described: Building,
  saved: SavedDay,
) -> Bool {
  last store.read_current(folder, date, _) returned had
    and (passes_check(described, saved) or not passes_check(described, had))
}
