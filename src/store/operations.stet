// Booking, canceling, putting back and changing. Several desks may share the folder, so each is
// decided under a lock, from what the files hold then and not from what's on the screen.
part of store

// The booking that was made, changed, canceled or put back. `rerouted` has the dates on which that
// changed the moves of gear that's out.
pub data Receipt { booking: Booking, rerouted: List<Date> }

// The disk failed in saving, so the receipt may be true even so. After any other failure, no day
// has changed.
pub data FailedSave { receipt: Receipt, failure: DiskFailure }

pub FailedSave is Shown {
  fn text(self) -> Text { "{@failure}" }
}

// A day as it was read under the folder's lock, which is held for as long as this is.
type LockedDay { lock: io.Lock, date: Date, described: Building, found: SavedDay }

fn lock_day(folder: Path, date: Date) -> LockedDay {
  claim never fails Trouble.booking_over  // This spares `put_back` a long proof.

  lock = io.lock("{folder}/", lock_wait)
  refuse_if_in_transfer(folder, date)
  described = read_building(folder)
  found = read_current(folder, date, described)
  LockedDay { lock, date, described, found }
}

// Fails with a Conflict if the day is broken.
fn LockedDay.schedule_at(self, now: Int) -> Schedule {
  Day.new(@date, @described, @found).schedule().at(now)
}

// `booked` is the booking that has joined the day or left it.
fn LockedDay.save(self, folder: Path, changed: SavedDay, booked: Booking) -> Receipt {
  var receipt = Receipt { booking: booked, rerouted: [] }
  if changed.has_rerouted(booked.gear, @found, @described) { receipt.rerouted.push(@date) }
  save_day(folder, @date, @described, changed) catch failure {
    fail FailedSave { receipt, failure }
  }

  receipt
}

pub fn book(folder: Path, date: Date, request: Request, room: Name, now: Int) -> Receipt {
  claim before save_day(_, _, described, saved) { store_rules.passes_check(described, saved) }
  claim before save_day(into, day_saved, described, saved) {
    into == folder
      and day_saved == date
      and last search.plan returned added
      and store_rules.is_as_read_but_for(none, [added], folder, date, described, saved, now)
  }

  claim if succeeds {
    any save_day(_, _, _, saved) returned _ { saved.bookings.last() == result.booking }
  }

  claim if succeeds { search_rules.is_as_asked(request, room, result.booking) }

  claim before read_bookings(_, _) {
    io.lock returned _ and refuse_if_in_transfer(folder, date) returned _
  }

  claim never uses files except [files.read, io.lock, save_day]

  locked = lock_day(folder, date)
  var scheduled = locked.schedule_at(now)
  planned = search.plan(scheduled, request, room, now)
  scheduled.add(planned)
  locked.save(folder, locked.found.with_schedule(scheduled), planned)
}

pub fn cancel(folder: Path, date: Date, canceled: Booking, now: Int) -> Receipt {
  claim before save_day(_, _, described, saved) {
    store_rules.passes_check_if_it_did(folder, date, described, saved)
  }

  claim before save_day(into, day_saved, described, saved) {
    into == folder
      and day_saved == date
      and store_rules.is_as_read_but_for(canceled, [], folder, date, described, saved, now)
  }

  claim if succeeds { save_day returned _ }
  claim before read_bookings(_, _) {
    io.lock returned _ and refuse_if_in_transfer(folder, date) returned _
  }

  claim never uses files except [files.read, io.lock, save_day]

  locked = lock_day(folder, date)
  position = locked.found.bookings.find(canceled) else fail Trouble.already_canceled
  as_timed = locked.described.with_moving_times(locked.found.move_minutes)
  locked.save(folder, locked.found.without(position, now, as_timed), canceled)
}

// Saves a canceled booking again, as it was.
pub fn put_back(folder: Path, date: Date, canceled: Booking, now: Int) -> Receipt {
  claim before save_day(_, _, described, saved) { store_rules.passes_check(described, saved) }

  // Rules 10 and 11.
  claim before save_day(into, day_saved, described, saved) {
    into == folder
      and day_saved == date
      and store_rules.is_as_read_but_for(none, [canceled], folder, date, described, saved, now)
  }

  // Nobody is booked twice by it, or once they're over.
  claim before save_day(_, _, _, saved) {
    saved.bookings.count_of(canceled) == 1 and now <= Int(canceled.span.end)
  }

  claim if succeeds { save_day returned _ }
  claim if fails Trouble.booking_over {
    Int(canceled.span.end) < now
      or (not canceled.gear.is_empty()
        and last read_current(folder, date, _) returned had
        and Int(canceled.span.end) < had.progress.minute)
  }

  claim before read_bookings(_, _) {
    io.lock returned _ and refuse_if_in_transfer(folder, date) returned _
  }

  claim never uses files except [files.read, io.lock, save_day]

  end = Int(canceled.span.end)
  if end < now { fail Trouble.booking_over }

  locked = lock_day(folder, date)
  var scheduled = locked.schedule_at(now)

  // Gear goes by the day's minute, which is later if the clock has been put back.
  if end < scheduled.progress.minute and not canceled.gear.is_empty() { fail Trouble.booking_over }
  scheduled.add(canceled)
  locked.save(folder, locked.found.with_schedule(scheduled), canceled)
}

// What a change starts from. Within one day, `target` is the same as `rest`.
data Vacated {
  described: Building,
  source: SavedDay,
  rest: SavedDay,       // the source, as canceling the booking would leave it
  target: SavedDay,     // the wanted date
  scheduled: Schedule,  // the target, as of now
}

// Fails with a Conflict unless both days pass the check without the booking.
fn read_vacated(folder: Path, wanted: Change, now: LocalTime) -> Vacated {
  from = wanted.original
  described = read_building(folder)
  source = read_current(folder, from.date, described)
  position = source.bookings.find(from.booking) else fail Trouble.no_longer_booked
  as_timed = described.with_moving_times(source.move_minutes)
  rest = source.without(position, times.minutes_into(from.date, now), as_timed)
  rest_scheduled = Day.new(from.date, described, rest).schedule()
  if wanted.date == from.date {
    return Vacated { described, source, rest, target: rest, scheduled: rest_scheduled }
  }

  target = read_current(folder, wanted.date, described)
  minute = times.minutes_into(wanted.date, now)
  scheduled = Day.new(wanted.date, described, target).schedule().at(minute)
  Vacated { described, source, rest, target, scheduled }
}

pub fn find_changes(folder: Path, wanted: Change, now: LocalTime) -> Findings {
  wanted.find_offers(read_vacated(folder, wanted, now).scheduled, now)
}

pub fn change_booking(folder: Path, wanted: Change, room: Name, now: LocalTime) -> Receipt {
  claim before save_day(_, _, described, saved) { store_rules.passes_check(described, saved) }

  // The old booking leaves its day, and the new one joins the date that's wanted.
  claim before save_day(into, date, described, saved) {
    into == folder
      and (date == wanted.original.date or date == wanted.date)
      and last Change.plan returned planned
      and store_rules.is_as_read_but_for(
        if date == wanted.original.date { some(wanted.original.booking) } else { none },
        if date == wanted.date { [planned] } else { [] },
        folder,
        date,
        described,
        saved,
        times.minutes_into(date, now),
      )
  }

  claim if succeeds {
    last Change.plan returned planned and planned == result.booking
  }

  claim if succeeds {
    search_rules.is_as_asked(wanted.request, room, result.booking)
  }

  claim if succeeds {
    change_rules.is_allowed(wanted, result.booking, times.minutes_into(wanted.original.date, now))
  }

  claim if succeeds {
    (any save_day(_, date, _, _) returned _ { date == wanted.original.date })
      and any save_day(_, date, _, _) returned _ { date == wanted.date }
  }

  claim before read_bookings(_, _) {
    io.lock returned _ and last read_transfer(folder) returned none
  }

  claim before make_transfer(_, transfer, _, _, joined) {
    transfer.from == wanted.original
      and transfer.to.date == wanted.date
      and joined.bookings.has(transfer.to.booking)
  }

  claim never uses files except [files.read, io.lock, save_day, save_transfer, remove_transfer]

  _lock = io.lock("{folder}/", lock_wait)
  if read_transfer(folder) is not none { fail Trouble.in_transfer }
  Vacated { described, source, rest, target, scheduled } = read_vacated(folder, wanted, now)
  planned = wanted.plan(scheduled, room, now)
  var added = scheduled
  added.add(planned)
  joined = target.with_schedule(added)

  from = wanted.original
  var receipt = Receipt { booking: planned, rerouted: [] }
  if wanted.date == from.date {
    if joined.has_rerouted(from.booking.gear + planned.gear, source, described) {
      receipt.rerouted.push(from.date)
    }

    save_day(folder, from.date, described, joined) catch failure {
      fail FailedSave { receipt, failure }
    }
  } else {
    if rest.has_rerouted(from.booking.gear, source, described) { receipt.rerouted.push(from.date) }
    if joined.has_rerouted(planned.gear, target, described) { receipt.rerouted.push(wanted.date) }
    transfer = Transfer { from, to: Dated { date: wanted.date, booking: planned } }
    make_transfer(folder, transfer, described, rest, joined) catch DiskFailure(failure) {
      fail FailedSave { receipt, failure }
    }
  }

  receipt
}
