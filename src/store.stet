// The desk's folder. It holds building.json, the record of its moving times, and for each date a
// file in bookings/ and a list in setup/. Several desks may share it, so a change is decided under
// a lock, from what the files hold then and not from what's on the screen.
part transfer

import io
import json { Json }
import time { Date }
import zone { LocalTime }
import ./booking { Booking, Move }
import ./building { Building, Name }
import ./change { Change, Dated }
import ./change_rules
import ./day { Day }
import ./move_rules
import ./moving_times { History }
import ./rules
import ./saved_day { SavedDay }
import ./schedule { Schedule }
import ./search { Findings, Request }
import ./search_rules
import ./times

// The screen is frozen while this desk waits for another.
const lock_wait = 5s

// Why a file can't be read, or the store refuses to save a day.
pub type Trouble =
  | bad_file(name: Text, reason: Text)
  | bookings_missing(Date)
  | already_canceled
  | no_longer_booked
  | booking_over
  | in_transfer

pub Trouble is Shown {
  fn text(self) -> Text {
    match self {
      :bad_file(name, reason) => "{name} has a mistake: {reason}"
      :bookings_missing(date) =>
        "bookings/{date}.json is missing. Restore it, or delete setup/{date}.txt to empty that day."
      :already_canceled => "That booking has already been canceled or changed."
      :no_longer_booked => "Another desk has changed or canceled that booking, so nothing is saved."
      :booking_over => "Their booking is over."
      :in_transfer => "A booking's change of date has to be finished first."
    }
  }
}

// How far a save had got when the disk failed.
pub type DiskFailure =
  | maybe_saved(reason: Text)  // A save can fail after it has replaced the file.
  | setup_not_saved(reason: Text)
  | transfer_unfinished(reason: Text)

pub DiskFailure is Shown {
  fn text(self) -> Text {
    match self {
      :maybe_saved(reason) => "The change may not be saved: {reason}"
      :setup_not_saved(reason) => "The bookings are saved, but the setup list isn't: {reason}"
      :transfer_unfinished(reason) =>
        "The old booking may be listed too, until a desk can save again: {reason}"
    }
  }
}

// Makes the folder if it's new, and returns whether it has just been given the sample building.
pub fn prepare(folder: Path) -> Bool {
  // The only file that it writes is the sample, and only where nothing has ever been booked.
  claim before io.save_new(path, _) {
    path == building_path(folder) and any io.list_names(listed) returned names {
      listed == bookings_folder(folder) and names.is_empty()
    }
  }

  claim before io.save_new(_, _) {
    any io.list_names(listed) returned names { listed == setup_folder(folder) and names.is_empty() }
  }

  claim never uses files except [files.read, io.make_folders, io.save_new]

  io.make_folders(bookings_folder(folder))
  io.make_folders(setup_folder(folder))
  if io.exists(building_path(folder)) { return false }
  if not io.list_names(bookings_folder(folder)).is_empty() { return false }
  if not io.list_names(setup_folder(folder)).is_empty() { return false }
  io.save_new(building_path(folder), building.sample_json) catch io.Error { reason: :exists, .. } {
    return false
  }

  true
}

// The dates from `first` on that have bookings or a setup list, in order. Each has the Stat of its
// bookings, which changes when they do.
pub fn saved_days(folder: Path, first: Date) -> Map<Date, io.Stat?> {
  var dates = dates_in(bookings_folder(folder), ".json") + dates_in(setup_folder(folder), ".txt")
  dates.retain(date => date >= first)
  dates.sort()
  dates.dedup()
  Map.of(dates, date => (date, io.stat(bookings_path(folder, date))))
}

fn dates_in(subfolder: Path, suffix: Str) -> List<Date> {
  names = io.list_names(subfolder) catch io.Error { reason: :missing, .. } { return [] }
  names.filter_map(name => Date.read(try name.strip_suffix(suffix)))
}

pub fn read_day(folder: Path, date: Date) -> Day {
  described = read_building(folder)
  Day.new(date, described, read_current(folder, date, described))
}

fn read_current(folder: Path, date: Date, described: Building) -> SavedDay {
  claim if succeeds {
    last read_bookings(folder, date) returned found
      and result.bookings == found.bookings
      and (found.kept_moves is not none or identical(result.progress, found.progress))
  }

  claim if succeeds { move_rules.begun_moves_lead_on(result) }

  // The history is read second, so that it has every edit that the day was saved with.
  var saved = read_bookings(folder, date)
  saved.bring_up_to_date(date, described, read_history(folder))
  if saved.stray_move() is some(move) {
    fail Trouble.bad_file("bookings/{date}.json", stray_sentence(move))
  }

  saved
}

fn stray_sentence(move: Move) -> Text {
  (clock, place) = (times.clock_text(move.trip.start), move.trip.from.label())
  "the {clock} move takes {move.piece.label()} from {place}, but it isn't there."
}

pub fn read_building(folder: Path) -> Building {
  // Nothing ever stands in for the owner's description.
  claim before io.read(path, _) { path == building_path(folder) }
  claim before Building.parse(parsed) {
    any io.read(_, _) returned found { parsed == found }
  }

  claim if succeeds {
    any Building.parse(_) returned described { identical(result, described) }
  }

  contents = io.read(building_path(folder))
  Building.parse(contents) catch e { fail Trouble.bad_file("building.json", "{e}") }
}

pub fn read_history(folder: Path) -> History {
  contents = io.read(history_path(folder)) catch io.Error { reason: :missing, .. } {
    return History { edits: [] }
  }

  json.decode_saved<History>(contents) catch e { fail Trouble.bad_file("moving_times.json", "{e}") }
}

// No day takes a new moving time from building.json until this has recorded when it was seen.
pub fn record_edit(folder: Path, now: LocalTime) {
  claim before io.save(path, _, _) { path == history_path(folder) and io.lock returned _ }
  claim never uses files except [files.read, io.lock, io.save]

  if read_history(folder).next_edit(read_building(folder), now) is none { return }

  _lock = io.lock("{folder}/", lock_wait)
  var history = read_history(folder)
  history.edits.push(history.next_edit(read_building(folder), now) else return)
  io.save(history_path(folder), json.pretty(json.encode(history)) + "\n")
}

fn read_bookings(folder: Path, date: Date) -> SavedDay {
  // It returns all that was parsed, and only a day that has neither file is taken for empty.
  claim before io.read(path, _) { path == bookings_path(folder, date) }
  claim if succeeds {
    (any json.decode_saved<SavedDay>(_) returned parsed { identical(result, parsed) })
      or (result.bookings.is_empty()
        and any io.read(_, _) failed problem { problem.reason is :missing }
        and any io.stat(path) returned list {
          path == setup_path(folder, date) and list?.kind != :file
        })
  }

  contents = io.read(bookings_path(folder, date)) catch io.Error { reason: :missing, .. } {
    if io.stat(setup_path(folder, date))?.kind != :file { return SavedDay { bookings: [] } }

    // Another desk may have just saved the day's first booking, and then its list.
    io.read(bookings_path(folder, date)) catch io.Error { reason: :missing, .. } {
      fail Trouble.bookings_missing(date)
    }
  }

  json.decode_saved<SavedDay>(contents) catch e {
    fail Trouble.bad_file("bookings/{date}.json", "{e}")
  }
}

spec fn passes_check(described: Building, saved: SavedDay) -> Bool {
  rules.all_hold(described.with_moving_times(saved.move_minutes), saved.bookings, saved.progress)
}

// The booking that was made, changed, canceled or put back. `rerouted` has the dates on which that
// changed the moves of gear that's out.
pub data Receipt { booking: Booking, rerouted: List<Date> }

// The disk failed in saving, so the receipt may be true even so. After any other failure, no day
// has changed.
pub data FailedSave { receipt: Receipt, failure: DiskFailure }

pub FailedSave is Shown {
  fn text(self) -> Text { "{@failure}" }
}

pub fn book(folder: Path, date: Date, request: Request, room: Name, now: Int) -> Receipt {
  claim before save_day(_, _, described, saved) { passes_check(described, saved) }

  // It saves all that the day had, and a new booking that leaves the begun moves alone.
  claim before save_day(into, day_saved, described, saved) {
    into == folder
      and day_saved == date
      and last read_building(folder) returned current
      and identical(described, current)
      and last read_bookings(folder, date) returned found
      and last search.plan returned added
      and saved.bookings == found.bookings + [added]
      and last read_current(folder, date, _) returned had
      and identical(saved.move_minutes, had.move_minutes)
      and identical(saved.last_edit, had.last_edit)
      and move_rules.goes_on_from(described.with_moving_times(saved.move_minutes), had, saved, now)
  }

  claim if succeeds {
    any save_day(_, _, _, saved) returned _ { saved.bookings.last() == result.booking }
  }

  claim if succeeds { search_rules.is_as_asked(request, room, result.booking) }

  claim before read_bookings(_, _) {
    io.lock returned _ and refuse_if_in_transfer(folder, date) returned _
  }

  claim never uses files except [files.read, io.lock, save_day]

  _lock = io.lock("{folder}/", lock_wait)
  refuse_if_in_transfer(folder, date)
  owned = read_building(folder)
  earlier = read_current(folder, date, owned)
  var scheduled = Day.new(date, owned, earlier).schedule().at(now)
  planned = search.plan(scheduled, request, room, now)
  scheduled.add(planned)
  joined = SavedDay { ..earlier, bookings: scheduled.bookings, progress: scheduled.progress }
  var receipt = Receipt { booking: planned, rerouted: [] }
  if joined.has_rerouted(planned.gear, earlier, owned) { receipt.rerouted.push(date) }
  save_day(folder, date, owned, joined) catch failure { fail FailedSave { receipt, failure } }
  receipt
}

pub fn cancel(folder: Path, date: Date, canceled: Booking, now: Int) -> Receipt {
  // It saves all that the day had, but for that one booking, and leaves the begun moves alone.
  claim before save_day(into, day_saved, described, saved) {
    into == folder
      and day_saved == date
      and last read_building(folder) returned current
      and identical(described, current)
      and last read_bookings(folder, date) returned found
      and last read_current(folder, date, _) returned had
      and identical(saved.move_minutes, had.move_minutes)
      and identical(saved.last_edit, had.last_edit)
      and move_rules.goes_on_from(described.with_moving_times(saved.move_minutes), had, saved, now)
      and (passes_check(described, saved) or not passes_check(described, had))
      and any at in 0..found.bookings.size {
        found.bookings[at] == canceled and saved.bookings == found.bookings.without(at)
      }
  }

  claim if succeeds { save_day returned _ }
  claim before read_bookings(_, _) {
    io.lock returned _ and refuse_if_in_transfer(folder, date) returned _
  }

  claim never uses files except [files.read, io.lock, save_day]

  _lock = io.lock("{folder}/", lock_wait)
  refuse_if_in_transfer(folder, date)
  owned = read_building(folder)
  earlier = read_current(folder, date, owned)
  position = earlier.bookings.find(canceled) else fail Trouble.already_canceled
  as_timed = owned.with_moving_times(earlier.move_minutes)
  changed = earlier.without(position, now, as_timed)
  var receipt = Receipt { booking: canceled, rerouted: [] }
  if changed.has_rerouted(canceled.gear, earlier, owned) { receipt.rerouted.push(date) }
  save_day(folder, date, owned, changed) catch failure { fail FailedSave { receipt, failure } }
  receipt
}

// Saves a canceled booking again, as it was.
pub fn put_back(folder: Path, date: Date, canceled: Booking, now: Int) -> Receipt {
  // Rules 10 and 11. It saves all that the day had and that booking, and leaves the begun moves
  // alone.
  claim before save_day(into, day_saved, described, saved) {
    into == folder
      and day_saved == date
      and last read_building(folder) returned current
      and identical(described, current)
      and last read_current(folder, date, _) returned had
      and is_changed_day(described, had, saved, none, [canceled], now)
  }

  // Nobody is booked twice by it, or once they're over.
  claim before save_day(_, _, _, saved) {
    saved.bookings.count_of(canceled) == 1 and now <= Int(canceled.span.end)
  }

  claim if succeeds { save_day returned _ }
  claim if fails Trouble.booking_over {
    Int(canceled.span.end) < now
      or (not canceled.gear.is_empty()
        and last read_current(folder, date, _) returned had
        and Int(canceled.span.end) < had.progress.minute)
  }

  claim before read_bookings(_, _) {
    io.lock returned _ and refuse_if_in_transfer(folder, date) returned _
  }

  claim never uses files except [files.read, io.lock, save_day]

  end = Int(canceled.span.end)
  if end < now { fail Trouble.booking_over }

  _lock = io.lock("{folder}/", lock_wait)
  refuse_if_in_transfer(folder, date)
  owned = read_building(folder)
  earlier = read_current(folder, date, owned)
  var scheduled = Day.new(date, owned, earlier).schedule().at(now)

  // Gear goes by the day's minute, which is later if the clock has been put back.
  if end < scheduled.progress.minute and not canceled.gear.is_empty() { fail Trouble.booking_over }
  scheduled.add(canceled)
  restored = SavedDay { ..earlier, bookings: scheduled.bookings, progress: scheduled.progress }
  var receipt = Receipt { booking: canceled, rerouted: [] }
  if restored.has_rerouted(canceled.gear, earlier, owned) { receipt.rerouted.push(date) }
  save_day(folder, date, owned, restored) catch failure { fail FailedSave { receipt, failure } }
  receipt
}

// What a change starts from. Within one day, `target` is the same as `rest`.
data Vacated {
  described: Building,
  source: SavedDay,
  rest: SavedDay,       // the source, as canceling the booking would leave it
  target: SavedDay,     // the wanted date
  scheduled: Schedule,  // the target, as of now
}

// `after` is what the day had, less any booking that left it and with any that joined it. It keeps
// the day's moving times and begun moves, and passes the check.
spec fn is_changed_day(
  described: Building,
  before: SavedDay,
  after: SavedDay,
  leaving: Booking?,
  joining: [Booking],
  now: Int,
) -> Bool {
  opaque
  (if leaving is some(booked) {
    any at in 0..before.bookings.size {
      before.bookings[at] == booked and after.bookings == before.bookings.without(at) + joining
    }
  } else {
    after.bookings == before.bookings + joining
  })
    and identical(after.move_minutes, before.move_minutes)
    and identical(after.last_edit, before.last_edit)
    and move_rules.goes_on_from(described.with_moving_times(after.move_minutes), before, after, now)
    and passes_check(described, after)
}

// Fails with a Conflict unless both days pass the check without the booking.
fn read_vacated(folder: Path, wanted: Change, now: LocalTime) -> Vacated {
  from = wanted.original
  described = read_building(folder)
  source = read_current(folder, from.date, described)
  position = source.bookings.find(from.booking) else fail Trouble.no_longer_booked
  as_timed = described.with_moving_times(source.move_minutes)
  rest = source.without(position, times.minutes_into(from.date, now), as_timed)
  rest_scheduled = Day.new(from.date, described, rest).schedule()
  if wanted.date == from.date {
    return Vacated { described, source, rest, target: rest, scheduled: rest_scheduled }
  }

  target = read_current(folder, wanted.date, described)
  minute = times.minutes_into(wanted.date, now)
  scheduled = Day.new(wanted.date, described, target).schedule().at(minute)
  Vacated { described, source, rest, target, scheduled }
}

pub fn find_changes(folder: Path, wanted: Change, now: LocalTime) -> Findings {
  wanted.find_offers(read_vacated(folder, wanted, now).scheduled, now)
}

pub fn change_booking(folder: Path, wanted: Change, room: Name, now: LocalTime) -> Receipt {
  // Each day is saved as it was read, but for the old booking and the new.
  claim before save_day(into, date, described, saved) {
    into == folder
      and (date == wanted.original.date or date == wanted.date)
      and last read_building(folder) returned current
      and identical(described, current)
      and last Change.plan returned planned
      and last read_current(folder, date, _) returned had
      and is_changed_day(
        described,
        had,
        saved,
        if date == wanted.original.date { some(wanted.original.booking) } else { none },
        if date == wanted.date { [planned] } else { [] },
        times.minutes_into(date, now),
      )
  }

  claim if succeeds {
    last Change.plan returned planned and planned == result.booking
  }

  claim if succeeds {
    search_rules.is_as_asked(wanted.request, room, result.booking)
  }

  claim if succeeds {
    change_rules.is_allowed(wanted, result.booking, times.minutes_into(wanted.original.date, now))
  }

  claim if succeeds {
    (any save_day(_, date, _, _) returned _ { date == wanted.original.date })
      and any save_day(_, date, _, _) returned _ { date == wanted.date }
  }

  claim before read_bookings(_, _) {
    io.lock returned _ and last read_transfer(folder) returned none
  }

  claim before make_transfer(_, transfer, _, _, joined) {
    transfer.from == wanted.original
      and transfer.to.date == wanted.date
      and joined.bookings.has(transfer.to.booking)
  }

  claim never uses files except [files.read, io.lock, save_day, save_transfer, remove_transfer]

  _lock = io.lock("{folder}/", lock_wait)
  if read_transfer(folder) is not none { fail Trouble.in_transfer }
  Vacated { described, source, rest, target, scheduled } = read_vacated(folder, wanted, now)
  planned = wanted.plan(scheduled, room, now)
  var added = scheduled
  added.add(planned)
  joined = SavedDay { ..target, bookings: added.bookings, progress: added.progress }

  from = wanted.original
  var receipt = Receipt { booking: planned, rerouted: [] }
  if wanted.date == from.date {
    if joined.has_rerouted(from.booking.gear + planned.gear, source, described) {
      receipt.rerouted.push(from.date)
    }

    save_day(folder, from.date, described, joined) catch failure {
      fail FailedSave { receipt, failure }
    }
  } else {
    if rest.has_rerouted(from.booking.gear, source, described) { receipt.rerouted.push(from.date) }
    if joined.has_rerouted(planned.gear, target, described) { receipt.rerouted.push(wanted.date) }
    transfer = Transfer { from, to: Dated { date: wanted.date, booking: planned } }
    make_transfer(folder, transfer, described, rest, joined) catch DiskFailure(failure) {
      fail FailedSave { receipt, failure }
    }
  }

  receipt
}

// The bookings go first, because the setup list can be made again from them.
fn save_day(folder: Path, date: Date, building: Building, saved: SavedDay) {
  claim before save_setup_list(_, _) {
    any io.save(path, contents, is_durable) returned _ {
      path == bookings_path(folder, date) and is_durable and contents == bookings_text(saved).bytes
    }
  }

  claim before save_setup_list(into, listed) {
    into == folder
      and listed.date == date
      and identical(listed.building, building.with_moving_times(saved.move_minutes))
      and is_permutation(listed.bookings, saved.bookings)
      and identical(listed.progress, saved.progress)
  }

  claim if succeeds { save_setup_list returned _ }

  io.save(bookings_path(folder, date), bookings_text(saved)) catch e {
    fail DiskFailure.maybe_saved(e.unquoted())
  }

  save_setup_list(folder, Day.new(date, building, saved)) catch e {
    fail DiskFailure.setup_not_saved(e.unquoted())
  }
}

fn bookings_text(saved: SavedDay) -> Text { json.pretty(json.encode(saved)) + "\n" }

// Rewrites a setup list that a crash, a full disk or an edit to the files has left out of date.
pub fn repair_setup_list(folder: Path, shown: Day) {
  is_current = (io.read(setup_path(folder, shown.date))
      == shown.setup_sheet().bytes) catch io.Error { reason: :missing, .. } {
    shown.is_empty()
  }

  if is_current { return }

  _lock = io.lock("{folder}/", lock_wait)
  current = read_day(folder, shown.date)

  // If both files have been removed, a new list would make the bookings look lost.
  if io.exists(bookings_path(folder, shown.date)) { save_setup_list(folder, current) }
}

fn save_setup_list(folder: Path, current: Day) {
  claim before io.save(path, contents, is_durable) {
    path == setup_path(folder, current.date)
      and contents == current.setup_sheet().bytes
      and is_durable
  }

  claim if succeeds { io.save returned _ }
  claim never uses files except [io.save]

  io.save(setup_path(folder, current.date), current.setup_sheet())
}

fn building_path(folder: Path) -> Path { "{folder}/building.json" }

fn history_path(folder: Path) -> Path { "{folder}/moving_times.json" }

fn bookings_folder(folder: Path) -> Path { "{folder}/bookings" }

fn bookings_path(folder: Path, date: Date) -> Path { "{folder}/bookings/{date}.json" }

fn setup_folder(folder: Path) -> Path { "{folder}/setup" }

fn setup_path(folder: Path, date: Date) -> Path { "{folder}/setup/{date}.txt" }
