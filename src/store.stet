// The desk's folder. It holds building.json, the record of its moving times, and for each date a
// file in bookings/ and a list in setup/. This file reads the folder and saves a day. Its parts
// decide what to save: the operations on bookings, a change of date, and the setup lists.
part store/operations, store/transfer, store/lists

import io
import json { Json }
import time { Date }
import zone { LocalTime }
import ./booking { Booking, Dated, Move, Request }
import ./building { Building, Name }
import ./change { Change }
import ./change_rules
import ./day { Day }
import ./move_rules
import ./moving_times { History }
import ./saved_day { SavedDay }
import ./schedule { Schedule }
import ./search { Findings }
import ./search_rules
import ./store_rules
import ./times

// The screen is frozen while this desk waits for another.
const lock_wait = 5s

// Why a file can't be read, or the store refuses to save a day.
pub type Trouble =
  | bad_file(name: Text, reason: Text)
  | bookings_missing(Date)
  | already_canceled
  | no_longer_booked
  | booking_over
  | in_transfer

pub Trouble is Shown {
  fn text(self) -> Text {
    match self {
      :bad_file(name, reason) => "{name} has a mistake: {reason}"
      :bookings_missing(date) =>
        "bookings/{date}.json is missing. Restore it, or delete setup/{date}.txt to empty that day."
      :already_canceled => "That booking has already been canceled or changed."
      :no_longer_booked => "Another desk has changed or canceled that booking, so nothing is saved."
      :booking_over => "Their booking is over."
      :in_transfer => "A booking's change of date has to be finished first."
    }
  }
}

// How far a save had got when the disk failed.
pub type DiskFailure =
  | maybe_saved(reason: Text)  // A save can fail after it has replaced the file.
  | setup_not_saved(reason: Text)
  | transfer_unfinished(reason: Text)

pub DiskFailure is Shown {
  fn text(self) -> Text {
    match self {
      :maybe_saved(reason) => "The change may not be saved: {reason}"
      :setup_not_saved(reason) => "The bookings are saved, but the setup list isn't: {reason}"
      :transfer_unfinished(reason) =>
        "The old booking may be listed too, until a desk can save again: {reason}"
    }
  }
}

// Makes the folder if it's new, and returns whether it has just been given the sample building.
pub fn prepare(folder: Path) -> Bool {
  // The only file that it writes is the sample, and only where nothing has ever been booked.
  claim before io.save_new(path, _) {
    path == building_path(folder) and any io.list_names(listed) returned names {
      listed == bookings_folder(folder) and names.is_empty()
    }
  }

  claim before io.save_new(_, _) {
    any io.list_names(listed) returned names { listed == setup_folder(folder) and names.is_empty() }
  }

  claim never uses files except [files.read, io.make_folders, io.save_new]

  io.make_folders(bookings_folder(folder))
  io.make_folders(setup_folder(folder))
  if io.exists(building_path(folder)) { return false }
  if not io.list_names(bookings_folder(folder)).is_empty() { return false }
  if not io.list_names(setup_folder(folder)).is_empty() { return false }
  io.save_new(building_path(folder), building.sample_json) catch io.Error { reason: :exists, .. } {
    return false
  }

  true
}

// The dates from `first` on that have bookings or a setup list, in order. Each has the Stat of its
// bookings, which changes when they do.
pub fn saved_days(folder: Path, first: Date) -> Map<Date, io.Stat?> {
  var dates = dates_in(bookings_folder(folder), ".json") + dates_in(setup_folder(folder), ".txt")
  dates.retain(date => date >= first)
  dates.sort()
  dates.dedup()
  Map.of(dates, date => (date, io.stat(bookings_path(folder, date))))
}

fn dates_in(subfolder: Path, suffix: Str) -> List<Date> {
  names = io.list_names(subfolder) catch io.Error { reason: :missing, .. } { return [] }
  names.filter_map(name => Date.read(try name.strip_suffix(suffix)))
}

pub fn read_day(folder: Path, date: Date) -> Day {
  described = read_building(folder)
  Day.new(date, described, read_current(folder, date, described))
}

fn read_current(folder: Path, date: Date, described: Building) -> SavedDay {
  claim if succeeds {
    last read_bookings(folder, date) returned found
      and result.bookings == found.bookings
      and (found.kept_moves is not none or identical(result.progress, found.progress))
  }

  claim if succeeds { move_rules.begun_moves_lead_on(result) }

  // The history is read second, so that it has every edit that the day was saved with.
  var saved = read_bookings(folder, date)
  saved.bring_up_to_date(date, described, read_history(folder))
  if saved.stray_move() is some(move) {
    fail Trouble.bad_file("bookings/{date}.json", stray_sentence(move))
  }

  saved
}

fn stray_sentence(move: Move) -> Text {
  (clock, place) = (times.clock_text(move.trip.start), move.trip.from.label())
  "the {clock} move takes {move.piece.label()} from {place}, but it isn't there."
}

pub fn read_building(folder: Path) -> Building {
  // Nothing ever stands in for the owner's description.
  claim before io.read(path, _) { path == building_path(folder) }
  claim before Building.parse(parsed) {
    any io.read(_, _) returned found { parsed == found }
  }

  claim if succeeds {
    any Building.parse(_) returned described { identical(result, described) }
  }

  contents = io.read(building_path(folder))
  Building.parse(contents) catch e { fail Trouble.bad_file("building.json", "{e}") }
}

pub fn read_history(folder: Path) -> History {
  contents = io.read(history_path(folder)) catch io.Error { reason: :missing, .. } {
    return History { edits: [] }
  }

  json.decode_saved<History>(contents) catch e { fail Trouble.bad_file("moving_times.json", "{e}") }
}

// No day takes a new moving time from building.json until this has recorded when it was seen.
pub fn record_edit(folder: Path, now: LocalTime) {
  claim before io.save(path, _, _) { path == history_path(folder) and io.lock returned _ }
  claim never uses files except [files.read, io.lock, io.save]

  if read_history(folder).next_edit(read_building(folder), now) is none { return }

  _lock = io.lock("{folder}/", lock_wait)
  var history = read_history(folder)
  history.edits.push(history.next_edit(read_building(folder), now) else return)
  io.save(history_path(folder), json.pretty(json.encode(history)) + "\n")
}

fn read_bookings(folder: Path, date: Date) -> SavedDay {
  // It returns all that was parsed, and only a day that has neither file is taken for empty.
  claim before io.read(path, _) { path == bookings_path(folder, date) }
  claim if succeeds {
    (any json.decode_saved<SavedDay>(_) returned parsed { identical(result, parsed) })
      or (result.bookings.is_empty()
        and any io.read(_, _) failed problem { problem.reason is :missing }
        and any io.stat(path) returned list {
          path == setup_path(folder, date) and list?.kind != :file
        })
  }

  contents = io.read(bookings_path(folder, date)) catch io.Error { reason: :missing, .. } {
    if io.stat(setup_path(folder, date))?.kind != :file { return SavedDay { bookings: [] } }

    // Another desk may have just saved the day's first booking, and then its list.
    io.read(bookings_path(folder, date)) catch io.Error { reason: :missing, .. } {
      fail Trouble.bookings_missing(date)
    }
  }

  json.decode_saved<SavedDay>(contents) catch e {
    fail Trouble.bad_file("bookings/{date}.json", "{e}")
  }
}

// The bookings go first, because the setup list can be made again from them.
fn save_day(folder: Path, date: Date, building: Building, saved: SavedDay) {
  claim before save_setup_list(_, _) {
    any io.save(path, contents, is_durable) returned _ {
      path == bookings_path(folder, date) and is_durable and contents == bookings_text(saved).bytes
    }
  }

  claim before save_setup_list(into, listed) {
    into == folder
      and listed.date == date
      and identical(listed.building, building.with_moving_times(saved.move_minutes))
      and is_permutation(listed.bookings, saved.bookings)
      and identical(listed.progress, saved.progress)
  }

  claim if succeeds { save_setup_list returned _ }

  io.save(bookings_path(folder, date), bookings_text(saved)) catch e {
    fail DiskFailure.maybe_saved(e.unquoted())
  }

  save_setup_list(folder, Day.new(date, building, saved)) catch e {
    fail DiskFailure.setup_not_saved(e.unquoted())
  }
}

fn bookings_text(saved: SavedDay) -> Text { json.pretty(json.encode(saved)) + "\n" }

fn building_path(folder: Path) -> Path { "{folder}/building.json" }

fn history_path(folder: Path) -> Path { "{folder}/moving_times.json" }

fn bookings_folder(folder: Path) -> Path { "{folder}/bookings" }

fn bookings_path(folder: Path, date: Date) -> Path { "{folder}/bookings/{date}.json" }

fn setup_folder(folder: Path) -> Path { "{folder}/setup" }

fn setup_path(folder: Path, date: Date) -> Path { "{folder}/setup/{date}.txt" }
