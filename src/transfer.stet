// Moving a booking to another date takes two saves, so it's recorded first. The new day is saved
// next, which is what makes the change, and then the old one. The record is removed last, and any
// desk that finds one finishes the work. Until then nothing else may save either day.
part of store

data Transfer { from: Dated, to: Dated }
Transfer is Json { is_saved = true }

// `left` and `joined` are the old day and the new, as the change leaves them.
fn make_transfer(
  folder: Path,
  transfer: Transfer,
  building: Building,
  left: SavedDay,
  joined: SavedDay,
) {
  save_transfer(folder, transfer)
  new_list_problem = save_despite_list(folder, transfer.to.date, building, joined)
  old_list_problem = save_despite_list(
    folder, transfer.from.date, building, left,
  ) catch Trouble.maybe_saved(reason) {
    fail Trouble.transfer_unfinished(reason)
  }

  remove_transfer(folder) catch e { fail Trouble.transfer_unfinished(e.unquoted()) }
  if (new_list_problem else old_list_problem) is some(reason) {
    fail Trouble.setup_not_saved(reason)
  }
}

// Returns whether there was a change to finish. One that never reached its new day is dropped.
pub fn finish_transfer(folder: Path, now: LocalTime) -> Bool {
  if read_transfer(folder) is none { return false }

  _lock = io.lock("{folder}/", lock_wait)
  Transfer { from, to } = read_transfer(folder) else return false
  owned = read_building(folder)
  joined = read_current(folder, to.date, owned)
  is_made = joined.bookings.has(to.booking)
  if is_made {
    // What's been read may not have reached the disk, so both days are saved again.
    _ = save_despite_list(folder, to.date, owned, joined)
    earlier = read_current(folder, from.date, owned)

    // The staff have been following the old list until now.
    minute = times.minutes_into(from.date, now)
    as_timed = owned.with_moving_times(earlier.move_minutes)
    left = match earlier.bookings.find(from.booking) {
      some(position) => earlier.without(position, minute, as_timed)
      none => earlier
    }

    _ = save_despite_list(folder, from.date, owned, left)
  }

  remove_transfer(folder)
  is_made
}

fn refuse_if_in_transfer(folder: Path, date: Date) {
  transfer = read_transfer(folder) else return
  if date == transfer.from.date or date == transfer.to.date { fail Trouble.in_transfer }
}

// Returns why the setup list isn't saved, if it isn't. That mustn't leave a group on two days.
fn save_despite_list(folder: Path, date: Date, building: Building, saved: SavedDay) -> Text? {
  save_day(folder, date, building, saved) catch Trouble.setup_not_saved(reason) { return reason }
  none
}

fn read_transfer(folder: Path) -> Transfer? {
  contents = io.read(transfer_path(folder)) catch io.Error { reason: :missing, .. } { return none }
  json.decode_saved<Transfer>(contents) catch e {
    fail Trouble.bad_file("bookings/unfinished-change", "{e}")
  }
}

fn save_transfer(folder: Path, transfer: Transfer) {
  io.save(transfer_path(folder), json.pretty(json.encode(transfer)) + "\n")
}

fn remove_transfer(folder: Path) { io.remove(transfer_path(folder)) }

// Saving any day syncs this folder, so a power cut can't then bring back a record that was removed.
fn transfer_path(folder: Path) -> Path { "{folder}/bookings/unfinished-change" }
