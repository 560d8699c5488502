// Moving a booking to another date takes two saves, so it's recorded first. The new day is saved
// next, which is what makes the change, and then the old one. The record is removed last, and any
// desk that finds one finishes the work. Until then nothing else may save either day.
part of store

data Transfer { from: Dated, to: Dated }
Transfer is Json { is_saved = true }

// `left` and `joined` are the old day and the new, as the change leaves them.
fn make_transfer(
  folder: Path,
  transfer: Transfer,
  building: Building,
  left: SavedDay,
  joined: SavedDay,
) {
  // Rule 9. Each step waits until the one before it is on the disk.
  claim before save_despite_list(_, date, _, _) {
    save_transfer(folder, transfer) returned _
      and (date == transfer.to.date
        or any save_despite_list(_, saved_date, _, _) returned _ { saved_date == transfer.to.date })
  }

  claim before remove_transfer(_) {
    any save_despite_list(_, date, _, _) returned _ { date == transfer.from.date }
  }

  save_transfer(folder, transfer)
  new_list_problem = save_despite_list(folder, transfer.to.date, building, joined)
  old_list_problem = save_despite_list(
    folder, transfer.from.date, building, left,
  ) catch DiskFailure.maybe_saved(reason) {
    fail DiskFailure.transfer_unfinished(reason)
  }

  remove_transfer(folder) catch e { fail DiskFailure.transfer_unfinished(e.unquoted()) }
  if (new_list_problem else old_list_problem) is some(reason) {
    fail DiskFailure.setup_not_saved(reason)
  }
}

// Returns whether there was a change to finish. One that never reached its new day is dropped.
pub fn finish_transfer(folder: Path, now: LocalTime) -> Bool {
  // Rule 9. The old booking only goes once the new one is on the disk, and nothing else changes.
  claim before save_despite_list(into, date, described, saved) {
    into == folder
      and last read_transfer(folder) returned some(transfer)
      and last read_current(folder, date, _) returned had
      and (identical(saved, had)
        or (date == transfer.from.date
          and store_rules.is_as_read_but_for(
            transfer.from.booking,
            [],
            folder,
            date,
            described,
            saved,
            times.minutes_into(date, now),
          )
          and store_rules.passes_check_if_it_did(folder, date, described, saved)
          and any save_despite_list(_, joined_date, _, joined) returned _ {
            joined_date == transfer.to.date and joined.bookings.has(transfer.to.booking)
          }))
  }

  // The record stays until the old booking has gone, unless the new one was never saved.
  claim before remove_transfer(_) {
    last read_transfer(folder) returned some(transfer)
      and ((last read_current(folder, transfer.to.date, _) returned joined
          and not joined.bookings.has(transfer.to.booking))
        or (last read_current(folder, transfer.from.date, _) returned had
          and any save_despite_list(_, date, _, left) returned _ {
            date == transfer.from.date
              and left.bookings.size
                == had.bookings.size - Int(had.bookings.has(transfer.from.booking))
          }))
  }

  claim before read_bookings(_, _) { io.lock returned _ }
  claim never uses files except [files.read, io.lock, save_despite_list, remove_transfer]

  if read_transfer(folder) is none { return false }

  _lock = io.lock("{folder}/", lock_wait)
  Transfer { from, to } = read_transfer(folder) else return false
  owned = read_building(folder)
  joined = read_current(folder, to.date, owned)
  is_made = joined.bookings.has(to.booking)
  if is_made {
    // What's been read may not have reached the disk, so both days are saved again.
    _ = save_despite_list(folder, to.date, owned, joined)
    earlier = read_current(folder, from.date, owned)

    // The staff have been following the old list until now.
    minute = times.minutes_into(from.date, now)
    as_timed = owned.with_moving_times(earlier.move_minutes)
    left = match earlier.bookings.find(from.booking) {
      some(position) => earlier.without(position, minute, as_timed)
      none => earlier
    }

    _ = save_despite_list(folder, from.date, owned, left)
  }

  remove_transfer(folder)
  is_made
}

fn refuse_if_in_transfer(folder: Path, date: Date) {
  transfer = read_transfer(folder) else return
  if date == transfer.from.date or date == transfer.to.date { fail Trouble.in_transfer }
}

// Returns why the setup list isn't saved, if it isn't. That mustn't leave a group on two days.
fn save_despite_list(folder: Path, date: Date, building: Building, saved: SavedDay) -> Text? {
  claim before save_day(into, day_saved, described, contents) {
    into == folder
      and day_saved == date
      and identical(described, building)
      and identical(contents, saved)
  }

  claim if succeeds {
    any io.save(path, contents, is_durable) returned _ {
      path == bookings_path(folder, date) and is_durable and contents == bookings_text(saved).bytes
    }
  }

  save_day(folder, date, building, saved) catch DiskFailure.setup_not_saved(reason) {
    return reason
  }

  none
}

fn read_transfer(folder: Path) -> Transfer? {
  contents = io.read(transfer_path(folder)) catch io.Error { reason: :missing, .. } { return none }
  json.decode_saved<Transfer>(contents) catch e {
    fail Trouble.bad_file("bookings/unfinished-change", "{e}")
  }
}

fn save_transfer(folder: Path, transfer: Transfer) {
  io.save(transfer_path(folder), json.pretty(json.encode(transfer)) + "\n")
}

fn remove_transfer(folder: Path) { io.remove(transfer_path(folder)) }

// Saving any day syncs this folder, so a power cut can't then bring back a record that was removed.
fn transfer_path(folder: Path) -> Path { "{folder}/bookings/unfinished-change" }
