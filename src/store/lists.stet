// The files in setup/. Each is made from its day's bookings, so one that's out of date can be
// repaired.
part of store

fn save_setup_list(folder: Path, current: Day) {
  claim before io.save(path, contents, is_durable) {
    path == setup_path(folder, current.date)
      and contents == current.setup_sheet().bytes
      and is_durable
  }

  claim if succeeds { io.save returned _ }
  claim never uses files except [io.save]

  io.save(setup_path(folder, current.date), current.setup_sheet())
}

// Rewrites a setup list that a crash, a full disk or an edit to the files has left out of date.
pub fn repair_setup_list(folder: Path, shown: Day) {
  is_current = (io.read(setup_path(folder, shown.date))
      == shown.setup_sheet().bytes) catch io.Error { reason: :missing, .. } {
    shown.is_empty()
  }

  if is_current { return }

  _lock = io.lock("{folder}/", lock_wait)
  current = read_day(folder, shown.date)

  // If both files have been removed, a new list would make the bookings look lost.
  if io.exists(bookings_path(folder, shown.date)) { save_setup_list(folder, current) }
}
