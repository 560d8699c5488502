// Watches the days from today on, including those that no desk is showing. It keeps their setup
// lists up to date, since staff may print one, and knows which have a booking that no longer fits.
import io
import time { Date }
import zone { LocalTime }
import ./building { Building }
import ./day { Day }
import ./moving_times { History }
import ./store
import ./times

// What became of a change of date that was interrupted.
pub type Recovery = stuck(reason: Text) | finished

// Reading every day is slow, so one is only read again if its file or the building has changed.
pub type Upkeep {
  last_seen: (Building, History)? = none,
  files: Map<Date, io.Stat?> = Map(),
  unchecked: List<Date> = [],
  broken: Set<Date> = Set(),
  pub readonly warning: Text? = none,
  pub readonly recovery: Recovery? = none,
}

pub fn Upkeep.new() -> Upkeep { Upkeep {} }

// It stops repairing at a failure, which may have been a long wait, and starts with the next day
// next time.
pub fn Upkeep.catch_up(edit self, folder: Path, now: LocalTime) {
  @warning = none
  store.record_edit(folder, now) catch e { @warn_of_all("{e}") }
  @finish_transfer(folder, now)
  @check_changed_days(folder, now.date) catch e { @warn_of_all("{e}") }
  @unchecked.retain(date => date >= now.date)
  while @warning is none and not @unchecked.is_empty() {
    date = @unchecked.remove(0)
    @check(folder, date)
  }
}

pub fn Upkeep.repair(edit self, folder: Path, shown: Day) {
  store.repair_setup_list(folder, shown) catch e { @put_off(shown.date, "{e}") }
}

pub fn Upkeep.broken_days_warning(self, today: Date) -> Text? {
  dates = @broken.keys().filter(date => date >= today)
  first = times.date_text(try dates.min())
  if dates.size == 1 {
    return "1 day has a booking that no longer fits, on {first}."
  }

  "{dates.size} days have a booking that no longer fits, first on {first}."
}

// Call this once the receptionist has gone on to something else.
pub fn Upkeep.dismiss_recovery(edit self) {
  if @recovery is some(:finished) { @recovery = none }
}

fn Upkeep.finish_transfer(edit self, folder: Path, now: LocalTime) {
  if @recovery is some(:stuck(_)) { @recovery = none }
  is_finished = store.finish_transfer(folder, now) catch e {
    @recovery = :stuck("{e}")
    return
  }

  if is_finished { @recovery = :finished }
}

fn Upkeep.check_changed_days(edit self, folder: Path, today: Date) {
  current = (store.read_building(folder), store.read_history(folder))
  files = store.saved_days(folder, today)
  is_edited = @last_seen != current
  for date, stat in files {
    if is_edited or @files.get(date) != some(stat) { @check(folder, date) }
  }

  @broken.retain(date => files.has(date))
  (@last_seen, @files) = (current, files)
}

fn Upkeep.check(edit self, folder: Path, date: Date) {
  _ = @broken.swap_remove(date)
  current = store.read_day(folder, date) catch e { return @put_off(date, "{e}") }
  if current.checked is :broken(_) { @broken.add(date) }
  if @warning is none { return @repair(folder, current) }
  if not @unchecked.has(date) { @unchecked.insert(0, date) }  // ahead of the day that failed
}

fn Upkeep.put_off(edit self, date: Date, reason: Str) {
  _ = @unchecked.push_unique(date)
  @warning = "The setup list for {date} may be out of date: {reason}"
}

fn Upkeep.warn_of_all(edit self, reason: Str) {
  @warning = "The setup lists may be out of date: {reason}"
}
