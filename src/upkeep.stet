// Keeps the saved setup lists up to date, since staff may print one for a day that no desk is
// showing.
import time { Date }
import zone { LocalTime }
import ./building { Building }
import ./day { Day }
import ./moving_times { History }
import ./store

// Reading every day is slow, so it's only done at the start and after an edit to the building.
pub type Upkeep {
  last_seen: (Building, History)? = none,
  unchecked: List<Date> = [],
  pub readonly warning: Text? = none,
}

pub fn Upkeep.new() -> Upkeep { Upkeep {} }

// It stops at a failure, which may have been a long wait, and starts with the next day next time.
pub fn Upkeep.catch_up(edit self, folder: Path, now: LocalTime) {
  @warning = none
  @look_for_edit(folder, now) catch e { @warning = "The setup lists may be out of date: {e}" }
  @unchecked.retain(date => date >= now.date)
  while @warning is none and not @unchecked.is_empty() {
    date = @unchecked.remove(0)
    store.repair_setup_list(folder, store.read_day(folder, date)) catch e { @put_off(date, "{e}") }
  }
}

pub fn Upkeep.repair(edit self, folder: Path, shown: Day) {
  store.repair_setup_list(folder, shown) catch e { @put_off(shown.date, "{e}") }
}

fn Upkeep.look_for_edit(edit self, folder: Path, now: LocalTime) {
  store.record_edit(folder, now)
  current = (store.read_building(folder), store.read_history(folder))
  if @last_seen == current { return }
  @unchecked = store.saved_dates(folder)
  @last_seen = current
}

fn Upkeep.put_off(edit self, date: Date, reason: Str) {
  _ = @unchecked.push_unique(date)
  @warning = "The setup list for {date} may be out of date: {reason}"
}
