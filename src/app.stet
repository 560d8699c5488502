// The state of the interface, and what the receptionist can do with it.
import time { Date }
import ./day { Day }
import ./store

pub type Loaded = ready(Day) | unreadable(Text)

pub type Notice = done(Text) | problem(Text)

pub data App {
  folder: Path,
  date: Date,
  loaded: Loaded,
  selected_booking: Size = 0,
  notice: Notice? = none,
}

pub fn App.open(take folder: Path, today: Date) -> App {
  is_new = store.prepare(folder)
  loaded = Loaded.ready(store.read_day(folder, today))
  var app = App { folder, date: today, loaded }
  if is_new {
    app.notice = :done("This is a sample building. Describe yours in building.json.")
  }

  app.refresh()
  app
}

// Picks up what other desks have saved, and edits to the building.
pub fn App.refresh(edit self) {
  @loaded = Loaded.ready(store.read_day(@folder, @date)) catch e { :unreadable("{e}") }
  :ready(current) = @loaded else return
  store.repair_setup_list(@folder, current) catch e { @notice = :problem("{e}") }
}

pub fn App.go_to(edit self, date: Date) {
  (@date, @selected_booking, @notice) = (date, 0, none)
  @refresh()
}

pub fn App.move_days(edit self, days: Int) { @go_to(@date.plus_days(days) else return) }
