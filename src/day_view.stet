// The first screen, which shows one day's bookings.
import zone { LocalTime }
import extra/term_ui as ui
import ./app { App }
import ./booking { Booking }
import ./chart

table Column | title: Str    | width: ui.Length {
  time       | "Time"        | :fixed(12)
  room       | "Room"        | :at_most(20)
  group      | "Group"       | :at_most(24)
  sound      | "Plays/limit" | :fixed(12)
  gear       | "Gear"        | :fill
}

pub fn show(edit app: App, now: LocalTime) {
  ui.with_size((_, rows) => {
    :ready(day) = app.loaded else return
    chart.show(day, rows / 2)
    ui.panel("Bookings", height: :fill, padding: (1, 0), () => {
      app.selected_booking = booking_table(day.bookings, app.selected_booking)
    })
  })

  if ui.is_pressed(:char('n'), help: "new") { app.open_form(now) }
  if ui.is_pressed(:left, help: "prev") { app.move_days(-1) }
  if ui.is_pressed(:right, help: "next") { app.move_days(1) }
  if ui.is_pressed(:char('t'), help: "today") { app.go_to(now.date) }
  if ui.is_pressed(:char('q'), help: "quit") { ui.quit() }
}

// Returns the row that's selected.
fn booking_table(bookings: [Booking], selected: Size) -> Size {
  if bookings.is_empty() {
    ui.text("Nothing is booked.", style: ui.theme().muted)
    return 0
  }

  columns = Column.all.map(column => ui.TableColumn { title: column.title, width: column.width })
  ui.table_list("bookings", columns, bookings.size, selected, (row, column) => {
    ui.label(cell_text(bookings[row], Column.all[column]))
  })
}

fn cell_text(booked: Booking, column: Column) -> Text {
  match column {
    :time => "{booked.span}"
    :room => booked.room
    :group => "{booked.group.name} ({booked.group.people})"
    :sound => "{booked.group.loudness}/{booked.group.noise_limit} dB"
    :gear => booking.labels(booked.gear)
  }
}
