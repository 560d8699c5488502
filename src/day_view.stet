// The screens about one day: its bookings, canceling one, and its setup list.
import zone { LocalTime }
import extra/term_ui as ui
import extra/tui { Style }
import ./app { App }
import ./booking { Booking }
import ./chart
import ./selection { Selection }
import ./setup
import ./times

table Column | title: Str    | width: ui.Length {
  time       | "Time"        | :fixed(12)
  room       | "Room"        | :at_most(20)
  group      | "Group"       | :at_most(24)
  sound      | "Plays/limit" | :fixed(12)
  gear       | "Gear"        | :fill
}

pub fn show(edit app: App, now: LocalTime) {
  chart_and_table(edit app)
  if ui.is_pressed(:char('n'), help: "new") { app.open_form(now) }
  if ui.is_pressed(:char('e'), help: "change") { app.open_change(now) }
  if ui.is_pressed(:char('x'), help: "cancel") { app.ask_to_cancel() }
  undo_help = if app.last_canceled is none { "" } else { "undo" }
  if ui.is_pressed(:char('u'), help: undo_help) { app.undo(now) }
  if ui.is_pressed(:char('s'), help: "setup list") { app.show(:setup) }
  shared_keys(edit app, now)
}

pub fn show_canceling(edit app: App, canceled: Booking, now: LocalTime) {
  chart_and_table(edit app)
  ui.dialog("cancel", "Cancel this booking?", gap: 1, () => {
    ui.text(canceled.label())
    if app.loss_warning() is some(warning) { ui.text(warning, style: Style { color: :yellow }) }
    if ui.is_pressed(:char('y'), help: "cancel it") { app.cancel(now) }
    if ui.is_pressed(:escape, help: "keep it") or ui.is_pressed(:char('n')) { app.show(:bookings) }
    ui.key_help()
  })
}

pub fn show_setup(edit app: App, now: LocalTime) {
  ui.panel("Setup list", height: :fill, padding: (1, 0), () => {
    :ready(day) = app.loaded else return
    :valid(schedule) = day.checked else return
    jobs = setup.jobs(schedule)
    if jobs.is_empty() {
      return ui.text("Nothing is booked.", style: ui.theme().muted)
    }

    ui.scroll_list("jobs", jobs.size, at => {
      job = jobs[at]
      ui.row(() => {
        ui.label(times.clock_text(job.minute), width: :fixed(7))
        ui.text(job.text, width: :fill)
      })
    })
  })

  if ui.is_pressed(:escape, help: "bookings") or ui.is_pressed(:char('s')) { app.show(:bookings) }
  shared_keys(edit app, now)
}

fn shared_keys(edit app: App, now: LocalTime) {
  if ui.is_pressed(:left, help: "prev day") { app.move_days(-1, now) }
  if ui.is_pressed(:right, help: "next day") { app.move_days(1, now) }
  if ui.is_pressed(:char('t'), help: "today") { app.go_to(now.date, now) }
  if ui.is_pressed(:char('q'), help: "quit") { ui.quit() }
}

fn chart_and_table(edit app: App) {
  ui.with_size((columns, rows) => {
    :ready(day) = app.loaded else return
    chart.show(day, columns, rows / 2)
    ui.panel("Bookings", height: :fill, padding: (1, 0), () => {
      booking_table(day.bookings, edit app.selection)
    })
  })
}

fn booking_table(bookings: [Booking], edit selection: Selection) {
  if bookings.is_empty() {
    return ui.text("Nothing is booked.", style: ui.theme().muted)
  }

  :on(_, selected) = copy selection else return unselected_table(bookings, edit selection)

  columns = Column.all.map(column => ui.TableColumn { title: column.title, width: column.width })
  chosen = ui.table_list("bookings", columns, bookings.size, selected, (row, column) => {
    ui.label(cell_text(bookings[row], Column.all[column]))
  })

  if chosen != selected { selection = Selection.of_row(bookings, chosen) }
}

// A `table_list` always highlights a row, so this draws the same columns without one.
fn unselected_table(bookings: [Booking], edit selection: Selection) {
  widths = Column.all.map(column => {
    :at_most(most) = column.width else return column.width
    cells = bookings.map(booked => cell_text(booked, column)) + ["{column.title}"]
    ui.Length.fixed(min(cells.map(cell => tui.display_width(cell)).max() else 0, most))
  })

  ui.row(gap: 1, style: Style { bold: true }, () => {
    for at, column in Column.all { ui.label(column.title, width: widths[at]) }
  })

  ui.scroll_list("unselected", bookings.size, takes_focus: false, row => ui.row(gap: 1, () => {
    for at, column in Column.all {
      ui.label(cell_text(bookings[row], column), width: widths[at])
    }
  }))

  if ui.is_pressed(:up) { selection = selection.regained(bookings, is_up: true) }
  if ui.is_pressed(:down) { selection = selection.regained(bookings, is_up: false) }
}

fn cell_text(booked: Booking, column: Column) -> Text {
  match column {
    :time => "{booked.span}"
    :room => booked.room
    :group => "{booked.group.name} ({booked.group.people})"
    :sound => "{booked.group.loudness}/{booked.group.noise_limit} dB"
    :gear => booking.labels(booked.gear)
  }
}
