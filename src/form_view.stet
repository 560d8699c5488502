// The screen on which the receptionist enters what a group needs.
import time
import zone
import extra/term_ui as ui
import extra/tui { Style }
import ./app { App }
import ./chart
import ./change { TooLate }
import ./form { Entry, Form }
import ./times

// The two panels have this many fields each. Any further gear goes on other pages.
const fields_per_panel = 7
const panel_rows = fields_per_panel + 2

table loudness_hint(decibels: Int) -> Str {
  0..=74   => "dB, voices or a guitar"
  75..=84  => "dB, a string quartet"
  85..=94  => "dB, a jazz group or choir"
  95..=104 => "dB, a rock band"
  else     => "dB, drums or a metal band"
}

table limit_hint(decibels: Int) -> Str {
  0..=29  => "dB, for recording"
  30..=44 => "dB, for chamber music"
  45..=54 => "dB, for acoustic groups"
  55..=64 => "dB, for amplified groups"
  else    => "dB, for those who don't mind"
}

pub fn show(edit app: App, now: zone.LocalTime) {
  is_under_way = app.screen is :form(shown) and shown.is_under_way(now)
  if is_under_way {
    ui.text("{TooLate.under_way}", style: Style { color: :yellow })
  }

  ui.with_size((columns, rows) => {
    :form(filled) = app.screen else return
    title = if filled.original is none { "New booking" } else { "Change booking" }
    ui.row(height: :fixed(panel_rows), () => {
      ui.panel(title, width: :weighted(5), padding: (1, 0), () => {
        for at in 0..fields_per_panel { field_row(filled, at, :fixed(12), is_under_way) }
      })

      gear_panel(filled, is_under_way)
    })

    if app.loaded is :ready(day) and rows > panel_rows {
      chart.show(day, columns, rows - panel_rows)
    }
  })

  if ui.is_pressed(:enter, help: "find rooms") { app.send_form(now) }
  if ui.is_pressed(:tab, help: "next field") or ui.is_pressed(:down) {
    app.edit_form(now, filled => filled.move_by(1))
  }

  if ui.is_pressed(:tab, mods: :shift) or ui.is_pressed(:up) {
    app.edit_form(now, filled => filled.move_by(-1))
  }

  if ui.is_pressed(:left, help: "less") { app.edit_form(now, filled => filled.step(-1)) }
  if ui.is_pressed(:right, help: "more") { app.edit_form(now, filled => filled.step(1)) }
  if ui.is_pressed(:backspace) { app.edit_form(now, filled => filled.erase()) }
  if ui.is_pressed(:escape, help: "discard") { app.discard_form(now) }
  ui.on_event(event => {
    match event {
      :key(:char(char), :plain) => app.edit_form(now, filled => filled.type_text("{char}"))
      :paste(pasted) => app.edit_form(now, filled => filled.type_text(pasted))
      else => return false
    }

    true
  })
}

fn gear_panel(filled: Form, is_under_way: Bool) {
  page = max(filled.at / fields_per_panel, 1)
  pages = (filled.entries.size - 1) / fields_per_panel
  title: Text = if pages > 1 { "Gear to borrow, {page}/{pages}" } else { "Gear to borrow" }
  ui.panel(title, width: :weighted(3), padding: (1, 0), () => {
    first = page * fields_per_panel
    for at in first..min(first + fields_per_panel, filled.entries.size) {
      field_row(filled, at, :fill, is_under_way)
    }
  })
}

fn field_row(filled: Form, at: Size, title_width: ui.Length, is_under_way: Bool) {
  entry = filled.entries[at]
  is_current = at == filled.at
  dim = is_under_way and entry.field.becomes_fixed()
  ui.row(() => {
    ui.label(entry.field.title(), style: Style { bold: is_current, dim }, width: title_width)
    ui.label(" {entry.text} ", style: Style { reverse: is_current, dim })
    ui.label(hint(entry) else "", style: ui.theme().muted)
  })
}

fn hint(entry: Entry) -> Str? {
  match entry.field {
    :loudness => loudness_hint(try entry.text.to_int())
    :noise_limit => limit_hint(try entry.text.to_int())
    :date => times.weekday_name(try time.Date.read(entry.text))
    else => none
  }
}
