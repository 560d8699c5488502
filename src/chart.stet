// A day at a glance: a row for each room, with the opening hours from left to right.
import extra/term_ui as ui
import extra/tui { Frame, Style }
import ./booking { Booking }
import ./building { Name }
import ./day { Day }
import ./sound { Decibels }
import ./times { Span }

const least_name_width = 14

// A list always keeps room for its scrollbar, so the ruler has to as well.
const scrollbar_width = 1

// The border and the ruler.
const extra_rows = 3

table loudness_color(loudness: Decibels) -> tui.Color {
  0..=84  => :green
  85..=99 => :yellow
  else    => :red
}

// If the rooms need more than `max_rows`, Page Up and Page Down scroll them.
pub fn show(day: Day, columns: Size, max_rows: Size) {
  rooms = day.building.rooms.keys()
  hours = day.building.hours
  name_width = max(min(widest(rooms) + 1, columns / 2), least_name_width)
  ui.panel("Rooms", height: :fixed(min(rooms.size + extra_rows, max_rows)), padding: (1, 0), () => {
    ui.row(() => {
      ui.label("", width: :fixed(name_width))
      ui.canvas(height: :fixed(1), (edit frame) => draw_ruler(edit frame, hours))
      ui.label("", width: :fixed(scrollbar_width))
    })

    if rooms.size + extra_rows > max_rows { take_page_keys(max(max_rows - extra_rows, 1)) }
    ui.scroll_list("rooms", rooms.size, takes_focus: false, at => {
      room = rooms[at]
      ui.row(() => {
        ui.label(room, width: :fixed(name_width))
        ui.canvas(height: :fixed(1), (edit frame) => {
          frame.put(0, 0, "·".repeat(frame.columns), Style { dim: true })
          for booked in day.bookings {
            if booked.room == room { draw_bar(edit frame, hours, booked) }
          }
        })
      })
    })
  })
}

// A list that has the focus would otherwise take them.
fn take_page_keys(page_rows: Size) {
  ui.intercept_keys(event => {
    match event {
      :key(:page_down, :plain) => ui.scroll_by("rooms", page_rows)
      :key(:page_up, :plain) => ui.scroll_by("rooms", -page_rows)
      else => return false
    }

    true
  })
}

// The columns that the longest of these takes.
pub fn widest(names: [Name]) -> Size { names.map(name => tui.display_width(name)).max() else 0 }

fn column_at(minute: Int, hours: Span, columns: Int) -> Int {
  ((minute - Int(hours.start)) * columns).floor_div(hours.length())
}

fn draw_ruler(edit frame: Frame, hours: Span) {
  var first_free = 0
  for hour in Int(hours.start).ceil_div(60)..Int(hours.end).ceil_div(60) {
    column = column_at(hour * 60, hours, frame.columns)
    if column < first_free { continue }
    frame.put(column, 0, hour.zero_pad(2), Style { dim: true })
    first_free = column + 3
  }
}

// The mark at a bar's start separates it from one that ends there.
fn draw_bar(edit frame: Frame, hours: Span, booked: Booking) {
  first = max(column_at(Int(booked.span.start), hours, frame.columns), 0)
  width = max(column_at(Int(booked.span.end), hours, frame.columns) - first, 1)
  var bar = Frame.new((width, 1))
  style = Style { color: loudness_color(booked.group.loudness), reverse: true }
  bar.put(0, 0, "▏{booked.group.name}{" ".repeat(width)}", style)
  frame.put_frame(first, 0, bar)
}
