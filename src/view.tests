// These tests type at the view, with a fake disk and no terminal. It's 11:50 on a Friday.
import io
import system { FakeDisk, FakeLog }
import time
import ./booking { Group }
import ./building { Name }
import ./fixtures { band, friday, span_of }
import ./search { Request }
import ./store

with Fs, Disk, FileInfo, FileControl = FakeDisk.new(), Log = FakeLog.new()

const left = "\x1b[D"
const right = "\x1b[C"

type Desk { app: App, session: ui.Session, now: LocalTime }

fn Desk.new(size: (Int, Int) = (80, 24)) -> Desk {
  now = LocalTime { date: friday, time: time.TimeOfDay { hour: 11, minute: 50, second: 0, ms: 0 } }
  var desk = Desk { app: App.open("desk", friday), session: ui.Session.new(size), now }
  _ = desk.press("")
  desk
}

// Types the keys, and returns what the screen then shows.
fn Desk.press(edit self, keys: Str) -> Text {
  @session.send_keys(keys, uses_alt: false)
  @session.render((edit provider) => with ui.View = edit provider { show(edit @app, @now) }).text()
}

fn Desk.wait(edit self, delay: Duration) -> Text {
  @session.advance(delay)
  @now = @now.plus(delay) else panic("that's too long")
  @press("")
}

fn book_at_another_desk(group: Group, room: Name, span: Str, gear: [(Name, Size)] = []) {
  _ = store.prepare("desk")
  _ = store.book(
    "desk",
    friday,
    Request { group, span: span_of(span), gear: Map.of_pairs(gear) },
    room,
    0,
  )
}

test "each day lists its own bookings" {
  book_at_another_desk(band, "Studio A", "13-15", [("Keyboard", 1)])
  var desk = Desk.new()
  expect desk.press("").contains("13:00-15:00  Studio A The Amps (4) 100/60 dB    Keyboard #1")
  tomorrow = desk.press(right)
  expect tomorrow.contains("Sat 2027-01-09") and tomorrow.contains("Nothing is booked.")
  expect desk.press(left + left).contains("Thu 2027-01-07")
  expect desk.press("t").contains("Fri 2027-01-08 (today)")
}

test "another desk's booking appears by itself" {
  var desk = Desk.new()
  book_at_another_desk(band, "Studio A", "13-15")
  expect desk.wait(5s).contains("The Amps")
}

test "a day that can't be read isn't shown as free" {
  var desk = Desk.new()
  io.save("desk/bookings/2027-01-09.json", "[")
  screen = desk.press(right)
  expect screen.contains("bookings/2027-01-09.json has a mistake")
  expect not screen.contains("Nothing is booked")
}

test "a booking that an edit to the building has broken is named" {
  book_at_another_desk(band, "Studio A", "13-15")
  io.save("desk/building.json", building.sample_json.replace("Studio A", "Studio Z"))
  var desk = Desk.new()
  expect desk.press("").contains("The Amps (Studio A, 13:00-15:00) no longer fits.")
}

test "the chart draws a booking under its hours" {
  book_at_another_desk(band, "Studio A", "13-16")
  var desk = Desk.new()
  screen = desk.press("")
  expect screen.contains("              09  10  11   12  13  14   15  16  17")
  expect screen.contains("Studio A      ·················▏The Amps    ······")
}
