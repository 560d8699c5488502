// The tests in this folder type at the view, with a fake disk and no terminal. They share these.
import io
import system { FakeDisk, FakeLog }
import time
import zone { LocalTime }
import extra/term_ui as ui
import extra/tui
import ../app { App }
import ../booking { Group, Request }
import ../building { Name }
import ../fixtures { friday, span_of }
import ../store
import ../view

with Fs, Disk, FileInfo, FileControl = FakeDisk.new(), Log = FakeLog.new()

// The keys.

pub const escape = "\x1b"
pub const shift_tab = "\x1b[Z"
pub const up = "\x1b[A"
pub const down = "\x1b[B"
pub const left = "\x1b[D"
pub const right = "\x1b[C"
pub const page_up = "\x1b[5~"
pub const page_down = "\x1b[6~"

// Fills in the form for 13:00 to 14:00, with a keyboard.
pub const quartet_form = "nElm Quartet\t4\t80\t35\t\t13\t60\t\t\t\t1"

// The keys that open the selected booking, type over one field and send the form.
pub fn change_field(tabs: Int, text: Str) -> Text { "e{"\t".repeat(tabs)}{text}\r" }

pub fn change_date(date: Str) -> Text { change_field(4, date) }

pub fn change_start(start: Str) -> Text { change_field(5, start) }

pub fn change_minutes(minutes: Int) -> Text { change_field(6, "{minutes}") }

// A desk.

pub data Desk { app: App, session: ui.Session, now: LocalTime }

// It's 11:50 on Friday.
pub fn Desk.new(size: (Int, Int) = (80, 24)) -> Desk {
  Desk.start(size, fixtures.on_friday(11 * 60 + 50))
}

// A desk that has just been started on Friday, in the last second of this minute. Keys pressed at
// once then show that a deadline lasts for its whole minute, and any wait starts the next minute.
pub fn Desk.at(clock: Str, size: (Int, Int) = (100, 24)) -> Desk {
  var now = fixtures.friday_at(clock)
  now.time.second = 59
  Desk.start(size, now)
}

pub fn Desk.start(size: (Int, Int), now: LocalTime) -> Desk {
  var desk = Desk { app: App.open("desk", now), session: ui.Session.new(size), now }
  _ = desk.press("")
  desk
}

// Types the keys, and returns what the screen then shows.
pub fn Desk.press(edit self, keys: Str) -> Text {
  @session.send_keys(keys, uses_alt: false)
  @frame().text()
}

// Presses the key while the disk fails at each call in turn, either once or until it's answered.
pub fn Desk.press_as_disk_fails(edit self, key: Str, most_disk_calls: Size = 80) -> Text {
  good_calls = each(0..=most_disk_calls)
  Fs.failing_calls = List.filled(each(1, most_disk_calls), 0)
  Fs.failing_calls[0] = good_calls
  screen = @press(key)
  if good_calls == most_disk_calls { expect @app.notice is some(:done(_)) }
  Fs.failing_calls = []
  expect not screen.contains("Another desk")
  screen
}

pub fn Desk.frame(edit self) -> tui.Frame {
  @session.render((edit provider) => with ui.View = edit provider { view.show(edit @app, @now) })
}

pub fn Desk.wait(edit self, delay: Duration) -> Text {
  @session.advance(delay)
  @now = @now.plus(delay) else panic("that's too long")
  @press("")
}

// What the receptionist does.

// Sends the form for a group at 90 dB with a limit of 60, and returns the screen of offers.
pub fn Desk.ask(
  edit self,
  name: Str,
  start: Str,
  drum_kits: Int,
  minutes: Int = 60,
  people: Int = 4,
) -> Text {
  @press("n{name}\t{people}\t90\t60\t\t{start}\t{minutes}\t{drum_kits}\r")
}

pub fn Desk.accept(edit self, room: Str) {
  :offers(offered) = @app.screen else panic("there are no offers")
  at = offered.findings.offers.find_where(offer => offer.room == room) else panic("no {room}")
  expect @press(down.repeat(at) + "\r").contains("Booked")
}

pub fn Desk.book_for_saturday(edit self, name: Str, start: Str, minutes: Int) {
  _ = @press(right)
  _ = @ask(name, start, 1, minutes)
  @accept("Studio A")
  _ = @press("t")
}

// Returns the screen with the answer.
pub fn Desk.cancel(edit self, name: Str) -> Text {
  :ready(day) = @app.loaded else panic("the day can't be read")
  at = day.bookings.find_where(booked => booked.group.name == name) else panic("no {name}")
  screen = @press(up.repeat(day.bookings.size) + down.repeat(at) + "xy")
  expect screen.contains("Canceled {name}")
  screen
}

pub fn book_at_another_desk(group: Group, room: Name, span: Str, gear: [(Name, Size)] = []) {
  _ = store.prepare("desk")
  _ = store.book(
    "desk",
    friday,
    Request { group, span: span_of(span), gear: Map.of_pairs(gear) },
    room,
    0,
  )
}

// What the screen and the files have.

// The answer to the last key, which the screen has to show.
pub fn Desk.answer(edit self, keys: Str) -> Text {
  screen = @press(keys)
  some(:done(message) | :problem(message)) = @app.notice else panic("there's no answer")
  expect prose(screen).contains(message)
  message
}

// The moves on the saved setup list, which the screen has to show too.
pub fn Desk.moves(edit self) -> List<Text> {
  saved: List<Text> =
    friday_list().lines().filter(line => line.contains("Move")).map(line => "{line}")
  screen = @press("s")
  expect screen.count("Move") == saved.size and saved.all(line => screen.contains(line))
  _ = @press(escape)
  saved
}

pub fn Desk.selected_row(edit self) -> Text { ui.highlighted_text(@frame()) }

// The name in the table's highlighted row.
pub fn Desk.selected_name(edit self) -> Text? {
  row = try @selected_row().lines().first_where(line => line.contains(" dB"))
  "{try row.cut_text(" (").0.words().last()}"
}

// The screen's words, however they're wrapped.
pub fn prose(screen: Str) -> Text { screen.replace("│", "").words().list().join(" ") }

// The row of each offer on the screen, as in "Studio A 12:00-14:00 as asked".
pub fn offer_rows(screen: Str) -> List<Text> {
  screen.lines()
    .filter(line => line.contains(" hears "))
    .map(line => prose(line.cut_text("hears").0))
}

pub fn labels_on(date: time.Date) -> List<Text> {
  store.read_day("desk", date).bookings
    .map(booked => "{booked.label()} {booking.labels(booked.gear)}")
}

pub fn friday_list() -> Text { io.read_text("desk/setup/2027-01-08.txt") }

pub fn saturday_list() -> Text { io.read_text("desk/setup/2027-01-09.txt") }

// The day that most tests start from.

// The Amps have Studio A from 11:00 to 13:00 with Drum kit #1, which they booked that morning.
pub fn desk_after_the_amps(clock: Str, size: (Int, Int) = (100, 24)) -> Desk {
  var morning = Desk.at("09:00")
  _ = morning.ask("The Amps", "11:00", 1, minutes: 120)
  morning.accept("Studio A")
  expect morning.moves() == [amps_fetch, amps_put_away]
  Desk.at(clock, size)
}

// Second have Drum kit #1 after The Amps, from 13:30 to 14:30.
pub fn desk_after_second(room: Str, clock: Str) -> Desk {
  var morning = desk_after_the_amps("09:00")
  _ = morning.ask("Second", "13:30", 1)
  morning.accept(room)
  Desk.at(clock)
}

pub const amps_as_booked = "The Amps (Studio A, 11:00-13:00) Drum kit #1"
pub const amps_fetch = "10:30  Move Drum kit #1 from the store to Studio A by 11:00"
pub const amps_put_away = "13:00  Move Drum kit #1 from Studio A to the store"
pub const amps_sent_back = "11:00  Move Drum kit #1 from Studio A to the store"
pub const late_put_away = "14:00  Move Drum kit #1 from Studio A to the store"
pub const amps_put_back = "Put back The Amps (Studio A, 11:00-13:00). The setup list is saved."

pub const amps_list = """
  Setup list for Fri 2027-01-08

  10:30  Move Drum kit #1 from the store to Studio A by 11:00
  11:00  Have Studio A ready for The Amps (4 people, until 13:00) with Drum kit #1
  13:00  Move Drum kit #1 from Studio A to the store

  """
