// The screens about a day, and keys at random. The rest of the desk's tests are in desk_tests/.
import io
import system { FakeDisk, FakeLog }
import ./fixtures { band }
import ./owner
import ./desk_tests/helpers {
  Desk, book_at_another_desk, down, escape, left, offer_rows, page_down, page_up, quartet_form,
  right,
}

with Fs, Disk, FileInfo, FileControl = FakeDisk.new(), Log = FakeLog.new()

type Rooms = Int where 1 <= it <= 30
type Rows = Int where 16 <= it <= 50

const keys_to_try: [Str; 18] = [
  quartet_form,
  "nAl\r\r",
  "e",
  "e\t\t\t\t",
  "\r",
  "\t",
  escape,
  down,
  left,
  right,
  "\x7f",
  "9",
  "x",
  "y",
  "xy",
  "u",
  "s",
  "t",
]

test "README.md's first booking goes as shown, at any hour" {
  var desk = Desk.start((80, 24), fixtures.on_friday(each(0..24) * 60 + 59))
  offers = desk.press("nThe Amps\t\t\t\t2040-03-02\t11\t\t1\r")
  expect offer_rows(offers)[0] == "Studio B 11:00-13:00 as asked"
  expect desk.answer("\r") == "Booked The Amps (Studio B, 11:00-13:00). The setup list is saved."
  expect io.read_text("desk/setup/2040-03-02.txt") == """
    Setup list for Fri 2040-03-02

    10:30  Move Drum kit #1 from the store to Studio B by 11:00
    11:00  Have Studio B ready for The Amps (4 people, until 13:00) with Drum kit #1
    13:00  Move Drum kit #1 from Studio B to the store

    """
}

test "each day lists its own bookings" {
  book_at_another_desk(band, "Studio A", "13-15", [("Keyboard", 1)])
  var desk = Desk.new()
  expect desk.press("").contains("13:00-15:00  Studio A The Amps (4) 100/60 dB    Keyboard #1")
  tomorrow = desk.press(right)
  expect tomorrow.contains("Sat 2027-01-09") and tomorrow.contains("Nothing is booked.")
  expect desk.press(left + left).contains("Thu 2027-01-07")
  expect desk.press("t").contains("Fri 2027-01-08 (today)")
}

test "another desk's booking appears by itself" {
  var desk = Desk.new()
  book_at_another_desk(band, "Studio A", "13-15")
  expect desk.wait(5s).contains("The Amps")
}

test "s shows the setup list" {
  var desk = Desk.new()
  expect desk.press(quartet_form + "\r\rs")
    .contains("12:45  Move Keyboard #1 from the store to Studio B by 13:00")
  expect desk.press(escape).contains("Bookings")
}

test "the chart draws a booking under its hours" {
  book_at_another_desk(band, "Studio A", "13-16")
  var desk = Desk.new()
  screen = desk.press("")
  expect screen.contains("              09  10  11   12  13  14   15  16  17")
  expect screen.contains("Studio A      ·················▏The Amps    ······")
}

test "rooms whose names differ only at the end can be told apart" {
  owner.describe_rooms(["Rehearsal Studio North", "Rehearsal Studio South"])
  var desk = Desk.new()
  screen = desk.press(each("", "nAl\r"))
  expect screen.contains("North") and screen.contains("South")
}

test "the chart scrolls on a day that has bookings" {
  owner.describe_rooms(List.filled_by(10, at => "Room {at}"))
  book_at_another_desk(band, "Room 0", "13-15")
  var desk = Desk.new()
  expect desk.press(page_down).contains("Room 9")
  expect desk.press(page_up).contains("Room 1")
}

test "paging either way shows every room, on each screen with a chart" (count: Rooms, rows: Rows) {
  names: List<Text> = List.filled_by(count, at => "Room {at.zero_pad(2)}")
  owner.describe_rooms(names)
  if each(false, true) { book_at_another_desk(band, "Room 00", "13-15") }
  var desk = Desk.new((80, rows))
  _ = desk.press(each("", "n"))
  for key in [page_down, page_up] {
    var seen = desk.press("")
    for _ in names { seen += desk.press(key) }
    expect names.all(name => seen.contains("{name.pad_end(14)}·"))
  }
}

test "no keys on a screen of any size cause a panic or a conflict" (
  choices: [u8; 12],
  columns: u8,
  rows: u8,
) {
  var desk = Desk.new((Int(columns), Int(rows) / 4))
  for choice in choices {
    _ = desk.press(keys_to_try[choice % keys_to_try.size])
    expect desk.app.loaded is :ready(day) and day.checked is :valid(_)
  }
}
