// The tests in this folder call the store, with a fake disk. They share these.
import system { FakeDisk, FakeLog }
import ../booking { Booking, Group, Request }
import ../building { Name }
import ../fixtures { band, friday, span_of }
import ../owner
import ../store { book, cancel, read_day, record_edit }
import ../times

with Fs, Disk, FileInfo, FileControl = FakeDisk.new(), Log = FakeLog.new()

pub const bookings_file = "desk/bookings/2027-01-08.json"
pub const setup_file = "desk/setup/2027-01-08.txt"
pub type Minute = Int where 11 * 60 <= it <= 16 * 60

pub fn contents(path: Str) -> Text {
  (Fs.files.get(path) else panic("{path} is missing")).utf8_lossy()
}

pub fn names() -> List<Text> {
  read_day("desk", friday).bookings.map(booked => "{booked.group.name}")
}

pub fn book_noon(group: Group, room: Name) -> Booking {
  book("desk", friday, Request { group, span: span_of("12-13") }, room, 0).booking
}

pub fn book_kit(room: Name, span: Str, now: Int) -> Booking {
  request = Request { group: band, span: span_of(span), gear: Map.of_pairs([("Drum kit", 1)]) }
  book("desk", friday, request, room, now).booking
}

// The owner edits it, and a desk sees that in this minute of Friday.
pub fn record_moving_time(kind: Name, minutes: times.Minutes, now: Int) {
  owner.set_moving_time(kind, minutes)
  record_edit("desk", fixtures.on_friday(now))
}

pub fn moving_time(kind: Str) -> Int { read_day("desk", friday).building.gear[kind].move_minutes }

// The next two log what their desk is told, since the log outlasts a crash.

pub fn try_booking(group: Group, room: Name) -> Bool {
  _ = book_noon(group, room) catch _ { return false }
  Log.line("confirmed {group.name}")
  true
}

pub fn try_canceling(canceled: Booking) -> Bool {
  _ = cancel("desk", friday, canceled, 0) catch _ { return false }
  Log.line("canceled {canceled.group.name}")
  true
}

pub fn was_told(word: Str) -> Bool { Log.lines.any(line => line.contains(word)) }
