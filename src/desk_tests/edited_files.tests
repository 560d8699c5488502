// What the desk does when its files are edited, damaged or lost.
import io
import system { FakeDisk, FakeLog }
import time
import ../app { App }
import ../booking { Group, Request }
import ../fixtures { band, friday, span_of }
import ../owner
import ../store
import ./helpers {
  Desk, amps_fetch, amps_put_away, book_at_another_desk, desk_after_second, desk_after_the_amps,
  left, prose, right, saturday_list,
}

with Fs, Disk, FileInfo, FileControl = FakeDisk.new(), Log = FakeLog.new()

type Upset = edit_building | crash_before_list | next_day | today | overnight
type Event = resize_room | edit_group | cancel_elsewhere | damage | next_day | overnight | restart

fn book_six_people(date: time.Date) {
  six = Request { group: Group { ..band, people: 6 }, span: span_of("11-13") }
  _ = store.book("desk", date, six, "Studio A", 0)
}

// Moving times and gear.

test "today takes a new moving time only if none of its moves has begun under either" {
  (clock, minutes, today, tomorrow) = each(
    ("09:30", 60, "10:00", "10:00"),
    ("09:59", 60, "10:00", "10:00"),
    ("10:00", 60, "10:30", "10:00"),
    ("10:15", 60, "10:30", "10:00"),
    ("10:29", 10, "10:50", "10:50"),
    ("10:30", 10, "10:30", "10:50"),
  )

  var desk = desk_after_the_amps(clock)
  desk.book_for_saturday("The Amps", "11:00", 120)
  owner.set_moving_time("Drum kit", minutes)
  screen = desk.wait(5s)  // It sees the edit in the next minute.
  expect desk.moves()[0].starts_with(today) and saturday_list().contains("{tomorrow}  Move")
  expect screen.contains("Drum kit keeps its old moving time") == (today != tomorrow)
  expect not desk.press(right).contains("keeps its old")

  var restarted = Desk.at("12:00")
  expect restarted.moves()[0].starts_with(today)
}

test "a new moving time doesn't shut a day that's under way, which goes on with its old one" {
  var morning = desk_after_second("Studio C", "09:00")
  before = morning.moves()
  owner.set_moving_time("Drum kit", 35)
  var desk = Desk.at("16:00")
  expect not desk.press("").contains("no longer fits") and desk.moves() == before

  _ = desk.ask("Night Owls", "19:00", 1)
  desk.accept("Studio A")
  expect desk.moves().has("18:30  Move Drum kit #1 from the store to Studio A by 19:00")
  desk.book_for_saturday("Night Owls", "19:00", 60)
  expect saturday_list().contains("18:25  Move Drum kit #1 from the store to Studio A by 19:00")
}

test "an edit just before Enter counts for that booking" {
  var desk = Desk.at("10:15")
  _ = desk.ask("The Amps", "11:00", 1)
  owner.set_moving_time("Drum kit", 60)
  expect desk.press("\r").contains("Not confirmed. Drum kit takes 60 min")
}

test "looking at a past day doesn't rewrite its list with a new moving time" {
  var desk = desk_after_the_amps("16:00")
  _ = desk.wait(24h)
  _ = desk.press("t")
  owner.set_moving_time("Drum kit", 60)
  _ = desk.press(left)
  expect desk.moves() == [amps_fetch, amps_put_away]
}

test "a kind that the owner takes out leaves the form, and comes back in its old time" {
  var desk = desk_after_the_amps("10:40")
  owner.rename("Drum kit", "Timpani")
  _ = desk.cancel("The Amps")
  expect desk.moves() == [amps_fetch, "11:00  Move Drum kit #1 from Studio A to the store"]
  expect not desk.press("n").contains("Drum kit")
}

// Keeping the setup lists up to date.

test "an edit to a moving time reaches the list of a day that isn't on the screen" {
  book_at_another_desk(band, "Studio A", "18-19", [("Drum kit", 1)])
  var desk = Desk.new()
  _ = desk.press(right)
  owner.set_moving_time("Drum kit", 60)
  _ = desk.wait(5s)
  expect io.read_text("desk/setup/2027-01-08.txt").contains("17:00  Move Drum kit #1")
}

test "a damaged day is reported, and doesn't hold up the lists after it or change a past one" {
  _ = store.prepare("desk")
  kit = Request { group: band, span: span_of("18-19"), gear: Map.of_pairs([("Drum kit", 1)]) }
  for day in [7, 10] {
    _ = store.book("desk", time.Date { ..friday, day }, kit, "Studio A", 0)
  }

  io.save("desk/bookings/2027-01-09.json", "[")
  owner.set_moving_time("Drum kit", 60)
  var desk = Desk.new()
  expect desk.wait(5s).contains("The setup list for 2027-01-09 may be out of date")
  expect io.read_text("desk/setup/2027-01-07.txt").contains("17:30  Move")
  expect io.read_text("desk/setup/2027-01-10.txt").contains("17:00  Move")
}

test "whatever happens, every list from today on is right, or the desk is warned" (
  steps: [(Upset, u8, Bool); 6],
) {
  _ = store.prepare("desk")
  dates = friday.through(time.Date { ..friday, day: 11 })
  kit = Request { group: band, span: span_of("18-19"), gear: Map.of_pairs([("Drum kit", 1)]) }
  for date in dates { _ = store.book("desk", date, kit, "Studio A", 0) }

  var desk = Desk.new()
  for (upset, number, is_disk_full) in steps {
    Fs.free_bytes = if is_disk_full { 0 } else { 1_000_000 }
    match upset {
      :edit_building => owner.set_moving_time("Drum kit", number)
      :crash_before_list => {
        Fs.write_file("desk/setup/{dates[number % dates.size]}.txt", "Nothing is booked.")
        desk = Desk { ..desk, app: App.open("desk", desk.now) }
      }
      :next_day => _ = desk.press(right)
      :today => _ = desk.press("t")
      :overnight => _ = desk.wait(24h)
    }

    is_warned = desk.wait(5s).contains("may be out of date")
    expect is_disk_full or not is_warned
    for date in dates.filter(listed => listed >= desk.now.date) {
      saved = io.read_text("desk/setup/{date}.txt")
      expect is_warned or saved == store.read_day("desk", date).setup_sheet()
    }
  }
}

// Bookings that no longer fit.

test "a booking that an edit to the building has broken is named" {
  book_at_another_desk(band, "Studio A", "13-15")
  owner.rename("Studio A", "Studio Z")
  var desk = Desk.new()
  expect desk.press("").contains("The Amps (Studio A, 13:00-15:00) no longer fits.")
}

test "the desk hears of the later days that an edit has broken, until they're mended" {
  var desk = Desk.at("09:00")
  for day in [15, 22] { book_six_people(time.Date { ..friday, day }) }
  owner.set_room_size("Studio A", 5)
  both = "2 days have a booking that no longer fits, first on Fri 2027-01-15."
  expect desk.wait(5s).contains(both)

  booked = desk.press("nAl\r\r")
  expect booked.contains("Booked Al") and booked.contains(both)

  _ = desk.press(right.repeat(7))
  expect desk.cancel("The Amps")
    .contains("1 day has a booking that no longer fits, on Fri 2027-01-22.")

  owner.set_room_size("Studio A", 6)
  expect not desk.wait(5s).contains("no longer fits")
}

test "whatever happens, the screen counts the broken days to come, and gives the first" (
  steps: [(Event, u8, Bool); 8],
) {
  var desk = Desk.new((100, 24))
  dates = friday.through(time.Date { ..friday, day: 12 })
  for date in dates { book_six_people(date) }
  owner.set_room_size("Studio A", 5)

  for (event, number, is_disk_full) in steps {
    date = dates[number % dates.size]
    file: Path = "desk/bookings/{date}.json"
    Fs.free_bytes = 1_000_000
    match event {
      :resize_room => owner.set_room_size("Studio A", 5 + number % 2)
      :edit_group => io.save(file, io.read_text(file).replace(`"people": 6`, `"people": 20`))
      :cancel_elsewhere => {
        booked = store.read_day("desk", date).bookings.first() catch _ { none }
        if booked is some(canceled) { _ = store.cancel("desk", date, canceled, 0) }
      }
      :damage => io.save(file, "[")
      :next_day => _ = desk.press(right)
      :overnight => _ = desk.wait(24h)
      :restart => if Fs.files.get("desk/bookings/{desk.now.date}.json")?.utf8_lossy() == "[" {
        expect App.open("desk", desk.now) fails store.Trouble.bad_file(_, _)
      } else {
        desk = Desk { ..desk, app: App.open("desk", desk.now) }
      }
    }

    if is_disk_full { Fs.free_bytes = 0 }
    warning = desk.wait(5s).lines().filter(line => line.contains("a booking that no")).join("")
    broken = dates.filter(
      listed => listed >= desk.now.date
        and ((store.read_day("desk", listed).checked is :broken(_)) catch _ { false })
    )

    expect warning.is_empty() == broken.is_empty()
    if broken.first() is some(first) {
      expect warning.starts_with("{broken.size} day") and warning.contains("{first}")
    }
  }
}

// Days that can't be read.

test "a day that can't be read isn't shown as free" {
  var desk = Desk.new()
  io.save("desk/bookings/2027-01-09.json", "[")
  screen = desk.press(right)
  expect screen.contains("bookings/2027-01-09.json has a mistake")
  expect not screen.contains("Nothing is booked")
}

test "a day whose begun moves don't lead on is named with the move, and no key changes it" {
  var desk = desk_after_the_amps("11:40")
  _ = desk.ask("Second", "15:00", 1)
  desk.accept("Studio C")
  file: Path = "desk/bookings/2027-01-08.json"
  io.save(file, io.read_text(file).replace(`"from": "store"`, `"from": {"room": "Studio C"}`))
  before = copy Fs.files
  screen = prose(desk.wait(5s))
  expect screen.contains(
    "2027-01-08.json has a mistake: the 10:30 move takes Drum kit #1 from Studio C"
  )
  _ = desk.press("nexy")
  expect Fs.files == before
}

test "a day whose bookings file is missing takes no bookings, and its list is left alone" {
  var desk = desk_after_the_amps("09:00")
  desk.book_for_saturday("The Amps", "11:00", 120)
  before = saturday_list()
  io.rename("desk/bookings/2027-01-09.json", "elsewhere.json")
  expect desk.wait(5s).contains("bookings/2027-01-09.json is missing")
  expect desk.press(right).contains("bookings/2027-01-09.json is missing")
  expect not desk.press("nAl\r\r").contains("Booked") and not desk.wait(5s).contains("Nothing is")
  expect saturday_list() == before and not io.exists("desk/bookings/2027-01-09.json")

  is_restored = each(true, false)
  if is_restored {
    io.rename("elsewhere.json", "desk/bookings/2027-01-09.json")
  } else {
    io.remove("desk/setup/2027-01-09.txt")
  }

  screen = desk.wait(5s)
  expect screen.contains("The Amps") == is_restored and not screen.contains("missing")
  expect desk.press("nAl\r\r").contains("Booked Al")
}
