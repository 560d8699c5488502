// Canceling a booking, and where its gear goes (rules 7 and 8).
import system { FakeDisk, FakeLog }
import ../fixtures { band, drummer, friday }
import ../store
import ./helpers {
  Desk, amps_as_booked, amps_fetch, amps_put_away, book_at_another_desk, desk_after_second,
  desk_after_the_amps, escape, labels_on, prose,
}

with Fs, Disk, FileInfo, FileControl = FakeDisk.new(), Log = FakeLog.new()

const second_put_away = "14:30  Move Drum kit #1 from Studio C to the store"

test "canceling asks first, and cancels what it asked about even if the list has changed" {
  book_at_another_desk(band, "Studio A", "13-15")
  var desk = Desk.new()
  expect desk.press("x" + escape).contains("The Amps (4)")
  expect desk.press("x").contains("Cancel this booking?")
  book_at_another_desk(drummer, "Studio A", "12-13")
  _ = desk.wait(5s)
  expect desk.press("y").contains("Canceled The Amps")
  expect store.read_day("desk", friday).bookings.map(booked => booked.group) == [drummer]
}

test "n answers the question by keeping the booking, and doesn't open the form" {
  var desk = desk_after_the_amps("09:00", (80, 24))
  expect desk.press("x").contains("Cancel this booking?")
  screen = desk.press("n")
  expect not screen.contains("Cancel this booking?") and not screen.contains("New booking")
  expect desk.app.screen is :bookings and labels_on(friday) == [amps_as_booked]
}

test "a canceled group's gear goes back before it's fetched again, at every desk" {
  var desk = desk_after_second("Studio C", "11:20"), other = Desk.at("11:20")
  _ = desk.cancel("The Amps")
  expected: List<Text> = [
    amps_fetch,
    "11:20  Move Drum kit #1 from Studio A to the store",
    "13:00  Move Drum kit #1 from the store to Studio C by 13:30",
    second_put_away,
  ]

  _ = other.wait(5s)
  var restarted = Desk.at("15:00")
  expect desk.moves() == expected and other.moves() == expected and restarted.moves() == expected
  expect not desk.press("s").contains("The Amps")
}

test "a canceled group's gear goes straight on if it's needed soon" {
  var desk = desk_after_second("Studio C", "12:30")
  _ = desk.cancel("The Amps")
  expect desk.moves()
    == [amps_fetch, "12:30  Move Drum kit #1 from Studio A to Studio C by 13:30", second_put_away]
}

test "canceling the only booking leaves the moves that have begun, and brings the gear back" {
  (clock, expected) = each<(Str, List<Text>)>(
    ("10:30", []),
    ("10:40", [amps_fetch, "11:00  Move Drum kit #1 from Studio A to the store"]),
    ("14:00", [amps_fetch, amps_put_away]),
  )

  var desk = desk_after_the_amps(clock)
  _ = desk.cancel("The Amps")
  expect desk.moves() == expected
}

test "gear that was waiting for a canceled group leaves when they're canceled" {
  var desk = desk_after_second("Studio A", "13:10")
  _ = desk.cancel("Second")
  expect desk.moves() == [amps_fetch, "13:10  Move Drum kit #1 from Studio A to the store"]
}

test "later offers, bookings and cancellations go by where a canceled group's gear is" {
  var desk = desk_after_the_amps("10:40")
  _ = desk.cancel("The Amps")
  _ = desk.wait(10m)
  offers = prose(desk.ask("Night Owls", "11:00", 1))
  expect offers.contains("Studio A 11:00-12:00 as asked")
  expect offers.contains("Studio C 11:30-12:30") and offers.contains("Drum kit takes 30 min")

  desk.accept("Studio A")
  expect desk.moves() == [amps_fetch, "12:00  Move Drum kit #1 from Studio A to the store"]

  _ = desk.wait(20m)
  _ = desk.cancel("Night Owls")
  expect desk.moves() == [amps_fetch, "11:10  Move Drum kit #1 from Studio A to the store"]
}
