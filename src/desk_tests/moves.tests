// The moves on the setup list as bookings are made during the day (rules 7 and 8).
import system { FakeDisk, FakeLog }
import ../fixtures { span_of }
import ./helpers {
  Desk, amps_fetch, amps_put_away, book_at_another_desk, desk_after_the_amps, escape,
}

with Fs, Disk, FileInfo, FileControl = FakeDisk.new(), Log = FakeLog.new()

fn book_night_owls(clock: Str, room: Str, start: Str) -> Desk {
  var desk = desk_after_the_amps(clock)
  _ = desk.ask("Night Owls", start, 1)
  desk.accept(room)
  desk
}

test "gear that has been put away is fetched again" {
  room = each("Studio A", "Studio C")
  var desk = book_night_owls(each("13:01", "13:30"), room, "14:00")
  expect desk.moves() == [
    amps_fetch,
    amps_put_away,
    "13:30  Move Drum kit #1 from the store to {room} by 14:00",
    "15:00  Move Drum kit #1 from {room} to the store",
  ]
}

test "if a piece is still on its way to the store, another is lent" {
  var desk = book_night_owls("13:15", "Studio C", "13:45")
  expect desk.moves() == [
    amps_fetch,
    amps_put_away,
    "13:15  Move Drum kit #2 from the store to Studio C by 13:45",
    "14:45  Move Drum kit #2 from Studio C to the store",
  ]
}

test "if too few pieces can arrive, the gear is named and the nearest time is offered" {
  var desk = desk_after_the_amps("13:15")
  screen = desk.ask("Night Owls", "13:45", 2)
  expect screen.contains("Refused for 13:45-14:45") and screen.contains("Drum kit takes 30 min")
  :offers(offered) = desk.app.screen else panic("there are no offers")
  for room in ["Studio A", "Studio B", "Studio C", "Live Room", "Recital Room"] {
    expect offered.findings.refused.any(
      entry => entry.room == room and "{entry.obstacle}".contains("Drum kit")
    )
    expect offered.findings.offers.any(
      offer => offer.room == room and offer.span == span_of("14-15")
    )
  }

  desk.accept("Studio C")
  expect desk.moves() == [
    amps_fetch,
    amps_put_away,
    "13:30  Move Drum kit #1, Drum kit #2 from the store to Studio C by 14:00",
    "15:00  Move Drum kit #1, Drum kit #2 from Studio C to the store",
  ]
}

test "a move can still be dropped in its own minute" {
  var desk = book_night_owls("13:00", "Studio A", "13:30")
  expect desk.moves() == [amps_fetch, "14:30  Move Drum kit #1 from Studio A to the store"]
}

test "a move can still be sent elsewhere in its own minute" {
  var desk = book_night_owls("13:00", "Studio C", "13:30")
  expect desk.moves() == [
    amps_fetch,
    "13:00  Move Drum kit #1 from Studio A to Studio C by 13:30",
    "14:30  Move Drum kit #1 from Studio C to the store",
  ]
}

test "a piece on its way to a room can be lent there once it arrives, and its line stays" {
  _ = desk_after_the_amps("09:00")
  book_at_another_desk(fixtures.trio, "Studio C", "14-15", [("Drum kit", 2)])
  var desk = Desk.at("13:10")
  before = desk.moves()
  expect before.has("13:00  Move Drum kit #1 from Studio A to Studio C by 14:00")

  too_soon = desk.ask("Early Birds", "13:29", 1, minutes: 15)
  expect too_soon.contains("Refused for 13:29") and not too_soon.contains("as asked")
  _ = desk.press(escape + escape)
  _ = desk.ask("Early Birds", "13:30", 1, minutes: 15)
  desk.accept("Studio C")
  expect desk.moves() == before
}

test "begun moves outlast a restart, another booking and its cancellation, at every desk" {
  _ = book_night_owls("13:30", "Studio A", "14:00")
  expected: List<Text> = [
    amps_fetch,
    amps_put_away,
    "13:30  Move Drum kit #1 from the store to Studio A by 14:00",
    "15:00  Move Drum kit #1 from Studio A to the store",
  ]

  var desk = Desk.at("13:40"), second = Desk.at("13:40")
  expect desk.moves() == expected and second.moves() == expected

  drum_kits = each(0, 1)
  _ = desk.ask("Blue Trio", "18:00", drum_kits)
  desk.accept("Live Room")
  expect second.wait(5s).contains("Blue Trio")
  expect desk.moves()[..4] == expected and second.moves().size == 4 + 2 * drum_kits

  expect desk.press("xy").contains("Canceled Blue Trio")
  expect not second.wait(5s).contains("Blue Trio")
  expect desk.moves() == expected and second.moves() == expected
}
