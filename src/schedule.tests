import ./fixtures { band, booked, keyboard, schedule_of, trio }

// What the receptionist is told about the last of these bookings.
fn answer(bookings: [Booking]) -> Text {
  var day = schedule_of(bookings[..bookings.size - 1])
  day.add(bookings[bookings.size - 1]) catch reason { return "{reason}" }
  "booked"
}

test "a room has to exist, hold the group and be open" {
  expect answer([booked(band, "Attic", "10-11")]) == "The building has no room called Attic."
  expect answer([booked(trio, "Drum Booth", "10-11")]) == "Drum Booth only holds 2."
  expect answer([booked(band, "Studio A", each("8:59-10", "22-23:01"))])
    == "Studio A is only open 09:00-23:00."
  expect answer([booked(band, "Studio A", "9-23")]) == "booked"
}

test "a room is free from the minute that its booking ends" {
  first = booked(band, "Studio A", "12-14")
  expect answer([
    first,
    booked(trio, "Studio A", each("11-12:01", "13:59-15", "12:30-13", "11-15")),
  ]) == "Studio A is booked by The Amps, 12:00-14:00."
  expect answer([first, booked(trio, "Studio A", each("11-12", "14-15"))]) == "booked"
}

test "gear needs time to move, both from a booking and to one" {
  first = booked(band, "Studio A", "12-14", [keyboard])
  expect answer([
    first,
    booked(trio, "Studio C", each("11-11:46", "12-14", "14:14-15"), [keyboard]),
  ]) == "Keyboard #1 is with The Amps (Studio A, 12:00-14:00) and takes 15 min to move."
  expect answer([first, booked(trio, "Studio C", each("11-11:45", "14:15-15"), [keyboard])])
    == "booked"
}

test "gear that stays in its room needs no time to move" {
  first = booked(band, "Studio A", "12-14", [keyboard])
  expect answer([first, booked(trio, "Studio A", "14-15", [keyboard])]) == "booked"
}

test "a piece has to exist, and can't count twice" {
  missing = Piece { kind: each("Keyboard", "Harp"), number: each(0, 2) }
  expect answer([booked(band, "Studio A", "12-14", [missing])])
    == "The building has no {missing.kind} #{missing.number}."
  expect answer([booked(band, "Studio A", "12-14", [keyboard, keyboard])])
    == "Keyboard #1 is listed twice."
}
