import ./fixtures { band, booked, drummer, keyboard, quartet, schedule_of, trio }

// What the receptionist is told about the last of these bookings.
fn answer(bookings: [Booking]) -> Text {
  var day = schedule_of(bookings[..bookings.size - 1])
  day.add(bookings[bookings.size - 1]) catch reason { return "{reason}" }
  "booked"
}

test "a room has to exist, hold the group and be open" {
  expect answer([booked(band, "Attic", "10-11")]) == "The building has no room called Attic."
  expect answer([booked(trio, "Drum Booth", "10-11")]) == "Drum Booth only holds 2."
  expect answer([booked(band, "Studio A", each("8:59-10", "22-23:01"))])
    == "Studio A is only open 09:00-23:00."
  expect answer([booked(band, "Studio A", "9-23")]) == "booked"
}

test "a room is free from the minute that its booking ends" {
  first = booked(band, "Studio A", "12-14")
  expect answer([
    first,
    booked(trio, "Studio A", each("11-12:01", "13:59-15", "12:30-13", "11-15")),
  ]) == "Studio A is booked by The Amps, 12:00-14:00."
  expect answer([first, booked(trio, "Studio A", each("11-12", "14-15"))]) == "booked"
}

test "gear needs time to move, both from a booking and to one" {
  first = booked(band, "Studio A", "12-14", [keyboard])
  expect answer([
    first,
    booked(trio, "Studio C", each("11-11:46", "12-14", "14:14-15"), [keyboard]),
  ]) == "Keyboard #1 is with The Amps (Studio A, 12:00-14:00) and takes 15 min to move."
  expect answer([first, booked(trio, "Studio C", each("11-11:45", "14:15-15"), [keyboard])])
    == "booked"
}

test "gear that stays in its room needs no time to move" {
  first = booked(band, "Studio A", "12-14", [keyboard])
  expect answer([first, booked(trio, "Studio A", "14-15", [keyboard])]) == "booked"
}

test "a piece has to finish its begun move, and then come from where that ends" {
  (to, last_start) = each((booking.Place.store, 11 * 60 + 30), (:room("Studio A"), 11 * 60 + 45))
  start = each(last_start, last_start + 1, 14 * 60 - 1)
  trip = booking.Trip { from: :room("Studio C"), to, start, due: start }
  progress = Progress { minute: start + 1, begun: Map.of_pairs([(keyboard, [trip])]) }
  day = Schedule.new(fixtures.sample_building(), progress)
  reason = day.refusal(booked(band, "Studio A", "12-14", [keyboard]))
  expect (reason.map(found => "{found}") else "booked").ends_with(
    if start == last_start { "booked" } else { "would be late." }
  )
}

test "a piece has to exist, and can't count twice" {
  missing = Piece { kind: each("Keyboard", "Harp"), number: each(0, 2) }
  expect answer([booked(band, "Studio A", "12-14", [missing])])
    == "The building has no {missing.kind} #{missing.number}."
  expect answer([booked(band, "Studio A", "12-14", [keyboard, keyboard])])
    == "Keyboard #1 is listed twice."
}

test "a drummer and a quartet can't be side by side, whoever books first" {
  drums = booked(drummer, "Studio A", "13-15")
  strings = booked(quartet, "Studio B", "12-14")
  expect answer([strings, drums])
    == "It would disturb Elm Quartet (Studio B, 12:00-14:00): "
      + "55 dB at 13:00 against a limit of 35, from Dana in Studio A (55 dB)."
  expect answer([drums, strings])
    == "Studio B is too noisy: "
      + "55 dB at 13:00 against a limit of 35, from Dana in Studio A (55 dB)."
}

test "they can take turns, or be far enough apart to be exactly at the limit" {
  drums = booked(drummer, "Studio A", "13-15")
  expect answer([drums, booked(quartet, "Studio B", each("12-13", "15-16"))]) == "booked"
  expect answer([drums, booked(quartet, "Studio C", "13-15")]) == "booked"
}

test "neighbors add up only while they play together" {
  strings = booked(quartet, "Studio B", "12-16")
  left = booked(trio, "Studio A", "12-14")
  expect answer([strings, left, booked(trio, "Studio C", "14-16")]) == "booked"
  expect answer([strings, left, booked(trio, "Studio C", "13:59-16")])
    == "It would disturb Elm Quartet (Studio B, 12:00-16:00): 37 dB at 13:59 against a limit of 35, "
      + "from Blue Trio in Studio A (33 dB) and Blue Trio in Studio C (33 dB)."
}
