import ./booking { Place }
import ./building { Building }
import ./fixtures { Caller, band, drummer, keyboard, schedule_of, trio }
import ./search

test "gear is fetched, left in place, carried on or put away" {
  amps = [Piece { kind: "Guitar amp", number: 1 }, Piece { kind: "Guitar amp", number: 2 }]
  day = schedule_of([
    fixtures.booked(drummer, "Studio C", "20-21", [keyboard]),
    fixtures.booked(band, "Studio A", "12-13", [keyboard, amps[0], amps[1]]),
    fixtures.booked(trio, "Studio A", "13-14", [keyboard]),
    fixtures.booked(band, "Studio C", "14:15-15", [keyboard]),
  ])

  expect jobs(day).map(job => "{clock_text(job.minute)} {job.text}").join("\n") == """
    11:45 Move Keyboard #1 from the store to Studio A by 12:00
    11:50 Move Guitar amp #1, Guitar amp #2 from the store to Studio A by 12:00
    12:00 Have Studio A ready for The Amps (4 people, until 13:00) with Keyboard #1, Guitar amp #1, Guitar amp #2
    13:00 Move Guitar amp #1, Guitar amp #2 from Studio A to the store
    13:00 Have Studio A ready for Blue Trio (3 people, until 14:00) with Keyboard #1
    14:00 Move Keyboard #1 from Studio A to Studio C by 14:15
    14:15 Have Studio C ready for The Amps (4 people, until 15:00) with Keyboard #1
    15:00 Move Keyboard #1 from Studio C to the store
    19:45 Move Keyboard #1 from the store to Studio C by 20:00
    20:00 Have Studio C ready for Dana (1 person, until 21:00) with Keyboard #1
    21:00 Move Keyboard #1 from Studio C to the store
    """
}

test "a move that has to start before midnight says so" {
  var day = Schedule.new(Building { ..fixtures.sample_building(), hours: fixtures.span_of("0-23") })
  day.add(fixtures.booked(band, "Studio A", "00:10-01:00", [keyboard]))
  first = jobs(day)[0]
  expect "{clock_text(first.minute)} {first.text}"
    == "23:55 The night before: Move Keyboard #1 from the store to Studio A by 00:10"
}

// Follows one piece through the day, as the staff would carry it.
fn check_route(day: Schedule, piece: Piece, move_minutes: Int) {
  var trips =
    loads(day).filter_map((trip, pieces) => if pieces.has(piece) { some(trip) } else { none })
  trips.sort_by(trip => trip.start)

  var place = Place.store, arrived = 0
  for trip in trips {
    expect trip.from == place and trip.start >= arrived and trip.due - trip.start >= move_minutes
    (place, arrived) = (trip.to, trip.due)
  }

  expect place is :store
  for user in day.bookings.filter(booked => booked.gear.has(piece)) {
    delivery = trips.last_where(trip => trip.start < Int(user.span.end)) else panic("it never came")
    expect delivery.to == :room(user.room) and delivery.due <= Int(user.span.start)
  }
}

test "staff who follow the list have each piece in its room for all of each booking" (
  callers: [Caller; 10],
) {
  var day = schedule_of([])
  for caller in callers {
    offers = search.find_rooms(day.at(0), caller.request("A group"), 0).offers
    if not offers.is_empty() { day.add(offers[caller.choice % offers.size]) }
  }

  for kind, gear in day.building.gear {
    for number in 1..=gear.count { check_route(day, Piece { kind, number }, gear.move_minutes) }
  }
}
