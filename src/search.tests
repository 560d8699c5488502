import ./fixtures { Caller, band, booked, drummer, keyboard, quartet, schedule_of, span_of, trio }

const the_day_before = -600

fn asking(group: Group, span: Str, gear: [(Name, Size)] = []) -> Request {
  Request { group, span: span_of(span), gear: Map.of_pairs(gear) }
}

// The gear that the request gets, or else what the receptionist is told.
fn outcome(day: Schedule, request: Request, room: Name, now: Int = the_day_before) -> Text {
  planned = plan(day, request, room, now) catch obstacle { return "{obstacle}" }
  booking.labels(planned.gear)
}

fn offered(findings: Findings) -> List<Text> {
  findings.offers.map(offer => "{offer.room} {offer.span.start}")
}

test "the preferred time comes first in the smallest room, and other rooms at their nearest time" {
  day = schedule_of([booked(drummer, "Studio A", "13-15")])
  findings = find_rooms(day, asking(quartet, "13-14"), the_day_before)
  expect offered(findings) == [
    "Studio C 13:00", "Recital Room 13:00", "Studio B 12:00", "Studio A 12:00", "Live Room 12:00",
  ]
  expect findings.refused.map(entry => entry.room)
    == ["Drum Booth", "Studio B", "Studio A", "Live Room"]
}

test "a time that has passed isn't offered" {
  day = schedule_of([])
  expect outcome(day, asking(band, "13-14"), "Studio A", 13 * 60 + 15) == ""
  expect outcome(day, asking(band, "13-14"), "Studio A", 13 * 60 + 16)
    == "It's too late to book Studio A from 13:00."
  expect offered(find_rooms(day, asking(band, "13-14"), 13 * 60 + 16))[0] == "Studio B 13:30"
  expect find_rooms(day, asking(band, "13-14"), 22 * 60 + 1).offers.is_empty()
}

test "a shortage names the gear and who has it" {
  day = schedule_of([booked(band, "Studio A", "12-14", [keyboard])])
  expect outcome(day, asking(trio, "18-19", [("Keyboard", 2)]), "Studio C")
    == "Keyboard: 2 wanted, but the building has 1."
  expect outcome(day, asking(trio, "18-19", [("Harp", 1)]), "Studio C")
    == "Harp: 1 wanted, but the building has 0."
  expect outcome(day, asking(trio, "14-15", [("Keyboard", 1)]), "Studio C")
    == "Keyboard: 1 wanted, 0 free. "
      + "Keyboard #1 is with The Amps (Studio A, 12:00-14:00) and takes 15 min to move."
}

test "gear that's in the room is used before any other" {
  day = schedule_of([booked(band, "Studio A", "12-14", [Piece { kind: "Guitar amp", number: 2 }])])
  expect outcome(day, asking(band, "14-15", [("Guitar amp", 1)]), "Studio A") == "Guitar amp #2"
  expect outcome(day, asking(band, "14-15", [("Guitar amp", 2)]), "Studio C")
    == "Guitar amp #1, Guitar amp #3"
}

test "at short notice, gear has to have time to get there or be there already" {
  request = asking(trio, "14-15", [("Keyboard", 1)])
  expect outcome(schedule_of([]), request, "Studio A", 13 * 60 + 45) == "Keyboard #1"
  expect outcome(schedule_of([]), request, "Studio A", 13 * 60 + 46)
    == "Keyboard takes 15 min to move, so it can't get there in time."

  in_use = schedule_of([booked(band, "Studio A", "12-14", [keyboard])])
  expect outcome(in_use, request, "Studio A", 13 * 60 + 59) == "Keyboard #1"

  put_away = schedule_of([booked(band, "Studio A", "10-11", [keyboard])])
  expect outcome(put_away, request, "Studio A", 13 * 60 + 59).contains("can't get there in time")
}

test "a refusal says which piece is still on its way, and until when" {
  day = schedule_of([booked(band, "Studio A", "12-14", [keyboard])])
  request = asking(trio, "14:20-15", [("Keyboard", 1)])
  too_late = "Keyboard takes 15 min to move, so it can't get there in time."
  expect outcome(day, request, each("Studio A", "Studio C"), 14 * 60 + each(1, 14))
    == "{too_late} Keyboard #1 is on its way to the store until 14:15."
  expect outcome(day, request, "Studio A", 14 * 60 + 15) == too_late
}

// The model follows the spec's words a minute at a time, with real numbers for the sound.

fn model_is_in(booking: Booking, minute: Int, margin: Int = 0) -> Bool {
  Int(booking.span.start) - margin <= minute < Int(booking.span.end) + margin
}

// The power that reaches the listener, where 1 is its limit.
fn model_power(day: Schedule, playing: [Booking], listener: Booking) -> F64 {
  var power = 0.0
  for a, losses in day.building.wall_losses {
    for b, loss in losses {
      for source in playing {
        if (source.room == a and listener.room == b) or (source.room == b and listener.room == a) {
          power += F64(10)
            .pow(F64(source.group.loudness - loss - listener.group.noise_limit) / 10.0)
        }
      }
    }
  }

  power
}

fn model_allows(day: Schedule, request: Request, room: Name) -> Bool {
  wanted = Booking { group: request.group, room, span: request.span, gear: [] }
  if day.building.rooms.any((name, found) => name == room and found.holds < wanted.group.people) {
    return false
  }

  var busy = Set<Piece>()
  for minute in Int(wanted.span.start)..Int(wanted.span.end) {
    others = day.bookings.filter(other => model_is_in(other, minute))
    if others.any(other => other.room == room) { return false }
    playing = others + [copy wanted]
    if playing.any(listener => model_power(day, playing, listener) > 1.0) { return false }
    for other in day.bookings {
      for piece in other.gear {
        moving = if other.room == room { 0 } else if piece.kind == "Drum kit" { 30 } else { 10 }
        if model_is_in(other, minute, moving) { busy.add(piece) }
      }
    }
  }

  request.gear.all(
    (kind, count) => count + busy.count(piece => piece.kind == kind)
      <= if kind == "Drum kit" { 2 } else { 3 }
  )
}

test "the rooms offered and refused are those of a plain model" (callers: [Caller; 10]) {
  var day = schedule_of([])
  for number, caller in callers {
    request = caller.request("Group {number}")
    findings = find_rooms(day, request, the_day_before)
    for room, _ in day.building.rooms {
      is_allowed = model_allows(day, request, room)
      expect findings.offers.any(offer => offer.room == room and offer.span == request.span)
        == is_allowed
      expect findings.refused.any(entry => entry.room == room) == not is_allowed
    }

    for offer in findings.offers {
      expect offer.span.length() == request.span.length()
      for kind, count in request.gear {
        expect offer.gear.count(piece => piece.kind == kind) == count
      }
    }

    if not findings.offers.is_empty() {
      day.add(findings.offers[caller.choice % findings.offers.size])
    }
  }
}
