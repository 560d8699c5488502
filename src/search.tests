import random
import ./booking { Group }
import ./building { Building, Gear, Room }
import ./fixtures { Caller, band, booked, drummer, keyboard, quartet, schedule_of, span_of, trio }
import ./times { Span }

const the_day_before = -600

fn asking(group: Group, span: Str, gear: [(Name, Size)] = []) -> Request {
  Request { group, span: span_of(span), gear: Map.of_pairs(gear) }
}

// The gear that the request gets, or else what the receptionist is told.
fn outcome(day: Schedule, request: Request, room: Name, now: Int = the_day_before) -> Text {
  planned = plan(day.at(now), request, room, now) catch obstacle { return "{obstacle}" }
  booking.labels(planned.gear)
}

fn find_at(day: Schedule, request: Request, now: Int) -> Findings {
  find_rooms(day.at(now), request, now)
}

fn offered(findings: Findings) -> List<Text> {
  findings.offers.map(offer => "{offer.room} {offer.span.start}")
}

test "the preferred time comes first in the smallest room, and other rooms at their nearest time" {
  day = schedule_of([booked(drummer, "Studio A", "13-15")])
  findings = find_at(day, asking(quartet, "13-14"), the_day_before)
  expect offered(findings) == [
    "Studio C 13:00", "Recital Room 13:00", "Studio B 12:00", "Studio A 12:00", "Live Room 12:00",
  ]
  expect findings.refused.map(entry => entry.room)
    == ["Drum Booth", "Studio B", "Studio A", "Live Room"]
}

test "a time that has passed isn't offered" {
  day = schedule_of([])
  expect outcome(day, asking(band, "13-14"), "Studio A", 13 * 60 + 15) == ""
  expect outcome(day, asking(band, "13-14"), "Studio A", 13 * 60 + 16)
    == "It's too late to book Studio A from 13:00."
  expect offered(find_at(day, asking(band, "13-14"), 13 * 60 + 16))[0] == "Studio B 13:30"
  expect find_at(day, asking(band, "13-14"), 22 * 60 + 1).offers.is_empty()
}

test "between the steps, the nearest minute is offered, and the later of two" {
  day = schedule_of([
    booked(trio, "Recital Room", "9-13:20"),
    booked(trio, "Recital Room", "13:32-14:40"),
    booked(trio, "Recital Room", "14:52-23"),
  ])

  (span, now, start) = each(
    ("14:00-14:10", 0, "13:22"),
    ("14:01-14:11", 0, "14:40"),
    ("14:00-14:10", 13 * 60 + 22, "13:22"),
    ("14:00-14:10", 13 * 60 + 23, "14:40"),
  )

  expect offered(find_at(day, asking(Group { ..trio, people: 15 }, span), now))
    == ["Recital Room {start}"]
}

test "the one minute that works is found, whether noise or gear rules out the rest" {
  (group, kept_busy, gear, start) = each<(Group, [Piece], List<(Name, Size)>, Str)>(
    (quartet, [], [], "14:07"),
    (Group { ..band, loudness: 120 }, [], [], "14:07"),
    (band, [keyboard], [("Keyboard", 1)], "14:22"),
  )

  until = if gear.is_empty() { "15:07" } else { "15:37" }
  day = schedule_of([
    booked(drummer, "Studio A", "9-14:07", kept_busy),
    booked(drummer, "Studio A", "{until}-23", kept_busy),
  ])

  request = asking(group, each("10-11", "20-21"), gear)
  expect offered(find_at(day, request, 0)).has("Studio B {start}")
}

test "gear that can only just arrive before closing is offered" {
  request = asking(trio, "21:45-22:45", [("Guitar amp", 1)])
  expect offered(find_at(schedule_of([]), request, 21 * 60 + 50))[0] == "Studio B 22:00"
  later = asking(trio, "21:50-22:50", [("Guitar amp", 1)])
  expect offered(find_at(schedule_of([]), later, 21 * 60 + 48))[0] == "Studio B 21:58"
  expect find_at(schedule_of([]), later, 21 * 60 + 51).offers.is_empty()
}

test "a shortage names the gear and who has it" {
  day = schedule_of([booked(band, "Studio A", "12-14", [keyboard])])
  expect outcome(day, asking(trio, "18-19", [("Keyboard", 2)]), "Studio C")
    == "Keyboard: 2 wanted, but the building has 1."
  expect outcome(day, asking(trio, "18-19", [("Harp", 1)]), "Studio C")
    == "Harp: 1 wanted, but the building has 0."
  expect outcome(day, asking(trio, "14-15", [("Keyboard", 1)]), "Studio C")
    == "Keyboard: 1 wanted, 0 free. "
      + "Keyboard #1 is with The Amps (Studio A, 12:00-14:00) and takes 15 min to move."
}

test "asking for none of a kind is no reason to refuse, even if the building has none" {
  expect outcome(schedule_of([]), asking(trio, "18-19", [("Harp", 0)]), "Studio C") == ""
}

test "gear that's in the room is used before any other" {
  day = schedule_of([booked(band, "Studio A", "12-14", [Piece { kind: "Guitar amp", number: 2 }])])
  expect outcome(day, asking(band, "14-15", [("Guitar amp", 1)]), "Studio A") == "Guitar amp #2"
  expect outcome(day, asking(band, "14-15", [("Guitar amp", 2)]), "Studio C")
    == "Guitar amp #1, Guitar amp #3"
}

fn stand(number: Int) -> Piece { Piece { kind: "Music stand", number } }

test "kept pieces come before any other if they can serve, and the lowest numbers first" {
  day = schedule_of([
    booked(trio, "Studio A", "12-14", [stand(2)]),
    booked(trio, "Live Room", "14-15", [stand(5)]),
  ])

  (wanted, numbers) =
    each<(Size, List<Int>)>((1, [6]), (2, [6, 8]), (3, [2, 6, 8]), (4, [1, 2, 6, 8]))
  request = asking(band, "14-15", [("Music stand", wanted)])
  kept = [stand(9), stand(8), stand(6), stand(5), keyboard]
  expect plan(day.at(0), request, "Studio A", 0, kept).gear == numbers.map(number => stand(number))
}

test "a piece isn't kept for a booking that's over if it would have had to leave at the end" {
  others = [
    booked(trio, "Studio A", "11-12", [stand(1)]),
    booked(trio, "Studio A", "12:10-13", [stand(1)]),
    booked(trio, "Studio A", "13-14", [stand(2)]),
  ]

  now = 12 * 60 + 6
  before = schedule_of(others + [booked(band, "Studio A", "12-12:10", [stand(2)])]).at(now)
  var day = Schedule.new(before.building, before.progress)
  for other in others { day.add(other) }
  request = asking(band, "12-12:05", [("Music stand", 1)])
  expect plan(day, request, "Studio A", now, [stand(2)]).gear == [stand(1)]
}

test "at short notice, gear has to have time to get there or be there already" {
  request = asking(trio, "14-15", [("Keyboard", 1)])
  expect outcome(schedule_of([]), request, "Studio A", 13 * 60 + 45) == "Keyboard #1"
  expect outcome(schedule_of([]), request, "Studio A", 13 * 60 + 46)
    == "Keyboard takes 15 min to move, so it can't get there in time."

  in_use = schedule_of([booked(band, "Studio A", "12-14", [keyboard])])
  expect outcome(in_use, request, "Studio A", 13 * 60 + 59) == "Keyboard #1"

  put_away = schedule_of([booked(band, "Studio A", "10-11", [keyboard])])
  expect outcome(put_away, request, "Studio A", 13 * 60 + 59).contains("can't get there in time")
}

test "a refusal says which piece is still on its way, and until when" {
  day = schedule_of([booked(band, "Studio A", "12-14", [keyboard])])
  request = asking(trio, "14:20-15", [("Keyboard", 1)])
  too_late = "Keyboard takes 15 min to move, so it can't get there in time."
  expect outcome(day, request, each("Studio A", "Studio C"), 14 * 60 + each(1, 14))
    == "{too_late} Keyboard #1 is on its way to the store until 14:15."
  expect outcome(day, request, "Studio A", 14 * 60 + 15) == too_late
}

// The model follows the spec's words a minute at a time, with real numbers for the sound.

fn model_is_in(booking: Booking, minute: Int, margin: Int = 0) -> Bool {
  Int(booking.span.start) - margin <= minute < Int(booking.span.end) + margin
}

// The power that reaches the listener, where 1 is its limit.
fn model_power(day: Schedule, playing: [Booking], listener: Booking) -> F64 {
  var power = 0.0
  for a, losses in day.building.wall_losses {
    for b, loss in losses {
      for source in playing {
        if (source.room == a and listener.room == b) or (source.room == b and listener.room == a) {
          power += F64(10)
            .pow(F64(source.group.loudness - loss - listener.group.noise_limit) / 10.0)
        }
      }
    }
  }

  power
}

fn model_allows(day: Schedule, request: Request, room: Name) -> Bool {
  wanted = Booking { group: request.group, room, span: request.span, gear: [] }
  if day.building.rooms.any((name, found) => name == room and found.holds < wanted.group.people) {
    return false
  }

  var busy = Set<Piece>()
  for minute in Int(wanted.span.start)..Int(wanted.span.end) {
    if not Int(day.building.hours.start) <= minute < Int(day.building.hours.end) { return false }
    others = day.bookings.filter(other => model_is_in(other, minute))
    if others.any(other => other.room == room) { return false }
    playing = others + [copy wanted]
    if playing.any(listener => model_power(day, playing, listener) > 1.0) { return false }
    for other in day.bookings {
      for piece in other.gear {
        moving = if other.room == room { 0 } else { day.building.gear[piece.kind].move_minutes }
        if model_is_in(other, minute, moving) { busy.add(piece) }
      }
    }
  }

  request.gear.all(
    (kind, count) => count + busy.count(piece => piece.kind == kind)
      <= (day.building.gear.get(kind)?.count else 0)
  )
}

fn model_start(day: Schedule, request: Request, room: Name, now: Int) -> Int? {
  model_nearest(day, request, room, now, 15) else model_nearest(day, request, room, now, 1)
}

// Goes through every minute of the day, and keeps the nearest start in these steps that works.
fn model_nearest(day: Schedule, request: Request, room: Name, now: Int, step: Int) -> Int? {
  (preferred, length) = (Int(request.span.start), Int(request.span.end) - Int(request.span.start))
  var best: Int? = none
  for start in 0..=24 * 60 - length {
    if (start - preferred) % step != 0 { continue }
    if start < if start == preferred { now - 15 } else { now } { continue }
    if best is some(earlier) and (earlier - preferred).abs() < (start - preferred).abs() {
      continue
    }

    span = Span { start: times.Time(start), end: times.Time(start + length) }
    if model_allows(day, Request { ..request, span }, room) { best = start }
  }

  best
}

// Compares the search with the model, and books one of the offers.
fn check_search(edit day: Schedule, request: Request, now: Int, choice: Int) {
  preferred = Int(request.span.start)
  var offers = List<(Int, Int, Int, Text)>(), refused = List<(Int, Int, Name)>()
  for position, entry in day.building.rooms.entry_list() {
    (room, holds) = (entry.key, entry.value.holds)
    found = model_start(day, request, room, now)
    if found != preferred { refused.push((holds, position, room)) }
    if found is some(start) {
      offers.push(((start - preferred).abs(), holds, position, "{room} {times.Time(start)}"))
    }
  }

  findings = find_at(day, request, now)
  expect offered(findings) == offers.sorted().map(offer => offer.3)
  expect findings.refused.map(entry => entry.room) == refused.sorted().map(entry => entry.2)
  for offer in findings.offers {
    expect offer.span.length() == request.span.length()
    expect offer.gear.all(piece => request.gear.has(piece.kind))
    for kind, count in request.gear {
      expect offer.gear.count(piece => piece.kind == kind) == count
    }
  }

  if not findings.offers.is_empty() { day.add(findings.offers[choice % findings.offers.size]) }
}

test "the rooms offered and refused are those of a plain model" (callers: [Caller; 10]) {
  var day = schedule_of([])
  for number, caller in callers {
    check_search(edit day, caller.request("Group {number}"), the_day_before, caller.choice)
  }
}

// It's open for a few hours, so that it fills up, and sometimes from or until midnight.
fn draw_building(edit rng: random.Rng) -> Building {
  length = 60 + rng.below(180)
  opening = [0, 24 * 60 - length, rng.below(20 * 60)][rng.below(3)]
  hours = Span.between(opening, opening + length) else panic("that's within the day")
  var drawn = Building { hours, rooms: Map(), wall_losses: Map(), gear: Map() }
  for number in 0..1 + rng.below(5) {
    drawn.rooms["Room {number}"] = Room { holds: 2 + rng.below(3) }
    for other in 0..number {
      if rng.below(4) == 0 { continue }
      (from, to) = if rng.below(2) == 0 { (number, other) } else { (other, number) }
      drawn.wall_losses.get_or_insert("Room {from}", Map())["Room {to}"] = 45 + rng.below(10)
    }
  }

  for number in 0..1 + rng.below(3) {
    drawn.gear["Gear {number}"] = Gear { count: rng.below(7), move_minutes: rng.below(31) }
  }

  drawn
}

// It may be outside the hours, or for gear that the building doesn't have.
fn draw_request(edit rng: random.Rng, hours: Span, name: Name) -> Request {
  length = 1 + rng.below(45)
  start = (Int(hours.start) - 30 + rng.below(hours.length() + 45)).clamp(0, 24 * 60 - length)
  var gear = Map<Name, Size>()
  for number in 0..3 {
    if rng.below(2 + 3 * number) == 0 { gear["Gear {number}"] = rng.below(4) }
  }

  Request {
    group: Group {
      name,
      people: 1 + rng.below(3),
      loudness: 90 + rng.below(10),
      noise_limit: 43 + rng.below(10),
    },
    span: Span.between(start, start + length) else panic("that's within the day"),
    gear,
  }
}

test "in drawn buildings, the offers, their times and their order are the model's" (seed: u64) {
  var rng = random.new(seed)
  var day = Schedule.new(draw_building(edit rng))
  hours = day.building.hours
  for number in 0..12 {
    var request = draw_request(edit rng, hours, "Group {number}"), now = the_day_before

    // The model knows nothing of gear at short notice, which staff.tests follows.
    if rng.below(4) == 0 {
      request.gear.clear()
      now = Int(request.span.start) - 30 + rng.below(60)
    }

    check_search(edit day, request, now, rng.below(60))
  }
}
