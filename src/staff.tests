// Bookings are made, changed, canceled and put back, and moving times are edited, while the day
// goes by. These tests know only what the staff know, which is the text of the saved setup list,
// and follow each piece of gear through it.
import io
import random
import system { FakeDisk }
import ./booking { Booking, Dated, Piece, Request }
import ./building { Name }
import ./change { Change }
import ./fixtures { band, friday }
import ./obstacle { Obstacle }
import ./store
import ./times { Span, Time }

with Fs, Disk, FileInfo, FileControl = FakeDisk.new()

pub data Kind { name: Name, count: Int, move_minutes: Int }

// A building, and how its day goes.
data Site {
  rooms: List<Name>,
  kinds: List<Kind>,
  hours: Text = "09:00-23:00",
  first_visit: Int = 12 * 60,
  // The most minutes that pass between two visitors, that a group books ahead, and that it stays.
  pause: Int,
  notice: Int,
  length: Int,
}

// Moves and bookings take a few minutes, so that they often meet at the very minute.
const small_site = Site {
  rooms: ["A", "B", "C"],
  kinds: [
    Kind { name: "Kit", count: 2, move_minutes: 4 },
    Kind { name: "Amp", count: 2, move_minutes: 1 },
    Kind { name: "Cable", count: 1, move_minutes: 0 },
  ],
  pause: 2,
  notice: 14,
  length: 3,
}

fn Site.draw(edit rng: random.Rng) -> Site {
  slowest = [2, 6, 30][rng.below(3)]
  rooms: List<Name> = List.filled_by(1 + rng.below(5), at => "Room {at}")
  kinds = List.filled_by(1 + rng.below(3), at => Kind {
    name: "Gear {at}",
    count: [0, 1, 1, 2, 3, 4, 5, 11][rng.below(8)],
    move_minutes: rng.below(slowest + 1),
  })

  Site { rooms, kinds, pause: 1 + slowest / 5, notice: 4 * slowest, length: 1 + rng.below(slowest) }
}

fn Site.building_json(self) -> Text {
  rooms = @rooms.map(room => "\"{room}\": \{\"holds\": 4}").join(", ")
  gear = @kinds
    .map(
      kind => "\"{kind.name}\": \{\"count\": {kind.count}, \"move_minutes\": {kind.move_minutes}}"
    )
    .join(", ")
  `{"hours": "` + @hours + `", "wall_losses": {}, "rooms": {` + rooms + `}, "gear": {` + gear + "}}"
}

fn Kind.pieces(self) -> List<Piece> {
  List.filled_by(@count, at => Piece { kind: @name, number: at + 1 })
}

// A line such as "13:00  Move Kit #1, Amp #2 from A to B by 13:04".
pub data Line { text: Text, minute: Int, pieces: Text, from: Text, to: Text }

fn Line.parse(text: Str) -> Line? {
  (when, some(rest)) = text.cut_text(" Move ") else return none
  (clock, night) = when.cut(' ')
  minute = Int(try Time.read(clock))
    - if night?.trim() == "The night before:" { 24 * 60 } else { 0 }
  (pieces, some(places)) = rest.cut_text(" from ") else return none
  (from, some(target)) = places.cut_text(" to ") else return none
  Line { text, minute, pieces, from, to: target.cut_text(" by ").0 }
}

fn Line.carries(self, piece: Piece) -> Bool { "{@pieces},".contains("{piece.label()},") }

pub fn listed_moves() -> List<Line> {
  sheet = io.read_text("desk/setup/2027-01-08.txt") catch io.Error { reason: :missing, .. } { "" }
  moves = sheet.lines().filter_map(text => Line.parse(text))
  expect moves.size == sheet.count("Move")
  moves
}

fn begun(moves: [Line], now: Int) -> List<Line> { moves.filter(line => line.minute < now) }

// Makes these moves of a piece, and returns where it ends up and when it gets there.
fn follow(moves: [Line], kind: Kind, piece: Piece) -> (Text, Int) {
  var place = "the store", arrival = Int.min_value()
  for line in moves.filter(each_line => each_line.carries(piece)) {
    expect line.from == place and line.minute >= arrival
    (place, arrival) = (line.to, line.minute + kind.move_minutes)
  }

  (place, arrival)
}

fn check_gear_is_on_time(kinds: [Kind], moves: [Line], bookings: [Booking]) {
  for kind in kinds {
    for piece in kind.pieces() {
      expect follow(moves, kind, piece).0 == "the store"
      for user in bookings.filter(booked => booked.gear.has(piece)) {
        (place, arrival) = follow(begun(moves, Int(user.span.end)), kind, piece)
        expect place == user.room and arrival <= Int(user.span.start)
      }
    }
  }
}

// No other group needs the piece, and staff who go on from the begun moves can have it there.
fn can_lend(
  moves: [Line],
  bookings: [Booking],
  kind: Kind,
  piece: Piece,
  wanted: Booking,
  now: Int,
) -> Bool {
  (start, end) = (Int(wanted.span.start), Int(wanted.span.end))
  for user in bookings.filter(booked => booked.gear.has(piece)) {
    moving = if user.room == wanted.room { 0 } else { kind.move_minutes }
    if Int(user.span.end) + moving > start and end + moving > Int(user.span.start) { return false }
  }

  (place, arrival) = follow(begun(moves, now), kind, piece)
  if place == wanted.room { return arrival <= start }
  start - kind.move_minutes >= now and start - kind.move_minutes >= arrival
}

// The piece would wait in the room for its next group. A booking that's already over needs that.
fn would_stay(bookings: [Booking], kind: Kind, piece: Piece, wanted: Booking) -> Bool {
  next = bookings.first_where(user => user.gear.has(piece) and user.span.start >= wanted.span.end)
    else return false
  next.room == wanted.room and Int(next.span.start) - Int(wanted.span.end) <= 2 * kind.move_minutes
}

fn check_booking(kinds: [Kind], request: Request, room: Name, now: Int) {
  (moves, bookings) = (listed_moves(), store.read_day("desk", friday).bookings)
  wanted = Booking { group: request.group, room, span: request.span, gear: [] }
  if bookings.any(other => other.room == room and other.span.overlaps(request.span)) { return }

  lacking = kinds.filter(kind => {
    can_come = kind.pieces().count(piece => can_lend(moves, bookings, kind, piece, wanted, now))
    request.gear.get(kind.name) is some(count) and can_come < count
  })

  added = store.book("desk", friday, request, room, now) catch Obstacle(obstacle) {
    if lacking.is_empty() and obstacle is :time_passed(_, _) {
      expect Int(request.span.end) < now
      expect kinds.any(
        kind => (request.gear.get(kind.name) else 0) > 0
          and kind.pieces().any(
            piece => can_lend(moves, bookings, kind, piece, wanted, now)
              and not would_stay(bookings, kind, piece, wanted)
          )
      )
    } else {
      expect lacking.any(kind => "{obstacle}".contains(kind.name))
    }

    return
  }

  expect begun(listed_moves(), now).map(line => line.text)
    == begun(moves, now).map(line => line.text)
  expect lacking.is_empty()
  expect added.rerouted.has(friday) == needs_new_list(kinds, moves, listed_moves(), now)
}

// Only the moves to and from the canceled booking change, and only if they haven't begun. None is
// still to come that serves nobody.
fn check_canceling(kinds: [Kind], canceled: Booking, now: Int) {
  before = listed_moves()
  _ = store.cancel("desk", friday, canceled, now)
  (after, bookings) = (listed_moves(), store.read_day("desk", friday).bookings)
  expect begun(after, now).map(line => line.text) == begun(before, now).map(line => line.text)

  for kind in kinds {
    for piece in kind.pieces() {
      expect other_moves(after, kind, piece, canceled) == other_moves(before, kind, piece, canceled)
      to_come = after.filter(line => line.carries(piece) and line.minute >= now)
      users = bookings.filter(booked => booked.gear.has(piece) and Int(booked.span.end) >= now)
      for line in to_come.filter(each_line => each_line.to != "the store") {
        expect users.first_where(user => Int(user.span.start) >= line.minute)?.room == line.to
      }

      (place, arrival) = follow(begun(after, now), kind, piece)
      if place != "the store" {
        check_going_on(to_come, kind, users, place, max(now, arrival))
      }
    }
  }
}

// A piece that's in a room goes on as if a booking ended there in the minute that it's free.
fn check_going_on(to_come: [Line], kind: Kind, users: [Booking], room: Str, free: Int) {
  first = to_come[0]
  if users.is_empty() or Int(users[0].span.start) - free > 2 * kind.move_minutes {
    expect first.minute == free and first.to == "the store"
  } else if users[0].room == room {
    expect first.minute >= Int(users[0].span.end)
  } else {
    expect first.minute == free and first.to == users[0].room
  }
}

// A piece's moves that can't have anything to do with the canceled booking.
fn other_moves(moves: [Line], kind: Kind, piece: Piece, canceled: Booking) -> List<Text> {
  round_trip = 2 * kind.move_minutes
  (first, last) = (Int(canceled.span.start) - round_trip, Int(canceled.span.end) + round_trip)
  moves
    .filter(
      line => line.carries(piece)
        and not (canceled.gear.has(piece) and first <= line.minute <= last)
    )
    .map(line => "{line.minute} {line.from} {line.to}")
}

// The pieces that the change has to keep, or none if it has to be refused.
fn pieces_to_keep(
  kinds: [Kind],
  others: [Booking],
  wanted: Change,
  room: Name,
  now: Int,
) -> List<Piece>? {
  (original, span) = (wanted.original.booking, wanted.request.span)
  if now > Int(original.span.end) { return none }
  if others.any(other => other.room == room and other.span.overlaps(span)) { return none }
  is_under_way = now > Int(original.span.start) + 15
  if is_under_way and (Int(span.end) < now or room != original.room) { return none }

  (moves, booked) = (listed_moves(), Booking { ..original, room, span })
  var kept = List<Piece>()
  for kind in kinds {
    count = wanted.request.gear.get(kind.name) else 0
    can_serve = kind.pieces().filter(piece => can_lend(moves, others, kind, piece, booked, now))
    own = can_serve.filter(piece => original.gear.has(piece))
    if (if is_under_way { own.size } else { can_serve.size }) < count { return none }
    kept.extend(own.first_items(count))
  }

  kept
}

fn check_change(kinds: [Kind], wanted: Change, room: Name, now: Int) {
  before = listed_moves()
  others = store.read_day("desk", friday).bookings.filter(other => other != wanted.original.booking)
  kept = pieces_to_keep(kinds, others, wanted, room, now)
  changed = store.change_booking("desk", wanted, room, fixtures.on_friday(now)) catch _ {
    expect kept is none and listed_moves() == before
    return
  }

  expect kept is some(pieces) and pieces.all(piece => changed.booking.gear.has(piece))
  expect store.read_day("desk", friday).bookings.filter(other => other != changed.booking) == others
  after = listed_moves()
  expect begun(after, now) == begun(before, now)

  expect changed.rerouted.has(friday) == needs_new_list(kinds, before, after, now)
}

// A piece that's out has new moves.
pub fn needs_new_list(kinds: [Kind], before: [Line], after: [Line], now: Int) -> Bool {
  kinds.any(kind => kind.pieces().any(piece => {
    (place, arrival) = follow(begun(before, now), kind, piece)
    (place != "the store" or arrival > now) and moves_of(after, piece) != moves_of(before, piece)
  }))
}

// Returns whether it's back, which it has to be unless it's over or can't have its room or a piece.
fn check_undo(kinds: [Kind], canceled: Booking, now: Int) -> Bool {
  (before, others) = (listed_moves(), store.read_day("desk", friday).bookings)
  var reasons = List<Text>()
  if now > Int(canceled.span.end) { reasons.push("is over") }
  if others.any(other => other.room == canceled.room and other.span.overlaps(canceled.span)) {
    reasons.push("{canceled.room} is booked")
  }

  for kind in kinds {
    for piece in kind.pieces().filter(owned => canceled.gear.has(owned)) {
      if not can_lend(before, others, kind, piece, canceled, now) { reasons.push(piece.label()) }
    }
  }

  restored = store.put_back("desk", friday, canceled, now) catch e {
    expect reasons.any(reason => "{e}".contains(reason))
    expect listed_moves() == before and store.read_day("desk", friday).bookings == others
    return false
  }

  (after, saved) = (listed_moves(), store.read_day("desk", friday).bookings)
  expect reasons.is_empty()
  expect saved == (others + [canceled]).sorted_by(booked => booked.span.start)
  expect begun(after, now) == begun(before, now)
  expect restored.rerouted.has(friday) == needs_new_list(kinds, before, after, now)
  check_gear_is_on_time(kinds, after, saved)
  true
}

fn moves_of(moves: [Line], piece: Piece) -> List<Text> {
  moves
    .filter(line => line.carries(piece))
    .map(line => "{line.minute} {line.text.cut_text(" from ").1 else ""}")
}

// Many are long, so that they're still under way when their first 15 minutes are up.
fn Site.draw_change(self, edit rng: random.Rng, booking: Booking, now: Int) -> Change {
  var request = @draw_request(edit rng, now)
  if now > Int(booking.span.start) + 15 or rng.below(2) == 0 {
    request.span = booking.span
    request.gear.clear()
    for piece in booking.gear { request.gear.get_or_insert(piece.kind, 0) += 1 }
  }

  // One that would be over already is left to search.tests, unless it's refused for that alone.
  start = Int(request.span.start)
  earliest = if now > start + 15 { now - 1 } else { max(now, start + 1) }
  end = min(earliest + rng.below([@length, 30][rng.below(2)]), 24 * 60)
  request.span = Span.between(start, end) else panic("that's within the day")
  Change { original: Dated { date: friday, booking }, date: friday, request }
}

// The owner changes one kind's time. `kinds` has the times that the day goes by.
fn Site.check_edit(edit self, edit kinds: List<Kind>, at: Int, minutes: Int, now: Int) {
  (before, bookings) = (listed_moves(), store.read_day("desk", friday).bookings)
  has_begun = kinds[at].pieces().any(
    piece => begun(before, now).any(line => line.carries(piece))
      or bookings.any(user => user.gear.has(piece) and Int(user.span.start) - minutes < now)
  )

  is_taken = minutes != @kinds[at].move_minutes and not has_begun
  @kinds[at].move_minutes = minutes
  @describe(now)
  store.repair_setup_list("desk", store.read_day("desk", friday))
  if not is_taken {
    expect listed_moves() == before
    return
  }

  kinds[at].move_minutes = minutes
  while store.read_day("desk", friday).checked is :broken(conflict) {
    _ = store.cancel("desk", friday, conflict.booking, now)
  }

  expect begun(listed_moves(), now) == begun(before, now)
}

fn Site.describe(self, now: Int) {
  io.save("desk/building.json", @building_json())
  store.record_edit("desk", fixtures.on_friday(now))
}

fn Site.draw_request(self, edit rng: random.Rng, now: Int) -> Request {
  walked_in = min(@notice / 4, 15)
  start = (now - walked_in + rng.below(walked_in + @notice + 1)).clamp(0, 24 * 60 - 1)
  var gear = Map<Name, Size>()
  for kind in @kinds {
    if rng.below(3) > 0 {
      gear[kind.name] = match rng.below(4) {
        0 => kind.count
        1 => 1 + rng.below(max(kind.count - 1, 1))
        else => 1
      }
    }
  }

  end = min(start + 1 + rng.below(@length), 24 * 60)
  span = Span.between(start, end) else panic("that's within the day")
  Request { group: band, span, gear }
}

fn Site.check_day(self, edit rng: random.Rng) {
  _ = store.prepare("desk")
  @describe(@first_visit)
  var now = @first_visit, edited = copy self, kinds = copy @kinds
  var last_canceled: Booking? = none
  for visit in 0..60 {
    now = min(now + rng.below(@pause + 1), 24 * 60)

    // Most edits come early, while the day may still take them.
    if rng.below(3 + visit / 2) == 0 {
      edited.check_edit(edit kinds, rng.below(kinds.size), rng.below(@notice / 4 + 1), now)
    }

    bookings = store.read_day("desk", friday).bookings
    unfinished = bookings.filter(booked => Int(booked.span.end) >= now)
    if rng.below(10) == 0 and rng.choice(bookings.last_items(4)) is some(canceled) {
      check_canceling(kinds, canceled, now)
      last_canceled = canceled
    } else if rng.below(8) == 0 and rng.choice(unfinished.first_items(2)) is some(imminent) {
      check_canceling(kinds, imminent, now)
      last_canceled = imminent
    } else {
      check_booking(kinds, @draw_request(edit rng, now), @rooms[rng.below(@rooms.size)], now)
    }

    saved = store.read_day("desk", friday).bookings
    check_gear_is_on_time(kinds, listed_moves(), saved)

    current = saved.filter(booked => Int(booked.span.end) >= now - 1)
    if rng.below(3) == 0 and rng.choice(current) is some(original) {
      room = if rng.below(3) == 0 { @rooms[rng.below(@rooms.size)] } else { original.room }
      check_change(kinds, @draw_change(edit rng, original, now), room, now)
      check_gear_is_on_time(kinds, listed_moves(), store.read_day("desk", friday).bookings)
    }

    if rng.below(4) == 0 and last_canceled is some(gone) and check_undo(kinds, gone, now) {
      last_canceled = none
    }
  }
}

test "whenever a booking is made, begun moves stay, and it gets gear exactly if that can come" (
  seed: u64,
) {
  var rng = random.new(seed)
  small_site.check_day(edit rng)
}

test "the same holds in drawn buildings, with other rooms, counts and moving times" (seed: u64) {
  var rng = random.new(seed)
  site = Site.draw(edit rng)
  site.check_day(edit rng)
}

test "the same holds in buildings that open or close at midnight" (seed: u64, opens_then: Bool) {
  var rng = random.new(seed)
  var site = Site.draw(edit rng)
  site.hours = if opens_then { "00:00-23:00" } else { "01:00-24:00" }
  site.first_visit = (if opens_then { 0 } else { 24 * 60 }) - site.notice
  site.check_day(edit rng)
}
