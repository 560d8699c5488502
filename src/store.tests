// The folder's files, and what else needs the store's private names. The rest is in store_tests/.
import random
import system { FakeDisk, FakeLog }
import ./fixtures { band, drummer, friday, saturday, span_of, trio }
import ./route
import ./store_tests/helpers {
  book_kit, book_noon, bookings_file, contents, moving_time, names, record_moving_time, setup_file,
}

with Fs, Disk, FileInfo, FileControl = FakeDisk.new(), Log = FakeLog.new()

const amps_in_version_1 = `
  {"bookings": [{
    "group": {"name": "The Amps", "people": 4, "loudness": 90, "noise_limit": 60},
    "room": "Studio A", "span": "11:00-13:00", "gear": [{"kind": "Drum kit", "number": 1}]
  }]}
  `

test "a day that was saved without its begun moves opens, and a new booking keeps them" {
  _ = prepare("desk")
  io.save(bookings_file, amps_in_version_1)

  request = Request { group: trio, span: span_of("14-15"), gear: Map.of_pairs([("Drum kit", 1)]) }
  _ = book("desk", friday, request, "Studio A", 13 * 60 + 30)
  expect contents(setup_file).contains(
    "13:00  Move Drum kit #1 from Studio A to the store\n"
      + "13:30  Move Drum kit #1 from the store to Studio A by 14:00\n"
  )
}

test "a move that version 1 kept is still listed, unless the group that it left was canceled" {
  _ = prepare("desk")
  group = `"group": {"name": "The Amps", "people": 4, "loudness": 90, "noise_limit": 60}`
  kit = `{"kind": "Drum kit", "number": 1}`
  first_end = each("13:00", "12:45")
  saved = """
    \{"bookings": [
      \{{group}, "room": "Studio A", "span": "11:00-{first_end}", "gear": [{kit}]},
      \{{group}, "room": "Studio A", "span": "14:00-15:00", "gear": [{kit}], "begun_moves": [\{
        "piece": {kit},
        "trip": \{"from": \{"room": "Studio A"}, "to": "store", "start": 780, "due": 810}
      }]}
    ]}
    """
  io.save(bookings_file, saved)
  expect read_day("desk", friday)
      .setup_sheet()
      .lines()
      .filter(line => line.contains("Move"))
      .join("\n")
    == """
      10:30  Move Drum kit #1 from the store to Studio A by 11:00
      {first_end}  Move Drum kit #1 from Studio A to the store
      13:30  Move Drum kit #1 from the store to Studio A by 14:00
      15:00  Move Drum kit #1 from Studio A to the store
      """
}

test "any day that's saved reads back the same" (bookings: [Booking; 3], moves: [booking.Move; 3]) {
  _ = prepare("desk")
  var saved = SavedDay { bookings, progress: route.Progress { minute: 600 } }
  for move in moves.filter(each_move => each_move.trip.has_begun(600)) {
    saved.progress.begun[move.piece] = [move.trip]
  }

  save_day("desk", friday, fixtures.sample_building(), saved)
  expect read_bookings("desk", friday) == saved
}

test "a damaged file is reported and left as it is" {
  _ = prepare("desk")
  io.save(bookings_file, "[")
  expect book_noon(band, "Studio A") fails Trouble.bad_file("bookings/2027-01-08.json", _)
  expect contents(bookings_file) == "["
}

test "nothing writes to a day whose bookings are missing, even from a screen that still has them" {
  _ = prepare("desk")
  amps = book_noon(band, "Studio A")
  out_of_date = read_day("desk", friday)
  _ = book_noon(trio, "Recital Room")
  before = contents(setup_file)
  io.remove(bookings_file)
  expect book_noon(drummer, "Studio A") fails Trouble.bookings_missing(_)
  expect cancel("desk", friday, amps, 0) fails Trouble.bookings_missing(_)
  expect repair_setup_list("desk", out_of_date) fails Trouble.bookings_missing(_)
  expect contents(setup_file) == before and not io.exists(bookings_file)

  io.remove(setup_file)
  repair_setup_list("desk", out_of_date)
  expect names().is_empty()
}

test "a day's first booking doesn't look like a lost file to a desk that's reading it" {
  _ = prepare("desk")
  _ = book_noon(band, "Studio A")
  Fs.read.answer_next(:failed(:missing))  // The first look came before both files were saved.
  expect read_bookings("desk", friday).bookings.size == 1
}

test "a file whose begun moves don't lead on from the store is reported and left as it is" {
  _ = prepare("desk")
  amps = book_kit("Studio A", "11-13", 0)
  _ = book_kit("Studio C", "15-16", 14 * 60)
  var saved = read_bookings("desk", friday)
  edit trips = saved.progress.begun[amps.gear[0]]
  match each(0..4) {
    0 => trips[0].from = :room("Studio C")
    1 => trips[0].to = :room("Studio C")
    2 => trips[1].from = :room("Studio C")
    else => _ = trips.remove(0)
  }

  io.save(bookings_file, bookings_text(saved))
  before = (contents(bookings_file), contents(setup_file))
  expect read_day("desk", friday) fails Trouble.bad_file("bookings/2027-01-08.json", _)
  expect book_kit("Studio B", "18-19", 14 * 60) fails Trouble.bad_file(_, _)
  expect cancel("desk", friday, amps, 14 * 60) fails Trouble.bad_file(_, _)
  expect (contents(bookings_file), contents(setup_file)) == before
}

test "a day that an earlier version saved with a gap after an overdue move still opens" {
  _ = prepare("desk")
  saved = `
    {"stet_version": 2, "bookings": [], "progress": {"minute": 860, "begun": [[
      {"kind": "Drum kit", "number": 1},
      [{"from": "store", "to": {"room": "Studio A"}, "start": 570, "due": 660},
       {"from": {"room": "Studio A"}, "to": {"room": "Studio C"}, "start": 780, "due": 810},
       {"from": {"room": "Studio B"}, "to": "store", "start": 855, "due": 945}]
    ]]}, "move_minutes": {"Drum kit": 90}}
    `
  io.save(bookings_file, saved)
  expect read_day("desk", friday).checked is :valid(_)

  // The kit had reached Studio C by then, so no desk saved this one.
  io.save(bookings_file, saved.replace("860", "880").replace("855", "870"))
  expect read_day("desk", friday) fails Trouble.bad_file(_, _)
}

test "however a day is broken, it opens again after each cancellation" (seed: u64) {
  var rng = random.new(seed), start = 11 * 60
  _ = prepare("desk")
  record_moving_time("Drum kit", 1, 0)
  for _ in 0..8 {
    span = times.Span.between(start, start + 1 + rng.below(9)) else panic("that's within the day")
    _ = book_kit(["Studio A", "Studio C", "Live Room"][rng.below(3)], "{span}", 0)
    start = Int(span.end) + 1 + rng.below(9)
  }

  record_moving_time("Drum kit", rng.below(40), 0)
  if each(false, true) {
    var saved = read_bookings("desk", friday)
    saved.bookings[rng.below(8)].span = span_of("11:20-12")
    io.save(bookings_file, bookings_text(saved))
  }

  var now = 11 * 60
  while rng.choice(read_day("desk", friday).bookings) is some(canceled) {
    now += rng.below(20)
    _ = cancel("desk", friday, canceled, now)
  }
}

test "a day from version 1 has the moving times of the first run, even if nobody looked at it then" {
  _ = prepare("desk")
  io.save(bookings_file, amps_in_version_1)
  record_moving_time("Drum kit", 20, 16 * 60)
  record_moving_time("Drum kit", 60, 17 * 60)
  expect moving_time("Drum kit") == 20
}

// A desk was moving The Amps to Saturday, and stopped after saving this many of the two days.
pub fn interrupt_transfer(days_saved: Int) -> Booking {
  _ = prepare("desk")
  amps = book_kit("Studio A", "11-13", 0)
  if days_saved > 0 {
    save_day("desk", saturday, fixtures.sample_building(), SavedDay { bookings: [amps] })
  }

  if days_saved > 1 { _ = cancel("desk", friday, amps, 0) }
  from = Dated { date: friday, booking: amps }
  save_transfer("desk", Transfer { from, to: Dated { ..from, date: saturday } })
  amps
}
