// The folder's files, and what else needs the store's private names. The rest is in store_tests/.
import random
import system { FakeDisk, FakeLog }
import ./fixtures { band, drummer, friday, saturday, span_of, trio }
import ./route
import ./store_tests/helpers {
  book_kit, book_noon, bookings_file, contents, names, record_moving_time, setup_file,
}

with Fs, Disk, FileInfo, FileControl = FakeDisk.new(), Log = FakeLog.new()

// A desk was moving The Amps to Saturday, and stopped after saving this many of the two days.
pub fn interrupt_transfer(days_saved: Int) -> Booking {
  _ = prepare("desk")
  amps = book_kit("Studio A", "11-13", 0)
  if days_saved > 0 {
    save_day("desk", saturday, fixtures.sample_building(), SavedDay { bookings: [amps] })
  }

  if days_saved > 1 { _ = cancel("desk", friday, amps, 0) }
  from = Dated { date: friday, booking: amps }
  save_transfer("desk", Transfer { from, to: Dated { ..from, date: saturday } })
  amps
}

test "any day that's saved reads back the same" (bookings: [Booking; 3], moves: [booking.Move; 3]) {
  _ = prepare("desk")
  var saved = SavedDay { bookings, progress: route.Progress { minute: 600 } }
  for move in moves.filter(each_move => each_move.trip.has_begun(600)) {
    saved.progress.begun[move.piece] = [move.trip]
  }

  save_day("desk", friday, fixtures.sample_building(), saved)
  expect read_bookings("desk", friday) == saved
}

test "a damaged file is reported and left as it is" {
  _ = prepare("desk")
  io.save(bookings_file, "[")
  expect book_noon(band, "Studio A") fails Trouble.bad_file("bookings/2027-01-08.json", _)
  expect contents(bookings_file) == "["
}

test "a file whose begun moves don't lead on from the store is reported and left as it is" {
  _ = prepare("desk")
  amps = book_kit("Studio A", "11-13", 0)
  _ = book_kit("Studio C", "15-16", 14 * 60)
  var saved = read_bookings("desk", friday)
  edit trips = saved.progress.begun[amps.gear[0]]
  match each(0..4) {
    0 => trips[0].from = :room("Studio C")
    1 => trips[0].to = :room("Studio C")
    2 => trips[1].from = :room("Studio C")
    else => _ = trips.remove(0)
  }

  io.save(bookings_file, bookings_text(saved))
  before = (contents(bookings_file), contents(setup_file))
  expect read_day("desk", friday) fails Trouble.bad_file("bookings/2027-01-08.json", _)
  expect book_kit("Studio B", "18-19", 14 * 60) fails Trouble.bad_file(_, _)
  expect cancel("desk", friday, amps, 14 * 60) fails Trouble.bad_file(_, _)
  expect (contents(bookings_file), contents(setup_file)) == before
}

test "however a day is broken, it opens again after each cancellation" (seed: u64) {
  var rng = random.new(seed), start = 11 * 60
  _ = prepare("desk")
  record_moving_time("Drum kit", 1, 0)
  for _ in 0..8 {
    span = times.Span.between(start, start + 1 + rng.below(9)) else panic("that's within the day")
    _ = book_kit(["Studio A", "Studio C", "Live Room"][rng.below(3)], "{span}", 0)
    start = Int(span.end) + 1 + rng.below(9)
  }

  record_moving_time("Drum kit", rng.below(40), 0)
  if each(false, true) {
    var saved = read_bookings("desk", friday)
    saved.bookings[rng.below(8)].span = span_of("11:20-12")
    io.save(bookings_file, bookings_text(saved))
  }

  var now = 11 * 60
  while rng.choice(read_day("desk", friday).bookings) is some(canceled) {
    now += rng.below(20)
    _ = cancel("desk", friday, canceled, now)
  }
}

test "nothing writes to a day whose bookings are missing, even from a screen that still has them" {
  _ = prepare("desk")
  amps = book_noon(band, "Studio A")
  out_of_date = read_day("desk", friday)
  _ = book_noon(trio, "Recital Room")
  before = contents(setup_file)
  io.remove(bookings_file)
  expect book_noon(drummer, "Studio A") fails Trouble.bookings_missing(_)
  expect cancel("desk", friday, amps, 0) fails Trouble.bookings_missing(_)
  expect repair_setup_list("desk", out_of_date) fails Trouble.bookings_missing(_)
  expect contents(setup_file) == before and not io.exists(bookings_file)

  io.remove(setup_file)
  repair_setup_list("desk", out_of_date)
  expect names().is_empty()
}

test "a day's first booking doesn't look like a lost file to a desk that's reading it" {
  _ = prepare("desk")
  _ = book_noon(band, "Studio A")
  Fs.read.answer_next(:failed(:missing))  // The first look came before both files were saved.
  expect read_bookings("desk", friday).bookings.size == 1
}
