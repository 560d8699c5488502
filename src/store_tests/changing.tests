// Saving a change to a booking (rule 9).
import io
import sim
import system { FakeDisk, FakeLog }
import tasks
import time { Date }
import ../booking { Booking, Dated, Request }
import ../building { Name }
import ../change { Change }
import ../fixtures { drummer, friday, quartet, saturday, span_of, trio }
import ../owner
import ../search
import ../store {
  Trouble, book, cancel, change_booking, find_changes, finish_transfer, interrupt_transfer, prepare,
  read_day,
}
import ../times
import ./helpers {
  Minute, book_kit, book_noon, bookings_file, contents, names, setup_file, try_booking,
  try_canceling, was_told,
}
import ../day

with Fs, Disk, FileInfo, FileControl = FakeDisk.new(), Log = FakeLog.new()

const transfer_file = "desk/bookings/unfinished-change"

fn change_of(booked: Booking, date: Date, span: Str) -> Change {
  gear: Map<Name, Size> = Map.of_pairs([("Drum kit", booked.gear.size)])
  request = Request { group: booked.group, span: span_of(span), gear }
  Change { original: Dated { date: friday, booking: booked }, date, request }
}

fn try_changing(booked: Booking, date: Date, span: Str) -> Bool {
  wanted = change_of(booked, date, span)
  _ = change_booking("desk", wanted, booked.room, fixtures.on_friday(10 * 60 + 40)) catch _ {
    return false
  }

  Log.line("changed {booked.group.name}")
  true
}

// The bookings that the group has from Friday to Sunday.
fn places_of(name: Str) -> List<Text> {
  friday.through(Date { ..friday, day: 10 }).flat_map(date => {
    saved = read_day("desk", date).bookings.filter(booked => booked.group.name == name)
    saved.map(booked => "{times.weekday_name(date)} {booked.span}")
  })
}

// Rule 9, after the power has failed.
fn check_change_was_whole(new_place: Str, seed: Int) {
  Disk.restart(seed)
  expect not places_of("The Amps").is_empty()
  _ = finish_transfer("desk", fixtures.on_friday(11 * 60))
  [place] = places_of("The Amps") else panic("they don't have one booking")
  expect place == new_place or (place == "Fri 11:00-13:00" and not was_told("changed"))
}

test "a change replaces that booking, and the old one can't be changed or canceled again" {
  _ = prepare("desk")
  amps = book_kit("Studio A", "11-13", 0)
  other = book_noon(trio, "Recital Room")
  (date, place) = each((friday, "Fri 12:00-14:00"), (saturday, "Sat 12:00-14:00"))
  expect try_changing(amps, date, "12-14") and places_of("The Amps") == [place]
  expect read_day("desk", friday).bookings.has(other) and not io.exists(transfer_file)
  for listed in [friday, date] {
    expect contents("desk/setup/{listed}.txt") == read_day("desk", listed).setup_sheet()
  }

  expect change_booking(
    "desk",
    change_of(amps, friday, "15-16"),
    "Studio A",
    fixtures.on_friday(0),
  ) fails Trouble.no_longer_booked
  expect cancel("desk", friday, amps, 0) fails Trouble.already_canceled
}

test "a change has the offers and refusals that a new request would have after canceling" (
  callers: [fixtures.Caller; 8],
  minute: Minute,
  is_another_day: Bool,
) {
  _ = prepare("desk")
  date = if is_another_day { saturday } else { friday }
  for number, caller in callers[1..] {
    (booked_date, request) =
      (if number < 4 { friday } else { date }, caller.request("Group {number}"))
    offers = search.find_rooms(read_day("desk", booked_date).schedule().at(0), request, 0).offers
    offer = offers.get(caller.choice % max(offers.size, 1)) else continue
    _ = book("desk", booked_date, Request { ..request, span: offer.span }, offer.room, 0)
  }

  now = fixtures.on_friday(minute)
  booking = read_day("desk", friday).bookings
      .first_where(booked => Int(booked.span.start) + 15 >= minute)
    else return
  wanted = Change {
    original: Dated { date: friday, booking },
    date,
    request: callers[0].request("New"),
  }

  found = find_changes("desk", wanted, now)

  _ = cancel("desk", friday, booking, minute)
  then = times.minutes_into(date, now)
  fresh = search.find_rooms(read_day("desk", date).schedule().at(then), wanted.request, then)
  expect found.refused == fresh.refused
  expect found.offers == fresh.offers.sorted_by(
    offer => offer.room != booking.room or offer.span != wanted.request.span
  )
}

test "a booking on a broken day can be changed only if the rest fit without it" {
  _ = prepare("desk")
  drums = book_noon(drummer, "Studio A")
  _ = book_noon(quartet, "Studio C")
  bystander = book_noon(trio, "Live Room")
  owner.set_wall_loss("Studio A", "Studio C", 60)
  date = each(friday, saturday)
  expect change_booking(
    "desk",
    change_of(bystander, date, "15-16"),
    "Studio A",
    fixtures.on_friday(0),
  ) fails day.Conflict { .. }
  expect try_changing(drums, date, "15-16") and read_day("desk", friday).checked is :valid(_)
}

test "nothing moves onto a day that's broken or can't be read" {
  _ = prepare("desk")
  amps = book_kit("Studio A", "11-13", 0)
  _ = book("desk", saturday, Request { group: trio, span: span_of("18-19") }, "Live Room", 0)
  match each(0..3) {
    0 => owner.set_room_size("Live Room", 2)
    1 => io.save("desk/bookings/2027-01-09.json", "[")
    else => io.remove("desk/bookings/2027-01-09.json")
  }

  before = copy Fs.files
  expect not try_changing(amps, saturday, "11-13") and Fs.files == before
}

// A change of date that was interrupted.

test "an interrupted change of date is finished if it reached its new day, and dropped if not" {
  days_saved = each(0..=2)
  amps = interrupt_transfer(days_saved)
  expect finish_transfer("desk", fixtures.on_friday(10 * 60 + 40)) == (days_saved > 0)
  expect read_day("desk", friday).bookings.has(amps) == (days_saved == 0)
  expect read_day("desk", saturday).bookings.has(amps) == (days_saved > 0)
  expect contents(setup_file).contains("11:00  Move Drum kit #1 from Studio A") == (days_saved == 1)
  expect not io.exists(transfer_file) and not finish_transfer("desk", fixtures.on_friday(11 * 60))
}

test "a setup list that can't be saved doesn't leave a group on two days" {
  _ = interrupt_transfer(1)
  list: Path = "desk/setup/{each(friday, saturday)}.txt"
  io.remove(list)
  io.make_folders(list)
  expect finish_transfer("desk", fixtures.on_friday(0)) and names().is_empty()
}

test "an unfinished change of date holds up its two days and no other, and a damaged day is left" {
  amps = interrupt_transfer(1)
  io.save(bookings_file, "[")
  expect finish_transfer("desk", fixtures.on_friday(0)) fails Trouble.bad_file(_, _)
  expect contents(bookings_file) == "["

  request = Request { group: trio, span: span_of("18-19") }
  date = each(friday, saturday)
  expect cancel("desk", date, amps, 0) fails Trouble.in_transfer
  expect book("desk", date, request, "Studio C", 0) fails Trouble.in_transfer
  _ = book("desk", Date { ..friday, day: 10 }, request, "Studio C", 0)
}

test "no booking is changed while a change of date is unfinished" {
  amps = interrupt_transfer(1)
  expect change_booking(
    "desk",
    change_of(amps, friday, "12-14"),
    "Studio A",
    fixtures.on_friday(0),
  ) fails Trouble.in_transfer
}

test "a damaged record of a change is reported and left as it is" {
  amps = interrupt_transfer(1)
  io.save(transfer_file, "[")
  expect finish_transfer("desk", fixtures.on_friday(0)) fails Trouble.bad_file(_, _)
  expect cancel("desk", friday, amps, 0) fails Trouble.bad_file("bookings/unfinished-change", _)
  expect contents(transfer_file) == "["
}

// Several desks, crashes and a failing disk.

test "of the desks that change or cancel one booking at the same time, exactly one does" {
  _ = prepare("desk")
  amps = book_kit("Studio A", "11-13", 0)
  done = simulate(only: [], () => tasks.map_index(5, desk => {
    _ = tasks.sleep(1ms * Sim.below(3))
    match desk {
      0..=2 => try_changing(amps, Date { ..friday, day: 8 + desk }, "12-14")
      3 => try_canceling(amps)
      else => finish_transfer("desk", fixtures.on_friday(0))
    }
  }))

  winner = done.find(true) else panic("no desk did it")
  expect done.count(is_done => is_done) == 1
  expect places_of("The Amps").join(", ")
    == ["Fri 12:00-14:00", "Sat 12:00-14:00", "Sun 12:00-14:00", ""][winner]
}

test "whatever fails, a change leaves the group with the old booking or the new" {
  _ = prepare("desk")
  amps = book_kit("Studio A", "11-13", 0)
  (date, place) = each((friday, "Fri 12:00-14:00"), (saturday, "Sat 12:00-14:00"))
  simulate(() => sim.with_crashes(() => {
    _ = try_changing(amps, date, "12-14")
    _ = finish_transfer("desk", fixtures.on_friday(11 * 60)) catch _ { false }
  }))

  check_change_was_whole(place, Sim.below(9))
}

test "whatever fails, a change of date doesn't lose a booking that another desk confirms meanwhile" {
  _ = prepare("desk")
  amps = book_kit("Studio A", "11-13", 0)
  simulate(() => sim.with_crashes(() => {
    _ = tasks.all(() => try_changing(amps, saturday, "12-14"), () => try_booking(trio, "Live Room"))
  }))

  check_change_was_whole("Sat 12:00-14:00", Sim.below(9))
  expect names().has("Blue Trio") or not was_told("confirmed")
}

test "wherever the power fails, even after a disk error, a change of date is whole" {
  set_time_limit(120s)
  _ = prepare("desk")
  amps = book_kit("Studio A", "11-13", 0)
  Fs.failing_changes = [each(0..32)]
  Disk.power_loss_after = each(0..56)
  _ = try_changing(amps, saturday, "12-14")
  _ = finish_transfer("desk", fixtures.on_friday(11 * 60)) catch _ { false }
  Fs.failing_changes = []
  check_change_was_whole("Sat 12:00-14:00", each(0, 7, 8, 9))
}
