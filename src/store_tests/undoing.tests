// Putting back a canceled booking (rules 10 and 11).
import sim
import system { FakeDisk, FakeLog }
import tasks
import ../booking { Booking, Request }
import ../fixtures { band, drummer, friday, quartet, saturday, trio }
import ../owner
import ../refusal { Refusal }
import ../route
import ../search
import ../store { Trouble, book, cancel, interrupt_transfer, prepare, put_back, read_day }
import ./helpers {
  Minute, book_kit, book_noon, bookings_file, contents, names, setup_file, try_booking, was_told,
}

with Fs, Disk, FileInfo, FileControl = FakeDisk.new(), Log = FakeLog.new()

fn try_putting_back(canceled: Booking) -> Bool {
  _ = put_back("desk", friday, canceled, 0) catch _ { return false }
  Log.line("restored {canceled.group.name}")
  true
}

test "a booking is put back with its moves, until its gear has missed one or made another" {
  _ = prepare("desk")
  amps = book_kit("Studio A", "11-13", 0)
  list = contents(setup_file)
  (canceled_at, last_chance, is_rerouted) = each(
    (9 * 60, 10 * 60 + 30, false),  // It has to leave the store at 10:30.
    (10 * 60 + 40, 11 * 60, true),  // It's sent back as soon as it arrives.
    (12 * 60, 12 * 60, true),
  )

  _ = cancel("desk", friday, amps, canceled_at)
  before = copy Fs.files
  expect put_back("desk", friday, amps, last_chance + 1) fails Refusal.piece_late(_, _, _)
  expect Fs.files == before

  expect put_back("desk", friday, amps, last_chance).rerouted.has(friday) == is_rerouted
  expect read_day("desk", friday).bookings == [amps] and contents(setup_file) == list
}

test "a group whose gear has stayed in its room is put back through the minute of its end" {
  _ = prepare("desk")
  amps = book_kit("Studio A", "11-13", 0)
  _ = book_kit("Studio A", "13-14", 0)
  list = contents(setup_file)
  _ = cancel("desk", friday, amps, 12 * 60)
  expect put_back("desk", friday, amps, 13 * 60 + 1) fails Trouble.booking_over
  expect put_back("desk", friday, amps, each(12 * 60 + 30, 13 * 60)).rerouted.is_empty()
  expect contents(setup_file) == list
}

test "a booking that isn't over can always be put back in the minute that it's canceled" (
  callers: [fixtures.Caller; 8],
  minute: Minute,
) {
  _ = prepare("desk")
  for number, caller in callers {
    request = caller.request("Group {number}")
    offers = search.find_rooms(read_day("desk", friday).schedule().at(0), request, 0).offers
    offer = offers.get(caller.choice % max(offers.size, 1)) else continue
    _ = book("desk", friday, Request { ..request, span: offer.span }, offer.room, 0)
  }

  before = read_day("desk", friday)
  for booked in before.bookings.filter(other => Int(other.span.end) >= minute) {
    canceled = cancel("desk", friday, booked, minute)
    expect put_back("desk", friday, booked, minute).rerouted == canceled.rerouted

    after = read_day("desk", friday)
    expect after.bookings.sorted_by(other => other.group.name[..])
      == before.bookings.sorted_by(other => other.group.name[..])
    for piece in booked.gear {
      expect route.trips_of(after.building, after.bookings, after.progress, piece)
        == route.trips_of(before.building, before.bookings, before.progress, piece)
    }
  }
}

// Refusals.

test "a clock that's put back doesn't bring back a group whose gear left before their end" {
  _ = prepare("desk")
  amps = book_kit("Studio A", "11-13", 0)
  no_gear = book_noon(trio, "Recital Room")
  _ = cancel("desk", friday, amps, 12 * 60)
  _ = cancel("desk", friday, no_gear, 13 * 60 + 1)
  expect put_back("desk", friday, amps, 12 * 60) fails Trouble.booking_over
  _ = put_back("desk", friday, no_gear, 12 * 60)
  expect names() == ["Blue Trio"]
}

test "nothing is put back on a day that's broken or can't be read, or if it no longer fits" {
  _ = prepare("desk")
  amps = book_kit("Studio A", "11-13", 0)
  _ = book_noon(trio, "Recital Room")
  _ = cancel("desk", friday, amps, 0)
  reason = each("no longer fits", "only holds 3", "no Drum kit #1", "has a mistake")
  match reason {
    "no longer fits" => owner.rename("Recital Room", "Choir Room")
    "only holds 3" => owner.set_room_size("Studio A", 3)
    "no Drum kit #1" => owner.rename("Drum kit", "Gong")
    else => Fs.write_file(bookings_file, "[")
  }

  before = copy Fs.files
  answer = "{put_back("desk", friday, amps, 0)}" catch e { "{e}" }
  expect answer.contains(reason) and Fs.files == before
}

test "nothing is put back on the days of an unfinished change of date" {
  _ = interrupt_transfer(1)
  other = fixtures.booked(trio, "Recital Room", "18-19")
  expect put_back("desk", each(friday, saturday), other, 0) fails Trouble.in_transfer
}

// Several desks, crashes and a failing disk.

test "of the desks that put back or book one room at the same time, exactly one does" {
  _ = prepare("desk")
  amps = book_noon(band, "Studio A")
  _ = cancel("desk", friday, amps, 0)
  done = simulate(only: [], () => tasks.map_index(4, desk => {
    _ = tasks.sleep(1ms * Sim.below(3))
    match desk {
      0 | 1 => try_putting_back(amps)
      2 => try_booking(drummer, "Studio A")
      else => try_booking(trio, "Recital Room")
    }
  }))

  expect done[..3].count(is_done => is_done) == 1 and done[3]
  expect names().sorted() == ["Blue Trio", if done[2] { "Dana" } else { "The Amps" }]
  expect contents(setup_file) == read_day("desk", friday).setup_sheet()
}

test "whatever fails, a booking is put back once or not at all, and no other is lost" {
  _ = prepare("desk")
  amps = book_noon(band, "Studio A")
  other = book_noon(quartet, "Studio C")
  _ = cancel("desk", friday, amps, 0)
  simulate(() => sim.with_crashes(() => { _ = try_putting_back(amps) }))

  Disk.restart(Sim.below(9))
  saved = read_day("desk", friday).bookings
  expect saved == [other, amps] or (saved == [other] and not was_told("restored"))
  expect contents(setup_file).contains("The Amps") or not was_told("restored")
}
