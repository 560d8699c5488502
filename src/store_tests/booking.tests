// Saving a new booking (rules 6 and 8).
import sim
import system { FakeDisk, FakeLog }
import tasks
import ../booking
import ../fixtures { band, drummer, friday, trio }
import ../obstacle { Obstacle }
import ../store { Trouble, cancel, prepare, read_day, repair_setup_list }
import ./helpers { book_kit, book_noon, contents, names, setup_file, try_booking }

with Fs, Disk, FileInfo, FileControl = FakeDisk.new(), Log = FakeLog.new()

test "a booking is saved with its setup list, and canceling takes it off both" {
  expect prepare("desk") and not prepare("desk")
  booked = book_noon(band, "Studio A")
  expect read_day("desk", friday).bookings == [booked]
  expect contents(setup_file)
    == "Setup list for Fri 2027-01-08\n\n"
      + "12:00  Have Studio A ready for The Amps (4 people, until 13:00)\n"

  _ = cancel("desk", friday, booked, 0)
  expect names().is_empty() and contents(setup_file).ends_with("Nothing is booked.\n")
  expect cancel("desk", friday, booked, 0) fails Trouble.already_canceled
}

// Gear.

test "a piece that a canceled group has left in the room is lent before one from the store" {
  _ = prepare("desk")
  first = book_kit("Studio C", "11-13", 0)
  second = book_kit("Studio A", "11-13", 0)
  _ = cancel("desk", friday, first, 0)
  _ = cancel("desk", friday, second, 10 * 60 + 40)
  expect booking.labels(book_kit("Studio A", "11:30-13", 10 * 60 + 50).gear) == "Drum kit #2"
}

test "a clock that's put back doesn't undo a begun move" {
  _ = prepare("desk")
  _ = cancel("desk", friday, book_kit("Studio A", "11-13", 0), 10 * 60 + 31)
  before = contents(setup_file)
  _ = book_kit("Studio C", "18-19", 10 * 60 + 30)
  expect contents(setup_file).starts_with(before) and before.count("Move") == 2
}

test "a booking that's already over adds no move in the past" {
  _ = prepare("desk")
  end = 13 * 60 + 30
  _ = cancel("desk", friday, book_kit("Studio C", "13-15", 0), end)

  // The kit was in Studio C all along, but has to be put away as the walk-in ends.
  expect book_kit("Studio C", "13:20-13:29", end) fails Obstacle.time_passed(_, _)
  _ = book_kit("Studio C", "13:20-13:30", end)
  expect contents(setup_file).contains("13:30  Move Drum kit #1 from Studio C to the store")
}

// Several desks, crashes and a failing disk.

test "desks that book at the same time neither clash nor lose a booking" {
  _ = prepare("desk")
  (first, second, third) = tasks.all(
    () => try_booking(band, "Studio A"),
    () => try_booking(drummer, "Studio A"),
    () => try_booking(trio, "Recital Room"),
  )

  expect first != second and third
  expect names().sorted() == ["Blue Trio", if first { "The Amps" } else { "Dana" }]
}

test "whatever fails, a confirmed booking is saved and on the setup list" {
  _ = prepare("desk")
  simulate(() => sim.with_crashes(() => {
    _ = tasks.all(
      () => try_booking(band, "Studio A"),
      () => try_booking(drummer, "Studio A"),
      () => try_booking(trio, "Recital Room"),
    )
  }))

  Disk.restart(Sim.below(9))
  saved = read_day("desk", friday)
  expect saved.checked is :valid(_)
  for name in ["The Amps", "Dana", "Blue Trio"] {
    if Log.lines.any(line => line.contains(name)) {
      expect names().has(name) and contents(setup_file).contains(name)
    }
  }

  // A booking that was saved but never confirmed reaches the list too.
  repair_setup_list("desk", saved)
  for name in names() { expect contents(setup_file).contains(name) }
}
