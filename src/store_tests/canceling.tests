// Saving a cancellation.
import io
import sim
import system { FakeDisk, FakeLog }
import tasks
import ../booking { Request }
import ../fixtures { band, drummer, friday, quartet, saturday, span_of, trio }
import ../owner
import ../store { book, cancel, prepare, read_day, repair_setup_list }
import ./helpers {
  book_kit, book_noon, bookings_file, contents, names, setup_file, try_booking, try_canceling,
  was_told,
}
import ../day

with Fs, Disk, FileInfo, FileControl = FakeDisk.new(), Log = FakeLog.new()

// The Amps were being canceled when the power failed, and the quartet wasn't.
fn check_canceling_was_safe() {
  Disk.restart(Sim.below(9))
  expect names().has("Elm Quartet") and contents(setup_file).contains("Elm Quartet")
  if was_told("canceled") {
    expect not names().has("The Amps") and not contents(setup_file).contains("The Amps")
  }

  // A booking never leaves the list before it leaves the day.
  if names().has("The Amps") { expect contents(setup_file).contains("The Amps") }
}

test "canceling leaves the group's other bookings, and the same one on another day" {
  _ = prepare("desk")
  noon = book_noon(trio, "Studio A")
  next_door = book_noon(trio, "Studio C")
  later =
    book("desk", friday, Request { group: trio, span: span_of("13-14") }, "Studio A", 0).booking
  _ = book("desk", saturday, Request { group: trio, span: noon.span }, "Studio A", 0)

  _ = cancel("desk", friday, noon, 0)
  expect read_day("desk", friday).bookings == [next_door, later]
  expect read_day("desk", saturday).bookings == [noon]
}

// On a day with a booking that no longer fits.

test "if an edit to the building breaks a rule, the day takes no bookings until one is canceled" {
  _ = prepare("desk")
  drums = book_noon(drummer, "Studio A")
  _ = book_noon(quartet, "Studio C")
  owner.set_wall_loss("Studio A", "Studio C", 60)
  expect book_noon(trio, "Recital Room") fails day.Conflict { .. }

  repair_setup_list("desk", read_day("desk", friday))
  expect contents(setup_file).contains("Elm Quartet (Studio C, 12:00-13:00) no longer fits.")

  _ = cancel("desk", friday, drums, 0)
  _ = book_noon(trio, "Recital Room")
  expect names() == ["Elm Quartet", "Blue Trio"]
}

test "if an edit to a booking would make a begun move late, the day says so" {
  _ = prepare("desk")
  _ = book_kit("Studio A", "11-13", 0)
  _ = book_kit("Studio A", "14-15", 13 * 60 + 1)
  io.save(bookings_file, contents(bookings_file).replace("14:00-", "13:59-"))
  expect read_day("desk", friday).setup_sheet().lines()[2..].join("\n")
    == "Ask the front desk. The Amps (Studio A, 13:59-15:00) no longer fits. "
      + "Drum kit #1 left for the store at 13:00 and takes 30 min to move, so it would be late. "
      + "Cancel a booking or correct building.json."

  _ = cancel("desk", friday, read_day("desk", friday).bookings[1], 13 * 60 + 1)
  expect read_day("desk", friday).checked is :valid(_)
}

test "gear comes back from a booking that's canceled because it no longer fits" {
  _ = prepare("desk")
  amps = book_kit("Studio A", "11-13", 0)
  if each(true, false) {
    owner.set_room_size("Studio A", 3)
  } else {
    owner.set_gear_count("Drum kit", 0)
  }

  _ = cancel("desk", friday, amps, 11 * 60 + 20)
  expect contents(setup_file).ends_with(
    "10:30  Move Drum kit #1 from the store to Studio A by 11:00\n"
      + "11:20  Move Drum kit #1 from Studio A to the store\n"
  )
}

// Several desks, crashes and a failing disk.

test "desks that cancel, book and repair the list at the same time undo none of each other's work" {
  _ = prepare("desk")
  amps = book_noon(band, "Studio A")
  out_of_date = read_day("desk", friday)
  _ = book_noon(quartet, "Studio C")
  done = simulate(only: [], () => tasks.map_index(4, desk => {
    _ = tasks.sleep(1ms * Sim.below(3))
    match desk {
      0 | 1 => try_canceling(amps)
      2 => try_booking(trio, "Recital Room")
      else => {
        repair_setup_list("desk", out_of_date)
        true
      }
    }
  }))

  expect done[0] != done[1] and done[2]
  expect names() == ["Elm Quartet", "Blue Trio"]
  expect contents(setup_file) == read_day("desk", friday).setup_sheet()
}

test "whatever fails, canceling takes out that booking or nothing" {
  _ = prepare("desk")
  amps = book_noon(band, "Studio A")
  _ = book_noon(quartet, "Studio C")
  simulate(() => sim.with_crashes(() => { _ = try_canceling(amps) }))
  check_canceling_was_safe()

  repair_setup_list("desk", read_day("desk", friday))
  expect contents(setup_file).contains("The Amps") == names().has("The Amps")
}

test "whatever fails, canceling doesn't lose a booking that another desk confirms meanwhile" {
  _ = prepare("desk")
  amps = book_noon(band, "Studio A")
  _ = book_noon(quartet, "Studio C")
  simulate(() => sim.with_crashes(() => {
    _ = tasks.all(() => try_canceling(amps), () => try_booking(trio, "Recital Room"))
  }))

  check_canceling_was_safe()
  if was_told("confirmed") {
    expect names().has("Blue Trio") and contents(setup_file).contains("Blue Trio")
  }
}
