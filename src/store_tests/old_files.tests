// Days that were saved in an old format.
import io
import system { FakeDisk, FakeLog }
import ../booking { Request }
import ../fixtures { friday, span_of, trio }
import ../store { Trouble, book, prepare, read_day }
import ./helpers { bookings_file, contents, moving_time, record_moving_time, setup_file }

with Fs, Disk, FileInfo, FileControl = FakeDisk.new(), Log = FakeLog.new()

const amps_in_version_1 = `
  {"bookings": [{
    "group": {"name": "The Amps", "people": 4, "loudness": 90, "noise_limit": 60},
    "room": "Studio A", "span": "11:00-13:00", "gear": [{"kind": "Drum kit", "number": 1}]
  }]}
  `

// Version 1.

test "a day that was saved without its begun moves opens, and a new booking keeps them" {
  _ = prepare("desk")
  io.save(bookings_file, amps_in_version_1)

  request = Request { group: trio, span: span_of("14-15"), gear: Map.of_pairs([("Drum kit", 1)]) }
  _ = book("desk", friday, request, "Studio A", 13 * 60 + 30)
  expect contents(setup_file).contains(
    "13:00  Move Drum kit #1 from Studio A to the store\n"
      + "13:30  Move Drum kit #1 from the store to Studio A by 14:00\n"
  )
}

test "a move that version 1 kept is still listed, unless the group that it left was canceled" {
  _ = prepare("desk")
  group = `"group": {"name": "The Amps", "people": 4, "loudness": 90, "noise_limit": 60}`
  kit = `{"kind": "Drum kit", "number": 1}`
  first_end = each("13:00", "12:45")
  saved = """
    \{"bookings": [
      \{{group}, "room": "Studio A", "span": "11:00-{first_end}", "gear": [{kit}]},
      \{{group}, "room": "Studio A", "span": "14:00-15:00", "gear": [{kit}], "begun_moves": [\{
        "piece": {kit},
        "trip": \{"from": \{"room": "Studio A"}, "to": "store", "start": 780, "due": 810}
      }]}
    ]}
    """
  io.save(bookings_file, saved)
  expect read_day("desk", friday)
      .setup_sheet()
      .lines()
      .filter(line => line.contains("Move"))
      .join("\n")
    == """
      10:30  Move Drum kit #1 from the store to Studio A by 11:00
      {first_end}  Move Drum kit #1 from Studio A to the store
      13:30  Move Drum kit #1 from the store to Studio A by 14:00
      15:00  Move Drum kit #1 from Studio A to the store
      """
}

test "a day from version 1 has the moving times of the first run, even if nobody looked at it then" {
  _ = prepare("desk")
  io.save(bookings_file, amps_in_version_1)
  record_moving_time("Drum kit", 20, 16 * 60)
  record_moving_time("Drum kit", 60, 17 * 60)
  expect moving_time("Drum kit") == 20
}

// Early version 2.

test "a day from early version 2 with a gap after an overdue move still opens" {
  _ = prepare("desk")
  saved = `
    {"stet_version": 2, "bookings": [], "progress": {"minute": 860, "begun": [[
      {"kind": "Drum kit", "number": 1},
      [{"from": "store", "to": {"room": "Studio A"}, "start": 570, "due": 660},
       {"from": {"room": "Studio A"}, "to": {"room": "Studio C"}, "start": 780, "due": 810},
       {"from": {"room": "Studio B"}, "to": "store", "start": 855, "due": 945}]
    ]]}, "move_minutes": {"Drum kit": 90}}
    `
  io.save(bookings_file, saved)
  expect read_day("desk", friday).checked is :valid(_)

  // The kit had reached Studio C by then, so no desk saved this one.
  io.save(bookings_file, saved.replace("860", "880").replace("855", "870"))
  expect read_day("desk", friday) fails Trouble.bad_file(_, _)
}
