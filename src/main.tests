// These tests run the real main on a fake terminal. Time is simulated, so waiting takes no time.
import sockets { FakeSignals }
import system { FakeDisk, FakeEnv, FakeLog, FakeStdin, FakeStdout }
import unix { FakeTerminal }
import ./building

with Env = FakeEnv { vars: Map(), arguments: ["desk"] },
  Fs, Disk, FileInfo, FileControl = FakeDisk.new(),
  Log = FakeLog.new(),
  Signals = FakeSignals.new(),
  Stdin = FakeStdin { input: [], stays_open: true },
  Stdout, Console = FakeStdout.new(),
  Terminal = FakeTerminal.new()

test "q quits, and the terminal is put back" {
  // If the q were lost, the program would rightly keep running.
  run_as_written()
  Stdin.after(1s, "+")
  Stdin.after(2s, "q")
  expect main() == 0 and Terminal.mode is :normal
  expect Stdout.out.contains("Bookings")
}

test "Ctrl-C isn't a success" {
  run_as_written()
  Stdin.after(1s, "\x03")
  expect main() == 130
}

test "the terminal is put back after SIGTERM" {
  run_as_written()  // If the signal were lost, the program would rightly keep running.
  Signals.after(1s, :term)
  _ = main()
  expect Terminal.mode is :normal and Signals.exit_signal == :term
}

test "it says so if there's no terminal" {
  Terminal.attached = false
  expect main() == 1 and Log.lines.any(line => line.contains("can't use the terminal"))
}

test "it doesn't start if the building has a mistake" {
  Fs.write_file("desk/building.json", `{"hours": "9 to 5"}`)
  expect main() == 1 and Log.lines.any(line => line.contains("building.json has a mistake"))
}

test "it doesn't start if a folder with bookings has lost its building" {
  run_as_written()
  Fs.write_file("desk/bookings/2027-01-09.json", `{"bookings": []}`)
  Stdin.after(1s, "q")
  expect main() == 1 and Log.lines.any(line => line.contains("building.json"))
  expect not Fs.files.has("desk/building.json")
}

test "it doesn't start if today has a setup list and no bookings file" {
  run_as_written()
  has_building = each(true, false)
  if has_building { Fs.write_file("desk/building.json", building.sample_json) }
  Fs.write_file("desk/setup/2027-03-01.txt", "The Amps")
  Stdin.after(1s, "q")
  lost = if has_building { "bookings/2027-03-01.json" } else { "building.json" }
  expect main() == 1 and Log.lines.any(line => line.contains(lost))
  expect io.read_text("desk/setup/2027-03-01.txt") == "The Amps"
  expect Fs.files.has("desk/building.json") == has_building
}

// `stet test --thorough` runs this again with each file damaged.
test "it reads a building and a day that use every part of their formats, and books there" {
  run_as_written()
  saved = `
    {"bookings": [{
      "group": {"name": "The Amps", "people": 4, "loudness": 100, "noise_limit": 60},
      "room": "Studio A", "span": "09:00-13:00", "gear": [{"kind": "Drum kit", "number": 1}]
    }, {
      "group": {"name": "Night Owls", "people": 4, "loudness": 90, "noise_limit": 60},
      "room": "Studio C", "span": "14:00-15:00", "gear": [{"kind": "Drum kit", "number": 1}],
      "begun_moves": [{
        "piece": {"kind": "Drum kit", "number": 1},
        "trip": {"from": {"room": "Studio A"}, "to": "store", "start": 780, "due": 810}
      }]
    }]}
    `
  Fs.write_file("desk/building.json", building.sample_json)
  Fs.write_file("desk/bookings/2027-03-02.json", saved)
  Stdin.after(1s, "nAl\t\t\t\t2027-03-02\t\t\t2\r\rs")
  Stdin.after(2s, "\x03")
  expect main() == 130
  list = io.read_text("desk/setup/2027-03-02.txt")
  expect list.contains("13:00  Move Drum kit #1 from Studio A to the store")
  expect list.contains("15:00  Have Studio C ready for Al")
}

// The same goes for this one.
test "it reads a day with begun moves and its own times, and the edits since, and changes it" {
  run_as_written()
  first = `{"number": 1, "seen": "2027-03-01T09:00:00", "move_minutes": {"Drum kit": 20}}`
  second = `{"number": 2, "seen": "2027-03-02T10:55:00", "move_minutes": {"Drum kit": 30}}`
  saved = `
    {"stet_version": 2, "bookings": [{
      "group": {"name": "Night Owls", "people": 4, "loudness": 90, "noise_limit": 60},
      "room": "Studio C", "span": "11:30-15:00", "gear": [{"kind": "Drum kit", "number": 1}]
    }], "progress": {"minute": 650, "begun": [[
      {"kind": "Drum kit", "number": 1},
      [{"from": "store", "to": {"room": "Studio A"}, "start": 640, "due": 660}]
    ]]}, "move_minutes": {"Drum kit": 20}, "last_edit":
    `
  Fs.write_file("desk/building.json", building.sample_json)
  Fs.write_file("desk/moving_times.json", "\{\"edits\": [{first}, {second}]}")
  Fs.write_file("desk/bookings/2027-03-02.json", "{saved}{first}}")
  Stdin.after(1s, "nAl\t\t\t\t2027-03-02\t\t\t2\r\r\x1b[Axys")
  Stdin.after(2s, "\x03")
  expect main() == 130
  list = io.read_text("desk/setup/2027-03-02.txt")
  expect list.contains("11:00  Move Drum kit #1 from Studio A to the store")
  expect list.contains("14:40  Move Drum kit #1, Drum kit #2 from the store to Studio C by 15:00")
}

// And for this one.
test "it finishes a change of date that was interrupted, and changes that booking again" {
  run_as_written()
  amps = `
    {"group": {"name": "The Amps", "people": 4, "loudness": 90, "noise_limit": 60},
     "room": "Studio A", "span": "11:00-13:00", "gear": [{"kind": "Drum kit", "number": 1}]}
    `
  record = """
    \{"from": \{"date": "2027-03-01", "booking": {amps}},
     "to": \{"date": "2027-03-02", "booking": {amps}}}
    """
  Fs.write_file("desk/building.json", building.sample_json)
  Fs.write_file("desk/bookings/unfinished-change", record)
  for day in ["01", "02"] {
    Fs.write_file("desk/bookings/2027-03-{day}.json", "\{\"bookings\": [{amps}]}")
  }

  Stdin.after(1s, "\x1b[Ce\t\t\t\t2027-03-03\r\r")
  Stdin.after(2s, "\x03")
  expect main() == 130
  expect ["01", "02", "03"].filter(
    day => io.read_text("desk/setup/2027-03-{day}.txt").contains("Amps")
  ) == ["03"]
}
