// Recording the owner's edits to the moving times.
import io
import sim
import system { FakeDisk, FakeLog }
import tasks
import ../building
import ../fixtures { friday }
import ../store { Trouble, cancel, prepare, read_history, record_edit }
import ./helpers { book_kit, contents, moving_time, record_moving_time }

with Fs, Disk, FileInfo, FileControl = FakeDisk.new(), Log = FakeLog.new()

test "a day keeps its old time through a cancellation and an edit to another kind" {
  _ = prepare("desk")
  amps = book_kit("Studio A", "11-13", 0)
  record_moving_time("Drum kit", 60, 10 * 60 + 15)
  _ = cancel("desk", friday, amps, 10 * 60 + 15)
  record_moving_time("PA system", 25, 10 * 60 + 16)
  expect moving_time("Drum kit") == 30 and moving_time("PA system") == 25

  record_moving_time("Drum kit", 40, 10 * 60 + 17)
  expect moving_time("Drum kit") == 40
}

test "a damaged record of edits is left as it is, and edits still count once it's deleted" {
  _ = prepare("desk")
  for minutes in [10, 20, 30] { record_moving_time("Drum kit", minutes, 0) }
  _ = book_kit("Studio A", "11-13", 0)
  io.save("desk/moving_times.json", "[")
  expect record_moving_time("Drum kit", 40, 0) fails Trouble.bad_file("moving_times.json", _)
  expect contents("desk/moving_times.json") == "["

  io.remove("desk/moving_times.json")
  record_moving_time("Drum kit", 40, 0)
  expect moving_time("Drum kit") == 40
}

test "whatever fails, desks that see an edit together record it once" {
  _ = prepare("desk")
  record_moving_time("Drum kit", 20, 0)

  // This puts back the sample's 30. After an edit by `owner`, the simulation tries far fewer
  // faults.
  io.save("desk/building.json", building.sample_json)
  simulate(() => sim.with_crashes(() => {
    _ = tasks.map_index(2, desk => record_edit("desk", fixtures.on_friday(desk)) catch _ {})
  }))

  Disk.restart(Sim.below(9))
  record_edit("desk", fixtures.on_friday(2))
  expect read_history("desk").edits.map(recorded => recorded.move_minutes["Drum kit"]) == [20, 30]
}
