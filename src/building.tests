fn edited(from: Str, to: Str) -> Building {
  expect sample_json.contains(from)
  Building.parse(sample_json.replace(from, to))
}

test "a wall's loss is the same both ways, and a pair that isn't listed has none" {
  building = Building.parse(sample_json)
  expect building.loss_between("Studio A", "Studio B") == 50
  expect building.loss_between("Studio B", "Studio A") == 50
  expect building.loss_between("Studio A", "Drum Booth") is none
}

test "a mistake in the table of walls is named" {
  expect edited(`"Studio B": 50`, `"Studio b": 50`) fails Mistake.unknown_room("Studio b")
  expect edited(`"Studio A": { "Studio B"`, `"A": { "Studio B"`) fails Mistake.unknown_room("A")
  expect edited(`"Studio B": 50`, `"Studio A": 50`) fails Mistake.own_neighbor("Studio A")
  expect edited(`"Studio B": 50`, `"Live Room": 50`) fails Mistake.two_losses(
    "Live Room",
    "Studio A",
  )
}

test "a second row for a room can't hide the first" {
  expect edited(`"Studio A": { "Studio B"`, `"Live Room": { "Studio B"`) fails json.Error { .. }
}

test "figures that make no sense are refused" {
  expect edited(`"holds": 12`, `"holds": 0`) fails json.Error { .. }
  expect edited(`"Studio B": 50`, `"Studio B": -1`) fails json.Error { .. }
  expect edited("09:00-23:00", "09:00-08:00") fails json.Error { .. }
  expect edited(`"Keyboard"`, each(`" "`, `"Key\u001bboard"`)) fails json.Error { .. }
}

test "a building needs a room" {
  empty = `{"hours": "09:00-17:00", "rooms": {}, "wall_losses": {}, "gear": {}}`
  expect Building.parse(empty) fails Mistake.no_rooms
}

test "one day's moves can't run into the next day's" {
  _ = edited("09:00-23:00", "01:00-24:00")
  expect edited("09:00-23:00", "00:59-24:00") fails Mistake.night_too_short("Drum kit")
}
