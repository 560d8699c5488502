// The edits that the building's owner makes to building.json, for the other tests. Each adds to
// those before it, and works even while the fake disk is full or failing.
import json
import system { FakeDisk }
import ./building { Building, Gear, Name, People, Room }
import ./sound { Decibels }
import ./times { Minutes }

with Fs, Disk, FileInfo, FileControl = FakeDisk.new()

const building_file = "desk/building.json"

pub fn set_room_size(room: Name, holds: People) {
  edit_building(described => described.rooms[room].holds = holds)
}

// The wall has to be listed under `room` already.
pub fn set_wall_loss(room: Name, other: Name, loss: Decibels) {
  edit_building(described => described.wall_losses[room][other] = loss)
}

pub fn set_gear_count(kind: Name, count: Size) {
  edit_building(described => described.gear[kind].count = count)
}

pub fn set_moving_time(kind: Name, minutes: Minutes) {
  edit_building(described => described.gear[kind].move_minutes = minutes)
}

pub fn add_room(room: Name, holds: People) {
  edit_building(described => described.rooms[room] = Room { holds })
}

pub fn add_gear(kind: Name, count: Size, move_minutes: Minutes) {
  edit_building(described => described.gear[kind] = Gear { count, move_minutes })
}

// Renames a room or a kind of gear, wherever the file has it.
pub fn rename(name: Name, new_name: Name) {
  expect current_json().contains("\"{name}\"")
  Fs.write_file(building_file, current_json().replace("\"{name}\"", "\"{new_name}\""))
}

// Starts again, with a building that has only these rooms, no wall losses and no gear.
pub fn describe_rooms(names: [Text], holds: People = 4) {
  edit_building(described => {
    described = Building { ..described, rooms: Map(), wall_losses: Map(), gear: Map() }
    for name in names { described.rooms[name] = Room { holds } }
  })
}

fn edit_building(update: fn(edit Building)) {
  var described = json.decode<Building>(current_json())
  update(edit described)
  Fs.write_file(building_file, json.encode(described))
}

fn current_json() -> List<u8> { Fs.files.get(building_file) else building.sample_json }
