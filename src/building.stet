// The building as its owner describes it: the hours, the rooms, the walls and the gear to lend.
import json { Json }
import ./sound { Decibels }
import ./times { Minutes, Span }

// The name of a room, a kind of gear or a group. It goes on the screen and in printed lists.
pub type Name = Text where is_name(it), "can't be blank or hold control characters"

fn is_name(text: Str) -> Bool {
  text.chars.any(char => not char.is_space())
    and not text.chars.any(char => char.is_unsafe_to_print())
}

pub type People = Int where it >= 1

pub data Room { holds: People }

// One kind of portable gear. A piece takes `move_minutes` to go between any two places.
pub data Gear { count: Size, move_minutes: Minutes }

pub data Building {
  hours: Span,
  rooms: Map<Name, Room>,
  // How much quieter a sound is in one room than in another. A pair is listed either way round.
  wall_losses: Map<Text, Map<Text, Decibels>>,
  gear: Map<Name, Gear>,
}

pub Building is Json

// What a new desk starts with, for its owner to edit.
pub const sample_json: [u8] = embed "sample_building.json"

// The smallest is first.
pub fn Building.rooms_by_size(self) -> List<Name> {
  claim every room: Name { result.has(room) == @rooms.has(room) }
  claim every j in 0..result.size {
    every i in 0..j {
      result[i] != result[j]
        and (@rooms.get(result[i])?.holds else 0) <= (@rooms.get(result[j])?.holds else 0)
    }
  }

  @rooms.entry_list().sorted_by(entry => entry.value.holds).map(entry => entry.key)
}

// The building as a day with these times has it. A kind that the owner has taken out stays, with no
// pieces to lend, since some may still have to be brought back.
pub fn Building.with_moving_times(self, move_minutes: Map<Name, Minutes>) -> Building {
  claim identical(result, Building { ..self, gear: result.gear })
  claim every kind: Name {
    (result.gear.get(kind)?.count else 0) == (@gear.get(kind)?.count else 0)
      and result.gear.get(kind)?.move_minutes
        == (move_minutes.get(kind) else @gear.get(kind)?.move_minutes)
  }

  var gear = copy @gear
  for kind, minutes in move_minutes {
    gear[kind] = Gear { count: @gear.get(kind)?.count else 0, move_minutes: minutes }
  }

  Building { ..self, gear }
}

// Returns none if the table doesn't list the pair, which means that no sound gets through.
pub fn Building.loss_between(self, room: Str, other: Str) -> Decibels? {
  @listed_loss(room, other) else @listed_loss(other, room)
}

fn Building.listed_loss(self, room: Str, other: Str) -> Decibels? {
  (try @wall_losses.get(room)).get(other)
}

pub type Mistake =
  | no_rooms
  | unknown_room(Text)
  | own_neighbor(Text)
  | two_losses(Text, Text)
  | night_too_short(gear: Text)

pub Mistake is Shown {
  fn text(self) -> Text {
    match self {
      :no_rooms => "there are no rooms"
      :unknown_room(room) => "wall_losses names {room}, which isn't a room"
      :own_neighbor(room) => "wall_losses has a wall between {room} and itself"
      :two_losses(room, other) => "the wall between {room} and {other} has two different losses"
      :night_too_short(gear) => "the night is too short to put away {gear} and fetch it again"
    }
  }
}

// It's strict, because a misspelled room would otherwise make a wall soundproof.
pub fn Building.parse(contents: [u8]) -> Building {
  building = json.decode_strict<Building>(contents)
  if building.rooms.is_empty() { fail Mistake.no_rooms }
  building.check_walls()

  // This is what lets each day be scheduled by itself.
  night = times.minutes_per_day - building.hours.length()
  for name, gear in building.gear {
    if 2 * gear.move_minutes > night { fail Mistake.night_too_short(name) }
  }

  building
}

fn Building.check_walls(self) {
  for room, losses in @wall_losses {
    if not @rooms.has(room) { fail Mistake.unknown_room(room) }
    for other, loss in losses {
      if not @rooms.has(other) { fail Mistake.unknown_room(other) }
      if other == room { fail Mistake.own_neighbor(room) }
      if @loss_between(other, room) != loss { fail Mistake.two_losses(room, other) }
    }
  }
}
