// Groups and bookings in the sample building, for the other tests.
import time { Date }
import zone { LocalTime }
import ./booking { Booking, Group, Piece, Request }
import ./building { Building, Name }
import ./schedule { Schedule }
import ./times { Span }

pub const friday = Date { year: 2027, month: 1, day: 8 }
pub const saturday = Date { ..friday, day: 9 }

// The minute may be on the day before or after.
pub fn on_friday(minute: Int) -> LocalTime {
  midnight = LocalTime {
    date: friday,
    time: time.TimeOfDay { hour: 0, minute: 0, second: 0, ms: 0 },
  }

  midnight.plus(1m * minute) else panic("that's near Friday")
}

pub fn friday_at(clock: Str) -> LocalTime {
  on_friday(Int(times.Time.read(clock) else panic("{clock} isn't a time")))
}

pub const drummer = Group { name: "Dana", people: 1, loudness: 105, noise_limit: 65 }
pub const band = Group { name: "The Amps", people: 4, loudness: 100, noise_limit: 60 }
pub const trio = Group { name: "Blue Trio", people: 3, loudness: 83, noise_limit: 50 }
pub const quartet = Group { name: "Elm Quartet", people: 4, loudness: 80, noise_limit: 35 }

pub const keyboard = Piece { kind: "Keyboard", number: 1 }

pub fn span_of(text: Str) -> Span { Span.read(text) else panic("{text} isn't a span") }

pub fn booked(group: Group, room: Name, span: Str, gear: [Piece] = []) -> Booking {
  Booking { group, room, span: span_of(span), gear }
}

pub fn sample_building() -> Building { Building.parse(building.sample_json) }

pub fn schedule_of(bookings: [Booking]) -> Schedule {
  var day = Schedule.new(sample_building())
  for each_booking in bookings { day.add(each_booking) }
  day
}

type Loudness = Int where 70 <= it <= 110
type Limit = Int where 30 <= it <= 65
type Fives = Int where 0 <= it <= 48
type Few = Int where 0 <= it <= 2

// A generated visitor to the desk. They all want the same afternoon, so that they often collide.
pub data Caller {
  people: Few,
  loudness: Loudness,
  noise_limit: Limit,
  start: Fives,
  length: Fives,
  drum_kits: Few,
  guitar_amps: Few,
  choice: u8,  // which of the offers they take
}

pub fn Caller.request(self, name: Name) -> Request {
  start = 12 * 60 + 5 * @start
  Request {
    group: Group { name, people: 2 + 4 * @people, loudness: @loudness, noise_limit: @noise_limit },
    span: Span.between(start, start + 20 + 2 * @length) else panic("that's in the afternoon"),
    gear: Map.of_pairs([("Drum kit", @drum_kits), ("Guitar amp", @guitar_amps)]),
  }
}
