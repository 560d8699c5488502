// Groups and bookings in the sample building, for the other tests.
import ./booking { Booking, Group, Piece }
import ./building { Building, Name }
import ./schedule { Schedule }
import ./times { Span }

pub const drummer = Group { name: "Dana", people: 1, loudness: 105, noise_limit: 65 }
pub const band = Group { name: "The Amps", people: 4, loudness: 100, noise_limit: 60 }
pub const trio = Group { name: "Blue Trio", people: 3, loudness: 83, noise_limit: 50 }
pub const quartet = Group { name: "Elm Quartet", people: 4, loudness: 80, noise_limit: 35 }

pub const keyboard = Piece { kind: "Keyboard", number: 1 }

pub fn span_of(text: Str) -> Span { Span.read(text) else panic("{text} isn't a span") }

pub fn booked(group: Group, room: Name, span: Str, gear: [Piece] = []) -> Booking {
  Booking { group, room, span: span_of(span), gear }
}

pub fn sample_building() -> Building { Building.parse(building.sample_json) }

pub fn schedule_of(bookings: [Booking]) -> Schedule {
  var day = Schedule.new(sample_building())
  for each_booking in bookings { day.add(each_booking) }
  day
}
