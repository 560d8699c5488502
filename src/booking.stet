// What a group asks for, and what the desk promises it.
import time { Date }
import ./building { Name, People }
import ./sound { Decibels }
import ./times { Span }

// `noise_limit` is the most sound from other rooms that the group can rehearse with.
pub data Group { name: Name, people: People, loudness: Decibels, noise_limit: Decibels }

pub fn Group.headcount(self) -> Text { @people.with_noun("person", "people") }

// `gear` says how many pieces of each kind the group wants to borrow.
pub data Request { group: Group, span: Span, gear: Map<Name, Size> = Map() }

// One piece of gear. The pieces of a kind are numbered from 1.
pub data Piece { kind: Name, number: Int }

pub fn Piece.label(self) -> Text { "{@kind} #{@number}" }

pub fn labels(pieces: [Piece]) -> Text { pieces.map(piece => piece.label()).join(", ") }

pub type Place = store | room(Name)

pub fn Place.label(self) -> Text {
  match self {
    :store => "the store"
    :room(name) => name
  }
}

// Times here are minutes since midnight, and may fall outside the opening hours.
pub data Trip { from: Place, to: Place, start: Int, due: Int }

// In the minute that it's listed for, a trip can still change.
pub fn Trip.has_begun(self, now: Int) -> Bool { @start < now }

pub data Move { piece: Piece, trip: Trip }

pub data Booking { group: Group, room: Name, span: Span, gear: List<Piece> }

pub fn Booking.label(self) -> Text { "{@group.name} ({@room}, {@span})" }

// A day's file gives the date for all of its bookings. Anywhere else, one needs its own.
pub data Dated { date: Date, booking: Booking }
