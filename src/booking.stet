// What the desk promises a group.
import ./building { Name, People }
import ./sound { Decibels }
import ./times { Span }

// `noise_limit` is the most sound from other rooms that the group can rehearse with.
pub data Group { name: Name, people: People, loudness: Decibels, noise_limit: Decibels }

pub fn Group.headcount(self) -> Text { @people.with_noun("person", "people") }

// One piece of gear. The pieces of a kind are numbered from 1.
pub data Piece { kind: Name, number: Int }

pub fn Piece.label(self) -> Text { "{@kind} #{@number}" }

pub fn labels(pieces: [Piece]) -> Text { pieces.map(piece => piece.label()).join(", ") }

pub data Booking { group: Group, room: Name, span: Span, gear: List<Piece> }

pub fn Booking.label(self) -> Text { "{@group.name} ({@room}, {@span})" }
