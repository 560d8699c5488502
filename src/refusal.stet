// Why a booking can't be made. Every case holds the room, gear or neighbor that's the cause, and
// its text names it.
import ./booking { Booking, Piece, Trip }
import ./building { Name, People }
import ./noise { Noise }
import ./times { Minutes, Span }

pub type Refusal =
  | no_such_room(Name)
  | too_small(room: Name, holds: People)
  | closed(room: Name, hours: Span)
  | room_taken(holder: Booking)
  | no_such_piece(Piece)
  | piece_listed_twice(Piece)
  | piece_taken(Hold)
  | piece_late(piece: Piece, last_begun: Trip?, move_minutes: Minutes)
  | too_noisy(Noise)      // for the new group
  | would_disturb(Noise)  // a group that's already booked

// A booking that has a piece, and the time that the piece would need to move from or to it.
pub data Hold { piece: Piece, holder: Booking, move_minutes: Minutes }

pub Refusal is Shown {
  fn text(self) -> Text {
    match self {
      :no_such_room(room) => "The building has no room called {room}."
      :too_small(room, holds) => "{room} only holds {holds}."
      :closed(room, hours) => "{room} is only open {hours}."
      :room_taken(holder) => "{holder.room} is booked by {holder.group.name}, {holder.span}."
      :no_such_piece(piece) => "The building has no {piece.label()}."
      :piece_listed_twice(piece) => "{piece.label()} is listed twice."
      :piece_taken(hold) => hold.sentence()
      :piece_late(piece, last_begun, move_minutes) => late_sentence(piece, last_begun, move_minutes)
      :too_noisy(noise) => "{noise.listener.room} is too noisy: {noise_sentence(noise)}"
      :would_disturb(noise) => "It would disturb {noise.listener.label()}: {noise_sentence(noise)}"
    }
  }
}

pub fn Hold.sentence(self) -> Text {
  moving = if @move_minutes > 0 { " and takes {@move_minutes} min to move" } else { "" }
  "{@piece.label()} is with {@holder.label()}{moving}."
}

fn late_sentence(piece: Piece, last_begun: Trip?, move_minutes: Minutes) -> Text {
  whereabouts: Text = match last_begun {
    some(trip) => "left for {trip.to.label()} at {times.clock_text(trip.start)}"
    none => "is in the store"
  }

  "{piece.label()} {whereabouts} and takes {move_minutes} min to move, so it would be late."
}

fn noise_sentence(noise: Noise) -> Text {
  level = noise.level() else panic("silence is within every limit")
  sources =
    noise.leaks.map(leak => "{leak.source.group.name} in {leak.source.room} ({leak.level} dB)")
  limit = noise.listener.group.noise_limit
  "{level} dB at {noise.time} against a limit of {limit}, from {sources.join(" and ")}."
}
