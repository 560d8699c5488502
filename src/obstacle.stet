// Why a request can't have a room. Every case holds the room, gear or neighbor that's the cause,
// and its text names it.
import ./booking { Move }
import ./building { Name }
import ./refusal { Hold, Refusal }
import ./times { Minutes, Span }

pub type Obstacle =
  | refused(Refusal)
  | time_passed(room: Name, span: Span)
  | end_passed(room: Name, span: Span)  // only when a booking that's under way is changed
  | too_few_owned(kind: Name, wanted: Size, owned: Size)
  | too_few_free(kind: Name, wanted: Size, free: Size, holds: List<Hold>)
  | too_late_to_move(kind: Name, move_minutes: Minutes, under_way: List<Move>)

pub Obstacle is Shown {
  fn text(self) -> Text {
    match self {
      :refused(reason) => "{reason}"
      :time_passed(room, span) => "It's too late to book {room} from {span.start}."
      :end_passed(room, span) => "It's too late for {room}'s booking to end at {span.end}."
      :too_few_owned(kind, wanted, owned) =>
        "{kind}: {wanted} wanted, but the building has {owned}."
      :too_few_free(kind, wanted, free, holds) =>
        "{kind}: {wanted} wanted, {free} free. " + holds.map(hold => hold.sentence()).join(" ")
      :too_late_to_move(kind, move_minutes, under_way) =>
        "{kind} takes {move_minutes} min to move, so it can't get there in time."
          + under_way.map(move => " {under_way_sentence(move, move_minutes)}").join("")
    }
  }
}

fn under_way_sentence(move: Move, move_minutes: Minutes) -> Text {
  arrival = times.clock_text(move.trip.start + move_minutes)
  "{move.piece.label()} is on its way to {move.trip.to.label()} until {arrival}."
}
