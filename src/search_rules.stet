// What the search owes a group, stated for the prover. None of it calls the search's code.
import ./booking { Booking, Piece }
import ./building { Name }
import ./move_rules
import ./schedule { Schedule }
import ./search { Request }
import ./times { Span }

// It has as many pieces of each kind as were asked for, and none of any other kind.
pub spec fn has_gear_asked_for(request: Request, offer: Booking) -> Bool {
  every kind: Name {
    offer.gear.count(piece => piece.kind == kind) == (request.gear.get(kind) else 0)
  }
}

pub spec fn can_lend(day: Schedule, piece: Piece, room: Name, span: Span, now: Int) -> Bool {
  move_rules.is_free(day.building, day.bookings, piece, room, span)
    and move_rules.is_within_reach(day.building, day.bookings, piece, room, span, now)
}
