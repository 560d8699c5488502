// What the search owes a group, stated for the prover. None of it calls the search's code.
import ./booking { Booking }
import ./building { Name }
import ./search { Request }

// It has as many pieces of each kind as were asked for, and none of any other kind.
pub spec fn has_gear_asked_for(request: Request, offer: Booking) -> Bool {
  every kind: Name {
    offer.gear.count(piece => piece.kind == kind) == (request.gear.get(kind) else 0)
  }
}
