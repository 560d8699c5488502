// Lemmas about choosing pieces, chiefly why the search needn't look at all that the building owns.
part of search_rules

// No piece after `last` is booked, and none of them up to `count` has moved.
pub spec fn none_lent_between(day: Schedule, kind: Name, last: Int, count: Int) -> Bool {
  (every booked in day.bookings {
    every piece in booked.gear {
      if piece.kind == kind { piece.number <= last }
    }
  })
    and every piece, _ in day.progress.begun {
      if piece.kind == kind { not last < piece.number <= count }
    }
}

// The pieces that were never lent are all free, and either all or none of them can come in time.
proof fn idle_pieces_are_alike(
  day: Schedule,
  kind: Name,
  last: Size,
  count: Size,
  room: Name,
  span: Span,
) {
  require none_lent_between(day, kind, last, count), last <= count
  decreases count

  spec minutes = day.building.gear.get(kind)?.move_minutes else 0
  claim free_among(day, pieces(kind, count), room, span).size
    == free_among(day, pieces(kind, last), room, span).size + count - last
  claim count_lendable(day, pieces(kind, count), room, span)
    == count_lendable(day, pieces(kind, last), room, span)
      + if day.progress.minute + minutes <= Int(span.start) { count - last } else { 0 }

  if count > last {
    idle_pieces_are_alike(day, kind, last, count - 1, room, span)
    piece = Piece { kind, number: count }
    prove move_rules.is_free(day.building, day.bookings, piece, room, span)
    prove can_lend(day, piece, room, span) == (day.progress.minute + minutes <= Int(span.start))
  }
}

// A shortage among the lent pieces and `wanted` more is the same shortage among all of them.
pub proof fn few_pieces_are_enough(
  day: Schedule,
  kind: Name,
  last: Size,
  wanted: Size,
  count: Size,
  room: Name,
  span: Span,
) {
  require none_lent_between(day, kind, last, count), last <= count

  spec few = pieces(kind, min(count, last + wanted))
  claim if free_among(day, few, room, span).size < wanted { count < last + wanted }
  claim if count_lendable(day, few, room, span) < wanted {
    count_lendable(day, pieces(kind, count), room, span) < wanted
  }

  claim free_among(day, few, room, span).size
    <= free_among(day, pieces(kind, count), room, span).size

  idle_pieces_are_alike(day, kind, last, min(count, last + wanted), room, span)
  idle_pieces_are_alike(day, kind, last, count, room, span)
}

pub proof fn kinds_add_up(
  day: Schedule,
  chosen: [Piece],
  more: [Piece],
  kind: Name,
  room: Name,
  span: Span,
) {
  require can_lend_all(day, chosen, room, span), can_lend_all(day, more, room, span)
  require chosen.count(piece => piece.kind == kind) == 0, every piece in more { piece.kind == kind }
  claim can_lend_all(day, chosen + more, room, span)
}

pub spec fn are_by_size(day: Schedule, offers: [Booking]) -> Bool {
  every j in 0..offers.size {
    every i in 0..j {
      size_of(day.building, offers[i].room) <= size_of(day.building, offers[j].room)
    }
  }
}
