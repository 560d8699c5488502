// How the two kinds of old day file are read. Today's desks write neither, but a day stays in its
// old form for as long as nobody saves it, and keeps a gap even then.
part of saved_day

// Version 1 files have no "stet_version". They kept a begun move with a booking, and not with the
// day. `upgrade` runs as one is decoded, and `finish_upgrade` once the building is known.

pub SavedDay is Json {
  is_saved = true
  version = 2

  fn upgrade(take old: SavedDayV1) -> SavedDay {
    SavedDay {
      bookings: old.bookings.map(booked => Booking {
        group: booked.group,
        room: booked.room,
        span: booked.span,
        gear: booked.gear,
      }),
      kept_moves: old.bookings.flat_map(booked => booked.begun_moves),
    }
  }
}

data SavedDayV1 { bookings: List<BookingV1> }
pub SavedDayV1 is Json

// `begun_moves` had taken its pieces from the groups before, by the time that it was made.
data BookingV1 {
  group: Group,
  room: Name,
  span: Span,
  gear: List<Piece>,
  begun_moves: List<Move> = [],
}

// If a move had begun, then so had every earlier one.
fn SavedDay.finish_upgrade(edit self, described: Building) {
  claim @bookings == old @bookings

  kept = @kept_moves.take() else return
  building = described.with_moving_times(@move_minutes)
  for move in kept
      .filter(each_move => @ends_a_booking(each_move))
      .sorted_by(each_move => each_move.trip.start) {
    @progress = @progress.at(move.trip.start + 1, building, @bookings)
    earlier = (@progress.begun.get(move.piece) else []).filter(trip => trip.start < move.trip.start)

    // allow(slow-guard): it costs less than working out the progress did.
    @progress.begun[move.piece] = earlier + [move.trip]
  }
}

// Version 1 left a move in the file, but off the list, if the group that it left was canceled.
fn SavedDay.ends_a_booking(self, move: Move) -> Bool {
  @bookings.any(
    booked => booked.gear.has(move.piece)
      and move.trip.from == :room(booked.room)
      and move.trip.start == Int(booked.span.end)
  )
}

// Early version 2 files look like today's, and are from before a booking could be changed. On a day
// that failed the check, those desks left out a move that was waiting for an overdue one to arrive.
// This is whether that explains why `trip` doesn't start where `last` ended.
fn is_early_version_2_gap(last: Trip, trip: Trip, move_minutes: Minutes) -> Bool {
  arrival = last.start + move_minutes
  last.due < arrival and trip.start < arrival
}
