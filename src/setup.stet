// The staff's list for a day: what to carry where, and who to get each room ready for.
import ./booking { Booking, Piece, Trip }
import ./move_rules
import ./route
import ./schedule { Schedule }
import ./times { clock_text }

pub data Job { minute: Int, text: Text }

// In order of time. A move comes before a room's setup in the same minute.
pub fn jobs(day: Schedule) -> List<Job> {
  claim every booked in day.bookings {
    result.has(Job { minute: Int(booked.span.start), text: ready_text(booked) })
  }

  claim every trip, pieces in loads(day) {
    result.has(Job { minute: trip.start, text: move_text(trip, pieces) })
  }

  claim result.size == day.bookings.size + loads(day).size
  claim every at in 1..result.size { result[at - 1].minute <= result[at].minute }

  var listed =
    loads(day).map((trip, pieces) => Job { minute: trip.start, text: move_text(trip, pieces) })
  for booked in day.bookings {
    listed.push(Job { minute: Int(booked.span.start), text: ready_text(booked) })
  }

  listed.sort_by(job => job.minute)
  listed
}

// The pieces to carry on each trip.
fn loads(day: Schedule) -> Map<Trip, List<Piece>> {
  claim every trip: Trip {
    every piece: Piece { carries(result, trip, piece) == is_due(day, trip, piece) }
  }

  var carried = Map<Trip, List<Piece>>()
  pieces = route.pieces_lent(day.bookings, day.progress)
  for at, piece in pieces {
    invariant every trip: Trip {
      every other: Piece {
        carries(carried, trip, other) == (pieces[..at].has(other) and is_due(day, trip, other))
      }
    }

    load(edit carried, piece, route.trips_of(day.building, day.bookings, day.progress, piece))
  }

  prove every piece: Piece {
    pieces.has(piece)
      or move_rules.trips(day.building, day.bookings, day.progress, piece).is_empty()
  } by {
    move_rules.idle_piece_stays(day.building, day.bookings, day.progress, piece)
  }

  carried
}

spec fn carries(carried: Map<Trip, List<Piece>>, trip: Trip, piece: Piece) -> Bool {
  carried.get(trip) is some(pieces) and pieces.has(piece)
}

spec fn is_due(day: Schedule, trip: Trip, piece: Piece) -> Bool {
  move_rules.trips(day.building, day.bookings, day.progress, piece).has(trip)
}

fn load(edit carried: Map<Trip, List<Piece>>, piece: Piece, trips: [Trip]) {
  claim every trip: Trip {
    every other: Piece {
      carries(carried, trip, other)
        == (carries(old carried, trip, other) or (other == piece and trips.has(trip)))
    }
  }

  for trip in trips { carried.get_or_insert(trip, []).push(copy piece) }
}

fn move_text(trip: Trip, pieces: [Piece]) -> Text {
  deadline = if trip.to is :store { "" } else { " by {clock_text(trip.due)}" }
  night = if trip.start < 0 { "The night before: " } else { "" }
  "{night}Move {booking.labels(pieces)} from {trip.from.label()} to {trip.to.label()}{deadline}"
}

fn ready_text(booked: Booking) -> Text {
  people = booked.group.headcount()
  gear = if booked.gear.is_empty() { "" } else { " with {booking.labels(booked.gear)}" }
  "Have {booked.room} ready for {booked.group.name} ({people}, until {booked.span.end}){gear}"
}
