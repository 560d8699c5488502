// The staff's list for a day: what to carry where, and who to get each room ready for.
import ./booking { Booking, Piece }
import ./building { Name }
import ./schedule { Schedule }
import ./times { clock_text }

type Place = store | room(Name)

fn Place.label(self) -> Text {
  match self {
    :store => "the store"
    :room(name) => name
  }
}

// Times here are minutes since midnight, and may fall outside the opening hours.
data Trip { from: Place, to: Place, start: Int, due: Int }

pub data Job { minute: Int, text: Text }

// In order of time. A move comes before a room's setup in the same minute.
pub fn jobs(day: Schedule) -> List<Job> {
  var listed =
    loads(day).map((trip, pieces) => Job { minute: trip.start, text: move_text(trip, pieces) })
  for booked in day.bookings {
    listed.push(Job { minute: Int(booked.span.start), text: ready_text(booked) })
  }

  listed.sort_by(job => job.minute)
  listed
}

// The pieces to carry on each trip.
fn loads(day: Schedule) -> Map<Trip, List<Piece>> {
  var users = Map<Piece, List<Booking>>()
  for booked in day.bookings.sorted_by(each_booking => each_booking.span.start) {
    for piece in booked.gear { users.get_or_insert(piece, []).push(copy booked) }
  }

  var carried = Map<Trip, List<Piece>>()
  for piece, bookings in users {
    gear = day.building.gear.get(piece.kind) else panic("a schedule only lends gear that's owned")
    for trip in route(bookings, gear.move_minutes) {
      carried.get_or_insert(trip, []).push(copy piece)
    }
  }

  carried
}

// One piece's trips, given its bookings in order. It starts and ends the day in the store, and goes
// back there between two bookings if there's time to spare.
fn route(bookings: [Booking], move_minutes: Int) -> List<Trip> {
  var trips = List<Trip>()
  for at, booked in bookings {
    here = Place.room(booked.room)
    (start, end) = (Int(booked.span.start), Int(booked.span.end))
    if not (bookings.get(at - 1) is some(previous)
        and goes_direct(previous, booked, move_minutes)) {
      trips.push(Trip { from: :store, to: here, start: start - move_minutes, due: start })
    }

    if bookings.get(at + 1) is some(next) and goes_direct(booked, next, move_minutes) {
      if next.room == booked.room { continue }
      trips.push(Trip { from: here, to: :room(next.room), start: end, due: Int(next.span.start) })
    } else {
      trips.push(Trip { from: here, to: :store, start: end, due: end + move_minutes })
    }
  }

  trips
}

fn goes_direct(first: Booking, second: Booking, move_minutes: Int) -> Bool {
  first.span.gap_to(second.span) <= 2 * move_minutes
}

fn move_text(trip: Trip, pieces: [Piece]) -> Text {
  deadline = if trip.to is :store { "" } else { " by {clock_text(trip.due)}" }
  "Move {booking.labels(pieces)} from {trip.from.label()} to {trip.to.label()}{deadline}"
}

fn ready_text(booked: Booking) -> Text {
  people = booked.group.headcount()
  gear = if booked.gear.is_empty() { "" } else { " with {booking.labels(booked.gear)}" }
  "Have {booked.room} ready for {booked.group.name} ({people}, until {booked.span.end}){gear}"
}
