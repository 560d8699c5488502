// Where each piece of gear goes in a day. The trips that have begun are saved, and the rest are
// worked out from where those leave it. The bookings needn't pass the check, since one that no
// longer fits can be canceled while its gear is out.
import ./booking { Booking, Piece, Place, Trip }
import ./building { Building }
import ./move_rules
import ./rules
import ./times { Minutes }

// No two dates are this many minutes apart. It keeps a damaged file from causing an overflow.
const far = 1 << 40

// Counted from the start of the day.
type Minute = Int where -far <= it <= far
type FreeMinute = Int where -far <= it <= far + times.minutes_per_day

// How far the staff had got by `minute`: each piece that had left the store, with its begun trips.
pub data Progress { minute: Minute = -far, begun: Map<Piece, List<Trip>> = Map() }
  where every _, trips in begun {
    not trips.is_empty() and every trip in trips { trip.start < minute }
  }

// A place that a piece can leave from the minute `free`.
pub data Stop { place: Place, free: FreeMinute }

// A day never goes back, even if the clock does, since that would forget moves that have begun.
pub fn Progress.at(self, now: Int, building: Building, bookings: [Booking]) -> Progress {
  claim result.minute == max(now, @minute)
  claim if rules.all_hold(building, bookings, self) {
    move_rules.catches_up(building, bookings, self, result)
  }

  minute = max(now, @minute)
  var begun = Map<Piece, List<Trip>>()
  pieces = pieces_lent(bookings, self)
  for at, piece in pieces {
    invariant if rules.all_hold(building, bookings, self) {
      every other: Piece {
        move_rules.listed_in(begun, other)
          == if pieces[..at].has(other) {
            move_rules.begun_by(move_rules.trips(building, bookings, self, other), minute)
          } else {
            []
          }
      }
    }

    // On a day that fails the check, a trip can be listed for a minute before the one it follows.
    trips = trips_of(building, bookings, self, piece)
    count = trips.find_where(trip => not trip.has_begun(minute)) else trips.size
    proof move_rules.first_to_come_splits(building, bookings, self, piece, minute, count)
    if count > 0 { begun[piece] = trips[..count] }
  }

  prove every piece: Piece {
    pieces.has(piece) or move_rules.trips(building, bookings, self, piece).is_empty()
  } by {
    move_rules.idle_piece_stays(building, bookings, self, piece)
  }

  Progress { minute, begun }
}

pub fn Progress.last_trip(self, piece: Piece) -> Trip? {
  claim result == move_rules.listed_in(@begun, piece).last()

  (try @begun.get(piece)).last()
}

// Where its begun trips leave a piece.
pub fn Progress.stop(self, piece: Piece, move_minutes: Minutes) -> Stop {
  claim result == move_rules.first_stop(move_minutes, self, piece)

  last = @last_trip(piece) else return Stop { place: :store, free: @minute }
  Stop { place: last.to, free: max(@minute, last.start + move_minutes) }
}

// One that's on its way back is still out.
pub fn Progress.is_out(self, piece: Piece, move_minutes: Minutes) -> Bool {
  @stop(piece, move_minutes) != Stop { place: :store, free: @minute }
}

pub fn Stop.after(booked: Booking) -> Stop {
  Stop { place: :room(booked.room), free: Int(booked.span.end) }
}

// Those that have moved come first, so that their lines on the list keep their order. The rest are
// in order of their first use.
pub fn pieces_lent(bookings: [Booking], progress: Progress) -> List<Piece> {
  claim every piece, _ in progress.begun { result.has(piece) }
  claim every booked in bookings {
    every piece in booked.gear { result.has(piece) }
  }

  var lent = Set.of(progress.begun.keys())
  in_order = bookings.sorted_by(booked => booked.span.start)
  for at, booked in in_order {
    invariant every piece, _ in progress.begun { lent.has(piece) }
    invariant every earlier in in_order[..at] {
      every piece in earlier.gear { lent.has(piece) }
    }

    lent.extend(booked.gear)
  }

  lent.keys()
}

// One piece's trips, in order. It starts and ends the day in the store.
pub fn trips_of(
  building: Building,
  bookings: [Booking],
  progress: Progress,
  piece: Piece,
) -> List<Trip> {
  claim if rules.all_hold(building, bookings, progress) {
    result == move_rules.trips(building, bookings, progress, piece)
  }

  unfinished = bookings_of(bookings, piece, progress.minute)
  proof move_rules.users_have_one_order(
    building, bookings, progress, piece, progress.minute, unfinished,
  )
  route(moving_time(building, piece), progress, piece, unfinished)
}

fn route(
  move_minutes: Minutes,
  progress: Progress,
  piece: Piece,
  unfinished: [Booking],
) -> List<Trip> {
  claim result == move_rules.whole_route(move_minutes, progress, piece, unfinished)

  var trips: List<Trip> = progress.begun.get(piece) else []
  for at in 0..unfinished.size + 1 {
    invariant trips == move_rules.route_to(move_minutes, progress, piece, unfinished, at - 1)

    stop = if at == 0 { progress.stop(piece, move_minutes) } else { Stop.after(unfinished[at - 1]) }
    trips += stop.trips_to(unfinished.get(at), move_minutes)
  }

  trips
}

// With no booking to follow, they lead to the store.
fn Stop.trips_to(self, following: read Booking?, move_minutes: Minutes) -> List<Trip> {
  claim result == move_rules.between(move_minutes, self, following)

  var trips = List<Trip>(), place = @place
  if @departure(following, move_minutes) is some(trip) {
    place = trip.to
    trips.push(trip)
  }

  if following is some(next) and place != :room(next.room) {
    due = Int(next.span.start)
    trips.push(Trip { from: place, to: :room(next.room), start: due - move_minutes, due })
  }

  trips
}

// The trip that takes a piece out of a room, or none if it stays for the next booking or is in the
// store. It goes back to the store if there's time to spare.
pub fn Stop.departure(self, following: read Booking?, move_minutes: Minutes) -> Trip? {
  claim result == move_rules.leaving(move_minutes, self, following)

  if @place is :store { return none }
  put_away = Trip { from: @place, to: :store, start: @free, due: @free + move_minutes }
  next = following else return put_away
  if Int(next.span.start) - @free > 2 * move_minutes { return put_away }
  if @place == :room(next.room) { return none }
  Trip { from: @place, to: :room(next.room), start: @free, due: Int(next.span.start) }
}

// Those that have the piece and don't end before `from`, in order of their start.
pub fn bookings_of(bookings: [Booking], piece: Piece, from: Int) -> List<Booking> {
  bookings
    .filter(booked => booked.gear.has(piece) and from <= Int(booked.span.end))
    .sorted_by(booked => booked.span.start)
}

// A booking that doesn't fit may have a kind that the day has never had a time for.
pub fn moving_time(building: Building, piece: Piece) -> Minutes {
  building.gear.get(piece.kind)?.move_minutes else 0
}
