// What a day's file holds today, which is version 2. The part says how older files are read.
part old_formats

import json { Json }
import time { Date }
import ./booking { Booking, Group, Move, Piece, Trip }
import ./building { Building, Name }
import ./move_rules
import ./moving_times { Edit, History }
import ./route { Progress }
import ./rules
import ./schedule { Schedule }
import ./times { Minutes, Span }

pub data SavedDay {
  bookings: List<Booking>,
  progress: Progress = Progress {},  // as of the last time that the day was saved
  move_minutes: Map<Name, Minutes> = Map(),
  last_edit: Edit? = none,  // the last that `move_minutes` allows for
  // Only the upgrade from version 1 sets this, and it's none again before the day is used.
  kept_moves: List<Move>? = none,
}

// Gives the day its moving times, after the edits that have been seen since it was saved.
pub fn SavedDay.bring_up_to_date(edit self, date: Date, described: Building, history: History) {
  claim @bookings == old @bookings
  claim if old @kept_moves is none { identical(@progress, old @progress) }

  for recorded in history.since(copy @last_edit) {
    @apply_edit(recorded, times.minutes_into(date, recorded.seen))
  }

  // A kind that no desk has recorded yet has only one time to go by.
  for kind, gear in described.gear { _ = @move_minutes.get_or_insert(kind, gear.move_minutes) }
  @finish_upgrade(described)
}

fn SavedDay.apply_edit(edit self, recorded: Edit, seen: Int) {
  for kind, new_time in recorded.move_minutes {
    old_time = @move_minutes.get(kind) else new_time
    @move_minutes[kind] =
      moving_times.time_after_edit(@bookings, @progress, kind, old_time, new_time, seen)
  }

  @last_edit = recorded
}

// Finds a begun move that doesn't start where the one before it left the piece.
pub fn SavedDay.stray_move(self) -> Move? {
  claim (result is none) == move_rules.begun_moves_lead_on(self)

  for piece, trips in @progress.begun {
    move_minutes = @move_minutes.get(piece.kind) else 0
    for at, trip in trips {
      if not leads_on(trips.get(at - 1), trip, move_minutes) { return Move { piece, trip } }
    }
  }

  none
}

// Only the places are compared, since a day that fails the check can have moves too close together.
fn leads_on(previous: read Trip?, trip: Trip, move_minutes: Minutes) -> Bool {
  last = previous else return trip.from is :store
  trip.from == last.to or is_early_version_2_gap(last, trip, move_minutes)
}

// The day with the bookings and progress of a schedule that was made from it.
pub fn SavedDay.with_schedule(self, scheduled: Schedule) -> SavedDay {
  SavedDay { ..self, bookings: scheduled.bookings, progress: scheduled.progress }
}

// The day once the booking at this position is canceled. It needn't pass the check.
pub fn SavedDay.without(self, position: Int, now: Int, building: Building) -> SavedDay {
  require 0 <= position < @bookings.size
  claim result.bookings == @bookings.without(position)
  claim identical(result.move_minutes, @move_minutes) and identical(result.last_edit, @last_edit)
  claim move_rules.goes_on_from(building, self, result, now)
  claim if rules.all_hold(building, @bookings, @progress) {
    rules.all_hold(building, result.bookings, result.progress)
  } by {
    move_rules.time_keeps_the_rules(building, @bookings, @progress, result.progress)
  }

  var changed = SavedDay { ..self, progress: @progress.at(now, building, @bookings) }
  _ = changed.bookings.remove(position)
  changed
}

// Whether any of the pieces is out, and has other trips than it had before the change.
pub fn SavedDay.has_rerouted(self, pieces: [Piece], before: SavedDay, described: Building) -> Bool {
  building = described.with_moving_times(@move_minutes)
  pieces.any(
    piece => @progress.is_out(piece, route.moving_time(building, piece))
      and route.trips_of(building, @bookings, @progress, piece)
        != route.trips_of(building, before.bookings, before.progress, piece)
  )
}
