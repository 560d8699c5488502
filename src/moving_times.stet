// The owner's edits to the moving times, and which of them a day takes. An edit is recorded once
// for the whole folder. A day goes through those made since it was saved each time that it's read,
// so every desk comes to the same times, however much later it looks.
import json { Json }
import zone { LocalTime }
import ./booking { Booking, Piece }
import ./building { Building, Name }
import ./move_rules
import ./route { Progress }
import ./times { Minutes }

// It has just the kinds whose time changed. The first has them all.
pub data Edit { number: Int, seen: LocalTime, move_minutes: Map<Name, Minutes> }

pub data History { edits: List<Edit> }
pub History is Json { is_saved = true }

// Returns none if the building's times are already recorded.
pub fn History.next_edit(self, described: Building, now: LocalTime) -> Edit? {
  var changed = Map<Name, Minutes>()
  for kind, gear in described.gear {
    if @latest_time(kind) != gear.move_minutes { changed[kind] = gear.move_minutes }
  }

  if changed.is_empty() { return none }
  Edit { number: @edits.size + 1, seen: now, move_minutes: changed }
}

fn History.latest_time(self, kind: Name) -> Minutes? {
  (try @edits.last_where(recorded => recorded.move_minutes.has(kind))).move_minutes.get(kind)
}

// If that edit isn't here, the record has been started again, and all of it is new.
pub fn History.since(self, known: Edit?) -> [Edit] {
  at = @edits.find_last_where(recorded => known == recorded) else return @edits
  @edits[at + 1..]
}

// The time that a day has for a kind of gear, after an edit that was seen in this minute of it.
pub fn time_after_edit(
  bookings: [Booking],
  progress: Progress,
  kind: Name,
  old_time: Minutes,
  new_time: Minutes,
  seen: Int,
) -> Minutes {
  spec minute = max(seen, progress.minute)
  claim result
    == if move_rules.has_any_begun(old_time, bookings, progress, kind, minute)
        or move_rules.has_any_begun(new_time, bookings, progress, kind, minute) {
          old_time
        } else {
          new_time
        }

  // Rule 8.
  claim every piece: Piece {
    if piece.kind == kind {
      move_rules.begun_by(move_rules.trips_taking(result, bookings, progress, piece), minute)
        == move_rules.begun_by(move_rules.trips_taking(old_time, bookings, progress, piece), minute)
    }
  }

  now = max(seen, progress.minute)
  is_too_late = has_begun(old_time, bookings, progress, kind, now)
    or has_begun(new_time, bookings, progress, kind, now)
  if is_too_late { old_time } else { new_time }
}

// A piece's first trip is either saved, or fetches it for a booking.
fn has_begun(
  move_minutes: Minutes,
  bookings: [Booking],
  progress: Progress,
  kind: Name,
  now: Int,
) -> Bool {
  proved require progress.minute <= now
  claim result == move_rules.has_any_begun(move_minutes, bookings, progress, kind, now)

  prove every piece: Piece {
    move_rules.has_set_off(move_minutes, bookings, progress, piece, now)
      == (progress.begun.has(piece) or any user in bookings {
        move_rules.is_user(user, piece, progress.minute)
          and Int(user.span.start) - move_minutes < now
      })
  } by {
    move_rules.first_trip_decides(move_minutes, bookings, progress, piece, now)
  }

  progress.begun.any((piece, _) => piece.kind == kind)
    or bookings.any(
      booked => booked.gear.any(piece => piece.kind == kind)
        and progress.minute <= Int(booked.span.end)
        and Int(booked.span.start) - move_minutes < now
    )
}
