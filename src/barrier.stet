// What keeps a group out of a room at one time usually does so for a while. Knowing how long spares
// the search from checking each minute, which takes far too long in a large building.
import ./booking { Booking }
import ./noise { Noise }
import ./obstacle { Obstacle }
import ./refusal { Hold }
import ./schedule { Schedule }
import ./search_rules
import ./times { Span }

// It stops any booking that ends after `from` and starts before `until`.
pub data Barrier { from: Int, until: Int }

const always = Barrier { from: Int.min_value(), until: Int.max_value() }

pub fn Barrier.stops(self, span: Span) -> Bool {
  @from < Int(span.end) and Int(span.start) < @until
}

// Returns none if the obstacle says nothing of other times, or is quick to find again.
pub fn behind(day: Schedule, obstacle: Obstacle) -> Barrier? {
  claim if result is some(barrier) { search_rules.follows_from(day, obstacle, barrier) }

  match obstacle {
    :refused(:room_taken(holder)) => always.while_near(holder, 0)
    :refused(:too_noisy(heard) | :would_disturb(heard)) => while_heard(day, heard)
    :too_few_free(_, _, _, holds) => while_held(holds)
    :too_few_owned(_, _, _) => always
    else => none
  }
}

fn while_heard(day: Schedule, heard: Noise) -> Barrier {
  claim search_rules.outlasts(day, heard, result)
  claim result.from <= Int(heard.time) < result.until

  var barrier = always
  for other in day.bookings {
    if other.span.covers(Int(heard.time))
        and (other.room == heard.listener.room
          or day.building.loss_between(other.room, heard.listener.room) is not none) {
      barrier = barrier.while_near(other, 0)
    }
  }

  barrier
}

fn while_held(holds: [Hold]) -> Barrier {
  claim search_rules.are_held_throughout(holds, result)

  var barrier = always
  for hold in holds { barrier = barrier.while_near(hold.holder, hold.move_minutes) }
  barrier
}

// Narrows it to the bookings that come within `margin` minutes of this one.
fn Barrier.while_near(self, other: Booking, margin: times.Minutes) -> Barrier {
  Barrier {
    from: max(@from, Int(other.span.start) - margin),
    until: min(@until, Int(other.span.end) + margin),
  }
}
