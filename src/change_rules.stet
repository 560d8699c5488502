// What a change owes a group, stated for the prover. `now` counts minutes into the day concerned.
import ./booking { Booking, Group }
import ./change { Change }
import ./obstacle { Obstacle }
import ./rules
import ./schedule { Schedule }
import ./search { Findings }
import ./times { Span }

// The old booking isn't over, and once it's under way only its name and its end are different.
pub spec fn is_allowed(wanted: Change, changed: Booking, now: Int) -> Bool {
  present = wanted.original.booking
  now <= Int(present.span.end)
    and (now <= Int(present.span.start) + 15
      or (wanted.date == wanted.original.date
        and changed.room == present.room
        and changed.span.start == present.span.start
        and changed.gear == present.gear
        and changed.group == Group { ..present.group, name: changed.group.name }
        and now <= Int(changed.span.end)))
}

pub spec fn staying_for(wanted: Change, span: Span) -> Booking {
  Booking { ..wanted.original.booking, group: wanted.request.group, span }
}

pub spec fn can_stay(day: Schedule, wanted: Change, span: Span, now: Int) -> Bool {
  opaque
  now <= Int(span.end)
    and (wanted.original.booking.gear.is_empty() or day.progress.minute <= Int(span.end))
    and rules.all_hold(day.building, day.bookings + [staying_for(wanted, span)], day.progress)
}

// It ends a multiple of 15 minutes before the end that was asked for, and after the present one.
pub spec fn is_fallback(wanted: Change, span: Span) -> Bool {
  asked = wanted.request.span
  span.start == asked.start
    and wanted.original.booking.span.end < span.end < asked.end
    and (Int(asked.end) - Int(span.end)) % 15 == 0
}

// Every fallback that ends after this minute is ruled out.
pub spec fn cannot_stay_past(day: Schedule, wanted: Change, minute: Int, now: Int) -> Bool {
  every span: Span {
    if is_fallback(wanted, span) and Int(span.end) > minute { not can_stay(day, wanted, span, now) }
  }
}

pub spec fn is_cause(day: Schedule, wanted: Change, span: Span, obstacle: Obstacle) -> Bool {
  opaque
  match obstacle {
    :refused(reason) =>
      rules.is_cause(day.building, day.bookings, day.progress, staying_for(wanted, span), reason)
    :end_passed(_, _) => Int(span.end) < day.progress.minute
    else => false
  }
}

// The stay that was asked for is offered if it works. Otherwise it's refused for a real cause, and
// the latest fallback that works is offered.
pub spec fn is_best_stay(day: Schedule, wanted: Change, now: Int, found: Findings) -> Bool {
  asked = wanted.request.span
  if can_stay(day, wanted, asked, now) {
    return found.refused.is_empty() and found.offers == [staying_for(wanted, asked)]
  }

  found.refused.size == 1
    and is_cause(day, wanted, asked, found.refused[0].obstacle)
    and if found.offers.first() is some(offer) {
      found.offers == [staying_for(wanted, offer.span)]
        and is_fallback(wanted, offer.span)
        and can_stay(day, wanted, offer.span, now)
        and cannot_stay_past(day, wanted, Int(offer.span.end), now)
    } else {
      cannot_stay_past(day, wanted, 0, now)
    }
}
