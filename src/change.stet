// What a saved booking can be changed to. The schedule that's passed in is the wanted date's, as it
// would be if the booking were canceled in that minute.
import time { Date }
import zone { LocalTime }
import ./booking { Booking, Dated, Group, Piece, Request }
import ./building { Name }
import ./change_rules
import ./move_rules
import ./obstacle { Obstacle }
import ./rules
import ./schedule { Schedule }
import ./search { Findings, Refused }
import ./search_rules
import ./times { Span }

pub type Stage = open | under_way | over

pub fn stage(dated: Dated, now: LocalTime) -> Stage {
  minute = times.minutes_into(dated.date, now)
  if minute > Int(dated.booking.span.end) { return :over }
  if minute > Int(dated.booking.span.start) + search.grace_minutes { :under_way } else { :open }
}

// `date` and `request` are what the group wants instead.
pub data Change { original: Dated, date: Date, request: Request }

pub type TooLate = under_way | over(Booking)

pub TooLate is Shown {
  fn text(self) -> Text {
    match self {
      :under_way => "Only the name and the minutes can change, "
        + "since they started over {search.grace_minutes} minutes ago."
      :over(booked) => "{booked.label()} is over, so it can't be changed."
    }
  }
}

// As with a new booking, the pieces are chosen again when an offer is taken.
pub fn Change.find_offers(self, day: Schedule, now: LocalTime) -> Findings {
  require times.minutes_into(@date, now) <= day.progress.minute
  claim if succeeds {
    every offer in result.offers {
      rules.all_hold(day.building, day.bookings + [offer], day.progress)
    }
  }

  claim if succeeds
      and times.minutes_into(@original.date, now) > Int(@original.booking.span.start) + 15 {
    change_rules.is_best_stay(day, self, times.minutes_into(@date, now), result)
  }

  minute = times.minutes_into(@date, now)
  if @is_stay(now) { return @find_stay(day, minute) }

  var findings = search.find_rooms(day, @request, minute)
  present_room = findings.offers.find_where(
    offer => offer.room == @original.booking.room and offer.span == @request.span
  )

  if present_room is some(at) { findings.offers.insert(0, findings.offers.remove(at)) }
  findings
}

// The booking that would replace the original. Fails with TooLate or an Obstacle.
pub fn Change.plan(self, day: Schedule, room: Name, now: LocalTime) -> Booking {
  require times.minutes_into(@date, now) <= day.progress.minute
  claim if succeeds { search_rules.is_as_asked(@request, room, result) }
  claim if succeeds {
    change_rules.is_allowed(self, result, times.minutes_into(@original.date, now))
  }

  claim if succeeds {
    every piece in result.gear {
      move_rules.is_within_reach(day.building, day.progress, piece, room, result.span)
    }
  }

  minute = times.minutes_into(@date, now)
  if @is_stay(now) {
    if room != @original.booking.room { fail TooLate.under_way }
    return @plan_stay(day, @request.span, minute)
  }

  kept: [Piece] = if @date == @original.date { @original.booking.gear } else { [] }
  search.plan(day, @request, room, minute, kept)
}

// Whether the group has to stay where it is. Fails if it's too late for what it asks.
fn Change.is_stay(self, now: LocalTime) -> Bool {
  match stage(@original, now) {
    :open => false
    :under_way if @is_only_name_or_length() => true
    :under_way => fail TooLate.under_way
    :over => fail TooLate.over(@original.booking)
  }
}

fn Change.is_only_name_or_length(self) -> Bool {
  claim if result {
    search_rules.is_gear_asked_for(@request, @original.booking.gear)
  }

  present = @original.booking
  @date == @original.date
    and @request.span.start == present.span.start
    and @request.group == Group { ..present.group, name: @request.group.name }
    and present.gear.all(piece => @request.gear.has(piece.kind))
    and @request.gear.all((kind, count) => present.gear.count(piece => piece.kind == kind) == count)
}

fn Change.find_stay(self, day: Schedule, now: Int) -> Findings {
  proved require now <= day.progress.minute
  claim change_rules.is_best_stay(day, self, now, result)

  stay = @plan_stay(day, @request.span, now) catch obstacle {
    var findings = Findings {
      offers: [],
      refused: [Refused { room: @original.booking.room, obstacle }],
    }

    if @longest_stay(day, now) is some(shorter) { findings.offers.push(shorter) }
    return findings
  }

  Findings { offers: [stay], refused: [] }
}

// It ends before the end that was asked for, and after the present one.
fn Change.longest_stay(self, day: Schedule, now: Int) -> Booking? {
  proved require now <= day.progress.minute
  claim if result is some(offer) {
    offer == change_rules.staying_for(self, offer.span)
      and change_rules.is_fallback(self, offer.span)
      and change_rules.can_stay(day, self, offer.span, now)
  }

  claim change_rules.cannot_stay_past(
    day,
    self,
    if result is some(offer) { Int(offer.span.end) } else { 0 },
    now,
  )

  for steps in 1..times.minutes_per_day / search.step_minutes {
    invariant change_rules.cannot_stay_past(day, self, Int(@request.span.end) - steps * 15, now)

    end = Int(@request.span.end) - steps * search.step_minutes
    if end <= Int(@original.booking.span.end) { break }
    span = try Span.between(Int(@request.span.start), end)
    return @plan_stay(day, span, now) catch _ { continue }
  }

  none
}

fn Change.plan_stay(self, day: Schedule, span: Span, now: Int) -> Booking {
  proved require now <= day.progress.minute
  claim succeeds == change_rules.can_stay(day, self, span, now)
  claim if succeeds { result == change_rules.staying_for(self, span) }
  claim if fails obstacle { change_rules.is_cause(day, self, span, obstacle) }

  stay = Booking { ..@original.booking, group: @request.group, span }

  // Gear goes by the day's minute, which is later if the clock has been put back.
  earliest_end = if stay.gear.is_empty() { now } else { day.progress.minute }
  if Int(span.end) < earliest_end { fail Obstacle.end_passed(stay.room, span) }
  if day.refusal(stay) is some(reason) { fail Obstacle.refused(reason) }
  stay
}
