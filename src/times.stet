// Times of day as the clock on the wall shows them, and stretches of time within one day.
import time { Date }
import zone { LocalTime }

pub const minutes_per_day = 1440

// A length of time.
pub type Minutes = Int where 0 <= it <= minutes_per_day

// The minutes since midnight. The end of the day is 24:00.
pub type Time = distinct Int where 0 <= it <= minutes_per_day

pub Time is Shown {
  fn text(self) -> Text { clock_text(Int(self)) }
}

pub Time is FromText {
  misfit = "must be a time such as 18:30"

  // Also takes 1830 and 18, which are quicker to type.
  fn read(text: Str) -> Time? {
    (hour_digits, minute_digits) = match text.cut(':') {
      (before, some(after)) => (before, after)
      _ if text.size <= 2 => (text, "00")
      else => (try text.slice(0, text.size - 2), text.last_bytes(2))
    }

    hour = try hour_digits.parse_digits(10)
    minute = try minute_digits.parse_digits(10)
    if minute_digits.size != 2 or hour > 24 or minute > 59 { return none }
    Time.of(Int(hour) * 60 + Int(minute))
  }
}

// Shows a minute as the clock does. It may be on the day before or after, as a move of gear can be.
pub fn clock_text(minute: Int) -> Text {
  on_clock = if minute == minutes_per_day { minute } else { minute.floor_mod(minutes_per_day) }
  "{(on_clock / 60).zero_pad(2)}:{(on_clock % 60).zero_pad(2)}"
}

const weekdays: [Str; 7] = ["Mon", "Tue", "Wed", "Thu", "Fri", "Sat", "Sun"]

pub fn weekday_name(date: Date) -> Str { weekdays[date.weekday() - 1] }

pub fn date_text(date: Date) -> Text { "{weekday_name(date)} {date}" }

// The minutes from the start of a date until now, which are negative if it's still to come.
pub fn minutes_into(date: Date, now: LocalTime) -> Int {
  time.days_between(date, now.date) * minutes_per_day + now.time.hour * 60 + now.time.minute
}

// It includes its start and not its end, so one group can follow another with no gap.
pub data Span { start: Time, end: Time } where start < end

pub Span is Shown {
  fn text(self) -> Text { "{@start}-{@end}" }
}

pub Span is FromText {
  misfit = "must be a start and a later end, such as 09:00-23:00"

  fn read(text: Str) -> Span? {
    (start, end) = text.cut('-')
    Span.between(Int(try Time.read(start)), Int(try Time.read(try end)))
  }
}

// Returns none if it would be empty, or reach outside the day.
pub fn Span.between(start: Int, end: Int) -> Span? {
  if start >= end { return none }
  Span { start: try Time.of(start), end: try Time.of(end) }
}

pub fn Span.shifted(self, minutes: Int) -> Span? {
  Span.between(Int(@start) + minutes, Int(@end) + minutes)
}

pub fn Span.length(self) -> Minutes { Int(@end) - Int(@start) }

pub fn Span.covers(self, minute: Int) -> Bool { Int(@start) <= minute < Int(@end) }

pub fn Span.contains(self, other: Span) -> Bool { @start <= other.start and other.end <= @end }

// The minutes between the two, whichever is first. It's negative if they overlap.
pub fn Span.gap_to(self, other: Span) -> Int {
  max(Int(other.start) - Int(@end), Int(@start) - Int(other.end))
}

pub fn Span.overlaps(self, other: Span) -> Bool { @gap_to(other) < 0 }
