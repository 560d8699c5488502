test "a time can be typed in three ways" {
  expect Time.read(each("09:00", "9:00", "0900", "900", "9", "09")) == Time(540)
  expect Time.read("24:00") == Time(1440)
}

test "what isn't a time is refused" {
  expect Time.read(each("", ":", "9:", "9:5", "9:60", "24:01", "25", "-1", "+9", "9pm", "€", "1é1"))
    is none
}

test "every time reads back as it's shown" {
  for minute in 0..=minutes_per_day { expect Time.read("{Time(minute)}") == Time(minute) }
}

test "a minute outside the day is shown as the clock shows it" {
  expect clock_text(-10) == "23:50" and clock_text(1460) == "00:20"
}

test "spans overlap when they share a minute" (a: Span, b: Span) {
  expect a.overlaps(b) == any minute in 0..minutes_per_day { a.covers(minute) and b.covers(minute) }
}

test "a span stays within the day" {
  expect Span.between(1380, 1440)?.length() == 60
  expect Span.between(1380, 1441) is none and Span.between(-1, 60) is none
  expect Span.between(60, 60) is none
}
