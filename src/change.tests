import ./fixtures {
  band, booked, friday, friday_at, keyboard, quartet, saturday, schedule_of, span_of, trio,
}

fn amps() -> Booking { booked(band, "Studio A", "11-13", [keyboard]) }

fn amps_for(span: Str) -> Change {
  request = Request { group: band, span: span_of(span), gear: Map.of_pairs([("Keyboard", 1)]) }
  Change { original: Dated { date: friday, booking: amps() }, date: friday, request }
}

// Friday, once The Amps have been taken off it.
fn rest_of_day(others: [Booking], clock: Str) -> Schedule {
  whole = schedule_of([amps()] + others).at(times.minutes_into(friday, friday_at(clock)))
  var rest = Schedule.new(whole.building, whole.progress)
  for other in others { rest.add(other) }
  rest
}

fn offered(findings: Findings) -> List<Text> {
  findings.offers.map(offer => "{offer.room} {offer.span}")
}

test "anything can change for 15 minutes, and nothing once a booking is over" {
  (span, clock, expected) = each<(Str, Str, Stage)>(
    ("11-13", "11:15", :open),
    ("11-13", "11:16", :under_way),
    ("11-13", "13:00", :under_way),
    ("11-13", "13:01", :over),
    ("11-11:10", "11:10", :open),
    ("11-11:10", "11:11", :over),
  )

  original = Dated { date: friday, booking: booked(band, "Studio A", span) }
  expect stage(original, friday_at(clock)) == expected
  expect stage(Dated { ..original, date: saturday }, friday_at(clock)) == :open
}

test "the present room comes first only if it's offered as asked" {
  expect offered(amps_for("12-14").find_offers(rest_of_day([], "9"), friday_at("9")))[..3]
    == ["Studio A 12:00-14:00", "Studio B 12:00-14:00", "Studio C 12:00-14:00"]

  day = rest_of_day([booked(trio, "Studio A", "13:45-15")], "9")
  expect offered(amps_for("12-14").find_offers(day, friday_at("9"))).last()
    == "Studio A 11:45-13:45"
}

test "a booking keeps its pieces only on the same day" {
  var wanted = amps_for("12-14")
  wanted.original.booking.gear = [Piece { kind: "Guitar amp", number: 3 }]
  wanted.request.gear = Map.of_pairs([("Guitar amp", 1)])
  day = schedule_of([]).at(9 * 60)
  expect wanted.plan(day, "Studio C", friday_at("9")).gear[0].number == 3
  expect Change { ..wanted, date: saturday }.plan(day, "Studio C", friday_at("9")).gear[0].number
    == 1
}

test "a group that's under way can change nothing but its name and its minutes" {
  (day, now) = (rest_of_day([], "11:16"), friday_at("11:16"))
  var wanted = amps_for("11-14")
  wanted.request.group.name = "Amplifiers"
  expect wanted.find_offers(day, now).offers
    == [booked(wanted.request.group, "Studio A", "11-14", [keyboard])]
  expect wanted.plan(day, "Studio C", now) fails TooLate.under_way

  match each(0..8) {
    0 => wanted.date = saturday
    1 => wanted.request.span = span_of("12-14")
    2 => wanted.request.group.people = 3
    3 => wanted.request.group.loudness = 70
    4 => wanted.request.group.noise_limit = 70
    5 => wanted.request.gear.clear()
    6 => wanted.request.gear["Keyboard"] = 0
    else => wanted.request.gear["Drum kit"] = 1
  }

  expect wanted.find_offers(day, now) fails TooLate.under_way
  expect wanted.plan(day, "Studio A", now) fails TooLate.under_way
  expect wanted.plan(rest_of_day([], "13:01"), "Studio A", friday_at("13:01")) fails TooLate.over(_)
}

test "a stay that's refused names the cause, and the latest end that works is offered" {
  (others, span, cause, offers) = each<(List<Booking>, Str, Str, List<Text>)>(
    ([], "11-23:20", "only open 09:00-23:00", ["Studio A 11:00-22:50"]),
    ([booked(trio, "Studio A", "13:40-15")], "11-14", "by Blue Trio", ["Studio A 11:00-13:30"]),
    ([booked(trio, "Studio A", "13:10-15")], "11-14", "by Blue Trio", []),
    ([booked(trio, "Studio C", "14-15", [keyboard])], "11-14", "#1", ["Studio A 11:00-13:45"]),
    ([booked(quartet, "Studio B", "13:01-15")], "11-13:16", "Quartet", ["Studio A 11:00-13:01"]),
    ([], "11-12:49", "too late for Studio A's booking to end at 12:49", []),
  )

  findings = amps_for(span).find_offers(rest_of_day(others, "12:50"), friday_at("12:50"))
  expect findings.refused.size == 1 and "{findings.refused[0].obstacle}".contains(cause)
  expect offered(findings) == offers
}

test "a clock that's put back doesn't bring back gear that has left" {
  day = rest_of_day([], "13:40")
  expect amps_for("11-13:30").plan(day, "Studio A", friday_at("12:50")) fails Obstacle.end_passed(
    _, _,
  )
  expect amps_for("11-14").plan(day, "Studio A", friday_at("12:50")) fails Obstacle.refused(_)
}
