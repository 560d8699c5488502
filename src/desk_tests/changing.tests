// Changing a booking (rule 9).
import io
import system { FakeDisk, FakeLog }
import time { Date }
import ../booking { Group }
import ../fixtures { band, friday, saturday }
import ../owner
import ./helpers {
  Desk, amps_as_booked, amps_fetch, amps_list, amps_put_away, amps_sent_back, book_at_another_desk,
  change_date, change_minutes, change_start, desk_after_second, desk_after_the_amps, down, escape,
  friday_list, labels_on, late_put_away, offer_rows, prose, right, saturday_list, up,
}

with Fs, Disk, FileInfo, FileControl = FakeDisk.new(), Log = FakeLog.new()

fn book_quartet(span: Str) {
  book_at_another_desk(Group { ..fixtures.quartet, name: "The Quartet" }, "Studio B", span)
}

// The Amps are booked for Saturday, and the desk has the offers for changing that to Friday.
fn desk_offered_friday() -> Desk {
  var desk = Desk.at("09:00", (80, 24))
  desk.book_for_saturday("The Amps", "11:00", 120)
  _ = desk.press(right + change_date("2027-01-08"))
  desk
}

// Takes the offer, and kills the desk at each change to the disk in turn. The next desk has to have
// The Amps on just one of Friday and Saturday, and on that day's list alone.
fn check_kills_during_change(edit desk: Desk, old_date: Date, restart: Str) {
  changes = each(0..=40)
  Fs.snapshot_at = changes
  expect desk.press("\r").contains("Changed")
  expect changes < 40 or not Fs.has_snapshot()
  if not Fs.has_snapshot() { return }

  with Fs, Disk, FileInfo, FileControl = Fs.at_snapshot() {
    Fs.kill_process()
    var next = Desk.at(restart)
    expect io.exists("desk/setup/{old_date}.txt")
    is_today = next.press("").contains("The Amps")
    expect (friday_list() catch io.Error { reason: :missing, .. } { "" }).contains("The Amps")
      == is_today
    expect (saturday_list() catch io.Error { reason: :missing, .. } { "" }).contains("Amps")
      != is_today
    expect next.press(right).contains("The Amps") != is_today
  }
}

// Before the group is under way.

test "e fills in the form, offers the present room first, and gives the old booking and the new" {
  var desk = desk_after_the_amps("09:00")
  form = prose(desk.press("e"))
  for field in ["Change booking", "Group The Amps", "Start 11:00", "Minutes 120", "Drum kit 1"] {
    expect form.contains(field)
  }

  offers = desk.press(escape + change_start("12"))
  expect offer_rows(offers)
    == ["Studio A", "Studio B", "Studio C", "Live Room", "Recital Room"].map(
      room => "{room} 12:00-14:00 as asked"
    )
  expect offers.count("hears nobody") == 5 and labels_on(friday) == [amps_as_booked]

  answer = desk.press("\r")
  expect answer.contains(
    "Changed The Amps (Studio A, 11:00-13:00) to The Amps (Studio A, 12:00-14:00)"
  )
  expect not answer.contains("new list")
  expect labels_on(friday) == ["The Amps (Studio A, 12:00-14:00) Drum kit #1"]
  expect desk.moves() == [
    "11:30  Move Drum kit #1 from the store to Studio A by 12:00",
    "14:00  Move Drum kit #1 from Studio A to the store",
  ]
}

test "a change is refused for a neighbor, and nothing is saved until an offer is taken" {
  var desk = desk_after_the_amps("09:00")
  book_quartet("14-15")
  before = copy Fs.files
  offers = desk.press(change_start("13"))
  expect prose(offers)
    .contains("Studio A It would disturb The Quartet (Studio B, 14:00-15:00): 40 dB")
  expect offer_rows(offers) == [
    "Live Room 13:00-15:00 as asked",
    "Recital Room 13:00-15:00 as asked",
    "Studio B 12:00-14:00 1 h earlier",
    "Studio A 12:00-14:00 1 h earlier",
    "Studio C 12:00-14:00 1 h earlier",
  ]
  expect desk.press(escape + escape).contains("11:00-13:00") and Fs.files == before
}

test "a change keeps the move that has begun, and says to give the staff the new list" {
  var desk = desk_after_the_amps("10:40")
  (keys, expected) = each<(Text, List<Text>)>(
    (change_start("12"), [amps_fetch, late_put_away]),
    (
      change_start("15"),
      [
        amps_fetch,
        amps_sent_back,
        "14:30  Move Drum kit #1 from the store to Studio A by 15:00",
        "17:00  Move Drum kit #1 from Studio A to the store",
      ],
    ),
  )

  expect desk.press(keys + "\r").contains("give the staff the new list")
  expect desk.moves() == expected
}

test "a change takes another piece if its own can't serve, and then keeps that one" {
  var desk = desk_after_second("Studio C", "09:00")
  _ = desk.press(change_minutes(180) + "\r")
  expect labels_on(friday) == [
    "The Amps (Studio A, 11:00-14:00) Drum kit #2",
    "Second (Studio C, 13:30-14:30) Drum kit #1",
  ]

  _ = desk.cancel("Second")
  _ = desk.press("e{"\x7f".repeat(8)}Amplifiers\r\r")
  expect labels_on(friday) == ["Amplifiers (Studio A, 11:00-14:00) Drum kit #2"]
}

test "a kind of gear that the owner has taken out is on the form, so that it can be given up" {
  var desk = desk_after_the_amps("09:00")
  owner.rename("Drum kit", "Timpani")
  _ = desk.wait(5s)
  expect desk.press("e\r").contains("Drum kit: 1 wanted, but the building has 0.")
  _ = desk.press(escape + up + "0\r\r")
  expect labels_on(friday) == ["The Amps (Studio A, 11:00-13:00) "]
}

test "an offer for a change that has lapsed leaves the old booking, and the offers are renewed" {
  var desk = desk_after_the_amps("09:00")
  _ = desk.press(change_start("12"))
  book_at_another_desk(Group { ..band, name: "Night Owls" }, "Studio A", "13-14")
  screen = desk.press("\r")
  expect screen.contains("Not confirmed. Studio A is booked by Night Owls")
  expect offer_rows(screen)[0] == "Studio B 12:00-14:00 as asked"
  expect labels_on(friday)[0] == amps_as_booked
}

test "nothing is saved if another desk has changed or canceled the booking" {
  var desk = desk_after_the_amps("09:00"), other = Desk.at("09:00")
  _ = desk.press("e\t\t\t\t\t12" + each("", "\r"))
  _ = other.press(each<Text>("xy", change_minutes(60) + "\r", change_date("2027-01-09") + "\r"))
  before = copy Fs.files
  expect desk.press("\r").contains("Another desk has changed or canceled that booking")
  expect Fs.files == before
}

// Once it's under way.

test "the start can change until 11:15, then only the name and minutes, and nothing after the end" {
  var desk = desk_after_the_amps("11:15")
  expect not desk.press("e").contains("Only the name")
  expect offer_rows(desk.press(escape + change_start("12")))[0] == "Studio A 12:00-14:00 as asked"

  desk = Desk.at(each("11:16", "13:00"))
  expect desk.press("e").contains("Only the name and the minutes can change, since they started")
  offers = desk.press("!\t3\t80\t50\t2027-01-09\t12\t135\t2\t1\r")
  expect offers.contains("The Amps!: 4 people at 90 dB, limit 60 dB, 1 × Drum kit\n")
  expect offer_rows(offers) == ["Studio A 11:00-13:15 as asked"] and offers.contains("(today)")

  desk = Desk.at("13:01")
  expect desk.press("e").contains("11:00-13:00) is over, so it can't be changed.")
  expect desk.app.screen is :bookings
}

test "what can change is decided again when the form is sent or an offer is taken" {
  var desk = desk_after_the_amps("11:15")
  _ = desk.press("e\t\t\t\t2027-01-09" + each("", "\r"))
  _ = desk.wait(5s)  // It's now 11:16.
  screen = desk.press("\r")
  expect screen.contains("Only the name") and screen.contains("2027-01-08 Fri")
  expect desk.app.notice is some(:problem(_))

  _ = desk.press("\t\t180\r")
  _ = desk.wait(2h)
  expect desk.press("\r").contains("Not confirmed. The Amps (Studio A, 11:00-13:00) is over")
  expect labels_on(friday) == [amps_as_booked] and labels_on(saturday).is_empty()
}

test "a group that's playing can stay longer or leave now, but not earlier" {
  var desk = desk_after_the_amps("12:50")
  expect offer_rows(desk.press(change_minutes(180))) == ["Studio A 11:00-14:00 as asked"]
  _ = desk.press("\r")
  expect io.read_text("desk/setup/2027-01-08.txt").lines()[2..].join("\n") == """
    {amps_fetch}
    11:00  Have Studio A ready for The Amps (4 people, until 14:00) with Drum kit #1
    {late_put_away}
    """

  refusal = desk.press(change_minutes(90))
  expect refusal.contains("too late for Studio A's booking to end at 12:30")
  expect offer_rows(refusal).is_empty()
  _ = desk.press(escape + escape + change_minutes(110) + "\r")
  expect desk.moves() == [amps_fetch, "12:50  Move Drum kit #1 from Studio A to the store"]
}

test "a longer stay that would disturb a neighbor is offered until they start" {
  var desk = desk_after_the_amps("12:50")
  book_quartet("13:30-14:30")
  offers = desk.press(change_minutes(180))
  expect offers.contains("It would disturb The Quartet")
  expect offer_rows(offers) == ["Studio A 11:00-13:30 30 min shorter"]
  _ = desk.press("\r")
  expect labels_on(friday)[0] == "The Amps (Studio A, 11:00-13:30) Drum kit #1"
}

test "a longer stay isn't offered if the gear has to leave" {
  var desk = desk_after_second("Studio C", "12:50")
  offers = desk.press(change_minutes(180))
  expect offers.contains("Drum kit #1 is with Second") and offer_rows(offers).is_empty()
  _ = desk.press("\r")
  expect labels_on(friday)[0] == amps_as_booked
}

test "a longer stay that was refused doesn't turn into no room at all once the booking is over" {
  var desk = desk_after_second("Studio C", "12:50")
  expect desk.press(change_minutes(180)).contains("Their booking stays as it is.")
  expect desk.wait(11m).contains("Their booking stays as it is.")
}

// To another date.

test "a change of date saves both days and both lists" {
  var desk = desk_after_the_amps("10:40")
  answer = prose(desk.press(change_date("2027-01-09") + "\r"))
  expect answer.contains("13:00) on Fri 2027-01-08 to The Amps (Studio A, 11:00-13:00) on Sat")
  expect answer.contains("give the staff the new list for Fri 2027-01-08.")
  expect labels_on(friday).is_empty() and labels_on(saturday) == [amps_as_booked]
  expect saturday_list().contains(amps_fetch) and saturday_list().contains(amps_put_away)
  _ = desk.press("t")
  expect desk.moves() == [amps_fetch, amps_sent_back]
}

test "a change to an earlier date saves both days and both lists too" {
  var desk = desk_offered_friday()
  expect desk.answer("\r")
    == "Changed The Amps (Studio A, 11:00-13:00) on Sat 2027-01-09 "
      + "to The Amps (Studio A, 11:00-13:00) on Fri 2027-01-08. Both lists are saved."
  expect labels_on(friday) == [amps_as_booked] and labels_on(saturday).is_empty()
  expect friday_list() == amps_list and saturday_list().ends_with("\nNothing is booked.\n")
}

test "wherever a desk is killed in a change of date, the next has it on one day, and both lists do" {
  var desk = desk_after_the_amps(each("09:00", "10:40"))
  _ = desk.press(change_date("2027-01-09"))
  check_kills_during_change(edit desk, friday, "10:41")
}

test "the same holds for a change to an earlier date" {
  var desk = desk_offered_friday()
  check_kills_during_change(edit desk, saturday, "09:00")
}

test "a desk warns of an interrupted change of date until it can finish it, and then says so" {
  var desk = desk_after_the_amps("10:40")
  desk.book_for_saturday("The Amps", "11:00", 120)
  amps = `
    {"group": {"name": "The Amps", "people": 4, "loudness": 90, "noise_limit": 60},
     "room": "Studio A", "span": "11:00-13:00", "gear": [{"kind": "Drum kit", "number": 1}]}
    `
  record = """
    \{"from": \{"date": "2027-01-08", "booking": {amps}},
     "to": \{"date": "2027-01-09", "booking": {amps}}}
    """
  io.save("desk/bookings/unfinished-change", record)

  Fs.free_bytes = 0
  expect desk.wait(5s).contains("A change of date is unfinished")
  Fs.free_bytes = 1_000_000
  _ = desk.wait(5s)
  screen = desk.wait(5s)
  expect screen.contains("give the staff the new list") and not screen.contains("unfinished")
  expect desk.moves() == [amps_fetch, "11:00  Move Drum kit #1 from Studio A to the store"]
  expect not desk.press("").contains("interrupted") and saturday_list().contains("The Amps")
}

// On a day with a booking that no longer fits.

test "a booking that no longer fits can be changed, which mends its day" {
  var desk = desk_after_the_amps("09:00")
  owner.set_room_size("Studio A", 3)
  expect desk.wait(5s).contains("no longer fits")
  offers = desk.press("e\r")
  expect prose(offers).contains("Studio A Studio A only holds 3.")
  expect offer_rows(offers)[0] == "Studio B 11:00-13:00 as asked"
  expect not desk.press("\r").contains("no longer fits")
  expect desk.moves().map(line => line.replace("Studio B", "Studio A"))
    == [amps_fetch, amps_put_away]
}

test "the desk names the booking that's in the way of a change" {
  var desk = desk_after_second("Studio C", "09:00")
  owner.set_room_size("Studio A", 3)
  _ = desk.press(down + "e\r")
  expect desk.app.screen is :form(_)
    and desk.app.notice is some(:problem(reason))
    and reason.starts_with("The Amps (Studio A, 11:00-13:00) no longer fits.")
}
