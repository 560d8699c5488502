// The offers and refusals for a new booking, and taking one (rules 5 and 14).
import system { FakeDisk, FakeLog }
import extra/term_ui as ui
import ../fixtures { drummer, friday }
import ../owner
import ../store
import ./helpers {
  Desk, book_at_another_desk, change_start, down, escape, labels_on, offer_rows, prose,
  quartet_form,
}

with Fs, Disk, FileInfo, FileControl = FakeDisk.new(), Log = FakeLog.new()

type Columns = Int where 40 <= it <= 160
type Words = Int where 0 <= it <= 8

fn desk_with_recital_room_free(from: Str, until: Str) -> Desk {
  for span in ["9-{from}", "{until}-23"] {
    book_at_another_desk(fixtures.trio, "Recital Room", span)
  }

  Desk.at("09:00")
}

test "the form offers rooms, explains the rest, and books the one that's chosen" {
  book_at_another_desk(drummer, "Studio A", "13-15")
  var desk = Desk.new()
  expect desk.press(quartet_form).contains("80 dB, a string quartet")
  offers = prose(desk.press("\r"))
  expect offers.contains("Studio C 13:00-14:00 as asked hears up to 35 dB")
  expect offers.contains("Studio B 15:00-16:00 2 h later hears nobody")
  expect offers.contains("Studio B is too noisy: 55 dB at 13:00")
  expect desk.press(down + down + "\r").contains("Booked Elm Quartet (Studio B, 15:00-16:00).")
  expect store.read_day("desk", friday).bookings == [
    fixtures.booked(drummer, "Studio A", "13-15"),
    fixtures.booked(fixtures.quartet, "Studio B", "15-16", [fixtures.keyboard]),
  ]
}

test "a reason that several rooms share is given once" {
  book_at_another_desk(drummer, "Drum Booth", "13-15", [("Keyboard", 1)])
  var desk = Desk.new()
  expect desk.press(quartet_form + "\r").count("Keyboard: 1 wanted, 0 free.") == 1
}

test "Tab moves to the refusals to scroll them, and Enter still takes the selected offer" {
  owner.describe_rooms(List.filled_by(30, at => "Room {(at + 1).zero_pad(2)}"), holds: 2)
  owner.add_room("Hall", holds: 10)
  owner.add_room("Barn", holds: 20)
  var desk = Desk.at("09:00", (80, 24))
  offers = desk.press("nAl\r")
  expect offer_rows(offers) == ["Hall 09:00-11:00 as asked", "Barn 09:00-11:00 as asked"]
  expect offers.contains("Room 01 only holds 2.") and not offers.contains("Room 30")

  expect desk.press("\t" + down.repeat(40)).contains("Room 30 only holds 2.")
  expect desk.answer("\r") == "Booked Al (Hall, 09:00-11:00). The setup list is saved."
}

test "the selected offer shows its whole room and time, on a screen of any width" (
  lengths: [Words; 3],
  columns: Columns,
) {
  names: List<Text> = List.filled_by(3, at => "{"Wing ".repeat(lengths[at])}Hall{at}")
  owner.describe_rooms(names)
  var desk = Desk.new((columns, 24))
  for name in names {
    expect name.size >= columns / 2 or desk.press("").contains(name)
  }

  _ = desk.press("nAl\r")
  for name in names {
    selected = ui.highlighted_text(desk.frame())
    expect selected.contains("12:00-14:00")
    expect name.words().all(word => selected.count(word) == name.count(word))
    _ = desk.press(down)
  }
}

test "a room that's only free between the steps of 15 minutes is offered, and can be booked" {
  var desk = desk_with_recital_room_free("14", "16")
  offer: Text = "Recital Room 14:00-16:00 20 min later"
  expect offer_rows(desk.ask("Choir", "13:40", 0, minutes: 120))
    == ["Studio B", "Studio A", "Studio C", "Live Room"].map(room => "{room} 13:40-15:40 as asked")
      + [offer]

  _ = desk.press(escape + escape)
  expect offer_rows(desk.ask("Choir", "13:40", 0, minutes: 120, people: 15)) == [offer]
  expect desk.answer("\r").starts_with("Booked Choir (Recital Room, 14:00-16:00).")
  expect offer_rows(desk.press(change_start("13:40"))) == [offer]
}

test "a step of 15 minutes comes before a nearer minute, and a room that's never free isn't offered" {
  var desk = desk_with_recital_room_free("13:50", "15:55")
  (start, minutes, offers) = each<(Str, Int, List<Text>)>(
    ("14:00", 120, ["Recital Room 13:55-15:55 5 min earlier"]),
    ("13:35", 120, ["Recital Room 13:50-15:50 15 min later"]),
    ("14:10", 120, ["Recital Room 13:55-15:55 15 min earlier"]),
    ("14:07", 120, ["Recital Room 13:52-15:52 15 min earlier"]),
    ("14:00", 126, []),
  )

  screen = desk.ask("Choir", start, 0, minutes, people: 15)
  expect offer_rows(screen) == offers
  expect screen.contains("No room suits them that day.") == offers.is_empty()
}

test "an offer that another desk has spoiled is refused, and the offers are renewed" {
  var desk = Desk.new()
  _ = desk.press(quartet_form + "\r")
  book_at_another_desk(drummer, "Studio A", "13-15")
  expect desk.press("\r").contains("Not confirmed. Studio B is too noisy")
  expect desk.press("\r").contains("Booked Elm Quartet (Studio C, 13:00-14:00).")
}

test "an offer lapses once its gear can't be moved in time" {
  var desk = Desk.new()
  _ = desk.press(quartet_form + "\r")
  _ = desk.wait(1h)
  expect desk.press("\r").contains("Not confirmed. Keyboard takes 15 min to move")
}

test "a walk-in's offer can be taken until 15 minutes after its start, and then lapses" {
  var desk = Desk.at("13:10", (80, 24))
  expect offer_rows(desk.ask("Walk-in", "13:00", 0))[0] == "Studio B 13:00-14:00 as asked"
  is_in_time = each(true, false)
  _ = desk.wait(if is_in_time { 5m } else { 6m })
  answer = desk.answer("\r")
  if is_in_time {
    expect answer == "Booked Walk-in (Studio B, 13:00-14:00). The setup list is saved."
    expect labels_on(friday) == ["Walk-in (Studio B, 13:00-14:00) "]
  } else {
    expect answer == "Not confirmed. It's too late to book Studio B from 13:00."
    expect labels_on(friday).is_empty()
    expect offer_rows(desk.press(""))[0] == "Studio B 13:30-14:30 30 min later"
  }
}
