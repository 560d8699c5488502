// Filling in the form, and coming back to it.
import io
import system { FakeDisk, FakeLog }
import extra/term_ui as ui
import ../owner
import ./helpers {
  Desk, change_start, desk_after_the_amps, down, escape, offer_rows, right, shift_tab, up,
}

with Fs, Disk, FileInfo, FileControl = FakeDisk.new(), Log = FakeLog.new()

type Return = from_offers | from_lapsed_offer | from_refusal

test "the form's date decides which day is booked" {
  var desk = Desk.new()
  screen = desk.press("nAnn\t\t\t\t2027-03-01\r\r")
  expect screen.contains("Mon 2027-03-01") and screen.contains("Booked Ann")
  expect desk.press("t").contains("Nothing is booked.")
}

test "a wrong field is named, and going back keeps what was typed" {
  var desk = Desk.new()
  expect desk.press("n\r").contains("Group needs a name.")
  expect desk.press("\x1b[200~Chœur\x1b[201~\t99\r").contains("No room suits them that day.")
  form = desk.press("\r" + escape)
  expect form.contains("New booking") and form.contains("Chœur")
  expect desk.press(escape).contains("Nothing is booked.")
}

test "gear that doesn't fit on the form's panel is on a second page, and can be asked for" {
  for kind in ["Cello", "Gong"] { owner.add_gear(kind, count: 1, move_minutes: 10) }
  var desk = Desk.at("09:00", (80, 24))
  first = desk.press("nAl")
  expect first.contains("Gear to borrow, 1/2")
    and first.contains("Cello")
    and not first.contains("Gong")

  expect desk.press(shift_tab).contains("Gear to borrow, 2/2")
  expect desk.app.screen is :form(filled) and filled.entries[filled.at].field == :gear("Gong")
  offers = desk.press("1\r")
  expect offers.contains(", 1 × Gong\n")
  expect offer_rows(offers)[0] == "Studio B 09:15-11:15 15 min later"
}

test "after the offers, a figure is typed over and a name is added to" {
  var desk = Desk.at("09:00")
  (first, second, summary) = each(
    ("\t1", "2", "Solo: 2 people at"),
    ("\t\t\t\t\t\t\t2", "1", ", 1 × Drum kit"),
    ("", " Act", "Solo Act: 4 people at"),
  )

  offers = desk.press("nSolo{first}\r{escape}{second}\r")
  expect offers.contains(summary)
  expect offer_rows(offers)[0].starts_with(if second == "2" { "Drum Booth" } else { "Studio B" })
}

test "a start that's retyped after the offers replaces the first" {
  var desk = desk_after_the_amps("09:00")
  expect desk.answer(change_start("14") + escape + "15\r\r")
    .starts_with("Changed The Amps (Studio A, 11:00-13:00) to The Amps (Studio A, 15:00-17:00).")
}

test "however the form comes back, keys do what they would on moving to that field" (
  way: Return,
  tabs: u8,
  choices: [u8; 3],
) {
  var desk = desk_after_the_amps("09:00")
  _ = desk.press(each("nAl", "e") + "\t".repeat(tabs % 9))

  // This edits the field, and leaves it valid.
  :form(reached) = copy desk.app.screen else panic("there's no form")
  _ = desk.press("\x7f{reached.entries[reached.at].text.last_bytes(1)}")

  if way is not :from_refusal { expect desk.press("\r").contains("Offers") }
  if way is not :from_offers { io.save("desk/bookings/2027-01-08.json", "[") }
  _ = desk.press(if way is :from_offers { escape } else { "\r" })

  var moved = Desk { app: desk.app, session: ui.Session.new((100, 24)), now: desk.now }
  _ = moved.press(down + up)
  for choice in choices {
    key: Str = ["1", "5", "\x7f", right][choice % 4]
    _ = (desk.press(key), moved.press(key))
    expect desk.app.screen is :form(returned)
      and moved.app.screen is :form(expected)
      and returned.entries == expected.entries
  }
}
