// Which booking is selected (rule 13).
import io
import system { FakeDisk, FakeLog }
import extra/term_ui as ui
import ../booking { Group }
import ../fixtures { band, drummer, friday }
import ./helpers {
  Desk, book_at_another_desk, change_date, change_start, desk_after_second, down, escape, labels_on,
  left, prose, right, up,
}

with Fs, Disk, FileInfo, FileControl = FakeDisk.new(), Log = FakeLog.new()

const two_is_gone = "Another desk has changed or canceled Two (Studio A, 13:00-14:00)."
type Meddling = book | cancel | change | undo

// One, Two and Three have Studio A for an hour each, and Two is selected.
fn desk_with_two_selected(size: (Int, Int) = (100, 24)) -> Desk {
  for (name, span) in [("One", "11-12"), ("Two", "13-14"), ("Three", "15-16")] {
    book_at_another_desk(Group { ..band, name }, "Studio A", span)
  }

  var desk = Desk.at("09:00", size)
  _ = desk.press(down)
  desk
}

test "the selection stays on its booking until another desk cancels that, and then nothing has it" {
  var desk = desk_with_two_selected(), second = Desk.at("09:00")
  _ = second.cancel("One")
  expect not desk.wait(5s).contains("One")
  expect desk.press("x").contains("Two (Studio A") and desk.press(escape).contains("Two (4)")

  _ = second.ask("Early", "10:00", 0)
  second.accept("Studio A")
  expect desk.wait(5s).contains("Early") and prose(desk.press("e")).contains("Group Two")
  _ = desk.press(escape)

  _ = second.cancel("Two")
  screen = desk.wait(5s)
  expect screen.contains(two_is_gone) and not desk.selected_row().contains("Studio A")
  expect desk.press(each("x", "e")) == screen

  (key, chosen) = each<(Text, Str)>((up, "Early"), (down, "Three"), (up + down, "Three"))
  expect not desk.press(key).contains("Another desk")
  expect desk.press("x").contains("{chosen} (Studio A")
}

test "a selection that's lost stays so, even if its booking comes back or the day is read again" {
  var desk = desk_with_two_selected(), second = Desk.at("09:00")
  _ = second.cancel("Two")
  _ = desk.wait(5s)
  _ = second.press("u")
  _ = desk.wait(5s)
  expect desk.press(each("t", "nAl\r{escape}{escape}")).contains(two_is_gone)
  expect desk.selected_name() is none
  expect not desk.press(right + left).contains(two_is_gone) and desk.selected_name() == "One"
}

test "a change whose booking has gone leaves nothing selected, whichever day it was for" {
  var desk = desk_with_two_selected(), second = Desk.at("09:00")
  _ = desk.press(each(change_start("17"), change_date("2027-01-09")))
  _ = second.cancel("Two")
  screen = desk.press(each<Text>("\r", escape + escape))
  expect screen.contains("(today)")
    and screen.contains(two_is_gone)
    and desk.selected_name() is none
}

test "discarding a change goes back to its day and its booking" {
  var desk = desk_after_second("Studio C", "09:00")
  expect desk.press(down + change_date("2027-01-09")).contains("Sat 2027-01-09")
  expect desk.press(escape + escape).contains("(today)")
  expect ui.highlighted_text(desk.frame()).contains("Second")
}

test "discarding a new booking keeps the selection, unless the form showed another day" {
  var desk = desk_with_two_selected((80, 24))
  expect desk.press("nAl{escape}x").contains("Two (Studio A, 13:00-14:00)")
  _ = desk.press(escape)

  screen = desk.press("n\t\t\t\t{right}{escape}")
  expect screen.contains("Sat 2027-01-09") and desk.app.screen is :bookings
  expect desk.press("tx").contains("One (Studio A, 11:00-12:00)")
}

test "canceling selects the next booking, or else the one before, whatever another desk has done" {
  var desk = desk_with_two_selected()
  _ = desk.press("x")
  book_at_another_desk(drummer, "Studio A", "9-10")
  expect not desk.press("y").contains("Another desk") and desk.selected_name() == "Three"
  expect not desk.press("xy").contains("Another desk") and desk.selected_name() == "One"
}

test "the selection outlasts a file that can't be read, and can move past a booking that's doubled" {
  var desk = desk_with_two_selected()
  file: Path = "desk/bookings/2027-01-08.json"
  saved = io.read_text(file)
  io.save(file, "[")
  _ = desk.wait(5s)
  io.save(file, saved.replace("One", "Two").replace("11:00-12:00", "13:00-14:00"))
  _ = desk.wait(5s)
  _ = desk.press(up + down)
  _ = desk.wait(5s)
  expect desk.selected_name() == "Two"
  _ = desk.press(down)
  expect desk.selected_name() == "Three"
}

test "whatever another desk does, and whatever is on the screen, the selection is the same group or none" (
  steps: [(Meddling, u8, u8, Bool); 6],
) {
  var desk = desk_with_two_selected(), other = Desk.at("09:00")
  var expected: Text? = "Two"
  for at, (meddling, number, detour, is_seen) in steps {
    (away, back) = [
      ("", ""),
      ("s", escape),
      ("x", escape),
      ("e", escape),
      ("e\r", escape + escape),
      ("nAl", "\r" + escape + escape),
    ][detour % 6]

    _ = desk.press(if expected is none and detour % 6 < 5 { "" } else { away })
    is_away = desk.app.screen is not :bookings
    row = labels_on(friday).first_where(label => label.cut(' ').0 == expected)
    _ = other.press(match meddling {
      :book => "nNew{at}\t\t\t\t\t{9 + number % 10}\r\r"
      :cancel => "{up.repeat(9)}{down.repeat(number % 4)}xy"
      :change => "{up.repeat(9)}{down.repeat(number % 4)}{change_start("{9 + number % 11}")}\r"
      :undo => "u"
    })

    if is_seen { _ = desk.wait(5s) }
    _ = desk.press(if is_away { back } else { "" })
    screen = desk.wait(5s)
    if row is some(label) and not labels_on(friday).has(label) { expected = none }
    expect desk.selected_name() == expected
    expect screen.contains("Another desk has changed or canceled") == (expected is none)
    if expected is some(name) {
      expect desk.press("x").contains("{name} (")
        and desk.app.screen is :canceling(asked)
        and asked.group.name == name
      _ = desk.press(escape)
    } else {
      expect desk.press("xe") == screen
      if number % 2 == 0 {
        _ = desk.press(if is_seen { up } else { down })
        expected = desk.selected_name()
        expect (expected is none) == labels_on(friday).is_empty()
      }
    }
  }
}
