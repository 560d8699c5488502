// When the desk says to give the staff the new list (rule 12).
import io
import system { FakeDisk, FakeLog }
import ../fixtures { band, friday }
import ../staff
import ../times
import ./helpers {
  Desk, amps_fetch, book_at_another_desk, change_date, change_minutes, change_start,
  desk_after_second, desk_after_the_amps, down, escape, labels_on, late_put_away, offer_rows, prose,
  right,
}

with Fs, Disk, FileInfo, FileControl = FakeDisk.new(), Log = FakeLog.new()

const next_booked = "Booked Next (Studio A, 13:00-14:00). The setup list is saved."
type Errand = book | change_start | change_minutes | cancel | undo

test "a new booking that keeps gear in the room says to give the staff the new list" {
  var desk = desk_after_the_amps("12:55")
  _ = desk.ask("Next", "13:00", 1)
  desk.accept("Studio A")
  expect desk.app.notice
    == :done("{next_booked}\nTheir gear is out, so give the staff the new list for Fri 2027-01-08.")
  expect desk.moves() == [amps_fetch, late_put_away]
}

test "a new booking doesn't say so if its gear is in the store, or it has none" {
  (clock, drum_kits) = each(("09:00", 1), ("12:55", 0))
  var desk = desk_after_the_amps(clock)
  _ = desk.ask("Next", "13:00", drum_kits)
  desk.accept("Studio A")
  expect desk.answer("") == next_booked
}

test "the staff get a new list only if a piece that's out has new moves, on either day" {
  var desk = desk_after_the_amps("10:40")
  expect not desk.press("e!\r\r").contains("new list") and labels_on(friday)[0].contains("Amps!")

  desk.book_for_saturday("Night Owls", "13:00", 60)
  expect desk.press(right + change_date("2027-01-08") + "\r").contains("new list for Fri")
  expect desk.moves() == [amps_fetch, late_put_away]
}

test "the desk is told to give out the new list exactly if gear that's out has new moves" {
  (name, clock, is_told) = each(
    ("The Amps", "10:30", false),
    ("The Amps", "10:31", true),
    ("The Amps", "12:59", true),
    ("The Amps", "13:00", false),
    ("Second", "10:30", false),
    ("Second", "11:20", true),
    ("Second", "14:40", false),
  )

  var desk = desk_after_second("Studio C", clock)
  expect desk.cancel(name).contains("give the staff the new list") == is_told
}

test "whatever the desk saves, it says to give out the new list exactly if gear that's out has new moves" (
  steps: [(Errand, u8, u8); 8],
) {
  kinds = [staff.Kind { name: "Drum kit", count: 2, move_minutes: 30 }]
  var desk = desk_after_the_amps("10:20")
  for (errand, number, pause) in steps {
    _ = desk.wait(1m * (pause % 40))
    now = times.minutes_into(friday, desk.now)
    (start, choice) = (times.clock_text(now + Int(number) / 2), down.repeat(number % 3))
    before = staff.listed_moves()
    screen = prose(desk.press(match errand {
      :book => "nAl\t\t\t\t\t{start}\t45\t{pause % 3}\r{choice}\r"
      :change_start => "{choice}{change_start(start)}\r"
      :change_minutes => "{choice}{change_minutes(Int(number) + 1)}\r"
      :cancel => "{choice}xy"
      :undo => "u"
    }))

    expect screen.contains("give the staff the new list")
      == staff.needs_new_list(kinds, before, staff.listed_moves(), now)
    _ = desk.press("{escape}{escape}t")
  }
}

test "the staff aren't forgotten if the new list can't be saved" {
  var desk = desk_after_the_amps("11:20")
  io.remove("desk/setup/2027-01-08.txt")
  io.make_folders("desk/setup/2027-01-08.txt")
  expect prose(desk.press("xy")).contains("the staff will need the new setup list")
}

test "wherever the disk fails in a booking, the staff are mentioned only if they may need a new list" {
  set_time_limit(120s)
  (clock, is_out) = each(("12:55", true), ("09:00", false))
  book_at_another_desk(band, "Studio A", "11-13", [("Drum kit", 1)])
  var desk = Desk.at(clock)
  expect offer_rows(desk.ask("Next", "13:00", 1))[Int(not is_out)].starts_with("Studio A 13:00")
  _ = desk.press(down.repeat(Int(not is_out)))
  screen = prose(desk.press_as_disk_fails("\r"))
  may_be_booked = labels_on(friday).size == 2 or screen.contains("may be booked")
  expect screen.contains("the staff") == (is_out and may_be_booked)
}
