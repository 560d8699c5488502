// What the desk says and remembers when the disk fails in a save (rules 6 and 9).
import io
import system { FakeDisk, FakeLog }
import ../fixtures { band, friday, saturday }
import ../store
import ./helpers {
  Desk, amps_as_booked, amps_list, amps_put_back, book_at_another_desk, change_date, change_start,
  desk_after_second, desk_after_the_amps, friday_list, labels_on, prose, quartet_form,
}

with Fs, Disk, FileInfo, FileControl = FakeDisk.new(), Log = FakeLog.new()

// Booking.

test "a booking that can't be saved isn't confirmed, and can be tried again" {
  var desk = Desk.new()
  Fs.free_bytes = 0
  expect desk.press(quartet_form + "\r\r").contains("Not confirmed.")
  Fs.free_bytes = 1_000_000
  expect desk.press("\r").contains("Booked Elm Quartet")
}

test "a booking that reached the file before the disk failed isn't offered again" {
  var desk = Desk.new()
  Fs.syncs_before_failure = 1  // The new file is in place, but its folder can't be synced.
  _ = desk.press("nAl\r\r")
  Fs.syncs_before_failure = none
  _ = desk.press("\r")
  expect store.read_day("desk", friday).bookings.map(booked => booked.room) == ["Studio B"]
}

test "wherever the disk fails, the desk is told the truth about a booking" {
  var desk = Desk.new((200, 24))
  _ = desk.press("nAl\r")
  screen = desk.press_as_disk_fails("\r")
  if store.read_day("desk", friday).bookings.is_empty() {
    expect screen.contains("Not confirmed.") or screen.contains("may be booked")
  } else {
    expect ["Booked Al", "are saved", "may be booked"].any(words => screen.contains(words))
    expect desk.app.screen is :bookings
  }
}

test "a setup list that can't be saved is reported, and is saved later" {
  var desk = Desk.new()
  io.make_folders("desk/setup/2027-01-08.txt")
  expect desk.press(quartet_form + "\r\r")
    .contains("The bookings are saved, but the setup list isn't")
  io.remove("desk/setup/2027-01-08.txt")
  _ = desk.wait(5s)
  expect io.read_text("desk/setup/2027-01-08.txt").contains("Elm Quartet")
}

test "trouble with the setup list doesn't make a booking that failed look saved" {
  book_at_another_desk(band, "Live Room", "18-19")
  var desk = Desk.new()
  io.remove("desk/setup/2027-01-08.txt")
  Fs.free_bytes = 0
  expect desk.press("nAl\r\r").contains("Not confirmed.")
  screen = desk.wait(5s)
  expect screen.contains("Not confirmed.") and not screen.contains("are saved")
  expect screen.contains("The setup list for 2027-01-08 may be out of date")

  Fs.free_bytes = 1_000_000
  expect not desk.wait(5s).contains("out of date")
}

// Changing.

test "wherever the disk fails, the desk is told the truth about a change" {
  set_time_limit(120s)
  book_at_another_desk(band, "Studio A", "11-13", [("Drum kit", 1)])
  var desk = Desk.at("10:40")
  _ = desk.press(each(change_start("12"), change_date("2027-01-09")))
  screen = prose(desk.press_as_disk_fails("\r", most_disk_calls: 160))
  desk.app.refresh(desk.now)
  expect labels_on(friday).size + labels_on(saturday).size == 1
  if labels_on(friday) == [amps_as_booked] {
    expect screen.contains("Not confirmed.") or screen.contains("may not be saved")
  } else {
    expect screen.contains("Changed The Amps") or screen.contains("may not be saved")
    expect desk.app.screen is :bookings and screen.contains("the staff")
  }
}

// Canceling and undoing.

test "wherever the disk fails, the desk is told the truth about a cancellation" {
  book_at_another_desk(band, "Studio A", "13-15")
  var desk = Desk.new((200, 24))
  _ = desk.press("x")
  screen = desk.press_as_disk_fails("y")
  if store.read_day("desk", friday).bookings.is_empty() {
    expect ["Canceled", "are saved", "may not be saved"].any(words => screen.contains(words))
  } else {
    expect desk.app.notice is some(:problem(_)) and not screen.contains("are saved")
  }
}

test "wherever the disk fails in a cancellation, u then puts back the last one that was made" {
  set_time_limit(120s)
  var desk = desk_after_second("Studio C", "09:00")
  _ = desk.cancel("Second")
  _ = desk.press("x")
  _ = desk.press_as_disk_fails("y")
  is_offered = desk.answer("").ends_with("Press u to undo.")
  is_canceled = labels_on(friday).is_empty()
  expect is_offered or not is_canceled

  // If the desk couldn't tell, it mustn't put back an earlier one in place of the one it offered.
  answer = desk.answer("u")
  expect answer.contains(if is_offered { "The Amps" } else { "Put back Second" })
  expect labels_on(friday)[0] == amps_as_booked and labels_on(friday).size == 2 - Int(is_offered)
}

test "wherever the disk fails, the desk is told the truth about an undo, and can try again" {
  set_time_limit(120s)
  var desk = desk_after_the_amps("12:00")
  _ = desk.cancel("The Amps")
  _ = desk.press_as_disk_fails("u")
  answer = desk.answer("")
  if labels_on(friday).is_empty() {
    expect answer.starts_with("Can't put back") or answer.contains("may be back")
    expect desk.answer("u").starts_with(amps_put_back)
  } else {
    expect answer.starts_with("Put back The Amps") or answer.contains("may be back")
    expect answer.contains("the staff")
    again = desk.answer("u")
    expect again == "Nothing to undo."
      or (answer.contains("may be") and again.contains("booked by"))
  }

  _ = desk.wait(5s)
  expect labels_on(friday) == [amps_as_booked] and friday_list() == amps_list
}

test "a save that fails once is read back, to tell what the desk should remember" {
  var desk = desk_after_second("Studio C", "09:00")
  _ = desk.cancel("Second")
  Fs.free_bytes = 0
  expect not desk.answer("xy").contains("undo")
  expect desk.answer("u").starts_with("Can't put back Second")

  Fs.free_bytes = 1_000_000
  Fs.syncs_before_failure = 1  // The new file is in place, but its folder can't be synced.
  expect desk.answer("u").starts_with("Second (Studio C, 13:30-14:30) may be back.")
  expect desk.selected_row().contains("Second") and desk.answer("u") == "Nothing to undo."
}
