// Undoing a cancellation (rules 10 and 11).
import io
import system { FakeDisk, FakeLog }
import ../booking { Group }
import ../fixtures { drummer, friday, saturday }
import ../owner
import ./helpers {
  Desk, amps_as_booked, amps_fetch, amps_list, amps_put_back, book_at_another_desk, change_field,
  change_start, desk_after_second, desk_after_the_amps, escape, friday_list, labels_on, left, prose,
  right,
}

with Fs, Disk, FileInfo, FileControl = FakeDisk.new(), Log = FakeLog.new()

const amps_will_be_lost = "The Amps (Studio A, 11:00-13:00) will be lost"
type Setback = cancel | undo | take_room | resize_room | fill_disk | wait | turn_day

// What a line has between the borders of the question, on a screen of 100 columns.
fn dialog_part(line: Str) -> Text? {
  chars = line.char_list()
  if chars.get(25) != '│' { return none }
  chars[26..74].map(char => "{char}").join("")
}

// What's put back.

test "u puts back the booking that was canceled, once, and is only listed until then" {
  var desk = desk_after_the_amps("09:00")
  expect not desk.press("").contains("undo")
  expect desk.answer("xy") == "Canceled The Amps (Studio A, 11:00-13:00). Press u to undo."
  expect prose(desk.press(right + left)).contains("u undo")

  expect desk.answer("u") == amps_put_back and not desk.press("").contains("undo")
  expect desk.selected_row().contains("The Amps") and friday_list() == amps_list

  before = copy Fs.files
  expect desk.answer("u") == "Nothing to undo." and Fs.files == before
  expect labels_on(friday) == [amps_as_booked]
}

test "only the last cancellation is put back, with its own pieces" {
  var desk = desk_after_the_amps("09:00")
  _ = desk.ask("Second", "11:00", 1, minutes: 120)
  desk.accept("Studio C")
  _ = desk.cancel("The Amps")
  _ = desk.cancel("Second")
  expect desk.answer("u").starts_with("Put back Second") and desk.answer("u") == "Nothing to undo."
  expect labels_on(friday) == ["Second (Studio C, 11:00-13:00) Drum kit #2"]
}

test "u goes to the booking's day and selects it, whatever has been booked or changed meanwhile" {
  var desk = desk_after_the_amps("09:00")
  _ = desk.cancel("The Amps")
  _ = desk.ask("Night Owls", "19:00", 0, minutes: 120)
  desk.accept("Recital Room")
  is_changed = each(false, true)
  if is_changed {
    expect desk.answer(change_start("9") + "\r").starts_with("Changed")
  }

  if each(false, true) { io.save("desk/bookings/2027-01-09.json", "[") }

  expect desk.answer(right + "u") == amps_put_back
  screen = desk.press("")
  expect screen.contains("(today)") and screen.contains("Night Owls (4)")
  expect desk.selected_row().contains("The Amps")
  owls = "Night Owls (Recital Room, {if is_changed { "09:00-11:00" } else { "19:00-21:00" }}) "
  expect labels_on(friday).sorted() == [owls, amps_as_booked]
}

test "a booking on a later day is put back there, though its time has passed today" {
  var desk = desk_after_the_amps("14:00")
  desk.book_for_saturday("The Amps", "11:00", 120)
  expect desk.answer(right + "xytu") == amps_put_back and desk.app.date == saturday
  expect labels_on(friday) == [amps_as_booked] and labels_on(saturday) == [amps_as_booked]
}

test "a group that has started is put back through the minute of its end, and no later" {
  var desk = Desk.at("09:00")
  _ = desk.ask("The Quartet", "10:00", 0, minutes: 120)
  desk.accept("Recital Room")
  _ = desk.wait(2h)
  _ = desk.cancel("The Quartet")
  before = copy Fs.files

  (delay, is_over) = each((30m, false), (60m, false), (61m, true), (23h, true))
  _ = desk.wait(delay)
  quartet = "The Quartet (Recital Room, 10:00-12:00)"
  if is_over {
    expect desk.answer("u") == "Can't put back {quartet}. Their booking is over."
    expect Fs.files == before
  } else {
    expect desk.answer("u") == "Put back {quartet}. The setup list is saved."
    expect labels_on(friday) == ["{quartet} "]
  }
}

test "undoing in the same minute keeps the gear in the room, and the staff get the new list" {
  var desk = desk_after_the_amps("12:00")
  expect desk.answer("xy").ends_with("give the staff the new list. Press u to undo.")
  expect desk.answer("u") == "{amps_put_back} Their gear is out, so give the staff the new list."
  expect friday_list() == amps_list
}

// What a desk remembers.

test "another desk has nothing to undo, and nor has one that's started again" {
  var desk = desk_after_the_amps("09:00"), second = Desk.at("09:00")
  _ = desk.cancel("The Amps")
  _ = second.wait(5s)
  desk = Desk.at("09:00")
  expect second.answer("u") == "Nothing to undo." and desk.answer("u") == "Nothing to undo."
  expect labels_on(friday).is_empty()
}

test "a cancellation that isn't made doesn't replace the one that's remembered" {
  var desk = desk_after_second("Studio C", "09:00"), other = Desk.at("09:00")
  _ = desk.cancel("The Amps")
  _ = desk.press("x" + escape + "x")
  _ = other.cancel("Second")
  expect desk.answer("y") == "That booking has already been canceled or changed."
  expect desk.answer("u") == amps_put_back and labels_on(friday) == [amps_as_booked]
}

test "u doesn't undo a change, and is a letter in the form" {
  var desk = desk_after_the_amps("09:00")
  _ = desk.press(change_start("12") + "\r")
  expect desk.answer("u") == "Nothing to undo."
  expect labels_on(friday) == ["The Amps (Studio A, 12:00-14:00) Drum kit #1"]

  if each(false, true) { _ = desk.cancel("The Amps") }
  before = copy Fs.files
  expect prose(desk.press("nuku")).contains("Group uku") and Fs.files == before
}

// Refusals, and the advice that follows one.

test "a minute later the gear has left, so the desk names it" {
  var desk = desk_after_the_amps("12:00")
  _ = desk.cancel("The Amps")
  _ = desk.wait(1s)  // It's now 12:01.
  expect desk.answer("u")
    == "Can't put back The Amps (Studio A, 11:00-13:00). "
      + "Drum kit #1 left for the store at 12:00 and takes 30 min to move, so it would be late."
  expect desk.moves() == [amps_fetch, "12:00  Move Drum kit #1 from Studio A to the store"]
}

test "a refused undo names the room, gear or neighbor, and works once that's out of the way" {
  var desk = desk_after_the_amps("09:00")
  _ = desk.cancel("The Amps")
  (group, room, kits, reason) = each(
    (drummer, "Studio A", 0, "Studio A is booked by Dana"),
    (drummer, "Studio C", 1, "Drum kit #1 is with Dana"),
    (fixtures.quartet, "Studio B", 0, "It would disturb Elm Quartet"),
    (Group { ..drummer, loudness: 115 }, "Studio B", 0, "Studio A is too noisy"),
  )

  book_at_another_desk(group, room, "12-13", [("Drum kit", kits)])
  before = copy Fs.files
  expect desk.answer(right + "u")
    .starts_with("Can't put back The Amps (Studio A, 11:00-13:00) on Fri 2027-01-08. {reason}")
  expect Fs.files == before and desk.app.date == saturday

  var other = Desk.at("09:00")
  _ = other.cancel(group.name)
  expect desk.answer("u") == amps_put_back and friday_list() == amps_list
}

test "a moving time that's edited just before u counts for it" {
  var desk = desk_after_the_amps("10:15")
  _ = desk.cancel("The Amps")
  owner.set_moving_time("Drum kit", 60)
  expect desk.answer("u").contains("Drum kit #1 is in the store and takes 60 min to move")
}

test "an undo that's refused for a booking that no longer fits advises changing it, which works" {
  var desk = desk_after_the_amps("09:00")
  _ = desk.ask("Choir", "15:00", 0, people: 18)
  desk.accept("Recital Room")
  owner.set_room_size("Recital Room", 15)
  _ = desk.cancel("The Amps")
  expect desk.answer("u")
    == "Can't put back The Amps (Studio A, 11:00-13:00). "
      + "Choir (Recital Room, 15:00-16:00) no longer fits. Recital Room only holds 15. "
      + "Change that booking or correct building.json."

  expect desk.press("x").contains(amps_will_be_lost)
  expect desk.answer(escape + change_field(1, "15") + "\r").starts_with("Changed Choir")
  expect desk.answer("u") == amps_put_back
}

test "once u has been refused, the question warns that canceling will lose that booking" {
  var desk = desk_after_the_amps("09:00")
  _ = desk.cancel("The Amps")
  _ = desk.ask("Other", "11:00", 0)
  desk.accept("Studio A")
  question = desk.press("x")
  expect question.contains("Cancel this booking?") and not question.contains("The Amps")
  expect desk.answer(escape + "u").contains("Studio A is booked by Other")
  expect desk.press("x").contains(amps_will_be_lost)
  expect desk.answer("yu").starts_with("Put back Other")
}

test "a refused undo never advises canceling, and no cancellation then loses it without a warning" (
  steps: [(Setback, u8); 8],
) {
  var desk = desk_after_second("Studio C", "09:00")
  desk.book_for_saturday("Night Owls", "11:00", 60)
  _ = desk.cancel("The Amps")
  var wanted_back: Text? = none
  opening: [(Setback, u8)] = [(each(Setback.take_room, Setback.resize_room), 0), (:undo, 0)]
  for at, (setback, number) in opening + steps {
    match setback {
      :cancel => _ = desk.press("xy")
      :undo => _ = desk.press("u")
      :take_room => _ = desk.press("nNew{at}\t6\t\t\t\t{11 + number % 3}\r\r{escape}{escape}")
      :resize_room => owner.set_room_size("Studio A", 3 + number % 2 * 3)
      :fill_disk => Fs.free_bytes = if number % 2 == 0 { 0 } else { 1_000_000 }
      :wait => _ = desk.wait(1m * number)
      :turn_day => _ = desk.press(if number % 2 == 0 { right } else { "t" })
    }

    match desk.app.notice {
      some(:problem(answer)) if answer.strip_prefix("Can't put back ") is some(refusal) => {
        expect not refusal.lower_ascii().contains("cancel")
        wanted_back = refusal.cut_text(" (").0
      }
      some(:done(answer)) if answer.starts_with("Canceled") or answer.starts_with("Put back") =>
        wanted_back = none
      else => {}
    }

    screen = desk.press("x")
    if desk.app.screen is :canceling(_) {
      question = prose(screen.lines().filter_map(line => dialog_part(line)).join(" "))
      expect question.contains("will be lost") == (wanted_back is not none)
      if wanted_back is some(name) { expect question.cut_text(") ").1?.starts_with(name) == true }
      _ = desk.press(escape)
    }
  }
}
