// The booking form. Every field is text that can be typed over or stepped, and it's checked when
// the form is sent.
import time { Date }
import unicode
import zone { LocalTime }
import ./booking { Dated, Group, Request }
import ./building { Building, Name, People }
import ./change
import ./search
import ./sound { Decibels }
import ./times { Span, Time }

pub type Field = group | people | loudness | noise_limit | date | start | minutes | gear(Name)

pub fn Field.title(self) -> Text {
  match self {
    :group => "Group"
    :people => "People"
    :loudness => "Loudness"
    :noise_limit => "Noise limit"
    :date => "Date"
    :start => "Start"
    :minutes => "Minutes"
    :gear(kind) => kind
  }
}

// Whether it stays as it is once a group is under way.
pub fn Field.becomes_fixed(self) -> Bool { self is not :group and self is not :minutes }

pub data Entry { field: Field, text: Text }

pub type Form {
  pub readonly entries: List<Entry>,  // with the gear last
  pub readonly at: Size = 0,
  pub readonly original: Dated? = none,  // the booking that it changes
  is_editing: Bool = false,  // whether the current field has been typed in since it was reached
}
  claim @at < @entries.size

// `now` counts minutes from the start of the date.
pub fn Form.new(building: Building, date: Date, now: Int) -> Form {
  start = if building.hours.covers(now) {
    now.round_up(search.step_minutes)
  } else {
    Int(building.hours.start)
  }

  var entries: List<Entry> = [
    Entry { field: :group, text: "" },
    Entry { field: :people, text: "4" },
    Entry { field: :loudness, text: "90" },
    Entry { field: :noise_limit, text: "50" },
    Entry { field: :date, text: "{date}" },
    Entry { field: :start, text: times.clock_text(start) },
    Entry { field: :minutes, text: "120" },
  ]

  for kind, _ in building.gear { entries.push(Entry { field: :gear(kind), text: "0" }) }
  Form { entries }
}

// It also has any kind of gear that the booking has and the building no longer does.
pub fn Form.for_change(building: Building, original: Dated) -> Form {
  var form = Form { ..Form.new(building, original.date, 0), original }
  for piece in original.booking.gear {
    _ = form.entries.push_unique(Entry { field: :gear(piece.kind), text: "0" })
  }

  for edit entry in form.entries { entry.text = booked_text(entry.field, original) }
  form
}

fn booked_text(field: Field, original: Dated) -> Text {
  booked = original.booking
  match field {
    :group => booked.group.name
    :people => "{booked.group.people}"
    :loudness => "{booked.group.loudness}"
    :noise_limit => "{booked.group.noise_limit}"
    :date => "{original.date}"
    :start => "{booked.span.start}"
    :minutes => "{booked.span.length()}"
    :gear(kind) => "{booked.gear.count(piece => piece.kind == kind)}"
  }
}

pub fn Form.is_under_way(self, now: LocalTime) -> Bool {
  @original is some(original) and change.stage(original, now) is :under_way
}

pub fn Form.restore_fixed_fields(edit self, now: LocalTime) {
  if not @is_under_way(now) { return }
  original = @original else return
  for edit entry in @entries {
    if entry.field.becomes_fixed() { entry.text = booked_text(entry.field, original) }
  }
}

pub fn Form.move_by(edit self, fields: Int) {
  @at = (@at + fields).floor_mod(@entries.size)
  @is_editing = false
}

// The first key replaces what a field holds, except that a name is added to.
pub fn Form.type_text(edit self, typed: Str) {
  edit entry = @entries[@at]
  if not @is_editing and entry.field is not :group { entry.text.clear() }
  for char in typed.chars {
    if not char.is_unsafe_to_print() { entry.text.push_char(char) }
  }

  @is_editing = true
}

pub fn Form.erase(edit self) {
  _ = @entries[@at].text.pop()
  @is_editing = true
}

// `direction` is 1 or -1. A field that can't go that way, or can't be read, stays as it is.
pub fn Form.step(edit self, direction: Int) {
  edit entry = @entries[@at]
  entry.text = stepped(entry.field, entry.text.trim(), direction) else return
}

fn stepped(field: Field, text: Str, direction: Int) -> Text? {
  minutes = search.step_minutes * direction
  match field {
    :group => none
    :people => "{try People.of(try plus(text, direction))}"
    :loudness | :noise_limit => "{try Decibels.of(try plus(text, 5 * direction))}"
    :date => "{try (try Date.read(text)).plus_days(direction)}"
    :start => "{try Time.of(Int(try Time.read(text)) + minutes)}"
    :minutes => "{try Length.of(try plus(text, minutes))}"
    :gear(_) => "{try Size.of(try plus(text, direction))}"
  }
}

type Length = times.Minutes where it > 0

fn plus(text: Str, amount: Int) -> Int? { (try text.to_int()).checked_add(amount) }

pub data Invalid { field: Field }

pub Invalid is Shown {
  fn text(self) -> Text {
    expected: Text = match @field {
      :group => "a name"
      :people => "a whole number, 1 or more"
      :loudness | :noise_limit => "whole decibels, from 0 to {sound.max_decibels}"
      :date => "a year, month and day, as in 2027-01-31"
      :start => "a time such as 18:30"
      :minutes => "a whole number, 1 or more, that ends the booking by midnight"
      :gear(_) => "a whole number, 0 or more"
    }

    "{@field.title()} needs {expected}."
  }
}

// If a field is wrong, this moves to it and fails with Invalid. Either way, typing starts afresh.
pub fn Form.send(edit self) -> (Date, Request) {
  @is_editing = false
  @read() catch invalid {
    @at = @position_of(invalid.field)
    fail invalid
  }
}

fn Form.read(self) -> (Date, Request) {
  group = Group {
    name: Name.of(@text_of(:group)) else fail Invalid { field: :group },
    people: People.of(@number(:people)) else fail Invalid { field: :people },
    loudness: Decibels.of(@number(:loudness)) else fail Invalid { field: :loudness },
    noise_limit: Decibels.of(@number(:noise_limit)) else fail Invalid { field: :noise_limit },
  }

  date = @date() else fail Invalid { field: :date }
  start = Time.read(@text_of(:start)) else fail Invalid { field: :start }
  length = Length.of(@number(:minutes)) else fail Invalid { field: :minutes }
  span = Span.between(Int(start), Int(start) + length) else fail Invalid { field: :minutes }

  var gear = Map<Name, Size>()
  for entry in @entries {
    :gear(kind) = entry.field else continue
    count = Size.of(@number(entry.field)) else fail Invalid { field: entry.field }
    if count > 0 { gear[kind] = count }
  }

  (date, Request { group, span, gear })
}

pub fn Form.date(self) -> Date? { Date.read(@text_of(:date)) }

fn Form.number(self, field: Field) -> Int { @text_of(field).to_int() else fail Invalid { field } }

fn Form.text_of(self, field: Field) -> Text { unicode.trim(@entries[@position_of(field)].text) }

fn Form.position_of(self, field: Field) -> Size {
  @entries.find_where(entry => entry.field == field) else panic("the form has every field")
}
