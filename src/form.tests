import ./fixtures { friday, quartet, sample_building, span_of }

// Types each answer into the next field, and skips a field whose answer is empty.
fn filled(answers: [Str]) -> Form {
  var form = Form.new(sample_building(), friday, 0)
  for answer in answers {
    if not answer.is_empty() { form.type_text(answer) }
    form.move_by(1)
  }

  form
}

test "what's typed becomes the request" {
  var form = filled([" Elm Quartet\n", "4", "80", "35", "2027-02-01", "1830", "90", "", "2"])
  (date, request) = form.send()
  expect "{date}" == "2027-02-01"
  expect request == Request {
    group: quartet,
    span: span_of("18:30-20"),
    gear: Map.of_pairs([("Guitar amp", 2)]),
  }
}

test "the form starts at opening time, or at the next quarter hour" {
  expect Form.new(sample_building(), friday, -5000).text_of(:start) == "09:00"
  expect Form.new(sample_building(), friday, 13 * 60 + 1).text_of(:start) == "13:15"
}

test "each field has its own step, and stops at the end of its range" {
  var form = filled([])
  for _ in 0..8 {
    form.step(-1)
    form.move_by(1)
  }

  expect form.entries[..8].map(entry => entry.text)
    == ["", "3", "85", "45", "2027-01-07", "08:45", "105", "0"]
}

test "a wrong field is named and becomes the current one" {
  (at, wrong) = each(
    (1, "0"),
    (1, "99999999999999999999"),
    (2, "195"),
    (3, "-1"),
    (4, "2027-02-30"),
    (5, "25"),
    (6, "0"),
    (6, "901"),
    (6, "9223372036854775807"),
    (7, "-1"),
  )
  var form = filled(["Ann"])
  form.move_by(at - 1)
  form.type_text(wrong)
  form.move_by(1)
  expect form.send() fails Invalid { .. }
  expect form.at == at
}

type Press = typed(Text) | number(Int) | erase | next | previous | more | less

test "no keys make the form panic" (keys: List<Press>) {
  var form = filled(["Ann"])
  for key in keys {
    match key {
      :typed(text) => form.type_text(text)
      :number(number) => form.type_text("{number}")
      :erase => form.erase()
      :next => form.move_by(1)
      :previous => form.move_by(-1)
      :more => form.step(1)
      :less => form.step(-1)
    }

    _ = form.read() catch _ { continue }
  }
}
