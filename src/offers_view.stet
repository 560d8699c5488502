// The screen that offers rooms, and says why the others can't be had.
import zone { LocalTime }
import extra/term_ui as ui
import extra/tui { Style }
import ./app { App }
import ./booking { Booking, Dated, Request }
import ./building { Building }
import ./change
import ./chart
import ./noise
import ./search { Refused }
import ./times { Span }

pub fn show(edit app: App, now: LocalTime) {
  ui.with_size((columns, rows) => {
    :offers(offered) = edit app.screen else return
    :ready(day) = app.loaded else return
    offers = offered.findings.offers
    others =
      day.bookings.filter(booking => offered.form.original != Dated { date: day.date, booking })
    ui.row(padding: (1, 0), () => ui.text(summary(offered.request)))

    // A long name wraps, since it's all that tells one room from another.
    widest = chart.widest(offers.map(offer => offer.room))
    name_width = min(widest, columns / 4)
    height = if name_width < widest { rows / 2 } else { min(max(offers.size, 1) + 2, rows / 2) }
    ui.panel("Offers", height: :fixed(height), padding: (1, 0), () => {
      if offers.is_empty() {
        if offered.form.original is some(original) and change.stage(original, now) is not :open {
          return ui.text("Their booking stays as it is.")
        }

        return ui.text("No room suits them that day.")
      }

      offered.selected = ui.list("offers", offers.size, offered.selected, at => {
        offer_row(day.building, others, offered.request, offers[at], name_width)
      })
    })

    refusals(offered.request, offered.findings.refused)
  })

  is_change = app.screen is :offers(shown) and shown.form.original is not none
  help = if is_change { "make the change" } else { "book it" }
  if app.selected_offer() is not none and ui.is_pressed(:enter, help: help) { app.take_offer(now) }
  if ui.is_pressed(:escape, help: "change the form") { app.back_to_form() }
}

fn summary(request: Request) -> Text {
  group = request.group
  gear = request.gear.map((kind, count) => ", {count} × {kind}").join("")
  "{group.name}: {group.headcount()} at {group.loudness} dB, limit {group.noise_limit} dB{gear}"
}

fn offer_row(
  building: Building,
  others: [Booking],
  request: Request,
  offer: Booking,
  name_width: Size,
) {
  is_as_asked = offer.span == request.span
  heard = noise.peak_level(building, others, offer)
  ui.row(gap: 1, () => {
    ui.text(offer.room, width: :fixed(name_width))
    ui.label("{offer.span}", width: :fixed(12))
    ui.label(
      difference(request.span, offer.span),
      style: Style { bold: is_as_asked },
      width: :fixed(20),
    )
    ui.label(
      if heard is some(level) and level > 0 { "hears up to {level} dB" } else { "hears nobody" },
      width: :fill,
    )
  })
}

// An offer is either as long as was asked for, or starts at the same time and ends sooner.
fn difference(asked: Span, offered: Span) -> Text {
  shift = Int(offered.end) - Int(asked.end)
  if shift == 0 { return "as asked" }
  (hours, minutes) = (shift.abs() / 60, shift.abs() % 60)
  var text = ""
  if hours > 0 { text.add("{hours} h ") }
  if minutes > 0 { text.add("{minutes} min ") }
  if offered.start == asked.start { return text + "shorter" }
  text + if shift > 0 { "later" } else { "earlier" }
}

// Rooms that have the same reason share an entry.
fn refusals(request: Request, refused: [Refused]) {
  if refused.is_empty() { return }
  var rooms_by_reason = Map<Text, List<Text>>()
  for entry in refused {
    rooms_by_reason.get_or_insert("{entry.obstacle}", []).push(entry.room)
  }

  entries = rooms_by_reason.entry_list()
  ui.panel("Refused for {request.span}", height: :fill, padding: (1, 0), () => {
    ui.scroll_list("refusals", entries.size, at => {
      entry = entries[at]
      ui.row(gap: 1, () => {
        ui.text(entry.value.join("\n"), style: Style { color: :yellow }, width: :fixed(13))
        ui.text(entry.key, width: :fill)
      })
    })
  })
}
