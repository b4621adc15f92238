// Lays out one day's card.
import time { Date }
import unicode
import zone
import ./course { Course }
import ./ground { Bearing, short }
import ./pacing { Figures }
import ./rotation { Placement }
import ./rules
import ./statement { Unit }
import ./wear

const column_names: List<Text> = ["Green", "Position", "Distance", "Angle", "Reference", "Compass"]

const legend = """
  Distance is from the center marker. Angle is clockwise from the
  green's reference. Compass is the bearing from the marker to the hole.
  """

// This goes between two cards.
pub const cut_line = "- ".repeat(35) + "-\n"

pub fn render(checked: Course, date: Date, figures: Figures) -> Text {
  require date.day_number() >= checked.header.start.day_number()

  spec is_open = not rules.is_closed(checked.header, date.day_number())

  // A card has a table just when the course is open.
  claim unicode.format_table.calls.size == if is_open { 1 } else { 0 }

  // Below the column names, the table has a row for each of the day's placements, and no others.
  claim before unicode.format_table(rows, _) {
    last pacing.placements_shown(checked, date, figures) returned some(placements)
      and rows.size == placements.size + 1
      and every at, placement in placements { rows[at + 1] == row(placement, checked.header.unit) }
  }

  // An open day's own placements are compared with the last open day's, in the same figures.
  claim wear.unmoved_greens.calls.size == if is_open { 1 } else { 0 }
  claim before wear.unmoved_greens(compared, on, with_figures, today) {
    (compared, on, with_figures) == (checked, date, figures)
      and last pacing.placements_shown(checked, date, figures) returned some(placements)
      and today == placements
  }

  // Just a closed day's card looks for unused pins, and they're that day's.
  claim rotation.greens_with_pins.calls.size == if is_open { 0 } else { 1 }
  claim before rotation.greens_with_pins(searched, on) { (searched, on) == (checked, date) }

  var card = ""
  if checked.header.name is some(name) { card.add("{name}\n") }
  card.add(match pacing.placements_shown(checked, date, figures) {
    some(placements) => open_day(checked, date, figures, placements)
    none => closed_day(checked, date)
  })

  card
}

fn open_day(checked: Course, date: Date, figures: Figures, placements: [Placement]) -> Text {
  proved require placements.size == checked.greens.size

  var text = "Hole placements for {long_date(date)}\n\n"
  text.add(table_of(placements, checked.header.unit))
  text.add("\n{legend}\n")
  if figures is :rounded { text.add(rounding_notes(placements)) }
  text.add(same_spot_notes(wear.unmoved_greens(checked, date, figures, placements)))
  text
}

fn closed_day(checked: Course, date: Date) -> Text {
  "Closed on {long_date(date)}\n{unused_pin_notes(rotation.greens_with_pins(checked, date))}"
}

fn long_date(date: Date) -> Text { zone.format("%A %-d %B %Y", date.start_of_day()) }

// Names each green whose hole hasn't moved, since its spot gets double wear.
fn same_spot_notes(greens: [Int]) -> Text {
  var notes = ""
  for green in greens {
    notes.add("Green {green}'s hole is in the same spot as on the last open day.\n")
  }

  notes
}

// Names each green with a pin on a closed day, since the closure may be the mistake.
fn unused_pin_notes(greens: [Int]) -> Text {
  var notes = ""
  for green in greens {
    notes.add("Green {green}'s pin isn't used, since no holes are cut today.\n")
  }

  notes
}

// Names each green that wasn't rounded, or the crew would round it themselves, over the edge.
fn rounding_notes(placements: [Placement]) -> Text {
  var notes = "Figures are rounded for pacing.\n"
  for placement in placements {
    if not pacing.is_round(placement) {
      notes.add(
        "Don't round green {placement.green}: its hole would be on steep or resting ground.\n"
      )
    }
  }

  notes
}

fn table_of(placements: [Placement], unit: Unit) -> Text {
  var rows: List<List<Text>> = [column_names]
  for placement in placements { rows.push(row(placement, unit)) }

  // The compass point, in a last column with no name, is the only one that's aligned left.
  unicode.format_table(rows, List.filled(column_names.size, unicode.Align.right))
}

fn row(placement: Placement, unit: Unit) -> List<Text> {
  [
    "{placement.green}",
    placement.position.map(position => "{position} of {placement.position_count}") else "fixed",
    "{short(placement.distance)} {unit.symbol}",
    "{short(placement.angle)}°",
    "{short(placement.reference)}°",
    "{short(placement.bearing)}°",
    compass_point(placement.bearing),
  ]
}

const compass_points: [Str; 8] = ["N", "NE", "E", "SE", "S", "SW", "W", "NW"]

// Returns the nearest of the eight points, so that the crew can see at a glance which way to walk.
fn compass_point(bearing: Bearing) -> Text {
  claim any at in 0..=8 {
    result == compass_points[at % 8] and -2250 <= bearing.units - at * 4500 < 2250
  }

  eighth: ground.Number = 45
  compass_points[(bearing + 22.5).units / eighth.units % 8]
}
