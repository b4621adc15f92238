// Lays out one day's card.
import time { Date }
import unicode
import zone
import ./course { Course }
import ./ground { Bearing, short }
import ./pacing { Figures }
import ./rotation { Placement }
import ./rules
import ./statement { Unit }
import ./wear

const column_names: List<Text> = ["Green", "Position", "Distance", "Angle", "Reference", "Compass"]

const legend = """
  Distance is from the center marker. Angle is clockwise from the
  green's reference. Compass is the bearing from the marker to the hole.
  """

// This goes between two cards.
pub const cut_line = "- ".repeat(35) + "-\n"

pub fn render(checked: Course, date: Date, figures: Figures) -> Text {
  require date.day_number() >= checked.header.start.day_number()

  // A card has a table just when the course is open.
  claim unicode.format_table.calls.size
    == if rules.is_closed(checked.header, date.day_number()) { 0 } else { 1 }

  // Below the column names, the table has a row for each of the day's placements, and no others.
  claim before unicode.format_table(rows, _) {
    last pacing.placements_shown(checked, date, figures) returned some(placements)
      and rows.size == placements.size + 1
      and every at, placement in placements { rows[at + 1] == row(placement, checked.header.unit) }
  }

  // This card's own placements are compared with the last open day's, in the same figures.
  claim wear.unmoved_greens.calls.size == unicode.format_table.calls.size
  claim before wear.unmoved_greens(compared, on, with_figures, today) {
    (compared, on, with_figures) == (checked, date, figures)
      and last pacing.placements_shown(checked, date, figures) returned some(placements)
      and today == placements
  }

  // Just a closed day's card looks for unused pins, and they're that day's.
  claim rotation.greens_with_pins.calls.size == 1 - unicode.format_table.calls.size
  claim before rotation.greens_with_pins(searched, on) { (searched, on) == (checked, date) }

  var card = ""
  if checked.header.name is some(name) { card.add("{name}\n") }
  day = zone.format("%A %-d %B %Y", date.start_of_day())
  placements = pacing.placements_shown(checked, date, figures)
    else return "{card}Closed on {day}\n{unused_pin_notes(checked, date)}"
  card.add("Hole placements for {day}\n\n")

  var rows: List<List<Text>> = [column_names]
  for placement in placements { rows.push(row(placement, checked.header.unit)) }

  // The compass point, in a last column with no name, is the only one that's aligned left.
  card.add(unicode.format_table(rows, List.filled(column_names.size, unicode.Align.right)))
  card.add("\n{legend}\n")
  if figures is :rounded { card.add(rounding_notes(placements)) }
  for green in wear.unmoved_greens(checked, date, figures, placements) {
    card.add("Green {green}'s hole is in the same spot as on the last open day.\n")
  }

  card
}

// Names each green with a pin on a closed day, since the closure may be the mistake.
fn unused_pin_notes(checked: Course, date: Date) -> Text {
  var notes = ""
  for green in rotation.greens_with_pins(checked, date) {
    notes.add("Green {green}'s pin isn't used, since no holes are cut today.\n")
  }

  notes
}

// Names each green that wasn't rounded, or the crew would round it themselves, over the edge.
fn rounding_notes(placements: [Placement]) -> Text {
  var notes = "Figures are rounded for pacing.\n"
  for placement in placements {
    if not pacing.is_round(placement) {
      notes.add(
        "Don't round green {placement.green}: its hole would be on steep or resting ground.\n"
      )
    }
  }

  notes
}

fn row(placement: Placement, unit: Unit) -> List<Text> {
  [
    "{placement.green}",
    placement.position.map(position => "{position} of {placement.position_count}") else "fixed",
    "{short(placement.distance)} {unit.symbol}",
    "{short(placement.angle)}°",
    "{short(placement.reference)}°",
    "{short(placement.bearing)}°",
    compass_point(placement.bearing),
  ]
}

const compass_points: [Str; 8] = ["N", "NE", "E", "SE", "S", "SW", "W", "NW"]

// Returns the nearest of the eight points, so that the crew can see at a glance which way to walk.
fn compass_point(bearing: Bearing) -> Text {
  claim any at in 0..=8 {
    result == compass_points[at % 8] and -2250 <= bearing.units - at * 4500 < 2250
  }

  eighth: ground.Number = 45
  compass_points[(bearing + 22.5).units / eighth.units % 8]
}
