// Rounds a card's figures for a crew that paces out the holes.
import time { Date, DayNumber }
import ./course { Course }
import ./ground { Bearing, Degrees, Distance, Number, compass_bearing }
import ./plan { GreenPlan }
import ./rotation { Pin }

// Which figures a card has.
pub type Figures = surveyed | rounded

// Returns the day's pins as a card shows them, or none if the course is closed.
pub fn pins_shown(checked: Course, date: Date, figures: Figures) -> List<Pin>? {
  require date.day_number() >= checked.header.start.day_number()

  var pins = try rotation.pins_on(checked, date)
  if figures is :rounded {
    for at in 0..pins.size {
      pins[at] = rounded_if_safe(pins[at], checked.greens[at].written, date.day_number())
    }
  }

  pins
}

// On a rounded card, this is false for just the pins that couldn't be rounded.
pub fn is_round(pin: Pin) -> Bool { pin.distance % 1 == 0 and pin.angle % 5 == 0 }

// Only the surveyed place was checked, and rounding can carry it over an edge. The pin then stays
// where it is.
fn rounded_if_safe(pin: Pin, green: GreenPlan, day: DayNumber) -> Pin {
  distance = nearest_whole(pin.distance)
  angle = nearest_five_degrees(pin.angle)
  bearing = compass_bearing(pin.reference, angle)
  is_steep = green.zones.any(steep => steep.zone.covers(distance, bearing))
  is_resting =
    green.patches.any(patch => patch.days.has(day) and patch.zone.covers(distance, bearing))
  if is_steep or is_resting { pin } else { Pin { ..pin, distance, angle, bearing } }
}

// A half goes up. It isn't added first, since that would overflow for the largest distances.
fn nearest_whole(distance: Distance) -> Distance {
  fraction = distance % 1
  if fraction < 0.5 { distance - fraction } else { distance - fraction + 1 }
}

// A half goes up, and 360 comes round to 0.
fn nearest_five_degrees(angle: Degrees) -> Degrees {
  past_half = angle + 2.5
  (past_half - past_half % 5) % 360
}
