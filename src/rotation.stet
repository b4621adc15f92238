// Works out where every hole goes on a date.
import time { Date, DayNumber }
import ./course { Course, Green }
import ./ground { Bearing, Degrees, Distance, compass_bearing, touches }
import ./plan { Hole }
import ./schedule

// One row of a card. `position` counts from 1, among the green's `position_count` holes. It's
// none for a hole that's fixed by a `pin` line.
pub data Pin {
  green: Int,
  position: Int?,
  position_count: Int,
  distance: Distance,
  angle: Degrees,
  reference: Degrees,
  bearing: Bearing,
}

// The pin is safe whether the crew finds it by the compass, or by its angle from the reference.
spec fn is_safe(pin: Pin, green: Green) -> Bool {
  every steep in green.written.zones {
    not touches(steep.zone, pin.distance, pin.bearing.units)
      and not touches(steep.zone, pin.distance, pin.reference.units + pin.angle.units)
  }
}

// The pin is the hole that its position names, and is measured from this green's reference.
spec fn belongs_to(pin: Pin, green: Green) -> Bool {
  pin.green == green.written.number
    and pin.reference == green.reference
    and pin.position_count == green.written.holes.size
    and (if pin.position is some(position) {
      1 <= position <= green.written.holes.size
        and pin.distance == green.written.holes[position - 1].distance
        and pin.angle == green.written.holes[position - 1].angle
    })
    and pin.bearing.units == (green.reference.units + pin.angle.units) % 36_000
}

// Returns a pin for each green, in the file's order, or none if the course is closed.
pub fn pins_on(checked: Course, date: Date) -> List<Pin>? {
  require date.day_number() >= checked.header.start.day_number()
  claim if result is some(pins) {
    pins.size == checked.greens.size
      and (every at, pin in pins { belongs_to(pin, checked.greens[at]) })
      and every at, pin in pins { is_safe(pin, checked.greens[at]) }
  }

  day = date.day_number()
  if schedule.is_closed(checked.header, day) { return none }
  checked.greens.map(green => pin_on(green, day))
}

fn pin_on(green: Green, day: DayNumber) -> Pin {
  if green.written.pins.first_where(pin => pin.day == day) is some(fixed) {
    return placed(green, fixed.hole, none)
  }

  index = schedule.position_on(green.stretches, day)
  placed(green, green.written.holes[index], index + 1)
}

fn placed(green: Green, hole: Hole, position: Int?) -> Pin {
  Pin {
    green: green.written.number,
    position,
    position_count: green.written.holes.size,
    distance: hole.distance,
    angle: hole.angle,
    reference: green.reference,
    bearing: compass_bearing(green.reference, hole.angle),
  }
}

pub proof fn begins_at_the_first_position(checked: Course) {
  claim if pins_on(checked, checked.header.start) is some(pins) {
    every pin in pins { pin.position is none | some(1) }
  }
}

pub proof fn moves_on_every_day(checked: Course, today: Date, tomorrow: Date, at: Size) {
  require today.day_number() >= checked.header.start.day_number()
  require tomorrow.day_number() == today.day_number() + 1
  require at < checked.greens.size

  claim if pins_on(checked, today) is some(before) and pins_on(checked, tomorrow) is some(after) {
    if before[at].position is some(used) and after[at].position is some(next) {
      next == if used == before[at].position_count { 1 } else { used + 1 }
    }
  }
}
