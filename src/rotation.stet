// Works out where every hole goes on a date.
import time { Date }
import ./course { Course, Green }
import ./ground { Bearing, Degrees, Distance, compass_bearing, touches }

// One row of a card. `position` counts from 1, among the green's `position_count` holes.
pub data Pin {
  green: Int,
  position: Int,
  position_count: Int,
  distance: Distance,
  angle: Degrees,
  reference: Degrees,
  bearing: Bearing,
}

// The pin is safe whether the crew finds it by the compass, or by its angle from the reference.
spec fn is_safe(pin: Pin, green: Green) -> Bool {
  every steep in green.zones {
    not touches(steep.zone, pin.distance, pin.bearing.units)
      and not touches(steep.zone, pin.distance, pin.reference.units + pin.angle.units)
  }
}

// The pin is the hole that its position names, and is measured from this green's reference.
spec fn belongs_to(pin: Pin, green: Green) -> Bool {
  pin.green == green.number
    and pin.reference == green.reference
    and pin.position_count == green.holes.size
    and 1 <= pin.position <= green.holes.size
    and pin.distance == green.holes[pin.position - 1].distance
    and pin.angle == green.holes[pin.position - 1].angle
    and pin.bearing.units == (green.reference.units + pin.angle.units) % 36_000
}

// Returns a pin for each green, in the file's order.
pub fn pins_on(checked: Course, date: Date) -> List<Pin> {
  require date.day_number() >= checked.header.start.day_number()
  claim result.size == checked.greens.size
  claim every at, pin in result { belongs_to(pin, checked.greens[at]) }
  claim every at, pin in result { is_safe(pin, checked.greens[at]) }

  day = time.days_between(checked.header.start, date)
  checked.greens.map(green => pin_on(green, day))
}

fn pin_on(green: Green, day: Size) -> Pin {
  index = day % green.holes.size
  hole = green.holes[index]
  Pin {
    green: green.number,
    position: index + 1,
    position_count: green.holes.size,
    distance: hole.distance,
    angle: hole.angle,
    reference: green.reference,
    bearing: compass_bearing(green.reference, hole.angle),
  }
}

pub proof fn begins_at_the_first_position(checked: Course) {
  claim every pin in pins_on(checked, checked.header.start) { pin.position == 1 }
}

pub proof fn moves_on_every_day(checked: Course, today: Date, tomorrow: Date, at: Size) {
  require today.day_number() >= checked.header.start.day_number()
  require tomorrow.day_number() == today.day_number() + 1
  require at < checked.greens.size

  spec before = pins_on(checked, today)[at]
  spec after = pins_on(checked, tomorrow)[at]
  claim after.position
    == if before.position == before.position_count { 1 } else { before.position + 1 }
}
