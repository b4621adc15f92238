// Works out where every hole goes on a date.
import time { Date, DayNumber }
import ./closures
import ./course { Course, Green }
import ./ground { Bearing, Degrees, Distance, Zone, compass_bearing, touches }
import ./plan { GreenPlan, Header, Hole }
import ./rules { last_used }
import ./schedule

// One row of a card. `position` counts from 1, among the green's `position_count` holes. It's
// none for a hole that's fixed by a `pin` line.
pub data Pin {
  green: Int,
  position: Int?,
  position_count: Int,
  distance: Distance,
  angle: Degrees,
  reference: Degrees,
  bearing: Bearing,
}

// The pin is clear of the zone whether the crew finds it by the compass, or by its angle from the
// reference.
spec fn is_clear_of(pin: Pin, zone: Zone) -> Bool {
  not touches(zone, pin.distance, pin.bearing.units)
    and not touches(zone, pin.distance, pin.reference.units + pin.angle.units)
}

pub spec fn is_safe(pin: Pin, green: GreenPlan, day: Int) -> Bool {
  (every steep in green.zones { is_clear_of(pin, steep.zone) }) and every patch in green.patches {
    if rules.is_during(day, patch.days) { is_clear_of(pin, patch.zone) }
  }
}

spec fn is_at(pin: Pin, hole: Hole) -> Bool {
  pin.distance == hole.distance and pin.angle == hole.angle
}

// The pin is the green's fixed hole for the day, or else the one that the rotation's rules give.
// It's measured from this green's reference.
spec fn belongs_to(pin: Pin, header: Header, green: GreenPlan, day: Int) -> Bool {
  pin.green == green.number
    and green.reference == pin.reference
    and pin.position_count == green.holes.size
    and pin.bearing.units == (pin.reference.units + pin.angle.units) % 36_000
    and if pin.position is some(position) {
      not rules.has_pin(green, day)
        and position == last_used(header, green, day) + 1
        and 1 <= position <= green.holes.size
        and is_at(pin, green.holes[position - 1])
    } else {
      any fixed in green.pins { fixed.day == day and is_at(pin, fixed.hole) }
    }
}

// Returns a pin for each green, in the file's order, or none if the course is closed.
pub fn pins_on(checked: Course, date: Date) -> List<Pin>? {
  require date.day_number() >= checked.header.start.day_number()
  claim (result is none) == rules.is_closed(checked.header, date.day_number())
  claim if result is some(pins) {
    pins.size == checked.greens.size and every at, pin in pins {
      belongs_to(pin, checked.header, checked.greens[at].written, date.day_number())
        and is_safe(pin, checked.greens[at].written, date.day_number())
    }
  }

  day = date.day_number()
  if closures.run_on(checked.closed, day) is not none { return none }
  checked.greens.map(green => pin_on(checked.header, green, day))
}

// Returns the numbers of the greens that have a `pin` line for this date, in the file's order.
pub fn greens_with_pins(checked: Course, date: Date) -> List<Int> {
  claim result
    == checked.greens
      .filter(green => rules.has_pin(green.written, date.day_number()))
      .map(green => green.written.number)

  day = date.day_number()
  var numbers = List<Int>()
  for green in checked.greens {
    if green.pin_by_day.has(day) { numbers.push(green.written.number) }
  }

  numbers
}

fn pin_on(header: Header, green: Green, day: DayNumber) -> Pin {
  proved require day >= header.start.day_number() and not rules.is_closed(header, day)
  proved require schedule.are_right(green.stretches, header, green.written)
  proved require course.is_never_blocked(header, green.written)
  claim belongs_to(result, header, green.written, day)
  claim is_safe(result, green.written, day)

  if green.pin_by_day.get(day) is some(hole) { return placed(green, hole, none) }

  proof rules.takes_a_free_position(header, green.written, day)
  index = schedule.position_on(green.stretches, day)
  placed(green, green.written.holes[index], index + 1)
}

fn placed(green: Green, hole: Hole, position: Int?) -> Pin {
  Pin {
    green: green.written.number,
    position,
    position_count: green.written.holes.size,
    distance: hole.distance,
    angle: hole.angle,
    reference: green.reference,
    bearing: compass_bearing(green.reference, hole.angle),
  }
}

pub proof fn begins_at_the_first_position(checked: Course, at: Size) {
  spec start = checked.header.start

  require at < checked.greens.size
  require rules.is_free(checked.greens[at].written, 0, start.day_number())

  claim if pins_on(checked, start) is some(pins) { pins[at].position is none | some(1) }
}

// A green with no patches takes its positions in turn, on days running.
pub proof fn moves_on_every_day(checked: Course, today: Date, tomorrow: Date, at: Size) {
  require today.day_number() >= checked.header.start.day_number()
  require tomorrow.day_number() == today.day_number() + 1
  require at < checked.greens.size and checked.greens[at].written.patches.is_empty()

  claim if pins_on(checked, today) is some(before) and pins_on(checked, tomorrow) is some(after) {
    if before[at].position is some(used) and after[at].position is some(next) {
      next == if used == before[at].position_count { 1 } else { used + 1 }
    }
  }
}

// With two positions free, a green doesn't take the one that it last used, however long it has
// waited since for closures and pins.
pub proof fn never_repeats_a_position(
  checked: Course,
  earlier: Date,
  later: Date,
  at: Size,
  one: Int,
  other: Int,
) {
  require at < checked.greens.size

  spec header = checked.header
  spec green = checked.greens[at].written
  spec (first, last) = (earlier.day_number(), later.day_number())

  require header.start.day_number() <= first < last
  require every day in first + 1..last { rules.is_closed(header, day) or rules.has_pin(green, day) }
  require one != other and rules.is_free(green, one, last) and rules.is_free(green, other, last)

  claim if pins_on(checked, earlier) is some(before) and pins_on(checked, later) is some(after) {
    before[at].position is none or after[at].position != before[at].position
  }

  rules.waits(header, green, first + 1, last - 1)
}

// If two files differ only in dated lines that begin after a date, then they're both closed on it,
// or else a green's row is the same in both.
pub proof fn a_line_changes_no_earlier_card(a: Course, b: Course, date: Date, at: Size) {
  require at < a.greens.size and at < b.greens.size

  spec (green_a, green_b) = (a.greens[at].written, b.greens[at].written)
  spec day = date.day_number()

  require a.header.start == b.header.start and day >= a.header.start.day_number()
  require green_a.number == green_b.number and rules.have_the_same_holes(green_a, green_b)
  require rules.is_kept_through(a.header, green_a, b.header, green_b, day)
  require rules.is_kept_through(b.header, green_b, a.header, green_a, day)

  claim (pins_on(a, date) is none) == (pins_on(b, date) is none)
  claim if pins_on(a, date) is some(pins_a) and pins_on(b, date) is some(pins_b) {
    pins_a[at] == pins_b[at]
  }

  rules.ignores_later_lines(a.header, green_a, b.header, green_b, day, day)
}
