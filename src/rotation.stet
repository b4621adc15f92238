// Works out where every hole goes on a date.
import time { Date, DayNumber }
import ./closures
import ./course { Course, Green }
import ./ground { Bearing, Degrees, Distance, Zone, compass_bearing, touches }
import ./plan { GreenPlan, Header, Hole }
import ./rules { last_used }
import ./schedule
import ./soundness

// Where one green's hole goes on a day, which is one row of a card. `position` counts from 1, among
// the green's `position_count` holes. It's none if the hole is a pin's.
pub data Placement {
  green: Int,
  position: Int?,
  position_count: Int,
  distance: Distance,
  angle: Degrees,
  reference: Degrees,
  bearing: Bearing,
}

// The placement is clear of the zone whether the crew finds it by the compass, or by its angle from
// the reference.
spec fn is_clear_of(placement: Placement, zone: Zone) -> Bool {
  not touches(zone, placement.distance, placement.bearing.units)
    and not touches(zone, placement.distance, placement.reference.units + placement.angle.units)
}

pub spec fn is_safe(placement: Placement, green: GreenPlan, day: Int) -> Bool {
  (every steep in green.zones { is_clear_of(placement, steep.zone) })
    and every patch in green.patches {
      if rules.is_during(day, patch.days) { is_clear_of(placement, patch.zone) }
    }
}

spec fn is_at(placement: Placement, hole: Hole) -> Bool {
  placement.distance == hole.distance and placement.angle == hole.angle
}

// The placement is at the green's pin for the day, or else at the position that the rotation's
// rules give. It's measured from this green's reference.
spec fn belongs_to(placement: Placement, header: Header, green: GreenPlan, day: Int) -> Bool {
  placement.green == green.number
    and green.reference == placement.reference
    and placement.position_count == green.holes.size
    and placement.bearing.units == (placement.reference.units + placement.angle.units) % 36_000
    and if placement.position is some(position) {
      not rules.has_pin(green, day)
        and position == last_used(header, green, day) + 1
        and 1 <= position <= green.holes.size
        and is_at(placement, green.holes[position - 1])
    } else {
      any pin in green.pins { pin.day == day and is_at(placement, pin.hole) }
    }
}

// Returns a placement for each green, in the file's order, or none if the course is closed.
pub fn placements_on(checked: Course, date: Date) -> List<Placement>? {
  require date.day_number() >= checked.header.start.day_number()
  claim (result is none) == rules.is_closed(checked.header, date.day_number())
  claim if result is some(placements) {
    placements.size == checked.greens.size and every at, placement in placements {
      belongs_to(placement, checked.header, checked.greens[at].written, date.day_number())
        and is_safe(placement, checked.greens[at].written, date.day_number())
    }
  }

  day = date.day_number()
  if closures.run_on(checked.closed, day) is not none { return none }
  checked.greens.map(green => placement_on(checked.header, green, day))
}

// Returns the numbers of the greens that have a pin for this date, in the file's order.
pub fn greens_with_pins(checked: Course, date: Date) -> List<Int> {
  claim result
    == checked.greens
      .filter(green => rules.has_pin(green.written, date.day_number()))
      .map(green => green.written.number)

  day = date.day_number()
  var numbers = List<Int>()
  for green in checked.greens {
    if green.pin_by_day.has(day) { numbers.push(green.written.number) }
  }

  numbers
}

fn placement_on(header: Header, green: Green, day: DayNumber) -> Placement {
  proved require day >= header.start.day_number() and not rules.is_closed(header, day)
  proved require schedule.are_right(green.stretches, header, green.written)
  proved require soundness.is_never_blocked(header, green.written)
  claim belongs_to(result, header, green.written, day)
  claim is_safe(result, green.written, day)

  if green.pin_by_day.get(day) is some(hole) { return placed(green, hole, none) }

  proof rules.takes_a_free_position(header, green.written, day)
  index = schedule.position_on(green.stretches, day)
  placed(green, green.written.holes[index], index + 1)
}

fn placed(green: Green, hole: Hole, position: Int?) -> Placement {
  Placement {
    green: green.written.number,
    position,
    position_count: green.written.holes.size,
    distance: hole.distance,
    angle: hole.angle,
    reference: green.reference,
    bearing: compass_bearing(green.reference, hole.angle),
  }
}

pub proof fn begins_at_the_first_position(checked: Course, at: Size) {
  spec start = checked.header.start

  require at < checked.greens.size
  require rules.is_free(checked.greens[at].written, 0, start.day_number())

  claim if placements_on(checked, start) is some(placements) {
    placements[at].position is none | some(1)
  }
}

// A green with no patches takes its positions in turn, on days running.
pub proof fn moves_on_every_day(checked: Course, today: Date, tomorrow: Date, at: Size) {
  require today.day_number() >= checked.header.start.day_number()
  require tomorrow.day_number() == today.day_number() + 1
  require at < checked.greens.size and checked.greens[at].written.patches.is_empty()

  claim if placements_on(checked, today) is some(before)
      and placements_on(checked, tomorrow) is some(after) {
    if before[at].position is some(used) and after[at].position is some(next) {
      next == if used == before[at].position_count { 1 } else { used + 1 }
    }
  }
}

// With two positions free, a green doesn't take the one that it last used, however long it has
// waited since for closures and pins.
pub proof fn never_repeats_a_position(
  checked: Course,
  earlier: Date,
  later: Date,
  at: Size,
  one: Int,
  other: Int,
) {
  require at < checked.greens.size

  spec header = checked.header
  spec green = checked.greens[at].written
  spec (first, last) = (earlier.day_number(), later.day_number())

  require header.start.day_number() <= first < last
  require every day in first + 1..last { rules.is_closed(header, day) or rules.has_pin(green, day) }
  require one != other and rules.is_free(green, one, last) and rules.is_free(green, other, last)

  claim if placements_on(checked, earlier) is some(before)
      and placements_on(checked, later) is some(after) {
    before[at].position is none or after[at].position != before[at].position
  }

  rules.waits(header, green, first + 1, last - 1)
}

// If two files differ only in dated lines that begin after a date, then they're both closed on it,
// or else a green's row is the same in both.
pub proof fn a_line_changes_no_earlier_card(a: Course, b: Course, date: Date, at: Size) {
  require at < a.greens.size and at < b.greens.size

  spec (green_a, green_b) = (a.greens[at].written, b.greens[at].written)
  spec day = date.day_number()

  require a.header.start == b.header.start and day >= a.header.start.day_number()
  require green_a.number == green_b.number and rules.have_the_same_holes(green_a, green_b)
  require rules.is_kept_through(a.header, green_a, b.header, green_b, day)
  require rules.is_kept_through(b.header, green_b, a.header, green_a, day)

  claim (placements_on(a, date) is none) == (placements_on(b, date) is none)
  claim if placements_on(a, date) is some(placements_a)
      and placements_on(b, date) is some(placements_b) {
    placements_a[at] == placements_b[at]
  }

  rules.ignores_later_lines(a.header, green_a, b.header, green_b, day, day)
}
