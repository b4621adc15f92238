// Looks for the mistakes in a plan's lines, with a function for each kind. A green that has no free
// position isn't found here, since that only shows when its schedule is worked out.
import time { DayNumber }
import ./faults { Fault }
import ./ground { Degrees, compass_bearing }
import ./plan { GreenPlan, Header, Hole, Pin, Steep }
import ./reporting
import ./soundness { is_misplaced, is_repeat, is_steep }
import ./terrain

pub fn missing_lines(green: GreenPlan) -> List<Fault> {
  var faults = List<Fault>()
  if green.holes.is_empty() {
    faults.push(Fault { green: green.number, line: green.line, problem: :no_holes })
  }

  if green.reference is none {
    faults.push(Fault { green: green.number, line: green.line, problem: :no_reference })
  }

  faults
}

spec fn steep_lines(holes: [Hole], reference: Degrees, zones: [Steep]) -> [Int] {
  holes.filter(hole => zones.any(steep => is_steep(hole, reference, steep))).map(hole => hole.line)
}

pub fn steep_holes(green: GreenPlan) -> List<Fault> {
  claim every fault in result { reporting.is_about_steep_hole(fault, green) }

  // A steep hole gets one error, however many zones it's in, and they come in the file's order.
  claim if green.reference is some(reference) {
    result.map(fault => fault.line) == steep_lines(green.holes, reference, green.zones)
  }

  reference = green.reference else return []
  var faults = List<Fault>()
  for at, hole in green.holes {
    invariant faults.map(fault => fault.line)
      == steep_lines(green.holes[..at], reference, green.zones)

    bearing = compass_bearing(reference, hole.angle)
    steep = terrain.steep_zone_at(green.zones, hole.distance, bearing) else continue
    faults.push(Fault {
      green: green.number,
      line: hole.line,
      problem: :too_steep(hole, bearing, steep),
    })
  }

  faults
}

pub fn early_closures(header: Header) -> List<Fault> {
  header.closures.filter_map(closure => early_line(header, none, closure.line, closure.days.last))
}

// A pin can be wrong in several ways at once, and its errors then come in this order.
pub fn bad_patches_and_pins(header: Header, green: GreenPlan) -> List<Fault> {
  claim result.is_empty() == soundness.has_sound_patches_and_pins(header, green)
  claim reporting.are_patches_and_pins_reported(header, green, result)
  claim every fault in result { reporting.is_true_of(fault, header, green) }
  claim every fault in result { fault.problem is not :too_steep(_, _, _) }

  green.patches.filter_map(patch => early_line(header, green.number, patch.line, patch.days.last))
    + green.pins.filter_map(pin => early_line(header, green.number, pin.hole.line, pin.day))
    + repeated_pins(green)
    + green.pins.filter_map(pin => misplaced_pin(green, pin))
}

// Returns a fault if a dated line, whose last day is `last`, ends before the start.
fn early_line(header: Header, green: Int?, line: Int, last: DayNumber) -> Fault? {
  if last >= header.start.day_number() { return none }
  Fault { green, line, problem: :before_start(last, header.start) }
}

fn repeated_pins(green: GreenPlan) -> List<Fault> {
  claim every at, pin in green.pins {
    if is_repeat(green, at) {
      any fault in result { fault.line == pin.hole.line }
    }
  }

  claim every fault in result {
    fault.green == green.number
      and fault.problem is :second_pin(_, _)
      and any at, pin in green.pins { is_repeat(green, at) and fault.line == pin.hole.line }
  }

  var faults = List<Fault>()
  for at, pin in green.pins {
    first = green.pins[..at].first_where(earlier => earlier.day == pin.day) else continue
    faults.push(Fault {
      green: green.number,
      line: pin.hole.line,
      problem: :second_pin(pin.day, first.hole.line),
    })
  }

  faults
}

// Returns a fault if the pin is on steep ground, or else in a patch that's resting on its day.
fn misplaced_pin(green: GreenPlan, pin: Pin) -> Fault? {
  claim (result is not none) == is_misplaced(green, pin)
  claim if result is some(fault) { reporting.is_about_misplaced(fault, green, pin) }

  hole = pin.hole
  bearing = compass_bearing(try green.reference, hole.angle)
  if terrain.steep_zone_at(green.zones, hole.distance, bearing) is some(steep) {
    return Fault { green: green.number, line: hole.line, problem: :steep_pin(hole, bearing, steep) }
  }

  patch = try terrain.resting_patch_at(green.patches, hole.distance, bearing, pin.day)
  Fault { green: green.number, line: hole.line, problem: :resting_pin(hole, bearing, patch) }
}
