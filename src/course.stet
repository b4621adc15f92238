// Checks a plan. Cards are made only from a Course, and only this module can make one.
import time { DayNumber }
import ./closures
import ./dates { Days }
import ./faults { Fault }
import ./ground { Degrees, compass_bearing }
import ./plan { GreenPlan, Header, Hole, Pin, Plan, Steep }
import ./reporting
import ./schedule { Stretch }
import ./soundness {
  has_sound_dates, is_acceptable, is_misplaced, is_never_blocked, is_repeat, is_sound, is_steep,
}
import ./terrain

// The map has every pin's day, and nothing but pins.
spec fn is_index_of(pin_by_day: Map<DayNumber, Hole>, pins: [Pin]) -> Bool {
  (every pin in pins { pin_by_day.has(pin.day) })
    and every day, hole in pin_by_day { pins.has(Pin { hole, day }) }
}

pub type Green {
  pub readonly written: GreenPlan,
  pub readonly reference: Degrees,
  pub readonly stretches: List<Stretch>,
  pub readonly pin_by_day: Map<DayNumber, Hole>,
}
  claim is_index_of(@pin_by_day, @written.pins)
  claim @written.reference == @reference and is_sound(@written)
  claim every at, pin in @written.pins {
    not is_misplaced(@written, pin) and not is_repeat(@written, at)
  }

pub type Course {
  pub readonly header: Header,
  pub readonly greens: List<Green>,
  pub readonly closed: List<Days>,
}
  claim closures.are_the_runs(@closed, @header)
  claim every green in @greens { schedule.are_right(green.stretches, @header, green.written) }
  claim every green in @greens { is_never_blocked(@header, green.written) }

pub data Rejected { faults: List<Fault> }

spec fn steep_lines(holes: [Hole], reference: Degrees, zones: [Steep]) -> [Int] {
  holes.filter(hole => zones.any(steep => is_steep(hole, reference, steep))).map(hole => hole.line)
}

// Fails with every fault, in the order of their lines, so that they can all be mended at once.
pub fn check(plan: Plan) -> Course fails Rejected {
  claim succeeds == is_acceptable(plan)
  claim if succeeds {
    result.header == plan.header
      and result.greens.size == plan.greens.size
      and every at, green in result.greens { green.written == plan.greens[at] }
  }

  claim if fails Rejected { faults: reported } { reported == faults_in_order(plan) }

  claim if fails Rejected { faults: reported } { reporting.are_all_reported(plan, reported) }

  faults = faults_in_order(plan)
  if not faults.is_empty() { fail Rejected { faults } }

  var greens = List<Green>()
  for green in plan.greens {
    reference = green.reference else panic("a green with no faults has a reference")
    stretches = schedule.stretches_of(plan.header, green, reference) catch _ {
      panic("a green with no faults always has a free position")
    }

    greens.push(Green { written: green, reference, stretches, pin_by_day: index_of(green.pins) })
  }

  Course { header: plan.header, greens, closed: closures.runs_of(plan.header) }
}

fn index_of(pins: [Pin]) -> Map<DayNumber, Hole> {
  claim is_index_of(result, pins)

  Map.of(pins, pin => (pin.day, pin.hole))
}

fn faults_in_order(plan: Plan) -> List<Fault> {
  claim result == faults_in(plan).sorted_by(fault => fault.line)
  claim result.is_empty() == is_acceptable(plan)
  claim reporting.are_all_reported(plan, result)

  in_order = faults_in(plan).sorted_by(fault => fault.line)
  proof reporting.stay_reported(plan, faults_in(plan), in_order)
  in_order
}

spec fn is_undated(fault: Fault) -> Bool {
  fault.problem is :no_reference | :no_holes | :too_steep(_, _, _)
}

fn faults_in(plan: Plan) -> List<Fault> {
  claim result.is_empty() == is_acceptable(plan)
  claim reporting.are_all_reported(plan, result)

  // Nothing is added to a green's own faults but mistakes in the dates, and none is lost.
  claim result.filter(fault => is_undated(fault)) == plan.greens.flat_map(faults_of)

  header = plan.header
  closures =
    header.closures.filter_map(closure => too_early(header, none, closure.line, closure.days.last))
  undated = plan.greens.flat_map(faults_of)
  dated = plan.greens.flat_map(green => dated_faults_of(header, green))
  stuck = plan.greens.filter_map(green => blocked(header, green))
  prove every green in plan.greens { reporting.is_reported(green, undated) }
  prove every green in plan.greens { reporting.are_dates_reported(header, green, dated) } by {
    reporting.stay_reported(plan, dated_faults_of(header, green), dated)
  }

  prove every green in plan.greens { reporting.is_reported_if_blocked(header, green, stuck) }
  spec all = closures + undated + dated + stuck
  proof reporting.stay_reported(plan, undated, all)
  proof reporting.stay_reported(plan, dated, all)
  proof reporting.stay_reported(plan, stuck, all)
  prove closures.filter(fault => is_undated(fault)).is_empty()
  prove dated.filter(fault => is_undated(fault)).is_empty()
  prove stuck.filter(fault => is_undated(fault)).is_empty()
  prove undated.filter(fault => is_undated(fault)) == undated
  closures + undated + dated + stuck
}

fn dated_faults_of(header: Header, green: GreenPlan) -> List<Fault> {
  claim result.is_empty() == has_sound_dates(header, green)
  claim reporting.are_dates_reported(header, green, result)
  claim every fault in result { not is_undated(fault) }

  green.patches.filter_map(patch => too_early(header, green.number, patch.line, patch.days.last))
    + green.pins.filter_map(pin => too_early(header, green.number, pin.hole.line, pin.day))
    + repeated_pins(green)
    + green.pins.filter_map(pin => misplaced(green, pin))
}

fn repeated_pins(green: GreenPlan) -> List<Fault> {
  claim every at, pin in green.pins {
    if is_repeat(green, at) {
      any fault in result { fault.line == pin.hole.line }
    }
  }

  claim every fault in result {
    fault.green == green.number
      and fault.problem is :second_pin(_, _)
      and any at, pin in green.pins { is_repeat(green, at) and fault.line == pin.hole.line }
  }

  var faults = List<Fault>()
  for at, pin in green.pins {
    first = green.pins[..at].first_where(earlier => earlier.day == pin.day) else continue
    faults.push(Fault {
      green: green.number,
      line: pin.hole.line,
      problem: :second_pin(pin.day, first.hole.line),
    })
  }

  faults
}

// Returns a fault if the pin is on steep ground, or else in a patch that's resting on its day.
fn misplaced(green: GreenPlan, pin: Pin) -> Fault? {
  claim (result is not none) == is_misplaced(green, pin)
  claim if result is some(fault) { reporting.is_about_misplaced(fault, green, pin) }

  hole = pin.hole
  bearing = compass_bearing(try green.reference, hole.angle)
  if terrain.steep_zone_at(green.zones, hole.distance, bearing) is some(steep) {
    return Fault { green: green.number, line: hole.line, problem: :steep_pin(hole, bearing, steep) }
  }

  patch = try terrain.resting_patch_at(green.patches, hole.distance, bearing, pin.day)
  Fault { green: green.number, line: hole.line, problem: :resting_pin(hole, bearing, patch) }
}

// Returns a fault if the rotation ever has nowhere to go. A green with no holes or no reference
// has its own fault.
fn blocked(header: Header, green: GreenPlan) -> Fault? {
  claim (result is none)
    == (green.reference is none or green.holes.is_empty() or is_never_blocked(header, green))
  claim if result is some(fault) { reporting.is_about_blocked(fault, header, green) }

  if green.holes.is_empty() { return none }
  reference = try green.reference
  _ = schedule.stretches_of(header, green, reference) catch e {
    return Fault { green: green.number, line: green.line, problem: :no_free_position(e.day) }
  }

  none
}

// Returns a fault if a dated line, whose last day is `last`, ends before the start.
fn too_early(header: Header, green: Int?, line: Int, last: DayNumber) -> Fault? {
  if last >= header.start.day_number() { return none }
  Fault { green, line, problem: :before_start(last, header.start) }
}

fn faults_of(green: GreenPlan) -> List<Fault> {
  claim result.is_empty() == is_sound(green)
  claim every fault in result { fault.green == green.number and is_undated(fault) }
  claim (green.reference is none)
    == result.has(Fault { green: green.number, line: green.line, problem: :no_reference })
  claim green.holes.is_empty()
    == result.has(Fault { green: green.number, line: green.line, problem: :no_holes })

  // A steep hole's line is named, and no other hole is called steep.
  claim if green.reference is some(reference) {
    every hole in green.holes {
      if any steep in green.zones { is_steep(hole, reference, steep) } {
        any fault in result {
          fault.line == hole.line and fault.problem is :too_steep(_, _, _)
        }
      }
    }
  }

  claim every fault in result {
    if fault.problem is :too_steep(hole, _, steep) {
      fault.line == hole.line
        and green.holes.has(hole)
        and green.zones.has(steep)
        and green.reference is some(reference)
        and is_steep(hole, reference, steep)
    }
  }

  // The error gives the hole's true compass bearing, and the first of the zones that it's in.
  claim every fault in result {
    if fault.problem is :too_steep(hole, bearing, steep) and green.reference is some(reference) {
      bearing.units == (reference.units + hole.angle.units) % 36_000
        and green.zones.find_where(zone => is_steep(hole, reference, zone)) is some(first)
        and steep == green.zones[first]
    }
  }

  // A steep hole gets one error, however many zones it's in, and they come in the file's order.
  claim if green.reference is some(reference) and green.holes.size > 0 {
    result.map(fault => fault.line) == steep_lines(green.holes, reference, green.zones)
  }

  var faults = List<Fault>()
  if green.holes.is_empty() {
    faults.push(Fault { green: green.number, line: green.line, problem: :no_holes })
  }

  reference = green.reference else {
    faults.push(Fault { green: green.number, line: green.line, problem: :no_reference })
    return faults
  }

  for at, hole in green.holes {
    invariant if green.holes.size > 0 {
      faults.map(fault => fault.line) == steep_lines(green.holes[..at], reference, green.zones)
    }

    bearing = compass_bearing(reference, hole.angle)
    steep = terrain.steep_zone_at(green.zones, hole.distance, bearing) else continue
    faults.push(Fault {
      green: green.number,
      line: hole.line,
      problem: :too_steep(hole, bearing, steep),
    })
  }

  faults
}
