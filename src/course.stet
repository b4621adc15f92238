// Checks a plan. Cards are made only from a Course, and only this module can make one.
import time { Date, DayNumber }
import ./closures
import ./dates { Days }
import ./ground { Bearing, Degrees, compass_bearing, touches }
import ./plan { Pin, GreenPlan, Header, Hole, Mistake, Patch, Plan, Steep }
import ./rules { is_blocked, rests }
import ./schedule { Stretch }
import ./terrain

// The hole is in the zone or on its edge, on a green that has this reference.
pub spec fn is_steep(hole: Hole, reference: Degrees, steep: Steep) -> Bool {
  touches(steep.zone, hole.distance, reference.units + hole.angle.units)
}

// The map has every pin's day, and nothing but pins.
spec fn is_index_of(pin_by_day: Map<DayNumber, Hole>, pins: [Pin]) -> Bool {
  (every pin in pins { pin_by_day.has(pin.day) })
    and every day, hole in pin_by_day { pins.has(Pin { hole, day }) }
}

pub type Green {
  pub readonly written: GreenPlan,
  pub readonly reference: Degrees,
  pub readonly stretches: List<Stretch>,
  pub readonly pin_by_day: Map<DayNumber, Hole>,
}
  claim is_index_of(@pin_by_day, @written.pins)
  claim @written.reference == @reference and is_sound(@written)
  claim every at, pin in @written.pins {
    not is_misplaced(@written, pin) and not is_repeat(@written, at)
  }

pub type Course {
  pub readonly header: Header,
  pub readonly greens: List<Green>,
  pub readonly closed: List<Days>,
}
  claim closures.are_the_runs(@closed, @header)
  claim every green in @greens { schedule.are_right(green.stretches, @header, green.written) }
  claim every green in @greens { is_never_blocked(@header, green.written) }

pub type Problem =
  | no_reference
  | no_holes
  | too_steep(hole: Hole, bearing: Bearing, steep: Steep)
  | steep_pin(hole: Hole, bearing: Bearing, steep: Steep)
  | resting_pin(hole: Hole, bearing: Bearing, patch: Patch)
  | no_free_position(day: DayNumber)
  | second_pin(day: DayNumber, first_line: Int)
  | before_start(last: DayNumber, start: Date)

pub data Fault { green: Int?, line: Int, problem: Problem }

pub data Rejected { faults: List<Fault> }

// The green has a reference and a hole, and none of its holes is steep.
spec fn is_sound(green: GreenPlan) -> Bool {
  green.reference is some(reference) and green.holes.size > 0 and every hole in green.holes {
    every steep in green.zones { not is_steep(hole, reference, steep) }
  }
}

// The pin is on steep ground, or in a patch that's resting on its day.
pub spec fn is_misplaced(green: GreenPlan, pin: Pin) -> Bool {
  green.reference is some(reference)
    and ((any steep in green.zones { is_steep(pin.hole, reference, steep) })
      or any patch in green.patches { rests(patch, green, pin.hole, pin.day) })
}

// The pin at this index isn't the green's first for its day.
spec fn is_repeat(green: GreenPlan, at: Int) -> Bool {
  0 <= at < green.pins.size
    and any earlier in 0..at { green.pins[earlier].day == green.pins[at].day }
}

// None of the green's patches or pins is a mistake.
spec fn has_sound_dates(header: Header, green: GreenPlan) -> Bool {
  (every patch in green.patches { patch.days.last >= header.start.day_number() })
    and every at, pin in green.pins {
      pin.day >= header.start.day_number()
        and not is_repeat(green, at)
        and not is_misplaced(green, pin)
    }
}

pub spec fn is_never_blocked(header: Header, green: GreenPlan) -> Bool {
  every day: DayNumber { not is_blocked(header, green, day) }
}

spec fn is_acceptable(plan: Plan) -> Bool {
  header = plan.header
  (every closure in header.closures { closure.days.last >= header.start.day_number() })
    and every green in plan.greens {
      is_sound(green) and has_sound_dates(header, green) and is_never_blocked(header, green)
    }
}

spec fn steep_lines(holes: [Hole], reference: Degrees, zones: [Steep]) -> [Int] {
  holes.filter(hole => zones.any(steep => is_steep(hole, reference, steep))).map(hole => hole.line)
}

// The faults name this green's missing reference, or else each of its steep holes.
pub spec fn is_reported(green: GreenPlan, faults: [Fault]) -> Bool {
  reference = green.reference
    else return faults.has(Fault { green: green.number, line: green.line, problem: :no_reference })

  every hole in green.holes {
    if any steep in green.zones { is_steep(hole, reference, steep) } {
      any fault in faults {
        fault.green == green.number
          and fault.line == hole.line
          and fault.problem is :too_steep(_, _, _)
      }
    }
  }
}

// A fault says that this line, of this green or of none, ends before the start, if it does.
spec fn is_reported_if_early(
  header: Header,
  green: Int?,
  line: Int,
  last: DayNumber,
  faults: [Fault],
) -> Bool {
  last >= header.start.day_number()
    or faults.has(Fault { green, line, problem: :before_start(last, header.start) })
}

// The faults name each mistake in the green's patches and pins.
spec fn are_dates_reported(header: Header, green: GreenPlan, faults: [Fault]) -> Bool {
  (every patch in green.patches {
    is_reported_if_early(header, green.number, patch.line, patch.days.last, faults)
  })
    and (every pin in green.pins {
      is_reported_if_early(header, green.number, pin.hole.line, pin.day, faults)
    })
    and (every at, pin in green.pins {
      if is_repeat(green, at) {
        any fault in faults {
          fault.green == green.number
            and fault.line == pin.hole.line
            and fault.problem is :second_pin(_, _)
        }
      }
    })
    and every pin in green.pins {
      if is_misplaced(green, pin) {
        any fault in faults { is_about_misplaced(fault, green, pin) }
      }
    }
}

// The fault names the pin, its true compass bearing, and a zone or a resting patch that it's in.
spec fn is_about_misplaced(fault: Fault, green: GreenPlan, pin: Pin) -> Bool {
  reference = green.reference else return false
  direction = (reference.units + pin.hole.angle.units) % 36_000
  fault.green == green.number and fault.line == pin.hole.line and match fault.problem {
    :steep_pin(hole, bearing, steep) => hole == pin.hole
      and bearing.units == direction
      and green.zones.has(steep)
      and is_steep(hole, reference, steep)
    :resting_pin(hole, bearing, patch) => hole == pin.hole
      and bearing.units == direction
      and green.patches.has(patch)
      and rests(patch, green, hole, pin.day)
    else => false
  }
}

// The fault names the green's own line, and the first day on which it has no free position.
spec fn is_about_blocked(fault: Fault, header: Header, green: GreenPlan) -> Bool {
  fault.green == green.number
    and fault.line == green.line
    and fault.problem is :no_free_position(day)
    and is_blocked(header, green, day)
    and every earlier in header.start.day_number()..day { not is_blocked(header, green, earlier) }
}

spec fn is_reported_if_blocked(header: Header, green: GreenPlan, faults: [Fault]) -> Bool {
  green.reference is none
    or green.holes.is_empty()
    or is_never_blocked(header, green)
    or any fault in faults { is_about_blocked(fault, header, green) }
}

// Every mistake in the plan has a fault.
spec fn are_all_reported(plan: Plan, faults: [Fault]) -> Bool {
  header = plan.header
  (every closure in header.closures {
    is_reported_if_early(header, none, closure.line, closure.days.last, faults)
  })
    and (every green in plan.greens { is_reported(green, faults) })
    and (every green in plan.greens { are_dates_reported(header, green, faults) })
    and every green in plan.greens { is_reported_if_blocked(header, green, faults) }
}

// What's reported in `faults` is reported in any list that has all of them.
proof fn stay_reported(plan: Plan, faults: [Fault], more: [Fault]) {
  require every fault in faults { more.has(fault) }
  claim every green in plan.greens {
    (if is_reported(green, faults) { is_reported(green, more) })
      and (if are_dates_reported(plan.header, green, faults) {
        are_dates_reported(plan.header, green, more)
      })
      and if is_reported_if_blocked(plan.header, green, faults) {
        is_reported_if_blocked(plan.header, green, more)
      }
  }
}

// Fails with every fault, in the order of their lines, so that they can all be mended at once.
pub fn check(plan: Plan) -> Course fails Rejected {
  claim succeeds == is_acceptable(plan)
  claim if succeeds {
    result.header == plan.header
      and result.greens.size == plan.greens.size
      and every at, green in result.greens { green.written == plan.greens[at] }
  }

  claim if fails Rejected { faults: reported } { reported == faults_in_order(plan) }

  claim if fails Rejected { faults: reported } { are_all_reported(plan, reported) }

  faults = faults_in_order(plan)
  if not faults.is_empty() { fail Rejected { faults } }

  var greens = List<Green>()
  for green in plan.greens {
    reference = green.reference else panic("a green with no faults has a reference")
    stretches = schedule.stretches_of(plan.header, green, reference) catch _ {
      panic("a green with no faults always has a free position")
    }

    greens.push(Green { written: green, reference, stretches, pin_by_day: index_of(green.pins) })
  }

  Course { header: plan.header, greens, closed: closures.runs_of(plan.header) }
}

fn index_of(pins: [Pin]) -> Map<DayNumber, Hole> {
  claim is_index_of(result, pins)

  Map.of(pins, pin => (pin.day, pin.hole))
}

fn faults_in_order(plan: Plan) -> List<Fault> {
  claim result == faults_in(plan).sorted_by(fault => fault.line)
  claim result.is_empty() == is_acceptable(plan)
  claim are_all_reported(plan, result)

  in_order = faults_in(plan).sorted_by(fault => fault.line)
  proof stay_reported(plan, faults_in(plan), in_order)
  in_order
}

spec fn is_undated(fault: Fault) -> Bool {
  fault.problem is :no_reference | :no_holes | :too_steep(_, _, _)
}

fn faults_in(plan: Plan) -> List<Fault> {
  claim result.is_empty() == is_acceptable(plan)
  claim are_all_reported(plan, result)

  // Nothing is added to a green's own faults but mistakes in the dates, and none is lost.
  claim result.filter(fault => is_undated(fault)) == plan.greens.flat_map(faults_of)

  header = plan.header
  closures =
    header.closures.filter_map(closure => too_early(header, none, closure.line, closure.days.last))
  undated = plan.greens.flat_map(faults_of)
  dated = plan.greens.flat_map(green => dated_faults_of(header, green))
  stuck = plan.greens.filter_map(green => blocked(header, green))
  prove every green in plan.greens { is_reported(green, undated) }
  prove every green in plan.greens { are_dates_reported(header, green, dated) } by {
    stay_reported(plan, dated_faults_of(header, green), dated)
  }

  prove every green in plan.greens { is_reported_if_blocked(header, green, stuck) }
  spec all = closures + undated + dated + stuck
  proof stay_reported(plan, undated, all)
  proof stay_reported(plan, dated, all)
  proof stay_reported(plan, stuck, all)
  prove closures.filter(fault => is_undated(fault)).is_empty()
  prove dated.filter(fault => is_undated(fault)).is_empty()
  prove stuck.filter(fault => is_undated(fault)).is_empty()
  prove undated.filter(fault => is_undated(fault)) == undated
  closures + undated + dated + stuck
}

fn dated_faults_of(header: Header, green: GreenPlan) -> List<Fault> {
  claim result.is_empty() == has_sound_dates(header, green)
  claim are_dates_reported(header, green, result)
  claim every fault in result { not is_undated(fault) }

  green.patches.filter_map(patch => too_early(header, green.number, patch.line, patch.days.last))
    + green.pins.filter_map(pin => too_early(header, green.number, pin.hole.line, pin.day))
    + repeated_pins(green)
    + green.pins.filter_map(pin => misplaced(green, pin))
}

fn repeated_pins(green: GreenPlan) -> List<Fault> {
  claim every at, pin in green.pins {
    if is_repeat(green, at) {
      any fault in result { fault.line == pin.hole.line }
    }
  }

  claim every fault in result {
    fault.green == green.number
      and fault.problem is :second_pin(_, _)
      and any at, pin in green.pins { is_repeat(green, at) and fault.line == pin.hole.line }
  }

  var faults = List<Fault>()
  for at, pin in green.pins {
    first = green.pins[..at].first_where(earlier => earlier.day == pin.day) else continue
    faults.push(Fault {
      green: green.number,
      line: pin.hole.line,
      problem: :second_pin(pin.day, first.hole.line),
    })
  }

  faults
}

// Returns a fault if the pin is on steep ground, or else in a patch that's resting on its day.
fn misplaced(green: GreenPlan, pin: Pin) -> Fault? {
  claim (result is not none) == is_misplaced(green, pin)
  claim if result is some(fault) { is_about_misplaced(fault, green, pin) }

  hole = pin.hole
  bearing = compass_bearing(try green.reference, hole.angle)
  if terrain.steep_zone_at(green.zones, hole.distance, bearing) is some(steep) {
    return Fault { green: green.number, line: hole.line, problem: :steep_pin(hole, bearing, steep) }
  }

  patch = try terrain.resting_patch_at(green.patches, hole.distance, bearing, pin.day)
  Fault { green: green.number, line: hole.line, problem: :resting_pin(hole, bearing, patch) }
}

// Returns a fault if the rotation ever has nowhere to go. A green with no holes or no reference
// has its own fault.
fn blocked(header: Header, green: GreenPlan) -> Fault? {
  claim (result is none)
    == (green.reference is none or green.holes.is_empty() or is_never_blocked(header, green))
  claim if result is some(fault) { is_about_blocked(fault, header, green) }

  if green.holes.is_empty() { return none }
  reference = try green.reference
  _ = schedule.stretches_of(header, green, reference) catch e {
    return Fault { green: green.number, line: green.line, problem: :no_free_position(e.day) }
  }

  none
}

// Returns a fault if a dated line, whose last day is `last`, ends before the start.
fn too_early(header: Header, green: Int?, line: Int, last: DayNumber) -> Fault? {
  if last >= header.start.day_number() { return none }
  Fault { green, line, problem: :before_start(last, header.start) }
}

fn faults_of(green: GreenPlan) -> List<Fault> {
  claim result.is_empty() == is_sound(green)
  claim every fault in result { fault.green == green.number and is_undated(fault) }
  claim (green.reference is none)
    == result.has(Fault { green: green.number, line: green.line, problem: :no_reference })
  claim green.holes.is_empty()
    == result.has(Fault { green: green.number, line: green.line, problem: :no_holes })

  // A steep hole's line is named, and no other hole is called steep.
  claim if green.reference is some(reference) {
    every hole in green.holes {
      if any steep in green.zones { is_steep(hole, reference, steep) } {
        any fault in result {
          fault.line == hole.line and fault.problem is :too_steep(_, _, _)
        }
      }
    }
  }

  claim every fault in result {
    if fault.problem is :too_steep(hole, _, steep) {
      fault.line == hole.line
        and green.holes.has(hole)
        and green.zones.has(steep)
        and green.reference is some(reference)
        and is_steep(hole, reference, steep)
    }
  }

  // The error gives the hole's true compass bearing, and the first of the zones that it's in.
  claim every fault in result {
    if fault.problem is :too_steep(hole, bearing, steep) and green.reference is some(reference) {
      bearing.units == (reference.units + hole.angle.units) % 36_000
        and green.zones.find_where(zone => is_steep(hole, reference, zone)) is some(first)
        and steep == green.zones[first]
    }
  }

  // A steep hole gets one error, however many zones it's in, and they come in the file's order.
  claim if green.reference is some(reference) and green.holes.size > 0 {
    result.map(fault => fault.line) == steep_lines(green.holes, reference, green.zones)
  }

  var faults = List<Fault>()
  if green.holes.is_empty() {
    faults.push(Fault { green: green.number, line: green.line, problem: :no_holes })
  }

  reference = green.reference else {
    faults.push(Fault { green: green.number, line: green.line, problem: :no_reference })
    return faults
  }

  for at, hole in green.holes {
    invariant if green.holes.size > 0 {
      faults.map(fault => fault.line) == steep_lines(green.holes[..at], reference, green.zones)
    }

    bearing = compass_bearing(reference, hole.angle)
    steep = terrain.steep_zone_at(green.zones, hole.distance, bearing) else continue
    faults.push(Fault {
      green: green.number,
      line: hole.line,
      problem: :too_steep(hole, bearing, steep),
    })
  }

  faults
}

pub fn Fault.mistake(self) -> Mistake {
  claim result.line == @line and result.green == @green

  reason = match @problem {
    :no_reference => "no reference; add its compass bearing on a line like \"reference 350\""
    :no_holes => "no holes; add one on a line like \"hole 5.5 angle 90\""
    :too_steep(hole, bearing, steep) =>
      "the hole {touching(hole, bearing)} the steep zone on line {steep.line}"
    :steep_pin(hole, bearing, steep) =>
      "the pin {touching(hole, bearing)} the steep zone on line {steep.line}"
    :resting_pin(hole, bearing, patch) =>
      "the pin {touching(hole, bearing)} the resting patch on line {patch.line}"
    :no_free_position(day) =>
      "no position is free on {Date.from_day_number(day)}, since every hole is in a resting patch"
    :second_pin(day, first_line) =>
      "{Date.from_day_number(day)} already has a pin, on line {first_line}"
    :before_start(last, start) => "this ends on {Date.from_day_number(last)}, before the rotation starts on {start}; is the year right?"
  }

  Mistake { line: @line, green: @green, reason }
}

fn touching(hole: Hole, bearing: Bearing) -> Text {
  "at distance {ground.short(hole.distance)}, compass bearing {ground.short(bearing)}, is in or on the edge of"
}
