// Checks a plan. Cards are made only from a Course, and only this module can make one.
import time { Date, DayNumber }
import ./ground { Bearing, Degrees, compass_bearing, touches }
import ./plan { Fixed, GreenPlan, Header, Hole, Mistake, Patch, Plan, Steep }
import ./schedule { Stretch }

// The hole is in the zone or on its edge, on a green that has this reference.
pub spec fn is_steep(hole: Hole, reference: Degrees, steep: Steep) -> Bool {
  touches(steep.zone, hole.distance, reference.units + hole.angle.units)
}

pub type Green {
  pub readonly written: GreenPlan,
  pub readonly reference: Degrees,
  pub readonly stretches: List<Stretch>,
}
  claim @written.reference == @reference and is_sound(@written)

pub type Course { pub readonly header: Header, pub readonly greens: List<Green> }

pub type Problem =
  | no_reference
  | no_holes
  | too_steep(hole: Hole, bearing: Bearing, steep: Steep)
  | steep_pin(hole: Hole, bearing: Bearing, steep: Steep)
  | resting_pin(hole: Hole, bearing: Bearing, patch: Patch)
  | no_free_position(day: DayNumber)
  | second_pin(day: DayNumber, first_line: Int)
  | before_start(last: DayNumber, start: Date)

pub data Fault { green: Int?, line: Int, problem: Problem }

pub data Rejected { faults: List<Fault> }

// The green has a reference and a hole, and none of its holes is steep.
spec fn is_sound(green: GreenPlan) -> Bool {
  green.reference is some(reference) and green.holes.size > 0 and every hole in green.holes {
    every steep in green.zones { not is_steep(hole, reference, steep) }
  }
}

spec fn steep_lines(holes: [Hole], reference: Degrees, zones: [Steep]) -> [Int] {
  holes.filter(hole => zones.any(steep => is_steep(hole, reference, steep))).map(hole => hole.line)
}

// The faults name this green's missing reference, or else each of its steep holes.
pub spec fn is_reported(green: GreenPlan, faults: [Fault]) -> Bool {
  reference = green.reference
    else return faults.has(Fault { green: green.number, line: green.line, problem: :no_reference })

  every hole in green.holes {
    if any steep in green.zones { is_steep(hole, reference, steep) } {
      any fault in faults {
        fault.green == green.number
          and fault.line == hole.line
          and fault.problem is :too_steep(_, _, _)
      }
    }
  }
}

// Fails with the faults of every green, so that they can all be mended at once.
pub fn check(plan: Plan) -> Course fails Rejected {
  claim succeeds
    == ((every green in plan.greens { is_sound(green) }) and every closure in plan.header.closures {
      closure.days.last >= plan.header.start.day_number()
    })

  claim if succeeds {
    result.header == plan.header
      and result.greens.size == plan.greens.size
      and every at, green in result.greens { green.written == plan.greens[at] }
  }

  claim if fails Rejected { faults: reported } { reported == faults_in(plan) }
  claim if fails Rejected { faults: reported } {
    every green in plan.greens { is_reported(green, reported) }
  }

  faults = faults_in(plan)
  if not faults.is_empty() { fail Rejected { faults } }

  var greens = List<Green>()
  for green in plan.greens {
    reference = green.reference else panic("a green with no faults has a reference")
    stretches = schedule.stretches_of(plan.header, green, reference) catch _ {
      panic("a green with no faults always has a free position")
    }

    greens.push(Green { written: green, reference, stretches })
  }

  Course { header: plan.header, greens }
}

// Returns every fault, in the order of their lines.
fn faults_in(plan: Plan) -> List<Fault> {
  header = plan.header
  faults = header.closures.filter_map(
    closure => too_early(header, none, closure.line, closure.days.last)
  )
    + plan.greens.flat_map(faults_of)
    + plan.greens.flat_map(green => dated_faults_of(header, green))
    + plan.greens.filter_map(green => blocked(header, green))
  faults.sorted_by(fault => fault.line)
}

fn dated_faults_of(header: Header, green: GreenPlan) -> List<Fault> {
  green.patches.filter_map(patch => too_early(header, green.number, patch.line, patch.days.last))
    + green.pins.filter_map(pin => too_early(header, green.number, pin.hole.line, pin.day))
    + repeated_pins(green)
    + green.pins.filter_map(pin => misplaced(green, pin))
}

fn repeated_pins(green: GreenPlan) -> List<Fault> {
  var faults = List<Fault>()
  for at, pin in green.pins {
    first = green.pins[..at].first_where(earlier => earlier.day == pin.day) else continue
    faults.push(Fault {
      green: green.number,
      line: pin.hole.line,
      problem: :second_pin(pin.day, first.hole.line),
    })
  }

  faults
}

// Returns a fault if the pin is on steep ground, or else in a patch that's resting on its day.
fn misplaced(green: GreenPlan, pin: Fixed) -> Fault? {
  hole = pin.hole
  bearing = compass_bearing(try green.reference, hole.angle)
  if green.zones.first_where(each_zone => each_zone.zone.covers(hole.distance, bearing))
      is some(steep) {
    return Fault { green: green.number, line: hole.line, problem: :steep_pin(hole, bearing, steep) }
  }

  patch = try green.patches.first_where(
    each_patch => each_patch.days.has(pin.day) and each_patch.zone.covers(hole.distance, bearing)
  )
  Fault { green: green.number, line: hole.line, problem: :resting_pin(hole, bearing, patch) }
}

// Returns a fault if the rotation ever has nowhere to go. A green with no holes or no reference
// has its own fault.
fn blocked(header: Header, green: GreenPlan) -> Fault? {
  if green.holes.is_empty() { return none }
  reference = try green.reference
  _ = schedule.stretches_of(header, green, reference) catch e {
    return Fault { green: green.number, line: green.line, problem: :no_free_position(e.day) }
  }

  none
}

// Returns a fault if a dated line, whose last day is `last`, ends before the start.
fn too_early(header: Header, green: Int?, line: Int, last: DayNumber) -> Fault? {
  if last >= header.start.day_number() { return none }
  Fault { green, line, problem: :before_start(last, header.start) }
}

fn faults_of(green: GreenPlan) -> List<Fault> {
  claim result.is_empty() == is_sound(green)
  claim every fault in result { fault.green == green.number }
  claim (green.reference is none)
    == result.has(Fault { green: green.number, line: green.line, problem: :no_reference })
  claim green.holes.is_empty()
    == result.has(Fault { green: green.number, line: green.line, problem: :no_holes })

  // A steep hole's line is named, and no other hole is called steep.
  claim if green.reference is some(reference) {
    every hole in green.holes {
      if any steep in green.zones { is_steep(hole, reference, steep) } {
        any fault in result {
          fault.line == hole.line and fault.problem is :too_steep(_, _, _)
        }
      }
    }
  }

  claim every fault in result {
    if fault.problem is :too_steep(hole, _, steep) {
      fault.line == hole.line
        and green.holes.has(hole)
        and green.zones.has(steep)
        and green.reference is some(reference)
        and is_steep(hole, reference, steep)
    }
  }

  // The error gives the hole's true compass bearing, and the first of the zones that it's in.
  claim every fault in result {
    if fault.problem is :too_steep(hole, bearing, steep) and green.reference is some(reference) {
      bearing.units == (reference.units + hole.angle.units) % 36_000
        and green.zones.find_where(zone => is_steep(hole, reference, zone)) is some(first)
        and steep == green.zones[first]
    }
  }

  // A steep hole gets one error, however many zones it's in, and they come in the file's order.
  claim if green.reference is some(reference) and green.holes.size > 0 {
    result.map(fault => fault.line) == steep_lines(green.holes, reference, green.zones)
  }

  var faults = List<Fault>()
  if green.holes.is_empty() {
    faults.push(Fault { green: green.number, line: green.line, problem: :no_holes })
  }

  reference = green.reference else {
    faults.push(Fault { green: green.number, line: green.line, problem: :no_reference })
    return faults
  }

  for at, hole in green.holes {
    invariant if green.holes.size > 0 {
      faults.map(fault => fault.line) == steep_lines(green.holes[..at], reference, green.zones)
    }

    bearing = compass_bearing(reference, hole.angle)
    steep = green.zones.first_where(each_zone => each_zone.zone.covers(hole.distance, bearing))
      else continue
    faults.push(Fault {
      green: green.number,
      line: hole.line,
      problem: :too_steep(hole, bearing, steep),
    })
  }

  faults
}

pub fn Fault.mistake(self) -> Mistake {
  claim result.line == @line and result.green == @green

  reason = match @problem {
    :no_reference => "no reference; add its compass bearing on a line like \"reference 350\""
    :no_holes => "no holes; add one on a line like \"hole 5.5 angle 90\""
    :too_steep(hole, bearing, steep) =>
      "the hole {touching(hole, bearing)} the steep zone on line {steep.line}"
    :steep_pin(hole, bearing, steep) =>
      "the pin {touching(hole, bearing)} the steep zone on line {steep.line}"
    :resting_pin(hole, bearing, patch) =>
      "the pin {touching(hole, bearing)} the resting patch on line {patch.line}"
    :no_free_position(day) =>
      "no position is free on {Date.from_day_number(day)}, since every hole is in a resting patch"
    :second_pin(day, first_line) =>
      "{Date.from_day_number(day)} already has a pin, on line {first_line}"
    :before_start(last, start) => "this ends on {Date.from_day_number(last)}, before the rotation starts on {start}; is the year right?"
  }

  Mistake { line: @line, green: @green, reason }
}

fn touching(hole: Hole, bearing: Bearing) -> Text {
  "at distance {ground.short(hole.distance)}, compass bearing {ground.short(bearing)}, is in or on the edge of"
}
