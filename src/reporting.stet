// Says what it means for a list of faults to report a plan's mistakes. It's only for claims, and
// calls none of the code that looks for them.
import time { DayNumber }
import ./faults { Fault }
import ./plan { GreenPlan, Header, Pin, Plan }
import ./rules { is_blocked, rests }
import ./soundness { is_misplaced, is_never_blocked, is_repeat, is_steep }

// Every mistake in the plan has a fault.
pub spec fn are_all_reported(plan: Plan, faults: [Fault]) -> Bool {
  header = plan.header
  (every closure in header.closures {
    is_reported_if_early(header, none, closure.line, closure.days.last, faults)
  }) and every green in plan.greens { is_reported(header, green, faults) }
}

// Every mistake in the green has a fault.
pub spec fn is_reported(header: Header, green: GreenPlan, faults: [Fault]) -> Bool {
  are_missing_lines_reported(green, faults)
    and are_steep_holes_reported(green, faults)
    and are_patches_and_pins_reported(header, green, faults)
    and is_reported_if_blocked(header, green, faults)
}

spec fn are_missing_lines_reported(green: GreenPlan, faults: [Fault]) -> Bool {
  (if green.reference is none {
    faults.has(Fault { green: green.number, line: green.line, problem: :no_reference })
  })
    and if green.holes.is_empty() {
      faults.has(Fault { green: green.number, line: green.line, problem: :no_holes })
    }
}

spec fn are_steep_holes_reported(green: GreenPlan, faults: [Fault]) -> Bool {
  reference = green.reference else return true
  every hole in green.holes {
    if any steep in green.zones { is_steep(hole, reference, steep) } {
      any fault in faults {
        fault.green == green.number
          and fault.line == hole.line
          and fault.problem is :too_steep(_, _, _)
      }
    }
  }
}

// A fault says that this line, of this green or of none, ends before the start, if it does.
spec fn is_reported_if_early(
  header: Header,
  green: Int?,
  line: Int,
  last: DayNumber,
  faults: [Fault],
) -> Bool {
  last >= header.start.day_number()
    or faults.has(Fault { green, line, problem: :before_start(last, header.start) })
}

// The faults name each mistake in the green's patches and pins.
pub spec fn are_patches_and_pins_reported(
  header: Header,
  green: GreenPlan,
  faults: [Fault],
) -> Bool {
  (every patch in green.patches {
    is_reported_if_early(header, green.number, patch.line, patch.days.last, faults)
  })
    and (every pin in green.pins {
      is_reported_if_early(header, green.number, pin.hole.line, pin.day, faults)
    })
    and (every at, pin in green.pins {
      if is_repeat(green, at) {
        any fault in faults {
          fault.green == green.number
            and fault.line == pin.hole.line
            and fault.problem is :second_pin(_, _)
        }
      }
    })
    and every pin in green.pins {
      if is_misplaced(green, pin) {
        any fault in faults { is_about_misplaced(fault, green, pin) }
      }
    }
}

spec fn is_reported_if_blocked(header: Header, green: GreenPlan, faults: [Fault]) -> Bool {
  green.reference is none
    or green.holes.is_empty()
    or is_never_blocked(header, green)
    or any fault in faults { is_about_blocked(fault, header, green) }
}

// Every fault names a mistake that's really in the plan.
pub spec fn are_all_true(plan: Plan, faults: [Fault]) -> Bool {
  header = plan.header
  every fault in faults {
    (any closure in header.closures {
      is_about_early(fault, header, none, closure.line, closure.days.last)
    }) or any green in plan.greens { is_true_of(fault, header, green) }
  }
}

// The fault names a mistake that's really in this green.
pub spec fn is_true_of(fault: Fault, header: Header, green: GreenPlan) -> Bool {
  fault.green == green.number and match fault.problem {
    :no_reference => fault.line == green.line and green.reference is none
    :no_holes => fault.line == green.line and green.holes.is_empty()
    :too_steep(_, _, _) => is_about_steep_hole(fault, green)
    :steep_pin(_, _, _) | :resting_pin(_, _, _) => any pin in green.pins {
      is_about_misplaced(fault, green, pin)
    }
    :no_free_position(_) => is_about_blocked(fault, header, green)
    :second_pin(_, _) => any at, pin in green.pins {
      is_repeat(green, at) and fault.line == pin.hole.line
    }
    :before_start(_, _) => (any patch in green.patches {
      is_about_early(fault, header, green.number, patch.line, patch.days.last)
    })
      or any pin in green.pins {
        is_about_early(fault, header, green.number, pin.hole.line, pin.day)
      }
  }
}

// Picks out the faults that call a `hole` line steep.
pub spec fn about_steep_holes(faults: [Fault]) -> [Fault] {
  faults.filter(fault => fault.problem is :too_steep(_, _, _))
}

// The fault names one of the green's holes, its true compass bearing, and the first of the steep
// zones that it's in.
pub spec fn is_about_steep_hole(fault: Fault, green: GreenPlan) -> Bool {
  reference = green.reference else return false
  :too_steep(hole, bearing, steep) = fault.problem else return false
  fault.green == green.number
    and fault.line == hole.line
    and green.holes.has(hole)
    and bearing.units == (reference.units + hole.angle.units) % 36_000
    and green.zones.find_where(zone => is_steep(hole, reference, zone)) is some(first)
    and steep == green.zones[first]
}

// The fault names this line, of this green or of none, which does end before the start.
spec fn is_about_early(
  fault: Fault,
  header: Header,
  green: Int?,
  line: Int,
  last: DayNumber,
) -> Bool {
  last < header.start.day_number()
    and fault == Fault { green, line, problem: :before_start(last, header.start) }
}

// The fault names the pin, its true compass bearing, and a zone or a resting patch that it's in.
pub spec fn is_about_misplaced(fault: Fault, green: GreenPlan, pin: Pin) -> Bool {
  reference = green.reference else return false
  direction = (reference.units + pin.hole.angle.units) % 36_000
  fault.green == green.number and fault.line == pin.hole.line and match fault.problem {
    :steep_pin(hole, bearing, steep) => hole == pin.hole
      and bearing.units == direction
      and green.zones.has(steep)
      and is_steep(hole, reference, steep)
    :resting_pin(hole, bearing, patch) => hole == pin.hole
      and bearing.units == direction
      and green.patches.has(patch)
      and rests(patch, green, hole, pin.day)
    else => false
  }
}

// The fault names the green's own line, and the first day on which it has no free position.
spec fn is_about_blocked(fault: Fault, header: Header, green: GreenPlan) -> Bool {
  fault.green == green.number
    and fault.line == green.line
    and fault.problem is :no_free_position(day)
    and is_blocked(header, green, day)
    and every earlier in header.start.day_number()..day { not is_blocked(header, green, earlier) }
}
