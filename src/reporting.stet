// Says what it means for a list of faults to report a plan's mistakes. It's only for claims, and
// calls none of the code that looks for them.
import time { DayNumber }
import ./faults { Fault }
import ./plan { GreenPlan, Header, Pin, Plan }
import ./rules { is_blocked, rests }
import ./soundness { is_misplaced, is_never_blocked, is_repeat, is_steep }

// The faults name this green's missing reference, or else each of its steep holes.
pub spec fn is_reported(green: GreenPlan, faults: [Fault]) -> Bool {
  reference = green.reference
    else return faults.has(Fault { green: green.number, line: green.line, problem: :no_reference })

  every hole in green.holes {
    if any steep in green.zones { is_steep(hole, reference, steep) } {
      any fault in faults {
        fault.green == green.number
          and fault.line == hole.line
          and fault.problem is :too_steep(_, _, _)
      }
    }
  }
}

// A fault says that this line, of this green or of none, ends before the start, if it does.
spec fn is_reported_if_early(
  header: Header,
  green: Int?,
  line: Int,
  last: DayNumber,
  faults: [Fault],
) -> Bool {
  last >= header.start.day_number()
    or faults.has(Fault { green, line, problem: :before_start(last, header.start) })
}

// The faults name each mistake in the green's patches and pins.
pub spec fn are_dates_reported(header: Header, green: GreenPlan, faults: [Fault]) -> Bool {
  (every patch in green.patches {
    is_reported_if_early(header, green.number, patch.line, patch.days.last, faults)
  })
    and (every pin in green.pins {
      is_reported_if_early(header, green.number, pin.hole.line, pin.day, faults)
    })
    and (every at, pin in green.pins {
      if is_repeat(green, at) {
        any fault in faults {
          fault.green == green.number
            and fault.line == pin.hole.line
            and fault.problem is :second_pin(_, _)
        }
      }
    })
    and every pin in green.pins {
      if is_misplaced(green, pin) {
        any fault in faults { is_about_misplaced(fault, green, pin) }
      }
    }
}

// The fault names the pin, its true compass bearing, and a zone or a resting patch that it's in.
pub spec fn is_about_misplaced(fault: Fault, green: GreenPlan, pin: Pin) -> Bool {
  reference = green.reference else return false
  direction = (reference.units + pin.hole.angle.units) % 36_000
  fault.green == green.number and fault.line == pin.hole.line and match fault.problem {
    :steep_pin(hole, bearing, steep) => hole == pin.hole
      and bearing.units == direction
      and green.zones.has(steep)
      and is_steep(hole, reference, steep)
    :resting_pin(hole, bearing, patch) => hole == pin.hole
      and bearing.units == direction
      and green.patches.has(patch)
      and rests(patch, green, hole, pin.day)
    else => false
  }
}

// The fault names the green's own line, and the first day on which it has no free position.
pub spec fn is_about_blocked(fault: Fault, header: Header, green: GreenPlan) -> Bool {
  fault.green == green.number
    and fault.line == green.line
    and fault.problem is :no_free_position(day)
    and is_blocked(header, green, day)
    and every earlier in header.start.day_number()..day { not is_blocked(header, green, earlier) }
}

pub spec fn is_reported_if_blocked(header: Header, green: GreenPlan, faults: [Fault]) -> Bool {
  green.reference is none
    or green.holes.is_empty()
    or is_never_blocked(header, green)
    or any fault in faults { is_about_blocked(fault, header, green) }
}

// Every mistake in the plan has a fault.
pub spec fn are_all_reported(plan: Plan, faults: [Fault]) -> Bool {
  header = plan.header
  (every closure in header.closures {
    is_reported_if_early(header, none, closure.line, closure.days.last, faults)
  })
    and (every green in plan.greens { is_reported(green, faults) })
    and (every green in plan.greens { are_dates_reported(header, green, faults) })
    and every green in plan.greens { is_reported_if_blocked(header, green, faults) }
}

// What's reported in `faults` is reported in any list that has all of them.
pub proof fn stay_reported(plan: Plan, faults: [Fault], more: [Fault]) {
  require every fault in faults { more.has(fault) }
  claim every green in plan.greens {
    (if is_reported(green, faults) { is_reported(green, more) })
      and (if are_dates_reported(plan.header, green, faults) {
        are_dates_reported(plan.header, green, more)
      })
      and if is_reported_if_blocked(plan.header, green, faults) {
        is_reported_if_blocked(plan.header, green, more)
      }
  }
}
