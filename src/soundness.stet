// Says what counts as a mistake in a plan. It's only for claims, and calls none of the code that
// looks for mistakes, so that one slip can't change both.
import time { DayNumber }
import ./ground { Degrees, touches }
import ./plan { GreenPlan, Header, Hole, Pin, Plan, Steep }
import ./rules { is_blocked, rests }

// The hole is in the zone or on its edge, on a green that has this reference.
pub spec fn is_steep(hole: Hole, reference: Degrees, steep: Steep) -> Bool {
  touches(steep.zone, hole.distance, reference.units + hole.angle.units)
}

// The green has a reference and a hole, and none of its holes is steep.
pub spec fn has_safe_holes(green: GreenPlan) -> Bool {
  green.reference is some(reference) and green.holes.size > 0 and every hole in green.holes {
    every steep in green.zones { not is_steep(hole, reference, steep) }
  }
}

// The pin is on steep ground, or in a patch that's resting on its day.
pub spec fn is_misplaced(green: GreenPlan, pin: Pin) -> Bool {
  green.reference is some(reference)
    and ((any steep in green.zones { is_steep(pin.hole, reference, steep) })
      or any patch in green.patches { rests(patch, green, pin.hole, pin.day) })
}

// The pin at this index isn't the green's first for its day.
pub spec fn is_repeat(green: GreenPlan, at: Int) -> Bool {
  0 <= at < green.pins.size
    and any earlier in 0..at { green.pins[earlier].day == green.pins[at].day }
}

// None of the green's patches or pins is a mistake.
pub spec fn has_sound_patches_and_pins(header: Header, green: GreenPlan) -> Bool {
  (every patch in green.patches { patch.days.last >= header.start.day_number() })
    and every at, pin in green.pins {
      pin.day >= header.start.day_number()
        and not is_repeat(green, at)
        and not is_misplaced(green, pin)
    }
}

pub spec fn is_never_blocked(header: Header, green: GreenPlan) -> Bool {
  every day: DayNumber { not is_blocked(header, green, day) }
}

// The green has no mistake of any kind.
pub spec fn is_sound(header: Header, green: GreenPlan) -> Bool {
  has_safe_holes(green)
    and has_sound_patches_and_pins(header, green)
    and is_never_blocked(header, green)
}

// The plan has no mistake of any kind.
pub spec fn is_acceptable(plan: Plan) -> Bool {
  header = plan.header
  (every closure in header.closures { closure.days.last >= header.start.day_number() })
    and every green in plan.greens { is_sound(header, green) }
}
