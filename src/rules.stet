// Says how the rotation moves, one day at a time, as README.md does. It's only for claims, and
// calls none of the code that works the rotation out. A position is an index of a green's holes.
import ./dates { Days }
import ./ground { touches }
import ./plan { GreenPlan, Header, Hole, Patch }

pub spec fn is_during(day: Int, days: Days) -> Bool { days.first <= day <= days.last }

pub spec fn is_closed(header: Header, day: Int) -> Bool {
  any closure in header.closures { is_during(day, closure.days) }
}

pub spec fn has_pin(green: GreenPlan, day: Int) -> Bool {
  any pin in green.pins { pin.day == day }
}

pub spec fn should_move(header: Header, green: GreenPlan, day: Int) -> Bool {
  day >= header.start.day_number() and not is_closed(header, day) and not has_pin(green, day)
}

// The patch is resting on this day, and the green's hole is in it or on its edge.
pub spec fn rests(patch: Patch, green: GreenPlan, hole: Hole, day: Int) -> Bool {
  is_during(day, patch.days)
    and green.reference is some(reference)
    and touches(patch.zone, hole.distance, reference.units + hole.angle.units)
}

pub spec fn is_free(green: GreenPlan, at: Int, day: Int) -> Bool {
  opaque
  0 <= at < green.holes.size
    and every patch in green.patches { not rests(patch, green, green.holes[at], day) }
}

// The rotation should move on this day, and no position is free.
pub spec fn is_blocked(header: Header, green: GreenPlan, day: Int) -> Bool {
  should_move(header, green, day)
    and every at in 0..green.holes.size { not is_free(green, at, day) }
}

// The first position from `from` on that's free, without going round.
pub spec fn first_free(green: GreenPlan, from: Int, day: Int) -> Int? {
  decreases green.holes.size - from
  claim if result is some(found) {
    from <= found < green.holes.size and is_free(green, found, day)
  }

  claim every at in from..(result else green.holes.size) { not is_free(green, at, day) }

  if from >= green.holes.size { return none }
  if is_free(green, from, day) { from } else { first_free(green, from + 1, day) }
}

// The next free position after `used`, going round after the last.
pub spec fn next_free(green: GreenPlan, used: Int, day: Int) -> Int {
  first_free(green, used + 1, day) else first_free(green, 0, day) else used
}

// The position that the green last used, as of the end of this day, or -1 if it has used none.
pub spec fn last_used(header: Header, green: GreenPlan, day: Int) -> Int {
  decreases day - header.start.day_number() + 1
  claim -1 <= result < green.holes.size

  if day < header.start.day_number() { return -1 }
  used = last_used(header, green, day - 1)
  if should_move(header, green, day) { next_free(green, used, day) } else { used }
}

pub proof fn takes_a_free_position(header: Header, green: GreenPlan, day: Int) {
  require should_move(header, green, day) and not is_blocked(header, green, day)
  claim is_free(green, last_used(header, green, day), day)
}

// While the rotation doesn't move, the green keeps the position that it last used.
pub proof fn waits(header: Header, green: GreenPlan, first: Int, last: Int) {
  require first - 1 <= last and every day in first..=last { not should_move(header, green, day) }
  decreases last - first + 1
  claim last_used(header, green, last) == last_used(header, green, first - 1)

  if last >= first { waits(header, green, first, last - 1) }
}

// The two greens have the same holes, measured from the same reference, wherever they're written.
pub spec fn have_the_same_holes(a: GreenPlan, b: GreenPlan) -> Bool {
  a.reference == b.reference and a.holes.size == b.holes.size and every at, hole in a.holes {
    hole.distance == b.holes[at].distance and hole.angle == b.holes[at].angle
  }
}

// Each of a's dated lines that has begun by this day is also one of b's.
pub spec fn is_kept_through(
  header_a: Header,
  a: GreenPlan,
  header_b: Header,
  b: GreenPlan,
  day: Int,
) -> Bool {
  (every closure in header_a.closures {
    closure.days.first > day or any kept in header_b.closures { kept.days == closure.days }
  })
    and (every patch in a.patches {
      patch.days.first > day
        or any kept in b.patches { kept.days == patch.days and kept.zone == patch.zone }
    })
    and every pin in a.pins {
      pin.day > day or any kept in b.pins {
        kept.day == pin.day
          and kept.hole.distance == pin.hole.distance
          and kept.hole.angle == pin.hole.angle
      }
    }
}

// Lines that begin after `until` make no difference to the rotation on any day up to it.
pub proof fn ignores_later_lines(
  header_a: Header,
  a: GreenPlan,
  header_b: Header,
  b: GreenPlan,
  until: Int,
  day: Int,
) {
  require header_a.start == header_b.start and have_the_same_holes(a, b) and day <= until
  require is_kept_through(header_a, a, header_b, b, until)
    and is_kept_through(header_b, b, header_a, a, until)
  decreases day - header_a.start.day_number() + 1
  claim last_used(header_a, a, day) == last_used(header_b, b, day)

  if day >= header_a.start.day_number() {
    ignores_later_lines(header_a, a, header_b, b, until, day - 1)
    prove every at: Int { is_free(a, at, day) == is_free(b, at, day) }
  }
}
