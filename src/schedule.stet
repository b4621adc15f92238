// Works out a green's whole rotation in advance. It goes from one dated line's edge to the next,
// and not day by day, so that a date in the year 9999 costs no more than tomorrow.
import time { DayNumber }
import ./closures
import ./dates { Days }
import ./ground { Degrees, compass_bearing }
import ./pin_index { PinByDay }
import ./plan { GreenPlan, Header }
import ./rules { is_blocked, is_during, is_free, last_used, should_move }
import ./terrain

// This is 31 December 9999.
const last_day: DayNumber = 2_932_896

// Days in a row on which a green's rotation moves, and goes round the same free positions. Those
// are indexes of its holes, in order, and the first day uses `free[offset]`.
pub data Stretch { days: Days, free: List<Size>, offset: Size }

fn Stretch.position_on(self, day: DayNumber) -> Size {
  @free[(@offset + (day - @days.first)) % @free.size]
}

// On each of its days, the rotation moves, and the stretch has the position that the rules give.
spec fn Stretch.is_right(self, header: Header, green: GreenPlan) -> Bool {
  @free.size > 0 and every day in @days.first..=@days.last {
    @free[(@offset + (day - @days.first)) % @free.size] == last_used(header, green, day)
  }
}

pub spec fn are_in_order(stretches: [Stretch]) -> Bool {
  every at, stretch in stretches {
    stretch.days.first <= stretch.days.last
      and stretch.free.size > 0
      and every earlier in 0..at { stretches[earlier].days.last < stretch.days.first }
  }
}

// The stretches are right and in order, and have every day before `end` on which the green moves.
pub spec fn are_right_before(
  stretches: [Stretch],
  header: Header,
  green: GreenPlan,
  end: Int,
) -> Bool {
  (every stretch in stretches { stretch.is_right(header, green) and stretch.days.last < end })
    and are_in_order(stretches)
    and every day in header.start.day_number()..end {
      if should_move(header, green, day) {
        any stretch in stretches { is_during(day, stretch.days) }
      }
    }
}

pub spec fn are_right(stretches: [Stretch], header: Header, green: GreenPlan) -> Bool {
  are_right_before(stretches, header, green, last_day + 1)
}

// These are all of the day's free positions, in order.
spec fn are_the_free(free: [Size], green: GreenPlan, day: Int) -> Bool {
  (every k, at in free {
    is_free(green, at, day) and every earlier in 0..k { free[earlier] < at }
  })
    and every at in 0..green.holes.size {
      if is_free(green, at, day) { free.has(at) }
    }
}

// All of these days are like the first, in whether the green moves and in what's free.
spec fn are_alike(header: Header, green: GreenPlan, days: Days) -> Bool {
  every day in days.first..=days.last {
    should_move(header, green, day) == should_move(header, green, days.first)
      and every at in 0..green.holes.size {
        is_free(green, at, day) == is_free(green, at, days.first)
      }
  }
}

// Either all of `days` are in `dated`, or none is.
spec fn is_all_or_none(days: Days, dated: Days) -> Bool {
  dated.last < days.first
    or days.last < dated.first
    or (dated.first <= days.first and days.last <= dated.last)
}

// The first day on which a green's rotation should move, and has nowhere to go.
pub data NoFreePosition { day: DayNumber }

// Returns a stretch for every day on which the green's rotation moves, in the order of their dates.
pub fn stretches_of(
  header: Header,
  closed: [Days],
  green: GreenPlan,
  reference: Degrees,
  pin_by_day: PinByDay,
) -> List<Stretch> fails NoFreePosition {
  proved require closures.are_the_runs(closed, header)
  proved require green.reference == reference and pin_index.is_index_of(pin_by_day, green.pins)
  claim succeeds == every day: DayNumber { not is_blocked(header, green, day) }
  claim if succeeds { are_right(result, header, green) }
  claim if fails NoFreePosition { day: named } {
    is_blocked(header, green, named) and every earlier in header.start.day_number()..named {
      not is_blocked(header, green, earlier)
    }
  }

  var stretches = List<Stretch>(), day: Int = header.start.day_number(), next = 0
  while day <= last_day {
    invariant next == last_used(header, green, day - 1) + 1
    invariant are_right_before(stretches, header, green, day)

    days = days_alike(closed, green, day)
    if closures.run_on(closed, day) is none and not pin_by_day.has(day) {
      free = free_positions(green, reference, day)
      if free.is_empty() { fail NoFreePosition { day } }
      stretch = Stretch { days, free, offset: free.find_where(at => at >= next) else 0 }
      proof goes_round(header, green, stretch, days.last)
      next = stretch.position_on(days.last) + 1
      stretches.push(stretch)
    } else {
      // The rotation waits through these days, so `next` is still right after them.
      proof rules.waits(header, green, day, days.last)
    }

    day = days.last + 1
  }

  stretches
}

fn free_positions(green: GreenPlan, reference: Degrees, day: DayNumber) -> List<Size> {
  proved require green.reference == reference
  claim are_the_free(result, green, day)

  // Other days' patches are dropped first, so that each hole doesn't have to look through them.
  resting = green.patches.filter(patch => patch.days.has(day))
  var free = List<Size>()
  for at, hole in green.holes {
    invariant every done in 0..at {
      if is_free(green, done, day) { free.has(done) }
    }

    bearing = compass_bearing(reference, hole.angle)
    if terrain.resting_patch_at(resting, hole.distance, bearing, day) is none { free.push(at) }
  }

  free
}

// Returns the index of the hole that the rotation uses, on a day when it moves.
pub fn position_on(stretches: [Stretch], day: DayNumber) -> Size {
  proved require are_in_order(stretches)
    and any stretch in stretches { is_during(day, stretch.days) }
  claim any stretch in stretches {
    is_during(day, stretch.days) and result == stretch.position_on(day)
  }

  stretches[stretches.partition_point(stretch => stretch.days.last < day)].position_on(day)
}

// Returns the days from `first` until just before a run of closed days, a patch or a pin next
// begins or stops applying.
fn days_alike(closed: [Days], green: GreenPlan, first: DayNumber) -> Days {
  claim result.first == first and first <= result.last
  claim every header: Header {
    if closures.are_the_runs(closed, header) and first >= header.start.day_number() {
      are_alike(header, green, result)
    }
  }

  var alike = Days { first, last: last_day }
  for at, run in closed {
    invariant every done in closed[..at] { is_all_or_none(alike, done) }

    alike = cut_short(alike, run)
  }

  for at, patch in green.patches {
    invariant every done in green.patches[..at] { is_all_or_none(alike, done.days) }

    alike = cut_short(alike, patch.days)
  }

  for at, pin in green.pins {
    invariant every done in green.pins[..at] {
      is_all_or_none(alike, Days { first: done.day, last: done.day })
    }

    alike = cut_short(alike, Days { first: pin.day, last: pin.day })
  }

  alike
}

// Returns the first days of `alike`, so that either all of them are in `dated` or none is.
fn cut_short(alike: Days, dated: Days) -> Days {
  if dated.last < alike.first { return alike }
  edge = if dated.first > alike.first { dated.first - 1 } else { dated.last }
  Days { ..alike, last: min(alike.last, edge) }
}

// A stretch of like days that begins at the right position is right as far as `last`.
proof fn goes_round(header: Header, green: GreenPlan, stretch: Stretch, last: Int) {
  spec first = stretch.days.first
  spec free = stretch.free

  require is_during(last, stretch.days) and are_alike(header, green, stretch.days)
  require should_move(header, green, first) and are_the_free(free, green, first) and free.size > 0
  require stretch.offset == (free.find_where(at => at > last_used(header, green, first - 1)) else 0)
  decreases last - first

  claim every day in first..=last {
    free[(stretch.offset + (day - first)) % free.size] == last_used(header, green, day)
  }

  if last > first { goes_round(header, green, stretch, last - 1) }
}
