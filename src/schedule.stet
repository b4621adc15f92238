// Works out a green's whole rotation in advance. It goes from one dated line's edge to the next,
// and not day by day, so that a date in the year 9999 costs no more than tomorrow.
import time { DayNumber }
import ./dates { Days }
import ./ground { Degrees, compass_bearing }
import ./plan { GreenPlan, Header }

// This is 31 December 9999.
const last_day: DayNumber = 2_932_896

// Days in a row on which a green's rotation moves, and goes round the same free positions. Those
// are indexes of its holes, in order, and the first day uses `free[offset]`.
pub data Stretch { days: Days, free: List<Size>, offset: Size }

fn Stretch.position_on(self, day: DayNumber) -> Size {
  @free[(@offset + (day - @days.first)) % @free.size]
}

// The first day on which a green's rotation should move, and has nowhere to go.
pub data NoFreePosition { day: DayNumber }

// Returns a stretch for every day on which the green's rotation moves, in the order of their dates.
pub fn stretches_of(header: Header, green: GreenPlan, reference: Degrees) -> List<Stretch>
    fails NoFreePosition {
  var stretches = List<Stretch>(), day: Int = header.start.day_number(), next = 0
  while day <= last_day {
    days = days_alike(header, green, day)
    if not is_closed(header, day) and not green.pins.any(pin => pin.day == day) {
      free = free_positions(green, reference, day)
      if free.is_empty() { fail NoFreePosition { day } }
      stretch = Stretch { days, free, offset: free.find_where(at => at >= next) else 0 }
      next = stretch.position_on(days.last) + 1
      stretches.push(stretch)
    }

    day = days.last + 1
  }

  stretches
}

fn free_positions(green: GreenPlan, reference: Degrees, day: DayNumber) -> List<Size> {
  resting = green.patches.filter(patch => patch.days.has(day))
  var free = List<Size>()
  for at, hole in green.holes {
    bearing = compass_bearing(reference, hole.angle)
    if not resting.any(patch => patch.zone.covers(hole.distance, bearing)) { free.push(at) }
  }

  free
}

// Returns the index of the hole that the rotation uses, on a day when it moves.
pub fn position_on(stretches: [Stretch], day: DayNumber) -> Size {
  stretches[stretches.partition_point(stretch => stretch.days.last < day)].position_on(day)
}

pub fn is_closed(header: Header, day: DayNumber) -> Bool {
  header.closures.any(closure => closure.days.has(day))
}

// Returns the days from `first` until just before a dated line next begins or stops applying.
fn days_alike(header: Header, green: GreenPlan, first: DayNumber) -> Days {
  var alike = Days { first, last: last_day }
  for closure in header.closures { alike = cut_short(alike, closure.days) }
  for patch in green.patches { alike = cut_short(alike, patch.days) }
  for pin in green.pins {
    alike = cut_short(alike, Days { first: pin.day, last: pin.day })
  }

  alike
}

// Returns the first days of `alike`, so that either all of them are in `dated` or none is.
fn cut_short(alike: Days, dated: Days) -> Days {
  if dated.last < alike.first { return alike }
  edge = if dated.first > alike.first { dated.first - 1 } else { dated.last }
  Days { ..alike, last: min(alike.last, edge) }
}
