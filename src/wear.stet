// Finds the holes that haven't moved since the last open day, whose spots get double wear.
import time { Date, DayNumber }
import ./closures
import ./course { Course }
import ./pacing { Figures }
import ./rotation { Placement }
import ./rules

// The two rows give the same distance and compass bearing, or are both on the center marker.
spec fn are_one_spot(a: Placement, b: Placement) -> Bool {
  (a.distance == b.distance and a.bearing == b.bearing) or (a.distance == 0 and b.distance == 0)
}

// Returns the numbers of the greens whose holes are where the last open day's card has them.
// `today` is the placements that this date's card shows.
pub fn unmoved_greens(
  checked: Course,
  date: Date,
  figures: Figures,
  today: [Placement],
) -> List<Int> {
  proved require today.size == checked.greens.size
  claim if last_open_day(checked, date.day_number()) is some(day) {
    pacing.placements_shown(checked, Date.from_day_number(day), figures) is some(earlier)
      and result
        == range_list(0, today.size)
          .filter(at => are_one_spot(today[at], earlier[at]))
          .map(at => today[at].green)
  } else {
    result.is_empty()
  }

  day = last_open_day(checked, date.day_number()) else return []
  earlier = pacing.placements_shown(checked, Date.from_day_number(day), figures)
    else panic("an open day has placements")

  var unmoved = List<Int>()
  for at, placement in today {
    invariant unmoved
      == range_list(0, at).filter(k => are_one_spot(today[k], earlier[k])).map(k => today[k].green)

    was = earlier[at]
    if placement.distance == was.distance
        and (placement.distance == 0 or placement.bearing == was.bearing) {
      unmoved.push(placement.green)
    }
  }

  unmoved
}

// Returns the latest open day before `day`, or none if there has been none since the start.
fn last_open_day(checked: Course, day: DayNumber) -> DayNumber? {
  spec start = checked.header.start.day_number()
  claim if result is some(open) {
    start <= open < day and not rules.is_closed(checked.header, open)
  }

  claim every later in (if result is some(open) { open + 1 } else { start })..day {
    rules.is_closed(checked.header, later)
  }

  open = (closures.run_on(checked.closed, day - 1)?.first else day) - 1
  if open < checked.header.start.day_number() { none } else { open }
}
