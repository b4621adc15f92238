// Rounds a card's figures for a crew that paces out the holes.
import time { Date, DayNumber }
import ./course { Course }
import ./ground { Degrees, Distance, compass_bearing }
import ./plan { GreenPlan }
import ./rotation { Placement, is_safe }
import ./rules
import ./terrain

// Which figures a card has.
pub type Figures = surveyed | rounded

// The placement is shown rounded if that was asked for and is safe, and otherwise as it was
// surveyed.
spec fn is_shown_as(
  placement: Placement,
  shown: Placement,
  figures: Figures,
  green: GreenPlan,
  day: Int,
) -> Bool {
  shown
    == if figures is :rounded and is_safe(rounded(placement), green, day) {
      rounded(placement)
    } else {
      placement
    }
}

// Returns the day's placements as a card shows them, or none if the course is closed.
pub fn placements_shown(checked: Course, date: Date, figures: Figures) -> List<Placement>? {
  require date.day_number() >= checked.header.start.day_number()
  claim (result is none) == rules.is_closed(checked.header, date.day_number())
  claim if result is some(shown) {
    rotation.placements_on(checked, date) is some(surveyed)
      and shown.size == surveyed.size
      and every at, placement in surveyed {
        is_shown_as(placement, shown[at], figures, checked.greens[at].written, date.day_number())
      }
  }

  claim if result is some(shown) {
    shown.size == checked.greens.size and every at, placement in shown {
      placement.green == checked.greens[at].written.number
        and is_safe(placement, checked.greens[at].written, date.day_number())
    }
  }

  var placements = try rotation.placements_on(checked, date)
  if figures is :rounded {
    for at in 0..placements.size {
      placements[at] =
        rounded_if_safe(placements[at], checked.greens[at].written, date.day_number())
    }
  }

  placements
}

// On a rounded card, this is false for just the placements that couldn't be rounded.
pub fn is_round(placement: Placement) -> Bool {
  placement.distance % 1 == 0 and placement.angle % 5 == 0
}

// Only the surveyed place was checked, and rounding can carry it over an edge. The placement then
// stays where it is.
fn rounded_if_safe(placement: Placement, green: GreenPlan, day: DayNumber) -> Placement {
  claim is_shown_as(placement, result, :rounded, green, day)

  paced = rounded(placement)
  (distance, bearing) = (paced.distance, paced.bearing)
  is_steep = terrain.steep_zone_at(green.zones, distance, bearing) is not none
  is_resting = terrain.resting_patch_at(green.patches, distance, bearing, day) is not none
  if is_steep or is_resting { placement } else { paced }
}

fn rounded(placement: Placement) -> Placement {
  claim result.distance.units % 100 == 0
    and -50 < result.distance.units - placement.distance.units <= 50
  claim result.angle.units % 500 == 0 and result.angle < 360 and any turns in 0..=1 {
    -250 < result.angle.units + turns * 36_000 - placement.angle.units <= 250
  }

  angle = nearest_five_degrees(placement.angle)
  bearing = compass_bearing(placement.reference, angle)
  Placement { ..placement, distance: nearest_whole(placement.distance), angle, bearing }
}

// A half goes up. It isn't added first, since that would overflow for the largest distances.
fn nearest_whole(distance: Distance) -> Distance {
  fraction = distance % 1
  if fraction < 0.5 { distance - fraction } else { distance - fraction + 1 }
}

// A half goes up, and 360 comes round to 0.
fn nearest_five_degrees(angle: Degrees) -> Degrees {
  past_half = angle + 2.5
  (past_half - past_half % 5) % 360
}

pub proof fn changes_nothing_unless_asked(checked: Course, date: Date) {
  require date.day_number() >= checked.header.start.day_number()
  claim placements_shown(checked, date, :surveyed) == rotation.placements_on(checked, date)
}

pub proof fn keeps_every_position(checked: Course, date: Date) {
  require date.day_number() >= checked.header.start.day_number()
  claim if placements_shown(checked, date, :surveyed) is some(plain) {
    placements_shown(checked, date, :rounded) is some(paced)
      and paced.size == plain.size
      and every at, placement in paced {
        placement.green == plain[at].green
          and placement.position == plain[at].position
          and placement.position_count == plain[at].position_count
      }
  }
}

// On any card, a row has its own green's reference, and its bearing is that plus its angle.
pub proof fn every_row_adds_up(checked: Course, date: Date, figures: Figures) {
  require date.day_number() >= checked.header.start.day_number()
  claim if placements_shown(checked, date, figures) is some(placements) {
    every at, placement in placements {
      checked.greens[at].written.reference == placement.reference
        and placement.bearing.units == (placement.reference.units + placement.angle.units) % 36_000
    }
  }
}

// A rounded card's row has round figures just when they're safe.
pub proof fn is_round_unless_that_is_unsafe(checked: Course, date: Date, at: Size) {
  require date.day_number() >= checked.header.start.day_number() and at < checked.greens.size
  claim if rotation.placements_on(checked, date) is some(plain)
      and placements_shown(checked, date, :rounded) is some(paced) {
    is_round(paced[at])
      == is_safe(rounded(plain[at]), checked.greens[at].written, date.day_number())
  }
}

// A dated line that begins after a date doesn't change that date's rounded card either.
pub proof fn a_line_changes_no_earlier_rounding(a: Course, b: Course, date: Date, at: Size) {
  require at < a.greens.size and at < b.greens.size

  spec (green_a, green_b) = (a.greens[at].written, b.greens[at].written)
  spec day = date.day_number()

  require a.header.start == b.header.start and day >= a.header.start.day_number()
  require green_a.number == green_b.number and rules.have_the_same_holes(green_a, green_b)
  require green_a.zones.size == green_b.zones.size
    and every k, steep in green_a.zones { steep.zone == green_b.zones[k].zone }
  require rules.is_kept_through(a.header, green_a, b.header, green_b, day)
  require rules.is_kept_through(b.header, green_b, a.header, green_a, day)

  claim if placements_shown(a, date, :rounded) is some(placements_a)
      and placements_shown(b, date, :rounded) is some(placements_b) {
    placements_a[at] == placements_b[at]
  }

  rotation.a_line_changes_no_earlier_card(a, b, date, at)
}
