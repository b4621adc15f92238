// What must never happen to the crew, stated from the file's text with nothing in between. In each
// rule, one green's lines run from the index `green_at` up to the index `end`.
import time { Date }
import ./course { Rejected }
import ./grammar { green_on, hole_on, is_section, patch_on, reference_on, zone_on }
import ./ground { Distance, Zone, touches }
import ./pacing { Figures }
import ./plan { GreenPlan, Hole, Patch, Steep }

// No placement, rounded or not, is in or on a steep zone that's written anywhere under its green.
pub proof fn no_placement_is_on_steep_ground(
  text: Str,
  date: Date,
  figures: Figures,
  green_at: Size,
  end: Size,
  zone_at: Size,
) {
  spec lines = text.lines()
  claim if is_section(lines, green_at, end)
      and green_at < zone_at < end
      and zone_on(lines[zone_at]) is some(zone)
      and plan.parse(text) returns written
      and course.check(written) returns checked
      and date.day_number() >= checked.header.start.day_number()
      and pacing.placements_shown(checked, date, figures) returns some(placements) {
    every placement in placements {
      if green_on(lines[green_at]) == placement.green {
        not touches(zone, placement.distance, placement.bearing.units)
      }
    }
  }

  if plan.parse(text) returns written and is_section(lines, green_at, end) {
    section_is_a_green(written.greens, lines, green_at, end, 0)
    line_is_kept(lines, green_at + 1, end, zone_at)
  }
}

// No placement is in or on a patch that's written under its green, on a day when that's resting.
pub proof fn no_placement_is_in_a_resting_patch(
  text: Str,
  date: Date,
  figures: Figures,
  green_at: Size,
  end: Size,
  patch_at: Size,
) {
  spec lines = text.lines()
  claim if is_section(lines, green_at, end)
      and green_at < patch_at < end
      and patch_on(lines[patch_at]) is some((zone, days))
      and days.first <= date.day_number() <= days.last
      and plan.parse(text) returns written
      and course.check(written) returns checked
      and date.day_number() >= checked.header.start.day_number()
      and pacing.placements_shown(checked, date, figures) returns some(placements) {
    every placement in placements {
      if green_on(lines[green_at]) == placement.green {
        not touches(zone, placement.distance, placement.bearing.units)
      }
    }
  }

  if plan.parse(text) returns written and is_section(lines, green_at, end) {
    section_is_a_green(written.greens, lines, green_at, end, 0)
    line_is_kept(lines, green_at + 1, end, patch_at)
  }
}

// A steep hole stops the cards, and the error names its green and its line.
pub proof fn a_steep_hole_is_named(
  text: Str,
  green_at: Size,
  end: Size,
  reference_at: Size,
  zone_at: Size,
  hole_at: Size,
) {
  spec lines = text.lines()
  claim if is_section(lines, green_at, end)
      and green_at < reference_at < end
      and green_at < zone_at < end
      and green_at < hole_at < end
      and reference_on(lines[reference_at]) is some(reference)
      and zone_on(lines[zone_at]) is some(zone)
      and hole_on(lines[hole_at]) is some((distance, angle))
      and touches(zone, distance, reference.units + angle.units)
      and plan.parse(text) returns written {
    course.check(written) fails Rejected { faults } and any fault in faults {
      green_on(lines[green_at]) == fault.green
        and fault.line == hole_at + 1
        and fault.problem is :too_steep(_, _, _)
    }
  }

  if plan.parse(text) returns written and is_section(lines, green_at, end) {
    section_is_a_green(written.greens, lines, green_at, end, 0)
    line_is_kept(lines, green_at + 1, end, reference_at)
    line_is_kept(lines, green_at + 1, end, zone_at)
    line_is_kept(lines, green_at + 1, end, hole_at)
  }
}

// A green without a reference line stops the cards, whatever the other greens have.
pub proof fn a_reference_is_never_guessed(text: Str, green_at: Size, end: Size) {
  spec lines = text.lines()
  claim if is_section(lines, green_at, end)
      and (every at in green_at..end { reference_on(lines[at]) is none })
      and plan.parse(text) returns written {
    course.check(written) fails Rejected { faults } and any fault in faults {
      green_on(lines[green_at]) == fault.green
        and fault.line == green_at + 1
        and fault.problem is :no_reference
    }
  }

  if plan.parse(text) returns written and is_section(lines, green_at, end) {
    section_is_a_green(written.greens, lines, green_at, end, 0)
    no_reference_is_invented(lines, green_at + 1, end)
  }
}

// Away from the center marker, only the zone's two edges can be in opposite directions, unless it's
// a whole ring.
spec fn keeps_to_one_side(zone: Zone) -> Bool {
  (zone.first == 0 and zone.last == 360) or every distance: Distance {
    every way in 0..36_000 {
      if distance > 0 and touches(zone, distance, way) and touches(zone, distance, way + 18_000) {
        way == zone.first.units % 36_000 or way == zone.last.units % 36_000
      }
    }
  }
}

// No file is read with a zone or a patch that's more than half a ring, but not a whole one.
pub proof fn no_zone_is_inside_out(text: Str) {
  claim if plan.parse(text) returns written {
    every green in written.greens {
      (every steep in green.zones { keeps_to_one_side(steep.zone) })
        and every patch in green.patches { keeps_to_one_side(patch.zone) }
    }
  }

  spec lines = text.lines()
  if plan.parse(text) returns written {
    prove every at, green in written.greens {
      (every steep in green.zones { keeps_to_one_side(steep.zone) })
        and every patch in green.patches { keeps_to_one_side(patch.zone) }
    } by {
      lines_keep_to_one_side(
        lines,
        green.line,
        grammar.line_before(written.greens, at + 1, lines.size),
      )
    }
  }
}

proof fn lines_keep_to_one_side(lines: [Str], after: Int, end: Int) {
  decreases end
  claim every steep in grammar.zones_between(lines, after, end) { keeps_to_one_side(steep.zone) }
  claim every patch in grammar.patches_between(lines, after, end) { keeps_to_one_side(patch.zone) }

  if end > 0 { lines_keep_to_one_side(lines, after, end - 1) }
}

// Looks for the section's green among those from the index `from` on.
proof fn section_is_a_green(greens: [GreenPlan], lines: [Str], green_at: Int, end: Int, from: Int) {
  require grammar.are_greens_through(greens, lines, lines.size)
  require is_section(lines, green_at, end)
  require 0 <= from <= greens.size and grammar.line_before(greens, from, lines.size) <= green_at
  decreases greens.size - from
  claim any green in greens {
    green.line == green_at + 1 and grammar.is_green_through(green, lines, end)
  }

  if grammar.line_before(greens, from + 1, lines.size) <= green_at {
    section_is_a_green(greens, lines, green_at, end, from + 1)
  }
}

proof fn line_is_kept(lines: [Str], after: Int, end: Int, at: Size) {
  require 0 <= after and end <= lines.size <= Int.max_value()
  claim if after <= at < end and zone_on(lines[at]) is some(zone) {
    grammar.zones_between(lines, after, end).has(Steep { line: at + 1, zone })
  }

  claim if after <= at < end and patch_on(lines[at]) is some((zone, days)) {
    grammar.patches_between(lines, after, end).has(Patch { line: at + 1, zone, days })
  }

  claim if after <= at < end and hole_on(lines[at]) is some((distance, angle)) {
    grammar.holes_between(lines, after, end).has(Hole { line: at + 1, distance, angle })
  }

  claim if after <= at < end and reference_on(lines[at]) is some(reference) {
    grammar.references_between(lines, after, end).has(reference)
  }
}

proof fn no_reference_is_invented(lines: [Str], after: Int, end: Int) {
  require 0 <= after and end <= lines.size
  claim if every at in after..end { reference_on(lines[at]) is none } {
    grammar.references_between(lines, after, end).is_empty()
  }
}
