// Checks a plan. Cards are made only from a Course, and only this module can make one.
import ./closures
import ./dates { Days }
import ./faults { Fault }
import ./ground { Degrees }
import ./pin_index { PinByDay }
import ./plan { GreenPlan, Header, Plan }
import ./reporting { about_steep_holes }
import ./schedule { Stretch }
import ./search
import ./soundness { is_misplaced, is_never_blocked, is_repeat }

pub type Green {
  pub readonly written: GreenPlan,
  pub readonly reference: Degrees,
  pub readonly stretches: List<Stretch>,
  pub readonly pin_by_day: PinByDay,
}
  claim pin_index.is_index_of(@pin_by_day, @written.pins)
  claim @written.reference == @reference and soundness.has_safe_holes(@written)
  claim every at, pin in @written.pins {
    not is_misplaced(@written, pin) and not is_repeat(@written, at)
  }

pub type Course {
  pub readonly header: Header,
  pub readonly greens: List<Green>,
  pub readonly closed: List<Days>,
}
  claim closures.are_the_runs(@closed, @header)
  claim every green in @greens { schedule.are_right(green.stretches, @header, green.written) }
  claim every green in @greens { is_never_blocked(@header, green.written) }

pub data Rejected { faults: List<Fault> }

// Fails with every fault, in the order of their lines, so that they can all be mended at once.
pub fn check(plan: Plan) -> Course fails Rejected {
  claim succeeds == soundness.is_acceptable(plan)
  claim if succeeds {
    result.header == plan.header
      and result.greens.size == plan.greens.size
      and every at, green in result.greens { green.written == plan.greens[at] }
  }

  claim if fails Rejected { faults: reported } {
    reporting.are_all_reported(plan, reported)
      and reporting.are_all_true(plan, reported)
      and reported.map(fault => fault.line).is_sorted()
  }

  // No steep hole is reported twice.
  claim if fails Rejected { faults: reported } {
    is_permutation(about_steep_holes(reported), plan.greens.flat_map(search.steep_holes))
  }

  header = plan.header
  closed = closures.runs_of(header)
  var faults = search.early_closures(header), greens = List<Green>()
  for at, written in plan.greens {
    invariant every done in plan.greens[..at] { reporting.is_reported(header, done, faults) }
    invariant about_steep_holes(faults) == plan.greens[..at].flat_map(search.steep_holes)

    green = check_green(header, closed, written) catch rejected {
      faults.append(rejected.faults)
      continue
    }

    greens.push(green)
  }

  if not faults.is_empty() {
    fail Rejected { faults: faults.sorted_by(fault => fault.line) }
  }

  Course { header, greens, closed }
}

// Returns the green with its schedule, or fails with all of its faults, of every kind.
fn check_green(header: Header, closed: [Days], written: GreenPlan) -> Green fails Rejected {
  proved require closures.are_the_runs(closed, header)
  claim succeeds == soundness.is_sound(header, written)
  claim if succeeds {
    result.written == written and schedule.are_right(result.stretches, header, written)
  }

  claim if fails Rejected { faults: reported } {
    not reported.is_empty()
      and reporting.is_reported(header, written, reported)
      and (every fault in reported { reporting.is_true_of(fault, header, written) })
      and about_steep_holes(reported) == search.steep_holes(written)
  }

  var faults = search.missing_lines(written)
    + search.steep_holes(written)
    + search.bad_patches_and_pins(header, written)

  prove about_steep_holes(search.missing_lines(written)).is_empty()
  prove about_steep_holes(search.bad_patches_and_pins(header, written)).is_empty()
  prove about_steep_holes(search.steep_holes(written)) == search.steep_holes(written)
  prove about_steep_holes(faults) == search.steep_holes(written)

  // Without a reference and a hole there's no schedule to work out, and a fault already says so.
  reference = written.reference else fail Rejected { faults }
  if written.holes.is_empty() { fail Rejected { faults } }

  pin_by_day = pin_index.index_of(written.pins)
  stretches = schedule.stretches_of(header, closed, written, reference, pin_by_day) catch blocked {
    faults.push(Fault {
      green: written.number,
      line: written.line,
      problem: :no_free_position(blocked.day),
    })

    fail Rejected { faults }
  }

  if not faults.is_empty() { fail Rejected { faults } }
  Green { written, reference, stretches, pin_by_day }
}
