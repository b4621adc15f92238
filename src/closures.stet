// Joins the closures into runs of closed days, so that neither a schedule nor a card has to look
// through them all. All of the running code asks `run_on` whether a day is closed.
import ./dates { Days }
import ./plan { Header }
import ./rules { is_closed, is_during }

// The runs are in order, with at least one day between each and the next.
spec fn are_apart(runs: [Days]) -> Bool {
  every at, run in runs {
    run.first <= run.last and every earlier in 0..at { runs[earlier].last + 1 < run.first }
  }
}

spec fn is_in_any(day: Int, runs: [Days]) -> Bool {
  any run in runs { is_during(day, run) }
}

pub spec fn are_the_runs(runs: [Days], header: Header) -> Bool {
  are_apart(runs) and every day: Int { is_in_any(day, runs) == is_closed(header, day) }
}

pub fn runs_of(header: Header) -> List<Days> {
  claim are_the_runs(result, header)

  in_order = header.closures.map(closure => closure.days).sorted_by(days => days.first)
  var runs = List<Days>()
  for at, days in in_order {
    // The runs so far stay apart. Only the last can reach this closure, since none begins later.
    invariant are_apart(runs)
    invariant every run in runs {
      every later in in_order[at..] { run.first <= later.first }
    }

    invariant every day: Int { is_in_any(day, runs) == is_in_any(day, in_order[..at]) }

    if edit runs.last() is some(run) and days.first <= run.last + 1 {
      run.last = max(run.last, days.last)
    } else if days.first <= days.last {
      // A file can't give an empty range, but the type allows one.
      runs.push(days)
    }
  }

  runs
}

// Returns the run that has this day, or none if the day is open.
pub fn run_on(runs: [Days], day: Int) -> Days? {
  proved require are_apart(runs)
  claim (result is not none) == is_in_any(day, runs)
  claim if result is some(run) { is_during(day, run) and runs.has(run) }

  run = try runs.get(runs.partition_point(each_run => each_run.last < day))
  if run.has(day) { run } else { none }
}
