import time { Date }
import ./plan { Closure }

test "closures that overlap, nest or touch are joined, in whatever order they're written" {
  written = [(12, 12), (3, 4), (1, 8), (9, 10), (7, 7)].map(((first, last)) => Closure {
    line: 1,
    days: Days { first, last },
  })

  start = Date.from_day_number(0)
  runs = runs_of(Header { name: none, start, unit: :feet, closures: written })
  expect runs == [Days { first: 1, last: 10 }, Days { first: 12, last: 12 }]
  expect run_on(runs, each(1, 5, 10)) == runs[0]
  expect run_on(runs, each(0, 11, 13)) is none
}
