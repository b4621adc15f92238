import ./dates
import ./helpers { on }
import ./plan

const two_greens = """
  start 2028-02-27
  units yards
  green 9
    reference 350
    hole 1 angle 20
    hole 2 angle 0
    hole 3 angle 0
  green 4
    reference 90
    hole 4 angle 20
    hole 5 angle 0
  """

fn placements(date: Str) -> List<Placement> {
  placements_on(course.check(plan.parse(two_greens)), on(date)) else panic("it's never closed")
}

fn positions(date: Str) -> List<Int?> { placements(date).map(placement => placement.position) }

test "the start date has each green's first hole, by that green's reference" {
  expect placements("2028-02-27") == [
    Placement {
      green: 9,
      position: 1,
      position_count: 3,
      distance: 1,
      angle: 20,
      reference: 350,
      bearing: 10,
    },
    Placement {
      green: 4,
      position: 1,
      position_count: 2,
      distance: 4,
      angle: 20,
      reference: 90,
      bearing: 110,
    },
  ]
}

test "each green goes round its own rotation, across a leap day" {
  expect positions("2028-02-28") == [2, 2]
  expect positions("2028-02-29") == [3, 1]
  expect positions("2028-03-01") == [1, 2]
  expect positions("2028-03-04") == [1, 1]
}

test "the rotation carries on into later years" {
  expect positions("2029-01-01") == [1, 2]  // This is 309 days after the start.
  expect positions("9999-12-31") == [3, 2]  // This is 2,911,655 days after it.
}

// Returns the first green's positions for `count` days from `first`, with - for a closed day and
// F for a pin.
fn run_of(text: Str, first: Str, count: dates.DayCount) -> Text {
  checked = course.check(plan.parse(text))
  dates.requested([on(first)], count, checked.header.start)
    .map(date => {
      rows = placements_on(checked, date) else return "-"
      if rows[0].position is some(position) { "{position}" } else { "F" }
    })
    .join(" ")
}

test "the rotation waits while the course is closed, however the closures overlap" {
  closures = """
    closed 2028-03-05
    closed 2028-02-29 to 2028-03-02
    closed 2028-03-01
    closed 2028-03-02 to 2028-03-03
    """
  expect run_of("{closures}\n{two_greens}", "2028-02-27", 10) == "1 2 - - - - 3 - 1 2"
}

test "closed days before the start don't count" {
  expect run_of("closed 2028-02-20 to 2028-02-27\n{two_greens}", "2028-02-27", 3) == "- 1 2"
}

test "a closure can reach the end of the calendar" {
  expect run_of("closed 2028-02-28 to 9999-12-30\n{two_greens}", "9999-12-30", 2) == "- 2"
  expect run_of("closed 9999-12-31\n{two_greens}", "9999-12-30", 2) == "2 -"
}

// Puts these lines under the first of the two greens.
fn with_lines(lines: Str) -> Text { two_greens.replace("green 4", "{lines}\ngreen 4") }

test "a pin holds its own green's rotation, and a closure outranks it" {
  text = with_lines("pin 7 angle 0 on 2028-03-01\npin 7 angle 0 on 2028-02-27")
  expect run_of(text, "2028-02-27", 6) == "F 1 2 F 3 1"
  expect run_of("closed 2028-03-01\n{text}", "2028-02-27", 6) == "F 1 2 - 3 1"
  expect placements_on(course.check(plan.parse(text)), on("2028-02-28"))
      ?.map(placement => placement.position)
    == [1, 2]
}

// The first green's holes are 1, 2 and 3 yards out, so a ring rests just the ones that it spans.
fn rest(near: Int, far: Int, days: Str) -> Text {
  "avoid {near} to {far} bearing 0 to 360 on {days}\n"
}

test "a resting position is skipped, and waits for the next round" {
  expect run_of(with_lines(rest(2, 2, "2028-02-28")), "2028-02-27", 5) == "1 3 1 2 3"
  expect run_of(with_lines(rest(1, 1, "2028-01-01 to 2028-03-01")), "2028-02-27", 6)
    == "2 3 2 3 1 2"
}

test "the only free position is used on days running, and then the green moves on from it" {
  patches = rest(1, 1, "2028-02-29 to 2028-03-01") + rest(3, 3, "2028-02-29 to 2028-03-02")
  expect run_of(with_lines(patches), "2028-02-27", 7) == "1 2 2 2 1 2 3"
}

test "a patch that comes and goes while the rotation waits changes nothing" {
  lines = rest(0, 3, "2028-02-28 to 2028-02-29") + "pin 7 angle 0 on 2028-02-29"
  expect run_of("closed 2028-02-28\n{with_lines(lines)}", "2028-02-27", 5) == "1 - F 2 3"
}

test "a patch can rest for thousands of years" {
  // The 30th is 2,911,654 days after the start, which is an even number.
  expect run_of(with_lines(rest(2, 2, "2028-02-27 to 9999-12-30")), "9999-12-29", 3) == "3 1 2"
}
