import ./ground { Number, short }
import ./plan

test "a distance goes to the nearest whole number, and a half goes up" {
  distances: List<Distance> = [0, 0.49, 0.5, 6, 6.37, 6.49, 6.5, 9.99]
  expect distances.map(nearest_whole) == [0, 0, 1, 6, 6, 6, 7, 10]
}

test "the largest distances are rounded without overflowing" {
  whole = Int.max_value() - 7
  expect nearest_whole(Number.units(whole + each(-50, 0, 7))).units == whole
}

test "an angle goes to the nearest five degrees, and 360 comes round to 0" {
  angles: List<Degrees> = [0, 2.49, 2.5, 102.49, 102.5, 105, 357.49, 357.5, 360]
  expect angles.map(nearest_five_degrees) == [0, 0, 5, 100, 105, 105, 355, 0, 0]
}

// Returns the distance, angle and bearing on a rounded card, for a green that has these lines.
fn shown(lines: Str, day: Int = 1) -> Text {
  checked =
    course.check(plan.parse("start 2027-04-01\nunits yards\ngreen 1\nreference 350\n{lines}"))
  rows =
    placements_shown(checked, Date { year: 2027, month: 4, day }, :rounded) else panic("it's open")
  "{short(rows[0].distance)} {short(rows[0].angle)} {short(rows[0].bearing)}"
}

test "a hole that would be rounded onto any edge of a steep zone keeps both of its figures" {
  zone = "steep 6 to 12 bearing 340 to 20"
  expect shown("{zone}\nhole 5.5 angle 11") == "5.5 11 1"
  expect shown("{zone}\nhole 12.49 angle 11") == "12.49 11 1"
  expect shown("{zone}\nhole 8.2 angle 347.5") == "8.2 347.5 337.5"
  expect shown("{zone}\nhole 8.2 angle 32.49") == "8.2 32.49 22.49"
}

test "a hole beside a steep zone is rounded if that leaves it outside" {
  zone = "steep 6 to 12 bearing 340 to 20"
  expect shown("{zone}\nhole 5.49 angle 11") == "5 10 0"
  expect shown("{zone}\nhole 12.5 angle 11") == "13 10 0"
  expect shown("{zone}\nhole 8.2 angle 347.49") == "8 345 335"
  expect shown("{zone}\nhole 8.2 angle 32.5") == "8 35 25"
}

test "a hole isn't rounded onto a center marker that a zone reaches" {
  expect shown("steep 0 to 3 bearing 200 to 260\nhole 0.4 angle 91") == "0.4 91 81"
  expect shown("steep 0.01 to 3 bearing 200 to 260\nhole 0.4 angle 91") == "0 90 80"
}

test "a patch stops the rounding on just the days that it's resting" {
  lines = "avoid 6 to 7 bearing 0 to 360 on 2027-04-02 to 2027-04-03\nhole 5.6 angle 91"
  expect shown(lines, each(1, 4)) == "6 90 80"
  expect shown(lines, each(2, 3)) == "5.6 91 81"
}

test "a pin isn't rounded into a zone or a patch either" {
  lines = "hole 1 angle 0\npin 5.6 angle 91 on 2027-04-01"
  ground = each("steep 6 to 7 bearing 0 to 360", "avoid 6 to 7 bearing 0 to 360 on 2027-04-01")
  expect shown(lines) == "6 90 80"
  expect shown("{lines}\n{ground}") == "5.6 91 81"
}

test "another green's zone doesn't stop the rounding" {
  other = "green 2\nreference 350\nsteep 6 to 7 bearing 0 to 360\nhole 1 angle 0"
  expect shown("hole 5.6 angle 91\n{other}") == "6 90 80"
}
