// Worked examples of closed days, resting patches and pins, run through the whole command.
import server/scenarios { CommandResult }
import ./helpers { expect_result, refused }

const column_names = "Green  Position  Distance  Angle  Reference  Compass"

const legend = """
  Distance is from the center marker. Angle is clockwise from the
  green's reference. Compass is the bearing from the marker to the hole.
  """

fn open_card(day: Str, rows: [Text], notes: Str = "") -> Text {
  "Hole placements for {day}\n\n{column_names}\n{rows.join("\n")}\n\n{legend}\n{notes}\n"
}

fn printed(title: Str, cards: [Text]) -> CommandResult {
  CommandResult { stdout: cards.map(card => "{title}{card}").join("- ".repeat(35) + "-\n\n") }
}

test "closed days get a card, even with a pin, and the rotation waits" with scenarios {
  file = """
    course Heron Point
    start 2027-04-01
    units yards
    closed 2027-04-02 to 2027-04-03
    closed 2027-04-03
    green 1
      reference 350
      steep 9 to 12 bearing 340 to 20
      hole 5 angle 10
      hole 7 angle 100
      hole 8 angle 225
      hole 6 angle 30
      pin 3 angle 0 on 2027-04-03
    green 2
      reference 135
      hole 6 angle 90
      hole 2.5 angle 270
      hole 4 angle 0
    """
  cards: List<Text> = [
    open_card("Thursday 1 April 2027", [
      "    1    1 of 4      5 yd    10°       350°       0°  N",
      "    2    1 of 3      6 yd    90°       135°     225°  SW",
    ]),
    "Closed on Friday 2 April 2027\n\n",
    "Closed on Saturday 3 April 2027\nGreen 1's pin isn't used, since no holes are cut today.\n\n",
    open_card("Sunday 4 April 2027", [
      "    1    2 of 4      7 yd   100°       350°      90°  E",
      "    2    2 of 3    2.5 yd   270°       135°      45°  NE",
    ]),
  ]
  expect_result(file, "print course.txt 2027-04-01 --days 4", printed("Heron Point\n", cards))
}

test "a patch that wraps past north rests the holes on its edge too" with scenarios {
  file = """
    course Heron Point
    start 2027-04-01
    units yards
    green 1
      reference 350
      steep 9 to 12 bearing 340 to 20
      hole 5 angle 10
      hole 7 angle 100
      hole 8 angle 225
      hole 6 angle 30
      avoid 0 to 6 bearing 330 to 20 on 2027-04-01 to 2027-04-04
    green 2
      reference 135
      hole 6 angle 90
      hole 2.5 angle 270
      hole 4 angle 0
    """
  cards: List<Text> = [
    open_card("Thursday 1 April 2027", [
      "    1    2 of 4      7 yd   100°       350°      90°  E",
      "    2    1 of 3      6 yd    90°       135°     225°  SW",
    ]),
    open_card("Friday 2 April 2027", [
      "    1    3 of 4      8 yd   225°       350°     215°  SW",
      "    2    2 of 3    2.5 yd   270°       135°      45°  NE",
    ]),
    open_card("Saturday 3 April 2027", [
      "    1    2 of 4      7 yd   100°       350°      90°  E",
      "    2    3 of 3      4 yd     0°       135°     135°  SE",
    ]),
    open_card("Sunday 4 April 2027", [
      "    1    3 of 4      8 yd   225°       350°     215°  SW",
      "    2    1 of 3      6 yd    90°       135°     225°  SW",
    ]),
    open_card("Monday 5 April 2027", [
      "    1    4 of 4      6 yd    30°       350°      20°  N",
      "    2    2 of 3    2.5 yd   270°       135°      45°  NE",
    ]),
    open_card("Tuesday 6 April 2027", [
      "    1    1 of 4      5 yd    10°       350°       0°  N",
      "    2    3 of 3      4 yd     0°       135°     135°  SE",
    ]),
  ]
  expect_result(file, "print course.txt 2027-04-01 --days 6", printed("Heron Point\n", cards))
}

test "a pin takes its day, whichever dates are asked for" with scenarios {
  file = """
    course Heron Point
    start 2027-04-01
    units yards
    green 1
      reference 350
      steep 9 to 12 bearing 340 to 20
      hole 5 angle 10
      hole 7 angle 100
      hole 8 angle 225
      hole 6 angle 30
      pin 8.99 angle 15 on 2027-04-02
    green 2
      reference 135
      hole 6 angle 90
      hole 2.5 angle 270
      hole 4 angle 0
    """
  cards: List<Text> = [
    open_card("Saturday 3 April 2027", [
      "    1    2 of 4      7 yd   100°       350°      90°  E",
      "    2    3 of 3      4 yd     0°       135°     135°  SE",
    ]),
    open_card("Friday 2 April 2027", [
      "    1     fixed   8.99 yd    15°       350°       5°  N",
      "    2    2 of 3    2.5 yd   270°       135°      45°  NE",
    ]),
  ]
  expect_result(file, "print course.txt 2027-04-03 2027-04-02", printed("Heron Point\n", cards))
}

test "closures, pins and patches together still give a card in the year 9999" with scenarios {
  file = """
    start 2027-04-01
    units feet
    closed 2027-04-02
    green 2
      reference 135
      hole 6 angle 90
      hole 2.5 angle 270
      hole 4 angle 0
      avoid 0 to 20 bearing 0 to 360 on 2027-04-02 to 2027-04-03
      pin 21 angle 45 on 2027-04-03
      avoid 4 to 6 bearing 135 to 225 on 2027-04-04 to 2027-04-05
    """
  cards: List<Text> = [
    "Closed on Friday 2 April 2027\n\n",
    open_card(
      "Monday 5 April 2027",
      ["    2    2 of 3    2.5 ft   270°       135°      45°  NE"],
      notes: "Green 2's hole is in the same spot as on the last open day.\n",
    ),
    open_card("Tuesday 6 April 2027", ["    2    3 of 3      4 ft     0°       135°     135°  SE"]),
    open_card("Friday 31 December 9999", [
      "    2    2 of 3    2.5 ft   270°       135°      45°  NE",
    ]),
  ]
  expect_result(
    file,
    "print course.txt 2027-04-02 2027-04-05 2027-04-06 9999-12-31",
    printed("", cards),
  )
}

test "a pin on the edge of a steep zone is refused" with scenarios {
  file = """
    course Heron Point
    start 2027-04-01
    units yards
    green 1
      reference 350
      steep 9 to 12 bearing 340 to 20
      hole 5 angle 10
      hole 7 angle 100
      hole 8 angle 225
      hole 6 angle 30
      pin 9 angle 30 on 2027-06-12
    """
  error = "line 11: green 1: the pin at distance 9, compass bearing 20, is in or on the edge of the steep zone on line 6"
  expect_result(file, "check course.txt", refused(error))
}

test "a pin in a resting patch stops every card" with scenarios {
  file = """
    course Heron Point
    start 2027-04-01
    units yards
    green 2
      reference 135
      hole 6 angle 90
      hole 2.5 angle 270
      hole 4 angle 0
      pin 5 angle 240 on 2027-05-10
      avoid 3 to 5 bearing 350 to 15 on 2027-05-01 to 2027-05-10
    """
  error = "line 9: green 2: the pin at distance 5, compass bearing 15, is in or on the edge of the resting patch on line 10"
  expect_result(file, "print course.txt 2027-04-01", refused(error))
}

test "a green with no free position stops every card" with scenarios {
  file = """
    course Heron Point
    start 2027-04-01
    units yards
    closed 2027-05-08
    green 2
      reference 135
      hole 6 angle 90
      hole 2.5 angle 270
      hole 4 angle 0
      avoid 0 to 9 bearing 0 to 180 on 2027-05-01 to 2027-05-20
      avoid 0 to 9 bearing 200 to 250 on 2027-05-08 to 2027-05-31
    """
  error =
    "line 5: green 2: no position is free on 2027-05-09, since every hole is in a resting patch"
  expect_result(file, "print course.txt 2027-04-01", refused(error))
}

test "a pin before the start is refused" with scenarios {
  file = """
    course Heron Point
    start 2027-04-01
    units yards
    green 2
      reference 135
      hole 6 angle 90
      hole 2.5 angle 270
      hole 4 angle 0
      pin 5 angle 20 on 2026-06-12
    """
  error = "line 9: green 2: this ends on 2026-06-12, before the rotation starts on 2027-04-01; is the year right?"
  expect_result(file, "check course.txt", refused(error))
}

test "a second pin for a date is refused, even at the same place" with scenarios {
  file = """
    start 2027-04-01
    units yards
    green 1
      reference 0
      hole 5 angle 10
      pin 3 angle 0 on 2027-06-12
      pin 3 angle 0 on 2027-06-12
    """

  error = "line 7: green 1: 2027-06-12 already has a pin, on line 6"
  expect_result(file, "check course.txt", refused(error))
}
