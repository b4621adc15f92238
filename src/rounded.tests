// Worked examples of `--round`, run through the whole command.
import time
import server/scenarios { CommandResult, run_command }
import ./helpers { expect_cards, with_course }

const surveyed = """
  course Heron Point
  start 2027-04-01
  units yards

  green 1
    reference 350
    steep 12 to 16 bearing 200 to 240
    hole 6.37 angle 101.8
    hole 8.72 angle 13.4

  green 2
    reference 272.5
    hole 4.1 angle 198.25
    hole 9.9 angle 46
    hole 3 angle 300
  """

test "a rounded card has whole distances, angles in fives and a third line in its legend"
    with scenarios {
  cards = """
    Heron Point
    Hole placements for Thursday 1 April 2027

    Green  Position  Distance  Angle  Reference  Compass
        1    1 of 2      6 yd   100°       350°      90°  E
        2    1 of 3      4 yd   200°     272.5°   112.5°  SE

    Distance is from the center marker. Angle is clockwise from the
    green's reference. Compass is the bearing from the marker to the hole.
    Figures are rounded for pacing.


    """

  expect_cards(surveyed, "print course.txt 2027-04-01 --round", cards)
}

test "without --round, a card has the surveyed figures" with scenarios {
  cards = """
    Heron Point
    Hole placements for Thursday 1 April 2027

    Green  Position  Distance    Angle  Reference  Compass
        1    1 of 2   6.37 yd   101.8°       350°    91.8°  E
        2    1 of 3    4.1 yd  198.25°     272.5°  110.75°  E

    Distance is from the center marker. Angle is clockwise from the
    green's reference. Compass is the bearing from the marker to the hole.


    """

  expect_cards(surveyed, "print course.txt 2027-04-01", cards)
}

test "each of several dates is rounded" with scenarios {
  cards = """
    Heron Point
    Hole placements for Saturday 3 April 2027

    Green  Position  Distance  Angle  Reference  Compass
        1    1 of 2      6 yd   100°       350°      90°  E
        2    3 of 3      3 yd   300°     272.5°   212.5°  SW

    Distance is from the center marker. Angle is clockwise from the
    green's reference. Compass is the bearing from the marker to the hole.
    Figures are rounded for pacing.

    - - - - - - - - - - - - - - - - - - - - - - - - - - - - - - - - - - - -

    Heron Point
    Hole placements for Friday 2 April 2027

    Green  Position  Distance  Angle  Reference  Compass
        1    2 of 2      9 yd    15°       350°       5°  N
        2    2 of 3     10 yd    45°     272.5°   317.5°  NW

    Distance is from the center marker. Angle is clockwise from the
    green's reference. Compass is the bearing from the marker to the hole.
    Figures are rounded for pacing.


    """

  expect_cards(surveyed, "print course.txt 2027-04-03 2027-04-02 --round", cards)
}

test "a half goes up, and an angle of 360 is printed as 0" with scenarios {
  file = """
    start 2027-04-01
    units meters
    green 1
      reference 0
      hole 6.5 angle 102.5
    green 2
      reference 0
      hole 6.49 angle 102.49
    green 3
      reference 10
      hole 9.5 angle 357.5
    green 4
      reference 10
      hole 0.5 angle 357.49
    green 5
      reference 360
      hole 12 angle 360
    """

  cards = """
    Hole placements for Thursday 1 April 2027

    Green  Position  Distance  Angle  Reference  Compass
        1    1 of 1       7 m   105°         0°     105°  E
        2    1 of 1       6 m   100°         0°     100°  E
        3    1 of 1      10 m     0°        10°      10°  N
        4    1 of 1       1 m   355°        10°       5°  N
        5    1 of 1      12 m     0°       360°       0°  N

    Distance is from the center marker. Angle is clockwise from the
    green's reference. Compass is the bearing from the marker to the hole.
    Figures are rounded for pacing.


    """

  expect_cards(file, "print course.txt 2027-04-01 --round", cards)
}

test "the compass and its point follow the printed angle, and aren't rounded again" with scenarios {
  file = """
    start 2027-04-01
    units paces
    green 7
      reference 0
      hole 5 angle 22.5
    green 8
      reference 1.25
      hole 5 angle 21.5
    green 9
      reference 359.99
      hole 5 angle 2.49
    """

  cards = """
    Hole placements for Thursday 1 April 2027

    Green  Position  Distance  Angle  Reference  Compass
        7    1 of 1   5 paces    25°         0°      25°  NE
        8    1 of 1   5 paces    20°      1.25°   21.25°  N
        9    1 of 1   5 paces     0°    359.99°  359.99°  N

    Distance is from the center marker. Angle is clockwise from the
    green's reference. Compass is the bearing from the marker to the hole.
    Figures are rounded for pacing.


    """

  expect_cards(file, "print course.txt 2027-04-01 --round", cards)
}

test "a run of days rounds a fixed row too, and leaves a closed day alone" with scenarios {
  file = """
    course Heron Point
    start 2027-04-01
    units feet
    closed 2027-04-02

    green 4
      reference 135
      hole 15.4 angle 88.8
      hole 21.75 angle 181
      hole 30.2 angle 272.6
      avoid 18 to 26 bearing 290 to 340 on 2027-04-04 to 2027-04-10
      pin 11.55 angle 33.3 on 2027-04-03
    """

  cards = """
    Heron Point
    Hole placements for Thursday 1 April 2027

    Green  Position  Distance  Angle  Reference  Compass
        4    1 of 3     15 ft    90°       135°     225°  SW

    Distance is from the center marker. Angle is clockwise from the
    green's reference. Compass is the bearing from the marker to the hole.
    Figures are rounded for pacing.

    - - - - - - - - - - - - - - - - - - - - - - - - - - - - - - - - - - - -

    Heron Point
    Closed on Friday 2 April 2027

    - - - - - - - - - - - - - - - - - - - - - - - - - - - - - - - - - - - -

    Heron Point
    Hole placements for Saturday 3 April 2027

    Green  Position  Distance  Angle  Reference  Compass
        4     fixed     12 ft    35°       135°     170°  S

    Distance is from the center marker. Angle is clockwise from the
    green's reference. Compass is the bearing from the marker to the hole.
    Figures are rounded for pacing.

    - - - - - - - - - - - - - - - - - - - - - - - - - - - - - - - - - - - -

    Heron Point
    Hole placements for Sunday 4 April 2027

    Green  Position  Distance  Angle  Reference  Compass
        4    3 of 3     30 ft   275°       135°      50°  NE

    Distance is from the center marker. Angle is clockwise from the
    green's reference. Compass is the bearing from the marker to the hole.
    Figures are rounded for pacing.


    """

  expect_cards(file, "print course.txt 2027-04-01 --days 4 --round", cards)
}

fn expect_the_same_refusal(file: Str, command: Str, exit_code: u8, reason: Str) {
  with_course(file, () => {
    refused = run_command("{command} --round")
    expect refused.exit_code == exit_code and refused.stdout == ""
    expect refused.stderr.contains(reason) and refused == run_command(command)
  })
}

test "a steep hole is still refused, even one that would round to safe ground" with scenarios {
  file = """
    start 2027-04-01
    units yards
    green 1
      reference 350
      steep 6 to 12 bearing 340 to 20
      hole 3.2 angle 181
      hole 9.1 angle 11
    """

  command = "print course.txt 2027-04-01"
  expect_the_same_refusal(file, command, 1, "line 7: green 1")

  narrow = file.replace("steep 6 to 12", "steep 9.1 to 9.2")
  expect_the_same_refusal(narrow, command, 1, "line 7: green 1")
}

test "a date before the start is still refused" with scenarios {
  expect_the_same_refusal(surveyed, "print course.txt 2027-03-31", 2, "2027-03-31")
}

test "a row that can't be rounded safely keeps its figures, and the card says so" with scenarios {
  file = """
    start 2027-04-01
    units yards
    green 4
      reference 350
      steep 6 to 12 bearing 340 to 20
      hole 5.6 angle 10
    green 5
      reference 350
      hole 5.6 angle 10
    green 18
      reference 90
      hole 1 angle 0
      avoid 6 to 12 bearing 100 to 120 on 2027-04-01
      pin 8 angle 31 on 2027-04-01
    """

  cards = """
    Hole placements for Thursday 1 April 2027

    Green  Position  Distance  Angle  Reference  Compass
        4    1 of 1    5.6 yd    10°       350°       0°  N
        5    1 of 1      6 yd    10°       350°       0°  N
       18     fixed      8 yd    31°        90°     121°  SE

    Distance is from the center marker. Angle is clockwise from the
    green's reference. Compass is the bearing from the marker to the hole.
    Figures are rounded for pacing.
    Don't round green 4: its hole would be on steep or resting ground.
    Don't round green 18: its hole would be on steep or resting ground.


    """

  expect_cards(file, "print course.txt 2027-04-01 --round", cards)
}

test "with no date, today's card is rounded" with scenarios {
  noon = time.parse("2027-04-02T12:00:00Z") else panic("that's a time")
  days = each("", " --days 3")
  with_course(surveyed, () => {
    scenarios.move_clock(noon - Clock.now())
    dated = run_command("print course.txt 2027-04-02{days} --round")
    expect dated.stdout.contains("Figures are rounded for pacing.")
    expect run_command("TZ=UTC print --round course.txt{days}") == dated
  })
}

test "print's help describes --round, and check doesn't take it" with scenarios {
  with_course(surveyed, () => {
    expect run_command("print --help").stdout.contains("--round   round to whole distances")
    expect run_command("check course.txt --round")
      == CommandResult { exit_code: 2, stderr: "pins: unknown option --round (see --help)\n" }
  })
}

test "a hole is rounded to just outside a zone, or onto a center marker that's safe"
    with scenarios {
  file = """
    start 2027-04-01
    units yards
    green 1
      reference 0
      steep 6.01 to 12 bearing 340 to 20
      hole 5.5 angle 0
    green 2
      reference 0
      steep 0 to 3 bearing 200 to 260
      hole 0.4 angle 91
    green 3
      reference 0
      hole 0.4 angle 91
    green 4
      reference 90
      hole 1 angle 0
      avoid 6 to 12 bearing 100 to 120 on 2027-04-01
      pin 8 angle 31 on 2027-04-01
    """

  cards = """
    Hole placements for Thursday 1 April 2027

    Green  Position  Distance  Angle  Reference  Compass
        1    1 of 1      6 yd     0°         0°       0°  N
        2    1 of 1    0.4 yd    91°         0°      91°  E
        3    1 of 1      0 yd    90°         0°      90°  E
        4     fixed      8 yd    31°        90°     121°  SE

    Distance is from the center marker. Angle is clockwise from the
    green's reference. Compass is the bearing from the marker to the hole.
    Figures are rounded for pacing.
    Don't round green 2: its hole would be on steep or resting ground.
    Don't round green 4: its hole would be on steep or resting ground.


    """

  expect_cards(file, "print course.txt 2027-04-01 --round", cards)
}
