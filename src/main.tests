// These tests run the real main on a simulated machine.
import server/scenarios { CommandResult, run_command, start_command, write_file }
import ./helpers { expect_cards, expect_result, refused }

const example: [u8] = embed "../examples/heron-point.txt"

const faulty = """
  start 2027-04-01
  units yards
  green 1
    reference 350
    steep 4 to 9 bearing 340 to 20
    hole 5 angle 180
    hole 5 angle 10
  green 2
    hole 5 angle 180
  """

const faulty_errors = """
  pins: faulty.txt: line 7: green 1: the hole at distance 5, compass bearing 0, is in or on the edge of the steep zone on line 5
  pins: faulty.txt: line 8: green 2: no reference; add its compass bearing on a line like "reference 350"

  """

fn with_tool(scene: fn()) {
  files = [("heron.txt", example), ("faulty.txt", faulty.bytes)]
  scenarios.run(main, autostart: false, files: files, scene)
}

test "check says what it found in a good file" with scenarios {
  with_tool(() => {
    expect run_command("check heron.txt") == CommandResult {
      stdout: "3 greens, 9 positions and 3 steep zones. No hole is on steep ground.\n",
    }
  })
}

test "mistakes in the file are listed, with exit code 1" with scenarios {
  with_tool(() => {
    expect run_command("check faulty.txt") == CommandResult { exit_code: 1, stderr: faulty_errors }

    write_file("typo.txt", "green 3\nhole 5 at 90\n")
    expect run_command("check typo.txt") == CommandResult {
      exit_code: 1,
      stderr: "pins: typo.txt: line 2: green 3: expected a line like \"hole 5.5 angle 90\"\n",
    }
  })
}

test "every green of a large club gets its own error" with scenarios {
  var text = "start 2027-04-01\nunits yards\n", errors = ""
  for green in 1..=36 {
    text.add("green {green}\nhole 5 angle 90\n")
    errors.add(
      "pins: club.txt: line {2 * green + 1}: green {green}: no reference; add its compass bearing on a line like \"reference 350\"\n"
    )
  }

  command = each("check club.txt", "print club.txt 2027-04-01")
  with_tool(() => {
    write_file("club.txt", text)
    expect run_command(command) == CommandResult { exit_code: 1, stderr: errors }
  })
}

test "a file that can't be read gives exit code 2" with scenarios {
  with_tool(() => {
    expect run_command("check none.txt")
      == CommandResult { exit_code: 2, stderr: "pins: none.txt: no such file or folder\n" }

    write_file("latin1.txt", [0xb0])
    expect run_command("check latin1.txt")
      == CommandResult { exit_code: 2, stderr: "pins: latin1.txt: it isn't UTF-8 text\n" }
  })
}

const two_cards = """
  Heron Point
  Hole placements for Saturday 3 April 2027

  Green  Position  Distance  Angle  Reference  Compass
      1    3 of 3      8 yd   225°       350°     215°  SW
      2    1 of 2      6 yd    90°       135°     225°  SW
      3    3 of 4    6.5 yd   200°     272.5°   112.5°  SE

  Distance is from the center marker. Angle is clockwise from the
  green's reference. Compass is the bearing from the marker to the hole.

  - - - - - - - - - - - - - - - - - - - - - - - - - - - - - - - - - - - -

  Heron Point
  Hole placements for Sunday 4 April 2027

  Green  Position  Distance  Angle  Reference  Compass
      1    1 of 3    5.5 yd    10°       350°       0°  N
      2    2 of 2    2.5 yd   270°       135°      45°  NE
      3    4 of 4     10 yd   315°     272.5°   227.5°  SW

  Distance is from the center marker. Angle is clockwise from the
  green's reference. Compass is the bearing from the marker to the hole.


  """

test "print gives a card for each day" with scenarios {
  request = each("2027-04-03 2027-04-04", "2027-04-03 --days 2")
  with_tool(() => {
    expect run_command("print heron.txt {request}") == CommandResult { stdout: two_cards }
  })
}

fn dates_in(text: Str) -> Text {
  text.lines().filter_map(line => line.strip_prefix("Hole placements for ")).join(", ")
}

test "a week over New Year has seven cards, each with its own date" with scenarios {
  with_tool(() => {
    cards =
      run_command("print heron.txt 2026-12-29 --days 7").stdout.split_text("{card.cut_line}\n")
    expect cards.map(dates_in) == [
      "Tuesday 29 December 2026",
      "Wednesday 30 December 2026",
      "Thursday 31 December 2026",
      "Friday 1 January 2027",
      "Saturday 2 January 2027",
      "Sunday 3 January 2027",
      "Monday 4 January 2027",
    ]
  })
}

test "a steep hole stops every card, even for a day that doesn't use it" with scenarios {
  with_tool(() => {
    write_file("faulty.txt", "{faulty}\nreference 0\n")
    expect run_command("print faulty.txt 2027-04-01")
      == CommandResult { exit_code: 1, stderr: "{faulty_errors.lines()[0]}\n" }
  })
}

test "one bad date stops every card" with scenarios {
  with_tool(() => {
    expect run_command("print heron.txt 2027-04-01 2026-04-05") == CommandResult {
      exit_code: 2,
      stderr: "pins: 2026-04-05 is before the rotation starts, on 2026-04-06\n",
    }

    expect run_command("print heron.txt 9999-12-31 --days 2")
      == CommandResult { exit_code: 2, stderr: "pins: --days goes past the year 9999\n" }

    ran = run_command("print heron.txt 2027-04-01 {each("2027-04-31", "--days 0")}")
    expect ran.exit_code == 2 and ran.stdout == ""
  })
}

test "with no date, the card is for today in the local time zone" with scenarios {
  // It's noon in UTC, so it's already tomorrow in the far east.
  (time_zone, date) = each(("UTC", "2027-04-02"), ("AAA-13", "2027-04-03"))
  noon = time.parse("2027-04-02T12:00:00Z") else panic("that's a time")
  days = each("", " --days 3")
  with_tool(() => {
    scenarios.move_clock(noon - Clock.now())
    dated = run_command("print heron.txt {date}{days}")
    expect run_command("TZ={time_zone} print heron.txt{days}")
      == CommandResult { stdout: dated.stdout }
  })
}

test "an unknown time zone isn't taken for UTC" with scenarios {
  with_tool(() => {
    ran = run_command("TZ=Nowhere/Land print heron.txt")
    expect ran.exit_code == 2 and ran.stdout == ""
    expect ran.stderr.starts_with("pins: can't tell today's date: ")
  })
}

test "a reader that goes away ends the tool with 141" with scenarios {
  with_tool(() => {
    process = start_command("print heron.txt 2027-04-01")
    process.close_output()
    expect process.wait_for_exit(1m) == 141
  })
}

test "check's summary counts neither pins nor patches" with scenarios {
  file = """
    start 2027-04-01
    units yards
    closed 2027-04-05
    green 1
      reference 350
      steep 6 to 12 bearing 340 to 20
      hole 5.99 angle 10
      hole 8 angle 30.01
      avoid 0 to 6 bearing 330 to 20 on 2027-05-01
      pin 3 angle 0 on 2027-06-12
    """

  summary = "1 green, 2 positions and 1 steep zone. No hole is on steep ground.\n"
  expect_result(file, "check course.txt", CommandResult { stdout: summary })
}

test "a green doesn't borrow the reference of the one before" with scenarios {
  file = """
    start 2027-04-01
    units yards
    green 1
      reference 350
      hole 5 angle 10
    green 2
      hole 5 angle 10
    """

  error = `line 6: green 2: no reference; add its compass bearing on a line like "reference 350"`
  expect_result(file, "print course.txt 2027-04-01", refused(error))
}

test "a hole on the center marker is in a zone that reaches it, at any angle" with scenarios {
  file = """
    start 2027-04-01
    units yards
    green 3
      reference 90
      steep 0 to 3 bearing 200 to 260
      hole 5 angle 10
      hole 0 angle 0
    """

  error = "line 7: green 3: the hole at distance 0, compass bearing 90, is in or on the edge of the steep zone on line 5"
  expect_result(file, "print course.txt 2027-04-01", refused(error))
}

test "a run of days can't go past the year 9999" with scenarios {
  file = """
    start 2027-04-01
    units yards
    green 1
      reference 0
      hole 5 angle 10
    """

  refusal = CommandResult { exit_code: 2, stderr: "pins: --days goes past the year 9999\n" }
  expect_result(file, "print course.txt 9999-12-31 --days 2", refusal)
}

test "a card doesn't keep the file's spacing, or how its numbers are spelled" with scenarios {
  lines = """
    course Heron   Point #2
    start 2027-04-01
    units yards
    green 01
      hole .5 angle 5.  # by the marker
      reference 045
    green 2
    \treference 350.50
    \thole 4.500 angle 020

    """

  cards = """
    Heron Point #2
    Hole placements for Thursday 1 April 2027

    Green  Position  Distance  Angle  Reference  Compass
        1    1 of 1    0.5 yd     5°        45°      50°  NE
        2    1 of 1    4.5 yd    20°     350.5°    10.5°  N

    Distance is from the center marker. Angle is clockwise from the
    green's reference. Compass is the bearing from the marker to the hole.


    """

  expect_cards(lines.replace("\n", "\r\n"), "print course.txt 2027-04-01", cards)
}

test "--days counts from each date, in the order that they're given" with scenarios {
  file = """
    start 2028-02-27
    units meters
    green 5
      reference 180
      hole 4 angle 0
      hole 5 angle 90
      hole 6 angle 180
    """

  cards = """
    Hole placements for Tuesday 29 February 2028

    Green  Position  Distance  Angle  Reference  Compass
        5    3 of 3       6 m   180°       180°       0°  N

    Distance is from the center marker. Angle is clockwise from the
    green's reference. Compass is the bearing from the marker to the hole.

    - - - - - - - - - - - - - - - - - - - - - - - - - - - - - - - - - - - -

    Hole placements for Wednesday 1 March 2028

    Green  Position  Distance  Angle  Reference  Compass
        5    1 of 3       4 m     0°       180°     180°  S

    Distance is from the center marker. Angle is clockwise from the
    green's reference. Compass is the bearing from the marker to the hole.

    - - - - - - - - - - - - - - - - - - - - - - - - - - - - - - - - - - - -

    Hole placements for Monday 28 February 2028

    Green  Position  Distance  Angle  Reference  Compass
        5    2 of 3       5 m    90°       180°     270°  W

    Distance is from the center marker. Angle is clockwise from the
    green's reference. Compass is the bearing from the marker to the hole.

    - - - - - - - - - - - - - - - - - - - - - - - - - - - - - - - - - - - -

    Hole placements for Tuesday 29 February 2028

    Green  Position  Distance  Angle  Reference  Compass
        5    3 of 3       6 m   180°       180°       0°  N

    Distance is from the center marker. Angle is clockwise from the
    green's reference. Compass is the bearing from the marker to the hole.


    """

  expect_cards(file, "print course.txt 2028-02-29 2028-02-28 --days 2", cards)
}
