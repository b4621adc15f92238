// Worked examples of what a card says about single greens, run through the whole command.
import server/scenarios
import ./helpers { expect_cards }

test "a card says when the rotation reaches the spot of yesterday's pin" with scenarios {
  file = """
    start 2027-04-01
    units yards
    green 1
      reference 0
      hole 5 angle 10
      hole 7 angle 100
      hole 8 angle 225
      pin 7 angle 100 on 2027-04-02
    """

  cards = """
    Hole placements for Thursday 1 April 2027

    Green  Position  Distance  Angle  Reference  Compass
        1    1 of 3      5 yd    10°         0°      10°  N

    Distance is from the center marker. Angle is clockwise from the
    green's reference. Compass is the bearing from the marker to the hole.

    - - - - - - - - - - - - - - - - - - - - - - - - - - - - - - - - - - - -

    Hole placements for Friday 2 April 2027

    Green  Position  Distance  Angle  Reference  Compass
        1     fixed      7 yd   100°         0°     100°  E

    Distance is from the center marker. Angle is clockwise from the
    green's reference. Compass is the bearing from the marker to the hole.

    - - - - - - - - - - - - - - - - - - - - - - - - - - - - - - - - - - - -

    Hole placements for Saturday 3 April 2027

    Green  Position  Distance  Angle  Reference  Compass
        1    2 of 3      7 yd   100°         0°     100°  E

    Distance is from the center marker. Angle is clockwise from the
    green's reference. Compass is the bearing from the marker to the hole.
    Green 1's hole is in the same spot as on the last open day.

    - - - - - - - - - - - - - - - - - - - - - - - - - - - - - - - - - - - -

    Hole placements for Sunday 4 April 2027

    Green  Position  Distance  Angle  Reference  Compass
        1    3 of 3      8 yd   225°         0°     225°  SW

    Distance is from the center marker. Angle is clockwise from the
    green's reference. Compass is the bearing from the marker to the hole.


    """

  expect_cards(file, "print course.txt 2027-04-01 --days 4", cards)
}

test "a spot is compared with the last open day's, and the first open day has none" with scenarios {
  file = """
    start 2027-04-01
    units yards
    closed 2027-03-30 to 2027-04-01
    closed 2027-04-03 to 2027-04-04
    green 9
      reference 350
      hole 4 angle 0
      hole 4 angle 360
    green 2
      reference 0
      hole 5.6 angle 88
      hole 6.4 angle 92
    green 3
      reference 90
      hole 0 angle 10
      hole 0 angle 200
    green 4
      reference 45
      hole 6 angle 90
    """

  cards = """
    Hole placements for Monday 5 April 2027

    Green  Position  Distance  Angle  Reference  Compass
        9    2 of 2      4 yd   360°       350°     350°  N
        2    2 of 2    6.4 yd    92°         0°      92°  E
        3    2 of 2      0 yd   200°        90°     290°  W
        4    1 of 1      6 yd    90°        45°     135°  SE

    Distance is from the center marker. Angle is clockwise from the
    green's reference. Compass is the bearing from the marker to the hole.
    Green 9's hole is in the same spot as on the last open day.
    Green 3's hole is in the same spot as on the last open day.
    Green 4's hole is in the same spot as on the last open day.

    - - - - - - - - - - - - - - - - - - - - - - - - - - - - - - - - - - - -

    Hole placements for Friday 2 April 2027

    Green  Position  Distance  Angle  Reference  Compass
        9    1 of 2      4 yd     0°       350°     350°  N
        2    1 of 2    5.6 yd    88°         0°      88°  E
        3    1 of 2      0 yd    10°        90°     100°  E
        4    1 of 1      6 yd    90°        45°     135°  SE

    Distance is from the center marker. Angle is clockwise from the
    green's reference. Compass is the bearing from the marker to the hole.


    """

  expect_cards(file, "print course.txt 2027-04-05 2027-04-02", cards)
}

test "a rounded card is compared with the last open day's rounded card" with scenarios {
  file = """
    start 2027-04-01
    units yards
    green 1
      reference 0
      hole 5.6 angle 88
      hole 6.4 angle 92
    green 2
      reference 350
      steep 6 to 12 bearing 340 to 20
      hole 5.6 angle 11
    green 3
      reference 0
      hole 5.6 angle 88
      avoid 6 to 9 bearing 80 to 100 on 2027-04-01
    """

  cards = """
    Hole placements for Friday 2 April 2027

    Green  Position  Distance  Angle  Reference  Compass
        1    2 of 2      6 yd    90°         0°      90°  E
        2    1 of 1    5.6 yd    11°       350°       1°  N
        3    1 of 1      6 yd    90°         0°      90°  E

    Distance is from the center marker. Angle is clockwise from the
    green's reference. Compass is the bearing from the marker to the hole.
    Figures are rounded for pacing.
    Don't round green 2: its hole would be on steep or resting ground.
    Green 1's hole is in the same spot as on the last open day.
    Green 2's hole is in the same spot as on the last open day.


    """

  expect_cards(file, "print course.txt 2027-04-02 --round", cards)
}

test "a closed day's card names each green whose pin isn't used" with scenarios {
  file = """
    course Heron Point
    start 2027-04-01
    units yards
    closed 2027-04-02 to 2027-04-03
    green 7
      reference 135
      hole 6 angle 90
      pin 4 angle 45 on 2027-04-02
    green 2
      reference 10
      hole 6 angle 90
    green 1
      reference 0
      hole 5 angle 10
      pin 3 angle 0 on 2027-04-02
    """

  cards = """
    Heron Point
    Closed on Friday 2 April 2027
    Green 7's pin isn't used, since no holes are cut today.
    Green 1's pin isn't used, since no holes are cut today.

    - - - - - - - - - - - - - - - - - - - - - - - - - - - - - - - - - - - -

    Heron Point
    Closed on Saturday 3 April 2027


    """

  expect_cards(file, "print course.txt 2027-04-02 --days 2{each("", " --round")}", cards)
}
