// Worked examples of slips that would change what a file means, run through the whole command.
import server/scenarios { CommandResult }
import ./helpers { expect_result, refused }

test "a slope across north with its bearings swapped is refused" with scenarios {
  file = """
    start 2027-04-01
    units yards
    green 1
      reference 0
      steep 6 to 12 bearing 20 to 340
      hole 8 angle 0
    """
  error = "line 5: green 1: bearings 20 to 340 run more than 180 degrees clockwise; did you mean 340 to 20? Ground that's really so wide takes two lines"
  expect_result(file, "check course.txt", refused(error))
}

test "a patch that's a hundredth over half a ring stops every card" with scenarios {
  file = """
    start 2027-04-01
    units yards
    green 1
      reference 0
      hole 8 angle 0
      avoid 0 to 6 bearing 270 to 90.01 on 2027-05-01 to 2027-05-20
    """
  error = "line 6: green 1: bearings 270 to 90.01 run more than 180 degrees clockwise; did you mean 90.01 to 270? Ground that's really so wide takes two lines"
  expect_result(file, "print course.txt 2027-04-01", refused(error))
}

test "half rings, a whole ring and a name like Closed Loop are accepted" with scenarios {
  file = """
    course Closed Loop
    start 2027-04-01
    units yards
    green 1
      reference 0
      steep 6 to 12 bearing 20 to 200
      steep 6 to 12 bearing 200 to 340
      steep 14 to 20 bearing 0 to 360
      avoid 0 to 6 bearing 270 to 90 on 2027-04-01
      hole 8 angle 0
    """
  card = """
    Closed Loop
    Hole placements for Thursday 1 April 2027

    Green  Position  Distance  Angle  Reference  Compass
        1    1 of 1      8 yd     0°         0°       0°  N

    Distance is from the center marker. Angle is clockwise from the
    green's reference. Compass is the bearing from the marker to the hole.


    """
  expect_result(file, "print course.txt 2027-04-01", CommandResult { stdout: card })
}

test "a closure that's written after `course` isn't taken for the name" with scenarios {
  file = """
    course closed 2027-04-02
    start 2027-04-01
    units yards
    green 1
      reference 0
      hole 5 angle 10
    """
  error = `line 1: a name can't begin with "closed"; a closure is a line like "closed 2027-04-02 to 2027-04-03"`
  expect_result(file, "print course.txt 2027-04-02", refused(error))
}
