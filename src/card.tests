import ./plan

const greens = """
  start 2027-04-01
  units meters
  green 10
    reference 350
    hole 5.5 angle 10
  green 2
    reference 12.25
    hole 12 angle 200
    hole 1 angle 1
  """

fn first_card(text: Str) -> Text {
  render(course.check(plan.parse(text)), Date { year: 2027, month: 4, day: 1 }, :surveyed)
}

test "a card shows the date and where each hole goes" {
  expect first_card(greens) == """
    Hole placements for Thursday 1 April 2027

    Green  Position  Distance  Angle  Reference  Compass
       10    1 of 1     5.5 m    10°       350°       0°  N
        2    1 of 2      12 m   200°     12.25°  212.25°  SW

    Distance is from the center marker. Angle is clockwise from the
    green's reference. Compass is the bearing from the marker to the hole.

    """
}

test "the course's name heads the card, if it has one" {
  expect first_card("course Château #2\n{greens}") == "Château #2\n{first_card(greens)}"
}

test "the compass point is the nearest one" {
  bearings: List<Bearing> = [0, 22.49, 22.5, 90, 135, 180, 225, 270, 337.49, 337.5, 359.99]
  expect bearings.map(compass_point).join(" ") == "N N NE E SE S SW W NW N N"
}

test "each unit has its own symbol" {
  (unit, symbol) = each(("yards", "yd"), ("feet", "ft"), ("meters", "m"), ("paces", "paces"))
  expect first_card(greens.replace("meters", unit)).contains(" 5.5 {symbol} ")
}

test "with no pins, a closed day's card has only the name and the date" {
  closed = "closed 2027-04-01\n{greens}"
  expect first_card(closed) == "Closed on Thursday 1 April 2027\n"
  expect first_card("course Heron Point\n{closed}")
    == "Heron Point\nClosed on Thursday 1 April 2027\n"
}

test "a pin's row says that it's fixed, and is measured from its green's reference" {
  expect first_card("{greens}\npin 8.99 angle 350 on 2027-04-01").lines()[3..5] == [
    "   10    1 of 1     5.5 m    10°       350°       0°  N",
    "    2     fixed    8.99 m   350°     12.25°    2.25°  N",
  ]
}
