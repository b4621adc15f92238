// Returns the errors for these greens, whose first line is line 3 of the file.
fn errors(greens: Str) -> List<Text> {
  written = plan.parse("start 2027-04-01\nunits yards\n{greens}")
  _ = check(written) catch e { return e.faults.map(fault => fault.mistake().text()) }
  []
}

test "the same position is safe on one green and steep on another, by their references" {
  greens = """
    green 1
      reference 90
      steep 4 to 9 bearing 340 to 20
      hole 5 angle 30
    green 2
      reference 350
      steep 4 to 9 bearing 340 to 20
      hole 5 angle 30
    """
  expect errors(greens) == [
    "line 10: green 2: the hole at distance 5, compass bearing 20, is in or on the edge of the steep zone on line 9",
  ]
}

test "a zone is by the compass, and applies only to its own green" {
  greens = """
    green 1
      reference 180
      steep 4 to 9 bearing 80 to 100
      hole 5 angle 90
    green 2
      reference 0
      hole 5 angle 90
    """
  expect errors(greens).is_empty()
}

test "a sum that a float would miss lands exactly on the edge" {
  expect errors("green 1\nreference 0.1\nsteep 1 to 2 bearing 350 to 0.3\nhole 1 angle 0.2").size
    == 1
  expect errors("green 1\nreference 0.1\nsteep 1 to 2 bearing 350 to 0.3\nhole 1 angle 0.21").size
    == 0
}

test "a missing reference is an error, even on a green with no zones" {
  expect errors("green 1\nreference 10\nhole 1 angle 0\ngreen 2\nhole 1 angle 0")
    == [`line 6: green 2: no reference; add its compass bearing on a line like "reference 350"`]
}

test "every fault is reported, wherever the zones and the reference are written" {
  greens = """
    green 1
      hole 0 angle 0
      hole 7 angle 0
      hole 9 angle 180
      steep 0 to 2 bearing 10 to 20
      steep 9 to 12 bearing 0 to 360
      reference 200
    green 2
      reference 5
    """
  expect errors(greens) == [
    "line 4: green 1: the hole at distance 0, compass bearing 200, is in or on the edge of the steep zone on line 7",
    "line 6: green 1: the hole at distance 9, compass bearing 20, is in or on the edge of the steep zone on line 8",
    `line 10: green 2: no holes; add one on a line like "hole 5.5 angle 90"`,
  ]
}

test "a hole in several zones gets one error, which names the first of them" {
  greens = """
    green 1
      reference 0
      steep 4 to 9 bearing 100 to 120
      steep 4 to 9 bearing 340 to 20
      steep 5 to 5 bearing 10 to 11
      steep 0 to 20 bearing 0 to 360
      hole 5 angle 10
    """
  expect errors(greens) == [
    "line 9: green 1: the hole at distance 5, compass bearing 10, is in or on the edge of the steep zone on line 6",
  ]
}

test "a green with no holes and no reference gets both errors" {
  expect errors("green 1") == [
    `line 3: green 1: no holes; add one on a line like "hole 5.5 angle 90"`,
    `line 3: green 1: no reference; add its compass bearing on a line like "reference 350"`,
  ]
}

test "a closure that ends before the start is listed with the other mistakes" {
  expect errors(
    "closed 2027-03-01 to 2027-04-01\nclosed 2027-03-01 to 2027-03-31\ngreen 1\nreference 0"
  )
    == [
      "line 4: this ends on 2027-03-31, before the rotation starts on 2027-04-01; is the year right?",
      `line 5: green 1: no holes; add one on a line like "hole 5.5 angle 90"`,
    ]
}

test "a pin's mistakes are listed among the steep holes, in the order of their lines" {
  greens = """
    green 1
      reference 350
      pin 9 angle 30 on 2027-06-12
      hole 5 angle 10
      pin 9.01 angle 30 on 2027-06-12
      pin 9.01 angle 30 on 2027-06-12
      pin 1 angle 0 on 2027-03-31
      pin 1 angle 0 on 2027-04-01
      steep 4 to 9 bearing 340 to 20
    green 2
      hole 1 angle 0
      pin 9 angle 30 on 2027-06-12
      pin 9 angle 30 on 2026-06-12
    """
  expect errors(greens) == [
    "line 5: green 1: the pin at distance 9, compass bearing 20, is in or on the edge of the steep zone on line 11",
    "line 6: green 1: the hole at distance 5, compass bearing 0, is in or on the edge of the steep zone on line 11",
    "line 7: green 1: 2027-06-12 already has a pin, on line 5",
    "line 8: green 1: 2027-06-12 already has a pin, on line 5",
    "line 9: green 1: this ends on 2027-03-31, before the rotation starts on 2027-04-01; is the year right?",
    `line 12: green 2: no reference; add its compass bearing on a line like "reference 350"`,
    "line 15: green 2: this ends on 2026-06-12, before the rotation starts on 2027-04-01; is the year right?",
  ]
}

test "a pin can't be in a patch on a day when it's resting, even a closed one" {
  greens = """
    closed 2027-05-10
    green 2
      reference 135
      hole 6 angle 90
      pin 5 angle 240 on 2027-04-30
      pin 5 angle 240 on 2027-05-01
      pin 5 angle 240.01 on 2027-05-02
      pin 5 angle 240 on 2027-05-10
      pin 5 angle 240 on 2027-05-11
      pin 3 angle 240 on 2027-05-03
      avoid 3 to 5 bearing 350 to 15 on 2027-05-01 to 2027-05-10
      steep 3 to 3 bearing 0 to 360
    """
  expect errors(greens) == [
    "line 8: green 2: the pin at distance 5, compass bearing 15, is in or on the edge of the resting patch on line 13",
    "line 10: green 2: the pin at distance 5, compass bearing 15, is in or on the edge of the resting patch on line 13",
    "line 12: green 2: the pin at distance 3, compass bearing 15, is in or on the edge of the steep zone on line 14",
  ]
}

test "a green with no free position is reported once, with the first day that needs one" {
  greens = """
    closed 2027-04-01
    green 1
      reference 0
      hole 0 angle 180
      avoid 0 to 1 bearing 10 to 20 on 9999-12-31
      avoid 0 to 1 bearing 10 to 20 on 2027-03-01 to 2027-04-09
      avoid 0 to 1 bearing 10 to 20 on 2027-03-01 to 2027-03-31
      pin 2 angle 0 on 2027-04-02
    green 2
      reference 0
      hole 1 angle 15
      avoid 0 to 1 bearing 10 to 20 on 9999-12-31
    """
  expect errors(greens) == [
    "line 4: green 1: no position is free on 2027-04-03, since every hole is in a resting patch",
    "line 9: green 1: this ends on 2027-03-31, before the rotation starts on 2027-04-01; is the year right?",
    "line 11: green 2: no position is free on 9999-12-31, since every hole is in a resting patch",
  ]
}
