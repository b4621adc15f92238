const headings = "start 2027-04-01\nunits feet\n"

const sample = """
  course Heron Point
  start 2027-04-01
  units yards

  green 9
    hole 5 angle 90
    steep 4 to 9 bearing 340 to 20  # the bank
    reference 350
    hole 2.5 angle 0
  green 2
    hole 1 angle 10
  """

fn mistake_in(text: Str) -> Text {
  _ = parse(text) catch e { return e.text() }
  "accepted"
}

test "each line goes to its own green, which inherits nothing from the one before" {
  plan = parse(sample)
  expect plan.header
    == Header { name: "Heron Point", start: Date { year: 2027, month: 4, day: 1 }, unit: :yards }
  expect plan.greens == [
    GreenPlan {
      number: 9,
      line: 5,
      reference: 350,
      zones: [Steep { line: 7, zone: Zone { near: 4, far: 9, first: 340, last: 20 } }],
      holes: [Hole { line: 6, distance: 5, angle: 90 }, Hole { line: 9, distance: 2.5, angle: 0 }],
    },
    GreenPlan { number: 2, line: 10, holes: [Hole { line: 11, distance: 1, angle: 10 }] },
  ]
}

test "a file saved on Windows reads the same" {
  expect parse("\u{feff}" + sample.replace("\n", "\r\n")) == parse(sample)
}

test "a bad line is named with its green" {
  expect mistake_in("{headings}green 4\n\nreference north")
    == `line 5: green 4: expected 0 to 360 degrees, with at most two decimals, but found "north"`
  expect mistake_in("{headings}green 4\ngreen 2\n\thole# by the bunker\ngreen 7")
    == `line 5: green 2: expected a line like "hole 5.5 angle 90"`
}

test "a bad green line isn't blamed on the green before it" {
  expect mistake_in("{headings}green 4\ngreen five")
    == `line 4: expected a green's number, but found "five"`
}

test "a misspelled green line isn't blamed on the green before it" {
  // Pasting can leave a no-break space, and joining two files can leave a byte-order mark.
  word = each("gren", "geren", "\u{a0}green", "\u{feff}green")
  expect mistake_in("{headings}green 4\n{word} 5")
    == "line 4: expected course, start, units, closed, green, reference, steep, hole, avoid or pin, but found \"{word}\""
}

test "nothing may be given twice" {
  expect mistake_in("{headings}green 4\ngreen 5\ngreen 04")
    == "line 5: green 4 is already on line 3"
  expect mistake_in("{headings}green 4\nreference 10\nreference 20")
    == "line 5: green 4: the reference is given twice"
  expect mistake_in("{headings}start 2027-05-01") == "line 3: the start date is given twice"
  expect mistake_in("{headings}units yards") == "line 3: the unit is given twice"
  expect mistake_in("course A\ncourse B") == "line 2: the course's name is given twice"
}

test "a line in the wrong part of the file is refused" {
  expect mistake_in("{headings}reference 10\ngreen 1")
    == `line 3: this belongs to a green, so put it after a line like "green 1"`
  expect mistake_in("{headings}green 1\nunits yards")
    == "line 4: green 1: this is about the whole course, so put it before the first green"
}

test "the start date, the unit and a green are needed" {
  expect mistake_in(each("", headings)) == "the file has no greens"
  expect mistake_in("units feet\ngreen 1")
    == `a line like "start 2027-04-01" is needed before the first green`
  expect mistake_in("start 2027-04-01\ngreen 1")
    == `a line like "units yards" is needed before the first green`
}

test "every zone and hole is kept, however thin it is or like an earlier one" {
  green = parse("""
    {headings}green 1
    steep 4 to 9 bearing 10 to 20
    steep 4 to 9 bearing 10 to 90
    steep 4 to 9 bearing 10 to 90
    steep 4.5 to 4.5 bearing 100 to 110
    hole 1 angle 2
    hole 1 angle 2
    """).greens[0]
  expect green.zones.map(steep => steep.line) == [4, 5, 6, 7]
  expect green.holes.map(hole => hole.line) == [8, 9]
}

test "closures may repeat, and go anywhere before the first green" {
  closed = "closed 2027-04-02\n"
  expect parse("{closed}{headings}{closed}green 1").header.closures.map(closure => closure.line)
    == [1, 4]
  expect mistake_in("{headings}green 1\n{closed}")
    == "line 4: green 1: this is about the whole course, so put it before the first green"
}
