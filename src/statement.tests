import ./course
import ./plan

fn refusal(line: Str) -> Text {
  _ = parse(line) catch e { return e.reason }
  "accepted"
}

test "each kind of line is read" {
  expect parse("course Heron Point") == :heading(:course("Heron Point"))
  expect parse("start 2027-04-01") == :heading(:start(Date { year: 2027, month: 4, day: 1 }))
  expect parse("units paces") == :heading(:units(:paces))
  expect parse("green 18") == :green(18)
  expect parse("reference 012.5") == :detail(:reference(12.5))
  expect parse("steep 4 to 9.25 bearing 340 to 20")
    == :detail(:steep(Zone { near: 4, far: 9.25, first: 340, last: 20 }))
  expect parse("hole 5.5 angle 360") == :detail(:hole(5.5, 360))
}

test "spacing and comments don't matter" {
  expect parse(each("", " \t", "# hole 1 angle 2")) is none
  expect parse("\thole  5\tangle 90# by the bunker") == :detail(:hole(5, 90))
}

expect parse("course Pinehurst #2") == :heading(:course("Pinehurst #2"))
expect parse("course #2 at Pinehurst") == :heading(:course("#2 at Pinehurst"))

expect parse("course  The Links\tat Heron   Point ")
  == :heading(:course("The Links at Heron Point"))

expect refusal("course#2 at Pinehurst") == `expected a line like "course Heron Point"`

test "only the word `closed` itself can't begin a name" {
  expect refusal(each("course closed", " course\tclosed  on Mondays", "course closed # frost"))
    .starts_with(`a name can't begin with "closed"`)

  name = each("Closed Loop", "CLOSED", "closed-loop", "closed#2", "# closed", "Never closed")
  expect parse("course {name}") == :heading(:course(name))
}

fn is_accepted(lines: [Text]) -> Bool {
  _ = course.check(plan.parse(lines.join("\n"))) catch _ { return false }
  true
}

// The file has a line of every kind but a name, so a kind that's added later is tried too.
test "no kind of line can be lost by being read as the course's name" {
  var lines =
    Keyword.all.filter(keyword => keyword != :course).map(keyword => Text(keyword.example))
  expect is_accepted(lines)

  at = each(0..lines.size)
  lines[at] = "course {lines[at]}"
  expect not is_accepted(lines)
}

test "every distance and angle is read exactly" (distance: Distance, angle: Degrees) {
  expect parse("hole {distance} angle {angle}") == :detail(:hole(distance, angle))
}

test "a keyword with the wrong words gets an example that works" {
  keyword = each(Keyword.all)
  expect refusal(keyword.name) == "expected a line like \"{keyword.example}\""
  expect refusal(keyword.example) == "accepted"
}

test "a line is never partly read" {
  expect refusal("hole 5 angle 90 degrees") == `expected a line like "hole 5.5 angle 90"`
  expect refusal("hole 5 bearing 90") == `expected a line like "hole 5.5 angle 90"`
  expect refusal("stepe 4 to 9 bearing 340 to 20")
    == `expected course, start, units, closed, green, reference, steep, hole, avoid or pin, but found "stepe"`
}

test "a number that's out of range or would be rounded is refused" {
  word = each("-1", "+1", "1e1", "1,5", "1.2.3", ".", "4.005", "north", "99999999999999999999")
  expect refusal("hole {word} angle 0")
    == "expected a distance of 0 or more, with at most two decimals, but found \"{word}\""
  expect refusal("reference {word}")
    == "expected 0 to 360 degrees, with at most two decimals, but found \"{word}\""
}

test "other bad values are refused" {
  expect refusal("hole 1 angle 360.01")
    == `expected 0 to 360 degrees, with at most two decimals, but found "360.01"`
  expect refusal("green 7a") == `expected a green's number, but found "7a"`
  expect refusal("start 2027-02-29") == `expected a date such as 2027-04-01, but found "2027-02-29"`
  expect refusal("units cubits") == `expected yards, feet, meters or paces, but found "cubits"`
}

test "a zone that's backward or ambiguous is refused" {
  expect refusal("steep 9 to 4 bearing 10 to 20")
    == `the nearer distance comes first, as in "steep 4 to 9"`

  bearings = each("90 to 90", "0 to 0", "360 to 0", "360 to 360")
  expect refusal("steep 4 to 9 bearing {bearings}")
    == "bearings {bearings} could mean one direction or all of them; for a whole ring, write 0 to 360"
  expect refusal("steep 4 to 9 bearing 0 to 360") == "accepted"
}

test "a comment can't hide a zone behind an odd line break" {
  line_break = each("\r", "\u{c}", "\u{85}", "\u{2028}")
  expect refusal("# the bank{line_break}steep 4 to 9 bearing 10 to 20")
    == "the line has a control character in it"
}

test "every short word is read as std reads it, unless it has a sign or an exponent" {
  pieces: List<Text> = ["", "0", "1", "9", ".", "-", "e"]
  start = each(pieces) + each(pieces) + each(pieces)
  for end in pieces.flat_map(first => pieces.map(second => first + second)) {
    word = start + end
    expect parse_number(word)
      == if word.has('-') or word.has('e') { none } else { Number.read(word) }
  }
}

test "the largest number is read, and the next one is refused" {
  expect parse_number("92233720368547758.07") == Number.units(Int.max_value())
  expect parse_number(each("92233720368547758.08", "92233720368547759")) is none
}

test "a zone's four edges are read exactly, but only the short way round" (
  near: Distance,
  far: Distance,
  first: ground.Bearing,
  last: ground.Bearing,
) {
  if first == last { return }
  for (from, to) in [(first, last), (last, first)] {
    zone = Zone { near: min(near, far), far: max(near, far), first: from, last: to }
    line = "steep {zone.near} to {zone.far} bearing {from} to {to}"
    if (to.units - from.units).floor_mod(36_000) <= 18_000 {
      expect parse(line) == :detail(:steep(zone))
    } else {
      expect refusal(line).contains("did you mean {to} to {from}?")
    }
  }
}

test "half a ring is the limit, whether north is written as 0 or as 360" {
  expect refusal("steep 4 to 9 bearing {each("0 to 180", "360 to 180", "180 to 0", "180 to 360")}")
    == "accepted"

  (first, last) =
    each(("0", "180.01"), ("360", "180.01"), ("179.99", "0"), ("0.01", "360"), ("0", "359.99"))
  expect refusal("steep 4 to 9 bearing {first} to {last}").contains("mean {last} to {first}?")
  expect refusal("steep 4 to 9 bearing {last} to {first}") == "accepted"
}

expect parse("steep 4.5 to 4.5 bearing 339.75 to 020.5")
  == :detail(:steep(Zone { near: 4.5, far: 4.5, first: 339.75, last: 20.5 }))

fn days(first: Str, last: Str) -> Days {
  [from, to] = [first, last].filter_map(word => Date.parse(word)) else panic("those are dates")
  Days { first: from.day_number(), last: to.day_number() }
}

test "a closure is one date or a range" {
  expect parse(each("closed 2027-04-02", "closed 2027-04-02 to 2027-04-02  # frost"))
    == :heading(:closed(days("2027-04-02", "2027-04-02")))
  expect parse("closed 2027-12-24 to 2028-01-02")
    == :heading(:closed(days("2027-12-24", "2028-01-02")))
  expect refusal("closed 2027-04-03 to 2027-04-02")
    == "2027-04-03 to 2027-04-02 ends before it begins"
  expect refusal("closed 2027-04-02 to 2027-04-31")
    == `expected a date such as 2027-04-01, but found "2027-04-31"`
  expect refusal(each("closed 2027-04-02 to", "closed 2027-04-02 2027-04-03"))
    == `expected a line like "closed 2027-04-02 to 2027-04-03"`
}

test "a pin has one date" {
  expect parse("pin 8.99 angle 15 on 2027-04-02")
    == :detail(:pin(8.99, 15, days("2027-04-02", "2027-04-02").first))
  expect refusal(each("pin 5 angle 15", "pin 5 angle 15 on 2027-04-02 to 2027-04-03"))
    == `expected a line like "pin 5.5 angle 90 on 2027-06-12"`
}

test "a patch is a zone with days" {
  zone = Zone { near: 0, far: 6.5, first: 330, last: 20 }
  expect parse("avoid 0 to 6.5 bearing 330 to 20 on 2027-05-01")
    == :detail(:avoid(zone, days("2027-05-01", "2027-05-01")))
  expect parse("avoid 0 to 6.5 bearing 330 to 20 on 2027-05-01 to 2027-05-20")
    == :detail(:avoid(zone, days("2027-05-01", "2027-05-20")))
  expect refusal("avoid 0 to 6.5 bearing 330 to 20 on 2027-05-20 to 2027-05-01")
    == "2027-05-20 to 2027-05-01 ends before it begins"
  expect refusal("avoid 0 to 6.5 bearing 330 to 20")
    == "expected a line like \"{Keyword.avoid.example}\""
}

test "a patch's shape is refused for the same reasons as a steep zone's" {
  shape = each(
    "9 to 4 bearing 10 to 20",
    "4 to 9 bearing 90 to 90",
    "4 to 9 bearing 360 to 0",
    "4 to 9 bearing 20 to 340",
    "4 to 9.001 bearing 0 to 361",
  )
  reason = refusal("steep {shape}")
  expect reason != "accepted"
  expect refusal("avoid {shape} on 2027-05-01") == reason.replace("steep", "avoid")
}
