// Reads one line of a rotation file.
import time { Date, DayNumber }
import ./dates { Days }
import ./grammar
import ./ground { Degrees, Distance, Number, Zone }

pub table Unit | symbol: Str {
  yards        | "yd"
  feet         | "ft"
  meters       | "m"
  paces        | "paces"
}

// What a line before the first green says.
pub type Heading = course(Text) | start(Date) | units(Unit) | closed(Days)

// What a line within a green says.
pub type Detail =
  | reference(Degrees)
  | steep(Zone)
  | hole(distance: Distance, angle: Degrees)
  | avoid(Zone, Days)
  | pin(distance: Distance, angle: Degrees, day: DayNumber)

pub type Statement = heading(Heading) | green(Int) | detail(Detail)

// Why a line can't be accepted, in words for the file's author.
pub data BadLine { reason: Text }

table Keyword | example: Str {
  course      | "course Heron Point"
  start       | "start 2027-04-01"
  units       | "units yards"
  closed      | "closed 2027-04-02 to 2027-04-03"
  green       | "green 7"
  reference   | "reference 350"
  steep       | "steep 4 to 9 bearing 340 to 20"
  hole        | "hole 5.5 angle 90"
  avoid       | "avoid 0 to 6 bearing 330 to 20 on 2027-05-01 to 2027-05-20"
  pin         | "pin 5.5 angle 90 on 2027-06-12"
}

// The statement has just the values that are written on the line.
pub spec fn is_what_it_says(parsed: Statement?, line: Str) -> Bool {
  match parsed {
    none => grammar.words_on(line).is_empty()
    some(:heading(:course(_))) => grammar.is_name_line(line)
    some(:heading(:start(date))) => grammar.start_on(line) == date
    some(:heading(:units(unit))) => grammar.unit_on(line) == unit
    some(:heading(:closed(days))) => grammar.closure_on(line) == days
    some(:green(number)) => grammar.green_on(line) == number
    some(:detail(:reference(bearing))) => grammar.reference_on(line) == bearing
    some(:detail(:steep(zone))) => grammar.zone_on(line) == zone
    some(:detail(:hole(distance, angle))) => grammar.hole_on(line) == (distance, angle)
    some(:detail(:avoid(zone, days))) => grammar.patch_on(line) == (zone, days)
    some(:detail(:pin(distance, angle, day))) => grammar.pin_on(line) == (distance, angle, day)
  }
}

// Returns none for a line that's blank or only a comment.
pub fn parse(line: Str) -> Statement? {
  claim succeeds == grammar.is_readable(line)
  claim if succeeds { is_what_it_says(result, line) }

  // An editor may show a lone CR as a line break, and a comment would then swallow the next zone.
  if line.char_list().any(c => c != '\t' and c.is_unsafe_to_print()) {
    fail BadLine { reason: "the line has a control character in it" }
  }

  (code, _) = line.cut('#')
  words = code.words().list()
  first = try words.first()
  keyword = Keyword.from_name(first) else fail expected(
    "course, start, units, closed, green, reference, steep, hole, avoid or pin",
    first,
  )

  match words[..] {
    // The name is the whole rest of the line, since courses have names such as "Pinehurst #2".
    ["course", ..] if line.words().list() is ["course", _, ..] =>
      :heading(:course(parse_name(line.words().list()[1..])))
    ["start", date] => :heading(:start(parse_date(date)))
    ["units", unit] => :heading(:units(parse_unit(unit)))
    ["closed", date] => :heading(:closed(parse_days(date, date)))
    ["closed", from, "to", to] => :heading(:closed(parse_days(from, to)))
    ["green", number] => :green(parse_green_number(number))
    ["reference", bearing] => :detail(:reference(parse_degrees(bearing)))
    ["steep", near, "to", far, "bearing", from, "to", to] =>
      :detail(:steep(parse_zone(keyword, near, far, from, to)))
    ["hole", distance, "angle", angle] =>
      :detail(:hole(parse_distance(distance), parse_degrees(angle)))
    ["avoid", near, "to", far, "bearing", from, "to", to, "on", date] =>
      :detail(:avoid(parse_zone(keyword, near, far, from, to), parse_days(date, date)))
    ["avoid", near, "to", far, "bearing", from, "to", to, "on", since, "to", until] =>
      :detail(:avoid(parse_zone(keyword, near, far, from, to), parse_days(since, until)))
    ["pin", distance, "angle", angle, "on", date] =>
      :detail(:pin(parse_distance(distance), parse_degrees(angle), parse_date(date).day_number()))
    else => fail BadLine { reason: "expected a line like \"{keyword.example}\"" }
  }
}

// Returns true unless the line begins with another keyword, since any unknown word could be a
// misspelled `green`.
pub fn may_begin_a_green(line: Str) -> Bool {
  claim result == not grammar.has_other_keyword(line)

  (code, _) = line.cut('#')
  first = code.words().list().first() else return true
  Keyword.from_name(first) is none | some(:green)
}

fn expected(wanted: Str, found: Str) -> BadLine {
  BadLine { reason: "expected {wanted}, but found \"{found}\"" }
}

// A closure is optional, so nothing else would notice one that was taken for the name.
fn parse_name(words: [Str]) -> Text {
  if words is ["closed", ..] {
    fail BadLine {
      reason: "a name can't begin with \"closed\"; a closure is a line like \"{Keyword.closed.example}\"",
    }
  }

  words.join(" ")
}

fn parse_date(word: Str) -> Date {
  Date.parse(word) else fail expected("a date such as 2027-04-01", word)
}

fn parse_days(first: Str, last: Str) -> Days {
  days = Days { first: parse_date(first).day_number(), last: parse_date(last).day_number() }
  if days.last < days.first {
    fail BadLine { reason: "{first} to {last} ends before it begins" }
  }

  days
}

fn parse_unit(word: Str) -> Unit {
  Unit.from_name(word) else fail expected("yards, feet, meters or paces", word)
}

fn parse_green_number(word: Str) -> Int {
  word.parse_digits(10) else fail expected("a green's number", word)
}

// Accepts only digits and a point, and never rounds.
fn parse_number(word: Str) -> Number? {
  claim if result is some(number) { grammar.hundredths_in(word) == number.units }
  claim if grammar.hundredths_in(word) is some(units) and units <= Int.max_value() {
    result is not none
  }

  (whole, after_point) = word.cut('.')
  decimals = after_point else ""
  if whole.is_empty() and decimals.is_empty() { return none }
  if decimals.size > 2 and decimals.bytes[2..].any(byte => byte != '0') { return none }

  ones = if whole.is_empty() { 0 } else { try whole.parse_digits(10) }
  tenths = try (decimals.get(0) else '0').to_digit(10)
  hundredths = try (decimals.get(1) else '0').to_digit(10)
  Number.units(try ones.checked_mul(100)?.checked_add(10 * Int(tenths) + Int(hundredths)))
}

fn parse_distance(word: Str) -> Distance {
  if parse_number(word) is some(number) and Distance.of(number) is some(distance) {
    return distance
  }

  fail expected("a distance of 0 or more, with at most two decimals", word)
}

fn parse_degrees(word: Str) -> Degrees {
  if parse_number(word) is some(number) and Degrees.of(number) is some(degrees) { return degrees }
  fail expected("0 to 360 degrees, with at most two decimals", word)
}

fn parse_zone(keyword: Keyword, near: Str, far: Str, first: Str, last: Str) -> Zone {
  claim grammar.zone_in(near, far, first, last) == if succeeds { result } else { none }

  zone = Zone {
    near: parse_distance(near),
    far: parse_distance(far),
    first: parse_degrees(first),
    last: parse_degrees(last),
  }

  // Such a zone would cover nothing, and so let every hole through.
  if zone.near > zone.far {
    fail BadLine {
      reason: "the nearer distance comes first, as in \"{keyword.name} {far} to {near}\"",
    }
  }

  if zone.first == zone.last or (zone.first == 360 and zone.last == 0) {
    fail BadLine {
      reason: "bearings {first} to {last} could mean one direction or all of them; for a whole ring, write 0 to 360",
    }
  }

  // Swapped bearings would guard all but the ground that was meant.
  if 180 < zone.width() < 360 {
    fail BadLine {
      reason: "bearings {first} to {last} run more than 180 degrees clockwise; did you mean {last} to {first}? Ground that's really so wide takes two lines",
    }
  }

  zone
}
