// Says what each line of a rotation file means, as README.md does. It's only for claims, and calls
// none of the code that reads the file, so that one slip can't change both.
import time { Date, DayNumber }
import ./dates { Days }
import ./ground { Degrees, Distance, Number, Zone }
import ./plan { Closure, GreenPlan, Hole, Patch, Pin, Steep }
import ./statement { Unit }

// The words of a line, without its comment.
pub spec fn words_on(line: Str) -> [List<u8>] { line.cut('#').0.word_list() }

spec fn is_digits(word: [u8]) -> Bool {
  every byte in word { '0' <= byte <= '9' }
}

// The hundredths that a number such as 7, 7.5 or .25 stands for. It's none if that would round it.
pub spec fn hundredths_in(word: [u8]) -> Int? {
  (whole, after_point) = word.cut('.')
  decimals = after_point else []
  if not is_digits(whole) or not is_digits(decimals) or whole.size + decimals.size == 0 {
    return none
  }

  if any at in 2..decimals.size { decimals[at] != '0' } { return none }
  100 * value_of_digits(whole, 10)
    + 10 * digit_of(decimals.get(0) else '0')
    + digit_of(decimals.get(1) else '0')
}

pub spec fn distance_in(word: [u8]) -> Distance? {
  hundredths = try hundredths_in(word)
  if 0 <= hundredths <= Int.max_value() { Number.units(hundredths) } else { none }
}

pub spec fn degrees_in(word: [u8]) -> Degrees? {
  hundredths = try hundredths_in(word)
  if 0 <= hundredths <= 36_000 { Number.units(hundredths) } else { none }
}

// The days that `DATE` or `DATE to DATE` stands for. It's none if they end before they begin.
spec fn days_in(words: [List<u8>]) -> Days? {
  if words is not [_] | [_, "to", _] { return none }
  first = try time.parsed_date(words[0])
  last = try time.parsed_date(words[words.size - 1])
  if first.day_number() > last.day_number() { return none }
  Days { first: first.day_number(), last: last.day_number() }
}

pub spec fn start_on(line: Str) -> Date? {
  opaque
  ["start", date] = words_on(line) else return none
  time.parsed_date(date)
}

pub spec fn unit_on(line: Str) -> Unit? {
  opaque
  match words_on(line) {
    ["units", "yards"] => :yards
    ["units", "feet"] => :feet
    ["units", "meters"] => :meters
    ["units", "paces"] => :paces
    else => none
  }
}

pub spec fn closure_on(line: Str) -> Days? {
  opaque
  words = words_on(line)
  if words is ["closed", ..] { days_in(words[1..]) } else { none }
}

pub spec fn green_on(line: Str) -> Int? {
  opaque
  ["green", number] = words_on(line) else return none
  number.parse_digits(10)
}

pub spec fn reference_on(line: Str) -> Degrees? {
  opaque
  ["reference", bearing] = words_on(line) else return none
  degrees_in(bearing)
}

// The shape of a steep zone or a patch. It's a whole ring, or else up to half of one.
pub spec fn zone_in(near: [u8], far: [u8], first: [u8], last: [u8]) -> Zone? {
  opaque
  zone = Zone {
    near: try distance_in(near),
    far: try distance_in(far),
    first: try degrees_in(first),
    last: try degrees_in(last),
  }

  is_whole = zone.first == 0 and zone.last == 360
  is_up_to_half = any turns in 0..=1 {
    0 < zone.last.units + turns * 36_000 - zone.first.units <= 18_000
  }

  if zone.near <= zone.far and (is_whole or is_up_to_half) { zone } else { none }
}

pub spec fn zone_on(line: Str) -> Zone? {
  opaque
  ["steep", near, "to", far, "bearing", first, "to", last] = words_on(line) else return none
  zone_in(near, far, first, last)
}

pub spec fn patch_on(line: Str) -> (Zone, Days)? {
  opaque
  words = words_on(line)
  ["avoid", near, "to", far, "bearing", first, "to", last, "on", ..] = words else return none
  (try zone_in(near, far, first, last), try days_in(words[9..]))
}

pub spec fn hole_on(line: Str) -> (Distance, Degrees)? {
  opaque
  ["hole", distance, "angle", angle] = words_on(line) else return none
  (try distance_in(distance), try degrees_in(angle))
}

pub spec fn pin_on(line: Str) -> (Distance, Degrees, DayNumber)? {
  opaque
  ["pin", distance, "angle", angle, "on", written] = words_on(line) else return none
  date = try time.parsed_date(written)
  (try distance_in(distance), try degrees_in(angle), date.day_number())
}

// A `#` in the course's name doesn't begin a comment. The name's first word isn't `closed`.
pub spec fn is_name_line(line: Str) -> Bool {
  opaque
  words_on(line) is ["course", ..]
    and line.word_list() is ["course", _, ..]
    and line.word_list() is not [_, "closed", ..]
}

pub spec fn is_heading(line: Str) -> Bool {
  is_name_line(line)
    or start_on(line) is not none
    or unit_on(line) is not none
    or closure_on(line) is not none
}

pub spec fn is_detail(line: Str) -> Bool {
  reference_on(line) is not none
    or zone_on(line) is not none
    or hole_on(line) is not none
    or patch_on(line) is not none
    or pin_on(line) is not none
}

// The line begins with a keyword other than `green`. So even if the rest of it is wrong, it wasn't
// meant to begin a green.
pub spec fn has_other_keyword(line: Str) -> Bool {
  opaque
  words_on(line) is [
    "course" | "start" | "units" | "closed" | "reference" | "steep" | "hole" | "avoid" | "pin",
    ..,
  ]
}

// The line is blank, a comment or one of the known kinds, and has nothing that could hide text.
pub spec fn is_readable(line: Str) -> Bool {
  (every c in line.chars.remaining() { c == '\t' or not c.is_unsafe_to_print() })
    and (words_on(line).is_empty()
      or is_heading(line)
      or green_on(line) is not none
      or is_detail(line))
}

// No line can be read in two ways.
pub proof fn has_one_meaning(line: Str) {
  claim Int(words_on(line).is_empty())
      + Int(is_name_line(line))
      + Int(start_on(line) is not none)
      + Int(unit_on(line) is not none)
      + Int(closure_on(line) is not none)
      + Int(green_on(line) is not none)
      + Int(reference_on(line) is not none)
      + Int(zone_on(line) is not none)
      + Int(hole_on(line) is not none)
      + Int(patch_on(line) is not none)
      + Int(pin_on(line) is not none)
    <= 1
}

// The rest is about a whole file. A line's number is one more than its index in `lines`.

// The closures on the first `end` lines.
pub spec fn closures_through(lines: [Str], end: Int) -> [Closure] {
  decreases end

  if not (0 < end <= lines.size and end <= Int.max_value()) { return [] }
  earlier = closures_through(lines, end - 1)
  days = closure_on(lines[end - 1]) else return earlier
  earlier + [Closure { line: end, days }]
}

// The steep zones on the lines after line `after`, as far as line `end`.
pub spec fn zones_between(lines: [Str], after: Int, end: Int) -> [Steep] {
  decreases end

  if not (0 <= after < end <= lines.size and end <= Int.max_value()) { return [] }
  earlier = zones_between(lines, after, end - 1)
  if zone_on(lines[end - 1]) is some(zone) {
    earlier + [Steep { line: end, zone }]
  } else {
    earlier
  }
}

// The holes on those lines, in order.
pub spec fn holes_between(lines: [Str], after: Int, end: Int) -> [Hole] {
  decreases end

  if not (0 <= after < end <= lines.size and end <= Int.max_value()) { return [] }
  earlier = holes_between(lines, after, end - 1)
  (distance, angle) = hole_on(lines[end - 1]) else return earlier
  earlier + [Hole { line: end, distance, angle }]
}

pub spec fn patches_between(lines: [Str], after: Int, end: Int) -> [Patch] {
  decreases end

  if not (0 <= after < end <= lines.size and end <= Int.max_value()) { return [] }
  earlier = patches_between(lines, after, end - 1)
  (zone, days) = patch_on(lines[end - 1]) else return earlier
  earlier + [Patch { line: end, zone, days }]
}

pub spec fn pins_between(lines: [Str], after: Int, end: Int) -> [Pin] {
  decreases end

  if not (0 <= after < end <= lines.size and end <= Int.max_value()) { return [] }
  earlier = pins_between(lines, after, end - 1)
  (distance, angle, day) = pin_on(lines[end - 1]) else return earlier
  earlier + [Pin { hole: Hole { line: end, distance, angle }, day }]
}

pub spec fn references_between(lines: [Str], after: Int, end: Int) -> [Degrees] {
  decreases end

  if not (0 <= after < end <= lines.size) { return [] }
  earlier = references_between(lines, after, end - 1)
  if reference_on(lines[end - 1]) is some(bearing) { earlier + [bearing] } else { earlier }
}

// The green has all that's written from its `green` line to line `end`, and nothing else.
pub spec fn is_green_through(green: GreenPlan, lines: [Str], end: Int) -> Bool {
  1 <= green.line <= end <= lines.size
    and green_on(lines[green.line - 1]) == green.number
    and (every at in green.line..end { green_on(lines[at]) is none and not is_heading(lines[at]) })
    and green.zones == zones_between(lines, green.line, end)
    and green.holes == holes_between(lines, green.line, end)
    and green.patches == patches_between(lines, green.line, end)
    and green.pins == pins_between(lines, green.line, end)
    and references_between(lines, green.line, end)
      == if green.reference is some(bearing) { [bearing] } else { [] }
}

// The last line before the green at this index, or `end` if there's no such green.
pub spec fn line_before(greens: [GreenPlan], at: Int, end: Int) -> Int {
  if greens.get(at) is some(green) { green.line - 1 } else { end }
}

// These are the greens of the first `end` lines. Each runs up to the next, so no line is left out.
pub spec fn are_greens_through(greens: [GreenPlan], lines: [Str], end: Int) -> Bool {
  line_before(greens, 0, end) <= end <= lines.size
    and (every at in 0..line_before(greens, 0, end) {
      green_on(lines[at]) is none and not is_detail(lines[at])
    })
    and every at, green in greens {
      is_green_through(green, lines, line_before(greens, at + 1, end))
    }
}

// The line at this index is readable, is in the right part of the file, and repeats nothing that
// may be given only once.
pub spec fn is_in_place(lines: [Str], at: Int) -> Bool {
  line = lines.get(at) else return false
  is_readable(line)
    and (if is_heading(line) {
      every k in 0..at { green_on(lines[k]) is none }
    })
    and (if is_detail(line) {
      any k in 0..at { green_on(lines[k]) is not none }
    })
    and every k in 0..at { not repeats(lines, k, at) }
}

spec fn repeats(lines: [Str], earlier: Int, later: Int) -> Bool {
  require 0 <= earlier < later < lines.size

  (a, b) = (lines[earlier], lines[later])
  (is_name_line(a) and is_name_line(b))
    or (start_on(a) is not none and start_on(b) is not none)
    or (unit_on(a) is not none and unit_on(b) is not none)
    or (green_on(a) is not none and green_on(a) == green_on(b))
    or (reference_on(a) is not none
      and reference_on(b) is not none
      and no_green_between(lines, earlier, later))
}

// No green begins from the index `from` up to the index `to`.
pub spec fn no_green_between(lines: [Str], from: Int, to: Int) -> Bool {
  0 <= from <= to <= lines.size and every at in from..to { green_on(lines[at]) is none }
}

// The nearest `green` line above the index `at` has this number.
pub spec fn is_under_green(lines: [Str], at: Int, number: Int) -> Bool {
  opaque
  any above in 0..at {
    no_green_between(lines, above + 1, at) and green_on(lines[above]) == number
  }
}

pub proof fn is_under_the_last_green(greens: [GreenPlan], lines: [Str], at: Int) {
  require are_greens_through(greens, lines, at)
  claim if greens.last() is some(green) { is_under_green(lines, at, green.number) }
}

pub spec fn is_well_formed(lines: [Str]) -> Bool {
  (every at in 0..lines.size { is_in_place(lines, at) })
    and (any line in lines { start_on(line) is not none })
    and (any line in lines { unit_on(line) is not none })
    and any line in lines { green_on(line) is not none }
}

// The lines after the index `green_at` and before the index `end` are all of one green's.
pub spec fn is_section(lines: [Str], green_at: Int, end: Int) -> Bool {
  0 <= green_at
    and no_green_between(lines, green_at + 1, end)
    and green_on(lines[green_at]) is not none
    and (end == lines.size or green_on(lines[end]) is not none)
}
