// Says what each line of a rotation file means, as README.md does. It's only for claims, and calls
// none of the code that reads the file, so that one slip can't change both.
import time { Date }
import ./ground { Degrees, Distance, Number, Zone }
import ./statement { Unit }

// The words of a line, without its comment.
pub spec fn words_on(line: Str) -> [List<u8>] { line.cut('#').0.word_list() }

spec fn is_digits(word: [u8]) -> Bool {
  every byte in word { '0' <= byte <= '9' }
}

// The hundredths that a number such as 7, 7.5 or .25 stands for. It's none if that would round it.
pub spec fn hundredths_in(word: [u8]) -> Int? {
  (whole, after_point) = word.cut('.')
  decimals = after_point else []
  if not is_digits(whole) or not is_digits(decimals) or whole.size + decimals.size == 0 {
    return none
  }

  if any at in 2..decimals.size { decimals[at] != '0' } { return none }
  100 * value_of_digits(whole, 10)
    + 10 * digit_of(decimals.get(0) else '0')
    + digit_of(decimals.get(1) else '0')
}

pub spec fn distance_in(word: [u8]) -> Distance? {
  hundredths = try hundredths_in(word)
  if 0 <= hundredths <= Int.max_value() { Number.units(hundredths) } else { none }
}

pub spec fn degrees_in(word: [u8]) -> Degrees? {
  hundredths = try hundredths_in(word)
  if 0 <= hundredths <= 36_000 { Number.units(hundredths) } else { none }
}

pub spec fn start_on(line: Str) -> Date? {
  ["start", date] = words_on(line) else return none
  time.parsed_date(date)
}

pub spec fn unit_on(line: Str) -> Unit? {
  match words_on(line) {
    ["units", "yards"] => :yards
    ["units", "feet"] => :feet
    ["units", "meters"] => :meters
    ["units", "paces"] => :paces
    else => none
  }
}

pub spec fn green_on(line: Str) -> Int? {
  ["green", number] = words_on(line) else return none
  number.parse_digits(10)
}

pub spec fn reference_on(line: Str) -> Degrees? {
  ["reference", bearing] = words_on(line) else return none
  degrees_in(bearing)
}

pub spec fn zone_on(line: Str) -> Zone? {
  ["steep", near, "to", far, "bearing", first, "to", last] = words_on(line) else return none
  zone = Zone {
    near: try distance_in(near),
    far: try distance_in(far),
    first: try degrees_in(first),
    last: try degrees_in(last),
  }

  is_ambiguous = zone.first == zone.last or (zone.first == 360 and zone.last == 0)
  if zone.near <= zone.far and not is_ambiguous { zone } else { none }
}

pub spec fn hole_on(line: Str) -> (Distance, Degrees)? {
  ["hole", distance, "angle", angle] = words_on(line) else return none
  (try distance_in(distance), try degrees_in(angle))
}

// A `#` in the course's name doesn't begin a comment.
pub spec fn is_name_line(line: Str) -> Bool {
  words_on(line) is ["course", ..] and line.word_list() is ["course", _, ..]
}

pub spec fn is_heading(line: Str) -> Bool {
  is_name_line(line) or start_on(line) is not none or unit_on(line) is not none
}

pub spec fn is_detail(line: Str) -> Bool {
  reference_on(line) is not none or zone_on(line) is not none or hole_on(line) is not none
}

// The line is blank, a comment or one of the seven kinds, and has nothing that could hide text.
pub spec fn is_readable(line: Str) -> Bool {
  (every c in line.chars.remaining() { c == '\t' or not c.is_unsafe_to_print() })
    and (words_on(line).is_empty()
      or is_heading(line)
      or green_on(line) is not none
      or is_detail(line))
}
