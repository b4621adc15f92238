// Reads a rotation file as it's written. Whether its holes are safe is left to the course module.
import time { Date, DayNumber }
import ./dates { Days }
import ./grammar
import ./ground { Degrees, Distance, Zone }
import ./statement { BadLine, Detail, Heading, Unit }

// `angle` is clockwise from the green's reference.
pub data Hole { line: Int, distance: Distance, angle: Degrees }

pub data Steep { line: Int, zone: Zone }

// Ground that's rested on these days.
pub data Patch { line: Int, zone: Zone, days: Days }

// What a `pin` line says: the green's hole for one day, in place of the rotation's.
pub data Pin { hole: Hole, day: DayNumber }

pub data GreenPlan {
  number: Int,
  line: Int,
  reference: Degrees? = none,
  zones: List<Steep> = [],
  holes: List<Hole> = [],
  patches: List<Patch> = [],
  pins: List<Pin> = [],
}

pub data Closure { line: Int, days: Days }

pub data Header { name: Text?, start: Date, unit: Unit, closures: List<Closure> = [] }

pub data Plan { header: Header, greens: List<GreenPlan> }

// Something to mend in the file, with the line and the green that it's about, if there are any.
pub data Mistake { line: Int? = none, green: Int? = none, reason: Text }

pub Mistake is Shown {
  fn text(self) -> Text {
    var place = ""
    if @line is some(line) { place.add("line {line}: ") }
    if @green is some(green) { place.add("green {green}: ") }
    place + @reason
  }
}

// No two greens have the same number.
pub spec fn are_distinct(greens: [GreenPlan]) -> Bool {
  every at, green in greens {
    every earlier in 0..at { greens[earlier].number != green.number }
  }
}

// Stops at the first mistake, since after a misspelled `green`, the lines that follow would be
// blamed on the wrong green.
pub fn parse(text: Str) -> Plan fails Mistake {
  spec file = text.lines()
  claim succeeds == grammar.is_well_formed(file)
  claim if succeeds { grammar.are_greens_through(result.greens, file, file.size) }
  claim if succeeds { are_distinct(result.greens) }
  claim if succeeds {
    result.header.closures == grammar.closures_through(file, file.size)
  }

  claim if succeeds {
    (any line in file { grammar.start_on(line) == result.header.start })
      and any line in file { grammar.unit_on(line) == result.header.unit }
  }

  // The line that's named is the first one that's wrong.
  claim if fails Mistake { line: some(named), .. } {
    1 <= named <= file.size
      and not grammar.is_in_place(file, named - 1)
      and every at in 0..named - 1 { grammar.is_in_place(file, at) }
  }

  claim if fails Mistake { line: none, .. } {
    every at in 0..file.size { grammar.is_in_place(file, at) }
  }

  // A green is named just when the wrong line is known to be part of one, and it's that line's own.
  claim if fails Mistake { line: place, green: some(number), .. } {
    place is some(named)
      and grammar.has_other_keyword(file[named - 1])
      and grammar.is_under_green(file, named - 1, number)
  }

  claim if fails Mistake { line: some(named), green: none, .. } {
    not grammar.has_other_keyword(file[named - 1]) or grammar.no_green_between(file, 0, named - 1)
  }

  lines = text.lines()
  var draft = Draft {}
  for index, line in lines {
    invariant every at in 0..index { grammar.is_in_place(lines, at) }
    invariant grammar.are_greens_through(draft.greens, lines, index)
    invariant are_distinct(draft.greens)
    invariant draft.closures == grammar.closures_through(lines, index)
    invariant draft.has_the_headings(lines, index)
    invariant draft.knows_what_would_repeat(lines, index)

    proof grammar.has_one_meaning(line)
    draft.add(index + 1, line) catch e {
      proof grammar.is_under_the_last_green(draft.greens, lines, index)
      fail Mistake { line: index + 1, green: draft.green_of(line), reason: e.reason }
    }
  }

  if draft.greens.is_empty() { fail Mistake { reason: "the file has no greens" } }
  start = draft.start else fail missing_heading("start 2027-04-01")
  unit = draft.unit else fail missing_heading("units yards")
  header = Header { name: draft.name, start, unit, closures: draft.closures }
  Plan { header, greens: draft.greens }
}

fn missing_heading(example: Str) -> Mistake {
  Mistake { reason: "a line like \"{example}\" is needed before the first green" }
}

// What has been read so far.
type Draft {
  name: Text? = none,
  start: Date? = none,
  unit: Unit? = none,
  closures: List<Closure> = [],
  greens: List<GreenPlan> = [],
  line_by_green: Map<Int, Int> = Map(),
}

// The draft has the headings that are among the first `count` lines, and no others.
spec fn Draft.has_the_headings(self, lines: [Str], count: Int) -> Bool {
  require 0 <= count <= lines.size

  (@name is not none) == (any at in 0..count { grammar.is_name_line(lines[at]) })
    and (@start is none) == (every at in 0..count { grammar.start_on(lines[at]) is none })
    and (@unit is none) == (every at in 0..count { grammar.unit_on(lines[at]) is none })
    and (@start is none or any at in 0..count { grammar.start_on(lines[at]) == @start })
    and (@unit is none or any at in 0..count { grammar.unit_on(lines[at]) == @unit })
}

// After `count` lines, the draft can tell whether a green's number or reference would be a repeat.
spec fn Draft.knows_what_would_repeat(self, lines: [Str], count: Int) -> Bool {
  require 0 <= count <= lines.size

  (every green in @greens { @line_by_green.has(green.number) })
    and (every at in 0..count {
      if grammar.green_on(lines[at]) is some(number) { @line_by_green.has(number) }
    })
    and (every number, line in @line_by_green {
      1 <= line <= count and grammar.green_on(lines[line - 1]) == number
    })
    and if @greens.last() is some(green) and green.line >= 0 {
      (green.reference is not none)
        == any at in green.line..count { grammar.reference_on(lines[at]) is not none }
    }
}

// Returns the green that a wrong line belongs to, if that can be told.
fn Draft.green_of(self, line: Str) -> Int? {
  if statement.may_begin_a_green(line) { none } else { @greens.last()?.number }
}

fn Draft.add(edit self, line_number: Int, line: Str) {
  parsed = statement.parse(line) else return
  match parsed {
    :heading(heading) => @add_heading(line_number, heading)
    :green(number) => @begin_green(line_number, number)
    :detail(detail) => {
      edit green = @greens.last() else fail BadLine {
        reason: "this belongs to a green, so put it after a line like \"green 1\"",
      }

      green.add(line_number, detail)
    }
  }
}

fn Draft.add_heading(edit self, line: Int, heading: Heading) {
  if not @greens.is_empty() {
    fail BadLine { reason: "this is about the whole course, so put it before the first green" }
  }

  match heading {
    :course(name) => set_once(edit @name, name, "course's name")
    :start(date) => set_once(edit @start, date, "start date")
    :units(unit) => set_once(edit @unit, unit, "unit")
    :closed(days) => @closures.push(Closure { line, days })
  }
}

fn Draft.begin_green(edit self, line: Int, number: Int) {
  if @line_by_green.get(number) is some(earlier) {
    fail BadLine { reason: "green {number} is already on line {earlier}" }
  }

  @line_by_green[number] = line
  @greens.push(GreenPlan { number, line })
}

fn GreenPlan.add(edit self, line: Int, detail: Detail) {
  match detail {
    :reference(bearing) => set_once(edit @reference, bearing, "reference")
    :steep(zone) => @zones.push(Steep { line, zone })
    :hole(distance, angle) => @holes.push(Hole { line, distance, angle })
    :avoid(zone, days) => @patches.push(Patch { line, zone, days })
    :pin(distance, angle, day) => @pins.push(Pin { hole: Hole { line, distance, angle }, day })
  }
}

fn set_once<T>(edit setting: T?, take value: T, name: Str) {
  if setting is not none { fail BadLine { reason: "the {name} is given twice" } }
  setting = value
}
