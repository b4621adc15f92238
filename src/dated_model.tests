// Compares the whole command with a model of the dated lines that goes one day at a time, and calls
// none of its code. Days count from 10 April, and directions are steps of 30 degrees.
import server/scenarios { run_command }
import ./helpers { with_course }

const day_count = 18

type Day = Int where -1 <= it <= 10
type Extra = Int where 0 <= it <= 6
type Step = Int where 0 <= it <= 11
type Reach = Int where 0 <= it <= 4
type Few<T> = List<T> where it.size <= 4

data Span { first: Day, extra: Extra }
data Spot { distance: Reach, angle: Step }
data Wedge { near: Reach, depth: Reach, first: Step, width: Step }
data ModelPatch { wedge: Wedge, span: Span }
data ModelPin { spot: Spot, day: Day }

data ModelGreen {
  reference: Step,
  holes: List<Spot>,
  patches: Few<ModelPatch>,
  pins: Few<ModelPin>,
}

data ModelCourse { closures: Few<Span>, greens: Few<ModelGreen> }

fn date(day: Int) -> Text { "2027-04-{(day + 10).zero_pad(2)}" }

fn Span.has(self, day: Int) -> Bool { 0 <= day - @first <= @extra }

fn Span.text(self) -> Text {
  if @extra == 0 { date(@first) } else { "{date(@first)} to {date(@first + @extra)}" }
}

// Ground that's more than half a ring, but not a whole one, is written as two wedges.
fn Wedge.parts(self) -> List<Wedge> {
  if not (6 < @width + 1 < 12) { return [self] }
  [Wedge { ..self, width: 5 }, Wedge { ..self, first: (@first + 6) % 12, width: @width - 6 }]
}

fn Wedge.text(self) -> Text {
  last = (@first + @width + 1) % 12
  bearings = if last == @first { "0 to 360" } else { "{@first * 30} to {last * 30}" }
  "{@near} to {@near + @depth} bearing {bearings}"
}

fn ModelGreen.rests(self, spot: Spot, day: Int) -> Bool {
  @patches.any(patch => {
    wedge = patch.wedge
    steps_in = (@reference + spot.angle - wedge.first).floor_mod(12)
    patch.span.has(day)
      and 0 <= spot.distance - wedge.near <= wedge.depth
      and (spot.distance == 0 or steps_in <= wedge.width + 1)
  })
}

data Row { position: Text, spot: Spot }

// Returns the green's row for each open day, and the first day with no free position.
fn ModelGreen.walk(self, closures: [Span]) -> (Map<Int, Row>, Int?) {
  var rows = Map<Int, Row>(), at = @holes.size - 1
  for day in 0..day_count {
    if closures.any(span => span.has(day)) { continue }
    if @pins.first_where(pin => pin.day == day) is some(pin) {
      rows[day] = Row { position: "fixed", spot: pin.spot }
      continue
    }

    if @holes.all(hole => @rests(hole, day)) { return (rows, day) }
    at = (at + 1) % @holes.size
    while @rests(@holes[at], day) { at = (at + 1) % @holes.size }
    rows[day] = Row { position: "{at + 1} of {@holes.size}", spot: @holes[at] }
  }

  (rows, none)
}

// A rotation file, with how each of its errors should begin.
data Written { lines: List<Text>, errors: List<Text> = [] }

fn Written.blame(edit self, reason: Str) {
  @errors.push("pins: course.txt: line {@lines.size}: {reason}")
}

fn ModelCourse.written(self) -> Written {
  var file = Written { lines: ["start {date(0)}", "units feet"] }
  for span in @closures {
    file.lines.push("closed {span.text()}")
    if span.first + span.extra < 0 { file.blame("this ends on") }
  }

  for number, green in @greens {
    file.lines.push("green {number}")
    if green.holes.is_empty() {
      file.blame("green {number}: no holes")
    } else if green.walk(@closures).1 is some(day) {
      file.blame("green {number}: no position is free on {date(day)}")
    }

    for at, pin in green.pins {
      file.lines.push("pin {pin.spot.distance} angle {pin.spot.angle * 30} on {date(pin.day)}")
      if pin.day < 0 { file.blame("green {number}: this ends on") }
      if green.pins[..at].any(earlier => earlier.day == pin.day) {
        file.blame("green {number}: {date(pin.day)} already has a pin")
      }

      if green.rests(pin.spot, pin.day) { file.blame("green {number}: the pin at") }
    }

    for patch in green.patches {
      for wedge in patch.wedge.parts() {
        file.lines.push("avoid {wedge.text()} on {patch.span.text()}")
        if patch.span.first + patch.span.extra < 0 { file.blame("green {number}: this ends on") }
      }
    }

    for hole in green.holes {
      file.lines.push("hole {hole.distance} angle {hole.angle * 30}")
    }

    file.lines.push("reference {green.reference * 30}")
  }

  file
}

fn ModelCourse.expect_card(self, card: Str, day: Int) {
  lines = card.lines().map(line => line.words().list().join(" "))
  expect lines[0].ends_with(" {day + 10} April 2027")
  if @closures.any(span => span.has(day)) {
    var unused = List<Text>()
    for number, green in @greens {
      if green.pins.any(pin => pin.day == day) {
        unused.push("Green {number}'s pin isn't used, since no holes are cut today.")
      }
    }

    expect lines[0].starts_with("Closed on ") and lines[1..] == unused + [""]
    return
  }

  expect lines.count(line => line.contains("°")) == @greens.size
  var notes = ""
  for number, green in @greens {
    rows = green.walk(@closures).0
    Row { position, spot } = rows.get(day) else panic("an open day has a row")
    expect lines[3 + number].starts_with(
      "{number} {position} {spot.distance} ft {spot.angle * 30}° "
    )

    last_open = rows.keys().filter(open => open < day).max() else continue
    last = rows[last_open].spot
    if spot == last or spot.distance + last.distance == 0 {
      notes.add("Green {number}'s hole is in the same spot as on the last open day.\n")
    }
  }

  expect card.ends_with("to the hole.\n{notes}\n")
}

fn cards_in(output: Str) -> List<Text> {
  output.split_text("- ".repeat(35) + "-\n\n").map(card => Text(card))
}

fn expect_agreement(model: ModelCourse) {
  if model.greens.is_empty() { return }
  file = model.written()
  text = file.lines.join("\n")
  with_course(text, () => {
    ran = run_command("print course.txt {date(0)} --days {day_count}")
    errors = ran.stderr.lines()
    expect errors.size == file.errors.size
    for at, error in errors { expect error.starts_with(file.errors[at]) }
    if not errors.is_empty() {
      expect ran.exit_code == 1 and ran.stdout == ""
      return
    }

    cards = cards_in(ran.stdout)
    expect ran.exit_code == 0 and cards.size == day_count
    for day, card in cards { model.expect_card(card, day) }

    // No pin vanishes: its day's card has it in a row, or says that it isn't used.
    for number, green in model.greens {
      for pin in green.pins {
        card = cards[pin.day].words().list().join(" ")
        expect card.contains(" {number} fixed ") != card.contains("Green {number}'s pin isn't used")
      }
    }

    // A card doesn't depend on which others are asked for.
    expect cards_in(run_command("print course.txt {date(12)} {date(5)} {date(12)}").stdout)
      == [cards[12], cards[5], cards[12]]
  })
}

test "dated lines and their mistakes agree with the model" (model: ModelCourse) with scenarios {
  expect_agreement(model)
}

// One mistake hides all of a random file's cards, so this keeps just the lines that cause none.
test "the cards of an accepted file agree with the model" (
  closures: Few<Span>,
  wanted: ModelGreen,
  holes: [Spot; 3],
) with scenarios {
  var model = ModelCourse {
    closures: closures.filter(span => span.first + span.extra >= 0),
    greens: [ModelGreen { ..wanted, holes: wanted.holes + holes, patches: [], pins: [] }],
  }

  for pin in wanted.pins {
    model.greens[0].pins.push(pin)
    if not model.written().errors.is_empty() { _ = model.greens[0].pins.pop() }
  }

  for patch in wanted.patches {
    model.greens[0].patches.push(patch)
    if not model.written().errors.is_empty() { _ = model.greens[0].patches.pop() }
  }

  expect model.written().errors.is_empty()
  expect_agreement(model)
}
