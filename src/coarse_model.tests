// Compares the whole command with a model that's written from the spec and calls none of its code.
// Directions are steps of 30 degrees and distances are small, so that holes often land on an edge.
// Hundredths are left to fine_model.tests, and dated lines to dated_model.tests.
import server/scenarios { run_command }
import ./course
import ./helpers { with_course }
import ./plan

type Step = Int where 0 <= it <= 12
type Reach = Int where 0 <= it <= 4
type Width = Int where 1 <= it <= 12
type Day = Int where 0 <= it <= 29

data ModelZone { near: Reach, depth: Reach, first: Step, width: Width, ends_at_360: Bool }
data ModelHole { distance: Reach, angle: Step }

type FewZones = List<ModelZone> where it.size <= 2
type FewHoles = List<ModelHole> where 1 <= it.size <= 4

data ModelGreen { reference: Step, zones: FewZones, holes: FewHoles }

type FewGreens = List<ModelGreen> where 1 <= it.size <= 3

// Ground that's more than half a ring, but not a whole one, takes two lines.
fn ModelZone.lines(self) -> List<Text> {
  if not (6 < @width < 12) { return [@line()] }
  rest = ModelZone { ..self, first: (@first + 6) % 12, width: @width - 6 }
  [ModelZone { ..self, width: 6 }.line(), rest.line()]
}

fn ModelZone.line(self) -> Text {
  step = (@first + @width) % 12
  last = if step == 0 and @ends_at_360 { 360 } else { step * 30 }
  bearings = if @width == 12 { "0 to 360" } else { "{@first * 30} to {last}" }
  "steep {@near} to {@near + @depth} bearing {bearings}"
}

// Walks clockwise across the zone, and looks for the hole at each step.
fn ModelZone.holds(self, hole: ModelHole, reference: Step) -> Bool {
  for distance in @near..=@near + @depth {
    for step in @first..=@first + @width {
      is_same_way = step % 12 == (reference + hole.angle) % 12
      if distance == hole.distance and (distance == 0 or is_same_way) { return true }
    }
  }

  false
}

// Returns the green's row on a card, with single spaces and no compass point.
fn ModelGreen.row(self, number: Int, day: Day) -> Text {
  var at = 0
  for _ in 0..day {
    at = if at + 1 == @holes.size { 0 } else { at + 1 }
  }

  hole = @holes[at]
  degrees = [hole.angle, @reference, (@reference + hole.angle) % 12].map(step => "{step * 30}°")
  "{number} {at + 1} of {@holes.size} {hole.distance} ft {degrees.join(" ")}"
}

test "the cards and the errors agree with the model" (greens: FewGreens, day: Day) with scenarios {
  var lines: List<Text> = ["start 2027-04-01", "units feet"]
  var rows = List<Text>(), errors = List<Text>()
  for at, green in greens {
    number = at + 1
    lines.push("green {number}")
    for hole in green.holes {
      lines.push("hole {hole.distance} angle {hole.angle * 30}")
      if green.zones.any(zone => zone.holds(hole, green.reference)) {
        errors.push("pins: course.txt: line {lines.size}: green {number}")
      }
    }

    for zone in green.zones { lines.append(zone.lines()) }
    lines.push("reference {green.reference * 30}")
    rows.push(green.row(number, day))
  }

  text = lines.join("\n")
  with_course(text, () => {
    ran = run_command("print course.txt 2027-04-{(day + 1).zero_pad(2)}")
    expect ran.stderr.lines().map(line => Text(line.cut_text(": the hole at").0)) == errors
    if errors.is_empty() {
      printed = ran.stdout.lines().filter(line => line.contains("°"))
      expect printed.map(line => line.words().list()[..9].join(" ")) == rows
      expect ran.exit_code == 0
    } else {
      expect ran.exit_code == 1 and ran.stdout == ""
    }
  })
}

// Random files seldom put a hole on one particular edge, so this tries every zone and direction.
test "a hole is refused exactly when the model finds it in the zone" {
  zone = ModelZone {
    near: 1,
    depth: 1,
    first: each(0..=12),
    width: each(1..=12),
    ends_at_360: each(false, true),
  }

  for reference in [0, 5, 12] {
    for angle in 0..=12 {
      text = "start 2027-04-01\nunits feet\ngreen 1\nreference {reference * 30}\n{zone.lines().join("\n")}\nhole 2 angle {angle * 30}"
      expect is_refused(plan.parse(text)) == zone.holds(ModelHole { distance: 2, angle }, reference)
    }
  }
}

fn is_refused(written: plan.Plan) -> Bool {
  _ = course.check(written) catch course.Rejected(_) { return true }
  false
}
