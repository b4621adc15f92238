// Compares all that the command prints with a model that calls none of its code. The model counts
// in hundredths, and puts each hole on a corner of a zone or a hundredth away from it.
import server/scenarios { run_command }
import ./helpers { with_course }

const turn = 36_000

type Length = Int where 0 <= it <= 2000
type Direction = Int where 0 <= it <= 36_000
type Width = Int where 1 <= it <= 36_000
type Nudge = Int where -1 <= it <= 1
type Day = Int where 0 <= it <= 27

data FineZone { near: Length, depth: Length, first: Direction, width: Width }

// `zone` picks one of the zones of the whole file, so it's often another green's.
data Corner { zone: u8, is_far: Bool, is_last: Bool, outward: Nudge, clockwise: Nudge }

type Zones = List<FineZone> where 1 <= it.size <= 3
type Corners = List<Corner> where 1 <= it.size <= 3

data FineGreen { number: u8, reference: Direction, zones: Zones, holes: Corners }

type Greens = List<FineGreen> where 1 <= it.size <= 3

// A place by its distance and its compass bearing.
data Place { distance: Int, bearing: Int }

fn written(hundredths: Int) -> Text {
  (whole, tenth, last) = (hundredths / 100, hundredths / 10 % 10, hundredths % 10)
  if last > 0 { "{whole}.{tenth}{last}" } else if tenth > 0 { "{whole}.{tenth}" } else { "{whole}" }
}

// Ground that's more than half a ring, but not a whole one, is written as two zones.
fn FineZone.parts(self) -> List<FineZone> {
  half = turn / 2
  if not (half < @width < turn) { return [self] }
  rest = FineZone { ..self, first: (@first + half) % turn, width: @width - half }
  [FineZone { ..self, width: half }, rest]
}

fn FineZone.line(self) -> Text {
  bearings = if @width == turn {
    "0 to 360"
  } else {
    "{written(@first)} to {written((@first + @width) % turn)}"
  }

  "steep {written(@near)} to {written(@near + @depth)} bearing {bearings}"
}

fn FineZone.holds(self, place: Place) -> Bool {
  is_within_width = (place.bearing - @first).floor_mod(turn) <= @width
  @near <= place.distance <= @near + @depth and (place.distance == 0 or is_within_width)
}

fn Corner.place(self, zones: [FineZone]) -> Place {
  zone = zones[Int(@zone) % zones.size]
  Place {
    distance: max(zone.near + (if @is_far { zone.depth } else { 0 }) + @outward, 0),
    bearing: (zone.first + (if @is_last { zone.width } else { 0 }) + @clockwise).floor_mod(turn),
  }
}

const points: List<Text> = ["N", "NE", "E", "SE", "S", "SW", "W", "NW", "N"]

fn nearest_point(bearing: Int) -> Text {
  var at = 0
  while bearing - at * 4500 >= 2250 { at += 1 }
  points[at]
}

fn nearest_multiple(hundredths: Int, step: Int) -> Int {
  var multiple = 0
  while 2 * (hundredths - multiple) >= step { multiple += step }
  multiple
}

fn FineGreen.angle_to(self, place: Place) -> Int { (place.bearing - @reference).floor_mod(turn) }

// Returns where round figures would send the crew, or none if that's steep.
fn FineGreen.paced(self, place: Place) -> Place? {
  paced = Place {
    distance: nearest_multiple(place.distance, 100),
    bearing: (@reference + nearest_multiple(@angle_to(place), 500)) % turn,
  }

  if @zones.any(zone => zone.holds(paced)) { none } else { paced }
}

fn FineGreen.figures(self, place: Place) -> Text {
  degrees = "{written(@angle_to(place))}° {written(@reference)}° {written(place.bearing)}°"
  "{written(place.distance)} m {degrees} {nearest_point(place.bearing)}"
}

// A rotation file, with the errors that it should get, or else the rows of one day's card, with and
// without rounding, and the lines that follow its legend.
data Expected {
  lines: List<Text>,
  errors: List<Text> = [],
  rows: List<Text> = [],
  rounded_rows: List<Text> = [],
  notes: Text = "Figures are rounded for pacing.\n",
  unmoved: Text = "",
  rounded_unmoved: Text = "",
}

// Returns the line for a hole that's where it was yesterday, or else nothing.
fn unmoved_line(number: Int, today: Place, yesterday: Place) -> Text {
  if today != yesterday and today.distance + yesterday.distance > 0 { return "" }
  "Green {number}'s hole is in the same spot as on the last open day.\n"
}

fn Expected.add(edit self, green: FineGreen, number: Int, all_zones: [FineZone], day: Day) {
  @lines.append(["", "green {number}  # not hole 1 angle 2"])
  first_zone_line = @lines.size + 1
  zones = green.zones.flat_map(zone => zone.parts())
  for zone in zones { @lines.push(zone.line()) }
  @lines.append(["# steep 0 to 99 bearing 0 to 360", "\treference {written(green.reference)}"])

  for at, corner in green.holes {
    place = corner.place(all_zones)
    (distance, bearing) = (written(place.distance), written(place.bearing))
    angle = written(green.angle_to(place))
    @lines.push("  hole {distance} angle {angle}")
    if zones.find_where(zone => zone.holds(place)) is some(zone_at) {
      @errors.push(
        "pins: course.txt: line {@lines.size}: green {number}: the hole at distance {distance}, compass bearing {bearing}, is in or on the edge of the steep zone on line {first_zone_line + zone_at}"
      )
    }

    if at == day % green.holes.size {
      position = "{number} {at + 1} of {green.holes.size}"
      paced = green.paced(place)
      @rows.push("{position} {green.figures(place)}")
      @rounded_rows.push("{position} {green.figures(paced else place)}")
      if paced is none {
        @notes.add("Don't round green {number}: its hole would be on steep or resting ground.\n")
      }

      if day > 0 {
        last = green.holes[(day - 1) % green.holes.size].place(all_zones)
        @unmoved.add(unmoved_line(number, place, last))
        @rounded_unmoved.add(unmoved_line(number, paced else place, green.paced(last) else last))
      }
    }
  }
}

fn rows_in(card: Str) -> List<Text> {
  card.lines().filter(line => line.contains("°")).map(line => line.words().list().join(" "))
}

fn expect_agreement(greens: [FineGreen], day: Day) {
  var expected = Expected { lines: ["units meters", "start 2027-02-01"] }
  all_zones = greens.flat_map(green => copy green.zones)
  for at, green in greens {
    expected.add(green, Int(green.number) * greens.size + at, all_zones, day)
  }

  text = expected.lines.join("\n")
  with_course(text, () => {
    command = "print course.txt 2027-02-{(day + 1).zero_pad(2)}"
    ran = run_command(command)
    rounded = run_command("{command} --round")
    expect rounded.stderr == ran.stderr and rounded.exit_code == ran.exit_code
    expect ran.stderr == expected.errors.map(error => "{error}\n").join("")
    if expected.errors.is_empty() {
      expect rows_in(ran.stdout) == expected.rows
      expect rows_in(rounded.stdout) == expected.rounded_rows
      expect ran.stdout.ends_with("to the hole.\n{expected.unmoved}\n")
      expect rounded.stdout.ends_with("to the hole.\n{expected.notes}{expected.rounded_unmoved}\n")
      expect ran.stdout.contains(" {day + 1} February 2027\n") and ran.exit_code == 0
    } else {
      expect ran.exit_code == 1 and ran.stdout == "" and rounded.stdout == ""
    }
  })
}

test "holes at the corners of zones agree with the model" (greens: Greens, day: Day)
    with scenarios {
  expect_agreement(greens, day)
}

// One steep hole hides a random file's card, so this tries each corner alone.
test "each edge is just where it's written, to the hundredth" with scenarios {
  zone = each(
    FineZone { near: 425, depth: 476, first: 1075, width: 8926 },
    FineZone { near: 450, depth: 0, first: 35_999, width: 2 },
    FineZone { near: 1, depth: 1, first: 33_951, width: 2049 },
  )

  corner = Corner {
    zone: 0,
    is_far: each(false, true),
    is_last: each(false, true),
    outward: each(-1..=1),
    clockwise: each(-1..=1),
  }

  expect_agreement([FineGreen { number: 7, reference: 27_237, zones: [zone], holes: [corner] }], 0)
}
