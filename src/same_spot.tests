// Reads a run of printed cards as the crew would, and holds each one's lines about unmoved holes
// against its own table and the last one. Files are drawn from a few places that are easily
// confused.
import server/scenarios { run_command }
import ./helpers { with_course }

const day_count = 10
const distances: [Str; 4] = ["0", "0.4", "5.6", "6.4"]
const angles: [Str; 4] = ["0", "1", "90", "360"]

type Day = Int where 0 <= it <= 7
type Choice = Int where 0 <= it <= 3
type Few<T> = List<T> where it.size <= 3

data Span { last: Day, extra: Choice }
data Spot { distance: Choice, angle: Choice }
data DrawnPin { spot: Spot, day: Day }
data DrawnGreen { hole: Spot, more_holes: Few<Spot>, pins: Few<DrawnPin>, rests: Few<Span> }

fn date(day: Int) -> Text { "2027-04-{day + 20}" }

// A span may begin before the start, which is day 0.
fn Span.text(self) -> Text { "{date(@last - @extra)} to {date(@last)}" }

fn Spot.text(self) -> Text { "{distances[@distance]} angle {angles[@angle]}" }

// No hole is in the patch, so the file is accepted, but on its days it stops some from being
// rounded.
fn DrawnGreen.text(self, number: Int) -> Text {
  var text = "green {number}\nreference 359\nhole {@hole.text()}\n"
  for hole in @more_holes { text.add("hole {hole.text()}\n") }
  for span in @rests { text.add("avoid 6 to 6 bearing 0 to 360 on {span.text()}\n") }
  for day, spot in Map.of(@pins, pin => (pin.day, pin.spot)) {
    text.add("pin {spot.text()} on {date(day)}\n")
  }

  text
}

data Row { green: Text, distance: Text, compass: Text }

fn rows_in(card: Str) -> List<Row> {
  card.lines().filter(line => line.contains("°")).map(line => {
    words = line.words().list()
    Row { green: words[0], distance: words[words.size - 6], compass: words[words.size - 2] }
  })
}

fn same_spot_lines(rows: [Row], earlier: [Row]) -> Text {
  var lines = ""
  for row in rows {
    last = earlier.first_where(other => other.green == row.green) else continue
    if row == last or (row.distance == "0" and last.distance == "0") {
      lines.add("Green {row.green}'s hole is in the same spot as on the last open day.\n")
    }
  }

  lines
}

test "a card says that a hole is in the same spot exactly when it is" (
  closures: Few<Span>,
  greens: [DrawnGreen; 2],
  is_rounded: Bool,
) with scenarios {
  closed = closures.map(span => "closed {span.text()}\n").join("")
  text = "start {date(0)}\nunits feet\n{closed}{greens[0].text(9)}{greens[1].text(2)}"
  command = if is_rounded { "print --round course.txt" } else { "print course.txt" }
  with_course(text, () => {
    ran = run_command("{command} {date(0)} --days {day_count}")
    cards = ran.stdout.split_text("- ".repeat(35) + "-\n\n")
    expect cards.size == day_count

    var earlier = List<Row>()
    for at, card in cards {
      rows = rows_in(card)
      lines = same_spot_lines(rows, earlier)
      expect card.ends_with("{lines}\n") and card.count("same spot") == lines.count("same spot")
      expect run_command("{command} {date(at)}").stdout == card
      if not rows.is_empty() { earlier = rows }
    }
  })
}
