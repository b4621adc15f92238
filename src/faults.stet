// The kinds of mistake that a plan can have, and how each one is worded.
import time { Date, DayNumber }
import ./ground { Bearing }
import ./plan { Hole, Mistake, Patch, Steep }

pub type Problem =
  | no_reference
  | no_holes
  | too_steep(hole: Hole, bearing: Bearing, steep: Steep)
  | steep_pin(hole: Hole, bearing: Bearing, steep: Steep)
  | resting_pin(hole: Hole, bearing: Bearing, patch: Patch)
  | no_free_position(day: DayNumber)
  | second_pin(day: DayNumber, first_line: Int)
  | before_start(last: DayNumber, start: Date)

pub data Fault { green: Int?, line: Int, problem: Problem }

pub fn Fault.mistake(self) -> Mistake {
  claim result.line == @line and result.green == @green

  reason = match @problem {
    :no_reference => "no reference; add its compass bearing on a line like \"reference 350\""
    :no_holes => "no holes; add one on a line like \"hole 5.5 angle 90\""
    :too_steep(hole, bearing, steep) =>
      "the hole {touching(hole, bearing)} the steep zone on line {steep.line}"
    :steep_pin(hole, bearing, steep) =>
      "the pin {touching(hole, bearing)} the steep zone on line {steep.line}"
    :resting_pin(hole, bearing, patch) =>
      "the pin {touching(hole, bearing)} the resting patch on line {patch.line}"
    :no_free_position(day) =>
      "no position is free on {Date.from_day_number(day)}, since every hole is in a resting patch"
    :second_pin(day, first_line) =>
      "{Date.from_day_number(day)} already has a pin, on line {first_line}"
    :before_start(last, start) => "this ends on {Date.from_day_number(last)}, before the rotation starts on {start}; is the year right?"
  }

  Mistake { line: @line, green: @green, reason }
}

fn touching(hole: Hole, bearing: Bearing) -> Text {
  "at distance {ground.short(hole.distance)}, compass bearing {ground.short(bearing)}, is in or on the edge of"
}
