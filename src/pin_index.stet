// Indexes a green's pins by their day. Every card asks each green whether it has a pin, and a green
// may have one for every day of many years, so looking through its list each time would be slow.
import time { DayNumber }
import ./plan { Hole, Pin }

pub type PinByDay = Map<DayNumber, Hole>

// The map has every pin's day, and nothing but pins.
pub spec fn is_index_of(pin_by_day: PinByDay, pins: [Pin]) -> Bool {
  (every pin in pins { pin_by_day.has(pin.day) })
    and every day, hole in pin_by_day { pins.has(Pin { hole, day }) }
}

pub fn index_of(pins: [Pin]) -> PinByDay {
  claim is_index_of(result, pins)

  Map.of(pins, pin => (pin.day, pin.hole))
}
