// Places and shapes on a green. The numbers are exact decimals, since a float could round a hole
// off a zone's edge.

pub type Number = Decimal(2)

// A distance from a green's center marker, in the file's units.
pub type Distance = Number where it >= 0

// An angle or a compass bearing as people write it, where 0 and 360 are the same direction.
pub type Degrees = Number where 0 <= it <= 360

// A compass bearing that has been worked out, where north is always 0.
pub type Bearing = Number where 0 <= it < 360

// The ground from `near` to `far`, and from the bearing `first` clockwise to the bearing `last`.
// It wraps past north if `last` is below `first`, and is a whole ring if they're 0 and 360.
// It's only a shape: a `plan.Steep` says that one is steep, and a `plan.Patch` that one is resting.
pub data Zone { near: Distance, far: Distance, first: Degrees, last: Degrees }

// Returns how far the zone runs clockwise.
pub fn Zone.width(self) -> Degrees {
  if @last < @first { @last + 360 - @first } else { @last - @first }
}

// Writes 5.50 as 5.5, and 90.00 as 90.
pub fn short(number: Number) -> Text { number.text().without_trailing_zeros() }

// Returns the compass bearing that lies `angle` clockwise of `reference`.
pub fn compass_bearing(reference: Degrees, angle: Degrees) -> Bearing {
  claim any turns in 0..=2 {
    result.units + turns * 36_000 == reference.units + angle.units
  }

  (reference + angle) % 360
}

// Says what it means for a place to be in a zone or on its edge. It unrolls the compass into a
// line, on which the zone is one plain range, and the place's direction recurs at every full turn.
// `direction` is in hundredths of a degree clockwise from north, and may be up to two full turns.
pub spec fn touches(zone: Zone, distance: Distance, direction: Int) -> Bool {
  start = zone.first.units
  end = if zone.last < zone.first { zone.last.units + 36_000 } else { zone.last.units }
  zone.near <= distance <= zone.far
    and (distance == 0 or any turns in -2..=2 { start <= direction + turns * 36_000 <= end })
}

// Returns true if the place is in the zone or on its edge.
pub fn Zone.covers(self, distance: Distance, bearing: Bearing) -> Bool {
  claim result == touches(self, distance, bearing.units)

  if distance < @near or distance > @far { return false }

  // The center marker has no bearing. It's the corner of every zone that reaches it.
  if distance == 0 { return true }
  if @last < @first { return bearing >= @first or bearing <= @last }
  @first <= bearing <= @last or (bearing == 0 and @last == 360)
}

// Where north lies makes no difference: turning a zone and a place together changes nothing.
pub proof fn north_is_not_special(zone: Zone, distance: Distance, bearing: Bearing, turn: Degrees) {
  require not (zone.first == 0 and zone.last == 360)

  spec turned = Zone {
    ..zone,
    first: compass_bearing(zone.first, turn),
    last: compass_bearing(zone.last, turn),
  }

  claim turned.covers(distance, compass_bearing(bearing, turn)) == zone.covers(distance, bearing)
}

// All four edges belong to the zone.
pub proof fn edges_are_covered(zone: Zone, distance: Distance) {
  require zone.near <= distance <= zone.far

  claim zone.covers(distance, compass_bearing(zone.first, 0))
  claim zone.covers(distance, compass_bearing(zone.last, 0))
}
