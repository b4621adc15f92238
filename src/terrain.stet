// Says whether a place on a green is steep or resting. All of the running code asks here.
import time { DayNumber }
import ./ground { Bearing, Distance }
import ./plan { Patch, Steep }

// Returns the first of the steep zones that the place is in or on the edge of.
pub fn steep_zone_at(zones: [Steep], distance: Distance, bearing: Bearing) -> read Steep? {
  zones.first_where(steep => steep.zone.covers(distance, bearing))
}

// Returns the first of the patches that's resting on this day, and that the place is in or on the
// edge of.
pub fn resting_patch_at(
  patches: [Patch],
  distance: Distance,
  bearing: Bearing,
  day: DayNumber,
) -> read Patch? {
  patches.first_where(patch => patch.days.has(day) and patch.zone.covers(distance, bearing))
}
