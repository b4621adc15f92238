# Distances are from each green's center marker.
course Heron Point
start 2026-04-06  # every green uses its first hole on this day
units yards

green 1
  reference 350                   # a compass bearing
  steep 6 to 12 bearing 340 to 20 # compass bearings, clockwise, here past north
  hole 5.5 angle 10               # an angle, clockwise from the reference
  hole 7 angle 100
  hole 8 angle 225

green 2
  reference 135
  steep 0 to 3 bearing 200 to 260
  steep 9 to 14 bearing 0 to 360  # a whole ring
  hole 6 angle 90
  hole 2.5 angle 270

green 3
  reference 272.5
  hole 4 angle 0
  hole 9 angle 120
  hole 6.5 angle 200
  hole 10 angle 315
