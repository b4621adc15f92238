#!/bin/sh
# Runs eighteen greens with hundreds of dated lines, spread up to the year 9999, through $PROGRAM.
set -eu

# Each green's first hole rests for good, and every 20 years brings a closure, a pin and a patch.
awk 'BEGIN {
  print "start 2027-01-01"; print "units feet"
  for (year = 2030; year < 9999; year += 20) print "closed " year "-02-01 to " year "-02-03"
  for (green = 1; green <= 18; green++) {
    print "green " green; print "reference " green
    for (hole = 1; hole <= 30; hole++) print "hole " hole " angle " hole * 12
    print "avoid 1 to 1 bearing 0 to 360 on 2027-01-01 to 9999-12-31"
    for (year = 2010 + 20 * green; year < 9999; year += 360) {
      print "pin 40 angle 0 on " year "-06-12"
      # A patch rests for 400 years, so that it overlaps the next one on its green. No date may be
      # past the year 9999, so those that begin near it end in the same year.
      last_year = year > 9500 ? year : year + 400
      print "avoid 2 to 20 bearing 300 to 60 on " year "-05-01 to " last_year "-07-01"
    }
  }
}' > dated.txt

test "$("$PROGRAM" check dated.txt)" = \
  '18 greens, 540 positions and 0 steep zones. No hole is on steep ground.'

# These take well under a second. The limit leaves room for a slow machine.
timeout 5 "$PROGRAM" print dated.txt 9999-12-31 > last
timeout 5 "$PROGRAM" print dated.txt 9990-01-01 --days 3652 > cards
test "$(grep -c '^Hole placements' cards)" = 3649
test "$(grep -c '^Closed on' cards)" = 3
test "$(grep -c ' fixed ' cards)" = 1
test "$(grep -c ' 1 of 30' cards)" = 0

# The last card is the same alone as it is at the end of ten years.
tail -n "$(wc -l < last)" cards | cmp - last

# Rounding changes no green's position, up to the last day.
timeout 5 "$PROGRAM" print dated.txt 9990-01-01 --days 3652 --round > rounded
awk '/ ft / { print $1, $2 }' cards > positions
awk '/ ft / { print $1, $2 }' rounded | cmp - positions

# The last open day is found at once, across 3,000 closures that last nearly eight thousand years.
awk 'BEGIN {
  print "start 2027-01-01"; print "units feet"; print "closed 2027-01-02 to 6998-12-31"
  for (year = 6999; year <= 9998; year++) print "closed " year "-01-01 to " year "-12-31"
  print "green 1"; print "reference 0"; print "hole 5 angle 0"
}' > shut.txt
timeout 5 "$PROGRAM" print shut.txt $(yes 9999-01-01 | head -n 5000) > cards
test "$(grep -c 'is in the same spot' cards)" = 5000
