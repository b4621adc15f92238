#!/bin/sh
# Runs a file far larger than any real course's through the built program, $PROGRAM.
set -eu

awk 'BEGIN {
  print "start 2027-01-01"; print "units feet"
  for (green = 1; green <= 200; green++) {
    print "green " green; print "reference " green
    for (zone = 0; zone < 50; zone++) print "steep " zone ".25 to " zone ".75 bearing 300 to 60"
    for (hole = 0; hole < 365; hole++) print "hole " hole % 50 " angle " hole % 360
  }
}' > large.txt

test "$("$PROGRAM" check large.txt)" = \
  '200 greens, 73,000 positions and 10,000 steep zones. No hole is on steep ground.'

"$PROGRAM" print large.txt 2027-01-01 --days 3650 > cards
test "$(grep -c '^Hole placements' cards)" = 3650
test "$(grep -c '365 of 365' cards)" = 2000

# On a surveyed copy, each green has eight holes at 1.1, which would round onto a ring at 1.
awk '$1 == "hole" { $2 = $2 ".1" } { print } $1 == "green" { print "steep 1 to 1 bearing 0 to 360" }' \
  large.txt > surveyed.txt
"$PROGRAM" print surveyed.txt 2027-01-01 --days 3650 --round > cards
test "$(grep -c '^Figures are rounded' cards)" = 3650
test "$(grep -c '365 of 365' cards)" = 2000
test "$(grep -c ' 1 ft' cards)" = 0
test "$(grep -c '\.1 ft' cards)" = 16000
test "$(grep -c "^Don't round" cards)" = 16000

# A steep hole on the very last line is still found.
echo 'hole 49.75 angle 220' >> large.txt
last_line=$(grep -c '' large.txt)
code=0
"$PROGRAM" print large.txt 2027-01-01 > cards 2> errors || code=$?
test "$code" = 1
test ! -s cards
grep -q "line $last_line: green 200: " errors
