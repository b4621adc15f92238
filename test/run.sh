#!/bin/sh
# Tests the output and exit codes of the built program, $PROGRAM. It runs in an empty folder.
set -eu

# Runs a command, saves what it prints in the files out and err, and checks its exit code.
expect_exit() {
  expected_code=$1
  shift
  code=0
  "$@" > out 2> err || code=$?
  if [ "$code" != "$expected_code" ]; then
    echo "$*: expected exit code $expected_code, but got $code: $(cat err)"
    exit 1
  fi
}

expect_text() {
  grep -qF -- "$2" "$1" || { echo "expected '$2' in $1, but got: $(cat "$1")"; exit 1; }
}

cat > course.txt <<END
start 2027-04-01
units yards
green 7
  reference 350
  steep 4 to 9 bearing 340 to 20
  hole 5 angle 100
END
expect_exit 0 "$PROGRAM" check course.txt
expect_text out 'No hole is on steep ground.'

expect_exit 0 "$PROGRAM" print course.txt 2027-04-01
expect_text out '    7    1 of 1      5 yd   100°       350°      90°  E'

# With no date, it has to be allowed to read the machine's time zone.
sed 's/^start .*/start 2000-01-01/' course.txt > started.txt
expect_exit 0 "$PROGRAM" print started.txt
expect_text out 'Hole placements for'

{ cat course.txt; echo 'hole 9 angle 30'; } > steep.txt
expect_exit 1 "$PROGRAM" print steep.txt 2027-04-01
expect_text err 'line 7: green 7:'
test ! -s out

expect_exit 2 "$PROGRAM" check missing
expect_text err 'no such file or folder'

expect_exit 0 "$PROGRAM" --help
expect_text out usage
