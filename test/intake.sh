#!/bin/sh
# Runs the built program, $PROGRAM, in an empty folder, on a sheet of 100,000 families.
set -eu
. "$(dirname "$0")/expect.sh"

# Each family has the longest ranking that this list allows: 22 ranks, of which the last is a tie.
seq 0 99 | sed 's/^/School /' > schools
awk 'BEGIN {
  print "reference"
  for (family = 0; family < 100000; family++) {
    row = "2027/" family
    for (at = 0; at < 23; at++) row = row (at < 22 ? "," : " = ") "School " (family + 7 * at) % 100
    print row
  }
}' > sheet

"$PROGRAM" encode-all schools sheet --bound > codes
"$PROGRAM" decode-all schools codes --bound > rankings
sed '1s/.*/reference/; s/,,/,/' rankings | cmp - sheet

LC_ALL=C tr A-Z a-z < codes > small
"$PROGRAM" decode-all schools small --bound > from_small
cmp from_small rankings

expect_exit 1 '100000 of 100000 families' "$PROGRAM" decode-all schools codes
[ "$(grep -c 'different reference' out)" = 100000 ]

# Lost output matters more than the rows' problems.
if [ -w /dev/full ]; then
  expect_exit 3 'the output is incomplete' sh -c '"$PROGRAM" decode-all schools codes > /dev/full'
fi

# The reader goes away after the first line.
{ "$PROGRAM" encode-all schools sheet 2> err || echo $? > status; } | head -n 1 > out
[ "$(cat status)" = 3 ]

sed '2s/,/,"/; $s/$/,"x"/' sheet > misquoted
expect_failure 2 'begins on line 2 ' "$PROGRAM" encode-all schools misquoted

sed 's|^2027/[0-9]*|A1|' sheet > repeated
expect_exit 1 '100000 of 100000 families' "$PROGRAM" encode-all schools repeated
[ "$(grep -cx 'A1,,the reference is on more than one row' out)" = 100000 ]
