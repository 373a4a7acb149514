#!/bin/sh
# Runs the built program, $PROGRAM, in an empty folder, on inputs far larger than any real one.
set -eu
. "$(dirname "$0")/expect.sh"

seq 100000 | sed 's/^/School /' > schools
printf 'School 99999\nSchool 7 = School 100000 = School 1\nSchool 512\n' > ranking
printed=$("$PROGRAM" encode schools < ranking)
"$PROGRAM" decode schools "$printed" > decoded
diff ranking decoded

expect_failure 1 'code rejected' "$PROGRAM" decode schools "${printed%?}"
expect_failure 1 'code rejected' "$PROGRAM" decode schools "$(printf '%s\377' "${printed%?}")"
expect_failure 1 'code rejected' "$PROGRAM" decode schools "$(yes ZZZZ | head -n 10000 | paste -sd- -)"
expect_failure 1 'miscopied' "$PROGRAM" decode schools "$(yes zzzz | head -n 10000 | paste -sd- -)"

cp schools everything
expect_failure 1 'it names 100000 schools' "$PROGRAM" encode schools < everything

# The same list, as if it were pasted with no-break spaces.
sed "s/ /$(printf '\302\240')/" schools > pasted
pasted_code=$("$PROGRAM" encode pasted < ranking)
"$PROGRAM" decode pasted "$pasted_code" > decoded
sed "s/School /School$(printf '\302\240')/g" ranking | diff - decoded
expect_failure 1 'code rejected' "$PROGRAM" decode schools "$pasted_code"
echo 'School 512' >> pasted
expect_failure 2 'lines 512 and 100001' "$PROGRAM" encode pasted < ranking

# A code that couldn't be written mustn't look like a success.
if [ -w /dev/full ]; then
  expect_failure 3 'the output is incomplete' sh -c '"$PROGRAM" encode schools < ranking > /dev/full'
fi

# Descriptor 4 is a pipe whose reader has gone, as when the command that prints the form has died.
mkfifo pipe
exec 3<> pipe 4> pipe 3<&-
expect_failure 3 'the output is incomplete' sh -c '"$PROGRAM" encode schools < ranking >&4'
expect_failure 3 'the output is incomplete' sh -c '"$PROGRAM" decode schools "$0" >&4' "$printed"
