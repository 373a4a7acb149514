#!/bin/sh
# Runs the built program, $PROGRAM, in an empty folder, on sheets of 5,000 families that are padded
# to about 82 MB. Padding mustn't change an answer, or take the program past 400 MB.
set -eu

if ! env time -f %M -o peak true 2> err; then
  echo 'GNU time is needed to read the peak memory' > "$SKIP_FILE"
  exit 0
fi

printf 'Elm Park\nOak Hill\nRiverside\n' > schools
{ echo reference; seq 5000 | sed 's/$/,Oak Hill,Riverside = Elm Park/'; } > sheet
"$PROGRAM" encode-all schools sheet --bound > codes
"$PROGRAM" decode-all schools codes --bound > rankings

failures=0

# Takes a command, its sheet and its answer, and then a filter that pads the sheet.
expect_same_answer() {
  command=$1
  plain=$2
  answer=$3
  shift 3
  "$@" < "$plain" > padded
  env time -f %M -o peak "$PROGRAM" "$command" schools padded --bound > out
  cmp out "$answer"
  if [ "$(cat peak)" -ge $((400000000 / 1024)) ]; then
    echo "$command took $(cat peak) KiB for a sheet with this padding: $*" | cut -c -100
    failures=$((failures + 1))
  fi
}

# Adds $1 to the end of each row, $2 times.
pad_rows() {
  awk -v unit="$1" -v count="$2" '
    BEGIN { while (count-- > 0) padding = padding unit }
    { print $0 padding }'
}

# Adds $2 rows of $1 before each row.
add_rows() {
  awk -v unit="$1" -v count="$2" '
    BEGIN { while (count-- > 0) padding = padding unit "\n" }
    { print padding $0 }'
}

try_padding() {
  expect_same_answer encode-all sheet codes "$@"
  expect_same_answer decode-all codes rankings "$@"
}

# Each way of writing a blank cell, and then each way of writing a blank row.
try_padding pad_rows , 16381
try_padding pad_rows ', ' 8190
try_padding pad_rows ',""' 5460
try_padding pad_rows ',\302\240' 5460
try_padding pad_rows ',"\n"' 4095
try_padding add_rows '' 16381
try_padding add_rows '\t\r' 5460
try_padding add_rows '""' 5460
try_padding add_rows ,,,,,,,,, 1638
try_padding add_rows "$(echo | pad_rows , 16383)" 1
[ "$failures" = 0 ]
