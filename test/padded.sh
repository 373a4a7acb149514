#!/bin/sh
# Runs the built program, $PROGRAM, in an empty folder, on sheets of 5,000 families that are padded
# to about 82 MB. Padding mustn't change an answer, or take the program past 400 MB.
set -eu

if ! env time -f %M -o peak true 2> err; then
  echo 'GNU time is needed to read the peak memory' > "$SKIP_FILE"
  exit 0
fi

printf 'Elm Park\nOak Hill\nRiverside\n' > schools
{ echo reference; seq 5000 | sed 's/$/,Oak Hill,Riverside = Elm Park/'; } > sheet
"$PROGRAM" encode-all schools sheet --bound > codes
"$PROGRAM" decode-all schools codes --bound > rankings

# Takes a command, its sheet and its answer, and then a filter that pads the sheet.
expect_same_answer() {
  command=$1
  plain=$2
  answer=$3
  shift 3
  "$@" < "$plain" > padded
  env time -f %M -o peak "$PROGRAM" "$command" schools padded --bound > out
  cmp out "$answer"
  if [ "$(cat peak)" -ge $((400000000 / 1024)) ]; then
    echo "$command took $(cat peak) KiB for a sheet with this padding: $*"
    exit 1
  fi
}

# Adds $1 to the end of each row, $2 times.
pad_rows() {
  awk -v unit="$1" -v count="$2" '
    BEGIN { while (count-- > 0) padding = padding unit }
    { print $0 padding }'
}

expect_same_answer encode-all sheet codes pad_rows , 16381
expect_same_answer decode-all codes rankings pad_rows , 16381
