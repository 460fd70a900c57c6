#!/bin/sh
# The built program, $PROGRAM, has to say that a sweep of 100,000 parcels or more can take minutes.
set -eu

notice="sorter: a sweep of this many parcels can take minutes"

# Checks that the command with the remaining arguments prints just $1 on standard error.
expect_errors() {
  expected=$1
  shift
  "$PROGRAM" "$@" > out 2> errors
  [ "$(cat errors)" = "$expected" ] || { echo "$*: standard error has '$(cat errors)'"; exit 1; }
}

expect_errors "" sweep --parcels 99999
expect_errors "" run --parcels 100000
expect_errors "$notice" sweep --parcels 100000
diff - out <<END
  Speed  Parcels an hour  Repeat laps  Rejected  Carriers in use  Limited by
1.0 m/s            4,200        3,076     1.04%           96.74%  queue at the feeds
1.5 m/s            6,400        3,079     1.04%           98.32%  queue at the feeds
2.0 m/s            8,500        3,035     1.04%           97.86%  queue at the feeds
2.5 m/s           10,700        3,024     1.04%           98.51%  queue at the feeds
3.0 m/s           12,800        3,374     1.08%           98.55%  queue at the feeds

The loop can take 12,800 parcels an hour, at 3.0 m/s.
END

# With a manifest, it's the rows that count.
awk 'BEGIN { print "length_mm,chute,id"; for (i = 0; i < 100000; i++) print "300," 1 + i % 40 "," }' \
  > big.csv
head -n 4 big.csv > small.csv
ignored="sorter: ignored columns: id"
expect_errors "$ignored" sweep --manifest small.csv --parcels 100000
expect_errors "$(printf '%s\n' "$ignored" "$notice")" sweep --manifest big.csv

# Checks that a sweep with the remaining options is refused, saying $1, and gives no notice.
expect_refusal() {
  complaint=$1
  shift
  code=0
  "$PROGRAM" sweep "$@" > out 2> errors || code=$?
  [ "$code" = 2 ] && [ ! -s out ] && grep -q "$complaint" errors && ! grep -q minutes errors ||
    { echo "$*: exit code $code, and standard error has '$(cat errors)'"; exit 1; }
}

awk 'BEGIN { print "length_mm,chute"; for (i = 0; i < 100000; i++) print "300,41" }' > strays.csv
expect_refusal "no chute for 100000" --manifest strays.csv
expect_refusal "the loop has 103 carriers" --parcels 100000 --broken 104

# This one would take minutes, so it's stopped once the notice has come.
mkfifo pipe
timeout 30 "$PROGRAM" sweep --parcels 1000000 --repeat-laps 0 > out 2> pipe &
sweep=$!
first=$(head -n 1 pipe)
kill "$sweep" || true
wait "$sweep" || true
[ "$first" = "$notice" ] && [ ! -s out ] || { echo "the notice didn't come first"; exit 1; }
