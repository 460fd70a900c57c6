#!/bin/sh
# Finds and relieves a busy chute with the built program, $PROGRAM, as README.md does.
set -eu
. "$(dirname "$0")/helpers.sh"

# Chute 45 gets 2,872 of the 20,000 parcels.
awk 'BEGIN {
  print "length_mm,chute"
  for (i = 0; i < 20000; i++) print "300," (i % 8 ? 1 + i % 47 : 45)
}' > busy.csv

# A packer clears 360 parcels an hour, so each of chute 45's is worth about 2,500 for the loop. The
# 0.5% that may be rejected, and what the chutes hold at the end, add a few percent.
for spares in 0 1 3; do
  packers=$((1 + spares))
  expect_rate $((2500 * packers)) $((2650 * packers)) \
    --manifest busy.csv --chutes 48 --spares "$spares"
  [ "$(tail -n 1 out)" = "Above that rate, chute 45 overflows most." ] || { cat out; exit 1; }
done
