#!/bin/sh
# Finds and relieves a busy chute with the built program, $PROGRAM, as README.md does.
set -eu

# Chute 45 gets 2,872 of the 20,000 parcels.
awk 'BEGIN {
  print "length_mm,chute"
  for (i = 0; i < 20000; i++) print "300," (i % 8 ? 1 + i % 47 : 45)
}' > busy.csv

# A packer clears 360 parcels an hour, so each of chute 45's is worth about 2,500 for the loop. The
# 0.5% that may be rejected, and what the chutes hold at the end, add a few percent.
for spares in 0 1 3; do
  "$PROGRAM" sweep --manifest busy.csv --chutes 48 --spares "$spares" > out
  rate=$(tr -d , < out | awk '/^The loop can take/ { print $5 }')
  packers=$((1 + spares))
  [ "$rate" -ge $((2500 * packers)) ] && [ "$rate" -le $((2650 * packers)) ] || { cat out; exit 1; }
  [ "$(tail -n 1 out)" = "Above that rate, chute 45 overflows most." ] || { cat out; exit 1; }
  if grep 'wave is short' out; then exit 1; fi
done
