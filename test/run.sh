#!/bin/sh
# Runs the built program, $PROGRAM, on more parcels than the other tests have time for. It exits
# with a failure if the simulated machine sees a rule broken, or the accounts don't balance.
set -eu

# Sorts $1 parcels with the remaining options, and checks that the report accounts for them all.
sort_parcels() {
  count=$1
  shift
  "$PROGRAM" run --parcels "$count" "$@" > out
  total=$(tr -d , < out | awk '/^(Delivered|Rejected) / { sum += $2 } END { print sum }')
  [ "$total" = "$count" ] || { echo "$*: $total of $count parcels are accounted for"; exit 1; }
}

# A million parcels, with the loop overloaded at its top speed.
sort_parcels 1000000 --speed 3 --rate 20000

# Long parcels have the least room for error, and missed tags use it up.
sort_parcels 50000 --speed 3 --long 100 --missed 60 --repeat-laps 10
sort_parcels 5000 --speed 0.5 --long 50 --missed 90 --chute-size 1

# An hour of stopping, crawling and speeding up, every 17 seconds.
changes=$(awk 'BEGIN {
  split("0 3 0.1 3 0.6 2", speeds)
  for (i = 0; i < 210; i++) printf "--change %ds=%s ", 17 * i, speeds[1 + i % 6]
}')
sort_parcels 10000 --long 50 --missed 30 $changes

# The same, with spares that are often full.
sort_parcels 10000 --long 50 --missed 30 --chutes 5 --spares 12 --give 5=3 --chute-size 1 $changes

# The same, with a third of the carriers broken. Then with all broken but the pair across the seam.
sort_parcels 10000 --long 50 --missed 30 $(seq -f --broken=%.0f 1 3 103) $changes
sort_parcels 2000 --long 50 --missed 30 $(seq -f --broken=%.0f 2 102) $changes

# Ten hours at a millimeter a second, where a tick's travel is only 5 micrometers.
sort_parcels 200 --missed 50 --seed 4 --change 20s=0.001 --change 10h=2.5

# The smallest machine.
sort_parcels 5000 --feeds 1 --chutes 1
