#!/bin/sh
# Checks the pile-up warning at each place where parcels can pile up: the feeds, the chutes and the
# loop. For these waves, a rate that comes without it has to hold for one ten times as big, to
# within a tenth. README.md has a wave for which it doesn't.
set -eu
. "$(dirname "$0")/helpers.sh"

# Prints a manifest of $1 parcels for eight chutes. Chute 1 gets $2 in each 100 beyond its share.
manifest() {
  awk -v count="$1" -v extra="$2" 'BEGIN {
    print "length_mm,chute"
    for (i = 0; i < count; i++) print (i % 7 ? 300 : 900) "," (i % 100 < extra ? 1 : 1 + i % 8)
  }'
}

# A quarter of the 55 carriers that eight chutes need.
broken=$(seq -f --broken=%.0f 1 4 55)

trusted=0
wrong=0
for extra in 0 30; do
  manifest 2000 "$extra" > small.csv
  manifest 20000 "$extra" > big.csv
  for feeds in "--max-wait 25s" "--max-wait 10m"; do
    for chutes in "--pack-time 1s" "--pack-time 5s --chute-size 5" "--pack-time 5s --chute-size 300"; do
      for loop in "" "--carriers 4000 --missed 25 --repeat-laps 20" "$broken"; do
        options="--chutes 8 $feeds $chutes $loop"
        "$PROGRAM" sweep --manifest small.csv $options > small
        if has_pile_up_warning small; then continue; fi

        "$PROGRAM" sweep --manifest big.csv $options > big
        trusted=$((trusted + 1))
        small_rate=$(recommended_rate small)
        big_rate=$(recommended_rate big)
        if [ $((10 * $big_rate)) -lt $((9 * $small_rate)) ]; then
          echo "$extra% extra, $options: $small_rate an hour, but only $big_rate for the big wave"
          wrong=$((wrong + 1))
        fi
      done
    done
  done
done

[ "$wrong" = 0 ]

# Warning about every wave would be no use either.
[ "$trusted" -ge 4 ] || { echo "only $trusted sweeps had no warning"; exit 1; }
