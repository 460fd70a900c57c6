#!/bin/sh
# Checks the pile-up warning at each place where parcels can pile up: the feeds, the chutes and the
# loop. For these waves, a rate that comes without it has to hold for one ten times as long, to
# within a tenth. README.md has a wave for which it doesn't.
set -eu

# Prints a manifest of $1 parcels for eight chutes. Chute 1 gets $2 in each 100 beyond its share.
manifest() {
  awk -v count="$1" -v extra="$2" 'BEGIN {
    print "length_mm,chute"
    for (i = 0; i < count; i++) print (i % 7 ? 300 : 900) "," (i % 100 < extra ? 1 : 1 + i % 8)
  }'
}

rate_in() { tr -d , < "$1" | awk '/^The loop can take/ { print $5 }'; }

# A quarter of the 55 carriers that eight chutes need.
broken=$(seq -f --broken=%.0f 1 4 55)

trusted=0
wrong=0
for extra in 0 30; do
  manifest 2000 "$extra" > short.csv
  manifest 20000 "$extra" > long.csv
  for feeds in "--max-wait 25s" "--max-wait 10m"; do
    for chutes in "--pack-time 1s" "--pack-time 5s --chute-size 5" "--pack-time 5s --chute-size 300"; do
      for loop in "" "--carriers 4000 --missed 25 --repeat-laps 20" "$broken"; do
        options="--chutes 8 $feeds $chutes $loop"
        "$PROGRAM" sweep --manifest short.csv $options > short
        if grep -q 'wave is short' short; then continue; fi

        "$PROGRAM" sweep --manifest long.csv $options > long
        trusted=$((trusted + 1))
        if [ $((10 * $(rate_in long))) -lt $((9 * $(rate_in short))) ]; then
          echo "$extra% extra, $options: $(rate_in short) an hour, but only $(rate_in long) for long"
          wrong=$((wrong + 1))
        fi
      done
    done
  done
done

[ "$wrong" = 0 ]

# Warning about every wave would be no use either.
[ "$trusted" -ge 4 ] || { echo "only $trusted sweeps had no warning"; exit 1; }
