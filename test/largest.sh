#!/bin/sh
# Runs the built program, $PROGRAM, on the largest machine that its options allow.
set -eu

"$PROGRAM" run --parcels 50000 --feeds 64 --chutes 10000 --carriers 100000 --speed 3 \
  --rate 20000 --ledger > ledger.csv
[ "$(grep -cE ',(delivered|rejected),' ledger.csv)" = 50000 ]

# The same loop, with a third of its carriers broken.
"$PROGRAM" run --parcels 50000 --feeds 64 --chutes 10000 --carriers 100000 --speed 3 \
  --rate 20000 --ledger $(seq -f --broken=%.0f 1 3 100000) > ledger.csv
[ "$(grep -cE ',(delivered|rejected),' ledger.csv)" = 50000 ]

# The same loop, with half of it spares and then nearly all. Every chute has a row, and the rows
# account for the parcels that the summary does.
for chutes in 5000 1; do
  set -- run --parcels 15000 --feeds 64 --chutes "$chutes" --spares $((10000 - chutes)) \
    --carriers 100000 --speed 3 --rate 20000 --chute-size 1 --pack-time 100h --repeat-laps 0
  rows=$("$PROGRAM" "$@" --by-chute |
    awk -F, 'NR > 1 { delivered += $3; full += $5 } END { print NR - 1, delivered, full }')
  summary=$("$PROGRAM" "$@" | tr -d , |
    awk '/^Delivered/ { delivered = $2 } /chute full.*%/ { full = $3 } END { print delivered, full + 0 }')
  [ "$rows" = "10000 $summary" ] || { echo "$*: the rows have $rows, and the summary $summary"; exit 1; }
done
