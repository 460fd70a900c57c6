#!/bin/sh
# Runs the built program, $PROGRAM, on the largest machine that its options allow.
set -eu

"$PROGRAM" run --parcels 50000 --feeds 64 --chutes 10000 --carriers 100000 --speed 3 \
  --rate 20000 --ledger > ledger.csv
[ "$(grep -cE ',(delivered|rejected),' ledger.csv)" = 50000 ]
