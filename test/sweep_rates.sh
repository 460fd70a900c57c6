#!/bin/sh
# Checks the built program's sweeps against limits that can be worked out by hand.
set -eu
. "$(dirname "$0")/helpers.sh"

# At 3 m/s, 15,428 carriers pass in an hour. A parcel takes 1.15 of them for 1.03 laps, which
# allows 13,025 parcels, and a minute's queue is worth 1% more.
expect_rate 12500 13200

# With 5 of the 103 carriers broken, 98 do that work, which allows 12,393.
expect_rate 11900 12550 --broken 10 --broken 30 --broken 50 --broken 70 --broken 90

# Forty packers who take 15 s each can clear 9,600 parcels an hour, and 1.5% may be rejected.
expect_rate 8800 9800 --pack-time 15s

# Here about 0.5% are rejected at any rate, so low rates miss the target by chance. A run at 3 m/s
# meets it at 9,800. A parcel takes 1.15 carriers for 1.31 laps, which allows 10,240.
expect_rate 9800 10400 --missed 14
