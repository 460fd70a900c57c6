#!/bin/sh
# Checks all that the built program, $PROGRAM, prints for sweeps that are too long for other tests.
set -eu

# Checks that a sweep with these options prints what's on standard input.
expect_sweep() {
  cat > expected
  "$PROGRAM" sweep "$@" > out
  diff expected out || { echo "sweep $*"; exit 1; }
}

# With 200,000 parcels, this falls to 500 an hour.
expect_sweep --missed 14 <<END
  Speed  Parcels an hour  Repeat laps  Rejected  Carriers in use  Limited by
1.0 m/s            3,200        6,318     1.48%           93.43%  rejects
1.5 m/s            4,700        6,125     1.46%           90.81%  rejects
2.0 m/s            4,800        6,170     1.50%           69.93%  rejects
2.5 m/s            7,600        6,223     1.50%           88.44%  rejects
3.0 m/s            9,800        6,284     1.50%           95.39%  rejects

The loop can take 9,800 parcels an hour, at 3.0 m/s.
Lower rates missed a target in 9 of 10 tries, so this one may be luck.
END

# And this one to 7,500.
expect_sweep --max-wait 5s <<END
  Speed  Parcels an hour  Repeat laps  Rejected  Carriers in use  Limited by
1.0 m/s                -            -         -                -  queue at the feeds
1.5 m/s            1,600          607     1.00%           24.52%  queue at the feeds
2.0 m/s            3,900          575     1.00%           44.71%  queue at the feeds
2.5 m/s            6,300          606     1.00%           57.91%  queue at the feeds
3.0 m/s            8,700          627     1.00%           66.58%  queue at the feeds

The loop can take 8,700 parcels an hour, at 3.0 m/s.
Lower rates missed a target in 5 of 10 tries, so this one may be luck.
END

# At the next rate up, 402 rejects count against the target, and just one is "chute full".
expect_sweep --repeat-laps 0 --max-rejects 2 <<END
  Speed  Parcels an hour  Repeat laps  Rejected  Carriers in use  Limited by
1.0 m/s            4,200            0     2.97%           93.59%  rejects
1.5 m/s            6,700            0     2.90%           99.25%  queue at the feeds
2.0 m/s            8,600            0     2.88%           95.84%  rejects
2.5 m/s           10,900            0     2.91%           97.14%  rejects
3.0 m/s           11,700            0     2.90%           86.95%  rejects

The loop can take 11,700 parcels an hour, at 3.0 m/s.
Lower rates missed a target in 8 of 10 tries, so this one may be luck.
END
