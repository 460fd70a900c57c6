# sorter

Finds how hard a cross-belt sorting loop can be run, by running a carrier driver against a simulated loop that slips, changes speed and misses sensor readings. The driver measures each parcel, reserves one or two carriers, times the feed belt, recenters the parcel and fires it at its chute.

Build it with `stet build -o tmp/sorter`. `tmp/sorter --help` lists the options for the machine and the parcels.

## How hard can it run?
`sweep` finds the highest rate at each speed at which no parcel waits more than a minute to get on, and no more than 0.5% are rejected despite a good label. `--max-wait` and `--max-rejects` change those targets.

    $ tmp/sorter sweep --pack-time 15s
      Speed  Parcels an hour  Repeat laps  Rejected  Carriers in use  Limited by
    1.0 m/s            4,300          613     1.00%           98.28%  queue at the feeds
    1.5 m/s            6,500          591     1.00%           98.85%  queue at the feeds
    2.0 m/s            8,600          686     1.06%           98.37%  queue at the feeds
    2.5 m/s            9,100          948     1.39%           84.75%  rejects
    3.0 m/s            9,200        1,138     1.50%           72.21%  rejects

    The loop can take 9,200 parcels an hour, at 3.0 m/s.

A short wave can pile up in the queue, on the loop or in the chutes, at a rate that couldn't be kept up. The sweep warns of that if the feeds, the carriers or the busiest packer needed over 5% more time than the wave took to arrive. To find the rate that lasts, give it more parcels.

A sweep refuses a manifest in which more than `--max-rejects` percent of the parcels name a chute above `--chutes`, whatever their labels. It says how many do, and the highest chute that's named. `run` just rejects those parcels.

## What happens to the parcels?
`run` tries one speed and rate. This one stops the loop for a minute.

    $ tmp/sorter run --speed 3 --rate 9200 --pack-time 15s --change 30m=0 --change 31m=3
    Admitted                 20,000
    Delivered                19,695  98.47%
      on the first lap       19,089  95.44%
    Rejected                    305   1.52%
      chute full                105   0.53%
      label not read             91   0.46%
      conflicting labels        109   0.55%
    Repeat laps               1,059
      chute full                480
      label not read            379
      not recentered            199
      loop position unsure        1

    Time                    2:11:05
    Deliveries an hour        9,015
    Carriers in use          72.38%
    Longest wait            0:01:02

Both commands make up 20,000 parcels, unless you give them your own, in order of arrival. A length is from 100 to 1,200 mm, and chutes are numbered from 1. The label is optional, and is `clear`, `damaged` or `double`. Capitals don't matter, and nor do spaces around a cell.

    $ printf 'length_mm,chute,label\n300,1,\n1100,4,\n450,2,damaged\n' > tmp/wave.csv
    $ tmp/sorter run --manifest tmp/wave.csv --ledger
    parcel,length_mm,chute,fate,reason,repeat_laps,wait_ms
    1,300,1,delivered,,0,1680
    2,1100,4,delivered,,0,1700
    3,450,2,rejected,label not read,2,1720

A second `length_mm`, `chute` or `label` column is refused. Other columns are ignored, even if they share a name, and one line on standard error names them. Look there for a misspelled heading: with `labels`, every label counts as clear.

    sorter: ignored columns: "Order No", labels

A million parcels take about 3 seconds and 120 MB to run. The exit code is 2 for a wrong option or manifest.

## Limits
- **The machine's dimensions are made up,** so compare them with your own loop's.
  - Carriers are 700 mm apart, center to center. The loop's top speed is 3 m/s, it changes speed by 0.4 m/s each second, and it slips by up to 1%.
  - Parcels are 100 to 1,200 mm long, and one over 500 mm takes two carriers. The belts on the feeds and the carriers run at 2 m/s.
  - Feeds are 3.5 m apart. Customer chutes are 1.6 m wide, in facing pairs every 2.1 m.
  - By default there are 6 feeds, 40 chutes that hold 20 parcels each, and 103 carriers, which make a loop of 72 m. Options change those numbers.
- **An order that's sent in range is never lost,** and a feed's gate switch never fails.
- **A reading can be missed, but is never wrong.** The driver has no defense against wrong readings or lost orders.
- **A run's size has no limit but memory.** Running out gives exit code 102.

## How it works
    tag reader -> feeds -> scanner and gauge -> customer chutes -> reject chute -> back round

src/driver.stet runs every 5 ms, and sees the machine only through src/hardware.stet. It keeps its parcels in a fixed ring (src/ring.stet). A carrier gets its order three positions early, and then counts down on its own timer. So the driver commits to the loop's motion 5 seconds ahead (src/motion.stet), and gives no orders when it has missed too many tags to be sure of its position (src/odometer.stet). src/plant.stet is the simulated machine, and src/machine.stet has its dimensions.

## What's proved
These are about the driver's records and the orders that it gives, whatever its sensors say.
- A reservation never takes a carrier from another parcel.
- A parcel is only launched once it has a reservation at its own feed, which is for two adjacent carriers if it measured over 500 mm, and otherwise for one. Each order for it goes to all of its carriers, with the same delay and motion, and to no other carrier.
- A discharge is ordered only at the reject chute, or at the chute that the parcel is recorded as bound for. That record only comes from a scan, made while it's at the scanner's position, that found a single label naming a real chute.
- A parcel is only discharged to a customer chute if it counts as recentered. It only does once the gauge has given a reading, and its carriers have been ordered to move it back by that much.
- Each discharge to a customer chute has first booked a place there, and a chute's bookings are just the deliveries to it. A place is refused if the parcels booked, less the last reading of those packed, would fill the chute.
- Each parcel that's admitted is either in one place on the ring, or has been entered in the journal as settled exactly once.
- Each discharge settles its parcel, which then gets no more orders. No parcel is settled in any other way, and its fate names the chute that it was fired at.
- Orders only go out from a position that has a transmitter. Nothing is ordered, launched, scanned or gauged unless the driver is sure where the loop is: by its odometer, the last tag was at most 2,900 mm ago, and the carriers are at most 100 mm past their positions.

The timing margin also needs the machine to behave. It assumes that the loop slips by at most 1%, that a tag which is read is the right one, and that one is read at least every 40 laps.
- The loop is always driven as it was planned, and a new speed never alters what's been planned.
- Each update keeps the odometer within 7.65 mm of the truth, plus 1% of the distance since the last tag.
- With the odometer that close, each load and discharge is timed for a moment when the middle of the parcel's carriers is within 77 mm of the feed or the chute. The longest parcel has 100 mm to spare at each end of its carriers.

Those three are proved separately, each for one tick or one order. That they add up over a whole run, that the ring turns in step with the odometer, and that a parcel falls within its chute's mouth are only tested.

It's also proved that the options for the machine, the missed readings, the repeat laps and the sweep's targets are copied faithfully into the simulation's settings. That those settings then take effect is only tested.

A sweep is proved to give no answer if more than `--max-rejects` percent of the parcels have no chute on the loop, and its search never refuses a smaller share. The message and the exit code are only tested.

It's proved that the search at each speed judges the pile-up warning at the very rate that it finds. The rule for the warning, and that the report prints the recommended speed's, are only tested.

## What's checked on every run
That the driver's records and orders match the physical parcels isn't proved. The simulated machine knows where everything really is, and stops the program if a parcel misses its carriers or its chute, shares a carrier, is torn between two, or enters a customer chute that's wrong or full, or if an order is sent out of range. At the end, each parcel's fate and laps in the driver's accounts have to match what happened to it. It's proved that a run gives no result if either check finds a fault.

## What's only tested
- **The driver against those checks,** with generated waves, speed changes, stops and up to 90% missed readings. Other tests force the worst slip, the longest blind run and the longest parcels together. Parcels then board over 70 mm off, and still land in their chutes.
- **The simulated machine.** Its checks catch a bad driver, at the stated tolerances. Its loop slips over the whole range, each sensor misses its share of readings, and parcels board off center.
- **The command.** Each option has its effect on a run or a sweep, and a description in the help.
- **A manifest's other columns.** They change no answer, and each one that has a heading is named.
- **The sweep.** No higher rate than the one that it finds meets the targets. A rate that comes with no warning holds, to within a tenth, for a wave ten times as long.
- Measuring, that no feed is starved, that a nudge really centers a parcel, that every parcel leaves the loop in the end, reading a manifest, and the reports.
