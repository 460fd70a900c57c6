# sorter

This command tells you how many parcels an hour a sorting loop can take, so that you know before a busy day, such as a holiday sale. It simulates the loop along with the program that controls it, which is called the driver. The simulated loop slips, changes speed and misses sensor readings, as a real one does.

The loop is a ring of **carriers**, each of which is a small belt that runs sideways. A parcel waits its turn for a **feed**, which is a belt that measures it and merges it onto one carrier, or onto two if it's long. A scanner reads its label, and its carriers move it to their middle and then fire it into the **chute** that the label names, where a **packer** takes it out.

If the chute is full or a reading was missed, the parcel stays on and goes round again, which is a **repeat lap**. If two repeat laps don't help, or its label can never be right, it's **rejected** down a chute that's kept for that. All the parcels that you give the loop are called a **wave**.

## How hard can the loop run?
Build the command with `stet build -o tmp/sorter`. The options for the machine and the parcels are listed by `tmp/sorter sweep --help` and `tmp/sorter run --help`.

Its main job is `sweep`, which finds the highest rate at each speed that meets two targets. No parcel may wait more than a minute to get on, and no more than 0.5% may be rejected despite a good label. `--max-wait` and `--max-rejects` change those targets. This sweep makes up 20,000 parcels, and gives each packer 15 seconds for a parcel.

    $ tmp/sorter sweep --pack-time 15s
      Speed  Parcels an hour  Repeat laps  Rejected  Carriers in use  Limited by
    1.0 m/s            4,300          613     1.00%           98.28%  queue at the feeds
    1.5 m/s            6,500          591     1.00%           98.85%  queue at the feeds
    2.0 m/s            8,600          686     1.06%           98.37%  queue at the feeds
    2.5 m/s            9,100          948     1.39%           84.75%  rejects
    3.0 m/s            9,200        1,138     1.50%           72.21%  rejects

    The loop can take 9,200 parcels an hour, at 3.0 m/s.
    Above that rate, chute 29 overflows most.

### Reading the table
Each row is about the best run at one speed. It has dashes if no rate met the targets there.

| Column | What it tells you |
|-|-|
| Speed | This is how fast the loop runs. A sweep tries 1 to 3 m/s, in steps of 0.5. |
| Parcels an hour | This is the highest rate that met both targets. Rates are tried in steps of 100, up to the rate at which carriers pass. |
| Repeat laps | This is how many times a parcel went round again, over the whole wave. |
| Rejected | This is the share of all parcels that were rejected. It can be above `--max-rejects`, since it includes those with a bad label or no chute on the loop, which don't count against that target. |
| Carriers in use | This is the share of carriers that left the last feed loaded, over the whole run. |
| Limited by | This is what rules out the next rate up. It's "rejects" if too many were rejected, and otherwise "queue at the feeds" if a parcel waited too long. It's "number of carriers" if the highest rate that's tried met both targets. |

### Reading the verdict
Below the table, a sweep recommends the highest rate that it found, at the slowest speed that takes it. Up to three more lines can follow.

**The line about luck.** A rate can meet the targets by chance. So at the speed that it recommends, a sweep also tries the same wave at the ten next lower rates, in steps of 100 and down to 100, and says if any misses either target.

    $ tmp/sorter sweep --missed 14 | tail -n 2
    The loop can take 9,800 parcels an hour, at 3.0 m/s.
    Lower rates missed a target in 9 of 10 tries, so this one may be luck.

**The pile-up warning** says "This wave is short enough to pile up". A wave of few parcels can pile up in the queue, on the loop or in the chutes, at a rate that couldn't be kept up. The sweep warns of that if the feeds, the carriers or the busiest packer needed over 5% more time than the wave took to arrive. A chute's packer and those of its spares count as a team, sharing their deliveries evenly, and only the working carriers share the carriers' load. To find the rate that lasts, give it more parcels.

**The chute that overflows most** is named when full chutes are what holds the rate down. You can then [relieve it with spare chutes](#finding-a-busy-chute-and-relieving-it).

## What happens to the parcels?
The other command is `run`, which tries one speed and one rate, and reports what became of the parcels. This run stops the loop for a minute, after half an hour.

    $ tmp/sorter run --speed 3 --rate 9200 --pack-time 15s --change 30m=0 --change 31m=3
    Admitted                 20,000
    Delivered                19,695  98.47%
      on the first lap       19,089  95.44%
    Rejected                    305   1.52%
      chute full                105   0.53%
      label not read             91   0.46%
      conflicting labels        109   0.55%
    Repeat laps               1,059
      chute full                480
      label not read            379
      not recentered            199
      loop position unsure        1

    Time                    2:11:05
    Deliveries an hour        9,015
    Carriers in use          72.38%
    Longest wait            0:01:02

The reasons for the rejects and for the repeat laps are listed under each. With `--ledger`, a run prints a CSV row for each parcel in place of this summary, as the next example shows.

Both commands exit with 2 for a wrong option or manifest.

## Sorting your own parcels
Both commands make up 20,000 parcels, unless you give them your own with `--manifest`. A manifest is a CSV file with a header, and then a row for each parcel in order of arrival.

| Column | What it holds |
|-|-|
| `length_mm` | The parcel's length is a whole number of millimeters, from 100 to 1,200. |
| `chute` | This is the chute that its label names. Chutes are numbered from 1. |
| `label` | The label is `clear`, `damaged` if it can't be read, or `double` if the box has two. It's clear if the cell is empty or the column is left out. |

    $ printf 'length_mm,chute,label\n300,1,\n1100,4,\n450,2,damaged\n' > tmp/wave.csv
    $ tmp/sorter run --manifest tmp/wave.csv --ledger
    parcel,length_mm,chute,fate,reason,repeat_laps,wait_ms
    1,300,1,delivered,,0,1680
    2,1100,4,delivered,,0,1700
    3,450,2,rejected,label not read,2,1720

Capitals don't matter, and nor do spaces around a cell. A row whose cells hold nothing but spaces and tabs is skipped, however many cells it has, even above the header. Line numbers in messages still count it.

A second `length_mm`, `chute` or `label` column is refused. Other columns are ignored, even if they share a name, and one line on standard error names them. Look there for a misspelled heading: with `labels`, every label counts as clear.

    sorter: ignored columns: "Order No", labels

A quoted cell can have a line break, as an address may. But two stray quotes, such as ditto marks, make one cell of all the rows between them, and those parcels are never run. So if any cell has a line break, a line on standard error says where the first such row starts.

    sorter: the row on line 3 spans several lines, so check its quotes

A sweep refuses a manifest in which more than `--max-rejects` percent of the parcels name a chute above `--chutes`, whatever their labels. It says how many do, and the highest chute that's named. `run` just rejects those parcels.

## Finding a busy chute, and relieving it
This wave has 20,000 parcels for 48 chutes, and 14% of them are for chute 45.

    $ awk 'BEGIN { print "length_mm,chute"; for (i = 0; i < 20000; i++) print "300," (i % 8 ? 1 + i % 47 : 45) }' > tmp/busy.csv
    $ tmp/sorter sweep --manifest tmp/busy.csv --chutes 48 | tail -n 2
    The loop can take 2,600 parcels an hour, at 1.0 m/s.
    Above that rate, chute 45 overflows most.

A sweep ends with that line when rejects limit the speed that it recommends, and at the next rate up, "chute full" at all chutes together makes up at least half of the rejects that count against `--max-rejects`. To see every chute at the rate that you want, use `run --by-chute`. It prints CSV in place of the summary, and can't be used with `--ledger`.

    $ tmp/sorter run --manifest tmp/busy.csv --chutes 48 --rate 10500 --by-chute | sed -n '1p;45,47p'
    chute,serves,delivered,turned_away,rejected_full
    44,44,372,0,0
    45,45,734,7035,2138
    46,46,372,0,0

`turned_away` counts each time that the chute was tried for a parcel and counted as full. `rejected_full` counts the parcels labeled for it that were rejected as "chute full", so it's 0 for a spare.

`--spares` adds chutes to the loop, each with its own packer, numbered on from `--chutes`. Each spare serves one ordinary chute, and a parcel goes down the first one with room, of its own and that chute's spares. Here chute 45 gets all three.

    $ tmp/sorter run --manifest tmp/busy.csv --chutes 48 --rate 10500 --spares 3 --by-chute | sed -n '1p;46p;50,$p'
    chute,serves,delivered,turned_away,rejected_full
    45,45,707,3153,99
    49,45,702,2451,0
    50,45,690,1761,0
    51,45,674,1087,0
    $ tmp/sorter sweep --manifest tmp/busy.csv --chutes 48 --spares 3 | tail -n 2
    The loop can take 10,500 parcels an hour, at 2.5 m/s.
    Above that rate, chute 45 overflows most.
    $ tmp/sorter sweep --manifest tmp/busy.csv --chutes 48 --spares 6 | tail -n 1
    The loop can take 15,200 parcels an hour, at 3.0 m/s.

Spares go out one at a time, each to the chute with the most clear-labeled parcels per chute, counting itself and its spares so far. To choose for yourself, `--give 45=2` gives chute 45 exactly two, and `--give 45=0` gives it none. It can be repeated, and the rest go to the chutes that it doesn't name. A spare that nobody gets stays idle, and its `serves` is empty.

Labels stay as they are, and a number above `--chutes` is still "no such chute". With spares, the ledger has a last column, `delivered_to`, for the chute that each parcel went down.

## What do broken carriers cost?
Both commands take `--broken N`, which can be repeated. Carrier N then rides round empty for the whole run, and the feeds use the next free carrier that works. Its tag is still read.

Carriers are numbered from 1, in the order that they pass the tag reader. Carrier 1 is at the reader when a run starts, and carrier 2 comes next. The default loop has 103, and more feeds, chutes or spares add to that. Here five broken ones cost 600 parcels an hour, which is about their share of the loop.

    $ tmp/sorter sweep | tail -n 1
    The loop can take 12,900 parcels an hour, at 3.0 m/s.
    $ tmp/sorter sweep --broken 10 --broken 30 --broken 50 --broken 70 --broken 90
      Speed  Parcels an hour  Repeat laps  Rejected  Carriers in use  Limited by
    1.0 m/s            4,100          604     1.00%           93.77%  queue at the feeds
    1.5 m/s            6,200          567     1.00%           94.15%  queue at the feeds
    2.0 m/s            8,200          609     1.00%           93.74%  queue at the feeds
    2.5 m/s           10,300          576     1.00%           93.56%  queue at the feeds
    3.0 m/s           12,300          613     1.02%           93.62%  queue at the feeds

    The loop can take 12,300 parcels an hour, at 3.0 m/s.

A sweep tries the same speeds and rates as it does with none broken, and "Carriers in use" counts a broken carrier as an empty one. Where the packers are the limit, broken carriers cost less: with `--pack-time 15s`, the same five only take the rate from 9,200 to 9,100.

`--broken` is refused if it names a carrier twice, or one that the loop doesn't have, or leaves none working. For a number that's too high, the message says how many carriers there are.

## How long does it take?
A million parcels take about 3 seconds and 120 MB to run. A sweep makes many runs, so it can take much longer.

A sweep of 100,000 parcels or more that isn't refused says this on standard error, before it starts searching.

    sorter: a sweep of this many parcels can take minutes

A sweep tries every rate from the top down and skips none, but gives up on a run as soon as it has missed a target. So it's slow when the answer is a low rate or none, since more rates are tried and a low one takes longer to simulate. It's slowest when those runs only miss near their end. These times are on four cores.

| Sweep | Its answer | Time |
|-|-|-|
| `sweep` | 12,900 an hour | 0.3 seconds |
| `sweep --parcels 100000` | 12,800 an hour | 1 second |
| `sweep --parcels 1000000`, which needs 550 MB | 12,800 an hour | 9 seconds |
| `sweep --parcels 100000 --repeat-laps 0` | no rate | 30 seconds |
| `sweep --parcels 200000 --missed 14` | 500 an hour | 1.9 minutes |
| `sweep --parcels 1000000 --max-wait 3s` | no rate | 2.2 minutes |
| `sweep --parcels 1000000 --repeat-laps 0` | no rate | 5 minutes |
| A million parcels that end with a bulk order for one chute | 700 an hour | 8.6 minutes |
| 2,000 parcels on a huge loop that's mostly broken | no rate | 3.6 minutes |

These commands make the last two. The huge loop's wave is short, so it gets no notice.

    $ awk 'BEGIN { print "length_mm,chute"; for (i = 0; i < 1000000; i++) print "300," (i < 990000 ? 1 + i % 40 : 7) }' > tmp/late.csv
    $ tmp/sorter sweep --manifest tmp/late.csv
    $ tmp/sorter sweep --feeds 64 --chutes 10000 --carriers 100000 --parcels 2000 $(seq -f --broken=%.0f 1 80000)

## Limits
- **Even with no warning, a longer wave can need a lower rate.** With the odd carriers from 3 to 101 broken, a sweep recommends 800 an hour with no warning, and 400 with `--parcels 200000`.
- **A wave with a long parcel is refused if no two adjacent carriers work,** since a parcel over 500 mm could then never get on. The last carrier is adjacent to carrier 1. A wave of only short parcels still runs.
- **A manifest must be UTF-8 and valid CSV, even in ignored columns.** So a Latin-1 export is refused for an accent in a customer's name, and `12" pizza` has to be written `"12"" pizza"`.
- **A column with no heading is ignored in silence,** whatever its cells hold.
- **More feeds make a longer loop, and can lower the rate at low speeds.** At 1.0 m/s, `sweep --feeds 64` finds 3,800 an hour, where 6 feeds take 4,300.
- **The machine's dimensions are made up,** so compare them with your own loop's.
  - Carriers are 700 mm apart, center to center. The loop's top speed is 3 m/s, it changes speed by 0.4 m/s each second, and it slips by up to 1%.
  - Parcels are 100 to 1,200 mm long, and one over 500 mm takes two carriers. The belts on the feeds and the carriers run at 2 m/s.
  - Feeds are 3.5 m apart. Customer chutes are 1.6 m wide, in facing pairs every 2.1 m.
  - By default there are 6 feeds, 40 chutes that hold 20 parcels each, and 103 carriers, which make a loop of 72 m. Options change those numbers.
  - Spares are laid out like any other customer chutes, so they lengthen the loop. There can be 10,000 customer chutes in all.
- **An order that's sent in range is never lost,** and a feed's gate switch never fails.
- **A reading can be missed, but is never wrong.** The driver has no defense against wrong readings or lost orders.
- **A run's size has no limit but memory.** Running out gives exit code 102.

## How it works
    tag reader -> feeds -> scanner and gauge -> customer chutes -> reject chute -> back round

The driver, in src/driver.stet, runs every 5 ms, and sees the machine only through src/hardware.stet. It keeps its parcels in a fixed ring (src/ring.stet). It knows where the loop is from a tag on each carrier, and the gauge tells it how far off center a parcel is. A carrier gets its order from a transmitter three positions early, and then counts down on its own timer. So the driver commits to the loop's motion 5 seconds ahead (src/motion.stet), and gives no orders when it has missed too many tags to be sure of its position (src/odometer.stet).

The simulated machine is src/plant.stet, and src/machine.stet has its dimensions. src/simulation.stet runs the driver against it, src/sweep.stet searches among such runs, and src/report.stet puts the results into words.

Before a run, src/manifest.stet reads the parcels, src/options.stet turns the command line into settings, and src/spares.stet chooses the chute that each spare serves. The refusals that depend on several options, or on the wave, are in src/options/refusals.stet.

Each module's tests are beside it. The tests of the whole command are in src/command/, with a file for each subject, and the scripts in test/ try the built program.

## What's proved
The proofs, which `stet prove` checks, hold for every input. They say what the driver never does. They don't say that it delivers a parcel whenever it could, or that a sweep's rate is right. Those are [only tested](#whats-only-tested).

**The driver.** These are about its records and the orders that it gives, whatever its sensors say.
- A reservation never takes a carrier from another parcel.
- A broken carrier is never reserved for a parcel, and never gets an order.
- A parcel is only launched once it has a reservation at its own feed. That's for two adjacent carriers if it measured over 500 mm, and otherwise for one.
- Each order for a parcel goes to all of its carriers, with the same delay and motion, and to no other carrier.
- A parcel is only discharged to a customer chute if the scanner found a single label on it, naming an ordinary chute. It then goes to that chute or one of that chute's spares, so an idle spare gets nothing. Any other discharge is at the reject chute.
- A parcel is only discharged to a customer chute once the gauge has read how far off center it is, and its carriers have been ordered to move it back by that much.
- Each discharge to a customer chute, ordinary or spare, first books a place there. A place is refused if the parcels booked, less those known to be packed, already fill the chute.
- Each parcel that's admitted is either in one place on the ring, or has been recorded exactly once as delivered or rejected.
- That record is made just when the parcel is discharged, and names the chute that it was fired at. The parcel then gets no more orders.
- Orders only go out from a position that has a transmitter.
- Nothing is ordered, launched, scanned or gauged unless the driver is sure where the loop is. That means that, by its odometer, the last tag was at most 2,900 mm ago, and the carriers are at most 100 mm past their positions.

**The timing margin.** Each of these is proved by itself, for one tick or one order. They assume that the loop slips by at most 1%, that a tag which is read is the right one, and that one is read at least every 40 laps.
- The loop is always driven as it was planned, and a new speed never alters what's been planned.
- Each update keeps the odometer within 7.65 mm of the truth, plus 1% of the distance since the last tag.
- With the odometer that close, each load and discharge is timed for a moment when the middle of the parcel's carriers is within 77 mm of the feed or the chute. The longest parcel has 100 mm to spare at each end of its carriers.

**The options.** These are about a run's settings.
- The options for the machine, the missed readings, the repeat laps and the sweep's targets are copied faithfully into the settings.
- Just the carriers that `--broken` names are marked as broken.
- `--broken` is never accepted if it has a repeat or a number that's too high, leaves none working, or leaves no adjacent pair for a wave with a long parcel.
- When the spares are shared out, a chute that's given a number gets exactly that many. No spare is left idle while a chute that wasn't given a number has clear-labeled parcels.

**The reports.** These are about the figures, before they're printed.
- Each chute's `delivered` and `rejected_full` match the parcels' recorded fates. They add up to the number delivered and the number rejected as "chute full".
- At each speed, a chute is picked as overflowing just when rejects are the limit, and "chute full" makes up at least half of those that count at the next rate up.
- The chute that overflows most is the one with the highest `rejected_full`, and the lowest numbered in a tie.
- A sweep gives no answer if more than `--max-rejects` percent of the parcels have no chute on the loop. That check never refuses a smaller share.
- A sweep of 100,000 parcels or more says that it can take minutes, once, before it searches. A shorter one, one that's refused and a run never do.
- A sweep recommends a rate just when it has found one at some speed.
- A sweep counts a miss among the lower rates just when, at the recommended speed, its run of one of the ten next lower rates is given up.
- At each speed, the pile-up warning is judged at the very rate that's found.

**Manifests.** A row that's skipped as blank has no line break in any of its cells.

## What's checked on every run
That the driver's records and orders match the physical parcels isn't proved. The simulated machine knows where everything really is, and stops the program if a parcel misses its carriers or its chute, shares a carrier, is torn between two, or enters a customer chute that's full or doesn't serve its label, or if an order is sent out of range or to a broken carrier. A parcel that's put on a broken carrier counts as missing its carriers. At the end, the driver's accounts have to match where each parcel landed and how many laps it made.

It's proved that a run gives no result if either check finds a fault. Neither check looks at the reason that's given for a reject or a repeat lap.

## What's only tested
These are tried on chosen and generated inputs, by `stet test --scripts`.

- **The driver passes those checks** with generated waves, spares, broken carriers, speed changes, stops and up to 90% missed readings. It measures parcels correctly, starves no feed, really centers a parcel when it nudges it, and gets every parcel off the loop in the end.
- **The timing margin holds over a whole run.** The three proved parts add up, the ring turns in step with the odometer, and a parcel falls within its chute's mouth. Some tests force the worst slip, the longest blind run and the longest parcels together. Parcels then board over 70 mm off, and still land in their chutes.
- **Rejects and repeat laps happen when they should,** with the right reason. A parcel with nothing in its way is delivered on its first lap.
- **The checks on every run find the faults.** The simulated machine catches a bad driver, at the stated tolerances. Its loop slips over the whole range, each sensor misses its share of readings, and parcels board off center.
- **Each option has its effect** on a run or a sweep, and a description in the help. The messages and exit codes are right, and so is the choice of which mistake to report when there are several.
- **The reports print their figures correctly.** The rows of `--by-chute`, with `turned_away`, agree with the ledger and the summary on generated runs.
- **Spares work as described.** `--give` is read correctly, the other spares go by demand, and they're numbered in order. A parcel takes the first chute with room, and the lower of a facing pair.
- **Broken carriers work as described.** Each number names the right carrier on the simulated loop, and a `--broken` list with no mistake is accepted. A feed takes the next free carrier that works, and a long parcel gets its turn at the only working pair. A broken carrier's tag is still read.
- **A manifest is read correctly.** Other columns change no answer, and each one that has a heading is named. Blank rows change nothing but the line numbers in messages. The first row with a line break in a cell is named, by the line on which it starts.
- **A sweep finds the right rate.** That rate meets the targets, and no higher one does. A run is given up just when it misses a target, and the right speed is recommended.
- **A sweep's verdict is right.** The line about luck comes just when one of the ten next lower rates misses a target, and its numbers match whole runs at those rates. The pile-up warning follows its rule, and the chute that's named comes from the right speed and rate.
