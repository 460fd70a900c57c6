# Reviews

## 2027-01-09, at 5ef7e77
One bug, in what a sweep promises of a longer wave. No parcel was lost or missorted, and nothing panicked.

### Bug: a rate with no warning can fail for a wave ten times as long
README.md says "A rate that comes with no warning holds, to within a tenth, for a wave ten times as long". So the right answer to each input below is a warning, or a rate that holds that well. The program gave neither.

| Input, with the default 20,000 parcels | What it recommends, with no warning | With `--parcels 200000` |
|-|-|-|
| `sweep --max-wait 5s` | 8,700 an hour | 7,500 |
| `sweep --max-rejects 0 --missed 3` | 11,400 an hour | "No rate that was tried meets the targets." |
| `sweep $(seq -f --broken=%.0f 3 2 101)` | 800 an hour | 400 |

The first falls by over a tenth with each of seeds 1 to 4. The last has the default targets, and leaves just carriers 102, 103, 1 and 2 adjacent. With the default targets and 5 to 60 carriers broken at random, the rate held to within 2%.

### For the owner to decide
- **A long parcel with no two adjacent carriers working** is still the open question in NOTES.md. One such parcel has the whole wave refused, with a clear message.
- **A column with no heading is ignored in silence,** as rule 9 allows. With `length_mm,chute,` over `300,1,damaged`, the parcel is delivered as clear, and nothing is said. Should a filled cell under a blank heading be named too?
- **Ditto marks in an ignored column drop parcels.** With `length_mm,chute,note` over the rows `300,1,gift`, `300,2,"`, `300,3,"` and `300,4,`, the parcel for chute 3 is never admitted, and only `note` is named as ignored. That's valid CSV, for a cell with a line break, and a spreadsheet wouldn't write it. Should such a cell get a warning?
- **A manifest that isn't UTF-8 is refused,** with no line number, even if the only such byte is in an ignored column, as in a Latin-1 export of customers' names. README.md doesn't give the encoding.
- **A sweep of a huge loop that's mostly broken is slow.** `sweep --feeds 64 --chutes 10000 --carriers 100000 --parcels 2000`, with carriers 1 to 80,000 broken, takes 3.5 minutes to find no rate. That's no real loop, and one of 5,000 carriers with four fifths broken takes 3 seconds.

### What was tried
- 4,000 random runs, mixing broken carriers (down to one working, or one pair across the seam), spares, `--give`, 1 to 64 feeds, stops, crawls and up to 90% missed readings. The summary, the ledger and `--by-chute` agreed, and the spares matched a separate model.
- 800 random sweeps, each checked against full runs at its rate and the next one up: the targets, the rule for the pile-up warning and the chute that overflows most. Those with no warning were tried again with a wave ten times as long.
- Which carrier has each number, worked by hand for a short and a long parcel.
- About 40 odd manifests: a byte order mark, CRLF, quotes, repeated and blank headings, short rows, a second header, a link, and the ledger piped back in.
- The ends of the options' ranges, a million parcels in a run and a sweep, a full disk, and the commands that README.md shows, whose output all matched.

## 2027-01-09, again, at ac57b93
Two new bugs, and a worse case of the one above, which is still open. No parcel was lost or missorted, and nothing panicked.

### Bug, as above: with the default targets, a rate with no warning can be twenty times too high
`sweep --missed 14` says "The loop can take 9,800 parcels an hour, at 3.0 m/s", with no warning. With `--parcels 200000`, it says 500. By README.md, the right answer is a warning, or a rate that holds to within a tenth. Seed 2 falls from 10,000 to 7,900, and seed 3 from 10,100 to 5,800.

Slowing down doesn't help a user who trusts the 9,800. On the same 20,000 parcels, `run --missed 14 --speed 3` misses the target for rejects at 81 of the 97 lower rates. NOTES.md allows that "near a target", but the sweep's answer gives no sign of it.

### Bug: a sweep of a million parcels can take minutes on the default loop
The right time is seconds, as `sweep --parcels 1000000` takes 7. README.md tells users to give a sweep more parcels, and these are ordinary things to ask before a sale. Nothing is printed until the end. The times are on four cores.

| Input | Its answer | Time |
|-|-|-|
| `sweep --manifest tmp/late.csv`, a wave that ends with a bulk order for one chute | 700 an hour | 8 minutes |
| `sweep --parcels 1000000 --repeat-laps 0` | no rate | 6 minutes |
| `sweep --parcels 1000000 --max-wait 3s` | no rate | 2.4 minutes |

    awk 'BEGIN { print "length_mm,chute"; for (i = 0; i < 1000000; i++) print "300," (i < 990000 ? 1 + i % 40 : 7) }' > tmp/late.csv

With the bulk order first, that wave gets the same rate in 43 seconds.

### Small bug: a row of empty cells is refused if it has a space
README.md says that spaces around a cell don't matter, and NOTES.md that a row of empty cells is skipped. So this manifest should run as two parcels, as it does with no spaces.

    printf 'length_mm, chute\n300, 1\n, \n300, 2\n' > tmp/blank.csv

`run --manifest tmp/blank.csv` exits with 2: "length_mm: is empty, but must be a whole number, on line 3".

### For the owner to decide
- **A sweep can blame a chute for one parcel.** `sweep --repeat-laps 0 --max-rejects 2` ends with "Above that rate, chute 29 overflows most", as NOTES.md says it should. At that next rate, 602 parcels are rejected, and just one is "chute full". Of the 402 with good labels, the rest are down to missed readings. Should the line need overflow to be the main cause?
- **More feeds can lower the rate.** At 1.0 m/s, `sweep --feeds 64` finds 3,800 an hour with 84% of the carriers in use, where 6 feeds get 4,300 with 98%. Seeds 2 and 3 agree. At 3.0 m/s there's no loss. Is that the machine that you'd expect?
- **An inch mark in an ignored column has the manifest refused,** as in an unquoted `12" pizza`. That isn't valid CSV, and the message gives the line and the cure. So are a row of empty cells above the header, and a line of only spaces.

### What was tried
- Rules 12 and 14: 1,500 random runs and sweeps, against builds from before spares (4f55677) and before broken carriers (8c22e59). All printed the same, but for the line that rule 12 allows.
- The reasons for rejects, which the run's own checks don't look at: 2,000 random manifests with no missed readings, with spares, broken carriers and speed changes. Each parcel's reason and laps, and each chute's `delivered` and `turned_away`, matched a separate model.
- One long parcel among short ones, behind a busy chute, in 400 runs. The worst waits were on loops so overloaded that short parcels waited about as long.
- For 12 sweeps, every rate from half of the answer up to it. Eight had no miss.
- About 60 more manifests: lone CRs, other separators, stray quotes, headings that resemble the real ones, odd numbers, standard input, 16,000 columns, and a million rows with ten ignored columns.
- About 30 odd command lines: negative and huge times, too many decimals, lists for `--broken`, and two `--change`s at one time.
