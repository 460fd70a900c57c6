# Reviews

## 2027-01-09, at 5ef7e77
One bug, in what a sweep promises of a longer wave. No parcel was lost or missorted, and nothing panicked.

### Bug: a rate with no warning can fail for a wave ten times as long
README.md says "A rate that comes with no warning holds, to within a tenth, for a wave ten times as long". So the right answer to each input below is a warning, or a rate that holds that well. The program gave neither.

| Input, with the default 20,000 parcels | What it recommends, with no warning | With `--parcels 200000` |
|-|-|-|
| `sweep --max-wait 5s` | 8,700 an hour | 7,500 |
| `sweep --max-rejects 0 --missed 3` | 11,400 an hour | "No rate that was tried meets the targets." |
| `sweep $(seq -f --broken=%.0f 3 2 101)` | 800 an hour | 400 |

The first falls by over a tenth with each of seeds 1 to 4. The last has the default targets, and leaves just carriers 102, 103, 1 and 2 adjacent. With the default targets and 5 to 60 carriers broken at random, the rate held to within 2%.

### For the owner to decide
- **A long parcel with no two adjacent carriers working** is still the open question in NOTES.md. One such parcel has the whole wave refused, with a clear message.
- **A column with no heading is ignored in silence,** as rule 9 allows. With `length_mm,chute,` over `300,1,damaged`, the parcel is delivered as clear, and nothing is said. Should a filled cell under a blank heading be named too?
- **Ditto marks in an ignored column drop parcels.** With `length_mm,chute,note` over the rows `300,1,gift`, `300,2,"`, `300,3,"` and `300,4,`, the parcel for chute 3 is never admitted, and only `note` is named as ignored. That's valid CSV, for a cell with a line break, and a spreadsheet wouldn't write it. Should such a cell get a warning?
- **A manifest that isn't UTF-8 is refused,** with no line number, even if the only such byte is in an ignored column, as in a Latin-1 export of customers' names. README.md doesn't give the encoding.
- **A sweep of a huge loop that's mostly broken is slow.** `sweep --feeds 64 --chutes 10000 --carriers 100000 --parcels 2000`, with carriers 1 to 80,000 broken, takes 3.5 minutes to find no rate. That's no real loop, and one of 5,000 carriers with four fifths broken takes 3 seconds.

### What was tried
- 4,000 random runs, mixing broken carriers (down to one working, or one pair across the seam), spares, `--give`, 1 to 64 feeds, stops, crawls and up to 90% missed readings. The summary, the ledger and `--by-chute` agreed, and the spares matched a separate model.
- 800 random sweeps, each checked against full runs at its rate and the next one up: the targets, the rule for the pile-up warning and the chute that overflows most. Those with no warning were tried again with a wave ten times as long.
- Which carrier has each number, worked by hand for a short and a long parcel.
- About 40 odd manifests: a byte order mark, CRLF, quotes, repeated and blank headings, short rows, a second header, a link, and the ledger piped back in.
- The ends of the options' ranges, a million parcels in a run and a sweep, a full disk, and the commands that README.md shows, whose output all matched.
