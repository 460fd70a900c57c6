# Notes

## Rules that must always hold
1. No carrier is reserved for two parcels.
2. A long parcel gets two adjacent carriers, and they fire together.
3. A carrier is commanded only as it passes a transmitter, and a broken one never gets a parcel or an order.
4. A parcel is never discharged to a customer chute, ordinary or spare, unless that chute has room and the driver is sure that the parcel belongs there. A spare only takes parcels labeled for the one chute that it serves, and an idle one takes none.
5. A parcel lands on the carriers and in the chute that it was aimed at, whatever the speed does and whichever readings are missed.
6. Every parcel that's admitted is accounted for exactly once, as delivered or as rejected, and the reports agree. Each chute's `delivered` is what really went down it, and `delivered` and `rejected_full` add up to the summary's figures.
7. A sweep never recommends a rate when more of the parcels than `--max-rejects` allows have no chute on the loop.
8. A rate is never recommended without the line about luck if any of the ten next lower rates misses a target.
9. A manifest's blank rows and ignored columns never change which parcels it holds, or what becomes of them. A column that has a heading is never ignored in silence.

## Other rules
### Getting on the loop
- Parcels arrive evenly spaced, and queue without limit for the feed that's been idle the longest. A wait runs from a parcel's arrival until it's on the loop.
- A parcel that its feed's eye missed is measured again, and never merged on a guess.
- A feed that finds no room holds the nearest empty working carriers upstream, and the feed that's waited longest picks first, so that other feeds can't starve it. A long parcel still has to wait until two adjacent working carriers come round empty.

### Sensors and speed
- `--missed` applies to the tag reader, the feeds' eyes, the scanner, the gauge and the chutes' counters, each independently. The scanner sees both of a box's two labels or neither, and an eye sees all of a parcel or none.
- A `--change` starts about 5 seconds after it's asked for. Below about 0.5 m/s, merges and discharges can't be timed, so the first and last speeds have to be at least that. "loop position unsure" covers those discharges too.

### Repeat laps and rejects
- A parcel goes round again if its chute and that chute's spares are full, its label wasn't read, it wasn't recentered or its discharge couldn't be timed. It's rejected once it has had `--repeat-laps` more laps, for its latest reason. If the reject can't be timed either, it goes round yet again.
- A parcel that passes the scanner while the driver is unsure of its position counts as "label not read" or "not recentered".
- A parcel with two labels, or with one for a chute that doesn't exist, is rejected as soon as that's been read.
- A chute counts as full if it would be once the parcels on their way have landed. A missed reading of its counter can make it look full when it isn't. The reject chute never fills.
- If a parcel's chute or any of its spares turned it away as full, a lap that it ends undelivered has the reason "chute full".
- A chute that a parcel passes unread, off center or when its discharge can't be timed isn't tried, and adds nothing to `turned_away`. So a spare can take a parcel whose own chute had room.

### Spares
- Clear-labeled parcels per chute are compared with no rounding, and the lowest number wins a tie. A chute with no such parcels gets no spare unless `--give` names it.
- Spares are numbered in the order of the chutes that they serve, with idle ones last.
- Made-up parcels are the same with or without spares.
- The ledger has its `delivered_to` column even if every spare is idle.

### Sweeps
- Every run of a sweep has the same seed.
- The line about luck comes straight after the recommended rate, and says "tries" even of one.
- For the pile-up warning, a packer's share of a team's deliveries isn't rounded to whole parcels. The time that the carriers need is multiplied by the number of all carriers, and divided by the number that work. Only the result is rounded, down to a 5 ms tick.
- The chute that overflows most is picked from the run at the recommended speed's next rate up. A sweep that recommends nothing names no chute.
- The notice that a sweep can take minutes goes by a manifest's rows if there is one, and comes after any lines about the manifest.

### Options
- With `--manifest`, the options that make up parcels are ignored.
- `--give` is refused if it names a chute twice, or one outside 1 to `--chutes`, or gives more than `--spares` in all.
- A `--broken` number that's too high is reported ahead of one that's named twice. One that doesn't fit in 64 bits is just "out of range".

### Manifests
- A blank row is skipped whether or not its cells are quoted. A row with only an ignored cell filled in, even by a line break, is refused, as a parcel with no length.
- Ignored headings that differ only in spaces around them or in ASCII capitals are one name, which is shown as it's first written, without those spaces. One that isn't a plain word is quoted, with any line break escaped, and is cut short after 1,000 bytes.
- The line about a row that spans several lines is for an LF or a CR in any cell, even a heading or an ignored cell. It comes after any line about ignored columns.
- Those two lines are printed once the whole manifest has been read, even if the command is then refused for another reason.
