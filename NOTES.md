# Notes

## Open questions
None.

## Rules that must always hold
1. No carrier is reserved for two parcels.
2. A long parcel gets two adjacent carriers, and they fire together.
3. A parcel is never discharged to a customer chute that's full.
4. A parcel is never discharged to a customer chute unless the driver is sure that it belongs there.
5. Every parcel that's admitted is accounted for exactly once, as delivered or as rejected.
6. A parcel lands on the carriers and in the chute that it was aimed at, whatever the speed does and whichever readings are missed.
7. A carrier is commanded only as it passes a transmitter.
8. A sweep never recommends a rate when more of the parcels than `--max-rejects` allows have no chute on the loop.
9. A column that the sorter ignores never changes what becomes of a parcel, and is never ignored in silence if it has a heading.
10. A spare only ever takes parcels labeled for the one chute that it serves, and an idle one takes none. It's a customer chute, so rule 3 covers it.
11. The reports agree: each chute's `delivered` is what really went down it, and `delivered` and `rejected_full` add up to the summary's figures.
12. Without `--spares`, `--give`, `--by-chute` or `--broken`, a run's report is what it was before there were spares. So are a sweep's table, its recommended rate and speed, and its pile-up warning.
13. A broken carrier never gets a parcel or an order.
14. Without `--broken`, a run's report is what it was before carriers could be broken. So are a sweep's table, its recommended rate and speed, and its pile-up warning.
15. A rate is never recommended without the line about luck if any of the ten next lower rates misses a target.
16. Blank rows never change which parcels a manifest holds.

## Other rules
- The loop runs up to 1% faster or slower than it's told to, and never by more, even at a crawl.
- Parcels arrive evenly spaced, and queue without limit for the feed that's been idle the longest. A wait runs from a parcel's arrival until it's on the loop.
- A parcel that its feed's eye missed is measured again, and never merged on a guess.
- A feed that finds no room holds the nearest empty working carriers upstream, and the feed that's waited longest picks first, so that other feeds can't starve it. A long parcel still has to wait until two adjacent working carriers come round empty. The last carrier and carrier 1 are adjacent.
- `--broken` is refused if it names a carrier twice, or one that the loop doesn't have, or leaves none working. For a number that's too high, the message says how many carriers the loop has, even if another is named twice. A number that doesn't fit in 64 bits is just "out of range".
- `--missed` applies to the tag reader, the feeds' eyes, the scanner, the gauge and the chutes' counters, each independently. The scanner sees both of a box's two labels or neither, and an eye sees all of a parcel or none.
- After four pitches with no tag, the driver gives no orders until it sees one.
- A parcel goes round again if its chute and that chute's spares are full, its label wasn't read, it wasn't recentered or its discharge couldn't be timed. It's rejected once it has had `--repeat-laps` more laps, for its latest reason. If the reject can't be timed either, it goes round yet again. One that passes the scanner while the driver is unsure of its position counts as "label not read" or "not recentered".
- A parcel goes down the first chute with room that it comes to, of its own and that chute's spares. In a facing pair, the lower number is tried first. If any of them turned it away as full, a lap that it ends undelivered has the reason "chute full".
- A chute that a parcel passes unread, off center or when its discharge can't be timed isn't tried, and adds nothing to `turned_away`. So a spare can take a parcel whose own chute had room.
- A parcel with two labels, or with one for a chute that doesn't exist, is rejected as soon as that's been read. A label never names a spare, so any number above `--chutes` is "no such chute", and counts toward a sweep's refusal.
- `--chutes` and `--spares` come to at most 10,000 together. Made-up parcels are the same with or without spares.
- The spares that `--give` leaves go out one at a time, among the chutes that it doesn't name. Each goes to the one with the most clear-labeled parcels per chute, counting itself and its spares so far, with no rounding. The lowest number wins a tie, and a chute with no such parcels gets none. Spares are numbered in the order of the chutes that they serve, with idle ones last.
- `--give` is refused if it names a chute twice, or one outside 1 to `--chutes`, or gives more than `--spares` in all.
- The ledger has its `delivered_to` column whenever `--spares` is above 0, even if they're all idle.
- A chute counts as full if it would be once the parcels on their way have landed. A missed reading of its counter can make it look full when it isn't. The reject chute never fills.
- A `--change` starts about 5 seconds after it's asked for, and ramps at 0.4 m/s each second. Below about 0.5 m/s, merges and discharges can't be timed, so the first and last speeds have to be at least that. "loop position unsure" covers those discharges too.
- "Carriers in use" is the share of carriers that leave the last feed loaded, over the whole run. A broken carrier counts as an empty one.
- A sweep tries 1 to 3 m/s in steps of 0.5, and each rate in steps of 100 an hour, from the top down, with one seed. The top rate is that at which carriers pass, broken or not. Of speeds that tie, it recommends the slowest.
- A sweep's notice that it can take minutes goes by the parcels in its wave, so by a manifest's rows if it has one. It comes after any lines about the manifest.
- The line about luck comes straight after the recommended rate, and says "tries" even of one. A recommended rate of 100 has no lower ones, so it never gets that line.
- For the pile-up warning, a chute's packer and those of its spares are one team, and share their deliveries evenly. A share isn't rounded to whole parcels.
- For the pile-up warning, the time that the carriers need is multiplied by the number of all carriers, and divided by the number that work. Only the result is rounded, down to a 5 ms tick.
- If the recommended speed is limited by rejects, and "chute full" makes up at least half of those that count against `--max-rejects` at its next rate up, a sweep ends by naming the chute with the highest `rejected_full` in that run, and the lowest in a tie. Parcels with a bad label or no chute don't count. A sweep that recommends nothing names no chute.
- The parcels with no chute that a sweep does accept show in its "Rejected" column, but use up none of `--max-rejects`.
- With `--manifest`, the options that make up parcels are ignored.
- A manifest's blank row is skipped whether or not its cells are quoted. One with only an ignored cell filled in, even by a line break, is refused, as a parcel with no length.
- Ignored headings that differ only in spaces around them or in ASCII capitals are one name, which is shown as it's first written, without those spaces. One that isn't a plain word is quoted, with any line break escaped, and is cut short after 1,000 bytes. The line is printed even if the command is then refused for another reason.
- The line about a row that spans several lines is for an LF or a CR in any cell, even a heading or an ignored cell. It comes after any line about ignored columns. Like that one, it's printed once the whole manifest has been read, even if the command is then refused.
