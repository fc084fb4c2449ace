# Reviews

## 2027-01-09, of fb67825
**No bug found.** Everything was run through a separate program that imports the package.

What was tried:
- 12,000 random searches of times, of times against a background and of batches, compared with a new model of the paper's full search in 70-digit arithmetic. They had ties, empty batches, idle periods, and values and units up to the limits of 64 bits. The levels' cost, the strengths and the rounded starts and ends all agreed, for over 155,000 bursts.
- 300 streams with a planted burst, all found with and without a background. 30,000 steady searches over fully watched ticks, none with a burst. On coarse clocks, and against a day-and-night background, at most about 10 random streams in a hundred had a chance burst.
- Scales from just above 1 to the greatest float, prices from 0 to 1.7e308, and each kind of refusal. Nothing panicked.
- Two million times that were shuffled, reversed, tied or clumped, changing the price, the unit and the background in turn. The slowest took 1.3 s at the default scale, and 6 s at 1.01. A ranking of 800,000 bursts kept its ties in order.

### For the owner to decide
README.md or NOTES.md names each of these, so none is counted as a bug. Options are the defaults unless given.

1. **Bursts that meet in one unit aren't given in whole units.** This is the open question in NOTES.md. The times 5, 15, …, 95 and 1005, 1015, …, 1095, with a unit of 1006, give 0 to 95 and 1005 to 2011. The ticket's rule gives 0 to 1005 and 0 to 2011, which overlap, and SPEC.md forbids that. It's common: with a unit of a day, 292 of 1,000 simulated years, each with a busy week that had three peak hours, had a start or an end that wasn't on a day's edge. Nothing marks such a burst, so a caller who takes `(end - start + 1) / unit` as its length in days can get too few, or 0.
2. **A burst of batches can hide itself by being large.** Nine batches of 0 in 100 and then one of 800 in 800 give a burst of strength 554.5. Make the last 2000 in 2000 and there's none, with no warning, since the overall share is now over a half. The owner has settled that no level's share is over 100%, but this key is absent from nine batches in ten, so a caller may not think to lower the scale.
3. **A steady stream on a coarse clock can be a strong burst.** One event every millisecond from 0.999 s to 3.000 s, given in whole seconds, is one event at 0, a thousand at 1, a thousand at 2 and one at 3. That gives a burst from 1 to 2, of strength 52.9. A background that gives the two partly watched ticks less activity removes it. The owner has settled how ties are spread.
4. **A scale very near 1 makes very many bursts.** The times 0, 1 and 1000, at a scale of 1.0001 and a price of 0, give 62,149. The owner has settled that the scale has no floor.
5. **`items` accepts another outline's burst.** If its positions fit, the answer is the wrong events, with no warning, and otherwise it panics. That's an easy slip after `rank`, whose entries come from many outlines.
