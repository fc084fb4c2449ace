# Reviews

## 2027-01-09, of fb67825
**No bug found.** Everything was run through a separate program that imports the package.

What was tried:
- 12,000 random searches of times, of times against a background and of batches, compared with a new model of the paper's full search in 70-digit arithmetic. They had ties, empty batches, idle periods, and values and units up to the limits of 64 bits. The levels' cost, the strengths and the rounded starts and ends all agreed, for over 155,000 bursts.
- 300 streams with a planted burst, all found with and without a background. 30,000 steady searches over fully watched ticks, none with a burst. On coarse clocks, and against a day-and-night background, at most about 10 random streams in a hundred had a chance burst.
- Scales from just above 1 to the greatest float, prices from 0 to 1.7e308, and each kind of refusal. Nothing panicked.
- Two million times that were shuffled, reversed, tied or clumped, changing the price, the unit and the background in turn. The slowest took 1.3 s at the default scale, and 6 s at 1.01. A ranking of 800,000 bursts kept its ties in order.

### For the owner to decide
README.md or NOTES.md names each of these, so none is counted as a bug. Options are the defaults unless given.

1. **Bursts that meet in one unit aren't given in whole units.** This is the open question in NOTES.md. The times 5, 15, …, 95 and 1005, 1015, …, 1095, with a unit of 1006, give 0 to 95 and 1005 to 2011. The ticket's rule gives 0 to 1005 and 0 to 2011, which overlap, and SPEC.md forbids that. It's common: with a unit of a day, 292 of 1,000 simulated years, each with a busy week that had three peak hours, had a start or an end that wasn't on a day's edge. Nothing marks such a burst, so a caller who takes `(end - start + 1) / unit` as its length in days can get too few, or 0.
2. **A burst of batches can hide itself by being large.** Nine batches of 0 in 100 and then one of 800 in 800 give a burst of strength 554.5. Make the last 2000 in 2000 and there's none, with no warning, since the overall share is now over a half. The owner has settled that no level's share is over 100%, but this key is absent from nine batches in ten, so a caller may not think to lower the scale.
3. **A steady stream on a coarse clock can be a strong burst.** One event every millisecond from 0.999 s to 3.000 s, given in whole seconds, is one event at 0, a thousand at 1, a thousand at 2 and one at 3. That gives a burst from 1 to 2, of strength 52.9. A background that gives the two partly watched ticks less activity removes it. The owner has settled how ties are spread.
4. **A scale very near 1 makes very many bursts.** The times 0, 1 and 1000, at a scale of 1.0001 and a price of 0, give 62,149. The owner has settled that the scale has no floor.
5. **`items` accepts another outline's burst.** If its positions fit, the answer is the wrong events, with no warning, and otherwise it panics. That's an easy slip after `rank`, whose entries come from many outlines.

## 2027-01-09, of 5b8139e
**Two bugs, both small.** The code is the same as in the review above, so this one looked elsewhere.

### Bugs
1. **An importer that takes `Options` from Python, Rust or Go can no longer be released.** Make a library with `stet new host package empty`, add this package as README.md says, and put this in host.stet:
   ```stet
   import local/bursts { Burst, Options }

   export fn outline(times: [Int], options: Options) -> List<Burst> {
     copy bursts.in_times(times, options).bursts
   }
   ```
   - **Right answer:** `stet release --lib python host.stet -o dist/python` passes. Rule 12 in NOTES.md says that an importer can be released, and this one could be at bdebaf5, just before the ticket on units.
   - **What happened:** the release fails with ``not-exportable: `outline` can't be exported to Python. `options`, in `Options.unit`, has Unit, which isn't pub, or is in a private module.`` So do `--lib rust` and `--lib go`, though the importer never uses a unit. A parameter of type `bursts.Unit` is refused for Python too, while `Scale` and `Price` are accepted. `--lib c` and `--lib js` pass.
2. **An exact tie among batches can go to the higher level.** NOTES.md says that a batch that fits two levels equally well gets the lower one, and README.md's "What's proved" says that a burst that only breaks even is left out. Both cases have the default options.
   - **4 of 7 and 0 of 5** should give no burst. The overall share is 1/3 and level 1's is 2/3, so the first batch is 2^4 × (1/2)^3 = 2 times as likely at level 1. That gains ln 2, which is exactly the price for two batches. The program gives a burst at batch 0, of strength 0.6931471805599454.
   - **12, 9, 7, 0 and 0, each of 12,** should give the levels 1, 0, 0, 0, 0. The shares are 7/15 and 14/15, so the second batch is 2^9 × (1/8)^3 = 1 times as likely at level 1, which is a tie. The program gives 1, 1, 0, 0, 0, so the burst has a batch too many.

   It's rare, and the levels that it gives fit exactly as well as the right ones. It happened in 3 of 40,000 short streams of small counts at the default scale, and in 58 of 40,000 at a scale of 3.

### What was tried
- Releases of eleven importing programs, each with no saved proofs. Among them they used single calls, ranked by tuple, list, variant, record and optional keys, made an outline and a background as constants, read options from JSON, and shared one background among tasks and cores. All were released, and ran as expected.
- Twelve ways for an importer to change or forge an outline, a background or an option, or to use a private name. The compiler refused each.
- 15,000 searches through an importer that was built for Python, JavaScript and Wasm. The three agreed to the last bit.
- 200,000 short streams of batches, against a full search in exact fractions. Unlike the last review, this compared the levels and not just their cost. The only differences were the ties in bug 2.
- 20,000 random rounds, with a million bursts, of changes that shouldn't matter: running time backward, shuffling, multiplying distinct times or the activities, and cutting periods up. None changed a level, or a strength beyond rounding. Raising the price never added to the number of bursts in times.

### For the owner to decide
These are in addition to the five above. README.md names each gap, so none is counted as a bug.

1. **`rank` mixes scales with no warning.** In README.md's ranking of weeks, search "flood" at a scale of 1.1 and "frost" at the default. Then "frost" is first, with 3.6 against 2.9, where "flood" had 18.4. README.md warns against that, but it also advises a lower scale for a common key, and an outline doesn't record its scale.
2. **Repeated times make bursts.** Of 100 streams of 300 random seconds in a year, 6 had a burst. With every event listed twice, as when a log is loaded twice, 92 of 100 did. Twenty events at each of 30 midnights, in seconds, give 450 bursts, even with a unit of a day. Passed as days, they give none.
3. **Without a background, one stray time can make all the rest a burst.** The times 0, 10, …, 3590 have none. Add 31,536,000, a year later, and the whole hour is a burst of strength 248.8. So one wrong timestamp can put a key at the top of a ranking.
