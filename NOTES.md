# Notes

## Open questions about the spec
None.

## Rules that must always hold
1. Every burst lies wholly inside one at the level below, with or without a background, and in any unit.
2. Bursts at one level never overlap, with or without a background, and in any unit.
3. Evenly spaced events produce no bursts. Against a background, that's judged in activity: all the gaps are equal, and neither end stretch is longer than a gap. It then holds at any price, for scales from 1.01 up.
4. Shifting all times by the same whole number changes no burst's membership. Shifting a background with them changes no level or strength either.
5. Simultaneous events never crash or hang a search, and a burst has all of them or none, with or without a background.
6. No other choice of levels balances fit against the price of stepping up better, so a clump that can't pay that price isn't a burst. For batches, that's to within README.md's margin for rounding. Tied events that count as evenly spaced are fitted as such.
7. A ranking puts the strongest burst first, loses none, and never mixes scales.
8. Batches that all have the same share produce no bursts.
9. A burst's strength is a finite number, and is more than the price of stepping up.
10. An outline's levels and its bursts say the same thing.
11. Spreading simultaneous events keeps each inside its tick, so it adds no time to a stream.
12. A program that imports the package can be proved and released. So can a library for other languages, with any of the options in the calls that it exports.
13. Time with no activity never matters. Lengthening or shortening it, with later periods and events moved to match, changes no burst's members, level or strength.
14. Events whose count in every tick is in proportion to that tick's activity count as evenly spaced, and produce no bursts.
15. The unit never changes which bursts there are, their members, levels or strengths, or their order in an outline or a ranking.
16. All of a burst's events lie from its start to its end.
17. With a unit of 1, which is the default, a burst runs from its first event to its last, and no time is spent on rounding.
18. An outline only gives the items of its own bursts, and checking that takes no longer as it gets more of them.
19. Where two choices of levels are exactly as good, the lower wins, for counts of any size. So a batch that fits two levels equally well gets the lower one, and a burst that only breaks even is left out.

## Other rules
- Times are whole numbers, and any that fit in 64 bits are accepted. So are any such activities that aren't negative.
- The k events of a tick are taken to cut it into k + 1 equal parts. But without a background, if every tick from the first to the last has the same number of events, they count as evenly spaced.
- An empty batch counts toward the n in the price. It can lie inside a burst, but never starts or ends one.
- The default options are Kleinberg's, a scale of 2 and a price of 1, though they let some chance clumps through. For a year of weekly batches with 3 matches in each on average, that's about 15 streams in a hundred.
- A burst's strength is measured against the level below. The bursts inside it add nothing to it.
- No level's share of a batch is over 100%, though one that's only over by rounding may count as 100%. A key that's too common for the scale has no bursts, and isn't refused.
- The scale has no floor. Any above 1 is accepted, though one very near 1 can use up memory, or make a burst of events by rounding.
- A background's periods include both their ends, and each one's activity is spread evenly over its ticks. Time in no period has no activity.
- A background is refused at the first period that ends before it starts, has a negative activity, or doesn't start after the one before it ends. An empty one is allowed.
- A search against a background is refused at the first time in the caller's list that has no activity, even if it's the only one.
- Against a background, a gap's length is the activity between its events. For m events, the mean gap is all the activity over m + 1, and stepping up costs the price times ln(m + 1). The stretches before the first event and after the last are never in a burst, and have no level.
- Against a background, two events can be a burst, and fewer can't. A burst may reach across time with no activity.
- A key's search doesn't get much slower as the background gets longer.
- A unit is a whole number of ticks, from 1 up, and units are counted from time 0 in both directions. Batches ignore it.
- A burst starts at the first tick of its first event's unit, and ends at the last tick of its last event's, or at the least or greatest time that fits in 64 bits. The added time needs no activity, and an event in it doesn't join the burst.
- A burst's end isn't moved if a later burst, at any level, starts in the same unit. Nor is its start, if an earlier one ends in the same unit. The owner has settled that, since bursts must never overlap.
