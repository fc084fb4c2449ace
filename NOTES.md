# Notes

## Open questions about the spec
None.

## Rules that must always hold
1. Every burst lies wholly inside one at the level below, with or without a background, and in any unit.
2. Bursts at one level never overlap, with or without a background, and in any unit.
3. A steady stream produces no bursts. A stream is steady if its events are evenly spaced, if its batches all have the same share, or if its count in every tick is in proportion to that tick's activity. Against a background, spacing is judged in activity: all the gaps are equal, and neither end stretch is longer than a gap. The rule then holds at any price, for scales from 1.01 up.
4. Moving events in time changes no burst's members. That covers shifting all the times by the same whole number. Against a background, it covers shifting the periods with them, and lengthening or shortening time with no activity, with later periods and events moved to match. Neither of those changes a level or a strength either.
5. Simultaneous events never crash or hang a search, and a burst has all of them or none, with or without a background. Spreading them keeps each inside its tick, so it adds no time to a stream.
6. No other choice of levels balances fit against the price of stepping up better, and where two are exactly as good, the lower wins, for counts of any size. So a batch that fits two levels equally well gets the lower one, and every burst's strength is a finite number that's more than the price of stepping up. For batches, "better" is to within README.md's margin for rounding. Tied events that count as evenly spaced are fitted as such.
7. A ranking puts the strongest burst first, loses none, and never mixes scales.
8. An outline's levels and its bursts say the same thing.
9. A unit only moves starts and ends, and all of a burst's events lie from its start to its end. It never changes which bursts there are, their members, levels or strengths, or their order in an outline or a ranking. With a unit of 1, a burst runs from its first event to its last, and no time is spent on rounding.
10. An outline only gives the items of its own bursts, and checking that takes no longer as it gets more of them.
11. A program that imports the package can be proved and released. So can a library for other languages, with any of the options in the calls that it exports.

## Other rules
- The k events of a tick are taken to cut it into k + 1 equal parts. But without a background, if every tick from the first to the last has the same number of events, they count as evenly spaced.
- An empty batch counts toward the n in the price, and can lie inside a burst.
- A level's share of a batch that's only over 100% by rounding may count as 100%.
- A scale very near 1 can make a burst of events by rounding.
- A background may be empty, or have no activity at all.
- Against a background, two events can be a burst.
