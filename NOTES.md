# Notes

## Open questions about the spec
- **What does "handled safely" mean for simultaneous events?** In Kleinberg's method a gap of zero fits an infinitely high level. We take the unit of the times as one tick of the caller's clock, and events that share a tick as spread evenly across it. So the unit matters where there are ties, and times should be given in the unit that the clock really resolves.
- **How firmly should the default price keep out chance clumps?** We use Kleinberg's defaults, a scale of 2 and a price of 1, so that results match the published method. Of streams of 100 to 500 uniformly random times, 7 to 10 in a hundred then have a weak burst. A price of 1.5 makes that about 3 in a thousand, but misses more short bursts.
- **Are times always whole numbers?** We assume so, since the spec shifts them by whole numbers. Any 64-bit time is accepted.
- **What is a burst's strength?** We use Kleinberg's weight: how much better the burst's level fits its gaps or batches than the level below does. The bursts inside it add nothing to it.

## Rules that must always hold
1. Every burst lies wholly inside one at the level below.
2. Bursts at one level never overlap.
3. Evenly spaced events produce no bursts.
4. Shifting all times by the same whole number changes no burst's membership.
5. Simultaneous events never crash or hang a search, and a burst has all of them or none.
6. No other choice of levels balances fit against the price of stepping up better, so a clump that can't pay that price isn't a burst.
7. A ranking puts the strongest burst first, and loses none.
8. Batches that all have the same share produce no bursts.
9. A burst's strength is a finite number, and is more than the price of stepping up.
10. An outline's levels and its bursts say the same thing.
11. Spreading simultaneous events keeps each inside its tick, so it adds no time to a stream.
12. A program that imports the package can be proved and released.

## Other rules
- A gap or batch that fits two levels equally well gets the lower one.
- The k events of a tick are taken to cut it into k + 1 equal parts. But if every tick from the first to the last has the same number of events, they count as evenly spaced.
- An empty batch counts toward the n in the price. It can lie inside a burst, but never starts or ends one.
