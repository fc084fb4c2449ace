# Notes

## Open questions about the spec
- **What does "handled safely" mean for simultaneous events?** In Kleinberg's method a gap of zero fits an infinitely high level. We take the unit of the times as one tick of the caller's clock, and events that share a tick as spread evenly across it. So the unit matters where there are ties, and times should be given in the unit that the clock really resolves. It also means that a steady stream which starts late in its first tick and ends early in its last can have a burst between them, since its counts look like a peak. The alternative is to have the caller pass the tick's length and the period that was watched.
- **How firmly should the default price keep out chance clumps?** We use Kleinberg's defaults, a scale of 2 and a price of 1, so that results match the published method. Of streams of 100 to 500 uniformly random times, 7 to 10 in a hundred then have a weak burst. A price of 1.5 makes that about 3 in a thousand, but misses more short bursts. Batches can do worse at a price of 1: about 15 streams in a hundred, for a year of weeks with 3 matches in each on average.
- **What should happen to a key that's too common for the scale?** As in Kleinberg's method, there's no level whose share would be over 100%. So at the default scale, a key in more than half of all the items silently has no bursts, even with batches of 0%, 0%, 100%, 100% and 100%. We could fail instead, or multiply the odds by the scale in place of the share, which would change every strength.
- **Should the scale have a floor, such as 1.01?** Any scale above 1 is accepted. The number of bursts grows as it nears 1, until memory runs out: two batches of a billion items make 693,147 at 1.000001. Nearer still, rounding can make a burst that isn't there. A floor would end both, but a key in more than 99% of the items could then have no burst at any scale.
- **Should keys be measured against a common period?** Each list of times is measured from its own first event to its last. So a word that's used steadily for one hour of the year has no burst, and is missing from a ranking. Batches do find it. The alternative is an option for the period that was watched.
- **Are times always whole numbers?** We assume so, since the spec shifts them by whole numbers. Any 64-bit time is accepted.
- **What is a burst's strength?** We use Kleinberg's weight: how much better the burst's level fits its gaps or batches than the level below does. The bursts inside it add nothing to it.

## Rules that must always hold
1. Every burst lies wholly inside one at the level below.
2. Bursts at one level never overlap.
3. Evenly spaced events produce no bursts.
4. Shifting all times by the same whole number changes no burst's membership.
5. Simultaneous events never crash or hang a search, and a burst has all of them or none.
6. No other choice of levels balances fit against the price of stepping up better, so a clump that can't pay that price isn't a burst.
7. A ranking puts the strongest burst first, and loses none.
8. Batches that all have the same share produce no bursts.
9. A burst's strength is a finite number, and is more than the price of stepping up.
10. An outline's levels and its bursts say the same thing.
11. Spreading simultaneous events keeps each inside its tick, so it adds no time to a stream.
12. A program that imports the package can be proved and released.

## Other rules
- A gap or batch that fits two levels equally well gets the lower one.
- The k events of a tick are taken to cut it into k + 1 equal parts. But if every tick from the first to the last has the same number of events, they count as evenly spaced.
- An empty batch counts toward the n in the price. It can lie inside a burst, but never starts or ends one.
