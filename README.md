# bursts
This Stet package finds the times when something happened unusually often. Say that messages on a topic trickle in for months, surge for a week and peak for an hour. Give it the messages' times, and it returns the week as a *burst*, with the hour as another burst inside it. It can also rank the bursts of many topics, to show which words were in the news, or which errors flared up in a log.

It uses Kleinberg's method ("Bursty and Hierarchical Structure in Streams", 2002), which leaves out most of the small clumps that chance alone would make.

## Try it
Make a program, and add the package to it. DIR is the path of the folder that this file is in.

```sh
stet new hello tool empty
cd hello
stet add DIR local/bursts
```

Put this in src/main.stet, and run it with `stet run`.

```stet
import local/bursts

fn main() {
  times = [0, 100, 200, 300, 310, 320, 330, 331, 332, 333, 334, 335, 336, 346, 356, 366, 500, 600]
  outline = bursts.in_times(times)
  for burst in outline.bursts {
    count = outline.items(burst).size
    Console.print("level {burst.level}, {burst.start} to {burst.end}: {count} events")
  }
}
```
```text
level 1, 300 to 366: 13 events
level 2, 300 to 366: 13 events
level 3, 330 to 336: 7 events
```

The answer is an *outline*, in which each burst is followed by those inside it. A burst's *level* says how intense it is. Level 1 stands for twice the usual rate, level 2 for four times, and level 3 for eight. The events from 300 to 366 come fast enough for both level 1 and level 2, so that stretch is listed once for each. Only the peak from 330 to 336 reaches level 3. To get just the outermost bursts, keep those at level 1.

demo/main.stet is a longer example, which `stet run demo/main.stet` runs from this folder.

## Choose a search
The three searches differ in what they count as usual. Each returns an outline.

| If you have | Call | A burst is then a stretch in which |
|-|-|-|
| The times of some events | `in_times` | they come faster than they do overall, from the first to the last. |
| Those times, and a *background* that says how busy everything was, and when | `in_times_against` | they come faster than the background explains. |
| Counts in *batches*, such as how many of each week's articles used a word | `in_batches` | a larger share of the items match than they do overall. |

Start with `in_times` for one stream that runs all the time. Use one of the others if there are quiet nights or weekends, or if a topic only appears for a while.

Times are whole numbers, in any order. Give them in the smallest step that your clock really measures, such as seconds or days. This page calls that step a *tick*, and the time from one event to the next a *gap*.

## More examples
### Rank words by their weekly counts
To compare topics, make an outline for each, put them in a map, and rank them. This page calls each topic a *key*. The number that's printed is the burst's *strength*, which is greater the more evidence there is for it. "rain" is as common in one week as in another, so it has no burst.

```stet
import local/bursts { Batch, Outline }

fn main() {
  var outlines = Map<Text, Outline>()
  for (word, weeks) in [("frost", [9, 1, 0, 1]), ("rain", [8, 9, 8, 7]), ("flood", [0, 1, 40, 2])] {
    outlines[word] = bursts.in_batches(weeks.map(matching => Batch { matching, total: 200 }))
  }

  for entry in bursts.rank(outlines) {
    Console.print("{entry.key} in week {entry.burst.start}: {entry.burst.strength.to_fixed(1)}")
  }
}
```
```text
flood in week 2: 18.4
frost in week 0: 3.6
```

### Allow for busy and quiet hours
To compare keys by their times, measure them all against one background, which says how much was going on, and when. Here "meeting" only follows the working day, so it has no burst. "launch" is steady while it lasts, and "outage" is slow by the clock but fast for a night.

```stet
import local/bursts { Background, Outline, Period }

fn main() {
  // All the mail of two working days, and of the night between them. Times are in minutes.
  mail = Background.new([
    Period { start: 540, end: 1019, activity: 900 },
    Period { start: 1020, end: 1979, activity: 40 },
    Period { start: 1980, end: 2459, activity: 900 },
  ])

  var outlines = Map<Text, Outline>()
  outlines["meeting"] = bursts.in_times_against([600, 720, 840, 960, 2040, 2160, 2280, 2400], mail)
  outlines["outage"] = bursts.in_times_against([700, 1200, 1320, 1440, 1560, 1680, 2300], mail)
  outlines["launch"] = bursts.in_times_against([2000, 2010, 2020, 2030, 2040, 2050], mail)

  for entry in bursts.rank(outlines) {
    burst = entry.burst
    Console.print("{entry.key} from {burst.start} to {burst.end}: {burst.strength.to_fixed(1)}")
  }
}
```
```text
launch from 2000 to 2050: 3.1
outage from 1200 to 1680: 2.7
```

### Get bursts in whole days
To get whole days from times in seconds, keep the times as they are, and give a `unit` of 86400. Passing the times as days would change which bursts are found, and a unit never does.

```stet
import local/bursts { Options }

const day = 86_400

fn main() {
  hours = [5, 130, 250, 260, 270, 275, 280, 290, 300, 450, 600]
  outline = bursts.in_times(hours.map(hour => hour * 3600), Options { unit: day })
  for burst in outline.bursts {
    days = "days {burst.start.floor_div(day)} to {burst.end.floor_div(day)}"
    Console.print("level {burst.level}, {burst.start} to {burst.end}: {days}")
  }
}
```
```text
level 1, 864000 to 1123199: days 10 to 12
level 2, 864000 to 1123199: days 10 to 12
```

Two bursts that meet in one day keep their exact times there, as [Limits and fine points](#limits-and-fine-points) explains.

## What you can rely on
Stet's compiler proves that bursts nest, that those at one level never overlap, and that none splits simultaneous events. For `in_times`, it also proves that evenly spaced times have no bursts, and that shifting all the times changes no burst's members. That the search finds the right bursts, with the right strengths, is only tested, against plain versions of Kleinberg's method. [What's proved](#whats-proved) and [What's only tested](#whats-only-tested) have the full lists.

## Calls
| Call | What it does |
|-|-|
| `in_times(times, options)` | Outlines the bursts among whole-number times, which may be in any order. |
| `Background.new(periods)` | Checks a background once, for any number of searches. A `Period` includes its `start` and its `end`, and its `activity` is spread evenly over its ticks. Time in no period has no activity. It fails with `InvalidPeriod` at the first period that ends before it starts, has a negative activity, or doesn't start after the one before it ends. |
| `in_times_against(times, background, options)` | Outlines the bursts among times in any order, taking a gap's length to be the activity between its events. It fails with `InvalidTime` at the first time in your list that has no activity. |
| `in_batches(batches, options)` | Outlines the stretches in which a larger share of the items match. It fails with `InvalidBatch` unless each batch has `0 <= matching <= total`. |
| `outline.bursts` | Each burst, followed by those inside it. A burst has a `level`, `parent`, `start`, `end` and `strength`. |
| `outline.items(burst)` | The positions of a burst's events or batches in your list, in time order. It fails with `InvalidBurst` unless the burst equals, in every field, one that the outline lists, as a copy from a ranking does. |
| `outline.levels` | The level of each gap or batch, in time order. It's 0 outside all bursts. |
| `outline.scale` | The scale that the search was given. |
| `rank(outlines, level)` | All the keys' bursts at one level, strongest first. By default that's level 1, the outermost. Ties keep the map's order. It fails with `MixedScales` unless all the outlines have exactly the same scale, even those with no bursts. That gives the position, in the map's order, of the first whose scale isn't the first one's. Prices, units, backgrounds and kinds of search may differ. |

A burst's strength is Kleinberg's weight: the natural logarithm of how much likelier its gaps or batches are at its level than at the level below. The bursts inside it add nothing to it. Only compare strengths that were found with the same scale, as `rank` does.

## Options
A search gives each gap or batch the level that fits it best, but has to pay a price each time that it steps up a level. That's what keeps chance clumps from counting. Raise the `price` to get fewer bursts, or the `scale` to get fewer levels.

| Option | Default | What it means |
|-|-|-|
| `scale` | 2 | Each level is this many times as intense as the one below. It has to be above 1. If about half of all the items in your batches match, or more, use one below 2. |
| `price` | 1 | Stepping up a level costs this times ln(n), for n gaps or batches. Against a background, n is one more than the number of events. It can't be negative. |
| `unit` | 1 | Bursts of events start and end on whole units of this many ticks. It has to be a whole number, from 1 up. Batches ignore it. |

Pass them as a search's last argument, as in `bursts.in_times(times, bursts.Options { price: 1.5 })`. Check a number from outside with `bursts.Scale.of(x)`, `bursts.Price.of(x)` or `bursts.Unit.of(x)`, which return none if it's out of range.

## What's proved
These hold with any options, and with or without a background, unless they say otherwise. None of them says that a burst is ever found, or how strong it is. That's only tested.

These hold of every outline:
- Every burst above level 1 lies wholly inside its parent, which is one level below. That holds of both its items and its times.
- Two bursts at one level never share an event, a batch or an instant: one ends before the other starts. Each burst is followed by those inside it, and then by later ones.
- A burst has all the events from its first to its last, and no others, and they all lie from its start to its end. It never splits simultaneous events.
- `outline.order` has every item once, by time, with simultaneous events in the order that you gave.
- `levels` and `bursts` agree. Each gap or batch has the level of the highest burst that it's in, or else 0, and those on either side of a burst are at a lower level than it is.
- A burst's strength is a finite number above 0, and is more than the price of stepping up. That compares the two as they're rounded, and the search checks it for each burst. Leaving out one that exactly breaks even is only tested.
- A burst of batches never starts or ends with one in which nothing matches, such as an empty one.

These say where a burst starts and ends:
- For batches, or with a unit of 1, a burst starts at its first item and ends at its last.
- For times, a larger unit moves each start and end outward to the edge of its unit, as far as fits in 64 bits, and changes nothing else in the outline. But if one burst ends and another then starts in the same unit, that end and that start don't move.

None of these has a burst:
- Without a background, times that are evenly spaced, or all the same.
- Against a background, fewer than two events.
- Against a background, events whose count in every tick is in proportion to that tick's activity. That takes at least one event in every tick that has any activity, so it suits coarse ticks such as days. Sparser events that are evenly spaced in activity are only tested.
- Batches that all have the same share, whatever their sizes.

The spacing, proportion or share has to be exact in the numbers that you pass. One that's only close isn't covered, and nor is a steady stream whose times were rounded unevenly by a coarse clock.

Moving the times doesn't change the bursts:
- Without a background, shifting all the times by the same whole number changes nothing but each burst's start and end. With a unit of 1, those move by that number.
- Against a background, the idle time between periods never matters. Moving the active periods, each with its events and keeping their order, changes nothing but the bursts' starts and ends. That includes shifting everything. Cutting one period into two isn't covered, and can change how a strength rounds.

These cover refusals and rankings:
- Batches are refused exactly when one has impossible counts, a background exactly when it has a bad period, and a search against it exactly when a time has no activity. Each failure names the first.
- `items` refuses a burst exactly when the outline doesn't list it. Otherwise it gives that burst's items.
- A ranking is refused exactly when its outlines weren't all made with one scale, and the failure names the first that differs from the first outline. Otherwise it has each burst of the chosen level once, with its key, and strongest first. All that is proved only for Text and Int keys, though other keys use the same code.

The calls stay within bounds:
- `in_times`, `in_times_against`, `in_batches` and `rank` always end, but a scale very near 1 can still use up memory. At a scale of 2 or more, no level is above 128, or 256 against a background. That limit doubles each time that the scale's distance from 1 is halved.
- No index or whole-number sum goes out of range, for any times, counts, activities or units.

The prover can't follow logarithms, so the few facts that the proofs need about them are checked on every call that uses them. A call would panic if one were false, and the proofs are about calls that don't. They also trust some of the claims in Stet's own library.

## What's only tested
- The levels cost the least that any could, and the bursts and their strengths follow from them. They're compared with a plain version of the paper's search, to within 1e-7, on up to 400 gaps or batches. So a strength's exact value is only tested too.
- Against a background, the same goes for the gaps' lengths, which that version works out in exact fractions, for times and activities up to the limits of 64 bits.
- Ties among batches go to the lower level, and a better choice only loses within the margin that's given below. The levels are compared with a search to 256 binary places, on short streams with counts up to the limit of 64 bits. Ties that take thousands of batches are tested too.
- Events that are evenly spaced in activity produce no bursts, even at a price of 0, for scales from 1.01 up. That's when all the gaps are equal, and neither end stretch is longer than a gap.
- A search's time grows far more slowly than its background. test/large.stet times one of a day and one of a year.
- `items` doesn't search the outline. test/large.stet times it on a million bursts.
- A burst of batches starts and ends with one whose share is above that of the whole stream. That's tested for scales from 1.01 up.
- Without a background, spreading simultaneous events adds no time to a stream, and a burst's events come faster than the whole stream's. The same number of events in every tick produces no bursts, even at a price of 0.
- Chance alone makes bursts at the rates that are given below. test/chance.stet measures each on 100,000 streams.
- Ties in a ranking keep their order, and a unit doesn't change a ranking's order.
- Batches ignore the unit.
- A program that imports the package can be released. Its release proves some of the claims again, and test/importer.sh tries that with every call. slow/readme.sh tries it with the examples above.
- A library that imports the package can be released for Python, Rust, Go, C and JavaScript, with the options or a unit in the calls that it exports. test/exporter.sh tries that.

## Limits and fine points
- **Give times in the ticks that your clock resolves.** Events with the same time are taken to be spread evenly across that one tick. If whole days are passed as seconds, each day's events look like a crowd in one second. A first or last tick that was only partly watched looks quiet, which can make those between a burst, unless a background gives it less activity.
- **Without a background, a stream is measured against itself,** from its first event to its last. A word that's used steadily for one hour, and never again, has no burst in its times. For keys that come and go, use a background or batches. A single period is enough to say what was watched.
- **Against a background, the stretches before the first event and after the last count too.** For m events, level 0's mean gap is all the activity over m + 1. Those two stretches are never in a burst, and have no entry in `levels`. So events that are even only by the clock, or only for a while, can be a burst. A burst's start and end come from its events' real times, and it may reach across time with no activity.
- **No level's share of a batch is over 100%.** A key whose overall share times the scale is over 100% has no bursts, whatever its batches are, and one that's close to that only has them where nearly everything matches. If about half of all the items match, or more, use a scale below 2. Keys that are ranked together all need that same scale.
- **Chance alone sometimes makes a weak burst.** With `in_times`, 7 to 10 in a hundred streams of 100 to 500 uniformly random times have one at a price of 1, and about 3 in a thousand at 1.5. For a year of weekly batches with 3 matches in each on average, it's about 13 in a hundred at a price of 1.
- **A scale near 1 makes very many levels.** Halving its distance from 1 about doubles the levels, and so the time and the number of bursts. Only memory limits those. It also about halves what each level gains, so a small scale finds nothing unless there are many items or the price is low. If the scale comes from outside your program, give it a floor of your own, such as 1.01. At 1.000001 and a price of 0, three events can make four million bursts.
- **A unit rounds outward.** A burst starts at the first tick of its first event's unit, and ends at the last tick of its last event's, as far as those fit in 64 bits. An event in the added time doesn't join the burst, and that time needn't have any activity. Units are counted from time 0 in both directions, so days of Unix time are in UTC.
- **If one burst ends and another starts in the same unit, that end and that start aren't rounded,** since the two would then overlap. They stay at their events' exact times. Dividing by the unit, as the example of whole days does, still gives the right days, and both bursts then name that day.
- **A tie goes to the lower level.** A batch that fits two levels equally well gets the lower one, and a burst that only breaks even is left out. Choices that are too close to tell apart through rounding may count as tied. The margin is about 1e-14, and less than 2e-14, of what's at stake. To get that, add up `matching * ln(scale) + others * ln((1 - p) / (1 - p * scale))` and the price of stepping up, for each batch that the higher choice raises, and each level that it raises it by. Here `others` is the batch's items that don't match, and p is the share of the level below. For a batch of a billion items, it's typically about 1e-5, in the units of a strength. Gaps never tie exactly, and have no margin.
- **Any times, counts and activities that fit in 64 bits can be used,** though a count or an activity can't be negative.
- **Large inputs are quick.** Two million shuffled times take about 0.2 s and 110 MB. Apart from the sort, time grows with the number of items times the levels that they reach. Against a background, each event also takes one binary search of the periods. 20,000 keys of 100 events take about 0.15 s against 1,440 periods, and 0.6 s against 525,600.
