// An outline gives the items of its own bursts, and refuses any other.

import bursts {
  Background, Batch, Burst, InvalidBurst, Options, Outline, in_batches, in_times, in_times_against,
  rank,
}
import random
import ./drawn { random_stream, random_unit }
import ./helpers { clump, peak }

test "another key's burst is refused, whether or not its positions fit" {
  (a, b) = (in_times(peak), in_times(clump))
  expect b.bursts[0].start == 100 and b.bursts[0].end == 104
  expect a.items(b.bursts[0]) fails InvalidBurst {}
  expect b.items(a.bursts[0]) fails InvalidBurst {}
}

test "a burst that only differs in its start and end is refused" {
  later = in_times(clump.map(time => time + 1000))
  expect in_times(clump).items(later.bursts[0]) fails InvalidBurst {}
}

test "a burst from another unit is refused, unless that unit moves neither edge" {
  burst = in_times(clump).bursts[0]
  expect burst.level == 1 and burst.start == 100 and burst.end == 104
  expect in_times(clump, Options { unit: 5 }).items(burst) == [1, 2, 3, 4, 5]

  tens = in_times(clump, Options { unit: 10 })
  expect tens.bursts[0].start == 100 and tens.bursts[0].end == 109
  expect tens.items(burst) fails InvalidBurst {}
}

test "a copy from a ranking, or from a second search, is the outline's own" {
  outlines = Map<Text, Outline>.of_pairs([("a", in_times(peak)), ("b", in_times(clump))])
  expect rank(outlines).map(entry => "{entry.key} {outlines[entry.key].items(entry.burst)}")
    == ["a [3, 4, 5, 6, 7, 8, 9, 10, 11, 12, 13, 14, 15]", "b [1, 2, 3, 4, 5]"]
  expect outlines["b"].items(in_times(clump).bursts[0]) == [1, 2, 3, 4, 5]
}

expect "{InvalidBurst {}}" == "the burst isn't one of this outline's"

// Returns the burst, and copies of it that each differ in one field.
fn near_misses(burst: Burst, far: Size) -> List<Burst> {
  [
    burst,
    Burst { ..burst, level: burst.level - 1 },
    Burst { ..burst, level: burst.level + far },
    Burst { ..burst, parent: if burst.parent is none { 0 } else { none } },
    Burst { ..burst, start: burst.start + far },
    Burst { ..burst, end: burst.end - far },
    Burst { ..burst, first: burst.first + far },
    Burst { ..burst, last: burst.last + far },
    Burst { ..burst, strength: burst.strength.nextafter(0.0) },
    Burst { ..burst, strength: F64.nan() },
  ]
}

test "an outline of any kind gives the items of just the bursts that it lists" (seed: u16) {
  var rng = random.new(seed)
  stream = random_stream(edit rng, bits: 4)
  options = Options { price: 0.2, unit: random_unit(edit rng, bits: 1) }
  batches = stream.times.map(_ => Batch { matching: 1 << rng.below(8), total: 1000 })
  outlines = [
    in_times([]),
    in_times(stream.times, options),
    in_times_against(stream.times, Background.new(stream.periods), options),
    in_batches(batches, options),
  ]

  far = each(1, 1 << 55)
  candidates = outlines.flat_map(outline => outline.bursts.flat_map(own => near_misses(own, far)))
  for outline in outlines {
    for burst in candidates {
      if outline.bursts.has(burst) {
        expect outline.items(burst) == outline.order[burst.first..=burst.last]
      } else {
        expect outline.items(burst) fails InvalidBurst {}
      }
    }
  }
}
