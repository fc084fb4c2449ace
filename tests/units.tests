import bursts {
  Background, Options, Outline, Period, Unit, in_batches, in_times, in_times_against, rank,
}
import random
import ./drawn { random_stream, random_unit }
import ./helpers { expect_nested, extents, out_of, peak, steady, strengths }

fn counts(outline: Outline) -> List<Int> { outline.bursts.map(burst => outline.items(burst).size) }

test "bursts are given in tens" {
  exact = in_times(peak, each(Options {}, Options { unit: 1 }))
  expect extents(exact) == [(1, 300, 366), (2, 300, 366), (3, 330, 336)]

  tens = in_times(peak, Options { unit: 10 })
  expect extents(tens) == [(1, 300, 369), (2, 300, 369), (3, 330, 339)]
  for outline in [exact, tens] {
    expect counts(outline) == [13, 13, 7] and strengths(outline) == ["6.448", "4.578", "3.479"]
  }
}

test "an event in the added time doesn't join a burst" {
  outline = in_times(peak, Options { unit: 60 })
  expect extents(outline) == [(1, 300, 419), (2, 300, 419), (3, 300, 359)]
  expect outline.items(outline.bursts[2]).map(at => peak[at]) == [330, 331, 332, 333, 334, 335, 336]
  expect outline.levels == in_times(peak).levels
  expect strengths(outline) == ["6.448", "4.578", "3.479"]
}

test "a start before time 0 moves back to its unit's first tick" {
  outline = in_times(peak.map(time => time - 1000), Options { unit: 60 })
  expect extents(outline) == [(1, -720, -601), (2, -720, -601), (3, -720, -661)]
}

test "two working days are each a whole unit" {
  day = steady(5, 10, 10)
  outline = in_times(day + day.map(time => time + 1000), Options { unit: 100 })
  expect extents(outline) == [(1, 0, 99), (2, 0, 99), (1, 1000, 1099), (2, 1000, 1099)]
  expect counts(outline) == [10, 10, 10, 10]
}

test "a burst across an outage is given in whole units" {
  background = Background.new([
    Period { start: 0, end: 99, activity: 100 },
    Period { start: 1000, end: 1099, activity: 100 },
  ])

  times = [10, 50, 96, 97, 98, 99, 1000, 1001, 1002, 1003, 1050, 1090]
  outline = in_times_against(times, background, Options { unit: 60 })
  expect extents(outline) == [(1, 60, 1019), (2, 60, 1019), (3, 60, 1019)]
  expect counts(outline) == [8, 8, 8] and strengths(outline) == ["4.397", "3.942", "3.032"]
}

test "the added time needn't have any activity" {
  background = Background.new([Period { start: 110, end: 189, activity: 80 }])
  outline = in_times_against([150, 151, 152, 153, 154], background, Options { unit: 100 })
  expect extents(outline)[0] == (1, 100, 199)
}

test "a ranking shows the same starts and ends" {
  background = Background.new([Period { start: 0, end: 6999, activity: 7000 }])
  options = Options { unit: 100 }
  old_word = [100, 2000, 3000, 3010, 3020, 3030, 3040, 5000, 6900]
  ranking = rank(Map<Text, Outline>.of_pairs([
    ("old", in_times_against(old_word, background, options)),
    ("new", in_times_against([500, 510, 520, 530, 540, 550], background, options)),
  ]))

  expect ranking.map(entry => {
    "{entry.key}: {entry.burst.start} to {entry.burst.end}, {entry.burst.strength.to_fixed(3)}"
  }) == ["new: 500 to 599, 3.416", "old: 3000 to 3099, 2.715"]
}

test "a start or an end stops at the ends of time" {
  (shift, start, end) = each(
    (9223372036854775207, 9223372036854775000, Int.max_value()),
    (Int.min_value(), Int.min_value(), -9223372036854775001),
  )

  outline = in_times(peak.map(time => time + shift), Options { unit: 1000 })
  expect extents(outline) == [(1, start, end), (2, start, end), (3, start, end)]
}

test "a unit below 1 is refused" {
  expect Unit.of(each(0, -60, Int.min_value())) is none
  expect Unit.of(each(1, Int.max_value())) is not none
}

test "there may be nothing to round" {
  empty = in_times([], Options { unit: 60 })
  expect empty.bursts == [] and empty.levels == [] and empty.order == []
  expect in_times([0, 10, 20, 30, 40], Options { unit: 60 }).bursts == []
}

test "batches ignore the unit" {
  batches = out_of(1000, [5, 5, 5, 5, 5, 60, 130, 60, 5, 5, 5, 5])
  expect extents(in_batches(batches, Options { unit: 4 })) == [(1, 5, 7), (2, 6, 6)]
}

test "two bursts that meet in one unit keep their exact times there, so they don't overlap" {
  day = steady(5, 10, 10)
  times = day + day.map(time => time + 1000)
  expect extents(in_times(times, Options { unit: 1005 }))
    == [(1, 0, 1004), (2, 0, 1004), (1, 1005, 2009), (2, 1005, 2009)]
  expect extents(in_times(times, Options { unit: 1006 }))
    == [(1, 0, 95), (2, 0, 95), (1, 1005, 2011), (2, 1005, 2011)]
}

test "a burst stays inside one whose start or end isn't rounded" {
  // That makes two surges, each with a peak inside it.
  times = [-2000] + peak[3..16] + peak[3..16].map(time => time + 600) + [3000]
  expect extents(in_times(times, Options { scale: 8.0 }))
    == [(1, 300, 366), (2, 330, 336), (1, 900, 966), (2, 930, 936)]
  expect extents(in_times(times, Options { scale: 8.0, unit: 1000 }))
    == [(1, 0, 366), (2, 0, 336), (1, 900, 999), (2, 930, 999)]
}

test "two peaks that meet inside one burst keep their exact times where they meet" {
  times = [0, 5000] + steady(10_005, 10, 10) + steady(11_005, 10, 10) + [16_000, 21_000]
  outline = in_times(times, Options { scale: 4.0, unit: 2000 })
  expect outline.bursts.map(burst => burst.parent) == [none, 0, 1, 0, 3]
  expect extents(outline) == [
    (1, 10_000, 11_999),
    (2, 10_000, 10_095),
    (3, 10_000, 10_095),
    (2, 11_005, 11_999),
    (3, 11_005, 11_999),
  ]
}

test "in any unit, bursts cover their events, nest, and don't overlap at one level" (seed: u16) {
  var rng = random.new(seed)
  bits = each(4, 12, 59)
  stream = random_stream(edit rng, bits)
  options = Options { price: each(0.0, 0.5), unit: random_unit(edit rng, bits) }
  against = in_times_against(stream.times, Background.new(stream.periods), options)
  for outline in [in_times(stream.times, options), against] {
    expect_nested(outline)
    for burst in outline.bursts {
      expect outline.items(burst).all(item => burst.start <= stream.times[item] <= burst.end)
    }
  }
}

test "a ranking keeps its order in any unit, even for ties" (seed: u16) {
  var rng = random.new(seed), exact = Map<Int, Outline>(), rounded = Map<Int, Outline>()
  options = Options { unit: random_unit(edit rng, bits: 12) }
  for key in 0..6 {
    // Shifted copies of a stream have equal strengths.
    shift = rng.below(5000)
    times = peak[rng.below(2)..].map(time => time + shift)
    exact[key] = in_times(times)
    rounded[key] = in_times(times, options)
  }

  level = each(1, 3)
  expect rank(rounded, level).map(entry => (entry.key, entry.burst.first, entry.burst.strength))
    == rank(exact, level).map(entry => (entry.key, entry.burst.first, entry.burst.strength))
}
