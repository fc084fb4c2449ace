import bursts { Options, Outline, in_times }
import random
import ./helpers { expect_all_events, expect_nested, extents, strengths }

// Returns the times of a stream that starts at 0, and then has `count` gaps of each `gap`.
fn stream(stretches: [(Int, Int)]) -> List<Int> {
  var times: List<Int> = [0]
  for (count, gap) in stretches {
    for _ in 0..count { times.push(times[times.size - 1] + gap) }
  }

  times
}

// Returns the times of a stream that starts at 0, and then repeats each list of counts per tick.
fn ticks(stretches: [(Int, List<Int>)]) -> List<Int> {
  var times = List<Int>(), time = 0
  for (repeats, counts) in stretches {
    for _ in 0..repeats {
      for count in counts {
        times.grow_by(count, time)
        time += 1
      }
    }
  }

  times
}

test "a peak is found inside a surge" {
  outline = in_times(stream([(30, 1000), (15, 200), (10, 30), (15, 200), (30, 1000)]))
  expect extents(outline) == [(1, 30_000, 36_300), (2, 30_000, 36_300), (3, 33_000, 33_300)]
  expect outline.bursts.map(burst => burst.parent) == [none, 0, 1]
  expect outline.items(outline.bursts[2]) == [45, 46, 47, 48, 49, 50, 51, 52, 53, 54, 55]
  expect outline.levels[29..31] == [0, 2] and outline.levels[44..46] == [2, 3]
}

test "strength is what a burst's level gains over the one below" {
  // The mean gap is 50, so the rate goes from 1/50 to 2/50 over 20 gaps of 10.
  outline = in_times(stream([(10, 90), (20, 10), (10, 90)]))
  expect outline.bursts[0].strength.is_near(20.0 * (F64(2).ln() - 10.0 / 50.0), 1e-9)
}

test "a clump that only just covers the price isn't a burst" {
  // Rounding once let this through, with a strength that was exactly the price of stepping up.
  times = [3, 6, 8, 9, 17, 25]
  expect in_times(times, Options { price: 0.4447547634570721 }).bursts == []
  expect in_times(times, Options { price: 0.4447547634570 }).levels == [1, 1, 1, 0, 0]
}

test "items are positions in the caller's list, whatever its order" {
  outline = in_times([300, 202, 0, 200, 100, 204, 201, 400, 203])
  expect outline.items(outline.bursts[0]) == [3, 6, 1, 8, 5]
  expect outline.bursts[0].start == 200 and outline.bursts[0].end == 204
}

test "simultaneous events keep the caller's order" {
  outline = in_times([100, 50, 50, 0, 50, 50, 50], Options { scale: 8.0 })
  expect outline.levels == [0, 2, 2, 2, 2, 0]
  expect extents(outline) == [(1, 50, 50), (2, 50, 50)] and strengths(outline) == ["8.038", "6.078"]
  for burst in outline.bursts { expect outline.items(burst) == [1, 2, 4, 5, 6] }
}

test "fewer than three events have no bursts" {
  expect in_times([]).bursts == [] and in_times([]).levels == []
  expect in_times([7]).bursts == [] and in_times([7]).levels == []
  expect in_times([7, each(7, 8, 1000)]).levels == [0]
}

test "evenly spaced events have no bursts, even if stepping up is free" {
  options = Options { scale: each(1.0 + F64.epsilon(), 2.0, F64.max_value()), price: 0.0 }
  expect in_times(stream([(each(2, 49), each(0, 1, 7, (1 << 53) + 1))]), options).bursts == []
}

test "a steady stream has no bursts on a clock that's too coarse for it" {
  // That's 100 events a tick, or 333 and a third.
  per_thousand = each(10, 3)
  expect in_times(List.filled_by(3000, at => at * per_thousand / 1000)).bursts == []
}

test "the same number of events in every tick have no bursts, even if stepping up is free" {
  options = Options { scale: each(1.0 + F64.epsilon(), 1.1, 2.0), price: 0.0 }
  expect in_times(ticks([(each(2, 49), [each(2, 3, 100)])]), options).bursts == []
}

test "a crowd of simultaneous events is a burst" {
  outline = in_times(stream([(1, 100), (99, 0), (1, 100)]))
  expect outline.bursts.size == 8
  expect outline.bursts.all(burst => burst.first == 1 and burst.last == 100)
}

test "a stretch that's slower than the whole stream isn't a burst" {
  // The stream has 50.4 events a tick, and its last stretch has 50.
  outline = in_times(ticks([(600, [100, 1]), (30, [50]), (1, [1])]))
  expect extents(outline) == List.filled_by(600, at => (1, 2 * at, 2 * at))
}

test "a long surge is found, however its events share their ticks" {
  // Each of these doubles the rate for 200 ticks.
  (a, b) = each((2, 2), (0, 4), (1, 3))
  outline = in_times(ticks([(1000, [1]), (100, [a, b]), (1000, [1])]))
  [surge] = outline.bursts else panic("there's one burst")
  expect 999 <= surge.start <= 1001 and 1199 <= surge.end <= 1200
}

test "a tick with a few events doesn't split a burst that an empty tick leaves whole" {
  outline = in_times(ticks([(200, [3]), (3, [20]), (1, [each(0, 1, 2)]), (3, [20]), (200, [3])]))
  expect extents(outline) == [(1, 200, 206), (2, 200, 206)]
}

test "one repeated time isn't a burst, however fine the clock" {
  expect in_times(stream([(20, 1_000_000_000), (1, 0), (20, 1_000_000_000)])).bursts == []
}

test "times may span the whole range of an Int" {
  top = Int.max_value()
  outline = in_times([Int.min_value(), 0, top - 3, top - 2, top - 1, top])
  expect outline.bursts.size > 50
  expect outline.bursts.all(burst => burst.start == top - 3 and burst.end == top)
}

test "the largest options find nothing" {
  times = stream([(10, 1000), (20, 0), (10, 1000)])
  expect in_times(times, Options { scale: F64.max_value() }).bursts == []
  expect in_times(times, Options { price: F64.max_value() }).bursts == []
}

test "the price keeps chance clumps from counting" {
  var rng = random.new(1), fooled = 0
  for _ in 0..100 {
    times = List.filled_by(500, _ => rng.below(1_000_000_000))
    expect in_times(times, Options { price: 0.0 }).bursts.size > 100
    expect in_times(times, Options { price: 2.0 }).bursts == []
    fooled += Int(not in_times(times).bursts.is_empty())
  }

  // At the default price, about one random stream in ten has a weak burst.
  expect fooled <= 15
}

// Each number is the logarithm of a gap, or a tie, so that most of these streams have bursts.
fn clumpy(sizes: [u8]) -> List<Int> {
  stream(sizes.map(size => (1 + Int(size / 64), (1 << Int(size % 8)) / 2)))
}

test "bursts nest, and those at one level share no time" (sizes: List<u8>, price: u8) {
  expect_nested(in_times(clumpy(sizes), Options { price: F64(price % 4) / 4.0 }))
}

test "a burst has every event from its start to its end" (sizes: List<u8>, price: u8) {
  times = clumpy(sizes).reversed()
  expect_all_events(in_times(times, Options { price: F64(price % 4) / 4.0 }), times)
}

test "a burst's events come faster than the whole stream's, whatever the ties" (seed: u16) {
  var rng = random.new(seed)
  times = ticks(
    List.filled_by(
      4,
      _ => (
        1 + rng.below(60),
        List.filled_by(1 + rng.below(2), _ => [0, 1, 1, 3, 4, 9][rng.below(6)]),
      ),
    )
  )

  for burst in in_times(times, Options { scale: each(1.1, 2.0), price: 0.1 }).bursts {
    // The stream may have lasted to the end of its last tick.
    duration = times[times.size - 1] - times[0] + 1
    expect (burst.last - burst.first) * duration > (times.size - 1) * (burst.end - burst.start)
  }
}

test "shifting the times only shifts the bursts" (sizes: List<u8>, drawn: Int) {
  times = clumpy(sizes)
  shift = min(drawn, Int.max_value() - times[times.size - 1])
  before = in_times(times)
  after = in_times(times.map(time => time + shift))
  expect after.order == before.order and after.levels == before.levels
  expect after.bursts == before.bursts.map(burst => bursts.Burst {
    ..burst,
    start: burst.start + shift,
    end: burst.end + shift,
  })
}
