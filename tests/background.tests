import bursts {
  Background, Burst, InvalidPeriod, InvalidTime, Options, Outline, Period, in_times,
  in_times_against, rank,
}
import random
import ./drawn { Stream, random_options, random_stream, up_to }
import ./helpers { background_of, expect_all_events, steady }

fn summary(outline: Outline) -> List<Text> {
  outline.bursts.map(burst => {
    count = outline.items(burst).size
    "{burst.level}: {burst.start} to {burst.end}, {count} events, {burst.strength.to_fixed(3)}"
  })
}

test "the first bad period is named" {
  expect background_of([(0, 9, 5), (9, 19, 5), (30, 20, 5)]) fails InvalidPeriod { position: 1 }
  expect background_of([each((5, 4, 1), (0, 9, -1))]) fails InvalidPeriod { position: 0 }
}

test "a period with no activity is checked like any other" {
  expect background_of([(5, 4, 0)]) fails InvalidPeriod { position: 0 }
  expect background_of([(0, 9, 0), (5, 19, 1)]) fails InvalidPeriod { position: 1 }
  expect background_of([(10, 19, 1), (0, 9, 0)]) fails InvalidPeriod { position: 1 }
}

test "a background may be empty, or cover every time" {
  expect background_of([]).periods == []

  top = Int.max_value()
  expect background_of([(Int.min_value(), top, top)]).periods.size == 1
  expect background_of([(Int.min_value(), 0, top), (1, 1, top), (2, top, top)]).periods.size == 3
}

expect "{InvalidPeriod { position: 4 }}".starts_with("the period at position 4 ends before it")

test "the first time with no activity is named, in the caller's order" {
  background = background_of([(0, 9, 5), (10, 19, 0), (30, 39, 5)])
  expect in_times_against([39, 0, 25, 12], background) fails InvalidTime { position: 2 }
  expect in_times_against([9, 10], background) fails InvalidTime { position: 1 }
  expect in_times_against([each(-1, 29, 40)], background) fails InvalidTime { position: 0 }
  expect in_times_against([0], background_of([])) fails InvalidTime { position: 0 }
}

expect "{InvalidTime { position: 4 }}" == "the background has no activity at the time at position 4"

test "fewer than two events have no bursts" {
  lone = in_times_against([30], background_of([(0, 9, 5), (10, 19, 0), (30, 39, 5)]))
  expect lone.bursts == [] and lone.levels == [] and lone.order == [0]

  empty = in_times_against([], background_of(each([], [(Int.min_value(), Int.max_value(), 1)])))
  expect empty.bursts == [] and empty.levels == [] and empty.order == []
}

test "a background with no activity can only be searched for no times" {
  background = background_of([(0, 9, 0), (10, 19, 0)])
  empty = in_times_against([], background)
  expect empty.bursts == [] and empty.levels == []
  expect in_times_against([5], background) fails InvalidTime { position: 0 }
}

test "a new word is a burst" {
  times = steady(500, 10, 6)
  outline = in_times_against(times, background_of([(0, 6999, 7000)]))
  expect outline.levels == [5, 5, 5, 5, 5]
  expect outline.bursts.map(burst => burst.parent) == [none, 0, 1, 2, 3]
  expect summary(outline) == [
    "1: 500 to 550, 6 events, 3.416",
    "2: 500 to 550, 6 events, 3.366",
    "3: 500 to 550, 6 events, 3.266",
    "4: 500 to 550, 6 events, 3.066",
    "5: 500 to 550, 6 events, 2.666",
  ]

  expect in_times(times).bursts == []
}

test "two working days aren't bursts" {
  times = steady(5, 10, 10) + steady(1005, 10, 10)
  background = background_of([(0, 99, 100)] + each([], [(100, 999, 0)]) + [(1000, 1099, 100)])
  outline = in_times_against(times, background, Options { price: each(1.0, 0.0) })
  expect outline.bursts == [] and outline.levels == List.filled(19, 0)
  expect in_times(times).bursts.count(burst => burst.level == 1) == 2
}

test "keeping on through a quiet night is a burst" {
  outline = in_times_against(steady(5, 10, 20), background_of([(0, 99, 900), (100, 199, 100)]))
  expect summary(outline) == ["1: 105 to 195, 10 events, 4.348"]
}

test "a burst reaches across an outage of any length" {
  delay = each(0, 1_000_000_000_000)
  times = [10, 50, 96, 97, 98, 99] + [1000, 1001, 1002, 1003, 1050, 1090].map(time => time + delay)
  background = background_of([(0, 99, 100), (1000 + delay, 1099 + delay, 100)])
  expect summary(in_times_against(times, background)) == [
    "1: 96 to {1003 + delay}, 8 events, 4.397",
    "2: 96 to {1003 + delay}, 8 events, 3.942",
    "3: 96 to {1003 + delay}, 8 events, 3.032",
  ]
}

test "a busy day is a burst only if the background isn't as busy" {
  times = [0, 0] + List.filled(20, 1) + [2, 2]
  busy = background_of([(0, 0, 10), (1, 1, 100), (2, 2, 10)])
  expect in_times_against(times, busy, Options { price: each(1.0, 0.0) }).bursts == []
  expect summary(in_times_against(times, background_of([(0, 2, 30)])))
    == ["1: 1 to 1, 20 events, 5.630"]
}

test "partly watched ticks make a burst, unless the background gives them less activity" {
  times = [0] + List.filled(1000, 1) + List.filled(1000, 2) + [3]
  expect summary(in_times(times)) == ["1: 1 to 2, 2000 events, 52.934"]
  expect in_times_against(times, background_of([(0, 0, 5), (1, 2, 2000), (3, 3, 5)])).bursts == []
}

test "keys are ranked against one background" {
  background = background_of([(0, 6999, 7000)])
  ranking = rank(Map<Text, Outline>.of_pairs([
    ("old", in_times_against([100, 2000, 3000, 3010, 3020, 3030, 3040, 5000, 6900], background)),
    ("new", in_times_against(steady(500, 10, 6), background)),
  ]))

  expect ranking.map(entry => {
    "{entry.key}: {entry.burst.start} to {entry.burst.end}, {entry.burst.strength.to_fixed(3)}"
  }) == ["new: 500 to 550, 3.416", "old: 3000 to 3040, 2.715"]
}

fn search(stream: Stream, options: Options) -> Outline {
  in_times_against(stream.times, Background.new(stream.periods), options)
}

// Returns the stream with new amounts of idle time, some of which is given as periods.
fn with_other_idle_time(stream: Stream, first_start: Int, edit rng: random.Rng) -> Stream {
  var periods = List<Period>(), times = copy stream.times, start = first_start
  for period in stream.periods.filter(period => period.activity > 0) {
    end = start + (period.end - period.start)
    periods.push(Period { start, end, activity: period.activity })
    for at, time in stream.times {
      if period.start <= time <= period.end { times[at] = start + (time - period.start) }
    }

    idle = rng.below(2) * up_to(edit rng, 58)
    if idle > 0 and rng.below(2) == 0 {
      periods.push(Period { start: end + 1, end: end + idle, activity: 0 })
    }

    start = end + idle + 1
  }

  Stream { periods, times }
}

test "neither idle time nor a shift changes anything but the bursts' times" (seed: u16) {
  var rng = random.new(seed)
  stream = random_stream(edit rng, bits: each(3, 59))
  moved = with_other_idle_time(stream, each(Int.min_value(), 0), edit rng)
  options = random_options(edit rng)

  before = search(stream, options)
  after = search(moved, options)
  expect after.order == before.order and after.levels == before.levels
  expect after.bursts == before.bursts.map(burst => Burst {
    ..burst,
    start: moved.times[before.order[burst.first]],
    end: moved.times[before.order[burst.last]],
  })
}

test "a burst has every event from its start to its end, whatever the background" (seed: u16) {
  var rng = random.new(seed)
  stream = random_stream(edit rng, bits: each(2, 59))
  options = Options { scale: each(1.1, 2.0), price: each(0.0, 0.3) }
  expect_all_events(search(stream, options), stream.times)
}

test "two events can be a burst, even in one tick" {
  outline = in_times_against([7, each(7, 8)], background_of([(0, 99, 1)]), Options { scale: 4.0 })
  expect outline.bursts[0].first == 0 and outline.bursts[0].last == 1
}
