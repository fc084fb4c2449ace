// Runs each call on a large input, checks what it finds, and prints how long it took.
import bursts { Background, Batch, Options, Outline, Period }
import random

const size = 2_000_000

fn timed<T: Owned, E>(title: Str, work: fn() -> T fails E) -> T {
  start = Clock.monotonic()
  answer = work()
  Console.print("{title}: {Clock.monotonic() - start}")
  answer
}

fn check(holds: Bool, what: Str) {
  if not holds { panic("expected that {what}") }
}

fn shuffled_times() {
  var rng = random.new(1)
  var times = List.filled_by(size, _ => rng.below(1_000_000_000_000))
  for _ in 0..1000 { times.push(5_000_000_000 + rng.below(1_000_000)) }

  outline = timed("shuffled times", () => bursts.in_times(times, Options { price: 2.0 }))
  check(outline.bursts.size == 9, "the planted burst has nine levels, and there's no other")
  check(
    outline.bursts.all(burst => 990 <= outline.items(burst).size <= 1020),
    "each has its events",
  )
}

// This is the most work that the default scale can take: nearly every gap is at every level.
fn one_crowd() {
  times = [Int.min_value()] + List.filled(size, Int.max_value())
  outline = timed("one crowd", () => bursts.in_times(times))
  check(outline.bursts.size == 64, "the crowd has 64 levels")
  check(outline.bursts.all(burst => outline.items(burst).size == size), "each has the whole crowd")
}

// Each day has two clumps of five events, so every burst meets another in its unit.
fn many_bursts_in_days() {
  times = List.filled_by(size, at => at / 5 * 43_200 + 100 + at % 5)
  exact = timed("many bursts", () => bursts.in_times(times, Options { price: 0.1 }))
  days = timed("in days", () => bursts.in_times(times, Options { price: 0.1, unit: 86_400 }))
  check(days.bursts.size == exact.bursts.size and days.bursts.size > size, "it has them all")
  check(
    days.bursts.all(
      burst => (burst.start % 86_400, burst.end % 86_400) is (0, 104) | (43_300, 86_399)
    ),
    "only the edges that face another day are rounded",
  )
}

// Every other batch is a burst.
fn items_of_many_bursts() {
  batches = List.filled_by(size, at => Batch { matching: at % 2 * 90, total: 1000 })
  outline = timed("a million bursts", () => bursts.in_batches(batches))
  start = Clock.monotonic()
  count = outline.bursts.sum(burst => outline.items(burst).size)
  elapsed = Clock.monotonic() - start
  Console.print("their items: {elapsed}")
  check(outline.bursts.size == size / 2 and count == size / 2, "each has one batch")
  check(elapsed < 1s, "listing them takes no search")
}

fn many_keys() {
  var outlines = Map<Int, Outline>()
  timed("batches", () => {
    for key in 0..size / 1000 {
      batches = List.filled_by(1000, at => Batch {
        matching: if at % 10 == 0 { 100 + key } else { 1 },
        total: 100_000,
      })

      outlines[key] = bursts.in_batches(batches)
    }
  })

  ranking = timed("ranking", () => bursts.rank(outlines))
  check(ranking.size == size / 10, "every tenth batch is a burst")
  check(ranking[0].key == outlines.size - 1, "the key with the highest peaks is first")
}

// Each minute is busier than the last, until the hour comes round. Times are in seconds.
fn minutes(count: Size) -> Background {
  Background.new(List.filled_by(count, at => Period {
    start: at * 60,
    end: at * 60 + 59,
    activity: 100 + at % 60,
  }))
}

// Ranks 20,000 keys of 100 events each, and returns how long that took.
fn rank_against_minutes(count: Size) -> Duration {
  background = timed("a background of {count} minutes", () => minutes(count))
  var rng = random.new(1)
  keys = List.filled_by(20_000, key => List.filled_by(100, _ => {
    rng.below(if key == 777 { count } else { count * 60 })
  }))

  start = Clock.monotonic()
  var outlines = Map<Int, Outline>()
  for key, times in keys { outlines[key] = bursts.in_times_against(times, background) }

  ranking = bursts.rank(outlines)
  elapsed = Clock.monotonic() - start
  Console.print("20,000 keys against it: {elapsed}")
  check(ranking[0].key == 777, "the key that's only used at the start is first")
  elapsed
}

fn many_keys_against_a_background() {
  day = rank_against_minutes(1440)
  year = rank_against_minutes(525_600)
  check(year < 5s, "a year takes a few seconds at most")
  check(year < day * 20, "365 times the periods take nothing like 365 times as long")
}

// Every tick has to be looked at to see that this keeps pace.
fn one_steady_key() {
  background = Background.new([Period { start: 0, end: size / 2 - 1, activity: 1 }])
  times = List.filled_by(size, at => at / 2)
  outline = timed("one steady key", () => {
    bursts.in_times_against(times, background, Options { price: 0.0 })
  })

  check(outline.bursts.is_empty(), "it has no bursts")
}

fn main() {
  shuffled_times()
  one_crowd()
  many_bursts_in_days()
  items_of_many_bursts()
  many_keys()
  many_keys_against_a_background()
  one_steady_key()
}
