// Runs each call on a large input, checks what it finds, and prints how long it took.
import bursts { Batch, Options, Outline }
import random

const size = 2_000_000

fn timed<T: Owned, E>(title: Str, work: fn() -> T fails E) -> T {
  start = Clock.monotonic()
  answer = work()
  Console.print("{title}: {Clock.monotonic() - start}")
  answer
}

fn check(holds: Bool, what: Str) {
  if not holds { panic("expected that {what}") }
}

fn shuffled_times() {
  var rng = random.new(1)
  var times = List.filled_by(size, _ => rng.below(1_000_000_000_000))
  for _ in 0..1000 { times.push(5_000_000_000 + rng.below(1_000_000)) }

  outline = timed("shuffled times", () => bursts.in_times(times, Options { price: 2.0 }))
  check(outline.bursts.size == 9, "the planted burst has nine levels, and there's no other")
  check(
    outline.bursts.all(burst => 990 <= outline.items(burst).size <= 1020),
    "each has its events",
  )
}

// This is the most work that the default scale can take: nearly every gap is at every level.
fn one_crowd() {
  times = [Int.min_value()] + List.filled(size, Int.max_value())
  outline = timed("one crowd", () => bursts.in_times(times))
  check(outline.bursts.size == 64, "the crowd has 64 levels")
  check(outline.bursts.all(burst => outline.items(burst).size == size), "each has the whole crowd")
}

fn many_keys() {
  var outlines = Map<Int, Outline>()
  timed("batches", () => {
    for key in 0..size / 1000 {
      batches = List.filled_by(1000, at => Batch {
        matching: if at % 10 == 0 { 100 + key } else { 1 },
        total: 100_000,
      })

      outlines[key] = bursts.in_batches(batches)
    }
  })

  ranking = timed("ranking", () => bursts.rank(outlines))
  check(ranking.size == size / 10, "every tenth batch is a burst")
  check(ranking[0].key == outlines.size - 1, "the key with the highest peaks is first")
}

fn main() {
  shuffled_times()
  one_crowd()
  many_keys()
}
