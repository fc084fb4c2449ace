// Checks the figures that README.md gives for how often chance alone makes a burst.
import bursts { Batch, Options, Outline }
import random

const trials = 100_000

// Panics unless from `low` to `high` in a thousand of the random searches find a burst.
fn check_rate(title: Str, low: F64, high: F64, search: fn() -> Outline) {
  var fooled = 0
  for _ in 0..trials { fooled += Int(not search().bursts.is_empty()) }

  rate = 1000.0 * F64(fooled) / F64(trials)
  Console.print("{title}: {rate} in a thousand")
  if not (low <= rate <= high) { panic("expected from {low} to {high} in a thousand") }
}

fn check_times(size: Size, price: bursts.Price, low: F64, high: F64) {
  var rng = random.new(1)
  check_rate("{size} times at a price of {price}", low, high, () => {
    bursts.in_times(List.filled_by(size, _ => rng.below(1_000_000_000_000)), Options { price })
  })
}

// Each of the year's matches falls in a random week, which makes 3 a week on average.
fn check_weeks(low: F64, high: F64) {
  var rng = random.new(1)
  check_rate("a year of weekly batches", low, high, () => {
    var weeks = List.filled(52, Batch { matching: 0, total: 1000 })
    for _ in 0..3 * 52 { weeks[rng.below(52)].matching += 1 }
    bursts.in_batches(weeks) catch _ { panic("no week has more matches than items") }
  })
}

fn main() {
  for size in [100, 500] {
    check_times(size, price: 1.0, low: 65.0, high: 100.0)

    // The true rate is just under 3, and a sample of this size has a standard error of 0.17.
    check_times(size, price: 1.5, low: 2.2, high: 3.5)
  }

  check_weeks(low: 125.0, high: 135.0)
}
