// Checks the figures that README.md and NOTES.md give for how often chance alone makes a burst.
import bursts { Options }
import random

const trials = 100_000

// Panics unless from `low` to `high` in a thousand streams of `size` random times have a burst.
fn check_rate(size: Size, price: bursts.Price, low: F64, high: F64) {
  var rng = random.new(1), fooled = 0
  for _ in 0..trials {
    times = List.filled_by(size, _ => rng.below(1_000_000_000_000))
    fooled += Int(not bursts.in_times(times, Options { price }).bursts.is_empty())
  }

  rate = 1000.0 * F64(fooled) / F64(trials)
  Console.print("{size} times at a price of {price}: {rate} in a thousand")
  if not (low <= rate <= high) { panic("expected from {low} to {high} in a thousand") }
}

fn main() {
  for size in [100, 500] {
    check_rate(size, price: 1.0, low: 65.0, high: 100.0)

    // The true rate is just under 3, and a sample of this size has a standard error of 0.17.
    check_rate(size, price: 1.5, low: 2.2, high: 3.5)
  }
}
