// Random backgrounds, with events in them, for the tests that need many.

import bursts { Options, Period, Unit }
import random

pub data Stream { periods: List<Period>, times: List<Int> }

// Returns up to 6 periods, none of more than 2^bits ticks or activity, with clumps of events in
// those that have some. The times are shuffled.
pub fn random_stream(edit rng: random.Rng, bits: Int) -> Stream {
  var periods = List<Period>(), times = List<Int>(), start = -(1 << bits)
  for _ in 0..1 + rng.below(6) {
    start += rng.below(2) * up_to(edit rng, bits)
    size = up_to(edit rng, bits)
    activity = if rng.below(5) == 0 { 0 } else { up_to(edit rng, bits) }
    periods.push(Period { start, end: start + size - 1, activity })

    for _ in 0..if activity > 0 { rng.below(4) } else { 0 } {
      width = min(up_to(edit rng, bits), size)
      from = start + [0, size - width, rng.below(size - width + 1)][rng.below(3)]
      for _ in 0..1 + rng.below(5) { times.push(from + rng.below(width)) }
    }

    start += size
  }

  rng.shuffle(edit times)
  Stream { periods, times }
}

// Returns a number from 1 to 2^bits, which is as likely to be small as large.
pub fn up_to(edit rng: random.Rng, bits: Int) -> Int { 1 + rng.below(1 << rng.below(bits + 1)) }

pub fn random_options(edit rng: random.Rng) -> Options {
  Options { scale: 1.3 + 5.0 * rng.float().powi(3), price: 2.0 * rng.float() }
}

// Returns a unit that's mostly on the scale of a stream of that many bits, and sometimes huge.
pub fn random_unit(edit rng: random.Rng, bits: Int) -> Unit {
  size = up_to(edit rng, bits + 2)
  if rng.below(10) == 0 { Int.max_value() - size + 1 } else { size }
}
