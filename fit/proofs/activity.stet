// Why there's a level that no gap in activity can reach, and why a tick's events can be counted by
// searching.

part of activity

// A Length is at least 4e-37 and a Mean is at most 1e35, so a gap is at least 4e-72 mean gaps. This
// is less, to allow for rounding. At a rate of 2^256, which is 1.2e77, it's still 100,000 gaps.
const least_exposure = 1e-72

proof fn no_gap_passes_the_top(gaps: [Length], mean: Mean, scale: F64) {
  require scale > 1.0, scale.is_finite()

  claim every level: Level {
    every gap in gaps {
      if level > 2 * huge_from(scale) { is_too_long(gap / mean, power(scale, level - 1), scale) }
    }
  } by {
    if level > 2 * huge_from(scale) {
      shortest_is_too_long(gap / mean, power(scale, level - 1), scale)
    }
  }
}

proof fn shortest_is_too_long(exposure: F64, rate: F64, scale: F64) {
  require exposure >= least_exposure, rate >= two_to_the_256, scale > 1.0

  claim is_too_long(exposure, rate, scale)

  // These numbers are too extreme for the prover to bound their rounding, so each case rounds the
  // excess down to a constant. The loss is then still 100,000 times that constant.
  excess = scale - 1.0
  least = if excess >= 1.0 {
    1.0
  } else if excess >= 1e-4 {
    1e-4
  } else if excess >= 1e-8 {
    1e-8
  } else if excess >= 1e-12 {
    1e-12
  } else {
    1e-16
  }

  prove excess * rate >= least * rate >= least * two_to_the_256
  prove exposure * (excess * rate)
    >= least_exposure * (excess * rate)
    >= least_exposure * (least * two_to_the_256)
}

proof fn count_is_run_size(ticks: [u64], tick: u64, from: Int, to: Int) {
  require 0 <= from <= to <= ticks.size
  require every at, each in ticks { (each == tick) == (from <= at < to) }
  decreases ticks.size

  claim ticks.count_of(tick) == to - from

  last = ticks.size - 1
  if last >= 0 {
    count_is_run_size(ticks[..last], tick, min(from, last), min(to, last))
  }
}
