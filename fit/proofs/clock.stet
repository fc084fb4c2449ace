// Why there's a level that no gap in ticks can reach.

part of clock

// A gap is at least 1e-17 and the mean is at most 1e21, so a gap is at least 1e-38 mean gaps. This
// is half that, to allow for rounding. At a rate of 2^128, which is 3.4e38, it's still 1.7 gaps.
const least_exposure = 5e-39

proof fn no_gap_passes_the_top(gaps: [Length], mean: Mean, scale: F64) {
  require scale > 1.0, scale.is_finite(), mean <= 1e21
  require every gap in gaps { is_in_ticks(gap) }

  claim every level: Level {
    every gap in gaps {
      if level > huge_from(scale) { is_too_long(gap / mean, power(scale, level - 1), scale) }
    }
  } by {
    if level > huge_from(scale) {
      shortest_is_too_long(gap / mean, power(scale, level - 1), scale)
    }
  }
}

proof fn shortest_is_too_long(exposure: F64, rate: F64, scale: F64) {
  require exposure >= least_exposure, rate >= two_to_the_128, scale > 1.0

  claim is_too_long(exposure, rate, scale)

  excess = scale - 1.0
  least = min(excess, 710.0)
  prove excess * rate >= least * rate >= least * two_to_the_128
  prove exposure * (excess * rate)
    >= least_exposure * (excess * rate)
    >= least_exposure * (least * two_to_the_128)
  stays_above(least, least_exposure, two_to_the_128)
}

// The prover only bounds this rounding if the two extreme factors are variables.
proof fn stays_above(x: F64, small: F64, large: F64) {
  require 1e-16 <= x <= 710.0, 0.0 <= small <= 1.0, 1.0 <= large <= 1e50, small * large >= 1.5

  claim small * (x * large) >= x
}
