// Why no burst splits a tick, and why there's a level that no gap can reach.

part of gaps

proof fn shorter_is_no_worse(a: Length, b: Length, mean: F64) {
  require 1e-17 <= mean <= 1e21

  claim if a <= b { is_no_worse(step_for(a, mean), step_for(b, mean)) }
}

// `excess` is the scale less 1, and `rate` is that of the level below.
proof fn no_gap_gains(terms: Terms, step: Step, excess: F64, rate: F64) {
  require is_gap(step), excess >= 1e-16, rate >= two_to_the_128
  require terms.reward <= excess, terms.penalty == excess * rate

  claim terms.gain(step) <= 0.0

  least = min(excess, 710.0)
  prove excess * rate >= least * rate >= least * two_to_the_128
  prove step.exposure * terms.penalty >= 5e-39 * terms.penalty >= 5e-39 * (least * two_to_the_128)
  stays_above(least, 5e-39, two_to_the_128)
}

// The prover only bounds this rounding if the two extreme factors are variables.
proof fn stays_above(x: F64, small: F64, large: F64) {
  require 1e-16 <= x <= 710.0, 0.0 <= small <= 1.0, 1.0 <= large <= 1e50, small * large >= 1.5

  claim small * (x * large) >= x
}

proof fn no_weighted_gap_gains(terms: Terms, step: Step, excess: F64, rate: F64) {
  require is_weighted_gap(step), excess >= 1e-16, rate >= two_to_the_256
  require terms.reward <= excess, terms.penalty == excess * rate

  claim terms.gain(step) <= 0.0

  // These numbers are too extreme for the prover to bound their rounding, so each case rounds the
  // excess down to a constant. The loss is then still 100,000 times that constant.
  least = if excess >= 1.0 {
    1.0
  } else if excess >= 1e-4 {
    1e-4
  } else if excess >= 1e-8 {
    1e-8
  } else if excess >= 1e-12 {
    1e-12
  } else {
    1e-16
  }

  prove excess * rate >= least * rate >= least * two_to_the_256
  prove step.exposure * terms.penalty >= 1e-72 * terms.penalty >= 1e-72 * (least * two_to_the_256)
}
