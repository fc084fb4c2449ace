// Why no burst splits a tick, and why a gap that's too long for a level can't reach it.

part of gaps

proof fn shorter_is_no_worse(a: Length, b: Length, mean: Mean) {
  claim if a <= b { is_no_worse(step_for(a, mean), step_for(b, mean)) }
}

proof fn long_gap_gains_nothing(terms: Terms, step: Step, rate: F64, scale: F64) {
  require step.hits == 1.0, is_too_long(step.exposure, rate, scale), scale > 1.0
  require terms.reward <= scale - 1.0, terms.penalty == (scale - 1.0) * rate

  claim terms.gain(step) <= 0.0

  prove step.exposure * terms.penalty >= terms.reward
  prove step.hits * terms.reward == terms.reward
}
