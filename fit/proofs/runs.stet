// Why rounding can't make the search prefer a worse step to a better one.

part of runs

proof fn gains_no_less(terms: Terms, a: Step, b: Step, toll: Toll) {
  claim if is_no_worse(a, b) { terms.sure_gain(a, toll) >= terms.sure_gain(b, toll) }

  if is_no_worse(a, b) {
    prove terms.loss(a) <= terms.loss(b)
    prove a.hits * terms.reward >= b.hits * terms.reward
    prove a.hits * terms.reward - terms.loss(a) >= a.hits * terms.reward - terms.loss(b)
    prove a.hits * terms.reward - terms.loss(b) >= b.hits * terms.reward - terms.loss(b)
  }
}

// True if a run can't start with this gain, which may be so small that it's rounded away.
spec fn is_too_weak(gain: F64, toll: Toll) -> Bool { toll - gain >= toll }

proof fn less_is_too_weak(gain: F64, less: F64, toll: Toll) {
  require gain <= 1e23
  claim if is_too_weak(gain, toll) and less <= gain { is_too_weak(less, toll) }
}
