// Why rounding can't make the search prefer a worse step to a better one.

part of runs

proof fn gains_no_less(terms: Terms, a: Step, b: Step, toll: Toll) {
  claim if is_no_worse(a, b) { terms.sure_gain(a, toll) >= terms.sure_gain(b, toll) }

  if is_no_worse(a, b) {
    (won_a, won_b) = (a.hits * terms.reward, b.hits * terms.reward)
    prove terms.loss(a) <= terms.loss(b)
    prove 0.0 <= won_b <= won_a <= 2e22 and won_a <= won_b
    more_is_left(won_a, terms.loss(a), won_b, terms.loss(b))
    prove terms.gain(a) >= terms.gain(b)
    if terms.margin != 0.0 {
      stake_is_no_more(won_a, terms.loss(a), won_b, terms.loss(b), toll, terms.margin)
      more_is_left(
        terms.gain(a),
        terms.margin * (won_a + terms.loss(a) + toll),
        terms.gain(b),
        terms.margin * (won_b + terms.loss(b) + toll),
      )
    }
  }
}

proof fn more_is_left(more: F64, small_cut: F64, less: F64, large_cut: F64) {
  require less <= more <= 1e23, 0.0 <= small_cut <= large_cut

  claim more - small_cut >= less - large_cut

  prove more - small_cut >= more - large_cut >= less - large_cut
}

proof fn stake_is_no_more(a: F64, b: F64, c: F64, d: F64, toll: Toll, margin: Margin) {
  require 0.0 <= a <= c, 0.0 <= b <= d, margin > 0.0

  claim 0.0 <= margin * (a + b + toll) <= margin * (c + d + toll)

  prove 0.0 <= a + b <= a + d <= c + d
  prove 0.0 <= a + b + toll <= c + d + toll
}

// True if a run can't start with this gain, which may be so small that it's rounded away.
spec fn is_too_weak(gain: F64, toll: Toll) -> Bool { toll - gain >= toll }

proof fn less_is_too_weak(gain: F64, less: F64, toll: Toll) {
  require gain <= 1e23
  claim if is_too_weak(gain, toll) and less <= gain { is_too_weak(less, toll) }
}
