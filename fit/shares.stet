// The model for batches. At level 0, each item matches with the share that the whole stream has,
// and each level's share is `scale` times that of the one below. A step's hits are its matching
// items, and its exposure is its other items.

import ./floats { power }
import ./nesting { Span, is_outline, nest }
import ./runs { Penalty, Step, Terms, Toll, reward_for }

// Returns the spans of these batches' steps.
pub fn spans_among(steps: [Step], scale: F64, toll: Toll) -> List<Span> {
  require scale > 1.0, scale.is_finite()

  claim is_outline(result, steps.size, toll)
  claim every span in result {
    steps[span.from].hits > 0.0 and steps[span.to - 1].hits > 0.0
  }

  whole = pooled(steps)
  nest(steps, toll, level => terms_at(level, scale, whole))
}

// The sums of a whole stream's steps.
data Totals { hits: F64, exposure: F64 }

fn pooled(steps: [Step]) -> Totals {
  var whole = Totals { hits: 0.0, exposure: 0.0 }
  for step in steps {
    whole.hits += step.hits
    whole.exposure += step.exposure
  }

  whole
}

// Returns none if the level's share would be over 1, or if nothing matches at all.
//
// At a share p, a batch has the log-likelihood hits * ln(p) + exposure * ln(1 - p), plus a term
// that's the same at every level.
fn terms_at(level: Size, scale: F64, whole: Totals) -> Terms? {
  require level > 0, scale > 1.0, scale.is_finite()

  // These are the counts that the level below would expect of the whole stream. Counts keep a share
  // of exactly 1 from rounding to either side, as 1/49 * 49 would.
  matching = whole.hits * power(scale, level - 1)
  others = whole.exposure - (matching - whole.hits)

  added = matching * (scale - 1.0)
  if not (0.0 < added <= others) { return none }
  penalty = Penalty.of(-(-added / others).log1p()) else panic("ln(x) is at most 0, for x up to 1")
  Terms { reward: reward_for(scale), penalty }
}
