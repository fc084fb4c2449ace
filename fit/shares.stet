// The model for batches. At level 0, each item matches with the share that the whole stream has,
// and each level's share is `scale` times that of the one below. A step's hits are its matching
// items, and its exposure is its other items.

import ../bursts { Batch }
import ./floats { huge_from, power, to_float, two_to_the_128, wide_to_float }
import ./nesting { Span, is_outline, nest }
import ./precise { Precise }
import ./runs { Penalty, Step, Terms, Toll, reward_for }

// A level's terms, a batch's gain and the toll take about 15 roundings in all, of 1.1e-16 each.
// README.md gives this figure.
const margin = 1e-14

// An empty batch counts as having any share.
pub spec fn is_one_share(batches: [Batch]) -> Bool {
  every a in batches {
    every b in batches { a.matching * b.total == b.matching * a.total }
  }
}

// Returns the spans of these batches.
pub fn spans_among(batches: [Batch], scale: F64, toll: Toll) -> List<Span> {
  require scale > 1.0, scale.is_finite()
  proved require every batch in batches { 0 <= batch.matching <= batch.total }

  claim is_outline(result, batches.size, toll)
  claim every span in result { span.level <= huge_from(scale) }
  claim if is_one_share(batches) { result.is_empty() }
  claim every span in result {
    batches[span.from].matching > 0 and batches[span.to - 1].matching > 0
  }

  // Equal shares are compared exactly, so that their having no bursts doesn't rest on any rounding.
  if has_one_share(batches) { return [] }
  steps = batches.map(batch => Step {
    hits: to_float(u64(batch.matching)),
    exposure: to_float(u64(batch.total - batch.matching)),
  })

  hits = batches.sum(batch => i128(batch.matching))
  exposure = batches.sum(batch => i128(batch.total - batch.matching))
  whole = totals_of(hits, exposure)
  nest(steps, toll, proof_only(huge_from(scale)), level => terms_at(level, scale, whole))
}

fn has_one_share(batches: [Batch]) -> Bool {
  proved require every batch in batches { 0 <= batch.matching <= batch.total }

  claim result == is_one_share(batches)

  first = batches.first_where(batch => batch.total > 0) else return true
  batches.all(batch => i128(batch.matching) * first.total == i128(first.matching) * batch.total)
}

// A sum of one count from each batch.
type Count = i128 where 0 <= it <= i128(1) << 112

// The sums of a whole stream's steps, and then its matching items and all its items, unrounded.
data Totals { hits: F64, exposure: F64, matching: Precise, items: Precise }

spec fn is_in_range(whole: Totals) -> Bool {
  (whole.hits == 0.0 or 1.0 <= whole.hits <= 1e36) and 0.0 <= whole.exposure <= 1e36
}

fn totals_of(hits: Count, exposure: Count) -> Totals {
  claim is_in_range(result)

  Totals {
    hits: wide_to_float(hits),
    exposure: wide_to_float(exposure),
    matching: Precise.of(hits),
    items: Precise.of(hits + exposure),
  }
}

// Returns none if the level's share would be over 1, or if nothing matches at all.
//
// At a share p, a batch has the log-likelihood hits * ln(p) + exposure * ln(1 - p), plus a term
// that's the same at every level.
fn terms_at(level: Size, scale: F64, whole: Totals) -> Terms? {
  require level > 0, scale > 1.0, scale.is_finite()

  claim if is_in_range(whole) and level > huge_from(scale) { result is none }

  // These are the counts that the level below would expect of the whole stream. Counts keep a share
  // of exactly 1 from rounding to either side, as 1/49 * 49 would.
  matching = whole.hits * power(scale, level - 1)
  others = whole.exposure - (matching - whole.hits)

  prove if is_in_range(whole) and level > huge_from(scale) and whole.hits >= 1.0 {
    others < 0.0
  } by {
    prove matching - whole.hits >= two_to_the_128 - whole.hits >= 1e38
  }

  added = matching * (scale - 1.0)
  if not (added > 0.0 and others >= 0.0) { return none }

  // If this level's share is near 1, what it leaves for the other items is a small difference
  // between large counts, and has to be as accurate as the margin assumes.
  expected = whole.matching.times_power(scale, level)
  left = whole.items.minus(expected)

  // Rounding has to be allowed for too, or 5/9 would be over 1 when it's scaled by the float 1.8.
  if not (left >= 0.0 or added <= others) { return none }
  odds = if left > 0.0 { expected.high / left } else { F64.infinity() }
  penalty = Penalty.of((odds * ((scale - 1.0) / scale)).log1p())
    else panic("ln(x) is at least 0, for x from 1 up")
  Terms { reward: reward_for(scale), penalty, margin }
}
