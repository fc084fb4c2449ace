// The model for batches. At level 0, each item matches with the share that the whole stream has,
// and each level's share is `scale` times that of the one below. A step's hits are its matching
// items, and its exposure is its other items.

import ../bursts { Batch }
import ./floats { huge_from, power, to_float, two_to_the_128, wide_to_float }
import ./nesting { Span, is_outline, nest }
import ./precise { Precise }
import ./runs { Penalty, Reward, Step, Terms, Toll, reward_for }

// A level's terms, a batch's gain and the toll take about 15 roundings in all, of 1.1e-16 each.
// README.md gives this figure.
const margin = 1e-14

// An empty batch counts as having any share.
pub spec fn is_one_share(batches: [Batch]) -> Bool {
  every a in batches {
    every b in batches { a.matching * b.total == b.matching * a.total }
  }
}

// Returns the spans of these batches.
pub fn spans_among(batches: [Batch], scale: F64, toll: Toll) -> List<Span> {
  require scale > 1.0, scale.is_finite()
  proved require every batch in batches { 0 <= batch.matching <= batch.total }

  claim is_outline(result, batches.size, toll)
  claim every span in result { span.level <= huge_from(scale) }
  claim if is_one_share(batches) { result.is_empty() }
  claim every span in result {
    batches[span.from].matching > 0 and batches[span.to - 1].matching > 0
  }

  // Equal shares are compared exactly, so that their having no bursts doesn't rest on any rounding.
  if has_one_share(batches) { return [] }
  steps = batches.map(batch => Step {
    hits: to_float(u64(batch.matching)),
    exposure: to_float(u64(batch.total - batch.matching)),
  })

  whole = Totals {
    matching: batches.sum(batch => i128(batch.matching)),
    total: batches.sum(batch => i128(batch.total)),
  }

  reward = reward_for(scale)
  nest(steps, toll, proof_only(huge_from(scale)), level => terms_at(level, scale, reward, whole))
}

fn has_one_share(batches: [Batch]) -> Bool {
  proved require every batch in batches { 0 <= batch.matching <= batch.total }

  claim result == is_one_share(batches)

  first = batches.first_where(batch => batch.total > 0) else return true
  batches.all(batch => i128(batch.matching) * first.total == i128(first.matching) * batch.total)
}

// The exact sums of a whole stream's batches. If nothing matched, they'd all have one share.
data Totals { matching: i128, total: i128 } where 0 < matching <= total <= i128(1) << 112

// Returns none if the level's share would be over 1.
//
// At a share p, a batch has the log-likelihood hits * ln(p) + exposure * ln(1 - p), plus a term
// that's the same at every level.
fn terms_at(level: Size, scale: F64, reward: Reward, whole: Totals) -> Terms? {
  require level > 0, scale > 1.0, scale.is_finite()

  claim if level > huge_from(scale) { result is none }

  // The level expects this many of the whole stream's items to match. If that's nearly all of them,
  // what's left is a small difference between large counts, and has to be as accurate as the margin
  // assumes.
  expected = Precise.of(whole.matching).times_power(scale, level)
  left = Precise.of(whole.total).minus(expected)
  if not has_room(level, scale, whole, fits_exactly: left >= 0.0) { return none }

  odds = if left > 0.0 { expected.high / left } else { F64.infinity() }
  penalty = Penalty.of((odds * ((scale - 1.0) / scale)).log1p())
    else panic("ln(x) is at least 0, for x from 1 up")
  Terms { reward, penalty, margin }
}

// True if the level's share counts as at most 1, which is when the level below leaves room for the
// matches that it adds. This works in plain floats, so its numbers never go into a level's terms.
fn has_room(level: Size, scale: F64, whole: Totals, fits_exactly: Bool) -> Bool {
  require level > 0, scale > 1.0, scale.is_finite()

  claim if level > huge_from(scale) { not result }

  usual = wide_to_float(whole.matching)
  below = usual * power(scale, level - 1)
  room = wide_to_float(whole.total - whole.matching) - (below - usual)
  prove if level > huge_from(scale) { room < 0.0 } by {
    prove below - usual >= two_to_the_128 - usual >= 1e38
  }

  // An exact fit decides it. `room` is only tested for the proof that the levels end, which can't
  // follow a Precise.
  if fits_exactly { return room >= 0.0 }

  // A share that's only over by rounding still counts, as 5/9 does when it's scaled by the float
  // 1.8. Counts keep that from rounding to either side, as 1/49 * 49 would.
  room >= below * (scale - 1.0)
}
