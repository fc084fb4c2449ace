fn terms_for(matching: i128, total: i128, level: Size, scale: F64) -> Terms? {
  terms_at(level, scale, reward_for(scale), Totals { matching, total })
}

test "a level's terms are the difference of two log-likelihoods" {
  // The share goes from 3/10 to 9/10.
  terms = terms_for(1, 10, level: 2, scale: 3.0) else panic("the share is below 1")
  expect terms.reward == F64(3).ln() and terms.penalty.is_near(F64(7).ln(), 1e-12)
}

test "a level whose share is exactly 1 rules out any item that doesn't match, and is the last" {
  matching = i128(1) << each(0, 100)
  expect terms_for(matching, 4 * matching, level: 2, scale: 2.0)?.penalty == F64.infinity()
  expect terms_for(matching, 4 * matching, level: 3, scale: 2.0) is none
}

test "a share that's just over 1 counts as 1 only if rounding hides the excess" {
  // Both of these scales are rounded up.
  expect terms_for(5, 9, level: 1, scale: 1.8)?.penalty == F64.infinity()
  expect terms_for(10, 11, level: 1, scale: 1.1) is none
}
