test "a gap between lone events is the difference of their times" {
  expect gaps_between([3, 4, 10]) == [1.0, 6.0]
  expect gaps_between([3]) == [] and gaps_between([]) == []
}

test "events that share a tick are spread across it" {
  expect gaps_between([0, 5, 5, 5, 5, 6, 6]) == [5.0, 0.25, 0.25, 0.25, 0.5, 0.5]
}

test "a steady stream stays steady on a coarse clock" {
  expect gaps_between([0, 0, 1, 1, 2, 2]) == [0.5, 0.5, 0.5, 0.5, 0.5]
}

test "exposure is measured in mean gaps" {
  expect steps_between([0, 1, 4, 12]).map(step => step.exposure) == [0.25, 0.75, 2.0]
}

test "every gap has some length" (times: List<u64>) {
  expect gaps_between(times.sorted()).all(gap => gap > 0.0 and gap.is_finite())
}

test "a level's terms are the difference of two log-likelihoods" {
  gain = terms_at(2, 3.0, reward_for(3.0)).gain(Step { hits: 1.0, exposure: 0.1 })
  expect gain.is_near((F64(9).ln() - 0.9) - (F64(3).ln() - 0.3), 1e-12)
}
