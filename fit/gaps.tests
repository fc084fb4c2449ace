test "exposure is measured in mean gaps" {
  expect steps_for([1.0, 3.0, 8.0], 4.0).map(step => step.exposure) == [0.25, 0.75, 2.0]
}

test "a level's terms are the difference of two log-likelihoods" {
  gain = terms_at(2, 3.0, reward_for(3.0)).gain(Step { hits: 1.0, exposure: 0.1 })
  expect gain.is_near((F64(9).ln() - 0.9) - (F64(3).ln() - 0.3), 1e-12)
}
