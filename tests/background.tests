import bursts { Background, InvalidPeriod, Period }

// Each period is (start, end, activity).
fn background_of(periods: [(Int, Int, Int)]) -> Background {
  Background.new(periods.map(((start, end, activity)) => Period { start, end, activity }))
}

test "the first bad period is named" {
  expect background_of([(0, 9, 5), (9, 19, 5), (30, 20, 5)]) fails InvalidPeriod { position: 1 }
  expect background_of([each((5, 4, 1), (0, 9, -1))]) fails InvalidPeriod { position: 0 }
}

test "a period with no activity is checked like any other" {
  expect background_of([(5, 4, 0)]) fails InvalidPeriod { position: 0 }
  expect background_of([(0, 9, 0), (5, 19, 1)]) fails InvalidPeriod { position: 1 }
  expect background_of([(10, 19, 1), (0, 9, 0)]) fails InvalidPeriod { position: 1 }
}

test "a background may be empty, or cover every time" {
  expect background_of([]).periods == []

  top = Int.max_value()
  expect background_of([(Int.min_value(), top, top)]).periods.size == 1
  expect background_of([(Int.min_value(), 0, top), (1, 1, top), (2, top, top)]).periods.size == 3
}

expect "{InvalidPeriod { position: 4 }}".starts_with("the period at position 4 ends before it")
