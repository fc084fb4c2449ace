test "a gap between lone events is the difference of their times" {
  expect gaps_between([3, 4, 10]) == [1.0, 6.0]
  expect gaps_between([3]) == [] and gaps_between([]) == []
}

test "events that share a tick are spread across it" {
  // The events are taken to be at 0.5, at 5.125 to 5.875, and at 6.25 to 6.75.
  gaps = gaps_between([0] + List.filled(7, u64(5)) + [6, 6, 6])
  expect gaps == [4.625] + List.filled(6, 0.125) + [0.375, 0.25, 0.25]
}

test "a steady stream stays steady on a coarse clock" {
  expect gaps_between([0, 0, 1, 1, 2, 2]) == [0.5, 0.5, 0.5, 0.5, 0.5]
}

test "the mean is that of the stream's own gaps" {
  expect mean_of(gaps_between([0, 1, 4, 12])) == 4.0
}

test "every gap has some length" (times: List<u64>) {
  expect gaps_between(times.sorted()).all(gap => gap > 0.0 and gap.is_finite())
}

type Counts = List<u8> where it.size <= 16

test "the gaps between two events add up to the time between them, within a tick" (drawn: Counts) {
  var times = List<u64>()
  for tick, count in drawn { times.grow_by(Int(count % 8), u64(tick)) }

  gaps = gaps_between(times)
  for from in 0..gaps.size {
    var length = 0.0
    for at in from..gaps.size {
      length += gaps[at]
      expect (length - F64(times[at + 1] - times[from])).abs() < 1.0
    }
  }
}
