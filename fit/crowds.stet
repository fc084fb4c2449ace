// Simultaneous events. The k events of a tick are taken to cut it into k + 1 equal parts, which is
// where they'd fall on average. So each stays inside its tick, and no time is counted twice.

// The time between a tick's events, and from its edges to the first and the last.
pub fn spacing(crowd: Size) -> F64 {
  claim 1e-17 <= result <= 1.0

  1.0 / F64(crowd + 1)
}

// Returns, for each event, how many events have its time.
pub fn crowd_sizes(times: [u64]) -> List<Int> {
  claim result.size == times.size and every crowd in result { 1 <= crowd <= times.size }
  claim every at in 1..times.size { times[at] != times[at - 1] or result[at] == result[at - 1] }
  claim if every at in 1..times.size { times[at] != times[at - 1] } {
    every crowd in result { crowd == 1 }
  }

  claim if every at in 1..times.size { times[at] == times[at - 1] } {
    every crowd in result { crowd == times.size }
  }

  var crowds = List<Int>()
  for at, time in times {
    invariant crowds.size == 0
      or crowds.size == times.size
      or times[crowds.size] != times[crowds.size - 1]

    if at + 1 == times.size or times[at + 1] != time {
      crowd = at + 1 - crowds.size
      crowds.grow_by(crowd, crowd)
    }
  }

  crowds
}
