// The model for event times. At level 0, gaps are drawn from an exponential distribution with the
// stream's own mean, and each level's events come `scale` times as often as those of the one below.

import ./runs { Step, Terms }

// Returns a step for each gap between these times, which are in order. Its exposure is its length,
// in mean gaps.
pub fn steps_between(times: [u64]) -> List<Step> {
  gaps = gaps_between(times)
  shortest = gaps.min() else return []

  // Adding up only the excess makes the mean of equal gaps exact.
  var excess = 0.0
  for gap in gaps { excess += gap - shortest }
  mean = shortest + excess / F64(gaps.size)

  gaps.map(gap => Step { hits: 1.0, exposure: gap / mean })
}

// Returns the length of each gap, in ticks. None is 0, which would fit an infinitely high level.
//
// Events that share a tick are taken to be spread evenly across it. The gap from one tick's events
// to the next is the empty ticks between them, plus the wider of their two spacings. So:
// - between two events that are alone in their ticks, it's just the difference of their times
// - a steady stream stays steady on a clock that's too coarse for it
// - it's never shorter than a gap inside either tick, so no burst ends partway through a tick
fn gaps_between(times: [u64]) -> List<F64> {
  crowds = crowd_sizes(times)
  List.filled_by(max(times.size - 1, 0), at => {
    elapsed = times[at + 1] - times[at]
    empty_ticks = if elapsed == 0 { 0 } else { elapsed - 1 }
    F64(empty_ticks) + 1.0 / F64(min(crowds[at], crowds[at + 1]))
  })
}

// Returns, for each event, how many events have its time.
fn crowd_sizes(times: [u64]) -> List<Int> {
  var crowds = List<Int>()
  for at, time in times {
    if at + 1 == times.size or times[at + 1] != time {
      crowd = at + 1 - crowds.size
      crowds.grow_by(crowd, crowd)
    }
  }

  crowds
}

// A gap x has the log-likelihood ln(rate) - rate * x, and a level's rate is scale^level.
pub fn terms_at(level: Size, scale: F64) -> Terms {
  Terms { reward: scale.ln(), penalty: (scale - 1.0) * scale.powi(level - 1) }
}
