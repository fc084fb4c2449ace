// The model for event times. At level 0, gaps are drawn from an exponential distribution with the
// stream's own mean, and each level's events come `scale` times as often as those of the one below.

import ./floats { power, to_float }
import ./runs { Step, Terms, reward_for }

pub spec fn is_even(times: [u64]) -> Bool {
  every at in 1..times.size { times[at] - times[at - 1] == times[1] - times[0] }
}

// Returns a step for each gap between these times, which are in order. Its exposure is its length,
// in mean gaps.
pub fn steps_between(times: [u64]) -> List<Step> {
  proved require times.is_sorted()

  claim result.size == max(times.size - 1, 0)
  claim if is_even(times) {
    every step in result { step.hits == 1.0 and step.exposure == 1.0 }
  }

  gaps = gaps_between(times)
  if gaps.is_empty() { return [] }
  mean = mean_of(gaps)
  gaps.map(gap => step_for(gap, mean))
}

// A length of time, in ticks. The shortest is one tick, shared by the most events that there can
// be.
type Length = F64 where 1e-17 <= it <= 1e20

fn mean_of(gaps: [Length]) -> F64 {
  require not gaps.is_empty()

  claim result >= 1e-17
  claim if every gap in gaps { gap == gaps[0] } { result == gaps[0] }

  // Adding up only the excess makes the mean of equal gaps exact.
  shortest = gaps.min() else never
  var excess = 0.0
  for gap in gaps {
    invariant if every each in gaps { each == gaps[0] } { excess == 0.0 }
    invariant excess >= 0.0

    excess += gap - shortest
  }

  shortest + excess / F64(gaps.size)
}

fn step_for(gap: Length, mean: F64) -> Step {
  require mean >= 1e-17

  claim result.hits == 1.0
  claim if gap == mean { result.exposure == 1.0 }

  Step { hits: 1.0, exposure: gap / mean }
}

// Returns the length of each gap, in ticks. None is 0, which would fit an infinitely high level.
//
// Events that share a tick are taken to be spread evenly across it. The gap from one tick's events
// to the next is the empty ticks between them, plus the wider of their two spacings. So:
// - between two events that are alone in their ticks, it's just the difference of their times
// - a steady stream stays steady on a clock that's too coarse for it
// - it's never shorter than a gap inside either tick, so no burst ends partway through a tick
fn gaps_between(times: [u64]) -> List<Length> {
  proved require times.is_sorted()

  claim result.size == max(times.size - 1, 0)
  claim if is_even(times) {
    every gap in result { gap == result[0] }
  }

  crowds = crowd_sizes(times)
  List.filled_by(max(times.size - 1, 0), at => {
    gap_length(times[at + 1] - times[at], min(crowds[at], crowds[at + 1]))
  })
}

fn gap_length(elapsed: u64, smaller_crowd: Size) -> Length {
  require smaller_crowd > 0

  empty_ticks = if elapsed == 0 { 0 } else { elapsed - 1 }
  spacing = 1.0 / F64(smaller_crowd)
  to_float(empty_ticks) + spacing
}

// Returns, for each event, how many events have its time.
fn crowd_sizes(times: [u64]) -> List<Int> {
  claim result.size == times.size and every crowd in result { 1 <= crowd <= times.size }
  claim if every at in 1..times.size { times[at] != times[at - 1] } {
    every crowd in result { crowd == 1 }
  }

  claim if every at in 1..times.size { times[at] == times[at - 1] } {
    every crowd in result { crowd == times.size }
  }

  var crowds = List<Int>()
  for at, time in times {
    if at + 1 == times.size or times[at + 1] != time {
      crowd = at + 1 - crowds.size
      crowds.grow_by(crowd, crowd)
    }
  }

  crowds
}

// A gap x has the log-likelihood ln(rate) - rate * x, and a level's rate is scale^level.
pub fn terms_at(level: Size, scale: F64) -> Terms {
  require level > 0, scale > 1.0, scale.is_finite()

  // A gap of the mean length never speaks for a burst.
  claim if level == 1 { result.gain(Step { hits: 1.0, exposure: 1.0 }) <= 0.0 }

  reward = reward_for(scale)
  penalty = (scale - 1.0) * power(scale, level - 1)
  prove if level == 1 { penalty == scale - 1.0 }
  Terms { reward, penalty }
}
