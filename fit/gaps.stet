// The model for event times. At level 0, gaps are drawn from an exponential distribution with the
// stream's own mean, and each level's events come `scale` times as often as those of the one below.

part proofs/gaps

import ./crowds { crowd_sizes, spacing }
import ./floats { huge_from, power, to_float, two_to_the_128, two_to_the_256 }
import ./nesting { Span, is_outline, nest }
import ./runs { Reward, Step, Terms, Toll, is_no_worse, reward_for }

pub spec fn is_even(times: [u64]) -> Bool {
  every at in 1..times.size { times[at] - times[at - 1] == times[1] - times[0] }
}

// True if the step could be that of a gap, whose Length is at least this share of the mean.
spec fn is_gap(step: Step) -> Bool { step.hits == 1.0 and step.exposure >= 5e-39 }

// The same for a gap that's measured in a background's activity, which can be a far smaller share.
pub spec fn is_weighted_gap(step: Step) -> Bool { step.hits == 1.0 and step.exposure >= 1e-72 }

// Returns the spans of the gaps between these times, which are in order.
pub fn spans_between(times: [u64], scale: F64, toll: Toll) -> List<Span> {
  require scale > 1.0, scale.is_finite()
  proved require times.is_sorted()

  claim is_outline(result, max(times.size - 1, 0), toll)
  claim every span in result { span.level <= huge_from(scale) }
  claim if is_even(times) { result.is_empty() }

  // A span never starts or ends partway through a tick.
  claim every span in result {
    (span.from == 0 or times[span.from - 1] < times[span.from])
      and (span.to == times.size - 1 or times[span.to] < times[span.to + 1])
  }

  reward = reward_for(scale)
  nest(
    steps_between(times),
    toll,
    proof_only(huge_from(scale)),
    level => terms_at(level, scale, reward),
  )
}

// Returns a step for each gap between these times, which are in order. Its exposure is its length,
// in mean gaps.
fn steps_between(times: [u64]) -> List<Step> {
  proved require times.is_sorted()

  claim result.size == max(times.size - 1, 0)
  claim every step in result { is_gap(step) }
  claim if is_even(times) {
    every step in result { step.hits == 1.0 and step.exposure == 1.0 }
  }

  // A gap between simultaneous events is no longer than those on either side.
  claim every at in 1..result.size {
    (times[at - 1] != times[at] or is_no_worse(result[at - 1], result[at]))
      and (times[at] != times[at + 1] or is_no_worse(result[at], result[at - 1]))
  }

  gaps = gaps_between(times)
  if gaps.is_empty() { return [] }
  mean = mean_of(gaps)
  steps = List.filled_by(gaps.size, at => step_for(gaps[at], mean))
  prove every at in 1..gaps.size {
    (gaps[at - 1] > gaps[at] or is_no_worse(steps[at - 1], steps[at]))
      and (gaps[at] > gaps[at - 1] or is_no_worse(steps[at], steps[at - 1]))
  } by {
    shorter_is_no_worse(gaps[at - 1], gaps[at], mean)
    shorter_is_no_worse(gaps[at], gaps[at - 1], mean)
  }

  steps
}

// A length of time, in ticks. The shortest is one tick, shared by the most events that there can
// be.
type Length = F64 where 1e-17 <= it <= 1e20

fn mean_of(gaps: [Length]) -> F64 {
  require not gaps.is_empty()

  claim 1e-17 <= result <= 1e21
  claim if every gap in gaps { gap == gaps[0] } { result == gaps[0] }

  // Adding up only the excess makes the mean of equal gaps exact.
  shortest = gaps.min() else never
  var excess = 0.0
  for at, gap in gaps {
    invariant if every each in gaps { each == gaps[0] } { excess == 0.0 }
    invariant 0.0 <= excess <= F64(at) * 4e20

    excess += gap - shortest
  }

  shortest + excess / F64(gaps.size)
}

fn step_for(gap: Length, mean: F64) -> Step {
  require 1e-17 <= mean <= 1e21

  claim is_gap(result)
  claim if gap == mean { result.exposure == 1.0 }

  Step { hits: 1.0, exposure: gap / mean }
}

// Returns the length of each gap, in ticks. None is 0, which would fit an infinitely high level.
//
// Between two events that are alone in their ticks, a gap is just the difference of their times. A
// gap between ticks is longer than those inside either, so no burst ends partway through a tick.
fn gaps_between(times: [u64]) -> List<Length> {
  proved require times.is_sorted()

  claim result.size == max(times.size - 1, 0)
  claim if is_even(times) {
    every gap in result { gap == result[0] }
  }

  claim every at in 1..result.size {
    (times[at - 1] != times[at] or result[at - 1] <= result[at])
      and (times[at] != times[at + 1] or result[at] <= result[at - 1])
  }

  crowds = crowd_sizes(times)
  gap_count = max(times.size - 1, 0)

  // Evenly spaced events stay so, on a clock that's too coarse for them.
  if gap_count > 0 and fills_ticks_equally(times, crowds) {
    return List.filled(gap_count, 1.0 / F64(crowds[0]))
  }

  List.filled_by(gap_count, at => gap_length(times[at + 1] - times[at], crowds[at], crowds[at + 1]))
}

// True if every tick from the first to the last has the same number of events.
fn fills_ticks_equally(times: [u64], crowds: [Int]) -> Bool {
  proved require times.is_sorted() and crowds.size == times.size

  for at in 1..times.size {
    if crowds[at] != crowds[0] or times[at] - times[at - 1] > 1 { return false }
  }

  true
}

fn gap_length(elapsed: u64, crowd_before: Size, crowd_after: Size) -> Length {
  claim result >= spacing(crowd_before)
  claim if elapsed == 0 { result == spacing(crowd_before) } else { result >= spacing(crowd_after) }

  if elapsed == 0 { return spacing(crowd_before) }
  to_float(elapsed - 1) + (spacing(crowd_before) + spacing(crowd_after))
}

// A gap x has the log-likelihood ln(rate) - rate * x, and a level's rate is scale^level.
pub fn terms_at(level: Size, scale: F64, reward: Reward) -> Terms {
  require level > 0, scale > 1.0, scale.is_finite(), reward <= scale - 1.0

  // A gap of the mean length never speaks for a burst.
  claim if level == 1 { result.gain(Step { hits: 1.0, exposure: 1.0 }) <= 0.0 }

  // From some level on, even the shortest gap is too long.
  claim if level > huge_from(scale) {
    every step: Step {
      if is_gap(step) { result.gain(step) <= 0.0 }
    }
  }

  claim if level > 2 * huge_from(scale) {
    every step: Step {
      if is_weighted_gap(step) { result.gain(step) <= 0.0 }
    }
  }

  penalty = (scale - 1.0) * power(scale, level - 1)
  prove if level == 1 { penalty == scale - 1.0 }
  terms = Terms { reward, penalty }
  prove every step: Step {
    if level > huge_from(scale) and is_gap(step) { terms.gain(step) <= 0.0 }
  } by {
    no_gap_gains(terms, step, scale - 1.0, power(scale, level - 1))
  }

  prove every step: Step {
    if level > 2 * huge_from(scale) and is_weighted_gap(step) { terms.gain(step) <= 0.0 }
  } by {
    no_weighted_gap_gains(terms, step, scale - 1.0, power(scale, level - 1))
  }

  terms
}
