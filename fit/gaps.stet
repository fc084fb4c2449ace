// The model for event times. At level 0, gaps are drawn from an exponential distribution, and each
// level's events come `scale` times as often as those of the one below.
//
// clock.stet and activity.stet each measure the gaps and their mean, and then search them here.

part proofs/gaps

import ./floats { power }
import ./nesting { Level, Span, is_outline, nest }
import ./runs { Reward, Step, Terms, Toll, is_no_worse, reward_for }

// These are in ticks, or in activity. Activity has the wider range, and activity.stet derives it.
pub type Length = F64 where 4e-37 <= it <= 1e40
pub type Mean = F64 where 1e-17 <= it <= 1e35

// True if a gap that's `exposure` mean gaps long can't gain from the level above the one whose rate
// is `rate`. Its loss there is no less than its reward, ln(scale), which is at most both scale - 1
// and 710.
pub spec fn is_too_long(exposure: F64, rate: F64, scale: F64) -> Bool {
  exposure * ((scale - 1.0) * rate) >= min(scale - 1.0, 710.0)
}

// Returns the spans of these gaps. They all have to be too long for any level above `top`, which is
// why the search ends.
pub fn spans_of(
  take lengths: List<Length>,
  mean: Mean,
  scale: F64,
  toll: Toll,
  top: ProofOnly<Int>,
) -> List<Span> {
  require scale > 1.0, scale.is_finite()
  proved require every level: Level {
    every length in lengths {
      if level > top { is_too_long(length / mean, power(scale, level - 1), scale) }
    }
  }

  spec gaps = old lengths
  claim is_outline(result, gaps.size, toll)
  claim every span in result { span.level <= top }
  claim if every gap in gaps { gap == mean } { result.is_empty() }

  // A span never stops short of a gap that's as short as the one at its edge.
  claim every span in result {
    (span.from == 0 or gaps[span.from - 1] > gaps[span.from])
      and (span.to == gaps.size or gaps[span.to] > gaps[span.to - 1])
  }

  reward = reward_for(scale)
  nest(steps_for(lengths, mean), toll, top, level => terms_at(level, scale, reward))
}

// A gap is one hit, and its exposure is its length, in mean gaps. This takes the lengths so that
// they're freed before the search.
fn steps_for(take lengths: List<Length>, mean: Mean) -> List<Step> {
  spec gaps = old lengths
  claim result.size == gaps.size
  claim every at, step in result { step.hits == 1.0 and step.exposure == gaps[at] / mean }
  claim every at, step in result {
    if gaps[at] == mean { step.exposure == 1.0 }
  }

  claim every at in 1..gaps.size {
    (gaps[at - 1] > gaps[at] or is_no_worse(result[at - 1], result[at]))
      and (gaps[at] > gaps[at - 1] or is_no_worse(result[at], result[at - 1]))
  }

  steps = List.filled_by(lengths.size, at => step_for(lengths[at], mean))
  prove every at in 1..gaps.size {
    (gaps[at - 1] > gaps[at] or is_no_worse(steps[at - 1], steps[at]))
      and (gaps[at] > gaps[at - 1] or is_no_worse(steps[at], steps[at - 1]))
  } by {
    // Either gap may be the shorter.
    shorter_is_no_worse(gaps[at - 1], gaps[at], mean)
    shorter_is_no_worse(gaps[at], gaps[at - 1], mean)
  }

  steps
}

fn step_for(gap: Length, mean: Mean) -> Step {
  claim if gap == mean { result.exposure == 1.0 }

  Step { hits: 1.0, exposure: gap / mean }
}

// A gap x has the log-likelihood ln(rate) - rate * x, and a level's rate is scale^level.
fn terms_at(level: Size, scale: F64, reward: Reward) -> Terms {
  require level > 0, scale > 1.0, scale.is_finite(), reward <= scale - 1.0

  // A gap of the mean length never speaks for a burst.
  claim if level == 1 { result.gain(Step { hits: 1.0, exposure: 1.0 }) <= 0.0 }

  claim every step: Step {
    if step.hits == 1.0 and is_too_long(step.exposure, power(scale, level - 1), scale) {
      result.gain(step) <= 0.0
    }
  }

  rate = power(scale, level - 1)
  terms = Terms { reward, penalty: (scale - 1.0) * rate }
  prove if level == 1 { terms.penalty == scale - 1.0 }
  prove every step: Step {
    if step.hits == 1.0 and is_too_long(step.exposure, rate, scale) { terms.gain(step) <= 0.0 }
  } by {
    long_gap_gains_nothing(terms, step, rate, scale)
  }

  terms
}
