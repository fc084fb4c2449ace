// Measures the gaps between events by the clock, in ticks. Their mean is the stream's own.

part proofs/clock

import ./crowds { crowd_sizes, spacing }
import ./floats { huge_from, power, to_float, two_to_the_128 }
import ./gaps { Length, Mean, is_too_long, spans_of }
import ./nesting { Level, Span, is_outline }
import ./runs { Toll }

pub spec fn is_even(times: [u64]) -> Bool {
  every at in 1..times.size { times[at] - times[at - 1] == times[1] - times[0] }
}

// The shortest gap is one tick, shared by the 2^56 events that a list can hold. The longest is 2^64
// ticks.
spec fn is_in_ticks(gap: F64) -> Bool { 1e-17 <= gap <= 1e20 }

// Returns the spans of the gaps between these times, which are in order.
pub fn spans_between(times: [u64], scale: F64, toll: Toll) -> List<Span> {
  require scale > 1.0, scale.is_finite()
  proved require times.is_sorted()

  claim is_outline(result, max(times.size - 1, 0), toll)
  claim every span in result { span.level <= huge_from(scale) }
  claim if is_even(times) { result.is_empty() }

  // A span never starts or ends partway through a tick.
  claim every span in result {
    (span.from == 0 or times[span.from - 1] < times[span.from])
      and (span.to == times.size - 1 or times[span.to] < times[span.to + 1])
  }

  gaps = gaps_between(times)
  if gaps.is_empty() { return [] }
  mean = mean_of(gaps)
  proof no_gap_passes_the_top(gaps, mean, scale)
  spans_of(gaps, mean, scale, toll, proof_only(huge_from(scale)))
}

fn mean_of(gaps: [Length]) -> Mean {
  require not gaps.is_empty()
  proved require every gap in gaps { is_in_ticks(gap) }

  claim result <= 1e21
  claim if every gap in gaps { gap == gaps[0] } { result == gaps[0] }

  // Adding up only the excess makes the mean of equal gaps exact.
  shortest = gaps.min() else never
  var excess = 0.0
  for at, gap in gaps {
    invariant if every each in gaps { each == gaps[0] } { excess == 0.0 }
    invariant 0.0 <= excess <= F64(at) * 4e20

    excess += gap - shortest
  }

  shortest + excess / F64(gaps.size)
}

// Returns the length of each gap, in ticks. None is 0, which would fit an infinitely high level.
//
// Between two events that are alone in their ticks, a gap is just the difference of their times. A
// gap between ticks is longer than those inside either, so no burst ends partway through a tick.
fn gaps_between(times: [u64]) -> List<Length> {
  proved require times.is_sorted()

  claim result.size == max(times.size - 1, 0)
  claim every gap in result { is_in_ticks(gap) }
  claim if is_even(times) {
    every gap in result { gap == result[0] }
  }

  claim every at in 1..result.size {
    (times[at - 1] != times[at] or result[at - 1] <= result[at])
      and (times[at] != times[at + 1] or result[at] <= result[at - 1])
  }

  crowds = crowd_sizes(times)
  gap_count = max(times.size - 1, 0)

  // Evenly spaced events stay so, on a clock that's too coarse for them.
  if gap_count > 0 and fills_ticks_equally(times, crowds) {
    return List.filled(gap_count, 1.0 / F64(crowds[0]))
  }

  List.filled_by(gap_count, at => gap_length(times[at + 1] - times[at], crowds[at], crowds[at + 1]))
}

// True if every tick from the first to the last has the same number of events.
fn fills_ticks_equally(times: [u64], crowds: [Int]) -> Bool {
  proved require times.is_sorted() and crowds.size == times.size

  for at in 1..times.size {
    if crowds[at] != crowds[0] or times[at] - times[at - 1] > 1 { return false }
  }

  true
}

fn gap_length(elapsed: u64, crowd_before: Size, crowd_after: Size) -> Length {
  claim is_in_ticks(result) and result >= spacing(crowd_before)
  claim if elapsed == 0 { result == spacing(crowd_before) } else { result >= spacing(crowd_after) }

  if elapsed == 0 { return spacing(crowd_before) }
  to_float(elapsed - 1) + (spacing(crowd_before) + spacing(crowd_after))
}
