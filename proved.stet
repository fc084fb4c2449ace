// Laws about the package's calls. This file has no "pub module" line, so users can't import it.
import ./bursts { Background, Burst, Options, Outline, in_times, in_times_against, is_in_units }
import ./fit/floats { halvings, huge_from }
import ./fit/ordering { offsets_from_earliest, time_order }

spec fn is_shifted(after: Burst, before: Burst, shift: Int, unit: Int) -> Bool {
  identical(after, Burst { ..before, start: after.start, end: after.end })
    and if unit == 1 {
      after.start == before.start + shift and after.end == before.end + shift
    }
}

// Shifting all the times changes nothing but each burst's start and end. With a unit of 1, those
// move by the same amount.
pub proof fn shifting_keeps_the_bursts(times: [Int], shifted: [Int], shift: Int, options: Options) {
  require shifted.size == times.size
  require every at in 0..times.size { shifted[at] == times[at] + shift }

  claim if in_times(times, options) returns before {
    if in_times(shifted, options) returns after {
      after.order == before.order
        and after.levels == before.levels
        and after.bursts.size == before.bursts.size
        and every at in 0..before.bursts.size {
          is_shifted(after.bursts[at], before.bursts[at], shift, options.unit)
        }
    }
  }

  // It holds with a unit of 1, and any other unit only rounds that answer.
  shifting_keeps_exact_bursts(times, shifted, shift, Options { ..options, unit: 1 })
  a_unit_only_rounds(times, options)
  a_unit_only_rounds(shifted, options)
}

// True if the outlines only differ in their bursts' starts and ends.
spec fn is_moved(after: Outline, before: Outline) -> Bool {
  after.order == before.order
    and after.levels == before.levels
    and after.bursts.size == before.bursts.size
    and every at, burst in after.bursts {
      identical(burst, Burst { ..before.bursts[at], start: burst.start, end: burst.end })
    }
}

proof fn shifting_keeps_exact_bursts(times: [Int], shifted: [Int], shift: Int, exact: Options) {
  require exact.unit == 1, shifted.size == times.size
  require every at in 0..times.size { shifted[at] == times[at] + shift }

  claim if in_times(times, exact) returns before {
    if in_times(shifted, exact) returns after { is_moved(after, before) }
  }

  prove if times.min() is some(earliest) {
    shifted.min() is some(moved) and moved == earliest + shift
  }

  prove offsets_from_earliest(shifted) == offsets_from_earliest(times)
}

// A unit rounds each burst's start and end, and changes nothing else.
pub proof fn a_unit_only_rounds(times: [Int], options: Options) {
  claim if in_times(times, Options { ..options, unit: 1 }) returns exact {
    if in_times(times, options) returns rounded { is_in_units(rounded, exact, options.unit) }
  }
}

pub proof fn a_unit_only_rounds_against(times: [Int], background: Background, options: Options) {
  claim if in_times_against(times, background, Options { ..options, unit: 1 }) returns exact {
    if in_times_against(times, background, options) returns rounded {
      is_in_units(rounded, exact, options.unit)
    }
  }
}

// No burst's level is above `huge_from(scale)`. That's at most 128 for a scale of 2 or more, and
// it doubles each time that the scale's distance from 1 is halved.
pub proof fn few_levels_can_be_reached(options: Options, k: Size) {
  require k <= 52, options.scale >= 1.0 + 1.0 / F64(1 << k)

  claim huge_from(options.scale) <= 128 << k

  prove halvings(options.scale) <= k by { cases k }
}

// True if the backgrounds only differ in where their active periods are.
spec fn has_same_activity(a: Background, b: Background) -> Bool {
  a.periods.size == b.periods.size and every at, period in a.periods {
    b.periods[at].end - b.periods[at].start == period.end - period.start
      and b.periods[at].activity == period.activity
  }
}

// True if `moved` is as far into one of b's periods as `time` is into the same one of a's.
spec fn is_moved_to_match(time: Int, a: Background, moved: Int, b: Background) -> Bool {
  any at in 0..min(a.periods.size, b.periods.size) {
    a.periods[at].start <= time <= a.periods[at].end
      and moved - b.periods[at].start == time - a.periods[at].start
  }
}

// Moving the active periods with their events changes nothing but each burst's start and end. That
// covers any change to the idle time between them, and shifting everything.
pub proof fn idle_time_never_matters(
  times: [Int],
  a: Background,
  moved: [Int],
  b: Background,
  options: Options,
) {
  require has_same_activity(a, b), moved.size == times.size
  require every at in 0..times.size { is_moved_to_match(times[at], a, moved[at], b) }

  claim if in_times_against(times, a, options) returns before {
    if in_times_against(moved, b, options) returns after {
      after.order == before.order
        and after.levels == before.levels
        and after.bursts.size == before.bursts.size
        and every at, burst in after.bursts {
          identical(burst, Burst { ..before.bursts[at], start: burst.start, end: burst.end })
        }
    }
  }

  // It holds with a unit of 1, and any other unit only rounds that answer.
  idle_time_keeps_exact_bursts(times, a, moved, b, Options { ..options, unit: 1 })
  a_unit_only_rounds_against(times, a, options)
  a_unit_only_rounds_against(moved, b, options)
}

proof fn idle_time_keeps_exact_bursts(
  times: [Int],
  a: Background,
  moved: [Int],
  b: Background,
  exact: Options,
) {
  require exact.unit == 1, has_same_activity(a, b), moved.size == times.size
  require every at in 0..times.size { is_moved_to_match(times[at], a, moved[at], b) }

  claim if in_times_against(times, a, exact) returns before {
    if in_times_against(moved, b, exact) returns after { is_moved(after, before) }
  }

  same_segments(a, b, a.periods.size)
  prove a.timeline.segments == b.timeline.segments
  prove identical(a.timeline, b.timeline)
  prove if a.places_of(times) returns before {
    if b.places_of(moved) returns after {
      every at in 0..times.size {
        after[at].segment == before[at].segment and after[at].tick == before[at].tick
      }
    }
  }

  prove if a.places_of(times) returns before {
    if b.places_of(moved) returns after { after == before }
  }

  // So both searches are given the same places, in the same order.
  prove if a.places_of(times) returns before {
    if b.places_of(moved) returns after {
      order = time_order(before.map(place => place.tick))
      order.map(at => after[at]) == order.map(at => before[at])
    }
  }
}

proof fn same_segments(a: Background, b: Background, count: Int) {
  require has_same_activity(a, b), 0 <= count <= a.periods.size
  decreases count

  claim every at in 0..count { a.timeline.segments[at] == b.timeline.segments[at] }

  if count > 0 { same_segments(a, b, count - 1) }
}
