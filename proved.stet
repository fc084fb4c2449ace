// Laws about the package's calls. Each `pub proof fn` here is one law, and the lemmas that they use
// are in proofs/moving.stet. This file has no "pub module" line, so users can't import it.

part proofs/moving

import ./bursts { Background, Options, in_times, in_times_against, is_in_units, is_moved }
import ./fit/floats { halvings, huge_from }
import ./fit/ordering { offsets_from_earliest, time_order }

// Shifting all the times changes nothing but each burst's start and end. With a unit of 1, those
// move by the same amount.
pub proof fn shifting_keeps_the_bursts(times: [Int], shifted: [Int], shift: Int, options: Options) {
  require shifted.size == times.size
  require every at in 0..times.size { shifted[at] == times[at] + shift }

  claim if in_times(times, options) returns before {
    if in_times(shifted, options) returns after {
      is_moved(after, before)
        and if options.unit == 1 {
          every at, burst in before.bursts {
            after.bursts[at].start == burst.start + shift
              and after.bursts[at].end == burst.end + shift
          }
        }
    }
  }

  // It holds with a unit of 1, and any other unit only rounds that answer.
  shifting_keeps_exact_bursts(times, shifted, shift, Options { ..options, unit: 1 })
  a_unit_only_rounds(times, options)
  a_unit_only_rounds(shifted, options)
}

// Moving the active periods with their events changes nothing but each burst's start and end. That
// covers any change to the idle time between them, and shifting everything.
pub proof fn idle_time_never_matters(
  times: [Int],
  a: Background,
  moved: [Int],
  b: Background,
  options: Options,
) {
  require has_same_activity(a, b), moved.size == times.size
  require every at in 0..times.size { has_same_place(times[at], a, moved[at], b) }

  claim if in_times_against(times, a, options) returns before {
    if in_times_against(moved, b, options) returns after { is_moved(after, before) }
  }

  // It holds with a unit of 1, and any other unit only rounds that answer.
  idle_time_keeps_exact_bursts(times, a, moved, b, Options { ..options, unit: 1 })
  an_exact_outline_exists(times, a, options)
  an_exact_outline_exists(moved, b, options)
  a_unit_only_rounds_against(times, a, options)
  a_unit_only_rounds_against(moved, b, options)
}

// A unit rounds each burst's start and end, and changes nothing else.
pub proof fn a_unit_only_rounds(times: [Int], options: Options) {
  claim if in_times(times, Options { ..options, unit: 1 }) returns exact {
    if in_times(times, options) returns rounded { is_in_units(rounded, exact, options.unit) }
  }
}

// Against a background, a unit rounds each start and end in the same way, and changes nothing else.
pub proof fn a_unit_only_rounds_against(times: [Int], background: Background, options: Options) {
  claim if in_times_against(times, background, Options { ..options, unit: 1 }) returns exact {
    if in_times_against(times, background, options) returns rounded {
      is_in_units(rounded, exact, options.unit)
    }
  }
}

// No burst's level is above `huge_from(scale)`. That's at most 128 for a scale of 2 or more, and
// it doubles each time that the scale's distance from 1 is halved.
pub proof fn few_levels_can_be_reached(options: Options, k: Size) {
  require k <= 52, options.scale >= 1.0 + 1.0 / F64(1 << k)

  claim huge_from(options.scale) <= 128 << k

  prove halvings(options.scale) <= k by { cases k }
}

// True if the backgrounds only differ in where their active periods are.
spec fn has_same_activity(a: Background, b: Background) -> Bool {
  a.periods.size == b.periods.size and every at, period in a.periods {
    b.periods[at].end - b.periods[at].start == period.end - period.start
      and b.periods[at].activity == period.activity
  }
}

// True if `moved` is as far into one of b's periods as `time` is into the same one of a's.
spec fn has_same_place(time: Int, a: Background, moved: Int, b: Background) -> Bool {
  any at in 0..min(a.periods.size, b.periods.size) {
    a.periods[at].start <= time <= a.periods[at].end
      and moved - b.periods[at].start == time - a.periods[at].start
  }
}
