// Laws about the package's calls. This file has no "pub module" line, so users can't import it.
import ./bursts { Burst, Options, in_times, offsets_from_earliest }
import ./fit/floats { halvings, huge_from }

spec fn is_shifted(after: Burst, before: Burst, shift: Int) -> Bool {
  after.start == before.start + shift
    and after.end == before.end + shift
    and identical(after, Burst { ..before, start: after.start, end: after.end })
}

// Shifting all the times moves each burst's start and end, and changes nothing else.
pub proof fn shifting_keeps_the_bursts(times: [Int], shifted: [Int], shift: Int, options: Options) {
  require shifted.size == times.size
  require every at in 0..times.size { shifted[at] == times[at] + shift }

  claim if in_times(times, options) returns before {
    if in_times(shifted, options) returns after {
      after.order == before.order
        and after.levels == before.levels
        and after.bursts.size == before.bursts.size
        and every at in 0..before.bursts.size {
          is_shifted(after.bursts[at], before.bursts[at], shift)
        }
    }
  }

  prove if times.min() is some(earliest) {
    shifted.min() is some(moved) and moved == earliest + shift
  }

  prove offsets_from_earliest(shifted) == offsets_from_earliest(times)

  // This step makes the proof quicker.
  prove if in_times(times, options) returns before {
    if in_times(shifted, options) returns after {
      after.order == before.order
        and after.bursts.size == before.bursts.size
        and every at in 0..before.bursts.size {
          identical(after.bursts[at], Burst {
            ..before.bursts[at],
            start: after.bursts[at].start,
            end: after.bursts[at].end,
          })
        }
    }
  }
}

// No burst's level is above `huge_from(scale)`. That's at most 128 for a scale of 2 or more, and
// it doubles each time that the scale's distance from 1 is halved.
pub proof fn few_levels_can_be_reached(options: Options, k: Size) {
  require k <= 52, options.scale >= 1.0 + 1.0 / F64(1 << k)

  claim huge_from(options.scale) <= 128 << k

  prove halvings(options.scale) <= k by { cases k }
}
