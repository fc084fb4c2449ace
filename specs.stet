// The terms that the claims about outlines and searches are written in. None of this is ever run,
// and it's kept apart from the code that it checks, so that one slip can't change both.

part of bursts

// True if `levels` gives each gap or batch the level of the highest burst that has it, or else 0.
// A burst has `extra` more items than it has gaps or batches.
spec fn levels_agree(levels: [Int], bursts: [Burst], extra: Int) -> Bool {
  every at, level in levels {
    (level == 0 or any burst in bursts { has_step(burst, at, extra) and burst.level == level })
      and every burst in bursts {
        if has_step(burst, at, extra) { burst.level <= level }
      }
  }
}

// True if the gaps or batches on either side of the burst are at a lower level.
spec fn is_longest(burst: Burst, levels: [Int], extra: Int) -> Bool {
  (levels.get(burst.first - 1) else 0) < burst.level
    and (levels.get(burst.last + 1 - extra) else 0) < burst.level
}

spec fn has_step(burst: Burst, at: Int, extra: Int) -> Bool {
  burst.first <= at and at + extra <= burst.last
}

spec fn is_inside(inner: Burst, outer: Burst) -> Bool {
  outer.first <= inner.first
    and inner.last <= outer.last
    and outer.start <= inner.start
    and inner.end <= outer.end
}

spec fn is_before(a: Burst, b: Burst) -> Bool { a.last < b.first and a.end < b.start }

// True if the order has every event once, by time, with simultaneous ones as they were given.
spec fn is_time_order(order: [Size], times: [Int]) -> Bool {
  order.size == times.size
    and times.size <= Size.max_items()
    and is_permutation(order, positions(times.size))
    and every at in order { at < times.size }
    and every j in 0..times.size {
      every i in 0..j {
        times[order[i]] < times[order[j]]
          or (times[order[i]] == times[order[j]] and order[i] < order[j])
      }
    }
}

// True if no span of gaps starts or ends between two simultaneous events.
spec fn splits_no_tick(spans: [nesting.Span], order: [Size], times: [Int]) -> Bool {
  every span in spans {
    (span.from == 0 or times[order[span.from - 1]] < times[order[span.from]])
      and (span.to == times.size - 1 or times[order[span.to]] < times[order[span.to + 1]])
  }
}

// True if the burst has every event from the time of its first to that of its last, so it doesn't
// split simultaneous events, and they all lie from its start to its end. With a unit of 1, it
// starts and ends with them.
spec fn has_its_events(burst: Burst, order: [Size], times: [Int], unit: Unit) -> Bool {
  burst.first <= burst.last < order.size
    and every at in order { at < times.size }
    and burst.start <= times[order[burst.first]]
    and burst.end >= times[order[burst.last]]
    and if unit == 1 {
      burst.start == times[order[burst.first]] and burst.end == times[order[burst.last]]
    }
    and every at in 0..order.size {
      (burst.first <= at <= burst.last)
        == (times[order[burst.first]] <= times[order[at]] <= times[order[burst.last]])
    }
}

spec fn is_evenly_spaced(times: [Int], order: [Size]) -> Bool {
  in_order = order.map(at => times.get(at) else 0)
  every at in 1..in_order.size { in_order[at] - in_order[at - 1] == in_order[1] - in_order[0] }
}

// What a burst's start and end become in whole units, if it's one of `bursts`.
spec fn start_in_units(burst: Burst, bursts: [Burst], unit: Unit) -> Int {
  opening = units.opening(burst.start, unit)
  if any other in bursts { opening <= other.end < burst.start } { burst.start } else { opening }
}

spec fn end_in_units(burst: Burst, bursts: [Burst], unit: Unit) -> Int {
  closing = units.closing(burst.end, unit)
  if any other in bursts { burst.end < other.start <= closing } { burst.end } else { closing }
}

// True if the outlines differ in nothing but their bursts' starts and ends.
internal spec fn is_moved(after: Outline, before: Outline) -> Bool {
  after.order == before.order
    and after.levels == before.levels
    and after.scale == before.scale
    and after.bursts.size == before.bursts.size
    and every at, burst in after.bursts {
      identical(burst, Burst { ..before.bursts[at], start: burst.start, end: burst.end })
    }
}

// True if the outlines only differ in that the bursts of `rounded` start and end in whole units.
internal spec fn is_in_units(rounded: Outline, exact: Outline, unit: Unit) -> Bool {
  is_moved(rounded, exact) and every at, burst in rounded.bursts {
    burst.start == start_in_units(exact.bursts[at], exact.bursts, unit)
      and burst.end == end_in_units(exact.bursts[at], exact.bursts, unit)
  }
}
