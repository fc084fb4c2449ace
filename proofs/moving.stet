// Why moving the times changes no burst: the search is given exactly the same numbers.

part of proved

proof fn shifting_keeps_exact_bursts(times: [Int], shifted: [Int], shift: Int, exact: Options) {
  require exact.unit == 1, shifted.size == times.size
  require every at in 0..times.size { shifted[at] == times[at] + shift }

  claim if in_times(times, exact) returns before {
    if in_times(shifted, exact) returns after { is_moved(after, before) }
  }

  prove if times.min() is some(earliest) {
    shifted.min() is some(moved) and moved == earliest + shift
  }

  prove offsets_from_earliest(shifted) == offsets_from_earliest(times)
}

proof fn idle_time_keeps_exact_bursts(
  times: [Int],
  a: Background,
  moved: [Int],
  b: Background,
  exact: Options,
) {
  require exact.unit == 1, has_same_activity(a, b), moved.size == times.size
  require every at in 0..times.size { has_same_place(times[at], a, moved[at], b) }

  claim if in_times_against(times, a, exact) returns before {
    if in_times_against(moved, b, exact) returns after { is_moved(after, before) }
  }

  same_segments(a, b, a.periods.size)
  prove a.timeline.segments == b.timeline.segments
  prove identical(a.timeline, b.timeline)
  prove if a.places_of(times) returns before {
    if b.places_of(moved) returns after {
      every at in 0..times.size {
        after[at].segment == before[at].segment and after[at].tick == before[at].tick
      }
    }
  }

  prove if a.places_of(times) returns before {
    if b.places_of(moved) returns after { after == before }
  }

  // So both searches are given the same places, in the same order.
  prove if a.places_of(times) returns before {
    if b.places_of(moved) returns after {
      order = time_order(before.map(place => place.tick))
      order.map(at => after[at]) == order.map(at => before[at])
    }
  }
}

proof fn same_segments(a: Background, b: Background, count: Int) {
  require has_same_activity(a, b), 0 <= count <= a.periods.size
  decreases count

  claim every at in 0..count { a.timeline.segments[at] == b.timeline.segments[at] }

  if count > 0 { same_segments(a, b, count - 1) }
}

// A search that returns in some unit also returns in a unit of 1.
proof fn an_exact_outline_exists(times: [Int], background: Background, options: Options) {
  claim if in_times_against(times, background, options) returns _ {
    in_times_against(times, background, Options { ..options, unit: 1 }) returns _
  }
}
