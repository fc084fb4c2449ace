// Why events that are in proportion to a background are so on its timeline too.

part of bursts

proof fn proportion_is_kept(background: Background, times: [Int], order: [Size], sorted: [Place]) {
  require is_time_order(order, times), sorted.size == times.size
  require every at, place in sorted { background.is_place_of(place, times[order[at]]) }
  require background.is_matched_by(times)

  claim activity.is_in_proportion(sorted.map(place => place.tick), background.timeline)

  ticks = sorted.map(place => place.tick)
  in_order = order.map(at => times.get(at) else 0)
  permutation_map(order, positions(times.size), at => times.get(at) else 0)
  prove positions(times.size).map(at => times.get(at) else 0) == times
  prove is_permutation(in_order, times)
  prove every at, segment in background.timeline.segments {
    every tick in segment.first..=segment.last {
      activity.has_its_share(tick, segment, ticks, background.timeline)
    }
  } by {
    time = background.periods[at].start + tick - segment.first
    prove every i in 0..ticks.size { (ticks[i] == tick) == (in_order[i] == time) }
    same_count(ticks, tick, in_order, time)
    permutation_count_of(in_order, times, time)
    prove ticks.count_of(tick) == times.count_of(time)
    prove segment.size() == background.periods[at].end - background.periods[at].start + 1
  }
}

proof fn same_count(ticks: [u64], tick: u64, times: [Int], time: Int) {
  require ticks.size == times.size
  require every at in 0..ticks.size { (ticks[at] == tick) == (times[at] == time) }
  decreases ticks.size

  claim ticks.count_of(tick) == times.count_of(time)

  last = ticks.size - 1
  if last >= 0 { same_count(ticks[..last], tick, times[..last], time) }
}
