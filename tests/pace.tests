// Events that keep pace with a background have no bursts, even if stepping up is free.

import bursts { Background, Options, Period, in_times_against }

fn has_bursts(times: [Int], periods: [Period], scale: bursts.Scale) -> Bool {
  not in_times_against(times, Background.new(periods), Options { scale, price: 0.0 }).bursts
    .is_empty()
}

// Each is (idle ticks before it, ticks, events in each tick).
type Drawn = List<(u8, u8, u8)> where it.size <= 8

test "events in proportion to each tick's activity have no bursts" (drawn: Drawn) {
  // The activity is this many times the number of events.
  factor = each(1, 7, Int.max_value() / 100)
  var periods = List<Period>(), times = List<Int>(), start = 0
  for (idle, ticks, crowd) in drawn {
    start += Int(idle % 3)
    (size, count) = (1 + Int(ticks % 10), Int(crowd % 10))
    periods.push(Period { start, end: start + size - 1, activity: size * count * factor })
    for time in start..start + size { times.grow_by(count, time) }
    start += size
  }

  expect not has_bursts(times.reversed(), periods, each(1.01, 2.0, 1e9))
}

// Returns the times of two events in each of the ticks from 0 to 39.
fn pairs() -> List<Int> { List.filled_by(80, at => at / 2) }

test "there may be more events than activity" {
  periods = [Period { start: 0, end: 29, activity: 3 }, Period { start: 30, end: 39, activity: 1 }]
  expect not has_bursts(pairs(), periods, each(1.01, 2.0))
}

test "the proportion has to be exact" {
  // These two activities are the same as floats.
  halves = [
    Period { start: 0, end: 19, activity: Int.max_value() },
    Period { start: 20, end: 39, activity: Int.max_value() - 1 },
  ]

  expect has_bursts(pairs(), halves, 2.0)
}

test "the proportion has to hold in each tick, and not just in each period" {
  times = pairs().map(time => if time == 21 { 20 } else { time })
  expect has_bursts(times, [Period { start: 0, end: 39, activity: 80 }], 2.0)
}

test "the proportion has to hold in the ticks that have no events" {
  (start, end) = each((-1, 39), (0, 40), (0, Int.max_value()))
  expect has_bursts(pairs(), [Period { start, end, activity: 80 }], 2.0)
}

// Each is (idle ticks before it, events, which odd number of ticks each event has).
test "events that are evenly spaced in activity have no bursts" (drawn: Drawn) {
  // Each event is in the middle of this much activity, however many ticks that takes.
  gap = each(1, 3, Int.max_value() / 10)
  var periods = List<Period>(), times = List<Int>(), start = Int.min_value()
  for (idle, events, pick) in drawn {
    start += Int(idle % 3)
    (count, ticks) = (1 + Int(events % 10), [1, 3, 49, (1 << 55) + 1][pick % 4])
    periods.push(Period { start, end: start + count * ticks - 1, activity: count * gap })
    for at in 0..count { times.push(start + at * ticks + ticks / 2) }
    start += count * ticks
  }

  // With this, the last stretch is about as long as a gap, and not half as long.
  if each(false, true) {
    periods.push(Period { start, end: start, activity: gap / 2 })
  }

  expect not has_bursts(times, periods, each(1.01, 2.0, 1e9))
}

test "evenly spaced events have no bursts if both end stretches are as long as a gap" {
  // Half a tick at each end makes up a gap of 2 * half.
  half = each(1, 49, Int.max_value() / 200)
  count = each(2, 3, 99)
  periods = [
    Period { start: -1, end: -1, activity: half },
    Period { start: 0, end: 3 * count - 1, activity: 2 * half * count },
    Period { start: 3 * count, end: Int.max_value(), activity: half },
  ]

  expect not has_bursts(List.filled_by(count, at => 3 * at + 1), periods, each(1.01, 2.0))
}
