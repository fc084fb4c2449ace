// Whole numbers of ticks, such as hours or days. They're counted from time 0, in both directions.

pub type Unit = Int where it >= 1

// The first and last ticks of the unit that `time` is in, as far as they fit in an Int.
pub spec fn opening(time: Int, unit: Unit) -> Int {
  claim if Int.min_value() <= time { Int.min_value() <= result <= time }

  max(time.floor_div(unit) * unit, Int.min_value())
}

pub spec fn closing(time: Int, unit: Unit) -> Int {
  claim if time <= Int.max_value() { time <= result <= Int.max_value() }

  min((time.floor_div(unit) + 1) * unit - 1, Int.max_value())
}

// Returns the first tick of the unit that `time` is in, or else the least time that fits.
pub fn first_tick(time: Int, unit: Unit) -> Int {
  claim result == opening(time, unit)

  time.saturating_sub(time.floor_mod(unit))
}

// Returns the last tick of the unit that `time` is in, or else the greatest time that fits.
pub fn last_tick(time: Int, unit: Unit) -> Int {
  claim result == closing(time, unit)

  time.saturating_add(unit - 1 - time.floor_mod(unit))
}

// Moves a burst's start back to its unit's first tick, unless that would reach one of `ends`.
pub fn rounded_start(start: Int, ends: [Int], unit: Unit) -> Int {
  proved require ends.is_sorted()

  spec is_shared = any end in ends { opening(start, unit) <= end < start }
  claim result == if is_shared { start } else { opening(start, unit) }

  first = first_tick(start, unit)
  nearest = ends.get(ends.partition_point(end => end < start) - 1) else return first
  if nearest < first { first } else { start }
}

// Moves a burst's end on to its unit's last tick, unless that would reach one of `starts`.
pub fn rounded_end(end: Int, starts: [Int], unit: Unit) -> Int {
  proved require starts.is_sorted()

  spec is_shared = any start in starts { end < start <= closing(end, unit) }
  claim result == if is_shared { end } else { closing(end, unit) }

  last = last_tick(end, unit)
  nearest = starts.get(starts.partition_point(start => start <= end)) else return last
  if nearest > last { last } else { end }
}
