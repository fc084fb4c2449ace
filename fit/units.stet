// Whole numbers of ticks, such as hours or days. They're counted from time 0, in both directions.

pub type Unit = Int where it >= 1

// Returns the first tick of the unit that `time` is in, or else the least time that fits.
pub fn first_tick(time: Int, unit: Unit) -> Int {
  claim result == max(time.floor_div(unit) * unit, Int.min_value())

  time.saturating_sub(time.floor_mod(unit))
}

// Returns the last tick of the unit that `time` is in, or else the greatest time that fits.
pub fn last_tick(time: Int, unit: Unit) -> Int {
  claim result == min((time.floor_div(unit) + 1) * unit - 1, Int.max_value())

  time.saturating_add(unit - 1 - time.floor_mod(unit))
}
