test "units are counted from time 0, in both directions" {
  first = each(-120, -60, 0, 60)
  time = first + each(0, 1, 59)
  expect first_tick(time, 60) == first and last_tick(time, 60) == first + 59
}

test "a unit of 1 moves nothing" (time: Int) {
  expect first_tick(time, 1) == time and last_tick(time, 1) == time
}

test "a unit stops at the ends of time" {
  (low, top) = (Int.min_value(), Int.max_value())
  expect first_tick(low + 5, 1000) == low and last_tick(low, 1000) == -9223372036854775001
  expect first_tick(top, 1000) == 9223372036854775000 and last_tick(top - 5, 1000) == top
}

test "the largest unit cuts time into four" {
  (low, top) = (Int.min_value(), Int.max_value())
  (first, last) = each((low, low), (low + 1, -1), (0, top - 1), (top, top))
  time = each(first, last)
  expect first_tick(time, top) == first and last_tick(time, top) == last
}
