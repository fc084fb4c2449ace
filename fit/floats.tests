test "a number converts as it does with F64" (n: u64) {
  expect to_float(n) == F64(n) and to_float(~n) == F64(~n)
}

test "a wide number converts as it does with F64, to within a rounding" (high: u32, low: u64) {
  n = (i128(high) << each(0, 64, 80)) + low
  expect (wide_to_float(n) - F64(n)).abs() <= F64(n) * F64.epsilon()
}

test "a power is the one that powi gives" (excess: u16, exponent: u16) {
  base = 1.0 + F64(excess) / each(1.0, 1e3, 1e15)
  expect power(base, exponent) == base.powi(exponent)
}
