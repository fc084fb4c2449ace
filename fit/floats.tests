test "a number converts as it does with F64" (n: u64) {
  expect to_float(n) == F64(n) and to_float(~n) == F64(~n)
}

test "a power is the one that powi gives" (excess: u16, exponent: u16) {
  base = 1.0 + F64(excess) / each(1.0, 1e3, 1e15)
  expect power(base, exponent) == base.powi(exponent)
}
