test "a small difference between large numbers is exact" (high: u32, low: u64, difference: i32) {
  n = (i128(high) << 72) + low
  expect Precise.of(n + difference).minus(Precise.of(n)) == F64(difference)
}

test "a small difference from a product that fits in 104 bits is exact" (
  factor: u32,
  difference: i32,
) {
  exponent = each(0, 1, 2, 33, 34, 45)
  product = Precise.of(factor).times_power(3.0, exponent)
  var exact = i128(factor)
  for _ in 0..exponent { exact *= 3 }

  expect Precise.of(exact + difference).minus(product) == F64(difference)
}
