// Arithmetic that std has too, written so that the prover can follow it.

// This is the same as F64(n), whose range the prover can't work out for so large a number.
pub fn to_float(n: u64) -> F64 {
  claim 0.0 <= result <= 2e19
  claim if n == 0 { result == 0.0 } else { result >= 1.0 }

  F64(u32(n >> 32)) * 4_294_967_296.0 + F64(u32.wrap(n))
}

// This is the same as base.powi(exponent).
pub fn power(base: F64, exponent: Size) -> F64 {
  require base >= 1.0

  claim result >= 1.0
  claim if exponent == 0 { result == 1.0 }

  var product = 1.0, square = base, left = exponent
  while left > 0 {
    invariant product >= 1.0 and square >= 1.0
    invariant if exponent == 0 { left == 0 and product == 1.0 }

    if left % 2 == 1 { product *= square }
    square *= square
    left /= 2
  }

  product
}
