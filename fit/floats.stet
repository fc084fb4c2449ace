// Arithmetic that std has too, written so that the prover can follow it.

part proofs/floats

// This is the same as F64(n), whose range the prover can't work out for so large a number.
pub fn to_float(n: u64) -> F64 {
  claim 0.0 <= result <= 2e19
  claim if n == 0 { result == 0.0 } else { result >= 1.0 }

  F64(u32(n >> 32)) * 4_294_967_296.0 + F64(u32.wrap(n))
}

// This is F64(n) too, though it may be rounded twice.
pub fn wide_to_float(n: i128) -> F64 {
  require 0 <= n <= i128(1) << 112

  claim 0.0 <= result <= 1e34
  claim if n == 0 { result == 0.0 } else { result >= 1.0 }

  high = Size(n / (i128(1) << 64))
  F64(high) * 18_446_744_073_709_551_616.0 + to_float(u64.wrap(n))
}

pub const two_to_the_128 = 340282366920938463463374607431768211456.0
pub const two_to_the_256 = two_to_the_128 * two_to_the_128

// How many times 1 has to be halved to be no more than base - 1. It's at most 52 for an F64.
pub spec fn halvings(base: F64) -> Int {
  claim 0 <= result <= 52
  claim if base > 1.0 { base >= least_base(result + 7) }
  claim every k in 0..result { not (base >= least_base(k + 7)) }

  range_list(0, 52).find_where(k => base >= least_base(k + 7)) else 52
}

// A power of `base` is at least 2^128 from this exponent on, and 2^256 from twice that.
pub spec fn huge_from(base: F64) -> Int { 1 << (halvings(base) + 7) }

// This is the same as base.powi(exponent).
pub fn power(base: F64, exponent: Size) -> F64 {
  require base >= 1.0

  claim result >= 1.0
  claim if exponent == 0 { result == 1.0 }
  claim if base > 1.0 and exponent >= huge_from(base) { result >= two_to_the_128 }
  claim if base > 1.0 and exponent >= 2 * huge_from(base) { result >= two_to_the_256 }

  proof if base > 1.0 and exponent >= huge_from(base) {
    raised_is_huge(1.0, base, exponent, halvings(base) + 7)
  }

  var product = 1.0, square = base, left = exponent
  while left > 0 {
    invariant product >= 1.0 and square >= 1.0
    invariant if exponent == 0 { left == 0 and product == 1.0 }
    invariant identical(raised(product, square, left), raised(1.0, base, exponent))

    if left % 2 == 1 { product *= square }
    square *= square
    left /= 2
  }

  product
}
