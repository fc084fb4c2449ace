// Arithmetic that std has too, written so that the prover can follow it.

// This is the same as F64(n), whose range the prover can't work out for so large a number.
pub fn to_float(n: u64) -> F64 {
  claim 0.0 <= result <= 2e19
  claim if n == 0 { result == 0.0 } else { result >= 1.0 }

  F64(u32(n >> 32)) * 4_294_967_296.0 + F64(u32.wrap(n))
}

pub const two_to_the_128 = 340282366920938463463374607431768211456.0

// How many times 1 has to be halved to be no more than base - 1.
pub spec fn halvings(base: F64) -> Int {
  claim 0 <= result <= 52
  claim if base > 1.0 { base >= least_base(result + 7) }
  claim every k in 0..result { not (base >= least_base(k + 7)) }

  range_list(0, 52).find_where(k => base >= least_base(k + 7)) else 52
}

// A power of `base` is at least 2^128 from this exponent on.
pub spec fn huge_from(base: F64) -> Int { 1 << (halvings(base) + 7) }

spec fn least_base(squarings: Int) -> F64 {
  if squarings <= 0 {
    two_to_the_128
  } else if squarings == 1 {
    18446744073709551616.0
  } else if squarings <= 6 {
    F64(1 << (128 >> squarings))
  } else if squarings <= 59 {
    1.0 + 1.0 / F64(1 << (squarings - 7))
  } else {
    1.0
  }
}

proof fn squaring_gets_closer(base: F64, squarings: Int) {
  require 1 <= squarings <= 59, base >= least_base(squarings)
  claim base * base >= least_base(squarings - 1)

  least = least_base(squarings)
  prove least >= 1.0 and least * least >= least_base(squarings - 1) by { cases squarings }
  prove base * base >= base * least >= least * least
}

spec fn raised(product: F64, square: F64, left: Int) -> F64 {
  decreases left

  if left <= 0 { return product }
  raised(if left % 2 == 1 { product * square } else { product }, square * square, left / 2)
}

proof fn raised_is_no_less(product: F64, square: F64, left: Int) {
  require product >= 1.0, square >= 1.0
  decreases left
  claim raised(product, square, left) >= product
  claim if left > 0 { raised(product, square, left) >= square }

  if left > 0 {
    raised_is_no_less(
      if left % 2 == 1 { product * square } else { product },
      square * square,
      left / 2,
    )
  }
}

proof fn raised_is_huge(product: F64, square: F64, left: Int, squarings: Int) {
  require product >= 1.0, square >= 1.0, 0 <= squarings <= 59
  require square >= least_base(squarings), left >= 1 << squarings
  decreases squarings
  claim raised(product, square, left) >= two_to_the_128

  if squarings == 0 {
    raised_is_no_less(product, square, left)
  } else {
    squaring_gets_closer(square, squarings)
    raised_is_huge(
      if left % 2 == 1 { product * square } else { product },
      square * square,
      left / 2,
      squarings - 1,
    )
  }
}

// This is the same as base.powi(exponent).
pub fn power(base: F64, exponent: Size) -> F64 {
  require base >= 1.0

  claim result >= 1.0
  claim if exponent == 0 { result == 1.0 }
  claim if base > 1.0 and exponent >= huge_from(base) { result >= two_to_the_128 }

  proof if base > 1.0 and exponent >= huge_from(base) {
    raised_is_huge(1.0, base, exponent, halvings(base) + 7)
  }

  var product = 1.0, square = base, left = exponent
  while left > 0 {
    invariant product >= 1.0 and square >= 1.0
    invariant if exponent == 0 { left == 0 and product == 1.0 }
    invariant identical(raised(product, square, left), raised(1.0, base, exponent))

    if left % 2 == 1 { product *= square }
    square *= square
    left /= 2
  }

  product
}
