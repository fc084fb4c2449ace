// Why a power is huge from some exponent on, however each product rounds.

part of floats

// Any number from this up is at least 2^128 once it has been squared this many times.
spec fn least_base(squarings: Int) -> F64 {
  if squarings <= 0 {
    two_to_the_128
  } else if squarings == 1 {
    18446744073709551616.0
  } else if squarings <= 6 {
    F64(1 << (128 >> squarings))
  } else if squarings <= 59 {
    1.0 + 1.0 / F64(1 << (squarings - 7))
  } else {
    1.0
  }
}

proof fn squaring_gets_closer(base: F64, squarings: Int) {
  require 1 <= squarings <= 59, base >= least_base(squarings)
  claim base * base >= least_base(squarings - 1)

  least = least_base(squarings)
  prove least >= 1.0 and least * least >= least_base(squarings - 1) by { cases squarings }
  prove base * base >= base * least >= least * least
}

// What the rest of `power`'s loop makes of its variables.
spec fn raised(product: F64, square: F64, left: Int) -> F64 {
  decreases left

  if left <= 0 { return product }
  raised(if left % 2 == 1 { product * square } else { product }, square * square, left / 2)
}

proof fn raised_is_no_less(product: F64, square: F64, left: Int) {
  require product >= 1.0, square >= 1.0
  decreases left
  claim raised(product, square, left) >= product
  claim if left > 0 { raised(product, square, left) >= square }

  if left > 0 {
    // An importer's release doesn't find these by itself.
    prove product * square >= product and product * square >= square and square * square >= square
    raised_is_no_less(
      if left % 2 == 1 { product * square } else { product },
      square * square,
      left / 2,
    )
  }
}

proof fn raised_is_huge(product: F64, square: F64, left: Int, squarings: Int) {
  require product >= 1.0, square >= 1.0, 0 <= squarings <= 59
  require square >= least_base(squarings), left >= 1 << squarings
  decreases squarings
  claim raised(product, square, left) >= two_to_the_128
  claim if left >= 2 << squarings { raised(product, square, left) >= two_to_the_256 }

  if squarings == 0 {
    raised_is_no_less(product, square, left)
    prove square * square >= two_to_the_256
    raised_is_no_less(
      if left % 2 == 1 { product * square } else { product },
      square * square,
      left / 2,
    )
  } else {
    squaring_gets_closer(square, squarings)
    raised_is_huge(
      if left % 2 == 1 { product * square } else { product },
      square * square,
      left / 2,
      squarings - 1,
    )
  }
}
