// Numbers with twice a float's precision, for a difference that would otherwise be all rounding.

// It stands for `high + low`, where `low` is too small to change `high`.
pub data Precise { high: F64, low: F64 }

// It's exact up to 2^106.
pub fn Precise.of(n: i128) -> Precise {
  require -(i128(1) << 112) <= n <= i128(1) << 112

  // An Int becomes a float much faster than an i128 does.
  piece = 1 << 53
  sum_of(F64(Int(n / piece)) * F64(piece), F64(Int(n % piece)))
}

// `a` has to be 0, or else no smaller than `b`.
fn sum_of(a: F64, b: F64) -> Precise {
  high = a + b
  Precise { high, low: b - (high - a) }
}

fn Precise.times(self, other: Precise) -> Precise {
  product = @high * other.high
  lost = @high.mul_add(other.high, -product)
  sum_of(product, lost + (@high * other.low + @low * other.high))
}

pub fn Precise.times_power(self, base: F64, exponent: Size) -> Precise {
  var product = self, square = Precise { high: base, low: 0.0 }, left = exponent
  while left > 0 {
    if left % 2 == 1 { product = product.times(square) }
    square = square.times(square)
    left /= 2
  }

  product
}

pub fn Precise.minus(self, other: Precise) -> F64 { (@high - other.high) + (@low - other.low) }
