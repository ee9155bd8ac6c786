// Scaling one amount by a fraction.

pub data Fraction { numerator: Int, denominator: Int } where denominator > 0

// Rounds to the nearest whole number, and a half away from zero. Returns none if that doesn't fit
// in an Int.
pub fn Fraction.times(self, amount: Int) -> Int? {
  claim result == if @fits(amount) { @rounded(amount) } else { none }
  claim if amount == 0 { result == 0 }
  claim never panics

  product = i128(amount) * @numerator
  nearest = product.div_round(@denominator, :half_up) else panic("the denominator is positive")
  prove nearest == @rounded(amount)
  Int.of(nearest)
}

// What an amount becomes, however large that is.
pub spec fn Fraction.rounded(self, amount: Int) -> Int {
  opaque

  product = amount * @numerator
  size = (2 * product.abs() + @denominator) / (2 * @denominator)
  if product < 0 { -size } else { size }
}

pub spec fn Fraction.fits(self, amount: Int) -> Bool {
  Int.min_value() <= @rounded(amount) <= Int.max_value()
}

// Rounding never gains or loses more than a half, and if it's just a half, it goes away from zero.
pub proof fn rounds_to_the_nearest(fraction: Fraction, amount: Int) {
  spec exact = amount * fraction.numerator
  spec rounded = fraction.rounded(amount) * fraction.denominator
  claim 2 * (rounded - exact).abs() <= fraction.denominator
  claim if 2 * (rounded - exact).abs() == fraction.denominator { rounded.abs() > exact.abs() }
}
