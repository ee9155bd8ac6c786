// Scaling one amount by a fraction.

pub data Fraction { numerator: Int, denominator: Int } where denominator > 0

// Rounds to the nearest whole number, and a half away from zero. Returns none if that doesn't fit
// in an Int.
pub fn Fraction.times(self, amount: Int) -> Int? {
  amount.mul_div(@numerator, @denominator, :half_up)
}
