// The arithmetic of a formula as it's written on paper. Claims use it to say what the exact answer
// is, and none of it is ever compiled.

import big { power }

pub spec data Fraction { top: Int, bottom: Int } where bottom > 0

pub spec fn Fraction.equals(self, other: Fraction) -> Bool {
  @top * other.bottom == other.top * @bottom
}

pub spec fn Fraction.is_at_most(self, other: Fraction) -> Bool {
  @top * other.bottom <= other.top * @bottom
}

pub spec fn whole(value: Int) -> Fraction { Fraction { top: value, bottom: 1 } }

pub spec fn Fraction.plus(self, other: Fraction) -> Fraction {
  Fraction { top: @top * other.bottom + other.top * @bottom, bottom: @bottom * other.bottom }
}

pub spec fn Fraction.negated(self) -> Fraction { Fraction { top: -@top, bottom: @bottom } }

pub spec fn Fraction.minus(self, other: Fraction) -> Fraction { @plus(other.negated()) }

pub spec fn Fraction.abs(self) -> Fraction {
  if @top < 0 { @negated() } else { self }
}

// Multiplies by 2^exponent. `power` is 1 for a negative exponent, so only one side grows.
pub spec fn Fraction.scaled(self, exponent: Int) -> Fraction {
  Fraction { top: @top * power(2, exponent), bottom: @bottom * power(2, -exponent) }
}

// Whether `rounded` is the nearest whole number. A tie goes to the larger one.
pub spec fn Fraction.rounds_to(self, rounded: Int) -> Bool {
  -@bottom <= 2 * (@top - rounded * @bottom) < @bottom
}

pub proof fn rounding_keeps_order(x: Fraction, y: Fraction, exponent: Int, a: Int, b: Int) {
  require x.is_at_most(y), x.scaled(exponent).rounds_to(a), y.scaled(exponent).rounds_to(b)
  claim a <= b

  mul_monotonic(x.top * y.bottom, y.top * x.bottom, power(2, exponent) * power(2, -exponent))
  low = x.scaled(exponent)
  high = y.scaled(exponent)
  prove low.is_at_most(high)
  mul_monotonic((2 * a - 1) * low.bottom, 2 * low.top, high.bottom)
  mul_monotonic(2 * high.top + 1, (2 * b + 1) * high.bottom, low.bottom)
  prove (2 * a - 1) * (low.bottom * high.bottom) < (2 * b + 1) * (low.bottom * high.bottom)
}
