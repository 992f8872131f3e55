// The arithmetic of a formula as it's written on paper. Claims use it to say what the exact answer
// is, and none of it is ever compiled.

import big { power }

pub spec data Fraction { top: Int, bottom: Int } where bottom > 0

pub spec fn Fraction.equals(self, other: Fraction) -> Bool {
  @top * other.bottom == other.top * @bottom
}

pub spec fn Fraction.is_at_most(self, other: Fraction) -> Bool {
  @top * other.bottom <= other.top * @bottom
}

pub spec fn whole(value: Int) -> Fraction { Fraction { top: value, bottom: 1 } }

pub spec fn Fraction.plus(self, other: Fraction) -> Fraction {
  Fraction { top: @top * other.bottom + other.top * @bottom, bottom: @bottom * other.bottom }
}

pub spec fn Fraction.negated(self) -> Fraction { Fraction { top: -@top, bottom: @bottom } }

pub spec fn Fraction.minus(self, other: Fraction) -> Fraction { @plus(other.negated()) }

pub spec fn Fraction.times(self, other: Fraction) -> Fraction {
  Fraction { top: @top * other.top, bottom: @bottom * other.bottom }
}

pub spec fn Fraction.over(self, divisor: Fraction) -> Fraction {
  require divisor.top != 0

  if divisor.top < 0 {
    Fraction { top: -@top * divisor.bottom, bottom: @bottom * -divisor.top }
  } else {
    Fraction { top: @top * divisor.bottom, bottom: @bottom * divisor.top }
  }
}

pub spec fn Fraction.abs(self) -> Fraction {
  if @top < 0 { @negated() } else { self }
}

pub spec fn Fraction.min(self, other: Fraction) -> Fraction {
  if other.is_at_most(self) { other } else { self }
}

pub spec fn Fraction.max(self, other: Fraction) -> Fraction {
  if @is_at_most(other) { other } else { self }
}

// Multiplies by 2^exponent. `power` is 1 for a negative exponent, so only one side grows.
pub spec fn Fraction.scaled(self, exponent: Int) -> Fraction {
  Fraction { top: @top * power(2, exponent), bottom: @bottom * power(2, -exponent) }
}

// Whether `rounded` is the nearest whole number. A tie goes to the larger one.
pub spec fn Fraction.rounds_to(self, rounded: Int) -> Bool {
  -@bottom <= 2 * (@top - rounded * @bottom) < @bottom
}

// Whether `rounded` is the largest whole number that's no more than this.
pub spec fn Fraction.rounds_down_to(self, rounded: Int) -> Bool {
  rounded * @bottom <= @top < (rounded + 1) * @bottom
}

pub spec fn Fraction.nearest(self) -> Int {
  claim @rounds_to(result)

  (2 * @top + @bottom).floor_div(2 * @bottom)
}

pub spec fn Fraction.is_whole(self) -> Bool { @top % @bottom == 0 }

pub spec fn Fraction.is_odd(self) -> Bool { @equals(whole(@nearest())) and @nearest() % 2 != 0 }

// Whether no count of fraction bits holds this number exactly.
pub spec fn Fraction.is_endless(self) -> Bool {
  every places: Int { not @scaled(places).is_whole() }
}

// Whether this number's size is at least 2^exponent, and less than twice that.
pub spec fn Fraction.has_floor_log2(self, exponent: Int) -> Bool {
  size = @abs().scaled(-exponent)
  size.bottom <= size.top < 2 * size.bottom
}

pub proof fn scaled_keeps_order(x: Fraction, y: Fraction, exponent: Int) {
  claim x.scaled(exponent).is_at_most(y.scaled(exponent)) == x.is_at_most(y)
}

pub proof fn rounding_keeps_order(x: Fraction, y: Fraction, exponent: Int, a: Int, b: Int) {
  require x.is_at_most(y), x.scaled(exponent).rounds_to(a), y.scaled(exponent).rounds_to(b)
  claim a <= b

  scaled_keeps_order(x, y, exponent)
  low = x.scaled(exponent)
  high = y.scaled(exponent)
  mul_monotonic((2 * a - 1) * low.bottom, 2 * low.top, high.bottom)
}

// Scaling twice is scaling once, whatever the signs of the exponents.
pub proof fn powers_combine(m: Int, n: Int) {
  claim power(2, m + n) * power(2, -m) * power(2, -n)
    == power(2, -m - n) * power(2, m) * power(2, n)

  // In each case, the largest of the three exponents is the sum of the other two.
  if m >= 0 and n >= 0 {
    big.exponents_add(2, m, n)
  } else if m < 0 and n < 0 {
    big.exponents_add(2, -m, -n)
  } else if m + n >= 0 {
    big.exponents_add(2, m + n, -min(m, n))
  } else {
    big.exponents_add(2, -m - n, max(m, n))
  }
}

pub proof fn scalings_combine(x: Fraction, m: Int, n: Int) {
  claim x.scaled(m).scaled(n).equals(x.scaled(m + n))

  powers_combine(m, n)
}

pub proof fn scalings_multiply(x: Fraction, m: Int, y: Fraction, n: Int) {
  claim x.scaled(m).times(y.scaled(n)).equals(x.times(y).scaled(m + n))

  powers_combine(m, n)
}

pub proof fn scalings_divide(x: Fraction, m: Int, y: Fraction, n: Int) {
  require y.top > 0
  claim y.scaled(n).top > 0 and x.scaled(m).over(y.scaled(n)).equals(x.over(y).scaled(m - n))

  powers_combine(m, -n)
}

pub proof fn nearest_is_unique(x: Fraction, rounded: Int) {
  require x.rounds_to(rounded)
  claim x.nearest() == rounded
}

pub proof fn equals_is_transitive(x: Fraction, y: Fraction, z: Fraction) {
  require y.equals(x), y.equals(z)
  claim x.equals(z)
}
