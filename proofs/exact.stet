// General facts about fractions.

part of exact

pub proof fn equals_is_transitive(x: Fraction, y: Fraction, z: Fraction) {
  require y.equals(x), y.equals(z)
  claim x.equals(z)
}

pub proof fn equal_is_as_large(x: Fraction, y: Fraction, least: Int) {
  require x.equals(y), least * x.bottom <= x.top
  claim least * y.bottom <= y.top
}

pub proof fn equal_rounds_alike(x: Fraction, y: Fraction, raw: Int) {
  require x.equals(y), x.rounds_down_to(raw)
  claim y.rounds_down_to(raw)
}

pub proof fn equal_is_as_nearest(x: Fraction, y: Fraction, raw: Int) {
  require x.equals(y), x.rounds_to(raw)
  claim y.rounds_to(raw)
}

// Two numbers over one bottom are in the order of their tops.
pub proof fn order_is_shared(x: Fraction, s: Int, y: Fraction, t: Int, bottom: Int) {
  require bottom > 0, x.top * bottom == s * x.bottom, y.top * bottom == t * y.bottom
  claim x.is_at_most(y) == (s <= t)
}

pub proof fn scaled_keeps_order(x: Fraction, y: Fraction, exponent: Int) {
  claim x.scaled(exponent).is_at_most(y.scaled(exponent)) == x.is_at_most(y)
}

pub proof fn rounding_keeps_order(x: Fraction, y: Fraction, exponent: Int, a: Int, b: Int) {
  require x.is_at_most(y), x.scaled(exponent).rounds_to(a), y.scaled(exponent).rounds_to(b)
  claim a <= b

  scaled_keeps_order(x, y, exponent)
  low = x.scaled(exponent)
  high = y.scaled(exponent)
  mul_monotonic((2 * a - 1) * low.bottom, 2 * low.top, high.bottom)
}

pub proof fn nearest_is_unique(x: Fraction, rounded: Int) {
  require x.rounds_to(rounded)
  claim x.nearest() == rounded
}

pub proof fn whole_is_its_nearest(x: Fraction, rounded: Int) {
  require x.is_whole(), x.rounds_to(rounded)
  claim x.top == rounded * x.bottom
}

// Scaling twice is scaling once, whatever the signs of the exponents.
pub proof fn powers_combine(m: Int, n: Int) {
  claim power(2, m + n) * power(2, -m) * power(2, -n)
    == power(2, -m - n) * power(2, m) * power(2, n)

  // In each case, the largest of the three exponents is the sum of the other two.
  if m >= 0 and n >= 0 {
    big.exponents_add(2, m, n)
  } else if m < 0 and n < 0 {
    big.exponents_add(2, -m, -n)
  } else if m + n >= 0 {
    big.exponents_add(2, m + n, -min(m, n))
  } else {
    big.exponents_add(2, -m - n, max(m, n))
  }
}

pub proof fn scalings_combine(x: Fraction, m: Int, n: Int) {
  claim x.scaled(m).scaled(n).equals(x.scaled(m + n))

  powers_combine(m, n)
}

pub proof fn scalings_multiply(x: Fraction, m: Int, y: Fraction, n: Int) {
  claim x.scaled(m).times(y.scaled(n)).equals(x.times(y).scaled(m + n))

  powers_combine(m, n)
}

pub proof fn scalings_divide(x: Fraction, m: Int, y: Fraction, n: Int) {
  require y.top > 0
  claim y.scaled(n).top > 0 and x.scaled(m).over(y.scaled(n)).equals(x.over(y).scaled(m - n))

  powers_combine(m, -n)
}

// A number's size, once its first 1 is moved to this bit.
pub proof fn scaled_size(x: Fraction, log2: Int, bits: Int) {
  spec size = x.scaled(bits - log2).abs()

  require x.has_floor_log2(log2)

  claim bits < 0 or power(2, bits) * size.bottom <= size.top
  claim bits < -1 or size.top < power(2, bits + 1) * size.bottom

  first = x.abs().scaled(-log2)
  scalings_combine(x.abs(), -log2, bits)
  prove size == x.abs().scaled(bits - log2)
  if bits >= 0 {
    prove first.top * power(2, bits) * size.bottom == size.top * first.bottom
    scaling_keeps_order(first.top, 2 * first.bottom, power(2, bits) * size.bottom)
    scaling_keeps_order(power(2, bits + 1) * size.bottom, size.top, first.bottom)
  }
}
