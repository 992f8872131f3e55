// How the other proofs get from a number on paper to the whole numbers that the code has: they
// count it in steps.

part of fixed

// Whether a number comes to top / bottom steps of 2^-bits.
spec fn is_steps(x: Fraction, bits: Int, top: Int, bottom: Int) -> Bool {
  opaque
  bottom > 0 and x.scaled(bits).equals(Fraction { top, bottom })
}

proof fn widening_keeps_number(narrow: Format, raw: Int, fraction_bits: Int) {
  spec added = fraction_bits - narrow.fraction_bits

  require added >= 0 or raw == 0

  claim is_steps(narrow.number(raw), fraction_bits, raw * power(2, added), 1)

  exact.powers_combine(fraction_bits, -narrow.fraction_bits)
}

proof fn steps_scale(x: Fraction, top: Int, bottom: Int, exponent: Int) {
  require is_steps(x, 0, top, bottom)
  claim is_steps(x, exponent, top * power(2, exponent), bottom * power(2, -exponent))
}

proof fn steps_expand(x: Fraction, bits: Int, top: Int, bottom: Int, factor: Int) {
  require is_steps(x, bits, top, bottom), factor > 0
  claim is_steps(x, bits, top * factor, bottom * factor)
}

proof fn steps_reduce(x: Fraction, bits: Int, top: Int, bottom: Int, factor: Int) {
  require is_steps(x, bits, top * factor, bottom * factor), factor > 0
  claim is_steps(x, bits, top, bottom)
}

proof fn steps_negate(x: Fraction, bits: Int, top: Int, bottom: Int) {
  require is_steps(x, bits, top, bottom)
  claim is_steps(x.negated(), bits, -top, bottom)
}

proof fn steps_add(x: Fraction, s: Int, y: Fraction, t: Int, bits: Int, bottom: Int) {
  require is_steps(x, bits, s, bottom), is_steps(y, bits, t, bottom)
  claim is_steps(x.plus(y), bits, s + t, bottom) and is_steps(x.minus(y), bits, s - t, bottom)
}

proof fn steps_multiply(x: Fraction, m: Int, s: Int, p: Int, y: Fraction, n: Int, t: Int, q: Int) {
  require is_steps(x, m, s, p), is_steps(y, n, t, q)
  claim is_steps(x.times(y), m + n, s * t, p * q)

  exact.scalings_multiply(x, m, y, n)
}

proof fn steps_divide(x: Fraction, m: Int, s: Int, y: Fraction, n: Int, t: Int, bottom: Int) {
  require is_steps(x, m, s, bottom), is_steps(y, n, t, bottom), t > 0
  claim y.top > 0 and is_steps(x.over(y), m - n, s, t)

  exact.scalings_divide(x, m, y, n)
}

proof fn steps_keep_sign(x: Fraction, bits: Int, top: Int, bottom: Int) {
  require is_steps(x, bits, top, bottom)
  claim (x.top < 0) == (top < 0) and (x.top == 0) == (top == 0)
  claim is_steps(x.abs(), bits, top.abs(), bottom)
}

proof fn steps_keep_order(x: Fraction, s: Int, y: Fraction, t: Int, bits: Int, bottom: Int) {
  require is_steps(x, bits, s, bottom), is_steps(y, bits, t, bottom)
  claim x.is_at_most(y) == (s <= t)

  exact.scaled_keeps_order(x, y, bits)
}

// Dividing the count rounds the number itself.
proof fn steps_round(x: Fraction, bits: Int, rounding: Rounding, top: Int, bottom: Int, raw: Int) {
  spec steps = x.scaled(bits)

  require is_steps(x, bits, top, bottom), rounding.leaves(top - raw * bottom, bottom)

  claim if rounding is :down { steps.rounds_down_to(raw) } else { steps.rounds_to(raw) }
  claim rounding.applied_to(steps) == raw

  match rounding {
    :down => exact.equal_rounds_alike(Fraction { top, bottom }, steps, raw)
    :nearest => exact.equal_is_as_nearest(Fraction { top, bottom }, steps, raw)
  }
}
