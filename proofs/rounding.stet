// Why each raw integer is the full result, rounded down once.

part of fixed

// Whether a number is exactly `raw` steps of 2^-fraction_bits.
spec fn is_steps(x: Fraction, fraction_bits: Int, raw: Int) -> Bool {
  x.top * power(2, fraction_bits) == raw * x.bottom * power(2, -fraction_bits)
}

spec fn Fixed.is_exactly(self, x: Fraction) -> Bool {
  is_steps(x, @format.fraction_bits, @raw.value())
}

// Rounding down and then dropping bits is the same as rounding down once.
proof fn shift_rounds_down(full: Fraction, wide: Format, raw: Int, narrow: Format, kept: Int) {
  spec count = wide.fraction_bits - narrow.fraction_bits

  require count >= 0, wide.stores(full, raw), is_shifted(raw, count, kept)

  claim narrow.stores(full, kept)

  steps = full.scaled(wide.fraction_bits)
  mul_monotonic(kept * power(2, count), raw, steps.bottom)
  exact.scalings_combine(full, wide.fraction_bits, -count)
  exact.equal_rounds_alike(steps.scaled(-count), full.scaled(narrow.fraction_bits), kept)
}

proof fn shift_rounds_all_down(wide: Format, raw: Int, narrow: Format, kept: Int) {
  spec count = wide.fraction_bits - narrow.fraction_bits

  require count >= 0, is_shifted(raw, count, kept)

  claim every full: Fraction {
    if wide.stores(full, raw) { narrow.stores(full, kept) }
  } by {
    shift_rounds_down(full, wide, raw, narrow, kept)
  }

  claim narrow.stores(wide.number(raw), kept)
}

proof fn widening_keeps_number(narrow: Format, raw: Int, fraction_bits: Int) {
  spec added = fraction_bits - narrow.fraction_bits

  require added >= 0 or raw == 0

  claim is_steps(narrow.number(raw), fraction_bits, raw * power(2, added))

  exact.powers_combine(fraction_bits, -narrow.fraction_bits)
}

proof fn steps_are_stored(x: Fraction, format: Format, raw: Int) {
  require is_steps(x, format.fraction_bits, raw)
  claim format.stores(x, raw)
}

proof fn steps_add(x: Fraction, a: Int, y: Fraction, b: Int, format: Format) {
  require is_steps(x, format.fraction_bits, a), is_steps(y, format.fraction_bits, b)
  claim format.stores(x.plus(y), a + b)
}

proof fn steps_keep_order(x: Fraction, a: Int, y: Fraction, b: Int, format: Format) {
  spec bits = format.fraction_bits

  require is_steps(x, bits, a), is_steps(y, bits, b)

  claim is_steps(x.max(y), bits, max(a, b)) and format.stores(x.max(y), max(a, b))

  prove x.is_at_most(y) == (a <= b)
}

proof fn steps_multiply(a: Format, a_raw: Int, b: Format, b_raw: Int, format: Format) {
  require format.fraction_bits == a.fraction_bits + b.fraction_bits
  claim format.stores(a.number(a_raw).times(b.number(b_raw)), a_raw * b_raw)

  exact.powers_combine(a.fraction_bits, b.fraction_bits)
  steps_are_stored(a.number(a_raw).times(b.number(b_raw)), format, a_raw * b_raw)
}

proof fn steps_divide(
  b: Format,
  b_raw: Int,
  x: Fraction,
  wide_bits: Int,
  wide_raw: Int,
  quotient: Format,
  raw: Int,
) {
  require b_raw > 0, is_steps(x, wide_bits, wide_raw), is_floor(wide_raw, b_raw, raw)
  require quotient.fraction_bits == wide_bits - b.fraction_bits
  claim b.number(b_raw).top > 0 and quotient.stores(x.over(b.number(b_raw)), raw)

  y = b.number(b_raw)
  exact.scalings_divide(x, wide_bits, y, b.fraction_bits)
  steps = x.scaled(wide_bits).over(y.scaled(b.fraction_bits))
  exact.equal_rounds_alike(Fraction { top: wide_raw, bottom: b_raw }, steps, raw)
}
