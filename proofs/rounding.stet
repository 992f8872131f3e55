// Why each raw integer is the full result, rounded down once.

part of fixed

spec fn Fixed.is_exactly(self, x: Fraction) -> Bool {
  is_steps(x, @format.fraction_bits, @raw.value(), 1)
}

// Rounding down and then dropping bits is the same as rounding down once.
proof fn shift_rounds_down(full: Fraction, wide: Format, raw: Int, narrow: Format, kept: Int) {
  spec count = wide.fraction_bits - narrow.fraction_bits

  require count >= 0, wide.stores(full, raw), is_shifted(raw, count, kept)

  claim narrow.stores(full, kept)

  steps = full.scaled(wide.fraction_bits)
  mul_monotonic(kept * power(2, count), raw, steps.bottom)
  exact.scalings_combine(full, wide.fraction_bits, -count)
  exact.equal_rounds_alike(steps.scaled(-count), full.scaled(narrow.fraction_bits), kept)
}

proof fn shift_rounds_all_down(wide: Format, raw: Int, narrow: Format, kept: Int) {
  spec count = wide.fraction_bits - narrow.fraction_bits

  require count >= 0, is_shifted(raw, count, kept)

  claim every full: Fraction {
    if wide.stores(full, raw) { narrow.stores(full, kept) }
  } by {
    shift_rounds_down(full, wide, raw, narrow, kept)
  }

  claim narrow.stores(wide.number(raw), kept)
}

proof fn steps_are_stored(x: Fraction, format: Format, raw: Int) {
  require is_steps(x, format.fraction_bits, raw, 1)
  claim format.stores(x, raw)
}

proof fn sum_is_stored(x: Fraction, a: Int, y: Fraction, b: Int, format: Format) {
  require is_steps(x, format.fraction_bits, a, 1), is_steps(y, format.fraction_bits, b, 1)
  claim format.stores(x.plus(y), a + b)

  // The sum is a whole number of steps too, so nothing is rounded.
  steps_add(x, a, y, b, format.fraction_bits, 1)
}

proof fn min_and_max_are_stored(x: Fraction, a: Int, y: Fraction, b: Int, format: Format) {
  spec bits = format.fraction_bits

  require is_steps(x, bits, a, 1), is_steps(y, bits, b, 1)

  claim format.stores(x.min(y), min(a, b))
  claim format.stores(x.max(y), max(a, b)) and is_steps(x.max(y), bits, max(a, b), 1)

  steps_keep_order(x, a, y, b, bits, 1)
  steps_keep_order(y, b, x, a, bits, 1)
}

proof fn product_is_stored(a: Format, a_raw: Int, b: Format, b_raw: Int, format: Format) {
  require format.fraction_bits == a.fraction_bits + b.fraction_bits
  claim format.stores(a.number(a_raw).times(b.number(b_raw)), a_raw * b_raw)

  steps_multiply(
    a.number(a_raw),
    a.fraction_bits,
    a_raw,
    1,
    b.number(b_raw),
    b.fraction_bits,
    b_raw,
    1,
  )
}

proof fn quotient_is_stored(
  b: Format,
  b_raw: Int,
  x: Fraction,
  wide_bits: Int,
  wide_raw: Int,
  quotient: Format,
  raw: Int,
) {
  require b_raw > 0, is_steps(x, wide_bits, wide_raw, 1), is_floor(wide_raw, b_raw, raw)
  require quotient.fraction_bits == wide_bits - b.fraction_bits
  claim b.number(b_raw).top > 0 and quotient.stores(x.over(b.number(b_raw)), raw)

  y = b.number(b_raw)
  steps_divide(x, wide_bits, wide_raw, y, b.fraction_bits, b_raw, 1)
  steps_round(x.over(y), quotient.fraction_bits, :down, wide_raw, b_raw, raw)
}
