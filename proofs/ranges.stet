// Why both ends of each result's range are reached.

part of fixed

// The ends of a range, counted in steps of 2^-fraction_bits.
spec fn low_end(format: Format, fraction_bits: Int) -> Int {
  format.min_raw.value() * power(2, fraction_bits - format.fraction_bits)
}

spec fn high_end(format: Format, fraction_bits: Int) -> Int {
  format.max_raw.value() * power(2, fraction_bits - format.fraction_bits)
}

spec fn can_widen(format: Format, fraction_bits: Int) -> Bool {
  fraction_bits >= format.fraction_bits or format.reach() == 0
}

proof fn widening_keeps_ends(format: Format, fraction_bits: Int) {
  require can_widen(format, fraction_bits)
  claim is_steps(format.lowest(), fraction_bits, low_end(format, fraction_bits), 1)
  claim is_steps(format.highest(), fraction_bits, high_end(format, fraction_bits), 1)

  widening_keeps_number(format, format.min_raw.value(), fraction_bits)
  widening_keeps_number(format, format.max_raw.value(), fraction_bits)
}

proof fn ends_are_stored(format: Format) { claim format.spans(format.lowest(), format.highest()) }

proof fn sum_range_is_tight(a: Format, b: Format, format: Format) {
  spec bits = format.fraction_bits

  require can_widen(a, bits), can_widen(b, bits)
  require format.min_raw.value() == low_end(a, bits) + low_end(b, bits)
  require format.max_raw.value() == high_end(a, bits) + high_end(b, bits)

  claim format.is_range_of_sum(a, b)

  widening_keeps_ends(a, bits)
  widening_keeps_ends(b, bits)
  sum_is_stored(a.lowest(), low_end(a, bits), b.lowest(), low_end(b, bits), format)

  // And the same at the high end.
  sum_is_stored(a.highest(), high_end(a, bits), b.highest(), high_end(b, bits), format)
}

proof fn maximum_range_is_tight(a: Format, b: Format, format: Format) {
  spec bits = format.fraction_bits

  require can_widen(a, bits), can_widen(b, bits)
  require format.min_raw.value() == max(low_end(a, bits), low_end(b, bits))
  require format.max_raw.value() == max(high_end(a, bits), high_end(b, bits))

  claim format.is_range_of_maximum(a, b)

  widening_keeps_ends(a, bits)
  widening_keeps_ends(b, bits)
  min_and_max_are_stored(a.lowest(), low_end(a, bits), b.lowest(), low_end(b, bits), format)

  // And the same at the high end.
  min_and_max_are_stored(a.highest(), high_end(a, bits), b.highest(), high_end(b, bits), format)
}

proof fn minimum_range_is_tight(a: Format, b: Format, format: Format) {
  spec bits = format.fraction_bits

  require can_widen(a, bits), can_widen(b, bits)
  require format.min_raw.value() == min(low_end(a, bits), low_end(b, bits))
  require format.max_raw.value() == min(high_end(a, bits), high_end(b, bits))

  claim format.is_range_of_minimum(a, b)

  widening_keeps_ends(a, bits)
  widening_keeps_ends(b, bits)
  min_and_max_are_stored(a.lowest(), low_end(a, bits), b.lowest(), low_end(b, bits), format)

  // And the same at the high end.
  min_and_max_are_stored(a.highest(), high_end(a, bits), b.highest(), high_end(b, bits), format)
}

proof fn product_range_is_tight(a: Format, b: Format, format: Format) {
  require format.fraction_bits == a.fraction_bits + b.fraction_bits
  require formats.is_corner_product(format.min_raw.value(), a, b)
  require formats.is_corner_product(format.max_raw.value(), a, b)
  claim format.is_range_of_product(a, b)

  product_is_stored(a, a.min_raw.value(), b, b.min_raw.value(), format)
  product_is_stored(a, a.min_raw.value(), b, b.max_raw.value(), format)
  product_is_stored(a, a.max_raw.value(), b, b.min_raw.value(), format)
  product_is_stored(a, a.max_raw.value(), b, b.max_raw.value(), format)
}

proof fn square_range_is_tight(a: Format, format: Format) {
  spec low = a.min_raw.value()
  spec high = a.max_raw.value()
  spec least = min(max(0, low), high)

  require format.fraction_bits == 2 * a.fraction_bits, format.min_raw.value() == least * least
  require formats.is_corner_product(format.max_raw.value(), a, a)
  require format.max_raw.value() >= max(low * low, high * high)

  claim format.is_range_of_square(a)

  // The product of the two ends is no more than the larger of their squares.
  mul_monotonic(low, high, high.abs())
  mul_monotonic(low, high, low.abs())

  // The low end is the square of the value that's nearest 0.
  product_is_stored(a, least, a, least, format)
  product_is_stored(a, low, a, low, format)
  product_is_stored(a, high, a, high, format)
}

proof fn corner_divides(x: Fraction, raw: Int, bits: Int, b: Format, b_raw: Int, format: Format) {
  spec low = format.min_raw.value()
  spec high = format.max_raw.value()

  require b_raw > 0, is_steps(x, bits, raw, 1), format.fraction_bits == bits - b.fraction_bits

  claim b.number(b_raw).top > 0
  claim if is_floor(raw, b_raw, low) { format.stores(x.over(b.number(b_raw)), low) }
  claim if is_floor(raw, b_raw, high) { format.stores(x.over(b.number(b_raw)), high) }

  if is_floor(raw, b_raw, low) { quotient_is_stored(b, b_raw, x, bits, raw, format, low) }
  if is_floor(raw, b_raw, high) { quotient_is_stored(b, b_raw, x, bits, raw, format, high) }
}

proof fn quotient_range_is_tight(a: Format, widened: Format, b: Format, format: Format) {
  spec bits = widened.fraction_bits

  require bits >= a.fraction_bits, format.fraction_bits == bits - b.fraction_bits, b.margin() > 0
  require widened.min_raw.value() == low_end(a, bits), widened.max_raw.value() == high_end(a, bits)
  require formats.is_corner_quotient(format.min_raw.value(), widened, b)
  require formats.is_corner_quotient(format.max_raw.value(), widened, b)

  claim format.is_range_of_quotient(a, b)

  widening_keeps_ends(a, bits)
  corner_divides(a.lowest(), widened.min_raw.value(), bits, b, b.min_raw.value(), format)
  corner_divides(a.lowest(), widened.min_raw.value(), bits, b, b.max_raw.value(), format)
  corner_divides(a.highest(), widened.max_raw.value(), bits, b, b.min_raw.value(), format)
  corner_divides(a.highest(), widened.max_raw.value(), bits, b, b.max_raw.value(), format)
}
