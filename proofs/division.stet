// Why a quotient keeps its raw integer in range, and the exact answer within the error bound.

part of fixed

// Whether a's raw integer is a multiple of b's, once it has this many more bits.
spec fn divides_evenly(a: Fixed, bits: Int, b: Fixed) -> Bool {
  b.raw.value() != 0 and a.raw.value() * power(2, bits) % b.raw.value() == 0
}

proof fn quotient_is_in_range(a: Fixed, b: Fixed, format: Format, raw: Int) {
  require b.format.margin() > 0, is_floor(a.raw.value(), b.raw.value(), raw)
  require formats.holds_quotients(format, a.format.min_raw.value(), b.format)
  require formats.holds_quotients(format, a.format.max_raw.value(), b.format)
  claim format.holds(raw)

  (least, divisor, most) = (b.format.min_raw.value(), b.raw.value(), b.format.max_raw.value())
  (low, past) = (format.min_raw.value(), format.max_raw.value() + 1)
  integers.product_is_between(past, least, divisor, most)

  // The low end is below the next raw integer, since it is once both are times the divisor.
  scaling_keeps_order(low, raw + 1, divisor)
}

proof fn margin_keeps_it_positive(b: Fixed) {
  require b.format.margin() > 0
  claim b.steps().top * parts_per_step >= b.format.margin() * b.steps().bottom
  claim b.steps().top > 0 and b.exact.top > 0
}

// An error that's enough for the least divisor is enough for any.
proof fn least_divisor_is_worst(least: Int, divisor: Int, slope: Int, needed: Int) {
  require 0 < least <= divisor, 0 <= needed <= least * slope
  claim needed <= divisor * slope
}

// x / y is within `error` of a / b. Both sides are multiplied by b, to keep them whole.
proof fn errors_divide(
  x: Fraction,
  a: Int,
  a_format: Format,
  y: Fraction,
  b: Int,
  b_format: Format,
  error: Int,
) {
  spec a_error = a_format.error_parts.value()
  spec b_error = b_format.error_parts.value()
  spec margin = b_format.margin()
  spec least = b_format.min_raw.value()
  spec bottom = x.bottom * y.top
  spec off = (b * x.top * y.bottom - a * bottom) * parts_per_step

  require a_format.holds(a), is_near(x, a, a_error), b_format.holds(b), is_near(y, b, b_error)
  require margin > 0, y.top * parts_per_step >= margin * y.bottom, error >= 0
  require error * (least * margin)
    >= (least * a_error + a_format.reach() * b_error) * parts_per_step

  claim -(error * b * bottom) <= off <= error * b * bottom

  spread = b * a_error + a_format.reach() * b_error

  // b(a + e) - a(b + f) = be - af, and each of those terms has a bound.
  prove off == b * y.bottom * gap(x, a) - a * x.bottom * gap(y, b)
  integers.sizes_multiply(a, a_format.reach(), x.bottom, x.bottom)
  integers.sizes_multiply(b * y.bottom, b * y.bottom, gap(x, a), a_error * x.bottom)
  integers.sizes_multiply(a * x.bottom, a_format.reach() * x.bottom, gap(y, b), b_error * y.bottom)

  needed = a_format.reach() * b_error * parts_per_step
  least_divisor_is_worst(least, b, error * margin - a_error * parts_per_step, needed)
  mul_monotonic(spread * parts_per_step, error * b * margin, x.bottom * y.bottom)
  mul_monotonic(margin * y.bottom, y.top * parts_per_step, error * b * x.bottom)
}

// Rounding a / b down to `raw` adds up to a step to the error, unless there's no remainder.
proof fn remainder_adds_error(z: Fraction, a: Int, b: Int, raw: Int, error: Int, added: Int) {
  spec off = (b * z.top - a * z.bottom) * parts_per_step

  require b > 0, is_floor(a, b, raw), added == parts_per_step or added == 0 and a == raw * b
  require -(error * b * z.bottom) <= off <= error * b * z.bottom

  claim is_near(z, raw, error + added)

  // The gap is the one from a / b, plus the remainder.
  prove gap(z, raw) * b == off + (a - raw * b) * parts_per_step * z.bottom
  scaling_keeps_order(gap(z, raw), (error + added) * z.bottom, b)
}

proof fn quotient_is_near(a: Fixed, b: Fixed, format: Format, raw: Int, is_rounded: Bool) {
  spec error = format.error_parts.value()

  require b.format.margin() > 0, is_floor(a.raw.value(), b.raw.value(), raw)
  require format.fraction_bits == a.format.fraction_bits - b.format.fraction_bits
  require formats.covers_quotient_error(error, a.format, b.format, is_rounded)
  require is_rounded or a.raw.value() % b.raw.value() == 0

  claim b.exact.top > 0 and is_near(a.exact.over(b.exact).scaled(format.fraction_bits), raw, error)

  margin_keeps_it_positive(b)
  added = if is_rounded { parts_per_step } else { 0 }
  steps = a.steps().over(b.steps())
  errors_divide(
    a.steps(),
    a.raw.value(),
    a.format,
    b.steps(),
    b.raw.value(),
    b.format,
    error - added,
  )
  remainder_adds_error(steps, a.raw.value(), b.raw.value(), raw, error - added, added)
  exact.scalings_divide(a.exact, a.format.fraction_bits, b.exact, b.format.fraction_bits)
  formats.equal_is_as_near(steps, a.exact.over(b.exact).scaled(format.fraction_bits), raw, error)
}

proof fn quotient_overfills(a: Format, b: Format, b_bits: Int, word: Int, quotient: Format) {
  spec factor = power(2, word + b_bits)
  spec low = quotient.min_raw.value()
  spec high = quotient.max_raw.value()

  require word >= 1, b_bits >= 0, 0 < b.max_raw.value() < power(2, b_bits)
  require formats.holds_quotients(quotient, a.min_raw.value() * factor, b)
  require formats.holds_quotients(quotient, a.max_raw.value() * factor, b)

  claim a.reach() == 0 or not formats.fits(low, high, word)

  most = b.max_raw.value()
  big.exponents_add(2, word, b_bits)
  mul_monotonic(most, power(2, b_bits), power(2, word))
  scaling_keeps_order(0, a.max_raw.value(), factor)
  scaling_keeps_order(-power(2, word), low, most)
}

proof fn zero_divides_to_zero(a: Format, b: Format, quotient: Format) {
  require b.margin() > 0, formats.is_corner_quotient(quotient.min_raw.value(), a, b)
  require formats.is_corner_quotient(quotient.max_raw.value(), a, b)
  claim a.reach() != 0 or quotient.reach() == 0
}

spec fn is_negation(a: Format, minus_a: Format) -> Bool {
  minus_a.min_raw.value() == -a.max_raw.value()
    and minus_a.max_raw.value() == -a.min_raw.value()
    and minus_a.fraction_bits == a.fraction_bits
    and minus_a.error_parts.value() == a.error_parts.value()
}

// -a / -b has the range and the error of a / b.
proof fn signs_cancel(a: Format, minus_a: Format, b: Format, minus_b: Format, quotient: Format) {
  require is_negation(a, minus_a), is_negation(b, minus_b), b.max_raw.value() < 0
  require quotient.is_range_of_quotient(minus_a, minus_b)
  claim quotient.is_range_of_quotient(a, b)
  claim minus_a.carried_by_quotient(minus_b) == a.carried_by_quotient(b)

  prove b.lowest().top < 0 and b.highest().top < 0
  prove minus_a.lowest().over(minus_b.lowest()) == a.highest().over(b.highest())
  prove minus_a.lowest().over(minus_b.highest()) == a.highest().over(b.lowest())
  prove minus_a.highest().over(minus_b.lowest()) == a.lowest().over(b.highest())

  // That makes all four corners.
  prove minus_a.highest().over(minus_b.highest()) == a.lowest().over(b.lowest())
}
