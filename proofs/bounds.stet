// Why no error bound is larger than what its operands carry in, and a step for rounding.

part of fixed

// A format's error, counted in parts of a step of 2^-bits.
spec fn error_at(format: Format, bits: Int) -> Int {
  format.error_parts.value() * power(2, bits - format.fraction_bits)
}

spec fn error_can_widen(format: Format, bits: Int) -> Bool {
  bits >= format.fraction_bits or format.error_parts.value() == 0
}

proof fn bound_is_steps(format: Format, bits: Int) {
  require error_can_widen(format, bits)
  claim is_steps(format.bound(), bits, error_at(format, bits), parts_per_step)

  exact.powers_combine(bits, -format.fraction_bits)
}

proof fn bound_is_within(
  format: Format,
  carried: Fraction,
  top: Int,
  bottom: Int,
  is_rounded: Bool,
) {
  spec count = format.error_parts.value() - if is_rounded { parts_per_step } else { 0 }

  require is_steps(carried, format.fraction_bits, top, bottom), bottom > 0
  require is_at_most_ceiling(count, Fraction { top, bottom })

  claim format.has_bound_within(carried, is_rounded)

  formats.ceilings_agree(carried.scaled(format.fraction_bits), Fraction { top, bottom }, count)
}

// Whether `narrow` has the error of `wide`, and no more besides than the dropped bits can be worth.
spec fn only_adds_dropped_bits(wide: Format, narrow: Format) -> Bool {
  factor = power(2, wide.fraction_bits - narrow.fraction_bits)
  wide.fraction_bits >= narrow.fraction_bits
    and (narrow.error_parts.value() - 1) * factor
      < wide.error_parts.value() + parts_per_step * (factor - 1)
}

// One step covers both an earlier rounding and this one, since the earlier step was smaller.
proof fn one_step_is_enough(wide: Format, narrow: Format, carried: Fraction, is_rounded: Bool) {
  spec count = wide.fraction_bits - narrow.fraction_bits

  require only_adds_dropped_bits(wide, narrow), wide.has_bound_within(carried, is_rounded)

  claim narrow.has_bound_within(carried, is_rounded or count > 0)

  steps = carried.scaled(wide.fraction_bits)
  before = wide.error_parts.value() - if is_rounded { parts_per_step } else { 0 }
  after = narrow.error_parts.value() - if is_rounded or count > 0 { parts_per_step } else { 0 }
  prove is_at_most_ceiling(before, steps)
  mul_monotonic((after - 1) * power(2, count), before - 1, steps.bottom)
  exact.scalings_combine(carried, wide.fraction_bits, -count)
  fewer = steps.scaled(-count)
  bound_is_within(narrow, carried, fewer.top, fewer.bottom, is_rounded or count > 0)
}

proof fn dropping_adds_at_most_a_step(wide: Format, narrow: Format) {
  require only_adds_dropped_bits(wide, narrow)

  claim every carried: Fraction {
    if wide.has_bound_within(carried, false) {
      narrow.adds_only_rounding_to(carried, wide.fraction_bits)
    }
  } by {
    one_step_is_enough(wide, narrow, carried, false)
  }

  claim every carried: Fraction {
    if wide.has_bound_within(carried, true) { narrow.has_bound_within(carried, true) }
  }

  claim narrow.adds_only_rounding_to(wide.bound(), wide.fraction_bits)
}

proof fn sum_bound_is_tight(a: Format, b: Format, format: Format) {
  spec bits = format.fraction_bits

  require error_can_widen(a, bits), error_can_widen(b, bits)
  require format.error_parts.value() == error_at(a, bits) + error_at(b, bits)

  claim format.has_bound_within(a.bound().plus(b.bound()), false)

  (s, t) = (error_at(a, bits), error_at(b, bits))

  // Both bounds are counted in the result's steps, so their counts add up.
  bound_is_steps(a, bits)
  bound_is_steps(b, bits)  // The same for b.
  steps_add(a.bound(), s, b.bound(), t, bits, parts_per_step)
}

proof fn larger_bound_is_tight(a: Format, b: Format, format: Format) {
  spec bits = format.fraction_bits

  require error_can_widen(a, bits), error_can_widen(b, bits)
  require format.error_parts.value() == max(error_at(a, bits), error_at(b, bits))

  claim format.has_bound_within(a.bound().max(b.bound()), false)

  // Both bounds are counted in the result's steps, which keeps their order.
  bound_is_steps(a, bits)
  bound_is_steps(b, bits)
  steps_keep_order(a.bound(), error_at(a, bits), b.bound(), error_at(b, bits), bits, parts_per_step)
}

proof fn product_bound_is_tight(a: Format, b: Format, format: Format) {
  require format.fraction_bits == a.fraction_bits + b.fraction_bits
  require (format.error_parts.value() - 1) * parts_per_step < formats.product_error(a, b)
  claim format.has_bound_within(a.carried_by_product(b), false)

  (m, n) = (a.fraction_bits, b.fraction_bits)
  (x, y, unit) = (a.reach(), b.reach(), parts_per_step)
  (e, f) = (a.error_parts.value(), b.error_parts.value())
  (left, right) = (a.largest_size().times(b.bound()), b.largest_size().times(a.bound()))
  steps_multiply(a.largest_size(), m, x, 1, b.bound(), n, f, unit)
  steps_multiply(b.largest_size(), n, y, 1, a.bound(), m, e, unit)
  steps_add(left, x * f, right, y * e, m + n, unit)

  (first_order, second_order) = (left.plus(right), a.bound().times(b.bound()))

  // The product of the two bounds is in parts of a part, so the rest is counted in those too.
  steps_expand(first_order, m + n, x * f + y * e, unit, unit)
  steps_multiply(a.bound(), m, e, unit, b.bound(), n, f, unit)
  steps_add(first_order, (x * f + y * e) * unit, second_order, e * f, m + n, unit * unit)
  bound_is_within(format, a.carried_by_product(b), formats.product_error(a, b), unit * unit, false)
}

proof fn quotient_bound_is_tight(
  a: Format,
  widened: Format,
  b: Format,
  format: Format,
  is_rounded: Bool,
) {
  spec m = widened.fraction_bits
  spec n = b.fraction_bits

  require m >= a.fraction_bits, format.fraction_bits == m - n, b.margin() > 0
  require widened.min_raw.value() == low_end(a, m), widened.max_raw.value() == high_end(a, m)
  require widened.error_parts.value() == error_at(a, m)
  require not formats.covers_quotient_error(format.error_parts.value() - 1, widened, b, is_rounded)

  claim format.has_bound_within(a.carried_by_quotient(b), is_rounded)

  (x, y, unit) = (widened.reach(), b.min_raw.value(), parts_per_step)
  (e, f) = (widened.error_parts.value(), b.error_parts.value())
  least = b.lowest()
  bound_is_steps(a, m)
  scaling_keeps_order(-a.min_raw.value(), a.max_raw.value(), power(2, m - a.fraction_bits))
  widening_keeps_number(a, a.reach(), m)

  (left, right) = (least.times(a.bound()), a.largest_size().times(b.bound()))
  steps_multiply(least, n, y, 1, a.bound(), m, e, unit)
  steps_multiply(a.largest_size(), m, x, 1, b.bound(), n, f, unit)
  steps_add(left, y * e, right, x * f, m + n, unit)

  // The least divisor, less its bound, is its margin.
  steps_add(least, y * unit, b.bound(), f, n, unit)
  steps_multiply(least, n, y, 1, least.minus(b.bound()), n, b.margin(), unit)

  (spread, below) = (left.plus(right), least.times(least.minus(b.bound())))
  steps_divide(spread, m + n, y * e + x * f, below, 2 * n, y * b.margin(), unit)
  bound_is_within(format, spread.over(below), y * e + x * f, y * b.margin(), is_rounded)
}
