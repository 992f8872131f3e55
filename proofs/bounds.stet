// Why no error bound is larger than what its operands carry in, and a step for rounding.

part of fixed

// Whether a number comes to this many steps of 2^-bits.
spec fn counts(x: Fraction, bits: Int, steps: Fraction) -> Bool { x.scaled(bits).equals(steps) }

spec fn parts(count: Int) -> Fraction { Fraction { top: count, bottom: parts_per_step } }

// A format's error, counted in parts of a step of 2^-bits.
spec fn error_at(format: Format, bits: Int) -> Int {
  format.error_parts.value() * power(2, bits - format.fraction_bits)
}

spec fn error_can_widen(format: Format, bits: Int) -> Bool {
  bits >= format.fraction_bits or format.error_parts.value() == 0
}

proof fn counts_add(x: Fraction, s: Fraction, y: Fraction, t: Fraction, bits: Int) {
  require counts(x, bits, s), counts(y, bits, t)
  claim counts(x.plus(y), bits, s.plus(t))
}

proof fn counts_multiply(x: Fraction, m: Int, s: Fraction, y: Fraction, n: Int, t: Fraction) {
  require counts(x, m, s), counts(y, n, t)
  claim counts(x.times(y), m + n, s.times(t))

  exact.scalings_multiply(x, m, y, n)
  exact.equals_is_transitive(x.times(y).scaled(m + n), x.scaled(m).times(y.scaled(n)), s.times(t))
}

proof fn counts_divide(x: Fraction, m: Int, s: Fraction, y: Fraction, n: Int, t: Fraction) {
  require counts(x, m, s), counts(y, n, t), t.top > 0
  claim y.top > 0 and counts(x.over(y), m - n, s.over(t))

  exact.scalings_divide(x, m, y, n)
}

proof fn bound_counts(format: Format, bits: Int) {
  require error_can_widen(format, bits)
  claim counts(format.bound(), bits, parts(error_at(format, bits)))

  exact.powers_combine(bits, -format.fraction_bits)
}

proof fn bound_is_within(format: Format, carried: Fraction, steps: Fraction, is_rounded: Bool) {
  spec count = format.error_parts.value() - if is_rounded { parts_per_step } else { 0 }

  require counts(carried, format.fraction_bits, steps), is_at_most_ceiling(count, steps)

  claim format.has_bound_within(carried, is_rounded)

  formats.ceilings_agree(carried.scaled(format.fraction_bits), steps, count)
}

// Whether `narrow` has the error of `wide`, and no more besides than the dropped bits can be worth.
spec fn only_adds_dropped_bits(wide: Format, narrow: Format) -> Bool {
  factor = power(2, wide.fraction_bits - narrow.fraction_bits)
  wide.fraction_bits >= narrow.fraction_bits
    and (narrow.error_parts.value() - 1) * factor
      < wide.error_parts.value() + parts_per_step * (factor - 1)
}

// One step covers both an earlier rounding and this one, since the earlier step was smaller.
proof fn one_step_is_enough(wide: Format, narrow: Format, carried: Fraction, is_rounded: Bool) {
  spec count = wide.fraction_bits - narrow.fraction_bits

  require only_adds_dropped_bits(wide, narrow), wide.has_bound_within(carried, is_rounded)

  claim narrow.has_bound_within(carried, is_rounded or count > 0)

  steps = carried.scaled(wide.fraction_bits)
  before = wide.error_parts.value() - if is_rounded { parts_per_step } else { 0 }
  after = narrow.error_parts.value() - if is_rounded or count > 0 { parts_per_step } else { 0 }
  prove is_at_most_ceiling(before, steps)
  mul_monotonic((after - 1) * power(2, count), before - 1, steps.bottom)
  exact.scalings_combine(carried, wide.fraction_bits, -count)
  bound_is_within(narrow, carried, steps.scaled(-count), is_rounded or count > 0)
}

proof fn dropping_adds_at_most_a_step(wide: Format, narrow: Format) {
  require only_adds_dropped_bits(wide, narrow)

  claim every carried: Fraction {
    if wide.has_bound_within(carried, false) {
      narrow.adds_only_rounding_to(carried, wide.fraction_bits)
    }
  } by {
    one_step_is_enough(wide, narrow, carried, false)
  }

  claim every carried: Fraction {
    if wide.has_bound_within(carried, true) { narrow.has_bound_within(carried, true) }
  }

  claim narrow.adds_only_rounding_to(wide.bound(), wide.fraction_bits)
}

proof fn sum_bound_is_tight(a: Format, b: Format, format: Format) {
  spec bits = format.fraction_bits

  require error_can_widen(a, bits), error_can_widen(b, bits)
  require format.error_parts.value() == error_at(a, bits) + error_at(b, bits)

  claim format.has_bound_within(a.bound().plus(b.bound()), false)

  (s, t) = (parts(error_at(a, bits)), parts(error_at(b, bits)))
  bound_counts(a, bits)
  bound_counts(b, bits)
  bound_is_within(format, a.bound().plus(b.bound()), s.plus(t), false)
}

proof fn counts_keep_order(x: Fraction, s: Int, y: Fraction, t: Int, bits: Int) {
  require counts(x, bits, parts(s)), counts(y, bits, parts(t))
  claim x.is_at_most(y) == (s <= t)

  exact.scaled_keeps_order(x, y, bits)
}

proof fn larger_bound_is_tight(a: Format, b: Format, format: Format) {
  spec bits = format.fraction_bits

  require error_can_widen(a, bits), error_can_widen(b, bits)
  require format.error_parts.value() == max(error_at(a, bits), error_at(b, bits))

  claim format.has_bound_within(a.bound().max(b.bound()), false)

  // Both bounds are counted in the result's steps, which keeps their order.
  bound_counts(a, bits)
  bound_counts(b, bits)
  counts_keep_order(a.bound(), error_at(a, bits), b.bound(), error_at(b, bits), bits)
}

proof fn product_bound_is_tight(a: Format, b: Format, format: Format) {
  require format.fraction_bits == a.fraction_bits + b.fraction_bits
  require (format.error_parts.value() - 1) * parts_per_step < formats.product_error(a, b)
  claim format.has_bound_within(a.carried_by_product(b), false)

  (m, n) = (a.fraction_bits, b.fraction_bits)
  (x, y) = (exact.whole(a.reach()), exact.whole(b.reach()))
  (e, f) = (parts(a.error_parts.value()), parts(b.error_parts.value()))
  counts_multiply(a.largest_size(), m, x, b.bound(), n, f)
  counts_multiply(b.largest_size(), n, y, a.bound(), m, e)
  counts_multiply(a.bound(), m, e, b.bound(), n, f)

  (left, right) = (a.largest_size().times(b.bound()), b.largest_size().times(a.bound()))
  first_order = x.times(f).plus(y.times(e))
  counts_add(left.plus(right), first_order, a.bound().times(b.bound()), e.times(f), m + n)
  worst = Fraction { top: formats.product_error(a, b), bottom: parts_per_step * parts_per_step }
  exact.equals_is_transitive(
    a.carried_by_product(b).scaled(m + n),
    first_order.plus(e.times(f)),
    worst,
  )
  bound_is_within(format, a.carried_by_product(b), worst, false)
}

proof fn quotient_bound_is_tight(
  a: Format,
  widened: Format,
  b: Format,
  format: Format,
  is_rounded: Bool,
) {
  spec m = widened.fraction_bits
  spec n = b.fraction_bits

  require m >= a.fraction_bits, format.fraction_bits == m - n, b.margin() > 0
  require widened.min_raw.value() == low_end(a, m), widened.max_raw.value() == high_end(a, m)
  require widened.error_parts.value() == error_at(a, m)
  require not formats.covers_quotient_error(format.error_parts.value() - 1, widened, b, is_rounded)

  claim format.has_bound_within(a.carried_by_quotient(b), is_rounded)

  (x, y) = (exact.whole(widened.reach()), exact.whole(b.min_raw.value()))
  (e, f) = (parts(widened.error_parts.value()), parts(b.error_parts.value()))
  least = b.lowest()
  bound_counts(a, m)
  scaling_keeps_order(-a.min_raw.value(), a.max_raw.value(), power(2, m - a.fraction_bits))
  widening_keeps_number(a, a.reach(), m)
  counts_multiply(least, n, y, a.bound(), m, e)
  counts_multiply(a.largest_size(), m, x, b.bound(), n, f)
  counts_add(
    least.times(a.bound()),
    y.times(e),
    a.largest_size().times(b.bound()),
    x.times(f),
    m + n,
  )
  counts_multiply(least, n, y, least.minus(b.bound()), n, y.minus(f))

  spread = least.times(a.bound()).plus(a.largest_size().times(b.bound()))
  below = least.times(least.minus(b.bound()))
  (s, t) = (y.times(e).plus(x.times(f)), y.times(y.minus(f)))
  counts_divide(spread, m + n, s, below, 2 * n, t)
  worst = Fraction { top: y.top * e.top + x.top * f.top, bottom: b.min_raw.value() * b.margin() }
  exact.equals_is_transitive(spread.over(below).scaled(m - n), s.over(t), worst)
  bound_is_within(format, spread.over(below), worst, is_rounded)
}
