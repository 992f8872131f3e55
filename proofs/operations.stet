// Why each operation keeps its raw integer in range, and the exact answer within the error bound.
// A Fraction here is a number of steps, unless it's a Fixed's `exact`.

part of fixed

// Moving the raw integer by up to `loss` adds that to the error.
proof fn moving_adds_error(x: Fraction, raw: Int, error: Int, moved: Int, loss: Int, total: Int) {
  require is_near(x, raw, error), 0 <= raw - moved <= loss, total >= error + parts_per_step * loss
  claim is_near(x, moved, total)
}

proof fn dropping_is_sound(wide: Fixed, format: Format, raw: Int) {
  spec count = wide.format.fraction_bits - format.fraction_bits
  spec loss = formats.worst_loss(wide.format, count, format.min_raw.value())

  require count >= 0, is_shifted(wide.raw.value(), count, raw)
  require is_shifted(wide.format.min_raw.value(), count, format.min_raw.value())
  require is_shifted(wide.format.max_raw.value(), count, format.max_raw.value())
  require format.error_parts.value() * power(2, count)
    >= wide.format.error_parts.value() + parts_per_step * loss

  claim format.holds(raw)
  claim is_near(wide.exact.scaled(format.fraction_bits), raw, format.error_parts.value())

  steps = wide.exact.scaled(wide.format.fraction_bits)
  error = format.error_parts.value()
  moving_adds_error(
    steps,
    wide.raw.value(),
    wide.format.error_parts.value(),
    raw * power(2, count),
    loss,
    error * power(2, count),
  )
  exact.scalings_combine(wide.exact, wide.format.fraction_bits, -count)
  formats.equal_is_as_near(
    steps.scaled(-count),
    wide.exact.scaled(format.fraction_bits),
    raw,
    error,
  )
}

// The exact answer, counted in steps.
spec fn Fixed.steps(self) -> Fraction { @exact.scaled(@format.fraction_bits) }

spec fn Fixed.error(self) -> Int { @format.error_parts.value() }

proof fn widening_is_sound(narrow: Fixed, fraction_bits: Int) {
  spec added = fraction_bits - narrow.format.fraction_bits
  spec factor = power(2, added)
  spec raw = narrow.raw.value()
  spec error = narrow.error()

  require added >= 0 or raw == 0 and error == 0

  claim narrow.format.min_raw.value() * factor
    <= raw * factor
    <= narrow.format.max_raw.value() * factor
  claim is_near(narrow.exact.scaled(fraction_bits), raw * factor, error * factor)

  steps = narrow.steps()
  gap = (steps.top - raw * steps.bottom) * parts_per_step
  mul_monotonic(gap, error * steps.bottom, factor)
  mul_monotonic(-error * steps.bottom, gap, factor)
  exact.scalings_combine(narrow.exact, narrow.format.fraction_bits, added)
  formats.equal_is_as_near(
    steps.scaled(added),
    narrow.exact.scaled(fraction_bits),
    raw * factor,
    error * factor,
  )
}

proof fn errors_add(x: Fraction, a: Int, a_error: Int, y: Fraction, b: Int, b_error: Int) {
  require is_near(x, a, a_error), is_near(y, b, b_error)
  claim is_near(x.plus(y), a + b, a_error + b_error)
}

proof fn sum_is_sound(a: Fixed, b: Fixed) {
  spec steps = a.exact.plus(b.exact).scaled(a.format.fraction_bits)
  spec raw = a.raw.value() + b.raw.value()

  require a.format.fraction_bits == b.format.fraction_bits

  claim is_near(steps, raw, a.error() + b.error())

  errors_add(a.steps(), a.raw.value(), a.error(), b.steps(), b.raw.value(), b.error())
  formats.equal_is_as_near(a.steps().plus(b.steps()), steps, raw, a.error() + b.error())
}

proof fn product_is_in_range(a: Fixed, b: Fixed, format: Format) {
  require formats.holds_products(format, a.format, b.format)
  claim format.holds(a.raw.value() * b.raw.value())

  a_low = a.format.min_raw.value()
  a_high = a.format.max_raw.value()

  // The product is between those with a's ends.
  integers.product_is_between(b.raw.value(), a_low, a.raw.value(), a_high)

  // At a's low end, the product is between those with b's ends.
  integers.product_is_between(
    a_low,
    b.format.min_raw.value(),
    b.raw.value(),
    b.format.max_raw.value(),
  )

  // And the same at a's other end.
  integers.product_is_between(
    a_high,
    b.format.min_raw.value(),
    b.raw.value(),
    b.format.max_raw.value(),
  )
}

// How far the exact answer is from the raw integer, in parts of a step, times its bottom.
spec fn gap(x: Fraction, raw: Int) -> Int { (x.top - raw * x.bottom) * parts_per_step }

proof fn errors_multiply(
  x: Fraction,
  a: Int,
  a_format: Format,
  y: Fraction,
  b: Int,
  b_format: Format,
  error: Int,
) {
  spec a_error = a_format.error_parts.value()
  spec b_error = b_format.error_parts.value()

  require a_format.holds(a), is_near(x, a, a_error), b_format.holds(b), is_near(y, b, b_error)
  require error * parts_per_step >= formats.product_error(a_format, b_format)

  claim is_near(x.times(y), a * b, error)

  bottom = x.bottom * y.bottom
  product_gap = gap(x.times(y), a * b) * parts_per_step

  // (a + e)(b + f) - ab = af + be + ef, and each of those terms has a bound.
  prove product_gap
    == (a * x.bottom * gap(y, b) + b * y.bottom * gap(x, a)) * parts_per_step
      + gap(x, a) * gap(y, b)
  integers.sizes_multiply(a, a_format.reach(), x.bottom, x.bottom)
  integers.sizes_multiply(b, b_format.reach(), y.bottom, y.bottom)
  integers.sizes_multiply(a * x.bottom, a_format.reach() * x.bottom, gap(y, b), b_error * y.bottom)
  integers.sizes_multiply(b * y.bottom, b_format.reach() * y.bottom, gap(x, a), a_error * x.bottom)
  integers.sizes_multiply(gap(x, a), a_error * x.bottom, gap(y, b), b_error * y.bottom)
  worst = formats.product_error(a_format, b_format)
  prove -worst * bottom <= product_gap <= worst * bottom
}

proof fn product_is_near(a: Fixed, b: Fixed, format: Format) {
  spec steps = a.exact.times(b.exact).scaled(format.fraction_bits)
  spec raw = a.raw.value() * b.raw.value()
  spec error = format.error_parts.value()

  require format.fraction_bits == a.format.fraction_bits + b.format.fraction_bits
  require error * parts_per_step >= formats.product_error(a.format, b.format)

  claim is_near(steps, raw, error)

  errors_multiply(a.steps(), a.raw.value(), a.format, b.steps(), b.raw.value(), b.format, error)
  exact.scalings_multiply(a.exact, a.format.fraction_bits, b.exact, b.format.fraction_bits)
  formats.equal_is_as_near(a.steps().times(b.steps()), steps, raw, error)
}

proof fn moving_the_point_is_sound(value: Fixed, exponent: Int) {
  spec steps = value.exact.scaled(exponent).scaled(value.format.fraction_bits - exponent)

  claim is_near(steps, value.raw.value(), value.error())

  exact.scalings_combine(value.exact, exponent, value.format.fraction_bits - exponent)
  formats.equal_is_as_near(value.steps(), steps, value.raw.value(), value.error())
}

// The stored values may be in the other order than the exact ones, but only by their errors.
proof fn larger_is_near(x: Fraction, a: Int, a_error: Int, y: Fraction, b: Int, b_error: Int) {
  require x.is_at_most(y), is_near(x, a, a_error), is_near(y, b, b_error)
  claim is_near(y, max(a, b), max(a_error, b_error))

  error = max(a_error, b_error)
  mul_monotonic(a_error, error, y.bottom)
  prove -a_error * y.bottom * x.bottom <= gap(y, a) * x.bottom
}

proof fn maximum_is_near(a: Fixed, b: Fixed) {
  spec steps = a.exact.max(b.exact).scaled(a.format.fraction_bits)

  require a.format.fraction_bits == b.format.fraction_bits

  claim is_near(steps, max(a.raw.value(), b.raw.value()), max(a.error(), b.error()))

  if a.exact.is_at_most(b.exact) {
    larger_is_near(a.steps(), a.raw.value(), a.error(), b.steps(), b.raw.value(), b.error())
  } else {
    exact.scaled_keeps_order(b.exact, a.exact, a.format.fraction_bits)
    larger_is_near(b.steps(), b.raw.value(), b.error(), a.steps(), a.raw.value(), a.error())
  }
}
