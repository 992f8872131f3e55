// Why each operation keeps its raw integer in range, and the exact answer within the error bound.
// A Fraction here is a number of steps, unless it's a Fixed's `exact`.

part of fixed

proof fn equal_is_as_near(x: Fraction, y: Fraction, raw: Int, error: Int) {
  require x.equals(y), is_near(x, raw, error)
  claim is_near(y, raw, error)

  x_gap = (x.top - raw * x.bottom) * parts_per_step
  y_gap = (y.top - raw * y.bottom) * parts_per_step
  prove x_gap * y.bottom == y_gap * x.bottom
  mul_monotonic(x_gap, error * x.bottom, y.bottom)
  mul_monotonic(-error * x.bottom, x_gap, y.bottom)
  scaling_keeps_order(y_gap, error * y.bottom, x.bottom)
  scaling_keeps_order(-error * y.bottom, y_gap, x.bottom)
}

// Moving the raw integer by up to `loss` adds that to the error.
proof fn moving_adds_error(x: Fraction, raw: Int, error: Int, moved: Int, loss: Int, total: Int) {
  require is_near(x, raw, error), 0 <= raw - moved <= loss, total >= error + parts_per_step * loss
  claim is_near(x, moved, total)

  mul_monotonic(error + parts_per_step * (raw - moved), total, x.bottom)
  mul_nonnegative(raw - moved, x.bottom)
}

proof fn dropping_is_sound(wide: Fixed, format: Format, raw: Int) {
  spec count = wide.format.fraction_bits - format.fraction_bits
  spec loss = formats.worst_loss(wide.format, count, format.min_raw.value())

  require count >= 0, is_shifted(wide.raw.value(), count, raw)
  require is_shifted(wide.format.min_raw.value(), count, format.min_raw.value())
  require is_shifted(wide.format.max_raw.value(), count, format.max_raw.value())
  require format.error_parts.value() * power(2, count)
    >= wide.format.error_parts.value() + parts_per_step * loss

  claim format.holds(raw)
  claim is_near(wide.exact.scaled(format.fraction_bits), raw, format.error_parts.value())

  formats.shifting_keeps_order(
    wide.format.min_raw.value(),
    wide.raw.value(),
    count,
    format.min_raw.value(),
    raw,
  )
  formats.shifting_keeps_order(
    wide.raw.value(),
    wide.format.max_raw.value(),
    count,
    raw,
    format.max_raw.value(),
  )
  mul_monotonic(format.min_raw.value(), raw, power(2, count))

  steps = wide.exact.scaled(wide.format.fraction_bits)
  error = format.error_parts.value()
  moving_adds_error(
    steps,
    wide.raw.value(),
    wide.format.error_parts.value(),
    raw * power(2, count),
    loss,
    error * power(2, count),
  )
  prove is_near(steps.scaled(-count), raw, error)
  exact.scalings_combine(wide.exact, wide.format.fraction_bits, -count)
  equal_is_as_near(steps.scaled(-count), wide.exact.scaled(format.fraction_bits), raw, error)
}

// The exact answer, counted in steps.
spec fn Fixed.steps(self) -> Fraction { @exact.scaled(@format.fraction_bits) }

spec fn Fixed.error(self) -> Int { @format.error_parts.value() }

proof fn widening_is_sound(narrow: Fixed, fraction_bits: Int) {
  spec added = fraction_bits - narrow.format.fraction_bits
  spec factor = power(2, added)
  spec raw = narrow.raw.value()
  spec error = narrow.error()

  require added >= 0 or raw == 0 and error == 0

  claim narrow.format.min_raw.value() * factor
    <= raw * factor
    <= narrow.format.max_raw.value() * factor
  claim is_near(narrow.exact.scaled(fraction_bits), raw * factor, error * factor)

  steps = narrow.steps()
  gap = (steps.top - raw * steps.bottom) * parts_per_step
  mul_monotonic(gap, error * steps.bottom, factor)
  mul_monotonic(-error * steps.bottom, gap, factor)
  prove is_near(steps.scaled(added), raw * factor, error * factor)
  exact.scalings_combine(narrow.exact, narrow.format.fraction_bits, added)
  equal_is_as_near(
    steps.scaled(added),
    narrow.exact.scaled(fraction_bits),
    raw * factor,
    error * factor,
  )
}

proof fn errors_add(x: Fraction, a: Int, a_error: Int, y: Fraction, b: Int, b_error: Int) {
  require is_near(x, a, a_error), is_near(y, b, b_error)
  claim is_near(x.plus(y), a + b, a_error + b_error)
}

proof fn sum_is_sound(a: Fixed, b: Fixed) {
  spec steps = a.exact.plus(b.exact).scaled(a.format.fraction_bits)
  spec raw = a.raw.value() + b.raw.value()

  require a.format.fraction_bits == b.format.fraction_bits

  claim is_near(steps, raw, a.error() + b.error())

  errors_add(a.steps(), a.raw.value(), a.error(), b.steps(), b.raw.value(), b.error())
  equal_is_as_near(a.steps().plus(b.steps()), steps, raw, a.error() + b.error())
}
