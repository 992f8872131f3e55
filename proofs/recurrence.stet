// What one sample does to a recurrence.

part of recurrence

pub proof fn output_stays_within(
  recurrence: Recurrence,
  samples: Span,
  outputs: Span,
  rounding: Rounding,
  x: Int,
  past: State,
  y: Int,
) {
  require recurrence.stays_within(samples, outputs, rounding),
    samples.holds(x),
    past.is_within(samples, outputs)
  require rounding.leaves(recurrence.miss(x, past, y), recurrence.a0.value())
  claim outputs.holds(y)

  (x_low, x_high) = (samples.low.value(), samples.high.value())
  (y_low, y_high) = (outputs.low.value(), outputs.high.value())
  integers.product_is_between(recurrence.b0.value(), x_low, x, x_high)
  integers.product_is_between(recurrence.b1.value(), x_low, past.x1, x_high)
  integers.product_is_between(recurrence.b2.value(), x_low, past.x2, x_high)
  integers.product_is_between(-recurrence.a1.value(), y_low, past.y1, y_high)
  integers.product_is_between(-recurrence.a2.value(), y_low, past.y2, y_high)
}

// Values that obey the stored recurrence, but for rounding, nearly obey the given one.
pub proof fn miss_is_bounded(
  given: Recurrence,
  stored: Recurrence,
  bound: Int,
  x_most: Int,
  y_most: Int,
  loss: Int,
  x: Int,
  past: State,
  y: Int,
) {
  require given.is_miss_bound(bound, stored, x_most, y_most, loss)
  require x.abs() <= x_most, past.x1.abs() <= x_most, past.x2.abs() <= x_most
  require past.y1.abs() <= y_most, past.y2.abs() <= y_most, stored.miss(x, past, y).abs() <= loss
  claim -bound <= given.miss(x, past, y) <= bound

  b0 = given.lead(given.b0, stored, stored.b0)
  b1 = given.lead(given.b1, stored, stored.b1)
  b2 = given.lead(given.b2, stored, stored.b2)
  a1 = given.lead(given.a1, stored, stored.a1)
  a2 = given.lead(given.a2, stored, stored.a2)
  lost = stored.miss(x, past, y)
  prove given.miss(x, past, y) * stored.a0.value()
    == b0 * x + b1 * past.x1 + b2 * past.x2 - a1 * past.y1 - a2 * past.y2 + lost * given.a0.value()
  integers.product_is_bounded(b0, x, x_most)
  integers.product_is_bounded(b1, past.x1, x_most)
  integers.product_is_bounded(b2, past.x2, x_most)
  integers.product_is_bounded(a1, past.y1, y_most)
  integers.product_is_bounded(a2, past.y2, y_most)
  integers.factor_cancels(given.miss(x, past, y), bound, stored.a0.value())
}
