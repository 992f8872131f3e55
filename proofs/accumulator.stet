// Why no partial sum of a filter's terms overflows its accumulator.

part of fixed

// The least and the greatest that a weight times a raw integer or 0 can be.
spec fn lowest_term(weight: Int, values: Format) -> Int {
  min(weight * min(values.min_raw.value(), 0), weight * max(values.max_raw.value(), 0))
}

spec fn highest_term(weight: Int, values: Format) -> Int {
  max(weight * min(values.min_raw.value(), 0), weight * max(values.max_raw.value(), 0))
}

// Half an output step in the accumulator's steps, or 0 if a device doesn't add it.
spec fn half_step(shift: Int, rounding: Rounding) -> Int {
  if rounding is :nearest and shift > 0 { power(2, shift - 1) } else { 0 }
}

// Whether it has every term's fraction bits, and room for them all at their extremes.
spec fn Accumulator.has_room_for(
  self,
  stored: Coefficients<Fixed>,
  samples: Format,
  output: Format,
  rounding: Rounding,
) -> Bool {
  opaque
  b0 = weight(stored.b0, samples, @fraction_bits)
  b1 = weight(stored.b1, samples, @fraction_bits)
  b2 = weight(stored.b2, samples, @fraction_bits)
  a1 = weight(stored.a1, output, @fraction_bits)
  a2 = weight(stored.a2, output, @fraction_bits)
  lowest = lowest_term(b0, samples)
    + lowest_term(b1, samples)
    + lowest_term(b2, samples)
    - highest_term(a1, output)
    - highest_term(a2, output)
  highest = highest_term(b0, samples)
    + highest_term(b1, samples)
    + highest_term(b2, samples)
    - lowest_term(a1, output)
    - lowest_term(a2, output)
    + half_step(@fraction_bits - output.fraction_bits, rounding)
  has_no_finer_term(stored, samples.fraction_bits, output.fraction_bits, @fraction_bits)
    and @bits >= 1
    and -power(2, @bits - 1) <= lowest
    and highest < power(2, @bits - 1)
}

spec fn is_held_or_zero(values: Format, raw: Int) -> Bool {
  min(values.min_raw.value(), 0) <= raw <= max(values.max_raw.value(), 0)
}

proof fn whole_steps_are_held(accumulator: Accumulator, sum: Fraction, raw: Int) {
  require is_steps(sum, accumulator.fraction_bits, raw, 1), accumulator.bits >= 1
  require -power(2, accumulator.bits - 1) <= raw < power(2, accumulator.bits - 1)
  claim accumulator.holds(sum)
}

proof fn any_sum_is_held(
  accumulator: Accumulator,
  stored: Coefficients<Fixed>,
  samples: Format,
  output: Format,
  rounding: Rounding,
  x: Int,
  past: State,
) {
  spec sum = Formula.stored(stored).output(samples.number(x), History.stored(past, samples, output))

  require accumulator.has_room_for(stored, samples, output, rounding), is_held_or_zero(samples, x)
  require is_held_or_zero(samples, past.x1), is_held_or_zero(samples, past.x2)
  require is_held_or_zero(output, past.y1), is_held_or_zero(output, past.y2)

  claim accumulator.holds(sum)
  claim if rounding is :nearest and accumulator.fraction_bits > output.fraction_bits {
    accumulator.holds(sum.plus(output.half_step()))
  }

  bits = accumulator.fraction_bits
  (x_low, x_high) = (min(samples.min_raw.value(), 0), max(samples.max_raw.value(), 0))
  (y_low, y_high) = (min(output.min_raw.value(), 0), max(output.max_raw.value(), 0))
  integers.product_is_between(weight(stored.b0, samples, bits), x_low, x, x_high)
  integers.product_is_between(weight(stored.b1, samples, bits), x_low, past.x1, x_high)
  integers.product_is_between(weight(stored.b2, samples, bits), x_low, past.x2, x_high)
  integers.product_is_between(weight(stored.a1, output, bits), y_low, past.y1, y_high)
  integers.product_is_between(weight(stored.a2, output, bits), y_low, past.y2, y_high)
  sum_is_whole(stored, samples, output, bits, x, past)
  raw = whole_sum(stored, samples, output, bits, x, past)
  whole_steps_are_held(accumulator, sum, raw)

  // The half step is a whole number of the accumulator's steps, so the sum with it is held too.
  if rounding is :nearest and bits > output.fraction_bits {
    half = half_step(bits - output.fraction_bits, rounding)
    half_step_is_whole(output, bits)
    steps_add(sum, raw, output.half_step(), half, bits, 1)
    whole_steps_are_held(accumulator, sum.plus(output.half_step()), raw + half)
  }
}

proof fn half_step_is_whole(output: Format, bits: Int) {
  require bits > output.fraction_bits
  claim is_steps(output.half_step(), bits, power(2, bits - output.fraction_bits - 1), 1)

  exact.powers_combine(bits, -output.fraction_bits - 1)
}

internal proof fn partial_sum_is_held(filter: Filter, sample: Fixed, is_added: Coefficients<Bool>) {
  spec sum = filter.partial_sum(sample, is_added)

  require sample.format == filter.sample_format

  claim filter.accumulator.holds(sum)
  claim if filter.adds_half_a_step() {
    filter.accumulator.holds(sum.plus(filter.format.half_step()))
  }

  unfold filter.chosen.stays_in_range(filter.past.state())
  any_sum_is_held(
    filter.accumulator,
    filter.coefficients,
    filter.sample_format,
    filter.format,
    filter.rounding,
    if is_added.b0 { sample.raw.value() } else { 0 },
    filter.past.state().only(is_added),
  )
}
