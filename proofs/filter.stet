// Why a filter's outputs stay in range, and near their exact answers, however long it runs.

part of fixed

// The limits of the stored recurrence, whose noise is what rounding adds.
spec fn range_limits(samples: Format, noise: Span, range: Span) -> Limits {
  Limits {
    x_low: min(samples.min_raw.value(), 0),
    x_high: max(samples.max_raw.value(), 0),
    noise_low: noise.low.value(),
    noise_high: noise.high.value(),
    y_low: range.low.value(),
    y_high: range.high.value(),
  }
}

// The limits of the errors, in parts of a step.
spec fn error_limits(samples: Format, missed: Integer, errors: Span) -> Limits {
  (error, noise) = (samples.error_parts.value(), missed.value() * parts_per_step)
  Limits {
    x_low: -error,
    x_high: error,
    noise_low: -noise,
    noise_high: noise,
    y_low: errors.low.value(),
    y_high: errors.high.value(),
  }
}

spec fn Candidate.range_limits(self) -> Limits { range_limits(@design.samples, @noise, @range) }

spec fn Candidate.error_limits(self) -> Limits { error_limits(@design.samples, @missed, @errors) }

spec fn Candidate.describes(self, format: Format) -> Bool {
  format.fraction_bits == @fraction_bits
    and format.min_raw.value() == @range.low.value()
    and format.max_raw.value() == @range.high.value()
    and format.error_parts.value() == max(-@errors.low.value(), @errors.high.value())
}

// Whether the past is in range, and no samples can take the output out of range from there.
spec fn Candidate.stays_in_range(self, past: State) -> Bool {
  opaque
  past.is_within(@samples, @range)
    and (@stored_response.recurrence.stays_within(@samples, @range, @design.rounding)
      or @stored_response.keeps(@range_limits())
        and @stored_response.is_safe(past, @range_limits()))
}

proof fn rest_stays_in_range(chosen: Candidate) {
  claim chosen.stays_in_range(State {})

  if chosen.stored_response.keeps(chosen.range_limits()) {
    responses.rest_is_safe(chosen.stored_response, chosen.range_limits())
  }
}

proof fn output_is_rounded(chosen: Candidate, format: Format, x: Int, past: State, y: Int) {
  spec r = chosen.stored_response.recurrence
  spec samples = chosen.design.samples
  spec stored = chosen.design.coefficients
  spec rounding = chosen.design.rounding
  spec full =
    Formula.stored(stored).output(samples.number(x), History.stored(past, samples, format))

  require format.fraction_bits == chosen.fraction_bits,
    rounding.leaves(r.miss(x, past, y), r.a0.value())

  claim format.stores_by(rounding, full, y) and chosen.noise.holds(-r.miss(x, past, y))

  bits = format.fraction_bits
  stored_sum_is_the_formula(r, Formula.stored(stored), samples, format, x, past)
  steps_round(full, bits, rounding, r.right_side(x, past), r.a0.value(), y)
  if has_no_finer_term(stored, samples.fraction_bits, bits, bits) {
    sum_is_whole(stored, samples, format, bits, x, past)
    whole_leaves_no_remainder(
      full,
      bits,
      whole_sum(stored, samples, format, bits, x, past),
      r.right_side(x, past),
      r.a0.value(),
      y,
    )
  }
}

proof fn output_is_in_range(chosen: Candidate, x: Int, past: State, y: Int) {
  spec r = chosen.stored_response.recurrence
  spec rounding = chosen.design.rounding

  require chosen.stays_in_range(past), chosen.design.samples.holds(x)
  require rounding.leaves(r.miss(x, past, y), r.a0.value()), chosen.noise.holds(-r.miss(x, past, y))

  claim chosen.range.holds(y) and chosen.stays_in_range(past.after(x, y))
  claim chosen.given_response.recurrence.miss(x, past, y).abs() <= chosen.missed.value()

  if r.stays_within(chosen.samples, chosen.range, rounding) {
    recurrences.output_stays_within(r, chosen.samples, chosen.range, rounding, x, past, y)
  } else {
    responses.past_stays_safe(chosen.stored_response, chosen.range_limits(), x, past, y)
  }

  recurrences.miss_is_bounded(
    chosen.given_response.recurrence,
    r,
    chosen.missed.value(),
    chosen.samples.reach(),
    chosen.range.reach(),
    chosen.noise.reach(),
    x,
    past,
    y,
  )
}

// How far the exact past is from the stored one, in parts of a step, over one denominator.
spec data Errors { tops: State = State {}, bottom: Int = 1 }

// The exact past, in steps, times `parts_per_step` and the errors' denominator.
spec fn Errors.added_to(self, past: State) -> State {
  unit = parts_per_step * @bottom
  State {
    x1: past.x1 * unit + @tops.x1,
    x2: past.x2 * unit + @tops.x2,
    y1: past.y1 * unit + @tops.y1,
    y2: past.y2 * unit + @tops.y2,
  }
}

spec fn Errors.times(self, factor: Int) -> Errors {
  Errors { tops: @tops.times(factor), bottom: @bottom * factor }
}

// Whether these are the errors of the past, and no samples can take them past the bound.
spec fn Candidate.stays_near(self, exact_past: History, past: State, errors: Errors) -> Bool {
  opaque
  limits = @error_limits().times(errors.bottom)
  errors.bottom > 0
    and @given_response.keeps(limits)
    and @given_response.is_safe(errors.tops, limits)
    and exact_past.is_steps(
      @design.samples.fraction_bits,
      @fraction_bits,
      errors.added_to(past),
      parts_per_step * errors.bottom,
    )
}

// The denominator takes in the sample's and the coefficients', so that the new errors are whole.
spec fn Candidate.errors_after(self, errors: Errors, sample: Fixed, past: State, y: Int) -> Errors {
  opaque
  (r, steps) = (@given_response.recurrence, sample.steps())
  common = errors.times(steps.bottom)
  x_error = gap(steps, sample.raw.value()) * errors.bottom
  noise = r.miss(sample.raw.value(), past, y) * parts_per_step * common.bottom
  next = common.times(r.a0.value())
  Errors {
    tops: next.tops.after(x_error * r.a0.value(), r.right_side(x_error, common.tops) + noise),
    bottom: next.bottom,
  }
}

proof fn rest_stays_near(chosen: Candidate) {
  claim chosen.stays_near(History.at_rest(), State {}, Errors {})

  responses.rest_is_safe(chosen.given_response, chosen.error_limits())
}

proof fn errors_expand(
  chosen: Candidate,
  exact_past: History,
  past: State,
  errors: Errors,
  factor: Int,
) {
  require chosen.stays_near(exact_past, past, errors), factor > 0
  claim chosen.stays_near(exact_past, past, errors.times(factor))

  limits = chosen.error_limits().times(errors.bottom)
  responses.safety_scales(chosen.given_response, limits, errors.tops, factor)
  prove limits.times(factor) == chosen.error_limits().times(errors.bottom * factor)
  (tops, bottom) = (errors.added_to(past), parts_per_step * errors.bottom)
  (x_bits, y_bits) = (chosen.design.samples.fraction_bits, chosen.fraction_bits)
  prove errors.times(factor).added_to(past) == tops.times(factor)
  steps_expand(exact_past.x1, x_bits, tops.x1, bottom, factor)
  steps_expand(exact_past.x2, x_bits, tops.x2, bottom, factor)
  steps_expand(exact_past.y1, y_bits, tops.y1, bottom, factor)
  steps_expand(exact_past.y2, y_bits, tops.y2, bottom, factor)
}

// The step itself, once the sample's error and the output's are whole numbers.
proof fn errors_follow_the_recurrence(
  chosen: Candidate,
  exact_past: History,
  past: State,
  errors: Errors,
  exact_x: Fraction,
  x: Int,
  x_error: Int,
  y: Int,
  y_error: Int,
) {
  spec r = chosen.given_response.recurrence
  spec unit = parts_per_step * errors.bottom
  spec x_bits = chosen.design.samples.fraction_bits
  spec exact_y = chosen.design.formula.output(exact_x, exact_past)
  spec next = Errors { ..errors, tops: errors.tops.after(x_error, y_error) }

  require chosen.stays_near(exact_past, past, errors),
    r.miss(x, past, y).abs() <= chosen.missed.value()
  require is_steps(exact_x, x_bits, x * unit + x_error, unit)
  require x_error.abs() <= chosen.design.samples.error_parts.value() * errors.bottom
  require r.miss(x_error, errors.tops, y_error) == -(r.miss(x, past, y) * unit)

  claim chosen.stays_near(exact_past.after(exact_x, exact_y), past.after(x, y), next)
  claim is_near(exact_y.scaled(chosen.fraction_bits), y, chosen.errors.reach())

  limits = chosen.error_limits().times(errors.bottom)
  unfold chosen.stays_near(exact_past, past, errors)
  mul_monotonic(r.miss(x, past, y), chosen.missed.value(), unit)
  mul_monotonic(-chosen.missed.value(), r.miss(x, past, y), unit)
  responses.past_stays_safe(chosen.given_response, limits, x_error, errors.tops, y_error)

  sum_is_the_formula(
    r,
    chosen.design.formula,
    x_bits,
    chosen.fraction_bits,
    exact_x,
    x * unit + x_error,
    exact_past,
    errors.added_to(past),
    unit,
  )
  prove r.right_side(x * unit + x_error, errors.added_to(past))
    == (y * unit + y_error) * r.a0.value()
  steps_reduce(exact_y, chosen.fraction_bits, y * unit + y_error, unit, r.a0.value())
  steps_are_near(exact_y, chosen.fraction_bits, y, y_error, errors.bottom, chosen.errors)
  prove next.added_to(past.after(x, y))
    == errors.added_to(past).after(x * unit + x_error, y * unit + y_error)
  prove exact_past.after(exact_x, exact_y)
    .is_steps(x_bits, chosen.fraction_bits, next.added_to(past.after(x, y)), unit)
  unfold chosen.stays_near(exact_past.after(exact_x, exact_y), past.after(x, y), next)
}

proof fn steps_are_near(x: Fraction, bits: Int, raw: Int, error: Int, bottom: Int, errors: Span) {
  spec unit = parts_per_step * bottom

  require is_steps(x, bits, raw * unit + error, unit),
    errors.low.value() * bottom <= error <= errors.high.value() * bottom

  claim is_near(x.scaled(bits), raw, errors.reach())

  formats.equal_is_as_near(
    Fraction { top: raw * unit + error, bottom: unit },
    x.scaled(bits),
    raw,
    errors.reach(),
  )
}

proof fn sample_is_steps(sample: Fixed, factor: Int) {
  spec bottom = sample.steps().bottom * factor
  spec error = gap(sample.steps(), sample.raw.value()) * factor
  spec unit = parts_per_step * bottom

  require factor > 0

  claim is_steps(sample.exact, sample.format.fraction_bits, sample.raw.value() * unit + error, unit)
  claim error.abs() <= sample.error() * bottom

  most = sample.error() * sample.steps().bottom
  mul_monotonic(-most, gap(sample.steps(), sample.raw.value()), factor)
}

proof fn output_is_near(
  chosen: Candidate,
  exact_past: History,
  past: State,
  errors: Errors,
  sample: Fixed,
  y: Int,
) {
  spec r = chosen.given_response.recurrence
  spec x = sample.raw.value()
  spec exact_y = chosen.design.formula.output(sample.exact, exact_past)

  require chosen.stays_near(exact_past, past, errors), sample.format == chosen.design.samples
  require r.miss(x, past, y).abs() <= chosen.missed.value()

  claim chosen.stays_near(
    exact_past.after(sample.exact, exact_y),
    past.after(x, y),
    chosen.errors_after(errors, sample, past, y),
  )
  claim is_near(exact_y.scaled(chosen.fraction_bits), y, chosen.errors.reach())

  (steps, a0) = (sample.steps(), r.a0.value())
  common = errors.times(steps.bottom)
  x_error = gap(steps, x) * errors.bottom
  y_error = r.right_side(x_error, common.tops) + r.miss(x, past, y) * parts_per_step * common.bottom
  errors_expand(chosen, exact_past, past, errors, steps.bottom)

  // The coefficients' denominator goes in too, so that dividing by it leaves no remainder.
  errors_expand(chosen, exact_past, past, common, a0)
  sample_is_steps(sample, errors.bottom * a0)
  errors_follow_the_recurrence(
    chosen,
    exact_past,
    past,
    common.times(a0),
    sample.exact,
    x,
    x_error * a0,
    y,
    y_error,
  )
}
