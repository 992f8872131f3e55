// Why a filter with no feedback, or nothing to feed back, has no more range than it needs, and so
// drops no more bits than it has to.

part of fixed

spec fn Design.has_feedback(self) -> Bool { Formula.stored(@coefficients).has_feedback() }

spec fn Design.is_silent(self) -> Bool { Formula.stored(@coefficients).is_silent_on(@samples) }

spec fn Design.rounded_sums(self, bits: Int) -> (Int, Int) {
  opaque
  formula = Formula.stored(@coefficients)
  (
    @rounding.applied_to(formula.least_sum(@samples).scaled(bits)),
    @rounding.applied_to(formula.greatest_sum(@samples).scaled(bits)),
  )
}

spec fn Design.needs_all_of(self, range: Span, bits: Int) -> Bool {
  (@has_feedback() or (range.low.value(), range.high.value()) == @rounded_sums(bits))
    and (not @is_silent() or range.reach() == 0)
}

spec fn Candidate.has_no_spare_range(self) -> Bool { @design.needs_all_of(@range, @fraction_bits) }

spec fn is_span_of(span: Span, samples: Format) -> Bool {
  span.low.value() == min(samples.min_raw.value(), 0)
    and span.high.value() == max(samples.max_raw.value(), 0)
}

proof fn silence_is_stored(
  stored: Coefficients<Fixed>,
  numbers: Coefficients<Number>,
  word: Word,
  samples: Format,
) {
  require are_constants(stored, numbers, word)
  claim if Formula.given(numbers).is_silent_on(samples) {
    Formula.stored(stored).is_silent_on(samples)
  }

  // Each b that's given as 0 is stored as 0.
  zero_is_stored(stored.b0, numbers.b0, word)
  zero_is_stored(stored.b1, numbers.b1, word)
  zero_is_stored(stored.b2, numbers.b2, word)  // That makes all three.
}

proof fn zero_is_stored(stored: Fixed, number: Number, word: Word) {
  require is_constant(stored, number, word)
  claim if number.exact().top == 0 { stored.stored().top == 0 }
}

proof fn signs_are_shared(r: Recurrence, formula: Formula, exponent: Int) {
  require stands_for(r, formula, exponent)

  claim formula.has_feedback() == r.has_feedback()
  claim (formula.b0.top < 0) == (r.b0.value() < 0) and (formula.b0.top == 0) == (r.b0.value() == 0)
  claim (formula.b1.top < 0) == (r.b1.value() < 0) and (formula.b1.top == 0) == (r.b1.value() == 0)
  claim (formula.b2.top < 0) == (r.b2.value() < 0) and (formula.b2.top == 0) == (r.b2.value() == 0)

  steps_keep_sign(formula.b0, exponent, r.b0.value(), r.a0.value())
  steps_keep_sign(formula.b1, exponent, r.b1.value(), r.a0.value())
  steps_keep_sign(formula.b2, exponent, r.b2.value(), r.a0.value())
  steps_keep_sign(formula.a1, 0, r.a1.value(), r.a0.value())
  steps_keep_sign(formula.a2, 0, r.a2.value(), r.a0.value())
}

proof fn sum_at_ends_is_steps(
  r: Recurrence,
  formula: Formula,
  samples: Format,
  bits: Int,
  along: Int,
  against: Int,
) {
  spec x = if r.b0.value() < 0 { against } else { along }
  spec x1 = if r.b1.value() < 0 { against } else { along }
  spec x2 = if r.b2.value() < 0 { against } else { along }

  require stands_for(r, formula, bits - samples.fraction_bits)

  claim is_steps(
    formula.sum_at_ends(samples, along, against),
    bits,
    r.b0.value() * x + r.b1.value() * x1 + r.b2.value() * x2,
    r.a0.value(),
  )

  signs_are_shared(r, formula, bits - samples.fraction_bits)
  past = History { ..History.at_rest(), x1: samples.number(x1), x2: samples.number(x2) }
  sum_is_the_formula(
    r,
    formula,
    samples.fraction_bits,
    bits,
    samples.number(x),
    x,
    past,
    State { x1, x2 },
    1,
  )
}

proof fn forward_range_is_the_sums(
  r: Recurrence,
  formula: Formula,
  samples: Format,
  span: Span,
  bits: Int,
) {
  require stands_for(r, formula, bits - samples.fraction_bits), is_span_of(span, samples)

  claim is_steps(formula.least_sum(samples), bits, r.least_forward(span), r.a0.value())
  claim is_steps(formula.greatest_sum(samples), bits, r.greatest_forward(span), r.a0.value())

  sum_at_ends_is_steps(r, formula, samples, bits, span.low.value(), span.high.value())
  sum_at_ends_is_steps(r, formula, samples, bits, span.high.value(), span.low.value())
}

proof fn range_has_no_allowance(
  design: Design,
  r: Recurrence,
  samples: Span,
  range: Span,
  bits: Int,
) {
  spec formula = Formula.stored(design.coefficients)
  spec (least, greatest) = (r.least_forward(samples), r.greatest_forward(samples))

  require stands_for(r, formula, bits - design.samples.fraction_bits),
    is_span_of(samples, design.samples)
  require r.has_feedback() or r.stays_within(samples, range, design.rounding)
  require least != 0 or greatest != 0 or range.reach() == 0

  claim design.needs_all_of(range, bits)

  signs_are_shared(r, formula, bits - design.samples.fraction_bits)
  if not r.has_feedback() {
    forward_range_is_the_sums(r, formula, design.samples, samples, bits)
    steps_round(
      formula.least_sum(design.samples),
      bits,
      design.rounding,
      least,
      r.a0.value(),
      range.low.value(),
    )
    steps_round(
      formula.greatest_sum(design.samples),
      bits,
      design.rounding,
      greatest,
      r.a0.value(),
      range.high.value(),
    )
  }
}

spec fn Design.drops_no_bits(self, bits: Int) -> Bool {
  has_no_finer_term(@coefficients, @samples.fraction_bits, bits, bits)
}

// Whether, if there's no feedback, the whole sum has no more fraction bits or one more wouldn't
// fit.
spec fn Design.has_no_room_past(self, bits: Int, word: Int) -> Bool {
  finer = @rounded_sums(bits + 1)
  @has_feedback() or @drops_no_bits(bits) or not formats.fits(finer.0, finer.1, word)
}

// A number whose first 1 is past the word is still past it once it's rounded.
proof fn end_outgrows_the_word(
  end: Fraction,
  bits: Int,
  size: Fraction,
  log2: Int,
  rounding: Rounding,
  word: Int,
) {
  spec steps = end.scaled(bits + word + 1 - log2)
  spec raw = rounding.applied_to(steps)

  require is_steps(end.abs(), bits, size.top, size.bottom), size.has_floor_log2(log2), word >= 1

  claim if end.top < 0 { raw <= -power(2, word + 1) } else { raw >= power(2, word + 1) }

  (shift, least) = (word + 1 - log2, power(2, word + 1))
  exact.scaled_size(size, log2, word + 1)
  exact.scalings_combine(end.abs(), bits, shift)
  prove size.top >= 0
  exact.equal_is_as_large(size.scaled(shift), end.abs().scaled(bits + shift), least)
  roundings.rounding_keeps_size(steps, rounding, least)
}

proof fn sums_outgrow_the_word(
  design: Design,
  samples: Span,
  size: Fraction,
  log2: Int,
  word: Int,
) {
  spec r = design.stored_response.recurrence
  spec bits = design.samples.fraction_bits
  spec finer = design.rounded_sums(bits + word + 1 - log2)

  require is_span_of(samples, design.samples), word >= 1
  require size.equals(r.largest_forward(samples)), size.has_floor_log2(log2)

  claim not formats.fits(finer.0, finer.1, word)

  formula = Formula.stored(design.coefficients)
  (least, greatest) = (r.least_forward(samples), r.greatest_forward(samples))
  forward_range_is_the_sums(r, formula, design.samples, samples, bits)
  prove least <= 0 <= greatest
  (end, top) = if -least > greatest {
    (formula.least_sum(design.samples), least)
  } else {
    (formula.greatest_sum(design.samples), greatest)
  }

  steps_keep_sign(end, bits, top, r.a0.value())
  exact.equals_is_transitive(end.abs().scaled(bits), r.largest_forward(samples), size)
  end_outgrows_the_word(end, bits, size, log2, design.rounding, word)
}
