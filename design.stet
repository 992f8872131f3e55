// Works out the one format that a filter's output has: its range, its binary point and its bound.

part of fixed

// What's known about a filter before its output has a binary point.
type Design {
  formula: ProofOnly<Formula>,
  coefficients: Coefficients<Fixed>,
  samples: Format,
  rounding: Rounding,
  // These are for the coefficients as they're given, and as they're stored.
  given_response: Response,
  stored_response: Response,
}
  claim stands_for(@given_response.recurrence, @formula, 0)
  claim stands_for(@stored_response.recurrence, Formula.stored(@coefficients), 0)

// A design whose output has this many fraction bits. The rest is counted in raw integers.
type Candidate {
  design: Design,
  fraction_bits: Exponent,
  given_response: Response,
  stored_response: Response,
  samples: Span,
  range: Span,
  // The range of what rounding adds to the stored recurrence's sum.
  noise: Span,
  // The most by which the stored values can miss obeying the given recurrence.
  missed: Integer,
  // The range of the output's error, in parts of a step.
  errors: Span,
}
  claim stands_for(
    @given_response.recurrence,
    @design.formula,
    @fraction_bits - @design.samples.fraction_bits,
  )
  claim stands_for(
    @stored_response.recurrence,
    Formula.stored(@design.coefficients),
    @fraction_bits - @design.samples.fraction_bits,
  )
  claim @samples.low.value() == @range_limits().x_low
    and @samples.high.value() == @range_limits().x_high
  claim @design.rounding.is_covered_by(@noise, @stored_response.recurrence.a0.value())
    or has_no_finer_term(
      @design.coefficients, @design.samples.fraction_bits, @fraction_bits, @fraction_bits,
    )
  claim @stored_response.recurrence.stays_within(@samples, @range, @design.rounding)
    or @stored_response.keeps(@range_limits())
  claim @given_response.recurrence.is_miss_bound(
    @missed.value(),
    @stored_response.recurrence,
    @samples.reach(),
    @range.reach(),
    @noise.reach(),
  )
  claim @given_response.keeps(@error_limits())

fn Design.new(
  numbers: Coefficients<Number>,
  samples: Format,
  word: Word,
  rounding: Rounding,
) -> Design fails BadFilter {
  claim if succeeds {
    result.formula == Formula.given(numbers)
      and result.samples == samples
      and result.rounding == rounding
  }

  claim if succeeds { are_constants(result.coefficients, numbers, word) }
  claim (fails :unstable) == not Formula.given(numbers).is_stable()
  claim if succeeds { Formula.stored(result.coefficients).is_stable() }

  coefficients = Coefficients {
    b0: store(numbers.b0, word),
    b1: store(numbers.b1, word),
    b2: store(numbers.b2, word),
    a1: store(numbers.a1, word),
    a2: store(numbers.a2, word),
  }

  (given, stored) = (Recurrence(numbers), Recurrence(stored_values(coefficients)))
  proof new_recurrence_stands_for(given, Formula.given(numbers))
  proof new_recurrence_stands_for(stored, Formula.stored(coefficients))
  if not given.is_stable() { fail :unstable }
  if not stored.is_stable() { fail :unstable_once_stored }
  Design {
    formula: proof_only(Formula.given(numbers)),
    coefficients,
    samples,
    rounding,
    given_response: Response.of(given) else fail :too_slow,
    stored_response: Response.of(stored) else fail :too_slow,
  }
}

// Whether a value is a number's nearest step, and is only rounded if the word has no room for more.
pub spec fn is_constant(stored: Fixed, number: Number, word: Word) -> Bool {
  opaque
  stored.exact == number.exact()
    and stored.format.word_limit == word
    and stored.format.is_nearest_to(number.exact())
    and (stored.format.is_exact()
      or not fits_when_rounded(number.exact(), stored.format.fraction_bits + 1, word))
}

pub spec fn are_constants(
  stored: Coefficients<Fixed>,
  numbers: Coefficients<Number>,
  word: Word,
) -> Bool {
  is_constant(stored.b0, numbers.b0, word)
    and is_constant(stored.b1, numbers.b1, word)
    and is_constant(stored.b2, numbers.b2, word)
    and is_constant(stored.a1, numbers.a1, word)
    and is_constant(stored.a2, numbers.a2, word)
}

fn store(coefficient: Number, word: Word) -> Fixed {
  claim is_constant(result, coefficient, word)

  Fixed.constant(coefficient, word) catch _ { never }
}

fn stored_values(stored: Coefficients<Fixed>) -> Coefficients<Number> {
  claim Formula.given(result) == Formula.stored(stored)

  Coefficients {
    b0: stored.b0.value(),
    b1: stored.b1.value(),
    b2: stored.b2.value(),
    a1: stored.a1.value(),
    a2: stored.a2.value(),
  }
}

// Returns the candidate with the most fraction bits whose range fits the word.
fn Design.finest_that_fits(self, word: Word) -> Candidate? {
  claim if result is some(chosen) {
    identical(chosen.design, self)
      and formats.fits(chosen.range.low.value(), chosen.range.high.value(), word)
  }

  claim if result is some(chosen) {
    chosen.has_no_spare_range() and @has_no_room_past(chosen.fraction_bits, word)
  }

  claim if @is_silent() { result is not none }

  // By the last of these the samples move the output by a mere part of a step, so if its range
  // still doesn't fit, that's down to rounding, which takes as many steps at any binary point.
  finest = @finest_to_try(word)
  for fewer in 0..=word + 64 {
    invariant fewer == 0 or not @is_silent()
    invariant @has_no_room_past(finest - fewer, word)

    candidate = @at(to_exponent(finest - fewer))
    if candidate.format().excess_bits(word) == 0 { return candidate }
  }

  none
}

// Returns a count of fraction bits that no output can exceed, because its range would be too wide
// or because the whole sum has no more.
fn Design.finest_to_try(self, word: Word) -> Exponent {
  claim @has_no_room_past(result, word)

  sample_bits = @samples.fraction_bits
  size = @stored_response.worst_size(@samples.span())
  proof signs_are_shared(@stored_response.recurrence, Formula.stored(@coefficients), 0)

  // An output that's always 0 fits as well at one binary point as at another.
  if size.top.is_zero() {
    return sum_fraction_bits(@coefficients, sample_bits, sample_bits)
  }

  log2 = size.floor_log2()
  filling = to_exponent(sample_bits + word - log2)
  proof if not @has_feedback() {
    sums_outgrow_the_word(self, @samples.span(), size.exact(), log2, word)
  }

  min(filling, sum_fraction_bits(@coefficients, sample_bits, filling))
}

fn Design.at(self, fraction_bits: Exponent) -> Candidate {
  claim identical(result.design, self) and result.fraction_bits == fraction_bits
  claim result.has_no_spare_range()

  exponent = to_exponent(fraction_bits - @samples.fraction_bits)
  (given, stored, samples) =
    (@given_response.scaled(exponent), @stored_response.scaled(exponent), @samples.span())
  sum_bits = sum_fraction_bits(@coefficients, @samples.fraction_bits, fraction_bits)
  noise = if sum_bits == fraction_bits {
    Span.zero()
  } else {
    @rounding.noise(stored.recurrence.a0)
  }

  range = if stored.recurrence.needs_no_allowance(samples) {
    stored.recurrence.range_without_allowance(samples, @rounding)
  } else {
    stored.output_range(samples, noise)
  }

  // The output's error obeys the given recurrence. What drives it is the samples' error, and how
  // far the stored values are from obeying that recurrence themselves.
  missed =
    given.recurrence.worst_miss(stored.recurrence, samples.most(), range.most(), noise.most())
  errors = given.output_range(
    Span.within(@samples.error_parts),
    Span.within(missed.mul_int(parts_per_step)),
  )

  proof recurrence_scales(@given_response.recurrence, given.recurrence, @formula, exponent)
  proof recurrence_scales(
    @stored_response.recurrence,
    stored.recurrence,
    Formula.stored(@coefficients),
    exponent,
  )
  proof range_has_no_allowance(self, stored.recurrence, samples, range, fraction_bits)
  Candidate {
    design: self,
    fraction_bits,
    given_response: given,
    stored_response: stored,
    samples,
    range,
    noise,
    missed,
    errors,
  }
}

// Returns the output's format, with no word limit yet.
fn Candidate.format(self) -> Format {
  claim @describes(result)

  Format.spanning(@range, @fraction_bits, @errors)
}
