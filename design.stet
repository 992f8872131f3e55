// Works out the one format that a filter's output has: its range, its binary point and its bound.

part of fixed

// What's known about a filter before its output has a binary point.
type Design {
  coefficients: Coefficients<Fixed>,
  samples: Format,
  // The responses of the coefficients as they're given, and as they're stored.
  given: Response,
  stored: Response,
}

// The same, in steps of the samples and of an output with this many fraction bits.
type Candidate {
  fraction_bits: Exponent,
  samples: Format,
  given: Response,
  stored: Response,
  // The most that rounding takes from the stored recurrence's sum, which is a step or nothing.
  loss: Integer,
}

fn Design.new(numbers: Coefficients<Number>, samples: Format, word: Word) -> Design
    fails BadFilter {
  coefficients = Coefficients {
    b0: store(numbers.b0, word),
    b1: store(numbers.b1, word),
    b2: store(numbers.b2, word),
    a1: store(numbers.a1, word),
    a2: store(numbers.a2, word),
  }

  (given, stored) = (Recurrence(numbers), Recurrence(stored_values(coefficients)))
  if not given.is_stable() { fail :unstable }
  if not stored.is_stable() { fail :unstable_once_stored }
  Design {
    coefficients,
    samples,
    given: Response.of(given) else fail :too_slow,
    stored: Response.of(stored) else fail :too_slow,
  }
}

fn store(coefficient: Number, word: Word) -> Fixed {
  Fixed.constant(coefficient, word) catch _ { never }
}

fn stored_values(stored: Coefficients<Fixed>) -> Coefficients<Number> {
  Coefficients {
    b0: stored.b0.value(),
    b1: stored.b1.value(),
    b2: stored.b2.value(),
    a1: stored.a1.value(),
    a2: stored.a2.value(),
  }
}

// Returns the candidate with the most fraction bits whose range fits the word.
fn Design.finest_that_fits(self, word: Word) -> Candidate? {
  // By the last of these the samples move the output by a mere part of a step, so if its range
  // still doesn't fit, that's down to rounding, which takes as many steps at any binary point.
  finest = @finest_to_try(word)
  for fewer in 0..=word + 64 {
    candidate = @at(to_exponent(finest - fewer))
    if candidate.range().excess_bits(word) == 0 { return candidate }
  }

  none
}

// Returns a count of fraction bits that no output can exceed, because its range would be too wide
// or because the whole sum has no more.
fn Design.finest_to_try(self, word: Word) -> Exponent {
  sample_bits = @samples.fraction_bits
  size = @stored.worst_size(@samples.span())

  // An output that's always 0 fits as well at one binary point as at another.
  if size.top.is_zero() {
    return sum_fraction_bits(@coefficients, sample_bits, sample_bits)
  }

  filling = to_exponent(sample_bits + word - size.floor_log2())
  min(filling, sum_fraction_bits(@coefficients, sample_bits, filling))
}

fn Design.at(self, fraction_bits: Exponent) -> Candidate {
  exponent = to_exponent(fraction_bits - @samples.fraction_bits)
  stored = @stored.scaled(exponent)
  sum_bits = sum_fraction_bits(@coefficients, @samples.fraction_bits, fraction_bits)
  loss = if sum_bits == fraction_bits { Integer.from_int(0) } else { stored.recurrence.a0 }
  Candidate { fraction_bits, samples: @samples, given: @given.scaled(exponent), stored, loss }
}

// Returns the output's range, as a format with no error and no limit.
fn Candidate.range(self) -> Format {
  span = if @stored.recurrence.is_smoother() {
    @stored.recurrence.steady_range(@samples.span())
  } else {
    @stored.reach(@samples.span(), Span.covering(@loss.neg(), Integer.from_int(0)))
  }

  Format.spanning(span, @fraction_bits)
}

// The output's error obeys the given recurrence. What drives it is the samples' error, and how far
// the stored values are from obeying that recurrence themselves.
fn Candidate.error_parts(self, range: Span) -> Integer {
  missed = @given.recurrence.worst_miss(@stored.recurrence, @samples.most(), range.most(), @loss)
  errors =
    @given.reach(Span.within(@samples.error_parts), Span.within(missed.mul_int(parts_per_step)))
  errors.most()
}
