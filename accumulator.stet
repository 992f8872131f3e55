// The register in which a device adds up a filter's five terms.

part of fixed

// It always has a sign, which `bits` includes.
pub data Accumulator { bits: Size, fraction_bits: Exponent }

// Whether a number is a whole count of the accumulator's steps, and its bits hold that count.
pub spec fn Accumulator.holds(self, sum: Fraction) -> Bool {
  opaque
  steps = sum.scaled(@fraction_bits)
  raw = steps.nearest()
  steps.equals(exact.whole(raw))
    and @bits >= 1
    and -power(2, @bits - 1) <= raw < power(2, @bits - 1)
}

// It prints as a format does.
pub Accumulator is Shown {
  fn text(self) -> Text { "Q{@bits - @fraction_bits}.{@fraction_bits}" }
}

// Returns the narrowest accumulator that holds any partial sum of the terms, taken as unrelated.
// Half a step counts as one of them if the output is rounded to the nearest.
fn Accumulator.holding(
  stored: Coefficients<Fixed>,
  samples: Format,
  output: Format,
  rounding: Rounding,
) -> Accumulator {
  claim result.has_room_for(stored, samples, output, rounding)

  fraction_bits = sum_fraction_bits(stored, samples.fraction_bits, output.fraction_bits)
  forward = term_range(stored.b0, samples, fraction_bits)
    .plus(term_range(stored.b1, samples, fraction_bits))
    .plus(term_range(stored.b2, samples, fraction_bits))
  feedback =
    term_range(stored.a1, output, fraction_bits).plus(term_range(stored.a2, output, fraction_bits))
  half = added_to_round(fraction_bits, output, rounding)
  Accumulator {
    bits: forward.plus(feedback.negated()).with_term(half).signed_bits(),
    fraction_bits,
  }
}

// Returns what a device adds to a sum with these fraction bits, before it shifts to the output's.
fn added_to_round(fraction_bits: Exponent, output: Format, rounding: Rounding) -> Integer {
  claim result.value() == half_step(fraction_bits - output.fraction_bits, rounding)

  shift = fraction_bits - output.fraction_bits
  if rounding is :down or shift <= 0 { return Integer.from_int(0) }
  Integer.from_int(1).shl(shift - 1)
}

// Returns the fraction bits of the finest term whose coefficient isn't 0, given those of the
// samples and the output. If there's no such term, the sum needs no more than the output has.
fn sum_fraction_bits(stored: Coefficients<Fixed>, samples: Exponent, output: Exponent) -> Exponent {
  claim has_no_finer_term(stored, samples, output, result)

  var finest = finer_term(none, stored.b0, samples)
  finest = finer_term(finest, stored.b1, samples)
  finest = finer_term(finest, stored.b2, samples)
  finest = finer_term(finest, stored.a1, output)
  finest = finer_term(finest, stored.a2, output)
  finest else output
}

fn finer_term(finest: Exponent?, coefficient: Fixed, fraction_bits: Exponent) -> Exponent? {
  if coefficient.raw.is_zero() { return finest }
  term = to_exponent(coefficient.format.fraction_bits + fraction_bits)
  max(term, finest else term)
}

// Returns the range of a coefficient times a value or 0, in steps of 2^-fraction_bits.
fn term_range(coefficient: Fixed, values: Format, fraction_bits: Exponent) -> Span {
  claim result.low.value() == lowest_term(weight(coefficient, values, fraction_bits), values)
  claim result.high.value() == highest_term(weight(coefficient, values, fraction_bits), values)

  added = max(fraction_bits - coefficient.format.fraction_bits - values.fraction_bits, 0)
  values.span().times(coefficient.raw.shl(added))
}
