// The operations before any word limit is applied. Their results are as wide as they need to be.

part of fixed

fn Fixed.widened_to(self, fraction_bits: Exponent) -> Fixed {
  proved require fraction_bits >= @format.fraction_bits or @format.is_zero()
  claim result.exact == @exact and result.format == @format.widened_to(fraction_bits)

  proof widening_is_sound(self, fraction_bits)
  Fixed {
    raw: @raw.shl(max(fraction_bits - @format.fraction_bits, 0)),
    format: @format.widened_to(fraction_bits),
    exact: @exact,
  }
}

// Returns both values with their binary points lined up.
fn Fixed.aligned_with(self, other: Fixed) -> (Fixed, Fixed) {
  fraction_bits = @format.common_fraction_bits(other.format)
  (@widened_to(fraction_bits), other.widened_to(fraction_bits))
}

fn Fixed.wide_negation(self) -> Fixed {
  claim result.exact == @exact.negated() and result.format == @format.negation()

  Fixed { raw: @raw.neg(), format: @format.negation(), exact: proof_only(@exact.negated()) }
}

fn Fixed.wide_sum(self, other: Fixed) -> Fixed {
  claim result.exact == @exact.plus(other.exact)
  claim result.format.fraction_bits == @format.common_fraction_bits(other.format)

  (a, b) = @aligned_with(other)
  proof sum_is_sound(a, b)
  Fixed {
    raw: a.raw.add(b.raw),
    format: a.format.sum(b.format),
    exact: proof_only(a.exact.plus(b.exact)),
  }
}

fn Fixed.wide_product(self, other: Fixed) -> Fixed {
  claim result.exact == @exact.times(other.exact) and result.format == @format.product(other.format)
  claim result.raw.value() == @raw.value() * other.raw.value()

  format = @format.product(other.format)
  proof product_is_in_range(self, other, format)
  proof product_is_near(self, other, format)
  Fixed { raw: @raw.mul(other.raw), format, exact: proof_only(@exact.times(other.exact)) }
}

fn Fixed.wide_square(self) -> Fixed {
  claim result.exact == @exact.times(@exact)
  claim result.format.fraction_bits == 2 * @format.fraction_bits

  spec least = @format.least().value()
  spec size = @raw.value().abs()
  proof product_grows(least, least, size, size)
  Fixed { ..@wide_product(self), format: @format.square() }
}

// A quotient may never end, so this gives the dividend enough bits that the quotient overfills the
// word. Rounding down here and again at the word limit is the same as rounding down once.
fn Fixed.wide_quotient(self, divisor: Fixed, word_limit: Word?) -> Fixed fails NeedsWordLimit {
  proved require divisor.format.margin() > 0
  claim fails == (word_limit is none and divisor.format.reach() != 1)
  claim if succeeds {
    divisor.exact.top > 0 and result.exact == @exact.over(divisor.exact)
  }

  claim if succeeds and divisor.format.reach() == 1 {
    result.format.fraction_bits == @format.fraction_bits - divisor.format.fraction_bits
  }

  claim if succeeds and divisor.format.reach() != 1 and @format.reach() != 0 {
    word_limit is some(word)
      and not formats.fits(result.format.min_raw.value(), result.format.max_raw.value(), word)
  }

  if divisor.format.is_unit() { return @raw_quotient(divisor) }
  word = word_limit else fail NeedsWordLimit {}
  divisor_bits = divisor.format.max_raw.magnitude.bit_length()
  dividend = @widened_to(to_exponent(@format.fraction_bits + word + divisor_bits))
  quotient = dividend.raw_quotient(divisor)
  proof quotient_overfills(@format, divisor.format, divisor_bits, word, quotient.format)
  quotient
}

fn Fixed.raw_quotient(self, divisor: Fixed) -> Fixed {
  proved require divisor.format.margin() > 0
  claim divisor.exact.top > 0 and result.exact == @exact.over(divisor.exact)
  claim result.format == @format.quotient(divisor.format)

  format = @format.quotient(divisor.format)
  raw = divide_down(@raw, divisor.raw)
  proof quotient_is_in_range(self, divisor, format, raw.value())
  proof quotient_is_near(self, divisor, format, raw.value())
  Fixed { raw, format, exact: proof_only(@exact.over(divisor.exact)) }
}

fn Fixed.wide_magnitude(self) -> Fixed {
  claim result.exact == @exact.abs() and result.format.fraction_bits == @format.fraction_bits

  Fixed { raw: @raw.abs(), format: @format.magnitude(), exact: proof_only(@exact.abs()) }
}

fn Fixed.wide_maximum(self, other: Fixed) -> Fixed {
  claim result.exact == @exact.max(other.exact)
  claim result.format.fraction_bits == @format.common_fraction_bits(other.format)

  (a, b) = @aligned_with(other)
  proof maximum_is_near(a, b)
  Fixed {
    raw: larger(a.raw, b.raw),
    format: a.format.maximum(b.format),
    exact: proof_only(a.exact.max(b.exact)),
  }
}
