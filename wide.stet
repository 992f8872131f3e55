// The operations before any word limit is applied. Their results are as wide as they need to be.

part of fixed

fn Fixed.widened_to(self, fraction_bits: Exponent) -> Fixed {
  proved require fraction_bits >= @format.fraction_bits or @format.is_zero()
  claim result.exact == @exact and result.format == @format.widened_to(fraction_bits)
  claim result.is_exactly(@stored())

  proof widening_is_sound(self, fraction_bits)
  proof widening_keeps_number(@format, @raw.value(), fraction_bits)
  Fixed {
    raw: @raw.shl(max(fraction_bits - @format.fraction_bits, 0)),
    format: @format.widened_to(fraction_bits),
    exact: @exact,
  }
}

// Returns both values with their binary points lined up.
fn Fixed.aligned_with(self, other: Fixed) -> (Fixed, Fixed) {
  fraction_bits = @format.common_fraction_bits(other.format)
  (@widened_to(fraction_bits), other.widened_to(fraction_bits))
}

fn Fixed.wide_negation(self) -> Fixed {
  claim result.exact == @exact.negated() and result.format == @format.negation()
  claim result.raw.value() == -@raw.value() and result.stored() == @stored().negated()
  claim result.is_rounded_down(@stored().negated())
  claim result.format.is_range_of_negation(@format)
  claim result.format.has_bound_within(@format.bound(), false)

  proof steps_are_stored(@stored().negated(), @format.negation(), -@raw.value())
  proof ends_are_stored(@format.negation())
  Fixed { raw: @raw.neg(), format: @format.negation(), exact: proof_only(@exact.negated()) }
}

fn Fixed.wide_sum(self, other: Fixed) -> Fixed {
  claim result.exact == @exact.plus(other.exact)
  claim result.is_rounded_down(@stored().plus(other.stored()))
  claim result.format.is_range_of_sum(@format, other.format)
  claim result.format.has_bound_within(@format.bound().plus(other.format.bound()), false)
  claim result.format.fraction_bits == @format.common_fraction_bits(other.format)

  (a, b) = @aligned_with(other)
  proof sum_is_sound(a, b)
  format = a.format.sum(b.format)
  proof sum_is_stored(@stored(), a.raw.value(), other.stored(), b.raw.value(), format)
  proof sum_range_is_tight(@format, other.format, format)
  proof sum_bound_is_tight(@format, other.format, format)
  Fixed { raw: a.raw.add(b.raw), format, exact: proof_only(a.exact.plus(b.exact)) }
}

fn Fixed.wide_product(self, other: Fixed) -> Fixed {
  claim result.exact == @exact.times(other.exact) and result.format == @format.product(other.format)
  claim result.raw.value() == @raw.value() * other.raw.value()
  claim result.is_rounded_down(@stored().times(other.stored()))
  claim result.format.is_range_of_product(@format, other.format)
  claim result.format.has_bound_within(@format.carried_by_product(other.format), false)

  format = @format.product(other.format)
  proof product_is_in_range(self, other, format)
  proof product_is_near(self, other, format)
  proof product_is_stored(@format, @raw.value(), other.format, other.raw.value(), format)
  proof product_range_is_tight(@format, other.format, format)
  proof product_bound_is_tight(@format, other.format, format)
  Fixed { raw: @raw.mul(other.raw), format, exact: proof_only(@exact.times(other.exact)) }
}

fn Fixed.wide_square(self) -> Fixed {
  claim result.exact == @exact.times(@exact)
  claim result.is_rounded_down(@stored().times(@stored()))
  claim result.format.is_range_of_square(@format)
  claim result.format.has_bound_within(@format.carried_by_product(@format), false)
  claim result.format.fraction_bits == 2 * @format.fraction_bits

  spec least = @format.least().value()
  spec size = @raw.value().abs()

  // A square grows with its root's size, so it's no less than that of the least size.
  proof product_grows(least, least, size, size)
  format = @format.square()
  proof product_is_stored(@format, @raw.value(), @format, @raw.value(), format)
  proof square_range_is_tight(@format, format)
  proof product_bound_is_tight(@format, @format, format)
  Fixed { ..@wide_product(self), format }
}

// `even_bits` is how many more bits the dividend needs to leave no remainder. If there's no such
// count, it gets enough bits that the quotient overfills the word. Rounding down here and again at
// the word limit is the same as rounding down once.
fn Fixed.wide_quotient(self, divisor: Fixed, even_bits: Size?, word_limit: Word?) -> Fixed
    fails NeedsWordLimit {
  proved require divisor.format.margin() > 0
  proved require if even_bits is some(bits) { divides_evenly(self, bits, divisor) }
  claim fails == (word_limit is none and even_bits is none)
  claim if succeeds {
    divisor.exact.top > 0 and result.exact == @exact.over(divisor.exact)
  }

  claim if succeeds {
    divisor.stored().top > 0 and result.is_rounded_down(@stored().over(divisor.stored()))
  }

  claim if succeeds { result.format.is_range_of_quotient(@format, divisor.format) }
  claim if succeeds {
    result.format.has_bound_within(@format.carried_by_quotient(divisor.format), even_bits is none)
  }

  claim if succeeds and even_bits is some(bits) {
    result.format.fraction_bits == @format.fraction_bits + bits - divisor.format.fraction_bits
  }

  claim if succeeds and even_bits is none and @format.reach() == 0 {
    result.format.reach() == 0
      and result.format.fraction_bits
        >= @format.fraction_bits + (word_limit else 0) - divisor.format.fraction_bits
  }

  claim if succeeds and even_bits is none and @format.reach() != 0 {
    word_limit is some(word)
      and not formats.fits(result.format.min_raw.value(), result.format.max_raw.value(), word)
  }

  if even_bits is some(bits) {
    return @raw_quotient(divisor, to_exponent(@format.fraction_bits + bits), is_rounded: false)
  }

  word = word_limit else fail NeedsWordLimit {}
  divisor_bits = divisor.format.max_raw.magnitude.bit_length()
  fraction_bits = to_exponent(@format.fraction_bits + word + divisor_bits)
  quotient = @raw_quotient(divisor, fraction_bits, is_rounded: true)
  proof quotient_overfills(@format, divisor.format, divisor_bits, word, quotient.format)

  // The prover only finds this by a long search.
  proof zero_divides_to_zero(@format.widened_to(fraction_bits), divisor.format, quotient.format)
  quotient
}

// Divides the raw integers, once the dividend has been given this many fraction bits.
fn Fixed.raw_quotient(self, divisor: Fixed, fraction_bits: Exponent, is_rounded: Bool) -> Fixed {
  proved require divisor.format.margin() > 0, fraction_bits >= @format.fraction_bits
  proved require is_rounded or divides_evenly(self, fraction_bits - @format.fraction_bits, divisor)
  claim divisor.exact.top > 0 and result.exact == @exact.over(divisor.exact)
  claim divisor.stored().top > 0 and result.is_rounded_down(@stored().over(divisor.stored()))
  claim result.format.is_range_of_quotient(@format, divisor.format)
  claim result.format.has_bound_within(@format.carried_by_quotient(divisor.format), is_rounded)
  claim result.format == @format.widened_to(fraction_bits).quotient(divisor.format, is_rounded)

  dividend = @widened_to(fraction_bits)
  format = dividend.format.quotient(divisor.format, is_rounded)
  raw = divide_down(dividend.raw, divisor.raw)
  proof quotient_is_in_range(dividend, divisor, format, raw.value())
  proof quotient_is_near(dividend, divisor, format, raw.value(), is_rounded)
  proof quotient_range_is_tight(@format, dividend.format, divisor.format, format)
  proof quotient_bound_is_tight(@format, dividend.format, divisor.format, format, is_rounded)
  proof quotient_is_stored(
    divisor.format,
    divisor.raw.value(),
    @stored(),
    fraction_bits,
    dividend.raw.value(),
    format,
    raw.value(),
  )
  Fixed { raw, format, exact: proof_only(@exact.over(divisor.exact)) }
}

fn Fixed.wide_magnitude(self) -> Fixed {
  claim result.exact == @exact.abs() and result.format.fraction_bits == @format.fraction_bits
  claim result.is_rounded_down(@stored().abs())
  claim result.format.is_range_of_magnitude(@format)
  claim result.format.has_bound_within(@format.bound(), false)

  proof steps_are_stored(@stored().abs(), @format.magnitude(), @raw.value().abs())
  proof ends_are_stored(@format.magnitude())
  Fixed { raw: @raw.abs(), format: @format.magnitude(), exact: proof_only(@exact.abs()) }
}

fn Fixed.wide_maximum(self, other: Fixed) -> Fixed {
  spec bits = result.format.fraction_bits

  claim result.exact == @exact.max(other.exact)
  claim result.is_exactly(@stored().max(other.stored()))
  claim result.is_rounded_down(@stored().max(other.stored()))
  claim result.format.is_range_of_maximum(@format, other.format)
  claim result.format.has_bound_within(@format.bound().max(other.format.bound()), false)
  claim result.format.min_raw.value() == max(low_end(@format, bits), low_end(other.format, bits))
  claim result.format.max_raw.value() == max(high_end(@format, bits), high_end(other.format, bits))
  claim result.error() == max(error_at(@format, bits), error_at(other.format, bits))
  claim result.format.fraction_bits == @format.common_fraction_bits(other.format)

  (a, b) = @aligned_with(other)
  proof maximum_is_near(a, b)
  format = a.format.maximum(b.format)
  proof min_and_max_are_stored(@stored(), a.raw.value(), other.stored(), b.raw.value(), format)
  proof maximum_range_is_tight(@format, other.format, format)
  proof larger_bound_is_tight(@format, other.format, format)
  Fixed { raw: larger(a.raw, b.raw), format, exact: proof_only(a.exact.max(b.exact)) }
}

fn Fixed.wide_minimum(self, other: Fixed) -> Fixed {
  claim result.exact == @exact.min(other.exact)
  claim result.is_rounded_down(@stored().min(other.stored()))
  claim result.format.is_range_of_minimum(@format, other.format)
  claim result.format.has_bound_within(@format.bound().max(other.format.bound()), false)
  claim result.format.fraction_bits == @format.common_fraction_bits(other.format)

  minimum = @wide_negation().wide_maximum(other.wide_negation()).wide_negation()
  spec bits = minimum.format.fraction_bits
  prove low_end(@format, bits) == -high_end(@format.negation(), bits)
  prove low_end(other.format, bits) == -high_end(other.format.negation(), bits)
  prove high_end(@format, bits) == -low_end(@format.negation(), bits)
  prove high_end(other.format, bits) == -low_end(other.format.negation(), bits)
  proof steps_negate(
    @stored().negated().max(other.stored().negated()),
    bits,
    -minimum.raw.value(),
    1,
  )
  proof steps_are_stored(@stored().min(other.stored()), minimum.format, minimum.raw.value())
  proof minimum_range_is_tight(@format, other.format, minimum.format)
  proof larger_bound_is_tight(@format, other.format, minimum.format)
  minimum
}
