// Fixed-point values whose formats carry a range and an error bound, so that each operation works
// out how many bits its result needs.

pub module

part accumulator
part constant
part design
part filter
part formula
part input
part wide
part proofs/accumulator
part proofs/bounds
part proofs/constants
part proofs/division
part proofs/filter
part proofs/formula
part proofs/no_feedback
part proofs/operations
part proofs/ranges
part proofs/rounding
part proofs/steps

must only panic explicitly

import big { Integer, power }
import ./exact
import ./format as formats { is_at_most_ceiling, is_floor, is_near, is_shifted, parts_per_step }
import ./integers { divide_down, larger }
import ./number as numbers { to_exponent }
import ./recurrence as recurrences { Past, Recurrence, State }
import ./response as responses { Limits, Response, slowest_sure_pole }
import ./rounding as roundings
import ./span { Span }

pub type Format = formats.Format
pub type Word = formats.Word
pub type Number = numbers.Number
pub type NotANumber = numbers.NotANumber
pub type Exponent = numbers.Exponent
pub type Digits = numbers.Digits
pub type Coefficients<T> = recurrences.Coefficients<T>
pub type Rounding = roundings.Rounding

// Only claims use this.
pub type Fraction = exact.Fraction

// Reads an exact number, such as "12", "-0.25", "1e-3" or "5/9".
pub fn number(text: Str) -> Number fails NotANumber { Number.parse(text) }

// A fixed-point value: the raw integer that a device would store, and the format to read it by.
pub type Fixed {
  pub readonly raw: Integer,
  pub readonly format: Format,
  // What the formula so far comes to with no rounding at all. It's never worked out.
  pub readonly exact: ProofOnly<Fraction>,
}
  // Nothing overflows.
  claim @format.holds(@raw.value())

  // The exact answer is within the error bound.
  claim is_near(@exact.scaled(@format.fraction_bits), @raw.value(), @format.error_parts.value())

// The number that's stored, for claims.
pub spec fn Fixed.stored(self) -> Fraction { @format.number(@raw.value()) }

// Whether the raw integer is this number, rounded down once to the format's fraction bits.
pub spec fn Fixed.is_rounded_down(self, full: Fraction) -> Bool {
  @format.stores(full, @raw.value())
}

// Whether it's this number rounded once, either down or to within half a step.
pub spec fn Fixed.is_rounded(self, full: Fraction, rounding: Rounding) -> Bool {
  @format.stores_by(rounding, full, @raw.value())
}

// Returns the number that's stored, which is `raw` steps.
pub fn Fixed.value(self) -> Number {
  claim result.exact() == exact.whole(@raw.value()).scaled(-@format.fraction_bits)

  @format.value_of(@raw)
}

// Returns how far the exact answer can be from `value()`. It's the format's bound, so it holds for
// any inputs in their ranges, and not just for these.
pub fn Fixed.error_bound(self) -> Number {
  claim result.exact() == @format.bound()

  @format.error_bound()
}

// Returns this value under another word limit, or under none. Low bits that don't fit are dropped,
// as by an arithmetic shift, and the error bound grows by what they can be worth.
pub fn Fixed.limited_to(self, word_limit: Word?) -> Fixed {
  claim result.exact == @exact
  claim result.is_rounded_down(@stored())
  claim result.format.spans(@format.lowest(), @format.highest())
  claim result.format.adds_only_rounding_to(@format.bound(), @format.fraction_bits)
  claim result.format.word_limit == word_limit
  claim result.format.keeps_all_it_can_of(@format.fraction_bits)

  // Every operation ends with this call. If its raw integer and the ends of its range were rounded
  // down once from a full result, they still are.
  claim every full: Fraction {
    if @is_rounded_down(full) { result.is_rounded_down(full) }
  }

  claim every full: Fraction {
    if @format.stores(full, @format.min_raw.value()) {
      result.format.stores(full, result.format.min_raw.value())
    }
  }

  claim every full: Fraction {
    if @format.stores(full, @format.max_raw.value()) {
      result.format.stores(full, result.format.max_raw.value())
    }
  }

  // And its bound has at most one step for rounding, even if it was rounded before.
  claim every carried: Fraction {
    if @format.has_bound_within(carried, false) {
      result.format.adds_only_rounding_to(carried, @format.fraction_bits)
    }
  }

  claim every carried: Fraction {
    if @format.has_bound_within(carried, true) { result.format.has_bound_within(carried, true) }
  }

  // A value whose range fits is left as it is.
  claim if @format.excess_bits(word_limit) == 0 {
    result.raw.value() == @raw.value()
      and result.format.fraction_bits == @format.fraction_bits
      and result.format.min_raw.value() == @format.min_raw.value()
      and result.format.max_raw.value() == @format.max_raw.value()
      and result.format.error_parts.value() == @format.error_parts.value()
  }

  format = @format.limited_to(word_limit)
  dropped = @format.fraction_bits - format.fraction_bits
  raw = @raw.shr(dropped)
  proof dropping_is_sound(self, format, raw.value())
  proof dropping_adds_at_most_a_step(@format, format)
  proof shift_rounds_all_down(@format, @raw.value(), format, raw.value())
  proof shift_rounds_all_down(@format, @format.min_raw.value(), format, format.min_raw.value())
  proof shift_rounds_all_down(@format, @format.max_raw.value(), format, format.max_raw.value())
  Fixed { raw, format, exact: @exact }
}

// Each operation works out its result in full (wide.stet), and then applies the word limit once.

pub fn Fixed.add(self, other: Fixed) -> Fixed {
  spec full_bits = @format.common_fraction_bits(other.format)

  claim result.exact == @exact.plus(other.exact)
  claim result.is_rounded_down(@stored().plus(other.stored()))
  claim result.format.is_range_of_sum(@format, other.format)
  claim result.format.adds_only_rounding_to(@format.bound().plus(other.format.bound()), full_bits)
  claim result.format.word_limit == @format.limit_with(other.format)
  claim result.format.keeps_all_it_can_of(full_bits)

  @wide_sum(other).limited_to(@format.limit_with(other.format))
}

pub fn Fixed.sub(self, other: Fixed) -> Fixed {
  spec full_bits = @format.common_fraction_bits(other.format)

  claim result.exact == @exact.minus(other.exact)
  claim result.is_rounded_down(@stored().minus(other.stored()))
  claim result.format.is_range_of_difference(@format, other.format)
  claim result.format.adds_only_rounding_to(@format.bound().plus(other.format.bound()), full_bits)
  claim result.format.word_limit == @format.limit_with(other.format)
  claim result.format.keeps_all_it_can_of(full_bits)

  @wide_sum(other.wide_negation()).limited_to(@format.limit_with(other.format))
}

// Even this can cost a bit, since 8 bits hold -128 to 127 but not -127 to 128.
pub fn Fixed.neg(self) -> Fixed {
  spec full_bits = @format.fraction_bits

  claim result.exact == @exact.negated()
  claim result.is_rounded_down(@stored().negated())
  claim result.format.is_range_of_negation(@format)
  claim result.format.adds_only_rounding_to(@format.bound(), full_bits)
  claim result.format.word_limit == @format.word_limit
  claim result.format.keeps_all_it_can_of(full_bits)

  @wide_negation().limited_to(@format.word_limit)
}

pub fn Fixed.mul(self, other: Fixed) -> Fixed {
  spec full_bits = @format.fraction_bits + other.format.fraction_bits

  claim result.exact == @exact.times(other.exact)
  claim result.is_rounded_down(@stored().times(other.stored()))
  claim result.format.is_range_of_product(@format, other.format)
  claim result.format.adds_only_rounding_to(@format.carried_by_product(other.format), full_bits)
  claim result.format.word_limit == @format.limit_with(other.format)
  claim result.format.keeps_all_it_can_of(full_bits)

  @wide_product(other).limited_to(@format.limit_with(other.format))
}

// Prefer this to `x.mul(x)`, whose format has to allow for two different values.
pub fn Fixed.square(self) -> Fixed {
  spec full_bits = 2 * @format.fraction_bits

  claim result.exact == @exact.times(@exact)
  claim result.is_rounded_down(@stored().times(@stored()))
  claim result.format.is_range_of_square(@format)
  claim result.format.adds_only_rounding_to(@format.carried_by_product(@format), full_bits)
  claim result.format.word_limit == @format.word_limit
  claim result.format.keeps_all_it_can_of(full_bits)

  @wide_square().limited_to(@format.word_limit)
}

pub data DivisorMayBeZero {}

DivisorMayBeZero is Shown {
  fn text(self) -> Text {
    "the divisor's range includes 0, or comes within its error bound of 0"
  }
}

// The quotient gets as many fraction bits as the word has room for, so it needs a word limit. But
// it only gets the bits that it needs if it's sure to come out even: if the dividend is exactly 0,
// if the divisor is a constant that's stored as a power of two or its negative, or if the dividend
// is an exact constant whose bits end once it's divided by a constant's stored value. The divisor
// needn't be exact. Only the formats decide whether this fails.
pub fn Fixed.div(self, divisor: Fixed) -> Fixed fails DivisorMayBeZero | NeedsWordLimit {
  spec word_limit = @format.limit_with(divisor.format)
  spec even_bits = @format.bits_to_divide_evenly(divisor.format)
  spec full_bits = @format.fraction_bits + (even_bits else 0) - divisor.format.fraction_bits
  spec carried = @format.carried_by_quotient(divisor.format)

  claim fails == (divisor.format.may_be_zero() or word_limit is none and even_bits is none)
  claim (fails DivisorMayBeZero {}) == divisor.format.may_be_zero()
  claim if succeeds {
    divisor.exact.top != 0 and result.exact == @exact.over(divisor.exact)
  }

  claim if succeeds { result.format.word_limit == word_limit }
  claim if succeeds {
    divisor.stored().top != 0 and result.is_rounded_down(@stored().over(divisor.stored()))
  }

  claim if succeeds { result.format.is_range_of_quotient(@format, divisor.format) }
  claim if succeeds and even_bits is none { result.format.has_bound_within(carried, true) }

  claim if succeeds and even_bits is not none {
    result.format.keeps_all_it_can_of(full_bits)
      and result.format.adds_only_rounding_to(carried, full_bits)
  }

  claim if succeeds and even_bits is none and @format.reach() != 0 {
    result.format.fills_its_word()
  }

  // A dividend that's always stored as 0 can't fill the word, but its step is still a small one.
  claim if succeeds and even_bits is none and @format.reach() == 0 {
    result.format.fraction_bits >= full_bits + (word_limit else 0)
  }

  if divisor.format.may_be_zero() { fail DivisorMayBeZero {} }
  limit = @format.limit_with(divisor.format)
  bits = @format.bits_to_divide_evenly(divisor.format)
  prove if bits is some(count) { divides_evenly(self, count, divisor) }
  quotient = if divisor.format.is_signed() {
    (a, b) = (@wide_negation(), divisor.wide_negation())
    flipped = a.wide_quotient(b, bits, limit)
    proof signs_cancel(@format, a.format, divisor.format, b.format, flipped.format)
    flipped
  } else {
    @wide_quotient(divisor, bits, limit)
  }

  quotient.limited_to(limit)
}

// Multiplies by 2^exponent. Only the binary point moves, so it costs a device nothing.
pub fn Fixed.times_power_of_two(self, exponent: i32) -> Fixed {
  claim result.exact == @exact.scaled(exponent) and result.raw == @raw
  claim result.format.word_limit == @format.word_limit
  claim result.format.fraction_bits == @format.fraction_bits - exponent
  claim result.format.min_raw == @format.min_raw and result.format.max_raw == @format.max_raw
  claim result.format.error_parts == @format.error_parts

  proof moving_the_point_is_sound(self, exponent)
  Fixed {
    raw: @raw,
    format: @format.times_power_of_two(exponent),
    exact: proof_only(@exact.scaled(exponent)),
  }
}

pub fn Fixed.abs(self) -> Fixed {
  spec full_bits = @format.fraction_bits

  claim result.exact == @exact.abs()
  claim result.is_rounded_down(@stored().abs())
  claim result.format.is_range_of_magnitude(@format)
  claim result.format.adds_only_rounding_to(@format.bound(), full_bits)
  claim result.format.word_limit == @format.word_limit
  claim result.format.keeps_all_it_can_of(full_bits)

  @wide_magnitude().limited_to(@format.word_limit)
}

// Use `min` and `max` in place of an `if` on a value, which would make the format depend on that
// value, and could take a different branch than the exact formula does.
pub fn Fixed.min(self, other: Fixed) -> Fixed {
  spec full_bits = @format.common_fraction_bits(other.format)

  claim result.exact == @exact.min(other.exact)
  claim result.is_rounded_down(@stored().min(other.stored()))
  claim result.format.is_range_of_minimum(@format, other.format)
  claim result.format.adds_only_rounding_to(@format.bound().max(other.format.bound()), full_bits)
  claim result.format.word_limit == @format.limit_with(other.format)
  claim result.format.keeps_all_it_can_of(full_bits)

  @wide_minimum(other).limited_to(@format.limit_with(other.format))
}

pub fn Fixed.max(self, other: Fixed) -> Fixed {
  spec full_bits = @format.common_fraction_bits(other.format)

  claim result.exact == @exact.max(other.exact)
  claim result.is_rounded_down(@stored().max(other.stored()))
  claim result.format.is_range_of_maximum(@format, other.format)
  claim result.format.adds_only_rounding_to(@format.bound().max(other.format.bound()), full_bits)
  claim result.format.word_limit == @format.limit_with(other.format)
  claim result.format.keeps_all_it_can_of(full_bits)

  @wide_maximum(other).limited_to(@format.limit_with(other.format))
}

// The bound that's printed is shorter than the true one, and never smaller.
internal fn Fixed.printed_bound(self) -> Number {
  claim @format.bound().is_at_most(result.exact())

  @error_bound().round_to_digits(3, :up)
}

// It prints as in "1.25 ± 0.0313 (raw 20, Q4.4)". The value is exact, and the bound is rounded up.
pub Fixed is Shown {
  fn text(self) -> Text {
    claim result == "{@value()} ± {@printed_bound()} (raw {@raw}, {@format})"

    "{@value()} ± {@printed_bound()} (raw {@raw}, {@format})"
  }
}
