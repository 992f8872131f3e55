// Exact numbers, for what goes into a formula and what's reported about it. A float wouldn't do,
// since it can't hold 0.1, and an error bound has to be measured from the number that was meant.

part proofs/number

must only panic explicitly

import big { Integer, power }
import ./exact { Fraction, whole }
import ./integers

// A fraction of any size. It isn't kept in lowest terms, but `==` compares values.
pub type Number { internal readonly top: Integer, internal readonly bottom: Integer }
  claim @bottom.value() > 0

// A power of two, or a count of fraction bits. No Integer has more than 2^54 bits.
pub type Exponent = Int where -(1 << 54) <= it <= 1 << 54

internal fn to_exponent(value: Int) -> Exponent {
  Exponent.of(value) else panic("the binary point has moved further than any memory could hold")
}

pub type Digits = u16 where it >= 1

pub data NotANumber { text: Text }

NotANumber is Shown {
  fn text(self) -> Text { "\"{@text}\" isn't a number such as 12, -0.25, 1e-3 or 5/9" }
}

pub spec fn Number.exact(self) -> Fraction {
  Fraction { top: @top.value(), bottom: @bottom.value() }
}

pub fn Number.from_int(value: Int) -> Number {
  claim result.exact() == whole(value)

  Number.from_integer(Integer.from_int(value))
}

pub fn Number.from_integer(value: Integer) -> Number {
  claim result.exact() == whole(value.value())

  Number { top: value, bottom: Integer.from_int(1) }
}

// Returns top / bottom, or none if bottom is 0.
pub fn Number.from_ratio(top: Integer, bottom: Integer) -> Number? {
  claim (result is none) == (bottom.value() == 0)
  claim if result is some(ratio) {
    ratio.exact().top * bottom.value() == top.value() * ratio.exact().bottom
  }

  if bottom.is_zero() { return none }
  Number { top: if bottom.negative { top.neg() } else { top }, bottom: bottom.abs() }
}

internal fn Number.over(top: Integer, bottom: Int) -> Number {
  proved require bottom > 0
  claim result.exact() == Fraction { top: top.value(), bottom }

  Number { top, bottom: Integer.from_int(bottom) }
}

// Reads a decimal such as "-0.25" or "1e-3", or a ratio of two, such as "5/9" or "3.3/4095".
pub fn Number.parse(text: Str) -> Number fails NotANumber {
  parse_ratio(text) else fail NotANumber { text }
}

fn parse_ratio(text: Str) -> Number? {
  (before, after) = text.cut('/')
  dividend = try parse_scientific(before)
  divisor = try parse_scientific(after else "1")
  Number.from_ratio(dividend.top.mul(divisor.bottom), dividend.bottom.mul(divisor.top))
}

fn parse_scientific(text: Str) -> Number? {
  lower = text.lower_ascii()
  (decimal, exponent_text) = lower.cut('e')
  exponent = try (exponent_text else "0").to_int()

  // A few bytes of exponent could ask for gigabytes, so it's held to big's own limit on digits.
  if not (-big.max_decimal_digits <= exponent <= big.max_decimal_digits) { return none }

  (before_point, after_point) = decimal.cut('.')
  places = after_point else ""
  if not places.bytes.all(byte => byte.is_digit()) { return none }
  digits = try Integer.parse_decimal(before_point + places)
  Number.from_ratio(
    digits.mul(power_of_ten(exponent)),
    power_of_ten(places.size).mul(power_of_ten(-exponent)),
  )
}

// It's 1 for a negative exponent, so that a fraction can be scaled by the exponent on top and by
// its negative on the bottom.
fn power_of_ten(exponent: Int) -> Integer {
  proved require exponent <= 1 << 56
  claim result.value() > 0

  Integer.from_int(10).pow(max(exponent, 0))
}

// Returns -1, 0 or 1, as this number is less than, equal to or greater than the other.
pub fn Number.compare(self, other: Number) -> Int {
  claim -1 <= result <= 1
  claim (result <= 0) == @exact().is_at_most(other.exact())
  claim (result >= 0) == other.exact().is_at_most(@exact())

  @top.mul(other.bottom).compare(other.top.mul(@bottom))
}

Number is Equal {
  fn equals(self, other: Number) -> Bool {
    claim result == @exact().equals(other.exact())

    @compare(other) == 0
  }
}

// Returns this number times 2^exponent.
internal fn Number.scaled(self, exponent: Exponent) -> Number {
  claim result.exact() == @exact().scaled(exponent)

  Number { top: @top.shl(max(exponent, 0)), bottom: @bottom.shl(max(-exponent, 0)) }
}

// Returns the nearest whole number. A tie goes to the larger one.
internal fn Number.nearest(self) -> Integer {
  claim @exact().rounds_to(result.value())

  divide(@top.mul_int(2).add(@bottom), @bottom.mul_int(2)).quotient
}

pub fn Number.is_whole(self) -> Bool {
  claim result == (@exact().top % @exact().bottom == 0)

  divide(@top, @bottom).remainder.is_zero()
}

// Returns the exponent of the largest power of two that's no more than this number's size.
internal fn Number.floor_log2(self) -> Exponent {
  claim @exact().top == 0 or @exact().has_floor_log2(result)

  (top_bits, bottom_bits) = (@top.magnitude.bit_length(), @bottom.magnitude.bit_length())
  estimate = top_bits - bottom_bits
  proof lengths_estimate_log2(@exact().abs(), top_bits, bottom_bits)
  scaled = @scaled(-estimate)
  to_exponent(if scaled.top.abs().compare(scaled.bottom) >= 0 { estimate } else { estimate - 1 })
}

// Returns the fewest fraction bits that hold this number exactly, or none if its bits never end.
internal fn Number.binary_places(self) -> Exponent? {
  claim match result {
    none => @exact().is_endless()
    some(places) => if @exact().top == 0 { places == 0 } else { @exact().scaled(places).is_odd() }
  }

  enough = @bottom.magnitude.bit_length()
  scaled = @scaled(enough)
  if not scaled.is_whole() {
    prove every places: Int { not @exact().scaled(places).is_whole() } by {
      bottom_has_enough_bits(@exact(), places, enough)
    }

    return none
  }

  if @top.is_zero() { return 0 }
  raw = scaled.nearest()
  proof exact.whole_is_its_nearest(scaled.exact(), raw.value())
  spare = integers.trailing_zeros(raw.magnitude)
  proof odd_part_is_left(@exact(), enough, raw.value(), spare)
  to_exponent(enough - spare)
}

// Rounds to this many significant decimal digits, for a report.
pub fn Number.round_to_digits(self, digits: Digits, rounding: Round) -> Number {
  claim if rounding is :up { @exact().abs().is_at_most(result.exact().abs()) }
  claim if rounding is :down { result.exact().abs().is_at_most(@exact().abs()) }
  claim if @exact().top >= 0 { result.exact().top >= 0 }
  claim if @exact().top <= 0 { result.exact().top <= 0 }

  // Find the power of ten of the first digit. The sizes alone can be one too high.
  var first = @top.magnitude.decimal().size - @bottom.magnitude.decimal().size
  if @top.abs().mul(power_of_ten(-first)).compare(@bottom.mul(power_of_ten(first))) < 0 {
    first -= 1
  }

  places = digits - 1 - first
  kept = @top.mul(power_of_ten(places)).div_rounded(@bottom.mul(power_of_ten(-places)), rounding)
    else panic("a Number's bottom isn't 0")
  Number { top: kept.mul(power_of_ten(-places)), bottom: power_of_ten(places) }
}

// Returns the top and the bottom, which is positive. They may have a common factor.
pub fn Number.to_ratio(self) -> (Integer, Integer) {
  claim result.0.value() == @exact().top and result.1.value() == @exact().bottom

  (@top, @bottom)
}

// Returns the nearest float, or none if the number is too large for one.
pub fn Number.to_float(self) -> F64? { @top.divide_to_float(@bottom) }

// A number prints exactly: as a decimal if that ends, and otherwise as a ratio in lowest terms.
pub Number is Shown {
  fn text(self) -> Text {
    // A decimal that ends has no more places than the bottom has factors of 2 or of 5.
    places = @bottom.magnitude.bit_length()
    scaled = divide(@top.abs().mul(power_of_ten(places)), @bottom)
    if not scaled.remainder.is_zero() {
      common = @top.magnitude.gcd(@bottom.magnitude).to_integer()
      return "{divide(@top, common).quotient}/{divide(@bottom, common).quotient}"
    }

    split = divide(scaled.quotient, power_of_ten(places))
    decimal = "{split.quotient}.{split.remainder.decimal().pad_start(places, '0')}"
    sign = if @top.negative { "-" } else { "" }
    sign + decimal.without_trailing_zeros()
  }
}

fn divide(dividend: Integer, divisor: Integer) -> big.Division {
  dividend.div_rem_floor(divisor) else panic("a Number's bottom isn't 0, and nor are its factors")
}
