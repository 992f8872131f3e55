// What a user reads and writes, compared with the model's own reading of the digits.

import fixed { Digits, Fixed, Input, Word, number }
import ./model { Ratio, power_of, ratio }

type Positive = Int where it >= 1
type Limit = u8 where 1 <= it <= 80
type FewDigits = u8 where 1 <= it <= 30

// Checks a line such as "1.25 ± 0.0313 (raw 20, Q4.4)" from its text alone.
pub fn expect_true_line(stored: Fixed, exact: Ratio) {
  line = "{stored}"
  [value_text, "±", bound_text, "(raw", raw_text, name] = line.words().list() else {
    panic("the line has another shape")
  }

  (value, bound) = (Ratio.read(value_text), Ratio.read(bound_text))
  expect not bound.is_below(exact.sub(value).abs())

  // Rounding up to three digits adds at most 1%.
  true_bound = Ratio.of(stored.error_bound())
  expect not bound.is_below(true_bound) and not true_bound.mul(ratio(101, 100)).is_below(bound)

  // The raw integer gives that value in the format that's named, and fits it.
  (before, after) = name.trim_prefix("U").trim_prefix("Q").trim_suffix(")").cut('.')
  integer_bits = before.to_int() else panic("it's a count")
  fraction_bits = (after else "").to_int() else panic("it's a count")
  expect Ratio.read(raw_text.trim_suffix(",")).mul(power_of(2, -fraction_bits)).equals(value)
  if name.starts_with("U") {
    expect not value.is_below(ratio(0)) and value.is_below(power_of(2, integer_bits))
  } else {
    half = power_of(2, integer_bits - 1)
    expect not value.is_below(ratio(0).sub(half)) and value.is_below(half)
  }
}

// A constant's bound is its real error, so a bound that's printed too low has nowhere to hide.
test "a constant's line is true at any scale" (top: Int, bottom: Positive, tens: i8, word: Limit) {
  exact = ratio(top, bottom).mul(power_of(10, tens))
  expect_true_line(Fixed.constant(exact.number(), Word(word)), exact)
}

test "the line is true for a reading that's as far off as it can be" {
  step = power_of(2, each(-200..=200))
  input = Input(ratio(0).number(), step.number(), resolution: step.number())
  halfway = step.div(ratio(2))
  expect_true_line(input.read(halfway.number()), halfway)
}

test "rounding up gives the next number with that many digits" (
  top: Positive,
  bottom: Positive,
  tens: i8,
  digits: FewDigits,
) {
  exact = ratio(top, bottom).mul(power_of(10, tens))
  var first = -150
  while not exact.is_below(power_of(10, first + 1)) { first += 1 }
  unit = power_of(10, first + 1 - digits)

  rounded = Ratio.read("{exact.number().round_to_digits(Digits(digits), :up)}")
  expect not rounded.is_below(exact) and rounded.sub(unit).is_below(exact)
  expect Ratio { top: rounded.div(unit).raw(0), bottom: ratio(1).top }.mul(unit).equals(rounded)
}

test "a number's text is read as its digits say" (
  is_negative: Bool,
  whole: u32,
  places: u32,
  zeros: FewDigits,
  tens: i8,
  divisor: Positive,
) {
  decimal = "{if is_negative { "-" } else { "" }}{whole}.{Int(places).zero_pad(zeros)}"
  expect Ratio.of(number(decimal)).equals(Ratio.read(decimal))

  wanted = Ratio.read(decimal).mul(power_of(10, tens)).div(ratio(divisor, 1000))
  expect Ratio.of(number("{decimal}e{tens}/{divisor}e-3")).equals(wanted)
}
