// Formats: the range, the binary point and the error bound of a fixed-point value. No operation
// here sees its operands' values, which is why a result's format can't depend on them.

part tight, wide_formats, proofs/format

must only panic explicitly

import big { Integer, power }
import ./exact { Fraction, whole }
import ./integers { divide_down, divide_up, larger, signed_bits, smaller }
import ./number { Exponent, Number, to_exponent }
import ./rounding as roundings { Rounding }
import ./span { Span }

// An error bound is counted in these parts of a step, and rounded up to a whole part. Exact bounds
// would get longer with each operation.
pub const parts_per_step = 1 << 62

// A count of bits, including the sign if there is one.
pub type Word = Exponent where it >= 1

// A raw integer stands for that many steps, where a step is 2^-fraction_bits. If fraction_bits is
// negative, a step is more than 1.
pub type Format {
  pub readonly min_raw: Integer,
  pub readonly max_raw: Integer,
  pub readonly fraction_bits: Exponent,
  pub readonly word_limit: Word? = none,
  internal readonly error_parts: Integer,
}
  claim @min_raw.value() <= @max_raw.value()
  claim @error_parts.value() >= 0
  claim if @word_limit is some(word) { fits(@min_raw.value(), @max_raw.value(), word) }

pub spec fn Format.holds(self, raw: Int) -> Bool { @min_raw.value() <= raw <= @max_raw.value() }

// The number that a raw integer stands for.
pub spec fn Format.number(self, raw: Int) -> Fraction { whole(raw).scaled(-@fraction_bits) }

pub spec fn Format.half_step(self) -> Fraction { whole(1).scaled(-@fraction_bits - 1) }

// Whether `raw` is what this format stores for a number, by rounding it down.
pub spec fn Format.stores(self, full: Fraction, raw: Int) -> Bool {
  opaque
  full.scaled(@fraction_bits).rounds_down_to(raw)
}

// The same, for either rounding.
pub spec fn Format.stores_by(self, rounding: Rounding, full: Fraction, raw: Int) -> Bool {
  match rounding {
    :down => @stores(full, raw)
    :nearest => full.scaled(@fraction_bits).rounds_to(raw)
  }
}

// Whether a number of steps is within `error_parts` of a raw integer.
pub spec fn is_near(steps: Fraction, raw: Int, error_parts: Int) -> Bool {
  -error_parts * steps.bottom
    <= (steps.top - raw * steps.bottom) * parts_per_step
    <= error_parts * steps.bottom
}

// Whether a word of this many bits holds every integer from low to high. It's unsigned if none of
// them is negative, and otherwise two's complement.
pub spec fn fits(low: Int, high: Int, bits: Int) -> Bool {
  if low >= 0 {
    high < power(2, bits)
  } else {
    -power(2, bits - 1) <= low and high < power(2, bits - 1)
  }
}

// Whether the format has this many fraction bits, or else has fewer and a full word. In a full word
// there's no room for one more.
pub spec fn Format.keeps_all_it_can_of(self, fraction_bits: Int) -> Bool {
  if @fraction_bits >= fraction_bits { return @fraction_bits == fraction_bits }
  @fills_its_word()
}

pub spec fn Format.fills_its_word(self) -> Bool {
  word = @word_limit else return false
  word == 1 or not fits(@min_raw.value(), @max_raw.value(), word - 1)
}

// Whether `kept` is what's left of `raw` without its lowest `count` bits.
pub spec fn is_shifted(raw: Int, count: Int, kept: Int) -> Bool {
  kept * power(2, count) <= raw < (kept + 1) * power(2, count)
}

// The format of readings from low to high, once they're rounded to the nearest step.
internal fn Format.for_readings(low: Number, high: Number, fraction_bits: Exponent) -> Format {
  proved require low.exact().is_at_most(high.exact())
  claim result.fraction_bits == fraction_bits and 2 * result.error_parts.value() == parts_per_step
  claim result.word_limit is none
  claim low.exact().scaled(fraction_bits).rounds_to(result.min_raw.value())
  claim high.exact().scaled(fraction_bits).rounds_to(result.max_raw.value())

  min_raw = low.scaled(fraction_bits).nearest()
  max_raw = high.scaled(fraction_bits).nearest()
  proof exact.rounding_keeps_order(
    low.exact(),
    high.exact(),
    fraction_bits,
    min_raw.value(),
    max_raw.value(),
  )
  Format { min_raw, max_raw, fraction_bits, error_parts: Integer.from_int(parts_per_step / 2) }
}

// The format of the whole numbers from low to high.
internal fn Format.whole(low: Int, high: Int) -> Format {
  proved require low <= high

  Format {
    min_raw: Integer.from_int(low),
    max_raw: Integer.from_int(high),
    fraction_bits: 0,
    error_parts: Integer.from_int(0),
  }
}

// The format of a range of raw integers, whose errors in parts of a step are in another range.
internal fn Format.spanning(range: Span, fraction_bits: Exponent, errors: Span) -> Format {
  Format { min_raw: range.low, max_raw: range.high, fraction_bits, error_parts: errors.most() }
}

// The format of one number, once it's rounded to the nearest step.
internal fn Format.constant(value: Number, fraction_bits: Exponent) -> Format {
  claim result.fraction_bits == fraction_bits
  claim is_near(
    value.exact().scaled(fraction_bits),
    result.min_raw.value(),
    result.error_parts.value(),
  )

  claim result.is_nearest_to(value.exact())

  steps = value.scaled(fraction_bits)
  raw = steps.nearest()
  gap = steps.top.sub(raw.mul(steps.bottom)).abs()
  error_parts = divide_up(gap.mul_int(parts_per_step), steps.bottom)
  Format { min_raw: raw, max_raw: raw, fraction_bits, error_parts }
}

// Returns how many low bits have to go for the range to fit a word.
internal fn Format.excess_bits(self, word_limit: Word?) -> Size {
  spec low = @min_raw.value()
  spec high = @max_raw.value()

  claim match word_limit {
    none => result == 0
    some(word) =>
      fits(low, high, word + result) and (result == 0 or not fits(low, high, word + result - 1))
  }

  claim if word_limit is some(word) { (result == 0) == fits(low, high, word) }

  word = word_limit else return 0
  bits = @bits()
  proof if bits > word { big.power_of_two_is_monotonic(word, bits - 1) }
  if bits > word { return bits - word }
  proof big.power_of_two_is_monotonic(bits, word)
  0
}

// Drops the low bits that a word has no room for, and adds what they can be worth to the error.
internal fn Format.limited_to(self, word_limit: Word?) -> Format {
  spec count = @fraction_bits - result.fraction_bits

  claim result.word_limit == word_limit and result.keeps_all_it_can_of(@fraction_bits)
  claim count == @excess_bits(word_limit)
  claim is_shifted(@min_raw.value(), count, result.min_raw.value())
  claim is_shifted(@max_raw.value(), count, result.max_raw.value())
  claim if count == 0 { result.error_parts.value() == @error_parts.value() }
  claim result.error_parts.value() * power(2, count)
    >= @error_parts.value() + parts_per_step * worst_loss(self, count, result.min_raw.value())
  claim (result.error_parts.value() - 1) * power(2, count)
    < @error_parts.value() + parts_per_step * (power(2, count) - 1)

  dropped = @excess_bits(word_limit)
  min_raw = @min_raw.shr(dropped)
  max_raw = @max_raw.shr(dropped)

  // The dropped bits can all be ones, unless the whole range lies within one new step.
  new_step = Integer.from_int(1).shl(dropped)
  loss = smaller(new_step.sub_int(1), @max_raw.sub(min_raw.mul(new_step)))
  error_parts = divide_up(@error_parts.add(loss.mul_int(parts_per_step)), new_step)

  proof shifting_narrows(self, dropped, min_raw.value(), max_raw.value(), word_limit else 1)
  Format {
    min_raw,
    max_raw,
    fraction_bits: to_exponent(@fraction_bits - dropped),
    word_limit,
    error_parts,
  }
}

// The most that the lowest `count` bits of a raw integer can come to.
pub spec fn worst_loss(format: Format, count: Int, min_kept: Int) -> Int {
  min(power(2, count) - 1, format.max_raw.value() - min_kept * power(2, count))
}

// Whether every stored value is the exact answer.
pub fn Format.is_exact(self) -> Bool {
  claim result == (@error_parts.value() == 0)

  @error_parts.is_zero()
}

pub fn Format.is_signed(self) -> Bool { @min_raw.negative }

// Returns the fewest bits that hold every raw integer, including the sign if there is one.
pub fn Format.bits(self) -> Size {
  claim result >= 1 and fits(@min_raw.value(), @max_raw.value(), result)
  claim result == 1 or not fits(@min_raw.value(), @max_raw.value(), result - 1)

  if not @is_signed() { return max(@max_raw.magnitude.bit_length(), 1) }
  signed_bits(@min_raw, @max_raw)
}

// Returns the range of the raw integers, widened to include 0.
internal fn Format.span(self) -> Span { Span.covering(@min_raw, @max_raw) }

// Returns the number that a raw integer stands for.
pub fn Format.value_of(self, raw: Integer) -> Number {
  claim result.exact() == whole(raw.value()).scaled(-@fraction_bits)

  Number.from_integer(raw).scaled(-@fraction_bits)
}

// Returns the gap between one stored value and the next.
pub fn Format.step(self) -> Number {
  claim result.exact() == @number(1)

  @value_of(Integer.from_int(1))
}

pub fn Format.min_value(self) -> Number {
  claim result.exact() == @lowest()

  @value_of(@min_raw)
}

pub fn Format.max_value(self) -> Number {
  claim result.exact() == @highest()

  @value_of(@max_raw)
}

// Returns how far the exact answer can be from a stored value, for any inputs in their ranges.
pub fn Format.error_bound(self) -> Number {
  claim result.exact()
    == Fraction { top: @error_parts.value(), bottom: parts_per_step }.scaled(-@fraction_bits)

  Number.over(@error_parts, parts_per_step).scaled(-@fraction_bits)
}

// Q3.5 has 3 integer bits, including its sign, and 5 fraction bits. UQ3.5 has no sign. Either count
// can be negative, and they always add up to `bits()`.
pub Format is Shown {
  fn text(self) -> Text {
    "{if @is_signed() { "Q" } else { "UQ" }}{@bits() - @fraction_bits}.{@fraction_bits}"
  }
}

Format is Equal

// The limit on a result is the larger of its operands'. An operand with no limit has no say.
pub fn Format.limit_with(self, other: Format) -> Word? {
  claim (result is none) == (@word_limit is none and other.word_limit is none)
  claim (result else 0) == max(@word_limit else 0, other.word_limit else 0)

  mine = @word_limit else return other.word_limit
  max(mine, other.word_limit else mine)
}
