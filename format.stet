// Formats: the range, the binary point and the error bound of a fixed-point value. Nothing here
// ever sees a value, which is why a result's format can't depend on one.

part proofs/format

must only panic explicitly

import big { Integer, power }
import ./exact { Fraction, whole }
import ./integers { divide_down, divide_up, larger, smaller }
import ./number { Exponent, Number, to_exponent }

// An error bound is counted in these parts of a step, and rounded up to a whole part. Exact bounds
// would get longer with each operation.
pub const parts_per_step = 1 << 62

// A count of bits, including the sign if there is one.
pub type Word = Exponent where it >= 1

// A raw integer stands for that many steps, where a step is 2^-fraction_bits. If fraction_bits is
// negative, a step is more than 1.
pub type Format {
  pub readonly min_raw: Integer,
  pub readonly max_raw: Integer,
  pub readonly fraction_bits: Exponent,
  pub readonly word_limit: Word? = none,
  internal readonly error_parts: Integer,
}
  claim @min_raw.value() <= @max_raw.value()
  claim @error_parts.value() >= 0
  claim if @word_limit is some(word) { fits(@min_raw.value(), @max_raw.value(), word) }

pub spec fn Format.holds(self, raw: Int) -> Bool { @min_raw.value() <= raw <= @max_raw.value() }

// Whether a number of steps is within `error_parts` of a raw integer.
pub spec fn is_near(steps: Fraction, raw: Int, error_parts: Int) -> Bool {
  -error_parts * steps.bottom
    <= (steps.top - raw * steps.bottom) * parts_per_step
    <= error_parts * steps.bottom
}

// Whether a word of this many bits holds every integer from low to high. It's unsigned if none of
// them is negative, and otherwise two's complement.
pub spec fn fits(low: Int, high: Int, bits: Int) -> Bool {
  if low >= 0 {
    high < power(2, bits)
  } else {
    -power(2, bits - 1) <= low and high < power(2, bits - 1)
  }
}

// Whether the format has this many fraction bits, or else has fewer and a full word. In a full word
// there's no room for one more.
pub spec fn Format.keeps_all_it_can_of(self, fraction_bits: Int) -> Bool {
  if @fraction_bits >= fraction_bits { return @fraction_bits == fraction_bits }
  @fills_its_word()
}

pub spec fn Format.fills_its_word(self) -> Bool {
  word = @word_limit else return false
  word == 1 or not fits(@min_raw.value(), @max_raw.value(), word - 1)
}

// Whether `kept` is what's left of `raw` without its lowest `count` bits.
pub spec fn is_shifted(raw: Int, count: Int, kept: Int) -> Bool {
  kept * power(2, count) <= raw < (kept + 1) * power(2, count)
}

// The format of the numbers from low to high, once they're rounded to the nearest step.
internal fn Format.rounding(low: Number, high: Number, fraction_bits: Exponent) -> Format {
  proved require low.exact().is_at_most(high.exact())
  claim result.fraction_bits == fraction_bits and 2 * result.error_parts.value() == parts_per_step
  claim result.word_limit is none
  claim low.exact().scaled(fraction_bits).rounds_to(result.min_raw.value())
  claim high.exact().scaled(fraction_bits).rounds_to(result.max_raw.value())

  min_raw = low.scaled(fraction_bits).nearest()
  max_raw = high.scaled(fraction_bits).nearest()
  proof exact.rounding_keeps_order(
    low.exact(),
    high.exact(),
    fraction_bits,
    min_raw.value(),
    max_raw.value(),
  )
  Format { min_raw, max_raw, fraction_bits, error_parts: Integer.from_int(parts_per_step / 2) }
}

// The format of the whole numbers from low to high.
internal fn Format.whole(low: Int, high: Int) -> Format {
  proved require low <= high

  Format {
    min_raw: Integer.from_int(low),
    max_raw: Integer.from_int(high),
    fraction_bits: 0,
    error_parts: Integer.from_int(0),
  }
}

// The format of one number, once it's rounded to the nearest step.
internal fn Format.constant(value: Number, fraction_bits: Exponent) -> Format {
  claim result.fraction_bits == fraction_bits
  claim is_near(
    value.exact().scaled(fraction_bits),
    result.min_raw.value(),
    result.error_parts.value(),
  )

  steps = value.scaled(fraction_bits)
  raw = steps.nearest()
  gap = steps.top.sub(raw.mul(steps.bottom)).abs()
  error_parts = divide_up(gap.mul_int(parts_per_step), steps.bottom)
  Format { min_raw: raw, max_raw: raw, fraction_bits, error_parts }
}

// Returns how many low bits have to go for the range to fit a word.
internal fn Format.excess_bits(self, word_limit: Word?) -> Size {
  spec low = @min_raw.value()
  spec high = @max_raw.value()

  claim match word_limit {
    none => result == 0
    some(word) =>
      fits(low, high, word + result) and (result == 0 or not fits(low, high, word + result - 1))
  }

  word = word_limit else return 0
  bits = @bits()
  if bits > word { return bits - word }
  proof big.power_of_two_is_monotonic(bits, word)
  0
}

// Drops the low bits that a word has no room for, and adds what they can be worth to the error.
internal fn Format.limited_to(self, word_limit: Word?) -> Format {
  spec count = @fraction_bits - result.fraction_bits

  claim result.word_limit == word_limit and result.keeps_all_it_can_of(@fraction_bits)
  claim count == @excess_bits(word_limit)
  claim is_shifted(@min_raw.value(), count, result.min_raw.value())
  claim is_shifted(@max_raw.value(), count, result.max_raw.value())
  claim if count == 0 { result.error_parts.value() == @error_parts.value() }
  claim result.error_parts.value() * power(2, count)
    >= @error_parts.value() + parts_per_step * worst_loss(self, count, result.min_raw.value())

  dropped = @excess_bits(word_limit)
  min_raw = @min_raw.shr(dropped)
  max_raw = @max_raw.shr(dropped)

  // The dropped bits can all be ones, unless the whole range lies within one new step.
  new_step = Integer.from_int(1).shl(dropped)
  loss = smaller(new_step.sub_int(1), @max_raw.sub(min_raw.mul(new_step)))
  error_parts = divide_up(@error_parts.add(loss.mul_int(parts_per_step)), new_step)

  proof shifting_narrows(self, dropped, min_raw.value(), max_raw.value(), word_limit else 1)
  Format {
    min_raw,
    max_raw,
    fraction_bits: to_exponent(@fraction_bits - dropped),
    word_limit,
    error_parts,
  }
}

// The most that the lowest `count` bits of a raw integer can come to.
pub spec fn worst_loss(format: Format, count: Int, min_kept: Int) -> Int {
  min(power(2, count) - 1, format.max_raw.value() - min_kept * power(2, count))
}

// Whether every stored value is the exact answer.
pub fn Format.is_exact(self) -> Bool {
  claim result == (@error_parts.value() == 0)

  @error_parts.is_zero()
}

pub fn Format.is_signed(self) -> Bool { @min_raw.negative }

// Returns the fewest bits that hold every raw integer, including the sign if there is one.
pub fn Format.bits(self) -> Size {
  claim result >= 1 and fits(@min_raw.value(), @max_raw.value(), result)
  claim result == 1 or not fits(@min_raw.value(), @max_raw.value(), result - 1)

  if not @is_signed() { return max(@max_raw.magnitude.bit_length(), 1) }

  // Two's complement reaches one further below 0 than above it.
  furthest = larger(@min_raw.neg().sub_int(1), @max_raw)
  1 + furthest.magnitude.bit_length()
}

// Returns the number that a raw integer stands for.
pub fn Format.value_of(self, raw: Integer) -> Number {
  claim result.exact() == whole(raw.value()).scaled(-@fraction_bits)

  Number.from_integer(raw).scaled(-@fraction_bits)
}

// Returns the gap between one stored value and the next.
pub fn Format.step(self) -> Number { @value_of(Integer.from_int(1)) }

pub fn Format.min_value(self) -> Number { @value_of(@min_raw) }

pub fn Format.max_value(self) -> Number { @value_of(@max_raw) }

// Returns how far the exact answer can be from a stored value, for any inputs in their ranges.
pub fn Format.error_bound(self) -> Number {
  claim result.exact()
    == Fraction { top: @error_parts.value(), bottom: parts_per_step }.scaled(-@fraction_bits)

  Number.over(@error_parts, parts_per_step).scaled(-@fraction_bits)
}

// Q3.5 has 3 integer bits, including its sign, and 5 fraction bits. UQ3.5 has no sign. Either count
// can be negative, and they always add up to `bits()`.
pub Format is Shown {
  fn text(self) -> Text {
    "{if @is_signed() { "Q" } else { "UQ" }}{@bits() - @fraction_bits}.{@fraction_bits}"
  }
}

Format is Equal

// The limit on a result is the larger of its operands'. An operand with no limit has no say.
pub fn Format.limit_with(self, other: Format) -> Word? {
  claim (result is none) == (@word_limit is none and other.word_limit is none)
  claim (result else 0) == max(@word_limit else 0, other.word_limit else 0)

  mine = @word_limit else return other.word_limit
  max(mine, other.word_limit else mine)
}

// The rest are the formats of results before any limit is applied, when no bit has been dropped.

// Whether the exact answer is 0 whatever the inputs.
internal fn Format.is_zero(self) -> Bool {
  claim result == (@min_raw.value() == 0 and @max_raw.value() == 0 and @error_parts.value() == 0)

  @min_raw.is_zero() and @max_raw.is_zero() and @is_exact()
}

// Returns the fraction bits that hold the values of both formats. Zero needs none in particular, so
// a total that starts from it takes the format of its first term.
internal fn Format.common_fraction_bits(self, other: Format) -> Exponent {
  claim result == @fraction_bits or result == other.fraction_bits
  claim @is_zero() or result >= @fraction_bits
  claim other.is_zero() or result >= other.fraction_bits

  if other.is_zero() { return @fraction_bits }
  if @is_zero() { return other.fraction_bits }
  max(@fraction_bits, other.fraction_bits)
}

// The same values, with more fraction bits.
internal fn Format.widened_to(self, fraction_bits: Exponent) -> Format {
  spec factor = power(2, fraction_bits - @fraction_bits)

  claim result.fraction_bits == fraction_bits
  claim result.min_raw.value() == @min_raw.value() * factor
  claim result.max_raw.value() == @max_raw.value() * factor
  claim result.error_parts.value() == @error_parts.value() * factor

  added = max(fraction_bits - @fraction_bits, 0)
  Format {
    min_raw: @min_raw.shl(added),
    max_raw: @max_raw.shl(added),
    fraction_bits,
    error_parts: @error_parts.shl(added),
  }
}

internal fn Format.negation(self) -> Format {
  Format { ..self, min_raw: @max_raw.neg(), max_raw: @min_raw.neg(), word_limit: none }
}

internal fn Format.sum(self, other: Format) -> Format {
  proved require @fraction_bits == other.fraction_bits

  Format {
    min_raw: @min_raw.add(other.min_raw),
    max_raw: @max_raw.add(other.max_raw),
    fraction_bits: @fraction_bits,
    error_parts: @error_parts.add(other.error_parts),
  }
}

// Returns the largest size of a raw integer, whatever its sign.
internal fn Format.most(self) -> Integer {
  claim result.value() == max(-@min_raw.value(), @max_raw.value())

  larger(@min_raw.neg(), @max_raw)
}

// Returns the smallest size of a raw integer, which is 0 if the range has both signs.
internal fn Format.least(self) -> Integer {
  claim result.value() == max(max(@min_raw.value(), -@max_raw.value()), 0)

  larger(larger(@min_raw, @max_raw.neg()), Integer.from_int(0))
}

// Returns the least and the greatest product of a raw integer with this factor.
fn Format.range_times(self, factor: Integer) -> (Integer, Integer) {
  (a, b) = (@min_raw.mul(factor), @max_raw.mul(factor))
  (smaller(a, b), larger(a, b))
}

internal fn Format.product(self, other: Format) -> Format {
  claim result.fraction_bits == @fraction_bits + other.fraction_bits
  claim holds_products(result, self, other)
  claim result.error_parts.value() * parts_per_step >= product_error(self, other)

  (low_a, high_a) = @range_times(other.min_raw)
  (low_b, high_b) = @range_times(other.max_raw)

  // (a + e)(b + f) is off from ab by af + be + ef.
  first_order = @most().mul(other.error_parts).add(other.most().mul(@error_parts))
  second_order = divide_up(@error_parts.mul(other.error_parts), Integer.from_int(parts_per_step))
  Format {
    min_raw: smaller(low_a, low_b),
    max_raw: larger(high_a, high_b),
    fraction_bits: to_exponent(@fraction_bits + other.fraction_bits),
    error_parts: first_order.add(second_order),
  }
}

// Whether `product` holds the products of the ends of two ranges.
pub spec fn holds_products(product: Format, a: Format, b: Format) -> Bool {
  product.holds(a.min_raw.value() * b.min_raw.value())
    and product.holds(a.min_raw.value() * b.max_raw.value())
    and product.holds(a.max_raw.value() * b.min_raw.value())
    and product.holds(a.max_raw.value() * b.max_raw.value())
}

// How far a product can be off, in parts of a part of a step.
pub spec fn product_error(a: Format, b: Format) -> Int {
  a_error = a.error_parts.value()
  b_error = b.error_parts.value()
  (a.reach() * b_error + b.reach() * a_error) * parts_per_step + a_error * b_error
}

pub spec fn Format.reach(self) -> Int { max(-@min_raw.value(), @max_raw.value()) }

// A product of a value with itself, which unlike other products can't be negative.
internal fn Format.square(self) -> Format {
  least = @least()
  Format { ..@product(self), min_raw: least.mul(least) }
}

internal fn Format.times_power_of_two(self, exponent: i32) -> Format {
  Format { ..self, fraction_bits: to_exponent(@fraction_bits - exponent) }
}

// Whether 0 is in the range, or within the error bound of it.
pub fn Format.may_be_zero(self) -> Bool {
  claim result
    == (@min_raw.value() * parts_per_step <= @error_parts.value()
      and -@max_raw.value() * parts_per_step <= @error_parts.value())

  @least().mul_int(parts_per_step).compare(@error_parts) <= 0
}

// Whether the raw integer is never more than 1 in size, so that dividing by it leaves no remainder.
internal fn Format.is_unit(self) -> Bool {
  claim result == (@reach() == 1)

  @most().sub_int(1).is_zero()
}

// The raw integers' quotient, rounded down.
internal fn Format.quotient(self, divisor: Format) -> Format {
  proved require divisor.margin() > 0
  claim result.fraction_bits == @fraction_bits - divisor.fraction_bits
  claim holds_quotients(result, @min_raw.value(), divisor)
  claim holds_quotients(result, @max_raw.value(), divisor)
  claim covers_quotient_error(result.error_parts.value(), self, divisor)

  (least, most) = (divisor.min_raw, divisor.max_raw)
  (low_a, low_b) = (divide_down(@min_raw, least), divide_down(@min_raw, most))
  (high_a, high_b) = (divide_down(@max_raw, least), divide_down(@max_raw, most))

  // (a + e) / (b + f) is off from a / b by (be - af) / (b (b + f)), which is worst for the least b.
  spread = least.mul(@error_parts).add(@most().mul(divisor.error_parts))
  margin = least.mul_int(parts_per_step).sub(divisor.error_parts)
  inherited = divide_up(spread.mul_int(parts_per_step), least.mul(margin))
  Format {
    min_raw: smaller(smaller(low_a, low_b), smaller(high_a, high_b)),
    max_raw: larger(larger(low_a, low_b), larger(high_a, high_b)),
    fraction_bits: to_exponent(@fraction_bits - divisor.fraction_bits),
    error_parts: inherited.add_int(if divisor.is_unit() { 0 } else { parts_per_step }),
  }
}

// How far above 0 the exact answer is sure to be, in parts of a step.
pub spec fn Format.margin(self) -> Int { @min_raw.value() * parts_per_step - @error_parts.value() }

// Whether `quotient` holds a dividend over each end of a positive range, rounded down.
pub spec fn holds_quotients(quotient: Format, dividend: Int, divisor: Format) -> Bool {
  low = quotient.min_raw.value()
  past = quotient.max_raw.value() + 1
  low * divisor.min_raw.value() <= dividend < past * divisor.min_raw.value()
    and low * divisor.max_raw.value() <= dividend < past * divisor.max_raw.value()
}

// Whether `error` covers what a quotient inherits from its operands, and its own remainder.
pub spec fn covers_quotient_error(error: Int, a: Format, b: Format) -> Bool {
  inherited = error - if b.reach() == 1 { 0 } else { parts_per_step }
  spread = b.min_raw.value() * a.error_parts.value() + a.reach() * b.error_parts.value()
  inherited >= 0 and inherited * (b.min_raw.value() * b.margin()) >= spread * parts_per_step
}

internal fn Format.magnitude(self) -> Format {
  Format { ..self, min_raw: @least(), max_raw: @most(), word_limit: none }
}

// The errors don't add up, but the result may be either operand, so it has the larger one.
internal fn Format.maximum(self, other: Format) -> Format {
  proved require @fraction_bits == other.fraction_bits

  Format {
    min_raw: larger(@min_raw, other.min_raw),
    max_raw: larger(@max_raw, other.max_raw),
    fraction_bits: @fraction_bits,
    error_parts: larger(@error_parts, other.error_parts),
  }
}
