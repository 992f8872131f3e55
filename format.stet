// Formats: the range, the binary point and the error bound of a fixed-point value. Nothing here
// ever sees a value, which is why a result's format can't depend on one.

must only panic explicitly

import big { Integer, power }
import ./exact { Fraction, whole }
import ./number { Exponent, Number }

// An error bound is counted in these parts of a step, and rounded up to a whole part. Exact bounds
// would get longer with each operation.
pub const parts_per_step = 1 << 62

// A raw integer stands for that many steps, where a step is 2^-fraction_bits. If fraction_bits is
// negative, a step is more than 1.
pub type Format {
  pub readonly min_raw: Integer,
  pub readonly max_raw: Integer,
  pub readonly fraction_bits: Exponent,
  internal readonly error_parts: Integer,
}
  claim @min_raw.value() <= @max_raw.value()
  claim @error_parts.value() >= 0

pub spec fn Format.holds(self, raw: Int) -> Bool { @min_raw.value() <= raw <= @max_raw.value() }

// Whether a number of steps is within `error_parts` of a raw integer.
pub spec fn is_near(steps: Fraction, raw: Int, error_parts: Int) -> Bool {
  -error_parts * steps.bottom
    <= (steps.top - raw * steps.bottom) * parts_per_step
    <= error_parts * steps.bottom
}

// Whether a word of this many bits holds every integer from low to high. It's unsigned if none of
// them is negative, and otherwise two's complement.
pub spec fn fits(low: Int, high: Int, bits: Int) -> Bool {
  if low >= 0 {
    high < power(2, bits)
  } else {
    -power(2, bits - 1) <= low and high < power(2, bits - 1)
  }
}

// The format of the numbers from low to high, once they're rounded to the nearest step.
internal fn Format.rounding(low: Number, high: Number, fraction_bits: Exponent) -> Format {
  proved require low.exact().is_at_most(high.exact())
  claim result.fraction_bits == fraction_bits and 2 * result.error_parts.value() == parts_per_step
  claim low.exact().scaled(fraction_bits).rounds_to(result.min_raw.value())
  claim high.exact().scaled(fraction_bits).rounds_to(result.max_raw.value())

  min_raw = low.scaled(fraction_bits).nearest()
  max_raw = high.scaled(fraction_bits).nearest()
  proof exact.rounding_keeps_order(
    low.exact(),
    high.exact(),
    fraction_bits,
    min_raw.value(),
    max_raw.value(),
  )
  Format { min_raw, max_raw, fraction_bits, error_parts: Integer.from_int(parts_per_step / 2) }
}

// The format of the whole numbers from low to high.
internal fn Format.whole(low: Int, high: Int) -> Format {
  proved require low <= high

  Format {
    min_raw: Integer.from_int(low),
    max_raw: Integer.from_int(high),
    fraction_bits: 0,
    error_parts: Integer.from_int(0),
  }
}

// Whether every stored value is the exact answer.
pub fn Format.is_exact(self) -> Bool {
  claim result == (@error_parts.value() == 0)

  @error_parts.is_zero()
}

pub fn Format.is_signed(self) -> Bool { @min_raw.negative }

// Returns the fewest bits that hold every raw integer, including the sign if there is one.
pub fn Format.bits(self) -> Size {
  claim result >= 1 and fits(@min_raw.value(), @max_raw.value(), result)
  claim result == 1 or not fits(@min_raw.value(), @max_raw.value(), result - 1)

  if not @is_signed() { return max(@max_raw.magnitude.bit_length(), 1) }

  // Two's complement reaches one further below 0 than above it.
  furthest = larger(@min_raw.neg().sub_int(1), @max_raw)
  1 + furthest.magnitude.bit_length()
}

fn larger(a: Integer, b: Integer) -> Integer {
  claim result.value() == max(a.value(), b.value())

  if a.compare(b) >= 0 { a } else { b }
}

// Returns the number that a raw integer stands for.
pub fn Format.value_of(self, raw: Integer) -> Number {
  claim result.exact() == whole(raw.value()).scaled(-@fraction_bits)

  Number.from_integer(raw).scaled(-@fraction_bits)
}

// Returns the gap between one stored value and the next.
pub fn Format.step(self) -> Number { @value_of(Integer.from_int(1)) }

pub fn Format.min_value(self) -> Number { @value_of(@min_raw) }

pub fn Format.max_value(self) -> Number { @value_of(@max_raw) }

// Returns how far the exact answer can be from a stored value, for any inputs in their ranges.
pub fn Format.error_bound(self) -> Number {
  claim result.exact()
    == Fraction { top: @error_parts.value(), bottom: parts_per_step }.scaled(-@fraction_bits)

  Number.over(@error_parts, parts_per_step).scaled(-@fraction_bits)
}

// Q3.5 has 3 integer bits, including its sign, and 5 fraction bits. UQ3.5 has no sign. Either count
// can be negative, and they always add up to `bits()`.
pub Format is Shown {
  fn text(self) -> Text {
    "{if @is_signed() { "Q" } else { "UQ" }}{@bits() - @fraction_bits}.{@fraction_bits}"
  }
}

Format is Equal
