// The formats of results before any word limit is applied. wide.stet has the values that go in
// them.

part of format

// Whether the exact answer is 0 whatever the inputs.
internal fn Format.is_zero(self) -> Bool {
  claim result == (@min_raw.value() == 0 and @max_raw.value() == 0 and @error_parts.value() == 0)

  @min_raw.is_zero() and @max_raw.is_zero() and @is_exact()
}

// Returns the fraction bits that hold the values of both formats. Zero needs none in particular, so
// a total that starts from it takes the format of its first term.
internal fn Format.common_fraction_bits(self, other: Format) -> Exponent {
  claim result == @fraction_bits or result == other.fraction_bits
  claim @is_zero() or result >= @fraction_bits
  claim other.is_zero() or result >= other.fraction_bits

  if other.is_zero() { return @fraction_bits }
  if @is_zero() { return other.fraction_bits }
  max(@fraction_bits, other.fraction_bits)
}

// The same values, with more fraction bits.
internal fn Format.widened_to(self, fraction_bits: Exponent) -> Format {
  spec factor = power(2, fraction_bits - @fraction_bits)

  claim result.fraction_bits == fraction_bits
  claim result.min_raw.value() == @min_raw.value() * factor
  claim result.max_raw.value() == @max_raw.value() * factor
  claim result.error_parts.value() == @error_parts.value() * factor

  added = max(fraction_bits - @fraction_bits, 0)
  Format {
    min_raw: @min_raw.shl(added),
    max_raw: @max_raw.shl(added),
    fraction_bits,
    error_parts: @error_parts.shl(added),
  }
}

internal fn Format.negation(self) -> Format {
  Format { ..self, min_raw: @max_raw.neg(), max_raw: @min_raw.neg(), word_limit: none }
}

internal fn Format.sum(self, other: Format) -> Format {
  proved require @fraction_bits == other.fraction_bits

  Format {
    min_raw: @min_raw.add(other.min_raw),
    max_raw: @max_raw.add(other.max_raw),
    fraction_bits: @fraction_bits,
    error_parts: @error_parts.add(other.error_parts),
  }
}

// Returns the largest size of a raw integer, whatever its sign.
internal fn Format.most(self) -> Integer {
  claim result.value() == max(-@min_raw.value(), @max_raw.value())

  larger(@min_raw.neg(), @max_raw)
}

// Returns the smallest size of a raw integer, which is 0 if the range has both signs.
internal fn Format.least(self) -> Integer {
  claim result.value() == max(max(@min_raw.value(), -@max_raw.value()), 0)

  larger(larger(@min_raw, @max_raw.neg()), Integer.from_int(0))
}

// Returns the least and the greatest product of a raw integer with this factor.
fn Format.range_times(self, factor: Integer) -> (Integer, Integer) {
  (a, b) = (@min_raw.mul(factor), @max_raw.mul(factor))
  (smaller(a, b), larger(a, b))
}

internal fn Format.product(self, other: Format) -> Format {
  claim result.fraction_bits == @fraction_bits + other.fraction_bits
  claim holds_products(result, self, other)
  claim is_corner_product(result.min_raw.value(), self, other)
  claim is_corner_product(result.max_raw.value(), self, other)
  claim result.error_parts.value() * parts_per_step >= product_error(self, other)
  claim (result.error_parts.value() - 1) * parts_per_step < product_error(self, other)

  (low_a, high_a) = @range_times(other.min_raw)
  (low_b, high_b) = @range_times(other.max_raw)

  // (a + e)(b + f) is off from ab by af + be + ef.
  first_order = @most().mul(other.error_parts).add(other.most().mul(@error_parts))
  second_order = divide_up(@error_parts.mul(other.error_parts), Integer.from_int(parts_per_step))
  Format {
    min_raw: smaller(low_a, low_b),
    max_raw: larger(high_a, high_b),
    fraction_bits: to_exponent(@fraction_bits + other.fraction_bits),
    error_parts: first_order.add(second_order),
  }
}

// Whether `product` holds the products of the ends of two ranges.
pub spec fn holds_products(product: Format, a: Format, b: Format) -> Bool {
  product.holds(a.min_raw.value() * b.min_raw.value())
    and product.holds(a.min_raw.value() * b.max_raw.value())
    and product.holds(a.max_raw.value() * b.min_raw.value())
    and product.holds(a.max_raw.value() * b.max_raw.value())
}

// Whether `raw` is the product of an end of one range and an end of the other.
pub spec fn is_corner_product(raw: Int, a: Format, b: Format) -> Bool {
  raw == a.min_raw.value() * b.min_raw.value()
    or raw == a.min_raw.value() * b.max_raw.value()
    or raw == a.max_raw.value() * b.min_raw.value()
    or raw == a.max_raw.value() * b.max_raw.value()
}

// How far a product can be off, in parts of a part of a step.
pub spec fn product_error(a: Format, b: Format) -> Int {
  a_error = a.error_parts.value()
  b_error = b.error_parts.value()
  (a.reach() * b_error + b.reach() * a_error) * parts_per_step + a_error * b_error
}

// The largest size of a raw integer, for claims.
pub spec fn Format.reach(self) -> Int { max(-@min_raw.value(), @max_raw.value()) }

// A product of a value with itself, which unlike other products can't be negative.
internal fn Format.square(self) -> Format {
  least = @least()
  Format { ..@product(self), min_raw: least.mul(least) }
}

internal fn Format.times_power_of_two(self, exponent: i32) -> Format {
  Format { ..self, fraction_bits: to_exponent(@fraction_bits - exponent) }
}

// Whether 0 is in the range, or within the error bound of it.
pub fn Format.may_be_zero(self) -> Bool {
  claim result
    == (@min_raw.value() * parts_per_step <= @error_parts.value()
      and -@max_raw.value() * parts_per_step <= @error_parts.value())

  @least().mul_int(parts_per_step).compare(@error_parts) <= 0
}

// Whether the raw integer is the same whatever the inputs.
internal fn Format.is_constant(self) -> Bool {
  claim result == (@min_raw.value() == @max_raw.value())

  @min_raw.compare(@max_raw) == 0
}

// Returns how many more fraction bits a dividend needs for the division to leave no remainder,
// whatever the inputs. It's none if the quotient may never end.
internal fn Format.bits_to_divide_evenly(self, divisor: Format) -> Size? {
  spec d = divisor.min_raw.value()

  claim if result is some(bits) {
    @is_zero() or divisor.is_constant() and d != 0 and @are_multiples(bits, d)
  }

  claim if @is_zero() or divisor.is_constant() and d.abs() == 1 { result == 0 }

  // With a constant divisor, it's only none if 1 over that is endless, so it's no power of two. And
  // if the dividend is an exact constant too, their quotient is endless.
  claim if result is none and divisor.is_constant() and d != 0 {
    whole(1).over(whole(d)).is_endless()
  }

  claim if result is none and divisor.is_constant() and d != 0 and @is_constant() and @is_exact() {
    whole(@min_raw.value()).over(whole(d)).is_endless()
  }

  if @is_zero() { return 0 }
  if not divisor.is_constant() { return none }

  // Every raw integer is a multiple of this. A rounded constant only divides evenly by chance, and
  // in so few bits that its bound would be rounded up by too much.
  factor = if @is_constant() and @is_exact() { @min_raw } else { Integer.from_int(1) }
  ratio = try Number.from_ratio(factor, divisor.min_raw)
  places = try ratio.binary_places()
  proof odd_quotient_is_whole(ratio.exact(), factor.value(), d, places)
  proof every_raw_is_a_multiple(self, factor.value(), max(places, 0), d)
  max(places, 0)
}

// Whether every raw integer is a multiple of `divisor`, once it has this many more bits.
pub spec fn Format.are_multiples(self, bits: Int, divisor: Int) -> Bool {
  every raw: Int {
    if @holds(raw) and divisor != 0 { raw * power(2, bits) % divisor == 0 }
  }
}

// The raw integers' quotient. If it's rounded down, that adds a step to the error.
internal fn Format.quotient(self, divisor: Format, is_rounded: Bool) -> Format {
  proved require divisor.margin() > 0
  claim result.fraction_bits == @fraction_bits - divisor.fraction_bits
  claim holds_quotients(result, @min_raw.value(), divisor)
  claim holds_quotients(result, @max_raw.value(), divisor)
  claim is_corner_quotient(result.min_raw.value(), self, divisor)
  claim is_corner_quotient(result.max_raw.value(), self, divisor)
  claim covers_quotient_error(result.error_parts.value(), self, divisor, is_rounded)
  claim not covers_quotient_error(result.error_parts.value() - 1, self, divisor, is_rounded)

  (least, most) = (divisor.min_raw, divisor.max_raw)
  (low_a, low_b) = (divide_down(@min_raw, least), divide_down(@min_raw, most))
  (high_a, high_b) = (divide_down(@max_raw, least), divide_down(@max_raw, most))

  // (a + e) / (b + f) is off from a / b by (be - af) / (b (b + f)), which is worst for the least b.
  spread = least.mul(@error_parts).add(@most().mul(divisor.error_parts))
  margin = least.mul_int(parts_per_step).sub(divisor.error_parts)
  inherited = divide_up(spread.mul_int(parts_per_step), least.mul(margin))
  Format {
    min_raw: smaller(smaller(low_a, low_b), smaller(high_a, high_b)),
    max_raw: larger(larger(low_a, low_b), larger(high_a, high_b)),
    fraction_bits: to_exponent(@fraction_bits - divisor.fraction_bits),
    error_parts: inherited.add_int(if is_rounded { parts_per_step } else { 0 }),
  }
}

// How far above 0 the exact answer is sure to be, in parts of a step.
pub spec fn Format.margin(self) -> Int { @min_raw.value() * parts_per_step - @error_parts.value() }

// Whether `quotient` holds a dividend over each end of a positive range, rounded down.
pub spec fn holds_quotients(quotient: Format, dividend: Int, divisor: Format) -> Bool {
  low = quotient.min_raw.value()
  past = quotient.max_raw.value() + 1
  low * divisor.min_raw.value() <= dividend < past * divisor.min_raw.value()
    and low * divisor.max_raw.value() <= dividend < past * divisor.max_raw.value()
}

pub spec fn is_floor(dividend: Int, divisor: Int, quotient: Int) -> Bool {
  quotient * divisor <= dividend < (quotient + 1) * divisor
}

// Whether `raw` is an end of one range over an end of the other, rounded down.
pub spec fn is_corner_quotient(raw: Int, a: Format, b: Format) -> Bool {
  is_floor(a.min_raw.value(), b.min_raw.value(), raw)
    or is_floor(a.min_raw.value(), b.max_raw.value(), raw)
    or is_floor(a.max_raw.value(), b.min_raw.value(), raw)
    or is_floor(a.max_raw.value(), b.max_raw.value(), raw)
}

// Whether `error` covers what a quotient inherits from its operands, and its own remainder.
pub spec fn covers_quotient_error(error: Int, a: Format, b: Format, is_rounded: Bool) -> Bool {
  inherited = error - if is_rounded { parts_per_step } else { 0 }
  spread = b.min_raw.value() * a.error_parts.value() + a.reach() * b.error_parts.value()
  inherited >= 0 and inherited * (b.min_raw.value() * b.margin()) >= spread * parts_per_step
}

internal fn Format.magnitude(self) -> Format {
  Format { ..self, min_raw: @least(), max_raw: @most(), word_limit: none }
}

// The errors don't add up, but the result may be either operand, so it has the larger one.
internal fn Format.maximum(self, other: Format) -> Format {
  proved require @fraction_bits == other.fraction_bits

  Format {
    min_raw: larger(@min_raw, other.min_raw),
    max_raw: larger(@max_raw, other.max_raw),
    fraction_bits: @fraction_bits,
    error_parts: larger(@error_parts, other.error_parts),
  }
}
