// What it means for a result's format to give nothing away. Only claims use this.

part of format

pub spec fn Format.lowest(self) -> Fraction { @number(@min_raw.value()) }

pub spec fn Format.highest(self) -> Fraction { @number(@max_raw.value()) }

pub spec fn Format.nearest_zero(self) -> Fraction {
  @number(min(max(0, @min_raw.value()), @max_raw.value()))
}

// Whether the range is exactly from low to high, each rounded down as a result would be.
pub spec fn Format.spans(self, low: Fraction, high: Fraction) -> Bool {
  @stores(low, @min_raw.value()) and @stores(high, @max_raw.value())
}

// Whether each end of the range is what's stored for one of these results.
pub spec fn Format.ends_are_among(
  self,
  a: Fraction,
  b: Fraction,
  c: Fraction,
  d: Fraction,
) -> Bool {
  (low, high) = (@min_raw.value(), @max_raw.value())
  (@stores(a, low) or @stores(b, low) or @stores(c, low) or @stores(d, low))
    and (@stores(a, high) or @stores(b, high) or @stores(c, high) or @stores(d, high))
}

// Each `is_range_of` says that both ends of a range are reached, by values that the operands'
// formats allow. So no narrower range would be true.

pub spec fn Format.is_range_of_sum(self, a: Format, b: Format) -> Bool {
  @spans(a.lowest().plus(b.lowest()), a.highest().plus(b.highest()))
}

pub spec fn Format.is_range_of_difference(self, a: Format, b: Format) -> Bool {
  @spans(a.lowest().minus(b.highest()), a.highest().minus(b.lowest()))
}

pub spec fn Format.is_range_of_negation(self, a: Format) -> Bool {
  @spans(a.highest().negated(), a.lowest().negated())
}

pub spec fn Format.is_range_of_product(self, a: Format, b: Format) -> Bool {
  @ends_are_among(
    a.lowest().times(b.lowest()),
    a.lowest().times(b.highest()),
    a.highest().times(b.lowest()),
    a.highest().times(b.highest()),
  )
}

pub spec fn Format.is_range_of_square(self, a: Format) -> Bool {
  least = a.nearest_zero().times(a.nearest_zero())
  @spans(least, a.lowest().times(a.lowest())) or @spans(least, a.highest().times(a.highest()))
}

pub spec fn Format.is_range_of_quotient(self, a: Format, b: Format) -> Bool {
  opaque
  b.lowest().top != 0
    and b.highest().top != 0
    and @ends_are_among(
      a.lowest().over(b.lowest()),
      a.lowest().over(b.highest()),
      a.highest().over(b.lowest()),
      a.highest().over(b.highest()),
    )
}

pub spec fn Format.is_range_of_magnitude(self, a: Format) -> Bool {
  least = a.nearest_zero().abs()
  @spans(least, a.lowest().abs()) or @spans(least, a.highest().abs())
}

pub spec fn Format.is_range_of_minimum(self, a: Format, b: Format) -> Bool {
  @spans(a.lowest().min(b.lowest()), a.highest().min(b.highest()))
}

pub spec fn Format.is_range_of_maximum(self, a: Format, b: Format) -> Bool {
  @spans(a.lowest().max(b.lowest()), a.highest().max(b.highest()))
}

pub spec fn Format.bound(self) -> Fraction {
  Fraction { top: @error_parts.value(), bottom: parts_per_step }.scaled(-@fraction_bits)
}

// Whether the bound is at most the error that's carried in from the operands, rounded up to a whole
// part, and one step more if the result was rounded.
pub spec fn Format.has_bound_within(self, carried: Fraction, is_rounded: Bool) -> Bool {
  opaque
  rounding = if is_rounded { parts_per_step } else { 0 }
  is_at_most_ceiling(@error_parts.value() - rounding, carried.scaled(@fraction_bits))
}

// Whether a count of parts is at most this many steps, rounded up to a whole part.
pub spec fn is_at_most_ceiling(parts: Int, steps: Fraction) -> Bool {
  (parts - 1) * steps.bottom < steps.top * parts_per_step
}

// The same, for a result that's only rounded if it has fewer fraction bits than it would in full.
pub spec fn Format.adds_only_rounding_to(self, carried: Fraction, full_bits: Int) -> Bool {
  @has_bound_within(carried, @fraction_bits < full_bits)
}

pub spec fn Format.largest_size(self) -> Fraction { @number(@reach()) }

// (a + e)(b + f) is furthest from ab when all four are as large as they can be.
pub spec fn Format.carried_by_product(self, other: Format) -> Fraction {
  first_order = @largest_size().times(other.bound()).plus(other.largest_size().times(@bound()))
  first_order.plus(@bound().times(other.bound()))
}

// (a + e) / (b - f) is furthest from a / b when b is as small as it can be, and the rest as large.
pub spec fn Format.carried_by_quotient(self, divisor: Format) -> Fraction {
  opaque
  least = divisor.number(max(divisor.min_raw.value(), -divisor.max_raw.value()))
  spread = least.times(@bound()).plus(@largest_size().times(divisor.bound()))
  below = least.times(least.minus(divisor.bound()))
  if below.top > 0 { spread.over(below) } else { whole(0) }  // Such a divisor is refused.
}

// Whether the format's one value is the step that's nearest to a number, and its bound is how far
// off that is, rounded up to a whole part.
pub spec fn Format.is_nearest_to(self, value: Fraction) -> Bool {
  steps = value.scaled(@fraction_bits)
  raw = @min_raw.value()
  @max_raw.value() == raw
    and steps.rounds_to(raw)
    and is_at_most_ceiling(@error_parts.value(), steps.minus(whole(raw)).abs())
}
