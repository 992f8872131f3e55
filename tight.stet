// What it means for a result's format to give nothing away. Only claims use this.
//
// Each `is_range_of` says that both ends of a range are reached, by values that the operands'
// formats allow. So no narrower range would be true.

part of format

pub spec fn Format.lowest(self) -> Fraction { @number(@min_raw.value()) }

pub spec fn Format.highest(self) -> Fraction { @number(@max_raw.value()) }

pub spec fn Format.nearest_zero(self) -> Fraction {
  @number(min(max(0, @min_raw.value()), @max_raw.value()))
}

// Whether the range is exactly from low to high, each rounded down as a result would be.
pub spec fn Format.spans(self, low: Fraction, high: Fraction) -> Bool {
  @stores(low, @min_raw.value()) and @stores(high, @max_raw.value())
}

// Whether each end of the range is what's stored for one of these results.
pub spec fn Format.ends_are_among(
  self,
  a: Fraction,
  b: Fraction,
  c: Fraction,
  d: Fraction,
) -> Bool {
  (low, high) = (@min_raw.value(), @max_raw.value())
  (@stores(a, low) or @stores(b, low) or @stores(c, low) or @stores(d, low))
    and (@stores(a, high) or @stores(b, high) or @stores(c, high) or @stores(d, high))
}

pub spec fn Format.is_range_of_sum(self, a: Format, b: Format) -> Bool {
  @spans(a.lowest().plus(b.lowest()), a.highest().plus(b.highest()))
}

pub spec fn Format.is_range_of_difference(self, a: Format, b: Format) -> Bool {
  @spans(a.lowest().minus(b.highest()), a.highest().minus(b.lowest()))
}

pub spec fn Format.is_range_of_negation(self, a: Format) -> Bool {
  @spans(a.highest().negated(), a.lowest().negated())
}

pub spec fn Format.is_range_of_product(self, a: Format, b: Format) -> Bool {
  @ends_are_among(
    a.lowest().times(b.lowest()),
    a.lowest().times(b.highest()),
    a.highest().times(b.lowest()),
    a.highest().times(b.highest()),
  )
}

pub spec fn Format.is_range_of_square(self, a: Format) -> Bool {
  least = a.nearest_zero().times(a.nearest_zero())
  @spans(least, a.lowest().times(a.lowest())) or @spans(least, a.highest().times(a.highest()))
}

pub spec fn Format.is_range_of_quotient(self, a: Format, b: Format) -> Bool {
  b.lowest().top != 0
    and b.highest().top != 0
    and @ends_are_among(
      a.lowest().over(b.lowest()),
      a.lowest().over(b.highest()),
      a.highest().over(b.lowest()),
      a.highest().over(b.highest()),
    )
}

pub spec fn Format.is_range_of_magnitude(self, a: Format) -> Bool {
  least = a.nearest_zero().abs()
  @spans(least, a.lowest().abs()) or @spans(least, a.highest().abs())
}

pub spec fn Format.is_range_of_minimum(self, a: Format, b: Format) -> Bool {
  @spans(a.lowest().min(b.lowest()), a.highest().min(b.highest()))
}

pub spec fn Format.is_range_of_maximum(self, a: Format, b: Format) -> Bool {
  @spans(a.lowest().max(b.lowest()), a.highest().max(b.highest()))
}
