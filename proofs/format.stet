// Facts about errors, shifts and ranges.

part of format

pub proof fn equal_is_as_near(x: Fraction, y: Fraction, raw: Int, error: Int) {
  require x.equals(y), is_near(x, raw, error)
  claim is_near(y, raw, error)

  x_gap = (x.top - raw * x.bottom) * parts_per_step
  mul_monotonic(x_gap, error * x.bottom, y.bottom)
}

pub proof fn ceilings_agree(x: Fraction, y: Fraction, count: Int) {
  require x.equals(y), is_at_most_ceiling(count, y)
  claim is_at_most_ceiling(count, x)
}

// Each bit that's dropped makes a range one bit narrower.
proof fn fit_after_shift(
  low: Int,
  high: Int,
  count: Int,
  kept_low: Int,
  kept_high: Int,
  bits: Int,
) {
  require count >= 0,
    bits >= 1,
    is_shifted(low, count, kept_low),
    is_shifted(high, count, kept_high)
  claim fits(kept_low, kept_high, bits) == fits(low, high, bits + count)

  big.exponents_add(2, bits, count)
}

proof fn shifting_narrows(wide: Format, count: Int, low: Int, high: Int, word: Int) {
  spec wide_low = wide.min_raw.value()
  spec wide_high = wide.max_raw.value()

  require count >= 0, word >= 1
  require is_shifted(wide_low, count, low), is_shifted(wide_high, count, high)

  claim low <= high
  claim fits(low, high, word) == fits(wide_low, wide_high, word + count)
  claim word == 1 or fits(low, high, word - 1) == fits(wide_low, wide_high, word + count - 1)

  fit_after_shift(wide_low, wide_high, count, low, high, word)
}

// If top / bottom is odd after this many places, they leave no remainder, and none of them is
// spare.
proof fn odd_quotient_is_whole(ratio: Fraction, top: Int, bottom: Int, places: Int) {
  require bottom != 0, ratio.top * bottom == top * ratio.bottom, ratio.scaled(places).is_odd()
  claim top * power(2, places) % bottom == 0
  claim if bottom.abs() == 1 { places <= 0 }

  quotient = ratio.scaled(places).nearest() * power(2, -places)
  prove top * power(2, places) == quotient * bottom
}

proof fn every_raw_is_a_multiple(format: Format, factor: Int, bits: Int, divisor: Int) {
  require divisor != 0, factor * power(2, bits) % divisor == 0
  require factor == 1 or format.min_raw.value() == factor and format.max_raw.value() == factor
  claim format.are_multiples(bits, divisor)
}
