// Facts about shifts and ranges.

part of format

// Each bit that's dropped makes a range one bit narrower.
proof fn fit_after_shift(
  low: Int,
  high: Int,
  count: Int,
  kept_low: Int,
  kept_high: Int,
  bits: Int,
) {
  require count >= 0,
    bits >= 1,
    is_shifted(low, count, kept_low),
    is_shifted(high, count, kept_high)
  claim fits(kept_low, kept_high, bits) == fits(low, high, bits + count)

  big.exponents_add(2, bits, count)
}

proof fn shifting_narrows(wide: Format, count: Int, low: Int, high: Int, word: Int) {
  spec wide_low = wide.min_raw.value()
  spec wide_high = wide.max_raw.value()

  require count >= 0, word >= 1
  require is_shifted(wide_low, count, low), is_shifted(wide_high, count, high)

  claim low <= high
  claim fits(low, high, word) == fits(wide_low, wide_high, word + count)
  claim word == 1 or fits(low, high, word - 1) == fits(wide_low, wide_high, word + count - 1)

  fit_after_shift(wide_low, wide_high, count, low, high, word)
}
