// Why a constant has all the bits that its word allows.

part of fixed

proof fn scaled_size(x: Fraction, log2: Int, bits: Int) {
  spec size = x.scaled(bits - log2).abs()

  require x.has_floor_log2(log2)

  claim bits < 0 or power(2, bits) * size.bottom <= size.top
  claim bits < -1 or size.top < power(2, bits + 1) * size.bottom

  first = x.abs().scaled(-log2)
  exact.scalings_combine(x.abs(), -log2, bits)
  prove size == x.abs().scaled(bits - log2)
  if bits >= 0 {
    prove first.top * power(2, bits) * size.bottom == size.top * first.bottom
    mul_monotonic(first.bottom, first.top, power(2, bits) * size.bottom)
    scaling_keeps_order(first.top, 2 * first.bottom, power(2, bits) * size.bottom)
    scaling_keeps_order(power(2, bits) * size.bottom, size.top, first.bottom)
    scaling_keeps_order(power(2, bits + 1) * size.bottom, size.top, first.bottom)
  } else if bits == -1 {
    exact.one_more_bit_doubles(x.abs(), -log2 - 1)
  }
}

// A number doesn't fit with its first 1 just past the word, and does with it under the top bit.
proof fn top_bit_decides(x: Fraction, log2: Int, word: Int) {
  require x.has_floor_log2(log2), word >= 1
  claim not fits_when_rounded(x, word - log2, word)
  claim fits_when_rounded(x, word - 2 - log2, word)

  scaled_size(x, log2, word)
  past = x.scaled(word - log2)
  scaling_keeps_order(past.nearest().abs(), power(2, word), past.bottom)
  prove past.nearest().abs() >= power(2, word)

  scaled_size(x, log2, word - 2)
  under = x.scaled(word - 2 - log2)
  scaling_keeps_order(under.nearest().abs(), power(2, word - 1), under.bottom)
  prove under.nearest().abs() <= power(2, word - 1)
}
