// Why a constant has all the bits that its word allows.

part of fixed

// A number doesn't fit with its first 1 just past the word, and does with it under the top bit.
proof fn top_bit_decides(x: Fraction, log2: Int, word: Int) {
  require x.has_floor_log2(log2), word >= 1
  claim not fits_when_rounded(x, word - log2, word)
  claim fits_when_rounded(x, word - 2 - log2, word)

  exact.scaled_size(x, log2, word)
  past = x.scaled(word - log2)
  scaling_keeps_order(past.nearest().abs(), power(2, word), past.bottom)

  exact.scaled_size(x, log2, word - 2)
  under = x.scaled(word - 2 - log2)
  scaling_keeps_order(under.nearest().abs(), power(2, word - 1), under.bottom)
  prove under.nearest().abs() <= power(2, word - 1)
}

// How far a number is from a whole number, times its bottom.
spec fn distance(x: Fraction, raw: Int) -> Int { (x.top - raw * x.bottom).abs() }

proof fn equal_is_as_far(x: Fraction, y: Fraction, a: Int, b: Int) {
  require x.equals(y), distance(x, a) <= distance(x, b)
  claim distance(y, a) <= distance(y, b)

  prove distance(x, a) * y.bottom == distance(y, a) * x.bottom
  prove distance(x, b) * y.bottom == distance(y, b) * x.bottom
}

// The distance between two numbers, counted in steps, when one is a whole number of them.
proof fn distance_is_steps(x: Fraction, u: Fraction, raw: Int, bits: Int) {
  spec steps = x.scaled(bits)

  require is_steps(u, bits, raw, 1)

  claim is_steps(x.minus(u).abs(), bits, distance(steps, raw), steps.bottom)

  // Both are counted over one bottom.
  steps_expand(u, bits, raw, 1, steps.bottom)

  // So their difference is too.
  steps_add(x, steps.top, u, raw * steps.bottom, bits, steps.bottom)
  steps_keep_sign(x.minus(u), bits, steps.top - raw * steps.bottom, steps.bottom)
}

proof fn nearer_in_steps(x: Fraction, u: Fraction, a: Int, v: Fraction, b: Int, bits: Int) {
  spec steps = x.scaled(bits)

  require is_steps(u, bits, a, 1), is_steps(v, bits, b, 1), distance(steps, a) <= distance(steps, b)

  claim x.minus(u).abs().is_at_most(x.minus(v).abs())

  distance_is_steps(x, u, a, bits)
  distance_is_steps(x, v, b, bits)
  (near, far) = (x.minus(u).abs(), x.minus(v).abs())
  steps_keep_order(near, distance(steps, a), far, distance(steps, b), bits, steps.bottom)
}

proof fn nearest_is_nearer(x: Fraction, raw: Int, other: Int) {
  require x.rounds_to(raw)
  claim distance(x, raw) <= distance(x, other)
}

// A number that rounds to past a word's end is no further from an even number than from that end.
proof fn even_is_nearer(x: Fraction, raw: Int, end: Int, other: Int, factor: Int) {
  spec finer = Fraction { top: x.top * factor, bottom: x.bottom }

  require factor >= 1, -x.bottom <= x.top - 2 * raw * x.bottom <= x.bottom
  require x.nearest() > end and other <= end * factor or x.nearest() < end and other >= end * factor

  claim distance(finer, 2 * raw * factor) <= distance(finer, other)

  scaling_keeps_order(x.nearest(), end, x.bottom)
  scaling_keeps_order(2 * raw, end, x.bottom)
  scaling_keeps_order(2 * raw, end + 1, x.bottom)
  scaling_keeps_order(0, x.top - 2 * raw * x.bottom, factor)
}

proof fn finer_is_no_nearer(
  x: Fraction,
  bits: Int,
  raw: Int,
  other_bits: Int,
  other: Int,
  word: Int,
) {
  require word >= 1, other_bits > bits, formats.fits(other, other, word)
  require x.scaled(bits).rounds_to(raw), not fits_when_rounded(x, bits + 1, word)
  claim distance(x.scaled(other_bits), raw * power(2, other_bits - bits))
    <= distance(x.scaled(other_bits), other)

  added = other_bits - bits - 1
  factor = power(2, added)
  next = x.scaled(bits + 1)
  end = if next.nearest() >= 0 { power(2, word) - 1 } else { -power(2, word - 1) }
  even_is_nearer(next, raw, end, other, factor)
  exact.scalings_combine(x, bits + 1, added)
  equal_is_as_far(next.scaled(added), x.scaled(other_bits), 2 * raw * factor, other)
}

internal proof fn full_constant_is_nearest(x: Fraction, a: Fixed, b: Fixed, word: Int) {
  spec bits = a.format.fraction_bits
  spec raw = a.raw.value()

  require word >= 1, formats.fits(b.raw.value(), b.raw.value(), word), a.exact == x
  require x.scaled(bits).rounds_to(raw)
  require a.format.is_exact() or not fits_when_rounded(x, bits + 1, word)

  claim x.minus(a.stored()).abs().is_at_most(x.minus(b.stored()).abs())

  finest = max(bits, b.format.fraction_bits)
  mine = raw * power(2, finest - bits)
  other = b.raw.value() * power(2, finest - b.format.fraction_bits)
  if a.format.is_exact() {
    prove x.minus(a.stored()).top == 0
  } else {
    if finest == bits {
      nearest_is_nearer(x.scaled(bits), raw, other)
    } else {
      finer_is_no_nearer(x, bits, raw, finest, other, word)
    }

    widening_keeps_number(a.format, raw, finest)
    widening_keeps_number(b.format, b.raw.value(), finest)
    nearer_in_steps(x, a.stored(), mine, b.stored(), other, finest)
  }
}
