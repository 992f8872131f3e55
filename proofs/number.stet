// Facts about the size of a number.

part of number

spec fn has_bit_length(value: Int, length: Int) -> Bool {
  length >= 1 and power(2, length - 1) <= value < power(2, length)
}

// The difference of two bit lengths is the right exponent, or one too high.
proof fn lengths_estimate_log2(x: Fraction, top_bits: Int, bottom_bits: Int) {
  spec estimate = top_bits - bottom_bits
  spec size = x.scaled(-estimate)

  require x.top == 0 or has_bit_length(x.top, top_bits), has_bit_length(x.bottom, bottom_bits)

  claim x.top == 0
    or x.has_floor_log2(if size.top >= size.bottom { estimate } else { estimate - 1 })

  if x.top != 0 {
    length = max(top_bits, bottom_bits)
    shifting_adds_length(x.top, top_bits, length - top_bits)
    shifting_adds_length(x.bottom, bottom_bits, length - bottom_bits)
    prove has_bit_length(size.top, length) and has_bit_length(size.bottom, length)
    exact.one_more_bit_doubles(x, -estimate)
  }
}

proof fn shifting_adds_length(value: Int, length: Int, count: Int) {
  require has_bit_length(value, length), count >= 0
  claim has_bit_length(value * power(2, count), length + count)

  big.exponents_add(2, length, count)
  big.exponents_add(2, length - 1, count)
  scaling_keeps_order(value, power(2, length), power(2, count))
  mul_monotonic(power(2, length - 1), value, power(2, count))
}
