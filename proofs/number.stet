// Facts about the size of a number, and about where its bits end.

part of number

spec fn has_bit_length(value: Int, length: Int) -> Bool {
  length >= 1 and power(2, length - 1) <= value < power(2, length)
}

// The difference of two bit lengths is the right exponent, or one too high.
proof fn lengths_estimate_log2(x: Fraction, top_bits: Int, bottom_bits: Int) {
  spec estimate = top_bits - bottom_bits
  spec size = x.scaled(-estimate)

  require x.top == 0 or has_bit_length(x.top, top_bits), has_bit_length(x.bottom, bottom_bits)

  claim x.top == 0
    or x.has_floor_log2(if size.top >= size.bottom { estimate } else { estimate - 1 })

  if x.top != 0 {
    length = max(top_bits, bottom_bits)
    shifting_adds_length(x.top, top_bits, length - top_bits)
    shifting_adds_length(x.bottom, bottom_bits, length - bottom_bits)
  }
}

proof fn shifting_adds_length(value: Int, length: Int, count: Int) {
  require has_bit_length(value, length), count >= 0
  claim has_bit_length(value * power(2, count), length + count)
}

// A bottom below 2^length has fewer factors of 2 than that, so more of them on top don't help.
proof fn twos_run_out(top: Int, bottom: Int, places: Int, quotient: Int, length: Int) {
  require 0 < bottom < power(2, length), top * power(2, places) == quotient * bottom
  claim top * power(2, length) % bottom == 0
  decreases max(places, 0)

  // Each factor of 2 on top cancels one in the quotient, or else one in the bottom.
  if places > 0 and quotient % 2 == 0 {
    twos_run_out(top, bottom, places - 1, quotient / 2, length)
  } else if places > 0 {
    prove bottom % 2 == 0
    twos_run_out(top, bottom / 2, places - 1, quotient, length - 1)
  }
}

proof fn bottom_has_enough_bits(x: Fraction, places: Int, length: Int) {
  require x.bottom < power(2, length), length >= 0
  claim if x.scaled(places).is_whole() { x.scaled(length).is_whole() }

  steps = x.scaled(places)
  if steps.is_whole() {
    twos_run_out(x.top, x.bottom, places, steps.top / steps.bottom * power(2, -places), length)
  }
}

proof fn odd_part_is_left(x: Fraction, places: Int, raw: Int, spare: Int) {
  require x.scaled(places).equals(whole(raw)), spare >= 0
  require raw.abs() % power(2, spare) == 0, raw.abs() / power(2, spare) % 2 == 1
  claim x.scaled(places - spare).is_odd()

  odd = if raw < 0 { -(raw.abs() / power(2, spare)) } else { raw / power(2, spare) }
  exact.scalings_combine(x, places, -spare)
  exact.equals_is_transitive(x.scaled(places - spare), x.scaled(places).scaled(-spare), whole(odd))
}
