// What `big` lacks.

must only panic explicitly

import big { Integer, Nat, power }

pub fn larger(a: Integer, b: Integer) -> Integer {
  claim result.value() == max(a.value(), b.value())

  if a.compare(b) >= 0 { a } else { b }
}

pub fn smaller(a: Integer, b: Integer) -> Integer {
  claim result.value() == min(a.value(), b.value())

  if a.compare(b) <= 0 { a } else { b }
}

pub fn divide_down(dividend: Integer, divisor: Integer) -> Integer {
  proved require divisor.value() > 0
  claim result.value() * divisor.value()
    <= dividend.value()
    < (result.value() + 1) * divisor.value()

  (dividend.div_rem_floor(divisor) else never).quotient
}

pub fn divide_up(dividend: Integer, divisor: Integer) -> Integer {
  proved require divisor.value() > 0
  claim (result.value() - 1) * divisor.value()
    < dividend.value()
    <= result.value() * divisor.value()
  claim if dividend.value() >= 0 { result.value() >= 0 }

  divide_down(dividend.neg(), divisor).neg()
}

// Returns how many times 2 divides a number. Nat's own `trailing_zeros` has no claims.
pub fn trailing_zeros(number: Nat) -> Size {
  proved require number.value() > 0
  claim number.value() % power(2, result) == 0 and number.value() / power(2, result) % 2 == 1

  length = number.bit_length()
  for count in 0..length {
    invariant number.value() % power(2, count) == 0

    if number.has_bit(count) { return count }
    proof even_quotient_divides(number.value(), power(2, count))
  }

  never
}

proof fn even_quotient_divides(value: Int, divisor: Int) {
  require value >= 0, divisor > 0, value % divisor == 0, value / divisor % 2 != 1
  claim value % (2 * divisor) == 0

  multiple_divides(value, 2 * divisor, value / divisor / 2)
}

pub proof fn multiple_divides(value: Int, divisor: Int, quotient: Int) {
  require divisor > 0, value == quotient * divisor
  claim value % divisor == 0 and value / divisor == quotient

  scaling_keeps_order(quotient, value / divisor, divisor)
}
