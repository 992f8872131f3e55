// What `big` lacks.

part proofs/integers

must only panic explicitly

import big { Integer, Nat, power }

pub fn larger(a: Integer, b: Integer) -> Integer {
  claim result.value() == max(a.value(), b.value())

  if a.compare(b) >= 0 { a } else { b }
}

pub fn smaller(a: Integer, b: Integer) -> Integer {
  claim result.value() == min(a.value(), b.value())

  if a.compare(b) <= 0 { a } else { b }
}

// Returns the fewest bits that hold a range in two's complement.
pub fn signed_bits(low: Integer, high: Integer) -> Size {
  proved require low.value() <= high.value()
  claim result >= 1 and -power(2, result - 1) <= low.value() and high.value() < power(2, result - 1)
  claim result == 1 or low.value() < -power(2, result - 2) or high.value() >= power(2, result - 2)

  // Two's complement reaches one further below 0 than above it.
  1 + larger(low.neg().sub_int(1), high).magnitude.bit_length()
}

pub fn divide_down(dividend: Integer, divisor: Integer) -> Integer {
  proved require divisor.value() > 0
  claim result.value() * divisor.value()
    <= dividend.value()
    < (result.value() + 1) * divisor.value()

  (dividend.div_rem_floor(divisor) else never).quotient
}

pub fn divide_up(dividend: Integer, divisor: Integer) -> Integer {
  proved require divisor.value() > 0
  claim (result.value() - 1) * divisor.value()
    < dividend.value()
    <= result.value() * divisor.value()
  claim if dividend.value() >= 0 { result.value() >= 0 }

  divide_down(dividend.neg(), divisor).neg()
}

// Returns a multiple of both numbers. It's the least one if either divides the other, as powers of
// two or of ten do.
pub fn common_multiple(a: Integer, b: Integer) -> Integer {
  proved require a.value() > 0, b.value() > 0
  claim result.value() > 0 and result.value() % a.value() == 0 and result.value() % b.value() == 0

  (most, least) = (larger(a, b), smaller(a, b))
  if divide_down(most, least).mul(least).compare(most) == 0 { most } else { a.mul(b) }
}

// Returns how many times 2 divides a number. Nat's own `trailing_zeros` has no claims.
pub fn trailing_zeros(number: Nat) -> Size {
  proved require number.value() > 0
  claim number.value() % power(2, result) == 0 and number.value() / power(2, result) % 2 == 1

  length = number.bit_length()
  for count in 0..length {
    // The bits so far were all 0.
    invariant number.value() % power(2, count) == 0

    if number.has_bit(count) { return count }
  }

  never
}
