// What `big` lacks.

must only panic explicitly

import big { Integer }

pub fn larger(a: Integer, b: Integer) -> Integer {
  claim result.value() == max(a.value(), b.value())

  if a.compare(b) >= 0 { a } else { b }
}

pub fn smaller(a: Integer, b: Integer) -> Integer {
  claim result.value() == min(a.value(), b.value())

  if a.compare(b) <= 0 { a } else { b }
}

pub fn divide_down(dividend: Integer, divisor: Integer) -> Integer {
  proved require divisor.value() > 0
  claim result.value() * divisor.value()
    <= dividend.value()
    < (result.value() + 1) * divisor.value()

  (dividend.div_rem_floor(divisor) else never).quotient
}

pub fn divide_up(dividend: Integer, divisor: Integer) -> Integer {
  proved require divisor.value() > 0
  claim (result.value() - 1) * divisor.value()
    < dividend.value()
    <= result.value() * divisor.value()
  claim if dividend.value() >= 0 { result.value() >= 0 }

  divide_down(dividend.neg(), divisor).neg()
}
