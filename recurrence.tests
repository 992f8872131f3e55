// Reads five coefficients, in the order b0, b1, b2, a1, a2.
pub fn parse(text: Str) -> Recurrence {
  [b0, b1, b2, a1, a2] = text.words().map(word => Number.parse(word)) else panic("it takes five")
  Recurrence(Coefficients { b0, b1, b2, a1, a2 })
}

fn is_stable(feedback: Str) -> Bool { parse("1 0 0 {feedback}").is_stable() }

test is_stable {
  "0 0"                => true
  "-1.561018 0.641352" => true
  "-0.999999 0"        => true
  // A pole at 1, one at -1, a pair on the circle, and a double one at 1.
  "-1 0"               => false
  "1 0"                => false
  "0.3 1"              => false
  "-2 1"               => false
  // Their product is small, but one of them is 1.
  "-1.5 0.5"           => false
  "0 -1"               => false
}

test "it's stable exactly when its poles are inside the circle" {
  // The poles are u / 4 and v / 4, or else (u ± iv) / 4.
  for u in -6..=6 {
    for v in -6..=6 {
      expect is_stable("{-(u + v)}/4 {u * v}/16") == (u.abs() < 4 and v.abs() < 4)
      expect is_stable("{-2 * u}/4 {u * u + v * v}/16") == (u * u + v * v < 16)
    }
  }
}

test "the sum is the formula, times the denominator" {
  recurrence = parse("1/2 -1/3 5 0.1 -1/7")
  past = Past.at_rest()
    .after(Integer.from_int(2), Integer.from_int(70))
    .after(Integer.from_int(9), Integer.from_int(30))
  expect recurrence.sum(Integer.from_int(8), past) == recurrence.a0.mul_int(4 - 3 + 10 - 3 + 10)
}

fn is_smoother(coefficients: Str) -> Bool { parse(coefficients).is_smoother() }

test is_smoother {
  "1/8 0 0 -7/8 0"  => true
  "1/4 1/2 1/4 0 0" => true
  "1 0 -1 -0.5 0"   => false
  "1 0 0 -0.5 0.01" => false
}
