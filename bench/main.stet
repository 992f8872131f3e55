// Declares the filters that take longest, and fails if one isn't answered within ten seconds.

import big { Integer }
import fixed { Coefficients, Filter, Input, Number, Word, number }

// Returns a number that's next to this one, with a denominator of over 5,000 digits.
fn lengthened(text: Str, offset: Int) -> Number {
  (top, bottom) = number(text).to_ratio()
  factor = Integer.from_int(10).pow(5000).add_int(offset)
  Number.from_ratio(top.mul(factor.sub_int(1)), bottom.mul(factor)) else panic("it isn't 0")
}

fn is_quick(name: Str, numbers: [Number], word: Word) -> Bool {
  [b0, b1, b2, a1, a2] = numbers else panic("it takes five")
  audio = Input(number("-1"), number("0.9999"), resolution: number("1/32768"), word_limit: 16)
  start = Clock.monotonic()
  answer = "{Filter(Coefficients { b0, b1, b2, a1, a2 }, audio.format, word).format}" catch e {
    "{e}"
  }

  time = Clock.monotonic() - start
  Console.print("{name}, in {time}: {answer}")
  time <= 10s
}

fn main() -> u8 {
  too_slow = "0.0001 0 0 -0.9999999 0".words().map(text => number(text))
  slowest = ["3e-10", "-7e-10", "9e-10", "-1.99994", "0.9999400009"]
  are_quick = [
    is_quick("far past the limit", too_slow, 32),
    is_quick("a double pole at the limit", slowest.map(text => number(text)), 64),
    is_quick(
      "the same, with long coefficients",
      List.filled_by(5, at => lengthened(slowest[at], at + 1)),
      64,
    ),
  ]
  if are_quick.has(false) { 1 } else { 0 }
}
