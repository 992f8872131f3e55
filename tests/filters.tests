// Declared filters, as a user meets them.

import fixed { Coefficients, Filter, Format, Input, Word, number }

pub const low_pass = "0.020083 0.040167 0.020083 -1.561018 0.641352"
const smoother = "1/8 0 0 -7/8 0"

pub fn audio() -> Input {
  Input(number("-1"), number("0.9999"), resolution: number("1/32768"), word_limit: 16)
}

pub fn counts() -> Input { Input.whole(0, 4095, word_limit: 16) }

// The coefficients are in the order b0, b1, b2, a1, a2.
pub fn declare(coefficients: Str, samples: Format, word: Word = 16) -> Filter {
  [b0, b1, b2, a1, a2] = coefficients.words().map(text => number(text)) else panic("it takes five")
  Filter(Coefficients { b0, b1, b2, a1, a2 }, samples, word_limit: word)
}

fn has_bound_up_to(filter: Filter, most: Str) -> Bool {
  filter.error_bound().compare(number(most)) <= 0
}

fn raw_range(filter: Filter) -> Text {
  "{filter.format} from {filter.format.min_raw} to {filter.format.max_raw}"
}

test "a low-pass reports what a device needs before any sample" {
  filter = declare(low_pass, audio().format)
  Coefficients { b0, b1, b2, a1, a2 } = filter.coefficients
  expect [b0, b1, b2, a1, a2].map(stored => "{stored.raw} {stored.format}").join(", ")
    == "42117 UQ-5.21, 42118 UQ-4.20, 42117 UQ-5.21, -25576 Q2.14, 42032 UQ0.16"
  expect "{filter.format}" == "Q2.14" and filter.format.word_limit == 16
  expect filter.format.min_value().compare(number("-1.12")) > 0
  expect filter.format.max_value().compare(number("1.12")) < 0
  expect has_bound_up_to(filter, "0.00121")
  expect filter.accumulator.bits == 39 and filter.accumulator.fraction_bits == 36
}

test "a filter can be declared on another's output" {
  second = declare(low_pass, declare(low_pass, audio().format).format)
  expect "{second.format}" == "Q2.14" and has_bound_up_to(second, "0.0026")
}

test "a smoother's range is its samples' range times its gain" {
  filter = declare(smoother, counts().format)
  expect raw_range(filter) == "UQ12.4 from 0 to 65520" and has_bound_up_to(filter, "0.505")
  expect filter.accumulator.bits == 20 and filter.accumulator.fraction_bits == 7
  expect raw_range(declare(smoother, audio().format)) == "Q1.15 from -32768 to 32765"

  // The range is widened to include 0, and both its ends are rounded down.
  expect raw_range(declare("1 0 0 -1/4 0", Input.whole(90, 100).format, 8)) == "UQ8.0 from 0 to 133"
  expect raw_range(declare("1 0 0 -1/4 0", Input.whole(-50, -9).format, 8)) == "Q8.0 from -67 to 0"
}

test "with no feedback, the output has no more fraction bits than the whole sum" {
  filter = declare("1/4 1/2 1/4 0 0", counts().format)
  expect "{filter.format} ± {filter.error_bound()}" == "UQ12.2 ± 0"
  expect "{declare("1/4 1/2 1/4 0 0", counts().format, 12).format}" == "UQ12.0"

  // A sum that just fits has no rounding to allow for.
  expect raw_range(declare("-1 0 0 0 0", Input.whole(-127, 128).format, 8))
    == "Q8.0 from -128 to 127"
}

fn on_audio(coefficients: Str, word: Word) -> Text {
  "{declare(coefficients, audio().format, word).format}" catch problem { "{problem}" }
}

test on_audio {
  "1 0 0 -1 0", 16                  => "the filter is unstable as given: a pole is on or outside the unit circle"
  "0.001 0 0 -0.999 0", 8           => "the filter is unstable once its coefficients are stored in the word"
  "0.01 0 0 -1.9375 0.98828125", 8  => "no binary point lets the filter's range fit the word"
  "0.01 0 0 -1.9375 0.98828125", 16 => "Q4.12"
  "1e-4 0 0 -0.9999 0", 32          => "Q2.30"
  "1e-6 0 0 -0.999999 0", 32        => "the filter is too slow to work out its range: a pole's size is above 0.999"
}

test "a refusal gives the first reason that applies" {
  // It would be stable once stored.
  expect declare("1 0 0 -1.3 0.3", audio().format, 4) fails :unstable

  // It's too slow as well.
  expect declare("1 0 0 -0.999999 0", audio().format) fails :unstable_once_stored
}
