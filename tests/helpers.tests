// The inputs and filters that several files test, and ways to declare and feed them.

import fixed { Coefficients, Filter, Fixed, Format, Input, Number, Rounding, Word, number }

pub fn audio() -> Input {
  Input(number("-1"), number("0.9999"), resolution: number("1/32768"), word_limit: 16)
}

pub fn counts() -> Input { Input.whole(0, 4095, word_limit: 16) }

// Returns the two ends of a whole input from low to low + width, times 2^point, under a limit.
pub fn ends_of(low: Int, width: Int, point: i32, limit: Word?) -> List<Fixed> {
  input = Input.whole(low, low + width)
  [low, low + width].map(
    end => input.read(Number.from_int(end)).times_power_of_two(point).limited_to(limit)
  )
}

// Coefficients are written in the order b0, b1, b2, a1, a2.
pub const low_pass = "0.020083 0.040167 0.020083 -1.561018 0.641352"
pub const smoother = "1/8 0 0 -7/8 0"

pub fn parse(coefficients: Str) -> Coefficients<Number> {
  [b0, b1, b2, a1, a2] = coefficients.words().map(text => number(text)) else panic("it takes five")
  Coefficients { b0, b1, b2, a1, a2 }
}

pub fn declare(
  coefficients: Str,
  samples: Format,
  word: Word = 16,
  rounding: Rounding = :down,
) -> Filter {
  Filter(parse(coefficients), samples, word, rounding)
}

pub fn raw_range(filter: Filter) -> Text {
  "{filter.format} from {filter.format.min_raw} to {filter.format.max_raw}"
}

pub fn has_range_of_zero(filter: Filter) -> Bool {
  filter.format.min_raw.is_zero() and filter.format.max_raw.is_zero()
}

pub fn has_bound_up_to(filter: Filter, most: Str) -> Bool {
  filter.error_bound().compare(number(most)) <= 0
}

// Feeds the filter one sample this many times, and returns the last output's raw integer.
pub fn last_raw(edit filter: Filter, sample: Fixed, times: Int) -> Text {
  for _ in 1..times { _ = filter.feed(sample) }
  output = filter.feed(sample)
  expect output.format == filter.format
  "{output.raw}"
}

// The same, but it returns every output's raw integer.
pub fn raws(edit filter: Filter, sample: Fixed, times: Int) -> Text {
  var outputs = List<Text>()
  for _ in 0..times { outputs.push(last_raw(edit filter, sample, 1)) }
  outputs.join(" ")
}

// Feeds the filter each of these readings, and returns the outputs' raw integers.
pub fn raws_for(edit filter: Filter, input: Input, readings: Str) -> Text {
  var outputs = List<Text>()
  for reading in readings.words() {
    outputs.push(last_raw(edit filter, input.read(number(reading)), 1))
  }

  outputs.join(" ")
}
