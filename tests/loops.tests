// What the README says about loops that feed a result back in. Every filter here is stable.

import fixed { Fixed, Format, Input, Word, number }
import ./helpers { audio, declare, raws }

fn sample(word: Word = 16) -> Fixed { audio().read(number("0.37")).limited_to(word) }

fn constant(value: Str, word: Word = 16) -> Fixed { Fixed.constant(number(value), word) }

fn summary(y: Fixed) -> Text { "{y.format} ± {y.error_bound().round_to_digits(2, :up)}" }

fn first_order(keep: Str, gain: Str, word: Word, samples: Int) -> Text {
  (kept, added) = (constant(keep, word), sample(word).mul(constant(gain, word)))
  var y = constant("0", word)
  for _ in 0..samples { y = y.mul(kept).add(added) }
  summary(y)
}

test first_order {
  // It settles.
  "7/8", "1/8", 16, 200       => "Q1.15 ± 0.00045"
  "7/8", "1/8", 16, 1000      => "Q1.15 ± 0.00045"
  // In so small a word, rounding down adds more to the range than the filter takes away.
  "255/256", "1/256", 8, 200  => "Q2.6 ± 1.6"
  "255/256", "1/256", 8, 1000 => "Q14.-6 ± 9800"
}

// The same filter as the one that keeps 7/8, with y written twice.
fn toward_sample(y: Fixed) -> Fixed { y.add(sample().sub(y).times_power_of_two(-3)) }

fn with_y_twice(samples: Int) -> Text {
  var y = constant("0")
  for _ in 0..samples { y = toward_sample(y) }
  summary(y)
}

test with_y_twice {
  50  => "Q10.6 ± 0.67"
  200 => "Q35.-19 ± 150000000"
}

fn clamped(samples: Int) -> Text {
  var y = constant("0")
  for _ in 0..samples { y = toward_sample(y).max(constant("-1")).min(constant("1")) }
  summary(y)
}

// A clamp holds the range, but not the error bound.
test clamped {
  50  => "Q2.14 ± 0.12"
  200 => "Q2.14 ± 5600000"
}

fn second_order(first: Str, second: Str, gain: Str, samples: Int) -> Text {
  var y = constant("0"), before = constant("0")
  for _ in 0..samples {
    feedback = y.mul(constant(first)).add(before.mul(constant(second)))
    before = y
    y = feedback.add(sample().mul(constant(gain)))
  }

  summary(y)
}

test second_order {
  // Both poles are at 0.75, but the sizes of the feedback's coefficients add up to more than 1.
  "1.5", "-0.5625", "0.0625", 20 => "Q15.1 ± 17"
  "1.5", "-0.5625", "0.0625", 50 => "Q40.-24 ± 2400000000"
  // These add up to less than 1, so it settles.
  "0.5", "-0.25", "0.25", 200    => "Q1.15 ± 0.0002"
  "0.5", "-0.25", "0.25", 1000   => "Q1.15 ± 0.0002"
}

fn near_five() -> Input {
  Input(number("4.75"), number("5.25"), resolution: number("0.001"), word_limit: 16)
}

// Returns y = x - 0.5 y after this many readings of 5.
fn ringing(passes: Int) -> Fixed {
  x = near_five().read(number("5"))
  var y = constant("0")
  for _ in 0..passes { y = x.sub(y.mul(constant("0.5"))) }
  y
}

test "the format that a loop settles on may not hold its first passes" {
  expect [1, 2, 3].map(pass => "{ringing(pass).value()} {ringing(pass).format}").join(", ")
    == "5 UQ3.10, 2.5 UQ2.11, 3.75 UQ3.12"

  settled = ringing(200).format
  expect "{settled}" == "UQ2.14" and ringing(201).format == settled
  expect settled.max_value().compare(number("4")) < 0
}

test "the same formula as a declared filter has one format that holds them all" {
  var filter = declare("1 0 0 0.5 0", near_five().format)
  expect "{filter.format}" == "Q4.12"
  expect raws(edit filter, near_five().read(number("5")), 3) == "20480 10240 15360"
}

test "a loop with small feedback may cycle between formats" {
  x = Input.whole(1000, 2000, word_limit: 12).read(number("1500"))
  (added, kept) = (x.mul(constant("0.556", 12)), constant("-0.444", 12))
  var y = constant("0", 12)
  var formats = List<Format>()
  for _ in 0..10_000 {
    y = added.add(y.mul(kept))
    formats.push(y.format)
  }

  expect formats.last_items(2)
      .map(format => "{format} from {format.min_raw} to {format.max_raw}")
      .join(", ")
    == "UQ11.1 from 154 to 2155, UQ11.1 from 153 to 2154"

  // A format depends only on the one before, so this goes on for ever.
  expect formats[9_999] == formats[9_997]
}

test "a long running total loses its readings" {
  reading = audio().read(number("0.001"))
  var total = Fixed.constant(number("0"))
  for _ in 0..10_000 { total = total.add(reading) }
  expect "{total}" == "0 ± 2270 (raw 0, Q15.1)"
}
