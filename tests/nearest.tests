// Filters that round to the nearest step, as a user meets them.

import fixed { Filter, Format, Input, Word, number }
import ./filters {
  audio, counts, declare, has_bound_up_to, last_raw, low_pass, parse, raw_range, raws, raws_for,
  smoother,
}

fn nearest(coefficients: Str, samples: Format, word: Word = 16) -> Filter {
  Filter(parse(coefficients), samples, word_limit: word, rounding: :nearest)
}

test "a low-pass reports what a device needs, and settles nearer its exact answer" {
  var filter = nearest(low_pass, audio().format)
  expect filter.rounding is :nearest and declare(low_pass, audio().format).rounding is :down
  expect "{filter.format}" == "Q2.14" and has_bound_up_to(filter, "0.00079")
  expect filter.accumulator.bits == 39 and filter.accumulator.fraction_bits == 36

  half = audio().read(number("0.5"))
  expect "{filter.feed(half)}" == "0.01007080078125 ± 0.000774 (raw 165, Q2.14)"
  expect raws(edit filter, half, 5) == "751 1725 2869 4030 5109"
  expect last_raw(edit filter, half, 1000 - 6) == "8195"
}

test "a smoother's bound allows for half a step" {
  var filter = nearest(smoother, counts().format)
  expect raw_range(filter) == "UQ12.4 from 0 to 65520" and has_bound_up_to(filter, "0.253")

  full = counts().read(number("4095"))
  expect raws(edit filter, full, 3) == "8190 15356 21627"
  expect last_raw(edit filter, full, 297) == "65517"
}

test "an operation rounds down, even on an output that was rounded to the nearest" {
  var filter = nearest(smoother, counts().format)
  output = filter.feed(counts().read(number("4095")))
  expect "{output}" == "511.875 ± 0.25 (raw 8190, UQ12.4)"
  expect "{output.limited_to(12)}" == "511 ± 1.19 (raw 511, UQ12.0)"
}

test "a smoother's ends are rounded to the nearest, and it can reach them" {
  // The gain is 4/3, so they're -133.3 and 66.7.
  input = Input.whole(-100, 50)
  var filter = nearest("1 0 0 -1/4 0", input.format, 9)
  expect raw_range(filter) == "Q9.0 from -133 to 67"
  expect last_raw(edit filter, input.read(number("50")), 20) == "67"
  expect last_raw(edit filter, input.read(number("-100")), 20) == "-133"
}

test "a sum that's halfway goes to the larger step" {
  input = Input.whole(-100, 100)
  var filter = nearest("1/2 0 0 0 0", input.format, 7)
  expect raw_range(filter) == "Q7.0 from -50 to 50" and has_bound_up_to(filter, "0.505")
  expect raws_for(edit filter, input, "3 -3 1 -1") == "2 -1 1 0"

  filter = declare("1/2 0 0 0 0", input.format, 7)
  expect raw_range(filter) == "Q7.0 from -50 to 50"
  expect raws_for(edit filter, input, "3 -3 1 -1") == "1 -2 0 -1"
}

test "with no feedback, the sum is only rounded if the word needs it" {
  var filter = nearest("1/4 1/2 1/4 0 0", counts().format)
  expect "{filter.format} ± {filter.error_bound()}" == "UQ12.2 ± 0"
  expect raws_for(edit filter, counts(), "4095 1 2") == "4095 8191 4099"

  filter = nearest("1/4 1/2 1/4 0 0", counts().format, 12)
  expect "{filter.format}" == "UQ12.0"
  expect raws_for(edit filter, counts(), "4095 1 2") == "1024 2048 1025"
}

fn copy_in_8_bits(low: Int, high: Int) -> Text {
  samples = Input.whole(low, high).format
  "{raw_range(declare("1 0 0 0 0", samples, 8))}, {raw_range(nearest("1 0 0 0 0", samples, 8))}"
}

test copy_in_8_bits {
  // An end that's rounded up can cost a bit, or save one, or save the sign.
  0, 511   => "UQ9.-1 from 0 to 255, UQ10.-2 from 0 to 128"
  -257, 0  => "Q10.-2 from -65 to 0, Q9.-1 from -128 to 0"
  -1, 1000 => "Q11.-3 from -1 to 125, UQ10.-2 from 0 to 250"
}

test "the accumulator has room for the half step, if there's a shift to add it before" {
  // The whole sum is at most 127, and half a step of 2 takes it past 8 bits.
  samples = Input.whole(0, 127).format
  expect "{declare("1 0 0 0 0", samples, 6).accumulator}" == "Q8.0"
  expect "{nearest("1 0 0 0 0", samples, 6).accumulator}" == "Q9.0"
  expect "{nearest("1 0 0 0 0", samples, 7).accumulator}" == "Q8.0"
  expect "{nearest("0 0 0 0 0", samples).accumulator}" == "Q1.0"
}

test "a filter that takes the offset out of counts stops short of 0" {
  var filter = nearest("1 -1 0 -0.995 0", counts().format)
  full = counts().read(number("4095"))
  expect "{filter.format}" == "Q14.2" and raws(edit filter, full, 3) == "16380 16298 16216"
  expect last_raw(edit filter, full, 2997) == "99"
}

test "the refusals are the same" {
  expect nearest("1 0 0 -1.3 0.3", audio().format, 4) fails :unstable
  expect nearest("1 0 0 -0.999999 0", audio().format) fails :unstable_once_stored
  expect nearest("1e-6 0 0 -0.999999 0", audio().format, 32) fails :too_slow
  expect nearest("0.01 0 0 -1.9375 0.98828125", audio().format, 8) fails :does_not_fit

  silent = nearest("0 0 0 -1.9375 0.98828125", audio().format, 8).format
  expect silent.min_raw.is_zero() and silent.max_raw.is_zero()
}
