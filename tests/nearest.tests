// What's special about a filter that rounds to the nearest step. filters.tests has the rest.

import fixed { Input, Rounding, number }
import ./helpers {
  audio, counts, declare, has_bound_up_to, last_raw, low_pass, raw_range, raws, raws_for, smoother,
}

test "a low-pass settles nearer its exact answer" {
  var filter = declare(low_pass, audio().format, 16, :nearest)
  half = audio().read(number("0.5"))
  expect "{filter.feed(half)}" == "0.01007080078125 ± 0.000774 (raw 165, Q2.14)"
  expect raws(edit filter, half, 5) == "751 1725 2869 4030 5109"
  expect last_raw(edit filter, half, 1000 - 6) == "8195"
}

test "an operation rounds down, even on an output that was rounded to the nearest" {
  var filter = declare(smoother, counts().format, 16, :nearest)
  output = filter.feed(counts().read(number("4095")))
  expect "{output}" == "511.875 ± 0.25 (raw 8190, UQ12.4)"
  expect "{output.limited_to(12)}" == "511 ± 1.19 (raw 511, UQ12.0)"
}

test "a smoother's ends are rounded to the nearest, and it can reach them" {
  // The gain is 4/3, so they're -133.3 and 66.7.
  input = Input.whole(-100, 50)
  var filter = declare("1 0 0 -1/4 0", input.format, 9, :nearest)
  expect raw_range(filter) == "Q9.0 from -133 to 67"
  expect last_raw(edit filter, input.read(number("50")), 20) == "67"
  expect last_raw(edit filter, input.read(number("-100")), 20) == "-133"
}

test "a sum that's halfway goes to the larger step" {
  input = Input.whole(-100, 100)
  var filter = declare("1/2 0 0 0 0", input.format, 7, :nearest)
  expect raw_range(filter) == "Q7.0 from -50 to 50" and has_bound_up_to(filter, "0.505")
  expect raws_for(edit filter, input, "3 -3 1 -1") == "2 -1 1 0"

  filter = declare("1/2 0 0 0 0", input.format, 7)
  expect raw_range(filter) == "Q7.0 from -50 to 50"
  expect raws_for(edit filter, input, "3 -3 1 -1") == "1 -2 0 -1"
}

fn copy_in_8_bits(low: Int, high: Int) -> Text {
  samples = Input.whole(low, high).format
  Rounding.all.map(rounding => raw_range(declare("1 0 0 0 0", samples, 8, rounding))).join(", ")
}

test copy_in_8_bits {
  // An end that's rounded up can cost a bit, or save one, or save the sign.
  0, 511   => "UQ9.-1 from 0 to 255, UQ10.-2 from 0 to 128"
  -257, 0  => "Q10.-2 from -65 to 0, Q9.-1 from -128 to 0"
  -1, 1000 => "Q11.-3 from -1 to 125, UQ10.-2 from 0 to 250"
}

test "the accumulator has room for the half step, if there's a shift to add it before" {
  // The whole sum is at most 127, and half a step of 2 takes it past 8 bits.
  samples = Input.whole(0, 127).format
  expect "{declare("1 0 0 0 0", samples, 6).accumulator}" == "Q8.0"
  expect "{declare("1 0 0 0 0", samples, 6, :nearest).accumulator}" == "Q9.0"
  expect "{declare("1 0 0 0 0", samples, 7, :nearest).accumulator}" == "Q8.0"
  expect "{declare("0 0 0 0 0", samples, 16, :nearest).accumulator}" == "Q1.0"
}
