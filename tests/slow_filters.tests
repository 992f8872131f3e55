// Filters whose poles are close to the unit circle, as a user meets them.

import big { Integer }
import fixed { Rounding, number }
import ./helpers { audio, counts, declare, has_bound_up_to, last_raw, raw_range, raws }
import ./model { Ratio, ratio }

test "a smoother with a pole at 0.9999 is accepted in 16 bits" {
  (rounding, bound, first, thousandth) =
    each((Rounding.down, "0.712", "0 0 0", "0"), (Rounding.nearest, "0.404", "1 2 3", "1000"))
  var filter = declare("0.0001 0 0 -0.9999 0", audio().format, 16, rounding)
  expect raw_range(filter) == "Q2.14 from -17896 to 17894" and has_bound_up_to(filter, bound)
  expect filter.accumulator.bits == 46 and filter.accumulator.fraction_bits == 44

  half = audio().read(number("0.5"))
  expect raws(edit filter, half, 3) == first
  expect last_raw(edit filter, half, 1000 - 3) == thousandth
}

test "an offset remover with a pole at 0.9999 is accepted in 16 bits" {
  (rounding, first, thousandth) = each(
    (Rounding.down, "16380 16378 16376", "14382"),
    (Rounding.nearest, "16380 16379 16378", "15381"),
  )
  var filter = declare("1 -1 0 -0.9999 0", counts().format, 16, rounding)
  full = counts().read(number("4095"))
  expect "{filter.format}" == "Q14.2" and raws(edit filter, full, 3) == first
  expect last_raw(edit filter, full, 1000 - 3) == thousandth
}

test "the slowest smoother that a signed 16-bit word holds is accepted" {
  set_time_limit(120s)
  rounding = each(Rounding.all)
  var filter = declare("1/32768 0 0 -32767/32768 0", audio().format, 16, rounding)
  expect raw_range(filter) == "Q1.15 from -32768 to 32765"
  expect filter.accumulator.bits == 31 and filter.accumulator.fraction_bits == 30
  if rounding is :nearest {
    expect raws(edit filter, audio().read(number("0.75")), 3) == "1 2 3"
  }
}

test "a 50 Hz hum notch with a Q of 30 at 48 kHz is accepted in 32 bits" {
  set_time_limit(120s)
  notch = "0.999890929598 -1.9997390272 0.999890929598 -1.9997390272 0.999781859196"
  var filter = declare(notch, audio().format, 32)
  expect "{filter.format}" == "Q3.29" and has_bound_up_to(filter, "0.00313")
  expect filter.format.min_value().compare(number("-2.33")) > 0
  expect filter.format.max_value().compare(number("2.33")) < 0
  expect filter.accumulator.bits == 66 and filter.accumulator.fraction_bits == 61

  half = audio().read(number("0.5"))
  expect raws(edit filter, half, 3) == "268406177 268347627 268289093"
  expect last_raw(edit filter, half, 1000 - 3) == "266389923"
}

test "a double pole at 0.99996 is accepted in 48 bits" {
  set_time_limit(120s)
  var filter = declare("1.6e-9 0 0 -1.99992 0.9999200016", audio().format, 48)
  expect "{filter.format}" == "Q2.46" and has_bound_up_to(filter, "0.0000267")
  expect raws(edit filter, audio().read(number("0.5")), 3) == "56294 168878 337747"
}

test "a filter that's far past the limit is refused without a long wait" {
  set_time_limit(30s)
  expect declare("0.0001 0 0 -0.9999999 0", audio().format, 32) fails :too_slow
}

test "being too slow comes before not fitting" {
  set_time_limit(120s)

  // Rounding alone takes each past the word, since its gain is over a hundred million.
  expect declare("1 0 0 -1.99984 0.9998400064", audio().format, 27) fails :does_not_fit
  expect declare("1 0 0 -1.99984 0.9999999", audio().format, 27) fails :too_slow
}

// Returns this many ten-billionths, very nearly, as a fraction over 10^4998 + offset.
fn long(parts: Int, offset: Int) -> Text {
  bottom = Integer.from_int(10).pow(4998).add_int(offset)
  top = Ratio { top: bottom, bottom: Integer.from_int(10).pow(10) }.mul(ratio(parts)).raw(0)
  "{top}/{bottom}"
}

test "the slowest filter with the longest coefficients is as tight as with short ones" {
  set_time_limit(120s)
  forward = "{long(3, 1)} {long(-7, 3)} {long(9, 7)}"
  feedback = "{long(-19_999_400_000, 9)} {long(9_999_400_009, 11)}"
  filter = declare("{forward} {feedback}", audio().format, 64)
  short = declare("3e-10 -7e-10 9e-10 -1.99994 0.9999400009", audio().format, 64)
  expect raw_range(filter) == raw_range(short)
  expect filter.error_bound().round_to_digits(9, :up) == short.error_bound().round_to_digits(9, :up)
}
