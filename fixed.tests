// A value of a whole input from low to high.
fn count(value: Int, low: Int, high: Int, word_limit: Word? = none) -> Fixed {
  Input.whole(low, high, word_limit).read(Number.from_int(value))
}

fn limited(value: Int, low: Int, high: Int, word: Word) -> Text {
  "{count(value, low, high).limited_to(word)}"
}

test limited {
  255, 0, 255, 8     => "255 ± 0 (raw 255, UQ8.0)"
  255, 0, 255, 64    => "255 ± 0 (raw 255, UQ8.0)"
  255, 0, 256, 8     => "254 ± 1 (raw 127, UQ9.-1)"
  -128, -128, 127, 8 => "-128 ± 0 (raw -128, Q8.0)"
  -1, -128, 127, 5   => "-8 ± 7 (raw -1, Q8.-3)"
  127, -128, 127, 1  => "0 ± 127 (raw 0, Q8.-7)"
  96, 96, 98, 3      => "96 ± 2 (raw 6, UQ7.-4)"
}

test "dropped bits add to the error that was already there" {
  reading = Input(number("0"), number("3"), number("1/16")).read(number("1.7"))
  expect reading.limited_to(4).error_bound() == number("7/32")  // 1/32 + 3/16
}

test "lifting the limit doesn't bring bits back" {
  lifted = count(255, 0, 256).limited_to(8).limited_to(none)
  expect "{lifted}" == "254 ± 1 (raw 127, UQ9.-1)" and lifted.format.word_limit is none
}

// A value of an input from low to high, rounded to its resolution.
fn measured(value: Str, low: Str, high: Str, resolution: Str, word_limit: Word? = none) -> Fixed {
  Input(number(low), number(high), number(resolution), word_limit).read(number(value))
}

test "a sum lines up the binary points and grows by what its range needs" {
  sum = count(100, 0, 200).add(measured("0.3", "-1", "1", "1/8"))
  expect "{sum}" == "100.25 ± 0.0625 (raw 802, Q9.3)"
  expect "{count(100, 0, 100).add(count(27, 0, 27))}" == "127 ± 0 (raw 127, UQ7.0)"
}

test "a sum sheds a bit only once it outgrows the word" {
  expect "{count(3, 0, 200, 8).add(count(4, 0, 55))}" == "7 ± 0 (raw 7, UQ8.0)"
  expect "{count(3, 0, 200, 8).add(count(4, 0, 56))}" == "6 ± 1 (raw 3, UQ9.-1)"
}

test "a difference is limited once, and not also when its right side is negated" {
  expect "{count(255, 255, 255, 8).sub(count(3, 0, 255, 8))}" == "252 ± 0 (raw 252, UQ8.0)"
}

test "the most negative value can be negated" {
  expect "{count(-128, -128, 127).neg()}" == "128 ± 0 (raw 128, Q9.0)"
  expect "{count(-128, -128, 127, 8).neg()}" == "128 ± 1 (raw 64, Q9.-1)"
}

test "adding zero changes nothing, even if a step is more than 1" {
  coarse = count(1000, 0, 1000).limited_to(4)
  expect count(0, 0, 0).add(coarse).format == coarse.format
  expect coarse.sub(count(0, 0, 0)).format == coarse.format
}

test "a result has the larger word limit" {
  expect count(1, 0, 1, 8).add(count(1, 0, 1, 16)).format.word_limit == 16
  expect count(1, 0, 1, 16).add(count(1, 0, 1, 8)).format.word_limit == 16
  expect count(1, 0, 1).add(count(1, 0, 1, 8)).format.word_limit == 8
  expect count(1, 0, 1).add(count(1, 0, 1)).format.word_limit is none
}

test "an operand with no limit takes the other's, however small" {
  product = count(123_456, 0, 1_000_000).mul(Fixed.constant(number("0.1"), 8))
  expect "{product}" == "12288 ± 610 (raw 24, UQ17.-9)" and product.format.word_limit == 8
}

test "with no limit, a result can outgrow any machine word" {
  largest = count(Int.max_value(), Int.min_value(), Int.max_value())
  expect "{largest.add(largest).raw}" == "18446744073709551614"
}

test "a product has the fraction bits of both operands" {
  product = measured("1.5", "-2", "2", "1/4").mul(measured("-0.375", "-1", "3", "1/8"))
  expect product.value() == number("-0.5625") and "{product.format}" == "Q4.5"
  expect product.error_bound() == number("65/128")  // 2/16 + 3/8 + 1/8 * 1/16
}

test "a product is as wide as its range, and not as its operands' words" {
  expect "{count(5, 0, 5).mul(count(3, 0, 3))}" == "15 ± 0 (raw 15, UQ4.0)"
}

test "minus one times minus one doesn't overflow Q1.15" {
  minus_one = count(-32768, -32768, 32767, 16).times_power_of_two(-15)
  expect "{minus_one}" == "-1 ± 0 (raw -32768, Q1.15)"
  expect "{minus_one.mul(minus_one)}" == "1 ± 0.0000611 (raw 16384, Q2.14)"
}

test "a square needs no sign" {
  x = count(-3, -10, 15)
  expect "{x.mul(x)}" == "9 ± 0 (raw 9, Q9.0)"
  expect "{x.square()}" == "9 ± 0 (raw 9, UQ8.0)"
  expect count(-3, -4, -2).square().format.min_value() == number("4")
}

test "a power of two scales the error along with the value" {
  expect "{measured("1", "0", "1", "1/2").times_power_of_two(4)}" == "16 ± 4 (raw 2, UQ5.-3)"
}

test "a quotient fills the word, and is rounded down" {
  third = count(1, 1, 1, 8).div(count(3, 1, 7))
  expect "{third}" == "0.328125 ± 0.00782 (raw 42, UQ1.7)"
  expect "{count(1, 1, 1, 8).div(count(-3, -7, -1))}" == "-0.3359375 ± 0.00782 (raw -43, Q1.7)"
}

test "a divisor that may be zero is refused, whatever its value" {
  dividend = count(1, 0, 1, 16)
  expect dividend.div(count(5, each(-5, 0), 5)) fails DivisorMayBeZero {}

  // It's never stored as 0, but its error bound reaches that far.
  near_zero = measured("4", "2", "4", "1").sub(measured("1", "0", "1", "1"))
  expect near_zero.format.min_value() == number("1")
  expect dividend.div(near_zero) fails DivisorMayBeZero {}
}

test "a quotient needs a word limit, unless its divisor is a power of two" {
  expect count(6, 0, 9).div(count(3, 3, 3)) fails NeedsWordLimit {}
  expect "{count(6, 0, 9).div(Fixed.constant(number("-4")))}" == "-1.5 ± 0 (raw -6, Q3.2)"
}

test "a power of two divides exactly, however it was worked out" {
  two = Fixed.constant(number("2"))
  four = each(two.add(two), count(4, 4, 4))
  expect "{count(6, 0, 9, each(none, 16)).div(four)}" == "1.5 ± 0 (raw 6, UQ2.2)"
}

test "a quotient of two constants is exact if it ends" {
  expect "{count(-9, -9, -9, each(none, 16)).div(count(6, 6, 6))}" == "-1.5 ± 0 (raw -3, Q2.1)"
}

test "of two constants, only the dividend has to be exact to divide evenly" {
  three = Fixed.constant(number("3"))
  nearly_three = Fixed.constant(number("2.9"), 2).limited_to(none)
  expect "{three.div(nearly_three)}" == "1 ± 0.0345 (raw 1, UQ1.0)"
  expect nearly_three.div(three) fails NeedsWordLimit {}
}

test "a constant that's rounded to a power of two divides evenly" {
  nearly_four = Fixed.constant(number("-3.9"), 2).limited_to(none)
  expect "{count(6, 0, 9).div(nearly_four)}" == "-1.5 ± 0.0577 (raw -6, Q3.2)"
}

test "a divisor that varies needs a word limit, even if none of its values leaves a remainder" {
  expect Fixed.constant(number("6")).div(count(each(1..=3), 1, 3)) fails NeedsWordLimit {}
}

test "zero over anything is still exactly zero, and leaves a sum alone" {
  zero = count(0, 0, 0, each(none, 16)).div(count(3, 1, 7))
  expect "{count(200, 0, 255).add(zero)}" == "200 ± 0 (raw 200, UQ8.0)"
}

test "a magnitude drops the sign bit, so the most negative value still fits" {
  expect "{count(-128, -128, 127, 8).abs()}" == "128 ± 0 (raw 128, UQ8.0)"
}

test "min and max narrow the range" {
  x = measured("-3.3", "-100", "100", "1/4")
  clamped = x.max(Fixed.constant(number("0"))).min(Fixed.constant(number("10")))
  expect "{clamped}" == "0 ± 0.125 (raw 0, UQ4.2)"
}

test "a divisor can be kept away from zero with max" {
  divisor = count(0, 0, 100, 8).max(Fixed.constant(number("2")))
  expect count(1, 0, 1).div(divisor).value() == number("0.5")
}

test "a divisor's max has to clear the error bound that it keeps" {
  (one, reading) = (Fixed.constant(number("1")), measured("5", "0", "10", "1", 16))
  expect one.div(reading.max(Fixed.constant(number("0.25")))) fails DivisorMayBeZero {}
  expect "{one.div(reading.max(Fixed.constant(number("0.75"))))}"
    == "0.199981689453125 ± 2.67 (raw 6553, UQ1.15)"
}
