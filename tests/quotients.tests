// A quotient is only refused, or given an error of its own, if it can have bits that never end.

import fixed { Fixed, Input, NeedsWordLimit, Word }
import ./model { Ratio, power_of, ratio }

type Width = u8 where it <= 3
type Shift = u8 where it <= 70
type Point = i8 where -40 <= it <= 40

// Every quotient here that ends fits this word.
const roomy: Word = 200

fn count(value: Int, low: Int, high: Int) -> Fixed {
  Input.whole(low, high).read(ratio(value).number())
}

// A constant whose raw integer is odd * 2^shift, as one that's worked out may have.
fn worked_out(odd: Int, shift: Shift, point: Point) -> Fixed {
  var value = count(odd, odd, odd)
  for _ in 0..shift { value = value.add(value) }
  value.times_power_of_two(point)
}

fn ends(exact: Ratio) -> Bool {
  scaled = exact.mul(power_of(2, 300))
  Ratio { top: scaled.raw(0), bottom: ratio(1).top }.equals(scaled)
}

fn expect_exact(quotient: Fixed, exact: Ratio) {
  expect quotient.format.is_exact() and Ratio.of(quotient.value()).equals(exact)
}

test "dividing by a constant is exact if every quotient in the range ends" (
  multiple: i8,
  width: Width,
  half: i8,
  shift: Shift,
  point: Point,
) {
  odd = each(1, -1, 2 * Int(half) + 1)
  low = multiple * each(1, odd)
  divisor = worked_out(odd, shift, point)
  values = List.filled_by(width + 1, index => count(low + index, low, low + width))
  all_end = values.all(value => ends(Ratio.of(value.value()).div(Ratio.of(divisor.value()))))

  for value in values {
    exact = Ratio.of(value.value()).div(Ratio.of(divisor.value()))
    if all_end {
      expect_exact(value.div(divisor), exact)
      expect_exact(value.limited_to(roomy).div(divisor), exact)
    } else {
      expect value.div(divisor) fails NeedsWordLimit {}
    }
  }
}

test "dividing a reading by a power of two only moves its point" (
  reading: i8,
  shift: Shift,
  point: Point,
) {
  input = Input(ratio(-13).number(), ratio(13).number(), ratio(1, 100).number())
  x = input.read(ratio(reading, 10).number()).limited_to(each(none, 8, roomy))
  quotient = x.div(worked_out(1, shift, point))
  moved = x.times_power_of_two(-i32(shift) - point)
  expect quotient.raw == moved.raw and quotient.format == moved.format
}

test "zero over any divisor is exactly zero" (least: u8, width: u8, point: Point) {
  (low, high) = (ratio(Int(least) + 1), ratio(Int(least) + 1 + width))
  divisor = Input(low.number(), high.number(), ratio(1, 4).number()).read(low.number())
  zero = count(0, 0, 0).times_power_of_two(point).limited_to(each(none, 1, 16))
  expect_exact(zero.div(each(divisor, divisor.neg())), ratio(0))
}
