// What the README says about getting the same raw integers on a device with double-width registers.

import big { Integer }
import fixed { Fixed, Input, Word, number }
import ./helpers { ends_of }
import ./model { Operation }

type Limit = u8 where 2 <= it <= 16

data Operand { low: i16, width: u16, point: i8 }

fn shifted(raw: Integer, left: Int) -> Integer { raw.shl(max(left, 0)).shr(max(-left, 0)) }

fn saturated(raw: Integer, bits: Size) -> Integer {
  limit = Integer.from_int(1).shl(bits - 1)
  if raw.compare(limit) >= 0 { return limit.sub_int(1) }
  if raw.compare(limit.neg()) < 0 { limit.neg() } else { raw }
}

fn in_register(raw: Integer, bits: Size, is_signed: Bool = true) -> Integer {
  expect if is_signed { saturated(raw, bits) == raw } else { raw.magnitude.bit_length() <= bits }
  raw
}

// Returns none for an operation that has one operand.
fn on_device(operation: Operation, a: Fixed, b: Fixed, wanted: Int, word: Word) -> Integer? {
  (a_bits, b_bits) = (a.format.fraction_bits, b.format.fraction_bits)
  is_signed = a.format.is_signed() or b.format.is_signed()
  common = max(wanted, min(a_bits, b_bits))
  x = shifted(a.raw, common - a_bits)
  y = shifted(if operation is :sub { b.raw.neg() } else { b.raw }, common - b_bits)

  match operation {
    :add | :sub => {
      sum = in_register(x, word + 2).add(in_register(y, word + 2))
      shifted(in_register(sum, word + 2), wanted - common)
    }
    :min | :max => {
      (left, right) = (saturated(x, 2 * word), saturated(y, 2 * word))
      is_left = (left.compare(right) < 0) == (operation is :min)
      shifted(if is_left { left } else { right }, wanted - common)
    }
    :mul => shifted(in_register(a.raw.mul(b.raw), 2 * word, is_signed), wanted - a_bits - b_bits)
    :div => {
      left = wanted + b_bits - a_bits
      dividend = in_register(shifted(a.raw, max(left, 0)), 2 * word, is_signed)
      shifted(dividend.div_rounded(b.raw, :floor) else panic("it isn't 0"), min(left, 0))
    }
    :neg | :abs | :square => none
  }
}

test "a device that follows the README gets the same bits, and no register overflows" (
  first: Operand,
  second: Operand,
  limit: Limit,
) {
  (operation, word) = (each(Operation.all), Word(limit))

  // The ends of a range are where a register would overflow.
  for a in ends_of(first.low, first.width, first.point, word) {
    for b in ends_of(second.low, second.width, second.point, word) {
      result = operation.in_fixed(a, b) else continue
      raw = on_device(operation, a, b, result.format.fraction_bits, word) else continue
      expect raw == result.raw
    }
  }
}

test "a sum in full may not fit a double-width register" {
  counts = Input.whole(0, 60000).read(number("60000"))
  third = Fixed.constant(number("1/3"), 16).limited_to(none)
  expect "{counts.format} + {third.format}" == "UQ16.0 + UQ-1.17"
  expect counts.add(third).format.bits() == 33
}
