// The package's rules, in terms of what its users see. This file is only here for its proofs.

import big
import ./fixed { Coefficients, Filter, Fixed, Number, Word }
import ./format { fits, parts_per_step }

// The raw integer fits the bits that its format reports, and those fit the word.
pub proof fn nothing_overflows(x: Fixed) {
  spec raw = x.raw.value()
  spec bits = x.format.bits()

  claim if x.format.is_signed() {
    -big.power(2, bits - 1) <= raw < big.power(2, bits - 1)
  } else {
    0 <= raw < big.power(2, bits)
  }

  claim if x.format.word_limit is some(word) { bits <= word }

  if x.format.word_limit is some(word) and bits > word {
    big.power_of_two_is_monotonic(word, bits - 1)
  }
}

pub proof fn the_exact_answer_is_within_the_bound(x: Fixed) {
  claim x.exact.minus(x.value().exact()).abs().is_at_most(x.error_bound().exact())

  steps = x.exact.scaled(x.format.fraction_bits)
  gap = (steps.top - x.raw.value() * steps.bottom) * parts_per_step
  limit = x.format.error_parts.value() * steps.bottom
  factor = big.power(2, x.format.fraction_bits)
  mul_monotonic(gap, limit, factor)
  mul_monotonic(-limit, gap, factor)
  off = x.exact.minus(x.value().exact())
  bound = x.error_bound().exact()
  prove off.top * bound.bottom == gap * factor and bound.top * off.bottom == limit * factor
}

// No value that the word holds is nearer than a constant, wherever its binary point is. So a
// constant that the word can hold is exact.
pub proof fn no_value_is_nearer_than_a_constant(value: Number, word: Word, other: Fixed) {
  spec given = value.exact()

  require fits(other.raw.value(), other.raw.value(), word)

  claim if Fixed.constant(value, word) returns constant {
    given.minus(constant.stored()).abs().is_at_most(given.minus(other.stored()).abs())
  }

  if Fixed.constant(value, word) returns constant {
    fixed.full_constant_is_nearest(given, constant, other, word)
  }
}

// Whatever a filter has been fed, its accumulator holds any of the next output's terms added up,
// and loses none of their bits. That's with or without the half step that rounds to the nearest. So
// a device may add them in any order.
pub proof fn the_accumulator_never_overflows(
  filter: Filter,
  sample: Fixed,
  is_added: Coefficients<Bool>,
) {
  spec sum = filter.partial_sum(sample, is_added)

  require sample.format == filter.sample_format

  claim filter.accumulator.holds(sum)
  claim if filter.adds_half_a_step() {
    filter.accumulator.holds(sum.plus(filter.format.half_step()))
  }

  fixed.partial_sum_is_held(filter, sample, is_added)
}

// The rest say that other values in the same formats give a result in the same format. In each, c
// and d stand in for a and b.

pub proof fn format_of_arithmetic(a: Fixed, b: Fixed, c: Fixed, d: Fixed) {
  require a.format == c.format, b.format == d.format
  claim if a.add(b) returns x and c.add(d) returns y { x.format == y.format }
  claim if a.sub(b) returns x and c.sub(d) returns y { x.format == y.format }
  claim if a.mul(b) returns x and c.mul(d) returns y { x.format == y.format }
}

pub proof fn format_of_min_and_max(a: Fixed, b: Fixed, c: Fixed, d: Fixed) {
  require a.format == c.format, b.format == d.format
  claim if a.min(b) returns x and c.min(d) returns y { x.format == y.format }
  claim if a.max(b) returns x and c.max(d) returns y { x.format == y.format }
}

pub proof fn format_of_division(a: Fixed, b: Fixed, c: Fixed, d: Fixed) {
  require a.format == c.format, b.format == d.format
  claim if a.div(b) returns x and c.div(d) returns y { x.format == y.format }
}

pub proof fn format_from_one_operand(a: Fixed, c: Fixed, word: Word?, exponent: i32) {
  require a.format == c.format
  claim if a.neg() returns x and c.neg() returns y { x.format == y.format }
  claim if a.abs() returns x and c.abs() returns y { x.format == y.format }
  claim if a.square() returns x and c.square() returns y { x.format == y.format }
  claim if a.limited_to(word) returns x and c.limited_to(word) returns y { x.format == y.format }
  claim if a.times_power_of_two(exponent) returns x and c.times_power_of_two(exponent) returns y {
    x.format == y.format
  }
}
