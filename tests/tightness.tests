// A range or a bound that's far too wide would still be true. These tests try every pair of values
// from small inputs, to show that neither gives much away.

import big { Integer }
import fixed { Fixed, Input, Word }
import ./helpers { ends_of }
import ./model { Operation, Ratio, Tracked, power_of, ratio }

const ranges = [(-8, 7), (0, 15), (-6, -2), (3, 9), (-1, 4)]

// Tries each pair of readings. An input's ends are counted in its own steps, and it's read at every
// `1 / parts` of a step.
fn outcomes(operation: Operation, a: Input, b: Input, parts: Int) -> List<Tracked> {
  var all = List<Tracked>()
  for x in readings(a, parts) {
    all.append(readings(b, parts).filter_map(y => operation.tracked(x, y)))
  }

  all
}

fn readings(input: Input, parts: Int) -> List<Tracked> {
  stride = Ratio.of(input.format.step()).div(ratio(parts))
  count = input.format.max_raw.sub(input.format.min_raw).to_int() else panic("it's small")
  var all = List<Tracked>()
  for index in 0..=count * parts {
    exact = Ratio.of(input.low).add(stride.mul(ratio(index)))
    all.push(Tracked { stored: input.read(exact.number()), exact })
  }

  all
}

fn small(raw: Integer) -> Int { raw.to_int() else panic("it's small") }

fn is_within_word(raws: [Int], word: Word) -> Bool {
  raws.all(raw => 0 <= raw < 1 << word)
    or raws.all(raw => -(1 << (word - 1)) <= raw < 1 << (word - 1))
}

test "both ends of a result's range are reached, and one more bit would overflow" {
  operation = each(Operation.all)
  word: Word = each(4, 5, 7)
  for (a_low, a_high) in ranges {
    for (b_low, b_high) in ranges {
      (a, b) = (Input.whole(a_low, a_high, word), Input.whole(b_low, b_high, word))
      all = outcomes(operation, a, b, 1)
      expect all.is_empty() == (operation == :div and b_low <= 0 <= b_high)
      format = (all.first() else continue).stored.format

      raws = all.map(outcome => small(outcome.stored.raw))
      expect raws.min() == small(format.min_raw) and raws.max() == small(format.max_raw)
      expect is_within_word(raws, word)

      finer = all.map(outcome => small(outcome.exact.raw(format.fraction_bits + 1)))
      expect format.is_exact() or not is_within_word(finer, word)
    }
  }
}

// The claims count any range as filling a word of one bit, so only this says that none goes to
// waste.
test "a word of one bit drops no more than it has to" {
  operation = each(Operation.all)
  one_bit = [(-1, -1), (-1, 0), (0, 0), (0, 1), (1, 1)]
  for (a_low, a_high) in one_bit {
    for (b_low, b_high) in ranges[..] + one_bit {
      all = outcomes(operation, Input.whole(a_low, a_high, 1), Input.whole(b_low, b_high), 1)
      format = (all.first() else continue).stored.format
      finer = all.map(outcome => small(outcome.exact.raw(format.fraction_bits + 1)))
      expect format.is_exact() or not is_within_word(finer, 1)
    }
  }
}

test "some readings come to more than half of the error bound" {
  operation = each(Operation.all)
  word: Word = each(6, 16)
  a = Input(ratio(-3, 2).number(), ratio(2).number(), ratio(1, 2).number(), word)
  b = Input(ratio(1).number(), ratio(5, 2).number(), ratio(1, 4).number(), word)

  expect outcomes(operation, a, b, 8).any(outcome => {
    Ratio.of(outcome.stored.error_bound()).is_below(outcome.error().mul(ratio(2)))
  })
}

// For each raw integer from low to high, the two readings that are furthest from it.
fn worst_readings(low: Int, high: Int, step: Ratio, word: Word) -> List<Tracked> {
  (below, above) = (ratio(-1, 2), ratio(499_999, 1_000_000))
  (first, last) = (ratio(low).add(below).mul(step), ratio(high).add(above).mul(step))
  input = Input(first.number(), last.number(), step.number(), word)
  var all = List<Tracked>()
  for raw in low..=high {
    for offset in [below, above] {
      exact = ratio(raw).add(offset).mul(step)
      all.push(Tracked { stored: input.read(exact.number()), exact })
    }
  }

  all
}

// Whether some readings come within 0.1% of the bound, after allowing two steps: rounding down adds
// one to the bound, and can take one off the real error.
fn bound_is_nearly_reached(operation: Operation, xs: [Tracked], ys: [Tracked]) -> Bool {
  xs.any(x => ys.any(y => {
    outcome = operation.tracked(x, y) else return false
    (stored, error) = (outcome.stored, outcome.error())
    is_full = stored.format.bits() + 1 >= (stored.format.word_limit else 0)
    allowed = if is_full { Ratio.of(stored.format.step()).mul(ratio(2)) } else { ratio(0) }
    not error.mul(ratio(1001, 1000)).add(allowed).is_below(Ratio.of(stored.error_bound()))
  }))
}

test "for many pairs of inputs, some readings come close to the error bound" {
  operation = each(Operation.all)
  word: Word = each(5, 40)
  b_step = power_of(2, each(-3, 0, 1))
  for (a_low, a_high) in ranges {
    for (b_low, b_high) in ranges {
      is_overlap = ratio(b_low).mul(b_step).is_below(ratio(a_high))
        and ratio(a_low).is_below(ratio(b_high).mul(b_step))
      if operation is :div and b_low <= 0 <= b_high { continue }   // It's refused.
      if operation is :min | :max and not is_overlap { continue }  // See the next test.

      xs = worst_readings(a_low, a_high, ratio(1), word)
      expect bound_is_nearly_reached(operation, xs, worst_readings(b_low, b_high, b_step, word))
    }
  }
}

test "a minimum has the larger bound, even that of an operand that's never chosen" {
  x = Input(ratio(5).number(), ratio(10).number(), ratio(1).number()).read(ratio(7).number())
  expect "{x.min(Fixed.constant(ratio(1).number()))}" == "1 ± 0.5 (raw 1, UQ1.0)"
}

type Limit = u8 where 2 <= it <= 70

// An input of any size, and the operation that brings it into a formula.
data Term { operation: Operation, low: i32, width: u32, point: i8, limit: Limit? }

type Terms = List<Term> where it.size <= 4

fn Term.ends(self) -> List<Fixed> {
  ends_of(@low, @width, @point, @limit.map(bits => Word(bits)))
}

// These operations are at their extremes when their operands are, so if each input is used once,
// the ends of the inputs reach the ends of every result.
test "a whole formula reaches both ends of its range" (first: Term, terms: Terms) {
  var values = first.ends()
  for term in terms {
    if term.operation is :abs | :square { continue }
    ends = term.ends()
    results = values.flat_map(a => ends.filter_map(b => term.operation.in_fixed(a, b)))
    format = (results.first() else continue).format
    expect results.any(result => result.raw == format.min_raw)
    expect results.any(result => result.raw == format.max_raw)
    values = results
  }
}
