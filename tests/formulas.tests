// Generated formulas, each worked out for two sets of readings and compared with the model.

import fixed { Fixed, Input, Word }
import ./model { Operation, Ratio, Tracked, ratio }
import ./printing

type Limit = u8 where 1 <= it <= 80
type Divisor = u8 where it >= 1

// An input's range runs from low / scale to (low + width) / scale. Each run's reading is some
// number of 255ths of the way along it.
data Declared {
  low: i16,
  width: u8,
  scale: Divisor,
  steps_per_unit: Divisor,
  limit: Limit?,
  along: [u8; 2],
}

// A u8 picks one of the values so far, counting back from the latest.
type Step =
  | input(Declared)
  | constant(i16, Divisor, Limit)
  | apply(Operation, u8, u8)
  | limit(u8, Limit?)
  | move_point(u8, i8)

type Steps = List<Step> where it.size <= 10

fn reading(declared: Declared, run: Size) -> Tracked {
  low = ratio(declared.low, declared.scale)
  width = ratio(declared.width, declared.scale)
  input = Input(low.number(), low.add(width).number(), ratio(1, declared.steps_per_unit).number())
  exact = low.add(width.mul(ratio(declared.along[run], 255)))
  Tracked { stored: input.read(exact.number()).limited_to(word(declared.limit)), exact }
}

fn word(limit: Limit?) -> Word? { Word(try limit) }

fn pick(values: [Tracked], back: u8) -> Tracked { values[values.size - 1 - back % values.size] }

// Returns none for a division that's refused.
fn next(values: [Tracked], step: Step, run: Size) -> Tracked? {
  match step {
    :input(declared) => reading(declared, run)
    :constant(top, bottom, limit) => {
      exact = ratio(top, bottom)
      Tracked { stored: Fixed.constant(exact.number(), word(limit)), exact }
    }
    :apply(operation, left, right) => {
      (a, b) = (pick(values, left), pick(values, right))
      outcome = try operation.tracked(a, b)

      // A device gets the same bits by doing the operation in full, and rounding down once.
      in_full = operation.on_paper(Ratio.of(a.stored.value()), Ratio.of(b.stored.value()))
      expect outcome.stored.raw == in_full.raw(outcome.stored.format.fraction_bits)
      outcome
    }
    :limit(back, limit) => {
      a = pick(values, back)
      stored = a.stored.limited_to(word(limit))
      expect stored.raw == Ratio.of(a.stored.value()).raw(stored.format.fraction_bits)
      Tracked { stored, exact: a.exact }
    }
    :move_point(back, exponent) => {
      a = pick(values, back)
      factor = Ratio {
        top: ratio(1).raw(max(exponent, 0)),
        bottom: ratio(1).raw(max(-Int(exponent), 0)),
      }

      Tracked { stored: a.stored.times_power_of_two(exponent), exact: a.exact.mul(factor) }
    }
  }
}

fn expect_the_rules(value: Tracked) {
  (stored, format) = (value.stored, value.stored.format)
  expect format.min_raw.compare(stored.raw) <= 0 and stored.raw.compare(format.max_raw) <= 0
  expect format.bits() <= (format.word_limit else format.bits())
  expect value.is_within_bound()
  printing.expect_true_line(stored, value.exact)
}

test "every step of a formula keeps the rules" (x: Declared, y: Declared, steps: Steps) {
  var first: List<Tracked> = [reading(x, 0), reading(y, 0)]
  var second: List<Tracked> = [reading(x, 1), reading(y, 1)]
  for step in steps {
    (a, b) = (next(first, step, 0), next(second, step, 1))
    expect a?.stored.format == b?.stored.format
    if a is some(value) { first.push(value) }
    if b is some(value) { second.push(value) }
  }

  for value in first + second { expect_the_rules(value) }
}
