// A range or a bound that's far too wide would still be true. These tests try every pair of values
// from small inputs, to show that neither gives much away.

import big { Integer }
import fixed { Fixed, Input, Word }
import ./model { Operation, Ratio, ratio }

const ranges = [(-8, 7), (0, 15), (-6, -2), (3, 9), (-1, 4)]

data Outcome { stored: Fixed, exact: Ratio }

// Tries each pair of readings. An input's ends are counted in its own steps, and it's read at every
// `1 / parts` of a step.
fn outcomes(operation: Operation, a: Input, b: Input, parts: Int) -> List<Outcome> {
  var all = List<Outcome>()
  for x in readings(a, parts) {
    for y in readings(b, parts) {
      stored = operation.in_fixed(x.stored, y.stored) else continue
      all.push(Outcome { stored, exact: operation.on_paper(x.exact, y.exact) })
    }
  }

  all
}

fn readings(input: Input, parts: Int) -> List<Outcome> {
  stride = Ratio.of(input.format.step()).div(ratio(parts))
  count = input.format.max_raw.sub(input.format.min_raw).to_int() else panic("it's small")
  var all = List<Outcome>()
  for index in 0..=count * parts {
    exact = Ratio.of(input.low).add(stride.mul(ratio(index)))
    all.push(Outcome { stored: input.read(exact.number()), exact })
  }

  all
}

fn small(raw: Integer) -> Int { raw.to_int() else panic("it's small") }

fn is_within_word(raws: [Int], word: Word) -> Bool {
  raws.all(raw => 0 <= raw < 1 << word)
    or raws.all(raw => -(1 << (word - 1)) <= raw < 1 << (word - 1))
}

test "both ends of a result's range are reached, and one more bit would overflow" {
  operation = each(Operation.all)
  word: Word = each(4, 5, 7)
  for (a_low, a_high) in ranges {
    for (b_low, b_high) in ranges {
      (a, b) = (Input.whole(a_low, a_high, word), Input.whole(b_low, b_high, word))
      all = outcomes(operation, a, b, 1)
      expect all.is_empty() == (operation == :div and b_low <= 0 <= b_high)
      format = (all.first() else continue).stored.format

      raws = all.map(outcome => small(outcome.stored.raw))
      expect raws.min() == small(format.min_raw) and raws.max() == small(format.max_raw)
      expect is_within_word(raws, word)

      finer = all.map(outcome => small(outcome.exact.raw(format.fraction_bits + 1)))
      expect format.is_exact() or not is_within_word(finer, word)
    }
  }
}

test "some readings come to more than half of the error bound" {
  operation = each(Operation.all)
  word: Word = each(6, 16)
  a = Input(ratio(-3, 2).number(), ratio(2).number(), ratio(1, 2).number(), word)
  b = Input(ratio(1).number(), ratio(5, 2).number(), ratio(1, 4).number(), word)

  expect outcomes(operation, a, b, 8).any(outcome => {
    error = outcome.exact.sub(Ratio.of(outcome.stored.value())).abs()
    Ratio.of(outcome.stored.error_bound()).is_below(error.mul(ratio(2)))
  })
}
