// Why a Recurrence's sum in whole numbers is the formula on paper.

part of fixed

// Whether a recurrence has a formula's coefficients, with each b multiplied by 2^exponent.
spec fn stands_for(r: Recurrence, formula: Formula, exponent: Int) -> Bool {
  a0 = r.a0.value()
  is_steps(formula.b0, exponent, r.b0.value(), a0)
    and is_steps(formula.b1, exponent, r.b1.value(), a0)
    and is_steps(formula.b2, exponent, r.b2.value(), a0)
    and is_steps(formula.a1, 0, r.a1.value(), a0)
    and is_steps(formula.a2, 0, r.a2.value(), a0)
}

spec fn History.is_steps(self, x_bits: Int, y_bits: Int, tops: State, bottom: Int) -> Bool {
  is_steps(@x1, x_bits, tops.x1, bottom)
    and is_steps(@x2, x_bits, tops.x2, bottom)
    and is_steps(@y1, y_bits, tops.y1, bottom)
    and is_steps(@y2, y_bits, tops.y2, bottom)
}

spec fn History.stored(past: State, samples: Format, output: Format) -> History {
  History {
    x1: samples.number(past.x1),
    x2: samples.number(past.x2),
    y1: output.number(past.y1),
    y2: output.number(past.y2),
  }
}

proof fn new_recurrence_stands_for(r: Recurrence, formula: Formula) {
  require formula.b0.equals(r.number(r.b0)),
    formula.b1.equals(r.number(r.b1)),
    formula.b2.equals(r.number(r.b2))
  require formula.a1.equals(r.number(r.a1)), formula.a2.equals(r.number(r.a2))
  claim stands_for(r, formula, 0)
  claim formula.is_stable() == r.passes_jury()

  one = exact.whole(1)
  exact.order_is_shared(one, r.a0.value(), formula.a2.abs(), r.a2.value().abs(), r.a0.value())
  exact.order_is_shared(
    one.plus(formula.a2),
    r.a0.value() + r.a2.value(),
    formula.a1.abs(),
    r.a1.value().abs(),
    r.a0.value(),
  )
}

proof fn recurrence_scales(r: Recurrence, scaled: Recurrence, formula: Formula, exponent: Int) {
  require stands_for(r, formula, 0),
    scaled.is_multiple_of(r, power(2, exponent), power(2, -exponent))
  claim stands_for(scaled, formula, exponent)

  steps_scale(formula.b0, r.b0.value(), r.a0.value(), exponent)
  steps_scale(formula.b1, r.b1.value(), r.a0.value(), exponent)
  steps_scale(formula.b2, r.b2.value(), r.a0.value(), exponent)
  steps_expand(formula.a1, 0, r.a1.value(), r.a0.value(), power(2, -exponent))
  steps_expand(formula.a2, 0, r.a2.value(), r.a0.value(), power(2, -exponent))
}

// The terms, each counted in steps over one denominator.
spec data Terms { b0: Int, b1: Int, b2: Int, a1: Int, a2: Int }

proof fn terms_add_up(
  formula: Formula,
  x: Fraction,
  past: History,
  bits: Int,
  terms: Terms,
  bottom: Int,
) {
  spec t0 = formula.b0.times(x)
  spec t1 = formula.b1.times(past.x1)
  spec t2 = formula.b2.times(past.x2)
  spec t3 = formula.a1.times(past.y1)
  spec t4 = formula.a2.times(past.y2)
  spec forward = terms.b0 + terms.b1 + terms.b2

  require is_steps(t0, bits, terms.b0, bottom), is_steps(t1, bits, terms.b1, bottom)
  require is_steps(t2, bits, terms.b2, bottom), is_steps(t3, bits, terms.a1, bottom)
  require is_steps(t4, bits, terms.a2, bottom)

  claim is_steps(formula.output(x, past), bits, forward - terms.a1 - terms.a2, bottom)

  steps_add(t0, terms.b0, t1, terms.b1, bits, bottom)
  steps_add(t0.plus(t1), terms.b0 + terms.b1, t2, terms.b2, bits, bottom)
  steps_add(t0.plus(t1).plus(t2), forward, t3, terms.a1, bits, bottom)
  steps_add(t0.plus(t1).plus(t2).minus(t3), forward - terms.a1, t4, terms.a2, bits, bottom)
}

proof fn sum_is_the_formula(
  r: Recurrence,
  formula: Formula,
  x_bits: Int,
  y_bits: Int,
  x: Fraction,
  top: Int,
  past: History,
  tops: State,
  bottom: Int,
) {
  spec a0 = r.a0.value()

  require stands_for(r, formula, y_bits - x_bits), is_steps(x, x_bits, top, bottom)
  require past.is_steps(x_bits, y_bits, tops, bottom)

  claim is_steps(formula.output(x, past), y_bits, r.right_side(top, tops), a0 * bottom)

  steps_multiply(formula.b0, y_bits - x_bits, r.b0.value(), a0, x, x_bits, top, bottom)
  steps_multiply(formula.b1, y_bits - x_bits, r.b1.value(), a0, past.x1, x_bits, tops.x1, bottom)
  steps_multiply(formula.b2, y_bits - x_bits, r.b2.value(), a0, past.x2, x_bits, tops.x2, bottom)
  steps_multiply(formula.a1, 0, r.a1.value(), a0, past.y1, y_bits, tops.y1, bottom)
  steps_multiply(formula.a2, 0, r.a2.value(), a0, past.y2, y_bits, tops.y2, bottom)
  terms = Terms {
    b0: r.b0.value() * top,
    b1: r.b1.value() * tops.x1,
    b2: r.b2.value() * tops.x2,
    a1: r.a1.value() * tops.y1,
    a2: r.a2.value() * tops.y2,
  }

  terms_add_up(formula, x, past, y_bits, terms, a0 * bottom)
}

proof fn stored_sum_is_the_formula(
  r: Recurrence,
  formula: Formula,
  samples: Format,
  output: Format,
  x: Int,
  past: State,
) {
  spec history = History.stored(past, samples, output)

  require stands_for(r, formula, output.fraction_bits - samples.fraction_bits)

  claim is_steps(
    formula.output(samples.number(x), history),
    output.fraction_bits,
    r.right_side(x, past),
    r.a0.value(),
  )

  sum_is_the_formula(
    r,
    formula,
    samples.fraction_bits,
    output.fraction_bits,
    samples.number(x),
    x,
    history,
    past,
    1,
  )
}

// Whether a coefficient, times a value with these fraction bits, has no more than `bits`.
spec fn is_no_finer(coefficient: Fixed, value_bits: Int, bits: Int) -> Bool {
  coefficient.raw.value() == 0 or coefficient.format.fraction_bits + value_bits <= bits
}

spec fn has_no_finer_term(
  stored: Coefficients<Fixed>,
  x_bits: Int,
  y_bits: Int,
  bits: Int,
) -> Bool {
  is_no_finer(stored.b0, x_bits, bits)
    and is_no_finer(stored.b1, x_bits, bits)
    and is_no_finer(stored.b2, x_bits, bits)
    and is_no_finer(stored.a1, y_bits, bits)
    and is_no_finer(stored.a2, y_bits, bits)
}

// A coefficient's raw integer, shifted so that its term has this many fraction bits.
spec fn weight(coefficient: Fixed, values: Format, bits: Int) -> Int {
  coefficient.raw.value() * power(2, bits - coefficient.format.fraction_bits - values.fraction_bits)
}

// The whole sum of stored values, in steps of 2^-bits.
spec fn whole_sum(
  stored: Coefficients<Fixed>,
  samples: Format,
  output: Format,
  bits: Int,
  x: Int,
  past: State,
) -> Int {
  weight(stored.b0, samples, bits) * x
    + weight(stored.b1, samples, bits) * past.x1
    + weight(stored.b2, samples, bits) * past.x2
    - weight(stored.a1, output, bits) * past.y1
    - weight(stored.a2, output, bits) * past.y2
}

proof fn term_is_whole(coefficient: Fixed, values: Format, raw: Int, bits: Int) {
  require is_no_finer(coefficient, values.fraction_bits, bits)
  claim is_steps(
    coefficient.stored().times(values.number(raw)),
    bits,
    weight(coefficient, values, bits) * raw,
    1,
  )

  (own_bits, shifted) = (bits - values.fraction_bits, weight(coefficient, values, bits))
  widening_keeps_number(coefficient.format, coefficient.raw.value(), own_bits)
  steps_multiply(
    coefficient.stored(),
    own_bits,
    shifted,
    1,
    values.number(raw),
    values.fraction_bits,
    raw,
    1,
  )
}

proof fn sum_is_whole(
  stored: Coefficients<Fixed>,
  samples: Format,
  output: Format,
  bits: Int,
  x: Int,
  past: State,
) {
  spec history = History.stored(past, samples, output)

  require has_no_finer_term(stored, samples.fraction_bits, output.fraction_bits, bits)

  claim is_steps(
    Formula.stored(stored).output(samples.number(x), history),
    bits,
    whole_sum(stored, samples, output, bits, x, past),
    1,
  )

  term_is_whole(stored.b0, samples, x, bits)
  term_is_whole(stored.b1, samples, past.x1, bits)
  term_is_whole(stored.b2, samples, past.x2, bits)
  term_is_whole(stored.a1, output, past.y1, bits)
  term_is_whole(stored.a2, output, past.y2, bits)
  terms = Terms {
    b0: weight(stored.b0, samples, bits) * x,
    b1: weight(stored.b1, samples, bits) * past.x1,
    b2: weight(stored.b2, samples, bits) * past.x2,
    a1: weight(stored.a1, output, bits) * past.y1,
    a2: weight(stored.a2, output, bits) * past.y2,
  }

  terms_add_up(Formula.stored(stored), samples.number(x), history, bits, terms, 1)
}

proof fn whole_leaves_no_remainder(
  full: Fraction,
  bits: Int,
  whole: Int,
  top: Int,
  bottom: Int,
  raw: Int,
) {
  require is_steps(full, bits, whole, 1),
    is_steps(full, bits, top, bottom),
    (top - raw * bottom).abs() < bottom
  claim top == raw * bottom
}
