// A filter as it's written on paper. Only claims use this.

part of fixed

pub spec data Formula { b0: Fraction, b1: Fraction, b2: Fraction, a1: Fraction, a2: Fraction }

// The last two samples and outputs.
pub spec data History { x1: Fraction, x2: Fraction, y1: Fraction, y2: Fraction }

pub spec fn Formula.given(numbers: Coefficients<Number>) -> Formula {
  Formula {
    b0: numbers.b0.exact(),
    b1: numbers.b1.exact(),
    b2: numbers.b2.exact(),
    a1: numbers.a1.exact(),
    a2: numbers.a2.exact(),
  }
}

pub spec fn Formula.stored(values: Coefficients<Fixed>) -> Formula {
  Formula {
    b0: values.b0.stored(),
    b1: values.b1.stored(),
    b2: values.b2.stored(),
    a1: values.a1.stored(),
    a2: values.a2.stored(),
  }
}

// Whether both poles are inside the unit circle, by Jury's test.
pub spec fn Formula.is_stable(self) -> Bool {
  one = exact.whole(1)
  not one.is_at_most(@a2.abs()) and not one.plus(@a2).is_at_most(@a1.abs())
}

pub spec fn Formula.output(self, x: Fraction, past: History) -> Fraction {
  opaque
  forward = @b0.times(x).plus(@b1.times(past.x1)).plus(@b2.times(past.x2))
  forward.minus(@a1.times(past.y1)).minus(@a2.times(past.y2))
}

pub spec fn Formula.has_feedback(self) -> Bool { @a1.top != 0 or @a2.top != 0 }

// Whether every b is 0, or the samples are always stored as 0.
pub spec fn Formula.is_silent_on(self, samples: Format) -> Bool {
  @b0.top == 0 and @b1.top == 0 and @b2.top == 0
    or samples.min_raw.value() == 0 and samples.max_raw.value() == 0
}

// The least and the greatest whole sum with no feedback, from samples in their range or 0.
pub spec fn Formula.least_sum(self, samples: Format) -> Fraction {
  opaque
  @sum_at_ends(samples, min(samples.min_raw.value(), 0), max(samples.max_raw.value(), 0))
}

pub spec fn Formula.greatest_sum(self, samples: Format) -> Fraction {
  opaque
  @sum_at_ends(samples, max(samples.max_raw.value(), 0), min(samples.min_raw.value(), 0))
}

// The sum if each sample is `along`, or `against` where its coefficient is negative.
spec fn Formula.sum_at_ends(self, samples: Format, along: Int, against: Int) -> Fraction {
  x = samples.number(if @b0.top < 0 { against } else { along })
  x1 = samples.number(if @b1.top < 0 { against } else { along })
  x2 = samples.number(if @b2.top < 0 { against } else { along })
  @output(x, History { ..History.at_rest(), x1, x2 })
}

pub spec fn History.at_rest() -> History {
  zero = exact.whole(0)
  History { x1: zero, x2: zero, y1: zero, y2: zero }
}

pub spec fn History.after(self, x: Fraction, y: Fraction) -> History {
  History { x1: x, x2: @x1, y1: y, y2: @y1 }
}

pub spec fn History.is_zero(self) -> Bool {
  @x1.top == 0 and @x2.top == 0 and @y1.top == 0 and @y2.top == 0
}
