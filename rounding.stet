// How a filter turns a whole sum into an output.

must only panic explicitly

import big { Integer }
import ./exact { Fraction }
import ./integers { divide_down }
import ./span { Span }

// With `nearest`, a sum that's halfway between two steps goes to the larger.
pub type Rounding = down | nearest

// A number of steps, rounded to a whole one.
pub spec fn Rounding.applied_to(self, steps: Fraction) -> Int {
  match self {
    :down => steps.top.floor_div(steps.bottom)
    :nearest => steps.nearest()
  }
}

// What's added to a dividend before it's divided and rounded down.
internal spec fn Rounding.offset(self, divisor: Int) -> Int {
  if self is :nearest { divisor / 2 } else { 0 }
}

// Whether a quotient that leaves this much over is the rounded one.
internal spec fn Rounding.leaves(self, remainder: Int, divisor: Int) -> Bool {
  0 <= remainder + @offset(divisor) < divisor
}

internal fn Rounding.divide(self, dividend: Integer, divisor: Integer) -> Integer {
  proved require divisor.value() > 0
  claim @leaves(dividend.value() - result.value() * divisor.value(), divisor.value())

  match self {
    :down => divide_down(dividend, divisor)
    :nearest => divide_down(dividend.add(divisor.shr(1)), divisor)
  }
}

// Returns a range that covers what rounding adds to a sum, if a step is this large.
internal fn Rounding.noise(self, step: Integer) -> Span {
  proved require step.value() > 0
  claim @is_covered_by(result, step.value())

  match self {
    :down => Span(step.neg(), Integer.from_int(0))
    :nearest => Span.within(step.shr(1))
  }
}

internal spec fn Rounding.is_covered_by(self, noise: Span, step: Int) -> Bool {
  noise.holds(@offset(step)) and noise.holds(@offset(step) - (step - 1))
}

internal proof fn rounding_keeps_size(steps: Fraction, rounding: Rounding, least: Int) {
  spec raw = rounding.applied_to(steps)

  require least * steps.bottom <= steps.abs().top

  claim if steps.top < 0 { raw <= -least } else { raw >= least }
}
