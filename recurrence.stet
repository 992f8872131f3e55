// A filter's formula in whole numbers.

must only panic explicitly

import big { Integer }
import ./integers { common_multiple, divide_down }
import ./number { Exponent, Number }
import ./span { Span }

// The five coefficients of y = b0 x + b1 x1 + b2 x2 - a1 y1 - a2 y2.
pub data Coefficients<T> { b0: T, b1: T, b2: T, a1: T, a2: T }

// The coefficients over one denominator: a0 y = b0 x + b1 x1 + b2 x2 - a1 y1 - a2 y2.
pub type Recurrence {
  pub readonly b0: Integer,
  pub readonly b1: Integer,
  pub readonly b2: Integer,
  pub readonly a0: Integer,
  pub readonly a1: Integer,
  pub readonly a2: Integer,
}

// The last two samples and outputs.
pub data Past { x1: Integer, x2: Integer, y1: Integer, y2: Integer }

pub fn Past.at_rest() -> Past {
  zero = Integer.from_int(0)
  Past { x1: zero, x2: zero, y1: zero, y2: zero }
}

pub fn Past.after(self, x: Integer, y: Integer) -> Past { Past { x1: x, x2: @x1, y1: y, y2: @y1 } }

pub fn Recurrence.new(numbers: Coefficients<Number>) -> Recurrence {
  Coefficients { b0, b1, b2, a1, a2 } = numbers
  forward = common_multiple(common_multiple(b0.bottom, b1.bottom), b2.bottom)
  a0 = common_multiple(forward, common_multiple(a1.bottom, a2.bottom))
  Recurrence {
    b0: top_over(b0, a0),
    b1: top_over(b1, a0),
    b2: top_over(b2, a0),
    a0,
    a1: top_over(a1, a0),
    a2: top_over(a2, a0),
  }
}

// Returns a number's top, once its bottom is this multiple of its own.
fn top_over(number: Number, bottom: Integer) -> Integer {
  number.top.mul(divide_down(bottom, number.bottom))
}

// Returns the recurrence whose output is 2^exponent times this one's.
pub fn Recurrence.scaled(self, exponent: Exponent) -> Recurrence {
  (up, down) = (max(exponent, 0), max(-exponent, 0))
  Recurrence {
    b0: @b0.shl(up),
    b1: @b1.shl(up),
    b2: @b2.shl(up),
    a0: @a0.shl(down),
    a1: @a1.shl(down),
    a2: @a2.shl(down),
  }
}

// Returns the right-hand side, which is a0 times the next output.
pub fn Recurrence.sum(self, x: Integer, past: Past) -> Integer {
  forward = @b0.mul(x).add(@b1.mul(past.x1)).add(@b2.mul(past.x2))
  forward.sub(@a1.mul(past.y1)).sub(@a2.mul(past.y2))
}

// Whether both poles are inside the unit circle. This is Jury's test, which needs no roots.
pub fn Recurrence.is_stable(self) -> Bool {
  @a2.compare(@a0) < 0 and @a1.abs().compare(@a0.add(@a2)) < 0
}

// Whether raising a sample or a past output can only raise the next output.
pub fn Recurrence.is_smoother(self) -> Bool {
  @b0.sign() >= 0 and @b1.sign() >= 0 and @b2.sign() >= 0 and @a1.sign() <= 0 and @a2.sign() <= 0
}

// Returns the samples' range times the gain for a steady input, rounded down. A smoother's output
// stays in that even though it's rounded down too.
pub fn Recurrence.steady_range(self, samples: Span) -> Span {
  (forward, feedback) = (@b0.add(@b1).add(@b2), @a0.add(@a1).add(@a2))
  Span {
    low: divide_down(samples.low.mul(forward), feedback),
    high: divide_down(samples.high.mul(forward), feedback),
  }
}

// Returns the most by which this recurrence's two sides can differ, for whole numbers up to these
// sizes that obey `other`, apart from losing up to `loss` from its sum.
pub fn Recurrence.worst_miss(
  self,
  other: Recurrence,
  x_most: Integer,
  y_most: Integer,
  loss: Integer,
) -> Integer {
  forward =
    @gap(@b0, other, other.b0).add(@gap(@b1, other, other.b1)).add(@gap(@b2, other, other.b2))
  feedback = @gap(@a1, other, other.a1).add(@gap(@a2, other, other.a2))
  divide_down(forward.mul(x_most).add(feedback.mul(y_most)).add(loss.mul(@a0)), other.a0)
}

// Returns how far apart two recurrences' coefficients are, times both denominators.
fn Recurrence.gap(self, mine: Integer, other: Recurrence, theirs: Integer) -> Integer {
  mine.mul(other.a0).sub(theirs.mul(@a0)).abs()
}
