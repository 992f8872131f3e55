// A filter's formula in whole numbers.

part proofs/recurrence

must only panic explicitly

import big { Integer, power }
import ./exact { Fraction }
import ./integers { common_multiple, divide_down }
import ./number { Exponent, Number }
import ./rounding as roundings { Rounding }
import ./span { Span }

// The five coefficients of y = b0 x + b1 x1 + b2 x2 - a1 y1 - a2 y2.
pub data Coefficients<T> { b0: T, b1: T, b2: T, a1: T, a2: T }

// The coefficients over one denominator: a0 y = b0 x + b1 x1 + b2 x2 - a1 y1 - a2 y2.
pub type Recurrence {
  pub readonly b0: Integer,
  pub readonly b1: Integer,
  pub readonly b2: Integer,
  pub readonly a0: Integer,
  pub readonly a1: Integer,
  pub readonly a2: Integer,
}
  claim @a0.value() > 0

// The number that one of the coefficients stands for.
pub spec fn Recurrence.number(self, coefficient: Integer) -> Fraction {
  Fraction { top: coefficient.value(), bottom: @a0.value() }
}

// The last two samples and outputs.
pub data Past { x1: Integer, x2: Integer, y1: Integer, y2: Integer }

// The same, for claims.
pub spec data State { x1: Int = 0, x2: Int = 0, y1: Int = 0, y2: Int = 0 }

pub spec fn State.after(self, x: Int, y: Int) -> State { State { x1: x, x2: @x1, y1: y, y2: @y1 } }

pub spec fn State.times(self, factor: Int) -> State {
  State { x1: @x1 * factor, x2: @x2 * factor, y1: @y1 * factor, y2: @y2 * factor }
}

// The same, with 0 for each value whose term is left out of a sum.
pub spec fn State.only(self, is_added: Coefficients<Bool>) -> State {
  State {
    x1: if is_added.b1 { @x1 } else { 0 },
    x2: if is_added.b2 { @x2 } else { 0 },
    y1: if is_added.a1 { @y1 } else { 0 },
    y2: if is_added.a2 { @y2 } else { 0 },
  }
}

pub spec fn State.is_within(self, samples: Span, outputs: Span) -> Bool {
  samples.holds(@x1) and samples.holds(@x2) and outputs.holds(@y1) and outputs.holds(@y2)
}

pub spec fn Past.state(self) -> State {
  State { x1: @x1.value(), x2: @x2.value(), y1: @y1.value(), y2: @y2.value() }
}

pub fn Past.at_rest() -> Past {
  zero = Integer.from_int(0)
  Past { x1: zero, x2: zero, y1: zero, y2: zero }
}

pub fn Past.after(take self, x: Integer, y: Integer) -> Past {
  Past { x1: x, x2: @x1, y1: y, y2: @y1 }
}

pub fn Recurrence.new(numbers: Coefficients<Number>) -> Recurrence {
  claim numbers.b0.exact().equals(result.number(result.b0))
  claim numbers.b1.exact().equals(result.number(result.b1))
  claim numbers.b2.exact().equals(result.number(result.b2))
  claim numbers.a1.exact().equals(result.number(result.a1))
  claim numbers.a2.exact().equals(result.number(result.a2))

  Coefficients { b0, b1, b2, a1, a2 } = numbers
  forward = common_multiple(common_multiple(b0.bottom, b1.bottom), b2.bottom)
  a0 = common_multiple(forward, common_multiple(a1.bottom, a2.bottom))
  Recurrence {
    b0: top_over(b0, a0),
    b1: top_over(b1, a0),
    b2: top_over(b2, a0),
    a0,
    a1: top_over(a1, a0),
    a2: top_over(a2, a0),
  }
}

// Returns a number's top, once its bottom is this multiple of its own.
fn top_over(number: Number, bottom: Integer) -> Integer {
  proved require bottom.value() % number.exact().bottom == 0
  claim number.exact().top * bottom.value() == result.value() * number.exact().bottom

  number.top.mul(divide_down(bottom, number.bottom))
}

// Returns the recurrence whose output is 2^exponent times this one's.
pub fn Recurrence.scaled(self, exponent: Exponent) -> Recurrence {
  claim result.is_multiple_of(self, power(2, exponent), power(2, -exponent))
  claim if @passes_jury() { result.passes_jury() }

  (up, down) = (max(exponent, 0), max(-exponent, 0))
  Recurrence {
    b0: @b0.shl(up),
    b1: @b1.shl(up),
    b2: @b2.shl(up),
    a0: @a0.shl(down),
    a1: @a1.shl(down),
    a2: @a2.shl(down),
  }
}

// Whether each b is `up` times the other's, and each a is `down` times the other's.
pub spec fn Recurrence.is_multiple_of(self, other: Recurrence, up: Int, down: Int) -> Bool {
  @b0.value() == other.b0.value() * up
    and @b1.value() == other.b1.value() * up
    and @b2.value() == other.b2.value() * up
    and @a0.value() == other.a0.value() * down
    and @a1.value() == other.a1.value() * down
    and @a2.value() == other.a2.value() * down
}

// Returns the recurrence with this many low bits dropped from each b, and from each a.
pub fn Recurrence.shortened(self, forward: Size, feedback: Size) -> Recurrence {
  proved require power(2, feedback) <= @a0.value()
  claim result.is_quotient_of(self, power(2, forward), power(2, feedback))

  Recurrence {
    b0: @b0.shr(forward),
    b1: @b1.shr(forward),
    b2: @b2.shr(forward),
    a0: @a0.shr(feedback),
    a1: @a1.shr(feedback),
    a2: @a2.shr(feedback),
  }
}

// Whether each b is the other's over `forward`, and each a the other's over `feedback`, rounded
// down.
pub spec fn Recurrence.is_quotient_of(
  self,
  other: Recurrence,
  forward: Int,
  feedback: Int,
) -> Bool {
  0 <= other.b0.value() - @b0.value() * forward < forward
    and 0 <= other.b1.value() - @b1.value() * forward < forward
    and 0 <= other.b2.value() - @b2.value() * forward < forward
    and 0 <= other.a0.value() - @a0.value() * feedback < feedback
    and 0 <= other.a1.value() - @a1.value() * feedback < feedback
    and 0 <= other.a2.value() - @a2.value() * feedback < feedback
}

pub spec fn Recurrence.right_side(self, x: Int, past: State) -> Int {
  forward = @b0.value() * x + @b1.value() * past.x1 + @b2.value() * past.x2
  forward - @a1.value() * past.y1 - @a2.value() * past.y2
}

// How far the right-hand side is above the left, if the next output is y.
pub spec fn Recurrence.miss(self, x: Int, past: State, y: Int) -> Int {
  @right_side(x, past) - @a0.value() * y
}

// Returns the right-hand side, which is a0 times the next output.
pub fn Recurrence.sum(self, x: Integer, past: Past) -> Integer {
  claim result.value() == @right_side(x.value(), past.state())

  forward = @b0.mul(x).add(@b1.mul(past.x1)).add(@b2.mul(past.x2))
  forward.sub(@a1.mul(past.y1)).sub(@a2.mul(past.y2))
}

pub spec fn Recurrence.passes_jury(self) -> Bool {
  @a2.value().abs() < @a0.value() and @a1.value().abs() < @a0.value() + @a2.value()
}

// Whether both poles are inside the unit circle. This is Jury's test, which needs no roots.
pub fn Recurrence.is_stable(self) -> Bool {
  claim result == @passes_jury()

  @a2.compare(@a0) < 0 and @a1.abs().compare(@a0.add(@a2)) < 0
}

// Whether raising a sample or a past output can only raise the next output.
pub fn Recurrence.is_smoother(self) -> Bool {
  @b0.sign() >= 0 and @b1.sign() >= 0 and @b2.sign() >= 0 and @a1.sign() <= 0 and @a2.sign() <= 0
}

pub fn Recurrence.has_feedback(self) -> Bool { not (@a1.is_zero() and @a2.is_zero()) }

// Returns the range of b0 x + b1 x1 + b2 x2.
pub fn Recurrence.forward_range(self, samples: Span) -> Span {
  claim result.low.value() == @least_forward(samples)
  claim result.high.value() == @greatest_forward(samples)

  samples.times(@b0).plus(samples.times(@b1)).plus(samples.times(@b2))
}

pub spec fn Recurrence.least_forward(self, samples: Span) -> Int {
  (b0, b1, b2) = (@b0.value(), @b1.value(), @b2.value())
  b0 * samples.worst_for(b0) + b1 * samples.worst_for(b1) + b2 * samples.worst_for(b2)
}

pub spec fn Recurrence.greatest_forward(self, samples: Span) -> Int {
  (b0, b1, b2) = (@b0.value(), @b1.value(), @b2.value())
  b0 * samples.best_for(b0) + b1 * samples.best_for(b1) + b2 * samples.best_for(b2)
}

pub spec fn Recurrence.largest_forward(self, samples: Span) -> Fraction {
  Fraction { top: max(-@least_forward(samples), @greatest_forward(samples)), bottom: @a0.value() }
}

// Whether the output's range needs no allowance for rounding. That's so for a smoother, with no
// feedback, and if the samples never move the output from 0.
pub fn Recurrence.needs_no_allowance(self, samples: Span) -> Bool {
  @is_smoother() or not @has_feedback() or @forward_range(samples).most().is_zero()
}

// Whether the output stays at either end of its range while the samples' terms are at that end of
// theirs, and no other past takes it further.
pub spec fn Recurrence.stays_within(
  self,
  samples: Span,
  outputs: Span,
  rounding: Rounding,
) -> Bool {
  (low, high) = (outputs.low.value(), outputs.high.value())
  feedback = @a0.value() + @a1.value() + @a2.value()
  (@a1.value() <= 0 and @a2.value() <= 0 or outputs.reach() == 0)
    and rounding.leaves(@least_forward(samples) - feedback * low, @a0.value())
    and rounding.leaves(@greatest_forward(samples) - feedback * high, @a0.value())
}

// Returns where the output would settle if the samples' terms stayed at either end of their range,
// rounded. The output stays in that as long as it's rounded the same way.
pub fn Recurrence.range_without_allowance(self, samples: Span, rounding: Rounding) -> Span {
  proved require @needs_no_allowance(samples), @passes_jury()
  claim @stays_within(samples, result, rounding)
  claim if @least_forward(samples) == 0 and @greatest_forward(samples) == 0 { result.reach() == 0 }

  (forward, feedback) = (@forward_range(samples), @a0.add(@a1).add(@a2))
  Span(rounding.divide(forward.low, feedback), rounding.divide(forward.high, feedback))
}

// Whether `bound` is at least what the differences in the coefficients and the loss can add up to,
// rounded down.
pub spec fn Recurrence.is_miss_bound(
  self,
  bound: Int,
  other: Recurrence,
  x_most: Int,
  y_most: Int,
  loss: Int,
) -> Bool {
  forward = @lead(@b0, other, other.b0).abs()
    + @lead(@b1, other, other.b1).abs()
    + @lead(@b2, other, other.b2).abs()
  feedback = @lead(@a1, other, other.a1).abs() + @lead(@a2, other, other.a2).abs()
  forward * x_most + feedback * y_most + loss * @a0.value() < (bound + 1) * other.a0.value()
}

pub spec fn Recurrence.lead(self, mine: Integer, other: Recurrence, theirs: Integer) -> Int {
  mine.value() * other.a0.value() - theirs.value() * @a0.value()
}

// Returns the most by which this recurrence's two sides can differ, for whole numbers up to these
// sizes that obey `other`, apart from losing or gaining up to `loss` in its sum.
pub fn Recurrence.worst_miss(
  self,
  other: Recurrence,
  x_most: Integer,
  y_most: Integer,
  loss: Integer,
) -> Integer {
  proved require x_most.value() >= 0, y_most.value() >= 0, loss.value() >= 0
  claim result.value() >= 0
  claim @is_miss_bound(result.value(), other, x_most.value(), y_most.value(), loss.value())

  forward =
    @gap(@b0, other, other.b0).add(@gap(@b1, other, other.b1)).add(@gap(@b2, other, other.b2))
  feedback = @gap(@a1, other, other.a1).add(@gap(@a2, other, other.a2))
  divide_down(forward.mul(x_most).add(feedback.mul(y_most)).add(loss.mul(@a0)), other.a0)
}

// Returns how far apart two recurrences' coefficients are, times both denominators.
fn Recurrence.gap(self, mine: Integer, other: Recurrence, theirs: Integer) -> Integer {
  claim result.value() == @lead(mine, other, theirs).abs()

  mine.mul(other.a0).sub(theirs.mul(@a0)).abs()
}
