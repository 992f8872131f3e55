// Ranges of whole numbers that include 0, as every signal of a filter does before it starts.

must only panic explicitly

import big { Integer, power }
import ./integers { larger, signed_bits, smaller }

pub type Span { pub readonly low: Integer, pub readonly high: Integer }
  claim @low.value() <= 0 <= @high.value()

pub spec fn Span.holds(self, value: Int) -> Bool { @low.value() <= value <= @high.value() }

// The largest size in the range, as `Format.reach` is for a format.
pub spec fn Span.reach(self) -> Int { max(-@low.value(), @high.value()) }

// The value that makes a term with this weight least, and the one that makes it greatest.
pub spec fn Span.worst_for(self, weight: Int) -> Int {
  if weight < 0 { @high.value() } else { @low.value() }
}

pub spec fn Span.best_for(self, weight: Int) -> Int {
  if weight < 0 { @low.value() } else { @high.value() }
}

pub fn Span.new(low: Integer, high: Integer) -> Span {
  proved require low.value() <= 0 <= high.value()

  Span { low, high }
}

pub fn Span.zero() -> Span { Span { low: Integer.from_int(0), high: Integer.from_int(0) } }

// The range from low to high, widened to include 0.
pub fn Span.covering(low: Integer, high: Integer) -> Span {
  zero = Integer.from_int(0)
  Span { low: smaller(low, zero), high: larger(high, zero) }
}

// The range of everything that's no larger than this size.
pub fn Span.within(size: Integer) -> Span { Span.covering(size.neg(), size) }

// Returns the largest size in the range, whatever its sign.
pub fn Span.most(self) -> Integer { larger(@low.neg(), @high) }

// Returns the fewest bits that hold the range in two's complement.
pub fn Span.signed_bits(self) -> Size {
  claim result >= 1
    and -power(2, result - 1) <= @low.value()
    and @high.value() < power(2, result - 1)

  signed_bits(@low, @high)
}

pub fn Span.negated(self) -> Span { Span { low: @high.neg(), high: @low.neg() } }

pub fn Span.shl(self, count: Size) -> Span { Span { low: @low.shl(count), high: @high.shl(count) } }

pub fn Span.plus(self, other: Span) -> Span {
  Span { low: @low.add(other.low), high: @high.add(other.high) }
}

// Adds a term to the end that has its sign.
pub fn Span.with_term(take self, term: Integer) -> Span {
  if term.negative {
    Span { low: @low.add(term), high: @high }
  } else {
    Span { low: @low, high: @high.add(term) }
  }
}

// Returns the range of a weighted sum of unrelated values in this range. `weights` has the total of
// the negative weights, and that of the positive ones.
pub fn Span.weighted_by(self, weights: Span) -> Span {
  Span {
    low: weights.high.mul(@low).add(weights.low.mul(@high)),
    high: weights.high.mul(@high).add(weights.low.mul(@low)),
  }
}

// Returns the range of a weight times a value in this range.
pub fn Span.times(self, weight: Integer) -> Span {
  claim result.low.value() == weight.value() * @worst_for(weight.value())
  claim result.high.value() == weight.value() * @best_for(weight.value())

  @weighted_by(Span.zero().with_term(weight))
}
