// The arithmetic of a formula as it's written on paper. Claims use it to say what the exact answer
// is, and none of it is ever compiled.

part proofs/exact

import big { power }

pub spec data Fraction { top: Int, bottom: Int } where bottom > 0

pub spec fn Fraction.equals(self, other: Fraction) -> Bool {
  @top * other.bottom == other.top * @bottom
}

pub spec fn Fraction.is_at_most(self, other: Fraction) -> Bool {
  @top * other.bottom <= other.top * @bottom
}

pub spec fn whole(value: Int) -> Fraction { Fraction { top: value, bottom: 1 } }

pub spec fn Fraction.plus(self, other: Fraction) -> Fraction {
  Fraction { top: @top * other.bottom + other.top * @bottom, bottom: @bottom * other.bottom }
}

pub spec fn Fraction.negated(self) -> Fraction { Fraction { top: -@top, bottom: @bottom } }

pub spec fn Fraction.minus(self, other: Fraction) -> Fraction { @plus(other.negated()) }

pub spec fn Fraction.times(self, other: Fraction) -> Fraction {
  Fraction { top: @top * other.top, bottom: @bottom * other.bottom }
}

pub spec fn Fraction.over(self, divisor: Fraction) -> Fraction {
  require divisor.top != 0

  if divisor.top < 0 {
    Fraction { top: -@top * divisor.bottom, bottom: @bottom * -divisor.top }
  } else {
    Fraction { top: @top * divisor.bottom, bottom: @bottom * divisor.top }
  }
}

pub spec fn Fraction.abs(self) -> Fraction {
  if @top < 0 { @negated() } else { self }
}

pub spec fn Fraction.min(self, other: Fraction) -> Fraction {
  if other.is_at_most(self) { other } else { self }
}

pub spec fn Fraction.max(self, other: Fraction) -> Fraction {
  if @is_at_most(other) { other } else { self }
}

// Multiplies by 2^exponent. `power` is 1 for a negative exponent, so only one side grows.
pub spec fn Fraction.scaled(self, exponent: Int) -> Fraction {
  Fraction { top: @top * power(2, exponent), bottom: @bottom * power(2, -exponent) }
}

// Whether `rounded` is the nearest whole number. A tie goes to the larger one.
pub spec fn Fraction.rounds_to(self, rounded: Int) -> Bool {
  -@bottom <= 2 * (@top - rounded * @bottom) < @bottom
}

// Whether `rounded` is the largest whole number that's no more than this.
pub spec fn Fraction.rounds_down_to(self, rounded: Int) -> Bool {
  rounded * @bottom <= @top < (rounded + 1) * @bottom
}

pub spec fn Fraction.nearest(self) -> Int {
  claim @rounds_to(result)

  (2 * @top + @bottom).floor_div(2 * @bottom)
}

pub spec fn Fraction.is_whole(self) -> Bool { @top % @bottom == 0 }

pub spec fn Fraction.is_odd(self) -> Bool { @equals(whole(@nearest())) and @nearest() % 2 != 0 }

// Whether no count of fraction bits holds this number exactly.
pub spec fn Fraction.is_endless(self) -> Bool {
  every places: Int { not @scaled(places).is_whole() }
}

// Whether this number's size is at least 2^exponent, and less than twice that.
pub spec fn Fraction.has_floor_log2(self, exponent: Int) -> Bool {
  size = @abs().scaled(-exponent)
  size.bottom <= size.top < 2 * size.bottom
}
