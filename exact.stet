// The arithmetic of a formula as it's written on paper. Claims use it to say what the exact answer
// is, and none of it is ever compiled.

pub spec data Fraction { top: Int, bottom: Int } where bottom > 0

pub spec fn Fraction.equals(self, other: Fraction) -> Bool {
  @top * other.bottom == other.top * @bottom
}

pub spec fn Fraction.is_at_most(self, other: Fraction) -> Bool {
  @top * other.bottom <= other.top * @bottom
}
