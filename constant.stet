// Constants, whose range is a single number.

part of fixed

// A number such as 0.1 or a quotient has endless bits, so only a word limit can say where it stops.
pub data NeedsWordLimit {}

NeedsWordLimit is Shown {
  fn text(self) -> Text { "the result may have endless bits, so it needs a word limit" }
}

// Returns a constant of a formula. It's exact if it can be, in the fewest bits. Otherwise it's the
// nearest value that the word holds, and its error bound is how far off that is.
//
// A constant's format comes from its value, so anything that varies has to be an Input.
pub fn Fixed.constant(value: Number, word_limit: Word? = none) -> Fixed fails NeedsWordLimit {
  claim if word_limit is not none { succeeds }
  claim if succeeds {
    result.exact == value.exact() and result.format.word_limit == word_limit
  }

  if value.binary_places() is some(places) {
    in_full = Fixed.nearest(value, places)
    if in_full.format.excess_bits(word_limit) == 0 { return in_full.limited_to(word_limit) }
  }

  word = word_limit else fail NeedsWordLimit {}

  // Put the first 1 in the word's top bit. A sign, or a carry from rounding, needs one bit more.
  places = word - 1 - value.floor_log2()
  finest = Fixed.nearest(value, to_exponent(places))
  if finest.format.excess_bits(word) == 0 { return finest.limited_to(word) }
  Fixed.nearest(value, to_exponent(places - 1)).limited_to(word)
}

fn Fixed.nearest(value: Number, fraction_bits: Exponent) -> Fixed {
  claim result.exact == value.exact()

  format = Format.constant(value, fraction_bits)
  Fixed { raw: format.min_raw, format, exact: proof_only(value.exact()) }
}
