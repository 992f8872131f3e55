// Constants, whose range is a single number.

part of fixed

// A number such as 0.1 or a quotient has endless bits, so only a word limit can say where it stops.
pub data NeedsWordLimit {}

NeedsWordLimit is Shown {
  fn text(self) -> Text { "the result may have endless bits, so it needs a word limit" }
}

// Returns a constant of a formula. It's exact if it can be, in the fewest bits. Otherwise it's the
// nearest value that the word holds, and its error bound is how far off that is.
//
// A constant's format comes from its value, so anything that varies has to be an Input.
pub fn Fixed.constant(value: Number, word_limit: Word? = none) -> Fixed fails NeedsWordLimit {
  spec given = value.exact()

  claim if word_limit is not none { succeeds }
  claim if fails { given.is_endless() }
  claim if succeeds { result.format.is_nearest_to(given) }
  claim if succeeds and word_limit is none {
    result.format.is_exact() and (given.top == 0 or result.raw.value() % 2 != 0)
  }

  // It's only rounded if one more fraction bit would outgrow the word.
  claim if succeeds and word_limit is some(word) and not result.format.is_exact() {
    not fits_when_rounded(given, result.format.fraction_bits + 1, word)
  }

  claim if succeeds {
    result.exact == value.exact() and result.format.word_limit == word_limit
  }

  if value.binary_places() is some(places) {
    in_full = Fixed.nearest(value, places)
    prove in_full.format.is_exact() and (given.top == 0 or in_full.raw.value() % 2 != 0)
    if in_full.format.excess_bits(word_limit) == 0 { return in_full.limited_to(word_limit) }
  }

  word = word_limit else fail NeedsWordLimit {}
  prove given.top != 0

  // Put the first 1 in the word's top bit. A sign, or a carry from rounding, needs one bit more.
  log2 = value.floor_log2()
  places = word - 1 - log2
  proof top_bit_decides(given, log2, word)
  finest = Fixed.nearest(value, to_exponent(places))
  if finest.format.excess_bits(word) == 0 { return finest.limited_to(word) }
  Fixed.nearest(value, to_exponent(places - 1)).limited_to(word)
}

// Whether a word holds a number, once that's rounded to this many fraction bits.
pub spec fn fits_when_rounded(value: Fraction, fraction_bits: Int, word: Int) -> Bool {
  raw = value.scaled(fraction_bits).nearest()
  formats.fits(raw, raw, word)
}

fn Fixed.nearest(value: Number, fraction_bits: Exponent) -> Fixed {
  claim result.exact == value.exact() and result.format.fraction_bits == fraction_bits
  claim result.format.is_nearest_to(value.exact())
  claim result.raw.value() == value.exact().scaled(fraction_bits).nearest()

  format = Format.constant(value, fraction_bits)
  proof exact.nearest_is_unique(value.exact().scaled(fraction_bits), format.min_raw.value())
  Fixed { raw: format.min_raw, format, exact: proof_only(value.exact()) }
}
