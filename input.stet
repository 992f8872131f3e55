// Inputs, which are where the ranges come from.

part of fixed

// A declared input, such as a sensor's reading. Every value that it gives has the same format.
pub type Input { pub readonly low: Number, pub readonly high: Number, pub readonly format: Format }
  claim @low.exact().scaled(@format.fraction_bits).rounds_to(@format.min_raw.value())
  claim @high.exact().scaled(@format.fraction_bits).rounds_to(@format.max_raw.value())

  // An input is either rounded to the nearest step, or only takes whole numbers.
  claim if @format.is_exact() {
    @format.fraction_bits == 0
  } else {
    2 * @format.error_parts.value() == parts_per_step
  }

pub type BadDeclaration = empty_range | resolution_not_positive | too_wide(Format, Word)

BadDeclaration is Shown {
  fn text(self) -> Text {
    match self {
      :empty_range => "the low end of the range is above the high end"
      :resolution_not_positive => "the resolution has to be more than 0"
      :too_wide(format, word) =>
        "the input needs {format.bits()} bits, as {format}, but the word limit is {word}"
    }
  }
}

pub type BadReading = out_of_range(Number, Number, Number) | not_whole(Number)

BadReading is Shown {
  fn text(self) -> Text {
    match self {
      :out_of_range(reading, low, high) => "{reading} is outside the range from {low} to {high}"
      :not_whole(reading) => "{reading} isn't a whole number"
    }
  }
}

// Whether a format's step is the coarsest power of two that meets a resolution.
pub spec fn meets_resolution(format: Format, resolution: Fraction) -> Bool {
  format.number(1).is_at_most(resolution) and not format.number(2).is_at_most(resolution)
}

// Declares an input that can be any number from low to high, including both. Its step is the
// largest power of two that's no coarser than the resolution, and its error is half a step.
pub fn Input.new(low: Number, high: Number, resolution: Number, word_limit: Word? = none) -> Input
    fails BadDeclaration {
  spec makes_sense = low.exact().is_at_most(high.exact()) and resolution.exact().top > 0

  claim if word_limit is none { succeeds == makes_sense }
  claim if succeeds {
    makes_sense and meets_resolution(result.format, resolution.exact())
  }

  // One that makes sense is only refused if the format that it asks for doesn't fit.
  claim if makes_sense and fails { fails :too_wide(_, _) }
  claim if fails :too_wide(needed, word) {
    word_limit == word
      and meets_resolution(needed, resolution.exact())
      and low.exact().scaled(needed.fraction_bits).rounds_to(needed.min_raw.value())
      and high.exact().scaled(needed.fraction_bits).rounds_to(needed.max_raw.value())
      and not formats.fits(needed.min_raw.value(), needed.max_raw.value(), word)
  }

  claim if succeeds {
    result.low.exact() == low.exact()
      and result.high.exact() == high.exact()
      and not result.format.is_exact()
      and result.format.word_limit == word_limit
  }

  if low.compare(high) > 0 { fail :empty_range }
  if resolution.compare(Number.from_int(0)) <= 0 { fail :resolution_not_positive }
  format = Format.for_readings(low, high, -resolution.floor_log2())
  Input { low, high, format: within_limit(format, word_limit) }
}

// Declares an input that's a whole number from low to high, such as a converter's count. It has no
// error.
pub fn Input.whole(low: Int, high: Int, word_limit: Word? = none) -> Input fails BadDeclaration {
  claim if word_limit is none { succeeds == (low <= high) }
  claim if word_limit is some(word) { succeeds == (low <= high and formats.fits(low, high, word)) }
  claim if succeeds {
    result.low.exact() == exact.whole(low)
      and result.high.exact() == exact.whole(high)
      and result.format.is_exact()
      and result.format.word_limit == word_limit
  }

  if low > high { fail :empty_range }
  format = within_limit(Format.whole(low, high), word_limit)
  Input { low: Number.from_int(low), high: Number.from_int(high), format }
}

// An input that doesn't fit is refused, since dropping bits would break its declared resolution.
fn within_limit(format: Format, word_limit: Word?) -> Format fails BadDeclaration {
  if word_limit is some(word) and format.excess_bits(word) > 0 { fail :too_wide(format, word) }
  format.limited_to(word_limit)
}

// Returns a reading as the device would store it, rounded to the nearest step.
pub fn Input.read(self, reading: Number) -> Fixed fails BadReading {
  spec given = reading.exact()

  claim succeeds
    == (@low.exact().is_at_most(given)
      and given.is_at_most(@high.exact())
      and (not @format.is_exact() or given.top % given.bottom == 0))

  claim if succeeds { result.exact == given and result.format == @format }
  claim if succeeds {
    given.scaled(@format.fraction_bits).rounds_to(result.raw.value())
  }

  if reading.compare(@low) < 0 or reading.compare(@high) > 0 {
    fail :out_of_range(reading, @low, @high)
  }

  if @format.is_exact() and not reading.is_whole() { fail :not_whole(reading) }

  raw = reading.scaled(@format.fraction_bits).nearest()
  proof exact.rounding_keeps_order(
    @low.exact(),
    given,
    @format.fraction_bits,
    @format.min_raw.value(),
    raw.value(),
  )
  proof exact.rounding_keeps_order(
    given,
    @high.exact(),
    @format.fraction_bits,
    raw.value(),
    @format.max_raw.value(),
  )
  Fixed { raw, format: @format, exact: proof_only(given) }
}
