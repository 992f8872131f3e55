// Second-order filters, which keep one format however long they run.

part of fixed

// The filter y = b0 x + b1 x1 + b2 x2 - a1 y1 - a2 y2, where x1, x2, y1 and y2 are the last two
// samples and outputs.
pub type Filter {
  // The coefficients as a device stores them.
  pub readonly coefficients: Coefficients<Fixed>,
  pub readonly sample_format: Format,
  pub readonly rounding: Rounding,
  // The format of every output.
  pub readonly format: Format,
  pub readonly accumulator: Accumulator,
  chosen: Candidate,
  past: Past,
  // The filter with no rounding at all, and how far that is from `past`. They're never worked out.
  pub readonly exact_past: ProofOnly<History>,
  errors: ProofOnly<Errors>,
}
  claim identical(@coefficients, @chosen.design.coefficients)
    and @sample_format == @chosen.design.samples
    and @rounding == @chosen.design.rounding
  claim @chosen.describes(@format)
  claim @accumulator.has_room_for(@coefficients, @sample_format, @format, @rounding)
  claim @chosen.stays_in_range(@past.state())
  claim @chosen.stays_near(@exact_past, @past.state(), @errors)

// The coefficients as they were given, for claims.
pub spec fn Filter.given(self) -> Formula { @chosen.design.formula }

// The last two samples and outputs as they're stored, for claims.
pub spec fn Filter.stored_past(self) -> History {
  History.stored(@past.state(), @sample_format, @format)
}

// The sum of some of the next output's terms, for claims.
pub spec fn Filter.partial_sum(self, sample: Fixed, is_added: Coefficients<Bool>) -> Fraction {
  x = sample.format.number(if is_added.b0 { sample.raw.value() } else { 0 })
  past = History.stored(@past.state().only(is_added), @sample_format, @format)
  Formula.stored(@coefficients).output(x, past)
}

// Whether a device has to add half an output step before it shifts the sum, for claims.
pub spec fn Filter.adds_half_a_step(self) -> Bool {
  @rounding is :nearest and @accumulator.fraction_bits > @format.fraction_bits
}

// The least and the greatest whole sum with no feedback, rounded as an output with this many
// fraction bits would be, for claims.
pub spec fn Filter.rounded_sums(self, fraction_bits: Int) -> (Int, Int) {
  @chosen.design.rounded_sums(fraction_bits)
}

// Whether the output has the fraction bits of every term whose coefficient isn't 0, for claims.
pub spec fn Filter.drops_no_bits(self) -> Bool {
  @chosen.design.drops_no_bits(@format.fraction_bits)
}

// If several apply, it's the first.
pub type BadFilter = unstable | unstable_once_stored | too_slow | does_not_fit

BadFilter is Shown {
  fn text(self) -> Text {
    match self {
      :unstable => "the filter is unstable as given: a pole is on or outside the unit circle"
      :unstable_once_stored => "the filter is unstable once its coefficients are stored in the word"
      :too_slow =>
        "the filter is too slow to work out its range: a pole's size is above {slowest_sure_pole}"
      :does_not_fit => "no binary point lets the filter's range fit the word"
    }
  }
}

// Declares a filter that's at rest, for samples of one format. Each coefficient is stored as a
// constant is under the word limit, and the output gets as many fraction bits as its range allows.
// Outputs are rounded down, unless `rounding` is `:nearest`.
pub fn Filter.new(
  coefficients: Coefficients<Number>,
  sample_format: Format,
  word_limit: Word,
  rounding: Rounding = :down,
) -> Filter fails BadFilter {
  claim if succeeds {
    result.given() == Formula.given(coefficients)
      and result.sample_format == sample_format
      and result.format.word_limit == word_limit
      and result.rounding == rounding
  }

  claim if succeeds { are_constants(result.coefficients, coefficients, word_limit) }
  claim (fails :unstable) == not Formula.given(coefficients).is_stable()
  claim if succeeds { Formula.stored(result.coefficients).is_stable() }

  // With no feedback, or nothing to feed back, the range has no allowance for rounding.
  claim if succeeds and not Formula.stored(result.coefficients).has_feedback() {
    (result.format.min_raw.value(), result.format.max_raw.value())
      == result.rounded_sums(result.format.fraction_bits)
  }

  // So with no feedback, low bits are only dropped if one more of them wouldn't fit.
  claim if succeeds and not Formula.stored(result.coefficients).has_feedback() {
    finer = result.rounded_sums(result.format.fraction_bits + 1)
    result.drops_no_bits() or not formats.fits(finer.0, finer.1, word_limit)
  }

  claim if Formula.given(coefficients).is_silent_on(sample_format) {
    not (fails :does_not_fit)
      and if succeeds {
        result.format.min_raw.value() == 0 and result.format.max_raw.value() == 0
      }
  }

  // It starts at rest.
  claim if succeeds {
    result.exact_past == History.at_rest() and result.stored_past().is_zero()
  }

  design = Design(coefficients, sample_format, word_limit, rounding)
  proof silence_is_stored(design.coefficients, coefficients, word_limit, sample_format)
  chosen = design.finest_that_fits(word_limit) else fail :does_not_fit
  format = chosen.format().limited_to(word_limit)
  proof rest_stays_in_range(chosen)
  proof rest_stays_near(chosen)
  Filter {
    coefficients: design.coefficients,
    sample_format,
    rounding,
    format,
    accumulator: Accumulator.holding(design.coefficients, sample_format, format, rounding),
    chosen,
    past: Past.at_rest(),
    exact_past: proof_only(History.at_rest()),
    errors: proof_only(Errors {}),
  }
}

// Returns how far any output can be from its exact answer.
pub fn Filter.error_bound(self) -> Number {
  claim result.exact() == @format.bound()

  @format.error_bound()
}

pub data WrongFormat { sample: Format, declared: Format }

// Two formats can differ and have the same name, so this gives all of each.
WrongFormat is Shown {
  fn text(self) -> Text {
    "the sample is {in_full(@sample)}, but the filter was declared for {in_full(@declared)}"
  }
}

fn in_full(format: Format) -> Text {
  limit = if format.word_limit is some(word) { "a limit of {word} bits" } else { "no limit" }
  bound = format.error_bound().round_to_digits(3, :up)
  "{format} (raw {format.min_raw} to {format.max_raw}, ± {bound}, {limit})"
}

// Takes the next sample, and returns the next output: the whole sum of stored values, rounded once.
// A sample of any other format than the declared one is refused, and changes nothing.
pub fn Filter.feed(edit self, sample: Fixed) -> Fixed fails WrongFormat {
  spec before = old self

  claim fails == (sample.format != @sample_format)
  claim if fails { identical(self, before) }

  // What the filter reported never changes, and every output has that format.
  claim @format == before.format and @sample_format == before.sample_format
  claim @accumulator == before.accumulator and identical(@coefficients, before.coefficients)
  claim @rounding == before.rounding
  claim if succeeds { result.format == @format }

  // The exact answer comes from the given coefficients and the exact samples.
  claim @given() == before.given()
  claim if succeeds {
    result.exact == @given().output(sample.exact, before.exact_past)
      and @exact_past == before.exact_past.after(sample.exact, result.exact)
  }

  // The raw integer comes from the stored ones.
  claim if succeeds {
    result.is_rounded(
      Formula.stored(@coefficients).output(sample.stored(), before.stored_past()),
      @rounding,
    ) and @stored_past() == before.stored_past().after(sample.stored(), result.stored())
  }

  if sample.format != @sample_format {
    fail WrongFormat { sample: sample.format, declared: @sample_format }
  }

  recurrence = @chosen.stored_response.recurrence
  raw = @rounding.divide(recurrence.sum(sample.raw, @past), recurrence.a0)
  spec past = @past.state()
  proof output_is_rounded(@chosen, @format, sample.raw.value(), past, raw.value())
  proof output_is_in_range(@chosen, sample.raw.value(), past, raw.value())
  proof output_is_near(@chosen, @exact_past, past, @errors, sample, raw.value())
  output = Fixed {
    raw,
    format: @format,
    exact: proof_only(@given().output(sample.exact, @exact_past)),
  }

  @past = @past.after(sample.raw, raw)
  @exact_past = proof_only(@exact_past.after(sample.exact, output.exact))
  @errors = proof_only(@chosen.errors_after(@errors, sample, past, raw.value()))
  output
}
