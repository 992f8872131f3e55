// Second-order filters, which keep one format however long they run.

part of fixed

// The filter y = b0 x + b1 x1 + b2 x2 - a1 y1 - a2 y2, where x1, x2, y1 and y2 are the last two
// samples and outputs.
pub type Filter {
  // The coefficients as a device stores them.
  pub readonly coefficients: Coefficients<Fixed>,
  pub readonly sample_format: Format,
  // The format of every output.
  pub readonly format: Format,
  pub readonly accumulator: Accumulator,
  // The stored coefficients, for raw samples and raw outputs.
  recurrence: Recurrence,
  past: Past,
  // The filter with no rounding at all. It's never worked out.
  pub readonly given: ProofOnly<Formula>,
  pub readonly exact_past: ProofOnly<History>,
}

// If several apply, it's the first.
pub type BadFilter = unstable | unstable_once_stored | too_slow | does_not_fit

BadFilter is Shown {
  fn text(self) -> Text {
    match self {
      :unstable => "the filter is unstable as given: a pole is on or outside the unit circle"
      :unstable_once_stored => "the filter is unstable once its coefficients are stored in the word"
      :too_slow => "the filter is too slow to work out its range: a pole's size is above 0.999"
      :does_not_fit => "no binary point lets the filter's range fit the word"
    }
  }
}

// Declares a filter that's at rest, for samples of one format. Each coefficient is stored as a
// constant is under the word limit, and the output gets as many fraction bits as its range allows.
pub fn Filter.new(
  coefficients: Coefficients<Number>,
  sample_format: Format,
  word_limit: Word,
) -> Filter fails BadFilter {
  design = Design(coefficients, sample_format, word_limit)
  chosen = design.finest_that_fits(word_limit) else fail :does_not_fit
  range = chosen.range()
  format = range.with_error(chosen.error_parts(range.span())).limited_to(word_limit)
  Filter {
    coefficients: design.coefficients,
    sample_format,
    format,
    accumulator: Accumulator.holding(design.coefficients, sample_format, format),
    recurrence: chosen.stored.recurrence,
    past: Past.at_rest(),
    given: proof_only(Formula.given(coefficients)),
    exact_past: proof_only(History.at_rest()),
  }
}

// Returns how far any output can be from its exact answer.
pub fn Filter.error_bound(self) -> Number { @format.error_bound() }

pub data WrongFormat { sample: Format, declared: Format }

// Two formats can differ and have the same name, so this gives all of each.
WrongFormat is Shown {
  fn text(self) -> Text {
    "the sample is {in_full(@sample)}, but the filter was declared for {in_full(@declared)}"
  }
}

fn in_full(format: Format) -> Text {
  limit = if format.word_limit is some(word) { "a limit of {word} bits" } else { "no limit" }
  bound = format.error_bound().round_to_digits(3, :up)
  "{format} (raw {format.min_raw} to {format.max_raw}, ± {bound}, {limit})"
}

// Takes the next sample, and returns the next output: the whole sum of stored values, rounded down
// once. A sample of any other format than the declared one is refused, and changes nothing.
pub fn Filter.feed(edit self, sample: Fixed) -> Fixed fails WrongFormat {
  if sample.format != @sample_format {
    fail WrongFormat { sample: sample.format, declared: @sample_format }
  }

  raw = divide_down(@recurrence.sum(sample.raw, @past), @recurrence.a0)
  output = Fixed {
    raw,
    format: @format,
    exact: proof_only(@given.output(sample.exact, @exact_past)),
  }

  @past = @past.after(sample.raw, raw)
  @exact_past = proof_only(@exact_past.after(sample.exact, output.exact))
  output
}
