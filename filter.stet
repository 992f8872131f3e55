// Second-order filters, which keep one format however long they run.

part of fixed

// The filter y = b0 x + b1 x1 + b2 x2 - a1 y1 - a2 y2, where x1, x2, y1 and y2 are the last two
// samples and outputs.
pub type Filter {
  // The coefficients as a device stores them.
  pub readonly coefficients: Coefficients<Fixed>,
  pub readonly sample_format: Format,
  // The format of every output.
  pub readonly format: Format,
  pub readonly accumulator: Accumulator,
}

// If several apply, it's the first.
pub type BadFilter = unstable | unstable_once_stored | too_slow | does_not_fit

BadFilter is Shown {
  fn text(self) -> Text {
    match self {
      :unstable => "the filter is unstable as given: a pole is on or outside the unit circle"
      :unstable_once_stored => "the filter is unstable once its coefficients are stored in the word"
      :too_slow => "the filter is too slow to work out its range: a pole's size is above 0.999"
      :does_not_fit => "no binary point lets the filter's range fit the word"
    }
  }
}

// Declares a filter that's at rest, for samples of one format. Each coefficient is stored as a
// constant is under the word limit, and the output gets as many fraction bits as its range allows.
pub fn Filter.new(
  coefficients: Coefficients<Number>,
  sample_format: Format,
  word_limit: Word,
) -> Filter fails BadFilter {
  design = Design(coefficients, sample_format, word_limit)
  chosen = design.finest_that_fits(word_limit) else fail :does_not_fit
  range = chosen.range()
  format = range.with_error(chosen.error_parts(range.span())).limited_to(word_limit)
  Filter {
    coefficients: design.coefficients,
    sample_format,
    format,
    accumulator: Accumulator.holding(design.coefficients, sample_format, format),
  }
}

// Returns how far any output can be from its exact answer.
pub fn Filter.error_bound(self) -> Number { @format.error_bound() }
