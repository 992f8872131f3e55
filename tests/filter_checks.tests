// Drawn filters, compared with the model.

import fixed { BadFilter, Coefficients, Filter, Format, Number }
import ./drawn_filters { Quick, Slow }
import ./filter_model { Declared, Run, is_unstable, signed_bits }
import ./model { Ratio, Tracked, float }

test "each output is the whole sum rounded once, in range, and near its exact answer" (
  drawn: Quick,
  readings: [u8; 24],
  only_ends: Bool,
) {
  declared = drawn.declared()
  var filter = filter_for(declared) catch _ { return }
  format = filter.format
  expect format.bits() <= declared.word and format.word_limit == declared.word

  var as_stored = Run { coefficients: declared.stored() }
  var on_paper = Run { coefficients: declared.given }
  for along in readings {
    sample = drawn.base.samples.at(if only_ends { along % 2 * 255 } else { along })
    x = Ratio.of(sample.stored.value())
    output = filter.feed(sample.stored)
    (sum, exact) = (as_stored.whole_sum(x), on_paper.whole_sum(sample.exact))
    expect output.format == format
    expect format.min_raw.compare(output.raw) <= 0 and output.raw.compare(format.max_raw) <= 0
    expect output.raw == declared.rounded(sum, format.fraction_bits)
    expect Tracked { stored: output, exact }.is_within_bound()

    // A device that follows the README gets the same.
    shift = filter.accumulator.fraction_bits - format.fraction_bits
    register = declared.before_shift(sum.raw(filter.accumulator.fraction_bits), shift)
    expect signed_bits(register) <= filter.accumulator.bits and output.raw == register.shr(shift)

    as_stored.remember(x, Ratio.of(output.value()))
    on_paper.remember(sample.exact, exact)
  }
}

test "the accumulator just holds every partial sum" (drawn: Quick) {
  declared = drawn.declared()
  check_accumulator(declared, filter_for(declared) catch _ { return })
}

test "a declaration is refused for the first reason that applies, and for no other" (drawn: Quick) {
  _ = accepted_or_rightly_refused(drawn.declared())
}

test "the range covers all that can be reached, with as many fraction bits as fit" (drawn: Quick) {
  declared = drawn.declared()
  check_range(declared, filter_for(declared).format catch _ { return }, float_share: 1e-11)
}

test "the bound is at most 1% above the samples' share and the losses' share" (drawn: Quick) {
  declared = drawn.declared()
  check_bound(declared, filter_for(declared).format catch _ { return })
}

test "a filter with poles up to 0.99997 is never too slow, and is as tight as a faster one" (
  drawn: Slow,
) {
  set_time_limit(120s)
  declared = drawn.declared()
  filter = accepted_or_rightly_refused(declared) else return
  check_accumulator(declared, filter)
  if declared.may_be_too_slow() { return }

  // The feedback multiplies a float's rounding by up to a billion.
  check_range(declared, filter.format, float_share: 1e-6)
  check_bound(declared, filter.format)
}

fn filter_for(declared: Declared) -> Filter {
  [b0, b1, b2, a1, a2] = declared.given.map(given => given.number()) else panic("there are five")
  Filter(Coefficients { b0, b1, b2, a1, a2 }, declared.samples, declared.word, declared.rounding)
}

fn check_accumulator(declared: Declared, filter: Filter) {
  fraction_bits = filter.accumulator.fraction_bits
  expect fraction_bits == (declared.sum_bits(filter.format) else fraction_bits)
  expect fraction_bits >= filter.format.fraction_bits
  expect filter.accumulator.bits == declared.accumulator_bits(filter.format, fraction_bits)
}

fn accepted_or_rightly_refused(declared: Declared) -> Filter? {
  if is_unstable(declared.given) {
    expect filter_for(declared) fails :unstable
  } else if is_unstable(declared.stored()) {
    expect filter_for(declared) fails :unstable_once_stored
  } else {
    return filter_for(declared) catch problem {
      expect problem is BadFilter(:does_not_fit) and declared.may_not_fit()
        or problem is BadFilter(:too_slow) and declared.may_be_too_slow()
      return none
    }
  }

  none
}

// The model's floats may be off by `float_share` of the range's width.
fn check_range(declared: Declared, format: Format, float_share: F64) {
  bits = format.fraction_bits
  if declared.exact_range(bits) is some(range) {
    expect (format.min_raw, format.max_raw) == range
  } else {
    (low, high) =
      (float(Number.from_integer(format.min_raw)), float(Number.from_integer(format.max_raw)))
    (lowest, highest) = declared.widest_range(bits)
    (needed_low, needed_high) = declared.needed_range(bits)
    float_error = (needed_high - needed_low) * float_share
    expect lowest <= low <= needed_low + float_error
    expect needed_high - float_error <= high <= highest
  }

  if declared.is_always_zero() { return }
  sum_bits = declared.sum_bits(format) else panic("some b isn't 0")
  expect bits <= sum_bits
  expect bits == sum_bits or not declared.is_sure_to_fit(bits + 1)
}

fn check_bound(declared: Declared, format: Format) {
  expect float(format.error_bound()) <= declared.largest_bound(format)
}
