import ./recurrence as recurrences

fn span(low: Int, high: Int) -> Span {
  Span.covering(Integer.from_int(low), Integer.from_int(high))
}

// The output's range for samples from low to high.
fn output_range(coefficients: Str, low: Int, high: Int) -> Text {
  recurrence = recurrences.parse(coefficients)
  if not recurrence.is_stable() { return "unstable" }
  response = Response.of(recurrence) else return "too slow"
  range = response.output_range(span(low, high), Span.zero())
  "{range.low} to {range.high}"
}

test output_range {
  // With no feedback, nothing is left over.
  "1 -2 4 0 0", -10, 1             => "-52 to 25"
  "0 0 0 -0.9 0", -10, 10          => "0 to 0"
  // 1, -1/2, 1/4 and so on add up to 4/3 and -2/3.
  "1 0 0 0.5 0", 0, 1000           => "-667 to 1334"
  "1 0 0 0 0.5", 0, 1000           => "-667 to 1334"
  // The zero cancels the pole, which leaves a gain of 1/3.
  "1/3 -0.333 0 -0.999 0", -10, 10 => "-4 to 4"
  // A double pole at 0.999 has a gain of a million.
  "1/3 0 0 -1.998 0.998001", -1, 1 => "-333334 to 333334"
  "1/3 0 0 1.998 0.998001", -1, 1  => "-333334 to 333334"
  "1/3 0 0 -0.9999 0", -1, 1       => "-3334 to 3334"
  "1/3 0 0 -0.99999 0", -1, 1      => "-33334 to 33334"
  "1/3 0 0 -0.999999 0", -1, 1     => "too slow"
}

test "noise is weighted by the feedback alone" {
  response = Response.of(recurrences.parse("7 7 7 0.5 0")) else panic("it's quick")
  noise = Span.covering(response.recurrence.a0.mul_int(-100), Integer.from_int(0))
  expect response.output_range(Span.zero(), noise) == span(-134, 67)
}

// Returns a recurrence whose poles have this size, at an angle whose cosine is in hundredths.
fn with_poles(size: Str, hundredths: Int) -> Recurrence {
  (top, bottom) = Number.parse(size).to_ratio()
  a1 = "{top.mul_int(-2 * hundredths)}/{bottom.mul_int(100)}"
  recurrences.parse("1 0 0 {a1} {top.mul(top)}/{bottom.mul(bottom)}")
}

test "poles up to 0.999 are followed until they're negligible" {
  recurrence = with_poles("0.999", each(-100, -99, -50, 0, 71, 100))
  expect feedback_terms(recurrence, :quick).size < 39_000
}

test "with patience, the slowest poles that are promised are followed until they're negligible" {
  set_time_limit(120s)
  recurrence = with_poles(slowest_sure_pole, each(-100, 0, 71, 100))
  expect feedback_terms(recurrence, :patient).size < 925_000
}

test "a patient try that stops early is added up in full" {
  // Its swing passes 0 after 55,500 terms, and is too large again where a quick try stops.
  recurrence = recurrences.parse("1 0 0 -1.9995229686082463{"0".repeat(40)}1 0.9995230287005543")
  expect Response.with_effort(recurrence, :quick) is none

  terms = feedback_terms(recurrence, :patient)
  response = Response.of(recurrence) else panic("it isn't too slow")
  expect response.totals == add_up_in_full(recurrence, terms)
  expect response.totals != add_up_roughly(recurrence, terms)
}
