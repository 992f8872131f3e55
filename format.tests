fn for_readings(low: Str, high: Str, fraction_bits: Exponent) -> Format {
  Format.for_readings(Number.parse(low), Number.parse(high), fraction_bits)
}

fn name(low: Str, high: Str, fraction_bits: Exponent) -> Text {
  "{for_readings(low, high, fraction_bits)}"
}

test name {
  "0", "0", 0         => "UQ1.0"
  "0", "255", 0       => "UQ8.0"
  "0", "256", 0       => "UQ9.0"
  "-1", "0", 0        => "Q1.0"
  "-128", "127", 0    => "Q8.0"
  "-129", "-129", 0   => "Q9.0"
  "-128", "128", 0    => "Q9.0"
  "-1", "0.99997", 15 => "Q1.15"
  "0", "0.01", 10     => "UQ-6.10"
  "0", "100000", -4   => "UQ17.-4"
}

test "a format reports its range, step and error as numbers" {
  format = for_readings("-0.3", "1.3", 2)
  expect "{format.min_raw} to {format.max_raw}" == "-1 to 5"
  expect "{format.min_value()} to {format.max_value()}" == "-0.25 to 1.25"
  expect "{format.step()} and {format.error_bound()}" == "0.25 and 0.125"
}
