// The accumulator for 8-bit coefficients, whole samples from low to high, and an output from -4 to
// 3.75 in quarters.
fn accumulator_for(coefficients: Str, low: Int, high: Int) -> Text {
  [b0, b1, b2, a1, a2] =
    coefficients.words().map(word => Fixed.constant(number(word), 8)) else panic("it takes five")
  output = Format.whole(-16, 15).times_power_of_two(-2)
  "{Accumulator.holding(Coefficients { b0, b1, b2, a1, a2 }, Format.whole(low, high), output, :down)}"
}

test accumulator_for {
  // It has a sign even if no sum is negative, and reaches one further below 0.
  "1 0 0 0 0", 0, 127     => "Q8.0"
  "1 0 0 0 0", 0, 128     => "Q9.0"
  "-1 0 0 0 0", 0, 128    => "Q8.0"
  // A coefficient of 0 has no say in the fraction bits.
  "0 0 4 0 0", 0, 1       => "Q4.-2"
  "0 0 0 0 0", 0, 1       => "Q-1.2"
  // The whole sum is at most 100, but two of its terms come to 200.
  "1 -1 1 0 0", 100, 100  => "Q9.0"
  // The feedback is subtracted, so the first of these reaches 2, and the second only -2.
  "0 0 0 0.5 0", 0, 1     => "Q3.3"
  "0 0 0 0 -0.5", 0, 1    => "Q2.3"
  "1/64 0 0 0 -0.5", 0, 1 => "Q2.6"
}
