// The package as a user meets it.

import fixed { Coefficients, Filter, Fixed, Input, number }

test "the example in the README" {
  thermometer = Input(number("-40"), number("125"), resolution: number("0.1"), word_limit: 16)
  celsius = thermometer.read(number("21.7"))
  scale = Fixed.constant(number("9/5"), word_limit: 16)
  fahrenheit = celsius.mul(scale).add(Fixed.constant(number("32")))

  expect "{celsius}" == "21.6875 ± 0.0313 (raw 347, Q8.4)"
  expect "{fahrenheit}" == "71.03125 ± 0.0734 (raw 4546, Q10.6)"
}

test "the filter in the README" {
  audio = Input(number("-1"), number("0.9999"), resolution: number("1/32768"), word_limit: 16)
  low_pass = Coefficients {
    b0: number("0.020083"),
    b1: number("0.040167"),
    b2: number("0.020083"),
    a1: number("-1.561018"),
    a2: number("0.641352"),
  }

  var filter = Filter(low_pass, audio.format, word_limit: 16)
  expect "{filter.format} {filter.accumulator}" == "Q2.14 Q3.36"
  expect "{filter.coefficients.a1.raw} {filter.coefficients.a1.format}" == "-25576 Q2.14"

  output = filter.feed(audio.read(number("0.5")))
  expect "{output}" == "0.010009765625 ± 0.00119 (raw 164, Q2.14)"
}

test "a first-order filter that uses its output once settles on a format and an error bound" {
  input = Input(number("-1"), number("1"), resolution: number("0.001"), word_limit: 16)
  (keep, gain) = (Fixed.constant(number("0.9"), 16), Fixed.constant(number("0.1"), 16))
  sample = input.read(number("0.37"))

  var output = Fixed.constant(number("0"))
  for _ in 0..5000 { output = output.mul(keep).add(sample.mul(gain)) }
  expect "{output}" == "0.36956787109375 ± 0.00117 (raw 12110, Q1.15)"
  expect output.mul(keep).add(sample.mul(gain)).format == output.format
}

type Mistake = typo | backward | no_resolution | too_high | fraction | endless | zero_divisor

fn message(mistake: Mistake) -> Text {
  {
    counts = Input.whole(0, 9)
    match mistake {
      :typo => _ = number("1,5")
      :backward => _ = Input.whole(9, 0)
      :no_resolution => _ = Input(number("0"), number("9"), number("0"))
      :too_high => _ = counts.read(number("10"))
      :fraction => _ = counts.read(number("1/3"))
      :endless => _ = Fixed.constant(number("0.1"))
      :zero_divisor => _ = Fixed.constant(number("1"), 8).div(counts.read(number("3")))
    }

    "accepted"
  } catch problem {
    "{problem}"
  }
}

test message {
  :typo          => `"1,5" isn't a number such as 12, -0.25, 1e-3 or 5/9`
  :backward      => "the low end of the range is above the high end"
  :no_resolution => "the resolution has to be more than 0"
  :too_high      => "10 is outside the range from 0 to 9"
  :fraction      => "1/3 isn't a whole number"
  :endless       => "the result may have endless bits, so it needs a word limit"
  :zero_divisor  => "the divisor's range includes 0, or comes within its error bound of 0"
}
