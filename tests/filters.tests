// Declared filters, as a user meets them, with either rounding.

import big { Integer }
import fixed { Coefficients, Filter, Fixed, Input, Rounding, Word, WrongFormat, number }
import ./helpers {
  audio, counts, declare, has_bound_up_to, has_range_of_zero, last_raw, low_pass, parse, raw_range,
  raws, raws_for, smoother,
}

test "a low-pass reports what a device needs before any sample" {
  (rounding, bound) = each((Rounding.down, "0.00121"), (Rounding.nearest, "0.00079"))
  filter = declare(low_pass, audio().format, 16, rounding)
  Coefficients { b0, b1, b2, a1, a2 } = filter.coefficients
  expect [b0, b1, b2, a1, a2].map(stored => "{stored.raw} {stored.format}").join(", ")
    == "42117 UQ-5.21, 42118 UQ-4.20, 42117 UQ-5.21, -25576 Q2.14, 42032 UQ0.16"
  expect "{filter.format}" == "Q2.14" and filter.format.word_limit == 16
  expect filter.format.min_value().compare(number("-1.12")) > 0
  expect filter.format.max_value().compare(number("1.12")) < 0
  expect filter.rounding == rounding and has_bound_up_to(filter, bound)
  expect filter.accumulator.bits == 39 and filter.accumulator.fraction_bits == 36
}

test "a filter rounds down unless it's asked not to" {
  expect Filter(parse(low_pass), audio().format, word_limit: 16).rounding is :down
}

test "a filter can be declared on another's output" {
  second = declare(low_pass, declare(low_pass, audio().format).format)
  expect "{second.format}" == "Q2.14" and has_bound_up_to(second, "0.0026")
}

test "a smoother's range is its samples' range times its gain" {
  (rounding, bound) = each((Rounding.down, "0.505"), (Rounding.nearest, "0.253"))
  filter = declare(smoother, counts().format, 16, rounding)
  expect raw_range(filter) == "UQ12.4 from 0 to 65520" and has_bound_up_to(filter, bound)
  expect filter.accumulator.bits == 20 and filter.accumulator.fraction_bits == 7
}

test "a smoother's range is widened to include 0, and both its ends are rounded down" {
  expect raw_range(declare(smoother, audio().format)) == "Q1.15 from -32768 to 32765"
  expect raw_range(declare("1 0 0 -1/4 0", Input.whole(90, 100).format, 8)) == "UQ8.0 from 0 to 133"
  expect raw_range(declare("1 0 0 -1/4 0", Input.whole(-50, -9).format, 8)) == "Q8.0 from -67 to 0"
}

test "with no feedback, the output has no more fraction bits than the whole sum" {
  var filter = declare("1/4 1/2 1/4 0 0", counts().format, 16, each(Rounding.all))
  expect "{filter.format} ± {filter.error_bound()}" == "UQ12.2 ± 0"
  expect raws_for(edit filter, counts(), "4095 1 2") == "4095 8191 4099"

  // A sum that just fits has no rounding to allow for.
  expect raw_range(declare("-1 0 0 0 0", Input.whole(-127, 128).format, 8))
    == "Q8.0 from -128 to 127"
}

test "with no feedback, the sum is rounded if the word needs it" {
  (rounding, expected) =
    each((Rounding.down, "1023 2047 1024"), (Rounding.nearest, "1024 2048 1025"))
  var filter = declare("1/4 1/2 1/4 0 0", counts().format, 12, rounding)
  expect "{filter.format}" == "UQ12.0" and raws_for(edit filter, counts(), "4095 1 2") == expected
}

fn on_audio(coefficients: Str, word: Word) -> Text {
  "{declare(coefficients, audio().format, word).format}" catch problem { "{problem}" }
}

test on_audio {
  "1 0 0 -1 0", 16                  => "the filter is unstable as given: a pole is on or outside the unit circle"
  "0.001 0 0 -0.999 0", 8           => "the filter is unstable once its coefficients are stored in the word"
  "0.01 0 0 -1.9375 0.98828125", 8  => "no binary point lets the filter's range fit the word"
  "0.01 0 0 -1.9375 0.98828125", 16 => "Q4.12"
  "1e-4 0 0 -0.9999 0", 32          => "Q2.30"
  "1e-5 0 0 -0.99999 0", 32         => "Q1.31"
  "1e-6 0 0 -0.999999 0", 32        => "the filter is too slow to work out its range: a pole's size is above 0.99997"
}

test "a refusal gives the first reason that applies" {
  (samples, rounding) = (audio().format, each(Rounding.all))

  // It would be stable once stored.
  expect declare("1 0 0 -1.3 0.3", samples, 4, rounding) fails :unstable

  // It's too slow as well.
  expect declare("1 0 0 -0.999999 0", samples, 16, rounding) fails :unstable_once_stored
  expect declare("1e-6 0 0 -0.999999 0", samples, 32, rounding) fails :too_slow
  expect declare("0.01 0 0 -1.9375 0.98828125", samples, 8, rounding) fails :does_not_fit
}

test "a filter's poles count even if a zero cancels one, or its output is always 0" {
  expect declare(each("1 -1 0 -1 0", "0 0 0 -1 0"), audio().format) fails :unstable
}

test "a filter whose output is always 0 can be too slow, and its bound allows for rounding" {
  expect declare("0 0 0 -0.999999 0", audio().format, 32) fails :too_slow

  filter = declare("0 0 0 -0.5 0", audio().format)
  expect has_range_of_zero(filter)
  expect not has_bound_up_to(filter, "0")
}

test "a low-pass keeps its format for a million samples" {
  set_time_limit(120s)
  var filter = declare(low_pass, audio().format)
  (declared, half) = (filter.format, audio().read(number("0.5")))
  expect raws(edit filter, half, 6) == "164 749 1722 2865 4026 5105"
  expect last_raw(edit filter, half, 1000 - 6) == "8189"
  expect last_raw(edit filter, half, 1_000_000 - 1000) == "8189" and filter.format == declared
}

test "the worst readings for a low-pass stay inside its range" {
  (along, against, expected) = each(("0.9999", "-1", 17902), ("-1", "0.9999", -17916))
  var filter = declare(low_pass, audio().format)
  Coefficients { b0, b1, b2, a1, a2 } = filter.coefficients
  [f0, f1, f2, g1, g2] = [b0, b1, b2, a1, a2].map(
    stored => stored.value().to_float() else panic("it's small")
  ) else panic("there are five")
  var response: List<F64> = [f0, f1 - g1 * f0]
  response.push(f2 - g1 * response[1] - g2 * f0)
  for at in 3..300 {
    response.push(-g1 * response[at - 1] - g2 * response[at - 2])
  }

  var last = Integer.from_int(0)
  for term in response.reversed() {
    last = filter.feed(audio().read(number(if term > 0.0 { along } else { against }))).raw
  }

  expect last.to_int() == expected
  expect filter.format.min_raw.compare(last) <= 0 and last.compare(filter.format.max_raw) <= 0
}

test "one filter feeds another, which refuses any other sample and is none the worse" {
  var first = declare(low_pass, audio().format)
  var second = declare(low_pass, first.format)
  half = audio().read(number("0.5"))
  for expected in [3, 26, 106, 290] {
    expect second.feed(first.feed(half)).raw.to_int() == expected
  }

  expect second.feed(half) fails WrongFormat { .. }
  expect second.feed(first.feed(half)).raw.to_int() == 615
}

test "a sample is refused if only its range, its bound or its limit differs" {
  var filter = declare(smoother, counts().format)
  other = each(
    Input.whole(0, 4094, word_limit: 16),
    Input(number("0"), number("4095"), resolution: number("1"), word_limit: 16),
    Input.whole(0, 4095),
  )
  expect "{other.format}" == "{filter.sample_format}"
  expect filter.feed(other.read(number("7"))) fails WrongFormat { .. }
}

test "a refused sample's message shows how the formats differ" {
  var filter = declare(smoother, counts().format)
  message = "{filter.feed(Input.whole(0, 4000).read(number("7")))}" catch problem { "{problem}" }
  expect message
    == "the sample is UQ12.0 (raw 0 to 4000, ± 0, no limit), but the filter was "
      + "declared for UQ12.0 (raw 0 to 4095, ± 0, a limit of 16 bits)"
}

test "a smoother settles near the top of its range" {
  (rounding, first, last) = each(
    (Rounding.down, "8190 15356 21626", "65513"),
    (Rounding.nearest, "8190 15356 21627", "65517"),
  )
  var filter = declare(smoother, counts().format, 16, rounding)
  full = counts().read(number("4095"))
  expect raws(edit filter, full, 3) == first
  expect last_raw(edit filter, full, 297) == last
}

test "a smoother that rounds down settles at the bottom of its range" {
  var filter = declare(smoother, audio().format)
  lowest = audio().read(number("-1"))
  expect raws(edit filter, lowest, 2) == "-4096 -7680"
  expect last_raw(edit filter, lowest, 298) == "-32768"
}

test "a filter takes the offset out of counts, but to the nearest it stops short of 0" {
  (rounding, last) = each((Rounding.down, "0"), (Rounding.nearest, "99"))
  var filter = declare("1 -1 0 -0.995 0", counts().format, 16, rounding)
  full = counts().read(number("4095"))
  expect "{filter.format}" == "Q14.2" and raws(edit filter, full, 3) == "16380 16298 16216"
  expect last_raw(edit filter, full, 2997) == last
}

test "an output is an ordinary value with the filter's limit" {
  var filter = declare(smoother, counts().format)
  output = filter.feed(counts().read(number("4095")))
  expect "{output}" == "511.875 ± 0.5 (raw 8190, UQ12.4)"
  expect "{output.mul(Fixed.constant(number("3")))}" == "1535.5 ± 1.69 (raw 6142, UQ14.2)"
}

test "a copy of a running filter goes its own way" {
  var filter = declare(smoother, counts().format)
  _ = filter.feed(counts().read(number("4095")))
  var copied = copy filter
  expect raws_for(edit copied, counts(), "0") == "7166"
  expect raws_for(edit filter, counts(), "4095") == "15356"
}

test "a slow filter with the longest coefficients is still declared" {
  zeros = "0".repeat(4990)
  filter = declare("1e-6 0 0 -1.998{zeros}1 0.998001{zeros}1", audio().format, 64)
  expect "{filter.format}" == "Q2.62"
}

test "a coefficient that's nearly 0 is kept, and widens the accumulator" {
  (a1, bits, fraction_bits) = each(("-7.17e-17", 84, 82), ("0", 34, 32))
  filter = declare("0.292893 0.585786 0.292893 {a1} 0.171573", audio().format)
  expect "{filter.format}" == "Q2.14"
  expect filter.accumulator.bits == bits and filter.accumulator.fraction_bits == fraction_bits
}

type AudioRaw = i16 where it <= 32764

test "the README's code for a device gives the low-pass's raw integers" (samples: List<AudioRaw>) {
  (rounding, half) = each((Rounding.down, 0), (Rounding.nearest, 1 << (36 - 14 - 1)))
  var filter = declare(low_pass, audio().format, 16, rounding)
  var x1 = 0, x2 = 0, y1 = 0, y2 = 0
  for sample in samples {
    x = Int(sample)
    sum = 42117 * x + 42118 * x1 * 2 + 42117 * x2 + 25576 * y1 * 256 - 42032 * y2 * 64
    y = (sum + half) >> (36 - 14)
    expect filter.feed(audio().read(number("{x}/32768"))).raw.to_int() == y
    x2 = x1
    x1 = x
    y2 = y1
    y1 = y
  }
}

test "with no feedback, a difference keeps the bits that a subtraction does" {
  (word, range, expected) = each(
    (8, "Q13.-5 from -128 to 127", "127 -128 3"),
    (12, "Q13.-1 from -2048 to 2047", "2047 -2048 50"),
  )
  var filter = declare("1 -1 0 0 0", counts().format, Word(word))
  expect raw_range(filter) == range and raws_for(edit filter, counts(), "4095 0 100") == expected

  reading = counts().read(number("7"))
  expect "{reading.sub(reading).limited_to(Word(word)).format}" == "{filter.format}"
}

test "with no feedback, an output that's never negative has no sign" {
  input = Input.whole(-100, 0)
  var filter = declare("-1 0 0 0 0", input.format, 6)
  expect raw_range(filter) == "UQ7.-1 from 0 to 50"
  expect raws_for(edit filter, input, "-100 -3") == "50 1"
}

test "if nothing moves the output from 0, that's its range, however strong the feedback" {
  faint = Input(number("-0.1"), number("0.1"), resolution: number("1"))
  (forward, input) = each(("0 0 0", audio()), ("0.01 0 0", faint), ("1 -2 1", faint))
  var filter = declare("{forward} -1.9375 0.98828125", input.format, 8, each(Rounding.all))
  expect has_range_of_zero(filter)
  expect raws_for(edit filter, input, "0.1 -0.1 0.1") == "0 0 0"
}

test "an output that's always 0 is still declared" {
  var filter = declare("0 0 0 0 0", counts().format)
  expect "{filter.feed(counts().read(number("7")))}" == "0 ± 0 (raw 0, UQ1.0)"
  expect "{filter.accumulator}" == "Q1.0"

  // These samples are all stored as 0, but their exact answers aren't.
  faint = Input(number("-0.1"), number("0.1"), resolution: number("1"))
  filter = declare("1 -2 0 0 0", faint.format)
  expect "{filter.feed(faint.read(number("0.1")))}" == "0 ± 1.5 (raw 0, UQ1.0)"
}
