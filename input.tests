fn declared(low: Str, high: Str, resolution: Str) -> Input {
  Input(number(low), number(high), number(resolution))
}

fn step_for(resolution: Str) -> Text { "{declared("0", "1", resolution).format.step()}" }

test step_for {
  "1"      => "1"
  "0.25"   => "0.25"
  "0.2499" => "0.125"
  "0.01"   => "0.0078125"
  "1/3"    => "0.25"
  "3"      => "2"
  "1000"   => "512"
}

type Positive = Int where it >= 1

test "the step is the coarsest that meets the resolution" (top: Positive, bottom: Positive) {
  resolution = number("{top}/{bottom}")
  step = Input(number("0"), number("1"), resolution).format.step()
  expect step.compare(resolution) <= 0 and step.scaled(1).compare(resolution) > 0
}

fn stored(reading: Str) -> Text { "{declared("-5", "4.99", "0.1").read(number(reading))}" }

test stored {
  "1.25"  => "1.25 ± 0.0313 (raw 20, Q4.4)"
  "1.28"  => "1.25 ± 0.0313 (raw 20, Q4.4)"
  "1/32"  => "0.0625 ± 0.0313 (raw 1, Q4.4)"
  "-1/32" => "0 ± 0.0313 (raw 0, Q4.4)"
  "-5"    => "-5 ± 0.0313 (raw -80, Q4.4)"
  "4.99"  => "5 ± 0.0313 (raw 80, Q4.4)"
}

test "a reading just outside the range is refused, even if it would round to inside" {
  expect stored(each("-5.0001", "4.9901")) fails BadReading.out_of_range(_, _, _)
}

test "a whole input has no error, and refuses a fraction" {
  counts = Input.whole(0, 4095)
  expect "{counts.read(number("8190/2"))}" == "4095 ± 0 (raw 4095, UQ12.0)"
  expect counts.read(number("1.5")) fails :not_whole(_)
  expect counts.read(number("4096")) fails :out_of_range(_, _, _)
}

test "a declaration that makes no sense is refused" {
  expect declared("1", "0", "1") fails BadDeclaration.empty_range
  expect declared("0", "1", each("0", "-1")) fails BadDeclaration.resolution_not_positive
  expect Input.whole(1, 0) fails :empty_range
}

test "an input is refused if its resolution doesn't fit the word" {
  expect Input.whole(-128, 127, word_limit: 8).format.word_limit == 8
  expect Input.whole(-128, 128, word_limit: 8) fails :too_wide(_, 8)

  _ = Input(number("0"), number("1"), number("1/256"), word_limit: 8) catch problem {
    expect "{problem}" == "the input needs 9 bits, as UQ1.8, but the word limit is 8"
    return
  }

  expect false
}
