// A value of a whole input from low to high.
fn count(value: Int, low: Int, high: Int, word_limit: Word? = none) -> Fixed {
  Input.whole(low, high, word_limit).read(Number.from_int(value))
}

fn limited(value: Int, low: Int, high: Int, word: Word) -> Text {
  "{count(value, low, high).limited_to(word)}"
}

test limited {
  255, 0, 255, 8     => "255 ± 0 (raw 255, UQ8.0)"
  255, 0, 255, 64    => "255 ± 0 (raw 255, UQ8.0)"
  255, 0, 256, 8     => "254 ± 1 (raw 127, UQ9.-1)"
  -128, -128, 127, 8 => "-128 ± 0 (raw -128, Q8.0)"
  -1, -128, 127, 5   => "-8 ± 7 (raw -1, Q8.-3)"
  127, -128, 127, 1  => "0 ± 127 (raw 0, Q8.-7)"
  96, 96, 98, 3      => "96 ± 2 (raw 6, UQ7.-4)"
}

test "dropped bits add to the error that was already there" {
  reading = Input(number("0"), number("3"), number("1/16")).read(number("1.7"))
  expect reading.limited_to(4).error_bound() == number("7/32")  // 1/32 + 3/16
}

test "lifting the limit doesn't bring bits back" {
  lifted = count(255, 0, 256).limited_to(8).limited_to(none)
  expect "{lifted}" == "254 ± 1 (raw 127, UQ9.-1)" and lifted.format.word_limit is none
}
