fn reprinted(text: Str) -> Text { "{Number.parse(text)}" }

test reprinted {
  "0"        => "0"
  "-0.0"     => "0"
  "+1200"    => "1200"
  "-0.250"   => "-0.25"
  ".5"       => "0.5"
  "-.5"      => "-0.5"
  "3."       => "3"
  "1e-3"     => "0.001"
  "1.5E+3"   => "1500"
  "1/1024"   => "0.0009765625"
  "10/18"    => "5/9"
  "1/-3"     => "-1/3"
  "3.3/4095" => "11/13650"
}

test "text that isn't a number is refused" {
  text = each("", "-", ".", "1e", "e3", "1.2.3", ".-5", "1/0", "1/", "1/2/3", " 1", "0x10", "nan")
  expect Number.parse(text) fails NotANumber { .. }
}

test "an exponent can't fill the memory" {
  expect Number.parse(each("1e5000", "1e-5000")) succeeds
  expect Number.parse(each("1e5001", "1e-5001", "1e999999999999")) fails NotANumber { .. }
}

test "a number reads back from its text" (top: Int, bottom: Int) {
  ratio = Number.from_ratio(Integer.from_int(top), Integer.from_int(bottom)) else return
  expect Number.parse("{ratio}") == ratio
}

test "numbers compare by value" {
  expect Number.parse("4/2") == Number.from_int(2)
  expect Number.parse("1/3").compare(Number.parse("0.3333")) == 1
  expect Number.parse("-1/3").compare(Number.parse("-0.3333")) == -1
}

expect Number.parse("0.1").to_float() == 0.1
expect Number.parse("1e400").to_float() is none

fn rounded(text: Str, digits: Digits, rounding: Round) -> Text {
  "{Number.parse(text).round_to_digits(digits, rounding)}"
}

test rounded {
  "0", 3, :up             => "0"
  "1/3", 3, :up           => "0.334"
  "-2/3", 2, :down        => "-0.66"
  "0.001", 1, :up         => "0.001"
  "0.0009991", 3, :up     => "0.001"
  "10/9", 3, :up          => "1.12"
  "10/99", 3, :up         => "0.102"
  "10/11", 3, :up         => "0.91"
  "123456", 2, :half_even => "120000"
}
