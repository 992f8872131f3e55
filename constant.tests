fn constant(value: Str, word_limit: Word?) -> Text { "{Fixed.constant(number(value), word_limit)}" }

test constant {
  "0", none     => "0 ± 0 (raw 0, UQ1.0)"
  "0.75", none  => "0.75 ± 0 (raw 3, UQ0.2)"
  "-1024", none => "-1024 ± 0 (raw -1, Q11.-10)"
  "0.75", 16    => "0.75 ± 0 (raw 3, UQ0.2)"
  "0.1", 8      => "0.10009765625 ± 0.0000977 (raw 205, UQ-3.11)"
  "-0.1", 8     => "-0.099609375 ± 0.000391 (raw -102, Q-2.10)"
  "1001", 8     => "1000 ± 1 (raw 250, UQ10.-2)"
  "0.999", 8    => "1 ± 0.00101 (raw 128, UQ1.7)"
  "-1.001", 8   => "-1 ± 0.00101 (raw -128, Q1.7)"
}

expect constant("0.1", none) fails NeedsWordLimit {}

// This goes through every value that a small word holds, wherever its binary point is.
test "no value that the word holds is nearer than the constant" {
  word: Word = each(1..=4)
  bottom = each(1, 7, 10)
  for top in -40..=40 {
    value = number("{top}/{bottom}")
    stored = Fixed.constant(value, word)
    expect stored.format.bits() <= word
    expect top == 0 or not stored.format.is_exact() or stored.raw.magnitude.is_odd()

    wanted = value.to_float() else panic("it's small")
    gap = ((stored.value().to_float() else panic("it's small")) - wanted).abs()
    for raw in -(1 << (word - 1))..(1 << word) {
      for exponent in -8..=8 {
        expect (F64(raw) * F64(2).powi(exponent) - wanted).abs() >= gap - 1e-12
      }
    }
  }
}
