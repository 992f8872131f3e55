import system { FakeLog, FakeStdout }

const expected = """
  Each step in 16 bits, at 2730 counts and 61.3 °C:
                    format         raw       value worst error
         volts      UQ5.11       32767   15.999512     0.00049
       celsius        Q8.4         981     61.3125       0.032
          rise       Q2.14       12183  0.74359131     0.00064
          ohms      UQ3.13       44593   5.4434814     0.00075
       volts^2      UQ10.6       16383   255.98438        0.04
         watts       UQ8.8       12038   47.023438       0.048

  The power in other words. Past 24 bits, the thermometer is what limits it:
       12 bits       UQ8.4         752          47        0.42
       16 bits       UQ8.8       12038   47.023438       0.048
       24 bits      UQ8.16     3081993   47.027481       0.025
       32 bits      UQ8.24   788990294   47.027486       0.025
  """

test "the demo prints each step's format, and the error for each word" {
  var stdout = FakeStdout.new()
  code = with Console = edit stdout, Log = FakeLog.new() { main() }
  expect code == 0
  expect stdout.out.utf8_lossy() == expected + "\n"
}

test "the power is within its bound of the same formula in floats" {
  word: Word = each(12, 16, 32)
  for counts in 0..=4095 by 195 {
    for tenths in -400..=1250 by 33 {
      stages = heater(counts, number("{tenths}/10"), word)
      watts = stages[stages.size - 1].value
      volts = F64(counts) * 24.0 / 4095.0
      wanted = volts * volts / (4.7 + 0.018 * (F64(tenths) / 10.0 - 20.0))
      expect (float(watts.value()) - wanted).abs() <= float(watts.error_bound())
    }
  }
}

fn float(value: Number) -> F64 { value.to_float() else panic("it's small") }
