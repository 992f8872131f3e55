// Moves a formula onto a device without floats. It's the power of a heater whose resistance rises
// with its temperature:
//
//     watts = volts² / (4.7 + 0.018 × (celsius − 20))
import fixed { Fixed, Input, Number, Word, number }

data Stage { name: Text, value: Fixed }

// Returns each value that the device stores. The last is the power.
fn heater(counts: Int, temperature: Number, word: Word) -> List<Stage> {
  // A 12-bit converter reads up to 24 V, and a thermometer is read to a tenth of a degree.
  converter = Input.whole(0, 4095, word_limit: word)
  thermometer = Input(number("-40"), number("125"), resolution: number("0.1"), word_limit: word)

  volts = converter.read(Number.from_int(counts)).mul(Fixed.constant(number("24/4095"), word))
  celsius = thermometer.read(temperature)
  rise = celsius.sub(Fixed.constant(number("20"))).mul(Fixed.constant(number("0.018"), word))
  ohms = rise.add(Fixed.constant(number("4.7"), word))
  squared = volts.square()

  [
    Stage { name: "volts", value: volts },
    Stage { name: "celsius", value: celsius },
    Stage { name: "rise", value: rise },
    Stage { name: "ohms", value: ohms },
    Stage { name: "volts^2", value: squared },
    Stage { name: "watts", value: squared.div(ohms) },
  ]
}

fn print_row(cells: [Text]) {
  Console.print(cells.map(cell => cell.pad_start(12)).join(""))
}

fn print_value(label: Text, value: Fixed) {
  print_row([
    label,
    "{value.format}",
    "{value.raw}",
    "{value.value().round_to_digits(8, :half_even)}",
    "{value.error_bound().round_to_digits(2, :up)}",
  ])
}

fn main() {
  Console.print("Each step in 16 bits, at 2730 counts and 61.3 °C:")
  print_row(["", "format", "raw", "value", "worst error"])
  for stage in heater(2730, number("61.3"), 16) { print_value(stage.name, stage.value) }

  Console.print("\nThe power in other words. Past 24 bits, the thermometer is what limits it:")
  for word in [12, 16, 24, 32] {
    stages = heater(2730, number("61.3"), Word(word))
    print_value("{word} bits", stages[stages.size - 1].value)
  }
}
