# fixed
Fixed-point values whose formats carry a range and an error bound, for moving a formula onto a device without floats. Declare each input's range and resolution, and compute as usual. Each result works out where its binary point goes. Under a word limit it sheds the low bits that don't fit, and adds them to its error bound.

Add the package to your project with `stet add PATH_TO_THIS_FOLDER local/fixed`.

```stet
import local/fixed { Fixed, Input, number }

fn main() {
  thermometer = Input(number("-40"), number("125"), resolution: number("0.1"), word_limit: 16)
  celsius = thermometer.read(number("21.7"))
  scale = Fixed.constant(number("9/5"), word_limit: 16)
  fahrenheit = celsius.mul(scale).add(Fixed.constant(number("32")))

  Console.print("{celsius}")     // 21.6875 ± 0.0313 (raw 347, Q8.4)
  Console.print("{fahrenheit}")  // 71.03125 ± 0.0734 (raw 4546, Q10.6)
}
```
So the answer is a signed word with 10 integer bits, including its sign, and 6 fraction bits. That format and that error bound hold for every temperature in the range. A format that's never negative is unsigned, and prints as `UQ10.6`. demo/main.stet sizes a longer formula, and compares word sizes.

## Calls
| Call | What it does |
|-|-|
| `number(text)` | Reads an exact `Number`, such as `"-0.25"`, `"1e-3"` or `"3.3/4095"`. There's also `Number.from_int`. |
| `Input(low, high, resolution, word_limit)` | Declares an input that's rounded to the nearest step, so its error is half a step. It fails if that doesn't fit the word. |
| `Input.whole(low, high, word_limit)` | Declares an input of whole numbers, such as a converter's counts. It has no error. |
| `input.read(number)` | Returns a `Fixed`. It fails if the number is outside the range. |
| `Fixed.constant(number, word_limit)` | Returns the number exactly, or else the nearest value that the word holds. |
| `add`, `sub`, `mul`, `min`, `max`, `neg`, `abs`, `square` | Compute. They never fail. |
| `div` | Divides, to as many bits as the word holds, or as it needs if it's sure to come out even. It fails if the divisor's format allows 0, or if there's no word limit and it may not come out even. |
| `times_power_of_two(n)` | Moves the binary point. |
| `limited_to(word_limit)` | Changes the limit, as for a 32-bit accumulator or a 16-bit output. |
| `raw`, `format`, `value()`, `error_bound()` | Give the raw integer (a `big.Integer`), its format, the number that it stands for, and its worst error. |

A format has `fraction_bits`, `bits()`, `is_signed()`, `min_raw`, `max_raw`, `min_value()`, `max_value()`, `step()` and `word_limit`.

`word_limit` is optional, and with none, results grow as wide as they need. A result has the larger of its operands' limits, and an operand with none takes the other's. So to use a rounded constant in a formula with no limit, write `Fixed.constant(number("0.1"), 32).limited_to(none)`.

A quotient is sure to come out even if the divisor is a constant power of two, if the dividend is exactly 0, or if both are exact constants whose quotient's bits end, as 9/6's do. A constant here is anything whose range is one value, such as 2 + 2.

Each operation takes its operands to be unrelated, so `x.sub(x)` has twice the range of `x`, and `x.square()` is tighter than `x.mul(x)`.

## On a device
To get the same raw integers, do each operation in full, and then round down to the result's fraction bits, as an arithmetic shift does. A quotient is rounded down too, and not toward 0 as C's `/` does.

If both operands fit the word, a double-width register holds their product, or the shifted dividend. It may not hold their sum in full: UQ16.0 + UQ-1.17 takes 33 bits. So for `add`, `sub`, `min` and `max`, first shift both operands to the fraction bits of the coarser one, or of the result if that's finer. The answer is the same, and a sum then needs just two bits more than the word. For `sub`, negate before you shift, and for `min` and `max`, saturate a shift to the left.

## Loops and filters
A format covers the samples so far, so a loop only has one format if that settles. A filter that's stable on paper may not. With `x` from -1 to 0.9999 in 16 bits, and `y` starting at 0:

| Filter | Format of `y` |
|-|-|
| `y = 7/8 y + x/8` | It settles on Q1.15. |
| `y = y + (x - y)/8`, which is the same filter | Q10.6 after 50 samples, and Q35.-19 after 200. Its two `y`s count as unrelated, so the range grows by 9/8 each time. |
| `y = 1.5 y1 - 0.5625 y2 + x/16`, where `y1` and `y2` are the last two outputs | Q40.-24 after 50 samples, and it goes on growing. |

What counts is the sizes of the coefficients that feed back, ignoring their signs, once for each time that one is written. They have to add up to less than 1, with room for rounding: `y = 255/256 y + x/256` doesn't settle in 8 bits. So write a first-order filter with `y` once. A stable second-order filter doesn't settle either, unless its two coefficients are that small, as 0.5 and -0.25 are. A clamp by `min` and `max` holds the range, but the error bound still grows.

If a loop doesn't settle, each pass can take longer than the last. One that multiplies a value by itself can double the length of its range or error bound on each pass, and then runs out of memory after a few dozen.

## What's proved
For any formula made of the calls above:
- **Nothing overflows.** Each raw integer is inside its format's range and fits its `bits()`, and those fit the word limit.
- **The exact answer is within `error_bound()` of `value()`.** That's the answer with no rounding at all, from the Numbers given as readings and constants.
- **A result's format depends only on its operands' formats,** and so does whether a division is refused.
- **Each raw integer is the full result, rounded down once** to the result's fraction bits. The full result is the operation done exactly, on its operands' stored values.
- **An operation drops low bits only if its result's range then fills the word.** Otherwise a sum keeps the fraction bits of its finer operand, unless that's exactly 0, and a product those of both. The proof counts any range as filling a word of one bit.
- **That range is no wider than it has to be.** Each end is the result for some values in the operands' ranges.
- **A bound is no more than the error that the operands carry in,** plus one step if the result is rounded, and less than 2^-62 of a step. A sum or a difference carries in both bounds, `min` and `max` the larger, and a product or a quotient the worst that the two ranges and bounds allow. A quotient counts as rounded unless it's sure to come out even.
- **The bound that a Fixed prints is never below `error_bound()`.** The proof stops at the Number that's printed. Turning it into digits is only tested.

The two on ranges and bounds are about one operation, whose operands are taken to be unrelated. They don't stop a formula that uses a value twice from having a range or a bound that's far too large, as the filters above do. And `min` and `max` keep the bound of an operand that's never chosen.

For what goes in:
- **A declaration is accepted exactly when it makes sense and fits its word.** Its step is the coarsest power of two that meets its resolution.
- **A reading is accepted exactly when it's in range,** and whole if its input asks for that. It's stored as the nearest step.
- **A constant is only refused if its bits never end and there's no word limit.** With no limit it's exact. With one, no value that the word holds is nearer, and it's only rounded if one more fraction bit wouldn't fit. Its bound is its real error, rounded up to 2^-62 of a step.

These are about calls that return, and not one that runs out of memory. The package's own arithmetic and indexes are proved not to panic. It's checked at run time, with a panic, that a binary point stays within 2^54 places.

## What's only tested
- That real readings reach the ends of a whole formula's range, if it uses each input once and has no `abs` or `square`.
- That real readings come close to one operation's bound. Some do within 0.1%, or two steps more in a full word, for each of 75 pairs of small inputs, apart from `min` and `max` of ranges that don't overlap.
- That a word of one bit drops no more than it has to.
- That a quotient that comes out even, or an exact constant with a word limit, gets no more bits than it needs.
- That the steps for a device give the same raw integers, and fit its registers, in words of 2 to 16 bits.
- Which filters settle. The ones above are tested, and the rule about their coefficients isn't proved.
- Reading and printing numbers and formats, and that a printed bound is at most 1% above the true one. Generated values' lines are read back by a separate reader.
