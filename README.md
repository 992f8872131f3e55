# fixed
This package helps you move a formula or a filter onto a device without floats. It works out where the binary point goes at each step, so that nothing overflows, and tells you how far each answer can be from the exact one. You declare each input's range and resolution, and then compute as usual.

Add it to your project with `stet add PATH_TO_THIS_FOLDER local/fixed`.

## Size a formula
Declare each input, with your device's word size as its `word_limit`. Then take any reading through the formula, and print the results.

```stet
import local/fixed { Fixed, Input, number }

fn main() {
  thermometer = Input(number("-40"), number("125"), resolution: number("0.1"), word_limit: 16)
  celsius = thermometer.read(number("21.7"))
  scale = Fixed.constant(number("9/5"), word_limit: 16)
  fahrenheit = celsius.mul(scale).add(Fixed.constant(number("32")))

  Console.print("{celsius}")
  Console.print("{fahrenheit}")
}
```
```text
21.6875 ± 0.0313 (raw 347, Q8.4)
71.03125 ± 0.0734 (raw 4546, Q10.6)
```
Each line gives a value, its error bound, the raw integer that a device stores, and its format. Q10.6 is a signed word with 10 integer bits, including its sign, and 6 fraction bits, so one step of its raw integer is worth 1/64. A format that's never negative is unsigned, and prints as `UQ10.6`.

The format and the bound hold for every temperature in the range, so one run is enough. A result grows as wide as it needs to, until it reaches the word limit. Then it sheds the low bits that don't fit, and adds them to its bound. demo/main.stet sizes a longer formula, and compares word sizes.

If a formula feeds its result back in, declare it as a filter if you can, and otherwise read [Loops](#loops).

### The calls
| Call | What it does |
|-|-|
| `number(text)` | It reads an exact `Number`, such as `"-0.25"`, `"1e-3"` or `"3.3/4095"`. There's also `Number.from_int`. |
| `Input(low, high, resolution, word_limit)` | It declares an input that's rounded to the nearest step, so its error is half a step. It fails if that doesn't fit the word. |
| `Input.whole(low, high, word_limit)` | It declares an input of whole numbers, such as a converter's counts, which has no error. |
| `input.read(number)` | It returns a `Fixed`, or fails if the number is outside the range. |
| `Fixed.constant(number, word_limit)` | It returns the number exactly, or else the nearest value that the word holds. |
| `add`, `sub`, `mul`, `min`, `max`, `neg`, `abs`, `square` | These operations never fail. |
| `div` | It divides, and fails if the divisor's format allows 0. It usually needs a word limit, as [Division](#division) says. |
| `times_power_of_two(n)` | It moves the binary point. |
| `limited_to(word_limit)` | It changes the limit, as for a 32-bit accumulator or a 16-bit output. |
| `raw`, `format`, `value()`, `error_bound()` | These give the raw integer (a `big.Integer`), its format, the number that it stands for, and its worst error. |

A format has `fraction_bits`, `bits()`, `is_signed()`, `min_raw`, `max_raw`, `min_value()`, `max_value()`, `step()` and `word_limit`.

### A formula on a device
To get the same raw integers, do each operation in full, and then round down to the result's fraction bits, as an arithmetic shift does. A quotient is rounded down too, and not toward 0 as C's `/` does.

If both operands fit the word, a double-width register holds their product, or the shifted dividend. It may not hold their sum in full: UQ16.0 + UQ-1.17 takes 33 bits. So for `add`, `sub`, `min` and `max`, first shift both operands to the fraction bits of the coarser one, or of the result if that's finer. The answer is the same, and a sum then needs just two bits more than the word. For `sub`, negate before you shift, and for `min` and `max`, saturate a shift to the left.

## Size a filter
A `Filter` is `y = b0 x + b1 x1 + b2 x2 - a1 y1 - a2 y2`, where `x1`, `x2`, `y1` and `y2` are the last two samples and outputs, all 0 at the start. Declare it with its coefficients, its samples' format and a word limit. Its output has one format and one bound however long it runs, and it reports them before any sample. A filter that's unstable, too slow or too large for the word is [refused](#when-a-filter-is-refused).

```stet
import local/fixed { Coefficients, Filter, Input, number }

fn main() {
  audio = Input(number("-1"), number("0.9999"), resolution: number("1/32768"), word_limit: 16)
  low_pass = Coefficients {
    b0: number("0.020083"),
    b1: number("0.040167"),
    b2: number("0.020083"),
    a1: number("-1.561018"),
    a2: number("0.641352"),
  }

  var filter = Filter(low_pass, audio.format, word_limit: 16)
  Console.print("The output is {filter.format}, and the accumulator is {filter.accumulator}.")
  Console.print("a1 is {filter.coefficients.a1.raw} in {filter.coefficients.a1.format}.")

  half = audio.read(number("0.5"))
  Console.print("Rounded down: {filter.feed(half)}")

  var nearer = Filter(low_pass, audio.format, word_limit: 16, rounding: :nearest)
  Console.print("To the nearest: {nearer.feed(half)}, from {nearer.accumulator}")
}
```
```text
The output is Q2.14, and the accumulator is Q3.36.
a1 is -25576 in Q2.14.
Rounded down: 0.010009765625 ± 0.00119 (raw 164, Q2.14)
To the nearest: 0.01007080078125 ± 0.000774 (raw 165, Q2.14), from Q3.36
```
Each coefficient is stored as a constant is under the word limit. Each output is the whole sum of stored values, rounded once, and is an ordinary `Fixed`, so you can compute with it, or feed it to a filter that's declared on `filter.format`.

`rounding` is `:down` unless you give `:nearest`. Rounding down pulls the output low, and feedback multiplies that. With `:nearest`, each output is the step nearest to the whole sum, and one that's halfway goes to the larger. Ordinary operations on it still round down. But a decaying output may then stop short of 0. Fed a steady 4095, the filter 1, -1, 0, -0.995, 0 on 12-bit counts ends at raw 99 in 16 bits, where rounded down it ends at 0.

`feed` fails with `WrongFormat`, and changes nothing, unless the sample's format has the declared range, binary point, bound and limit. So it can refuse a sample whose format prints as its own does.

### A filter on a device
A device adds up the terms in an accumulator. That has the fraction bits of the finest term whose coefficient isn't 0, and the fewest `bits`, with a sign, that hold any partial sum of the terms. For the low-pass, that's 39 bits, with 36 `fraction_bits`. Shift each term left to those, add them up in any order, and shift right to the output's.

| Term | Stored coefficient | Times | Fraction bits | Shift left |
|-|-|-|-|-|
| `b0 x` | 42117, UQ-5.21 | Q1.15 | 36 | 0 |
| `b1 x1` | 42118, UQ-4.20 | Q1.15 | 35 | 1 |
| `b2 x2` | 42117, UQ-5.21 | Q1.15 | 36 | 0 |
| `a1 y1` | -25576, Q2.14 | Q2.14 | 28 | 8 |
| `a2 y2` | 42032, UQ0.16 | Q2.14 | 30 | 6 |

```c
#include <stdint.h>

int16_t low_pass(int16_t x) {
  static int16_t x1, x2, y1, y2;
  int64_t sum = 42117LL * x + 42118LL * x1 * 2 + 42117LL * x2
    + 25576LL * y1 * 256 - 42032LL * y2 * 64;
  int16_t y = sum >> (36 - 14);  // An arithmetic shift, which rounds down.
  x2 = x1; x1 = x; y2 = y1; y1 = y;
  return y;
}
```

To round to the nearest, add half an output step just before the shift. If the shift is `n` bits, that's `1 << (n - 1)`, and if it's 0 there's nothing to add. So here `y` becomes `(sum + (1LL << (36 - 14 - 1))) >> (36 - 14)`. The accumulator counts that half step as one more term, so it can be wider. The output's format can differ too, so take both from the filter that you declared with `:nearest`.

**Check that `filter.accumulator.bits` is at most 64 before you use a 64-bit sum,** since the word limit doesn't cover the accumulator.

**Write 0 where you mean 0.** A tiny coefficient is stored with as many bits as any other, so it has far more fraction bits, and that widens the accumulator. A design tool may give -7.17e-17 for an a1 that's 0 on paper. On `audio` in 16 bits, the low-pass 0.292893, 0.585786, 0.292893, -7.17e-17, 0.171573 then needs an accumulator of 84 bits. With 0 as a1 it needs 34, and its output is Q2.14 either way.

## What's proved
These hold for any formula made of readings, constants and the operations from `add` to `limited_to`:
- **No stored result overflows.** Each raw integer is inside its format's range and fits its `bits()`, and those fit the word limit.
- **The exact answer is within `error_bound()` of `value()`.** That's the answer with no rounding at all, from the Numbers given as readings and constants. The bound that a Fixed prints is never smaller.
- **A result's format depends only on its operands' formats,** and so does whether a division is refused.
- **An operation's raw integer is its full result, rounded down once** to the result's fraction bits. The full result is the operation done exactly, on its operands' stored values.
- **Unless the word has just one bit, an operation drops low bits only if its result's range then fills the word.** If it drops none, a sum has the fraction bits of its finer operand, unless that operand is exactly 0, and a product has those of both added together.
- **An operation's range is no wider than it has to be.** Each end is the result for some values in the operands' ranges.
- **An operation's bound is at most the error that its operands carry in, plus one step if it rounds.** That total is rounded up to 2^-62 of a step. A sum or a difference carries in both bounds, `min` and `max` the larger, and a product or a quotient the worst that the two ranges and bounds allow. A quotient counts as rounded unless it's sure to come out even.

These hold for what goes in:
- **An input's declaration is accepted exactly when it fits its word,** its low end isn't above its high end, and any resolution is above 0. Its step is the coarsest power of two that meets its resolution.
- **A reading is accepted exactly when it's in range,** and is a whole number if it's for `Input.whole`. It's stored as the nearest step.
- **A constant is only refused if its bits never end and there's no word limit.** With no limit it's exact. With one, no value that the word holds is nearer, and it's only rounded if one more fraction bit wouldn't fit. Its bound is its real error, rounded up to 2^-62 of a step.

These hold for a `Filter`, after any number of samples:
- **Every output has the format and bound that the filter reported,** so it doesn't overflow, and its exact answer is within that bound. That answer comes from the given coefficients and the samples' exact answers.
- **Each output is the whole sum of stored values, rounded once.** That's down, or if the filter asks, to within half a step, with a half going to the larger.
- **The accumulator holds any partial sum of the terms,** and loses none of their bits. If a device has to add the half step, it holds each sum with that too.
- **With no feedback, the range is just the least and the greatest whole sum,** from samples in their range or 0, rounded as an output is. Low bits are only dropped if that range wouldn't fit the word with one more of them.
- **If every b is 0, or the samples are always stored as 0, the range is just 0,** and the filter isn't refused as not fitting.
- **A sample is refused exactly when its format isn't the declared one,** and that changes nothing.
- **Each coefficient is stored as the nearest step,** and is only rounded if one more fraction bit wouldn't fit.
- **A filter is refused as `:unstable` exactly when it's unstable as given.** Stable means |a2| < 1 and |a1| < 1 + a2, which is Jury's test. An accepted filter's stored coefficients are stable too.

The proofs cover calls that return, and a [loop that runs away](#loops) can run out of memory or panic. Otherwise the package's own arithmetic and indexes are proved not to panic, apart from two divisions that check at run time that a Number's denominator isn't 0.

## What's only tested
- **A device gets the same raw integers.** The proofs cover what this package computes, and not the steps for a device, or the registers inside an ordinary operation. Those are tested for formulas in words of 2 to 16 bits, and for the low-pass with either rounding.
- **Numbers and formats are read and printed rightly,** and a printed bound is at most 1% above the true one. The proofs start and end at a `Number`, so a separate reader checks the lines that generated values print.
- **Real readings reach the ends of a whole formula's range,** if it uses each input once and has no `abs` or `square`.
- **Real readings come close to one operation's bound.** Some do within 0.1%, or two steps more in a full word, for each of 75 pairs of small inputs, apart from `min` and `max` of ranges that don't overlap.
- **No bits are wasted in three cases that the proofs leave out.** A word of one bit drops no more than it has to. A quotient that comes out even gets no more bits than it needs, and nor does an exact constant with a word limit.
- **A filter is accepted when it should be, and is as tight as this page says.** It's refused only for the first reason that applies, and its bound and accumulator are no larger than described. With feedback, nor is its range, and it keeps all the fraction bits that fit. Generated filters with either rounding, in words of 1 to 36 bits, are compared with a plain model, which finds their poles too.
- **A filter with poles up to 0.99997 is never too slow,** and is as tight as a faster one. Generated filters with single, double and conjugate poles from 0.999 up to that are compared with the same model.
- **The [loops](#loops) below settle, cycle or grow as described.** The rule about their coefficients isn't proved.

## Fine points
### Word limits
The word limit covers each stored result, and not the inside of an operation. It counts the sign, and an unsigned result can use every bit. So on a device with only signed words, an unsigned result that fills the word needs a limit one bit lower.

`word_limit` is optional, except on a filter. With none, results grow as wide as they need. A result has the larger of its operands' limits, and an operand with none takes the other's, however small that is. So to use a rounded constant in a formula with no limit, write `Fixed.constant(number("0.1"), 32).limited_to(none)`.

### Values that are used twice
Each operation takes its operands to be unrelated, so `x.sub(x)` has twice the range of `x`, and `x.square()` is tighter than `x.mul(x)`. A formula that uses a value twice can have a range or a bound that's far too large, though each of its operations is tight. In the same way, `min` and `max` keep the bound of an operand that's never chosen.

### Division
A quotient gets as many bits as the word holds, so it's refused if there's no word limit. But if it's sure to come out even, it needs no limit, and gets only the bits that it needs. That's so in three cases, where a constant is anything whose range is one value, such as 2 + 2:
- The dividend is exactly 0.
- The divisor is a constant that's stored as a power of two, or the negative of one.
- Both are constants, the dividend is exact, and the quotient of their stored values has bits that end, as 9/6 does.

The divisor needn't be exact, since its error just goes into the bound. So 3, over a 2.9 that's stored as 3, is `1 ± 0.0345`, but the other way round needs a word limit. So does 6 over a count from 1 to 3, though none of its values leaves a remainder, and so does 3x over 3, since a format doesn't record that its values are multiples of 3.

### When a filter is refused
A declaration fails with the first of these cases of `BadFilter` that applies.

| Case | Why |
|-|-|
| `:unstable` | As given, a pole is on or outside the unit circle. |
| `:unstable_once_stored` | A pole is on or outside it once the coefficients are stored. |
| `:too_slow` | A pole's size is above 0.99997, given or stored, and the impulse response hasn't died away after a million samples. |
| `:does_not_fit` | No binary point lets the range fit the word. |

Any single pole that's stable in a signed 16-bit word is within 0.99997. Above that, a filter may still be accepted. Its range and bound may then be looser than the next section says, but they're still true.

With poles up to 0.999, declaring takes under a tenth of a second. A slower filter takes up to about a second and 50 MB, whether it's accepted or refused. Either takes seconds if the coefficients or the word run to tens of thousands of digits.

### A filter's range and bound
The range covers all that the stored coefficients can reach, from samples in their range or 0. It allows for rounding on every sample, which is a step lost, or to the nearest, half a step either way. Each end may go further by 1% of the range's width, or one step. But three kinds of filter need no such allowance:
- With no feedback, the range is just the least and the greatest whole sum, rounded as an output is.
- If no b is negative and no a is positive, as in a smoother, it's just the samples' range, widened to include 0, times the stored gain for a steady input, rounded as an output is.
- If every b is 0, or the samples are always stored as 0, it's just 0, and it always fits.

The output gets as many fraction bits as let its range fit the word. With no feedback it gets no more than the whole sum has, and if those fit there's no rounding to allow for. An output that's always 0 may have any binary point.

`filter.error_bound()` is at most 1% above the total of two shares. In each, a worst gain is the sum of the sizes of an impulse response, with the coefficients as given.
- One is the samples' bound, times the filter's worst gain.
- The other is what one sample can lose, times the worst gain of the feedback alone. That loss is a step, or half a step to the nearest, plus each coefficient's error times the largest size that it multiplies.

### Loops
Each pass of a loop has its own format, which holds only that pass's value. **So a device needs room for every pass from the first,** and not just for the format that the loop settles on. Here's `y = x - 0.5 y`, as a loop and then as a filter:

```stet
import local/fixed { Coefficients, Filter, Fixed, Input, number }

fn main() {
  input = Input(number("4.75"), number("5.25"), resolution: number("0.001"), word_limit: 16)
  x = input.read(number("5"))
  (zero, half) = (number("0"), number("0.5"))

  var y = Fixed.constant(zero, word_limit: 16)
  for pass in 1..=200 {
    y = x.sub(y.mul(Fixed.constant(half, word_limit: 16)))
    if pass <= 3 { Console.print("Pass {pass} is {y.value()} in {y.format}.") }
  }

  Console.print("The loop settles on {y.format}.")

  coefficients = Coefficients { b0: number("1"), b1: zero, b2: zero, a1: half, a2: zero }
  var filter = Filter(coefficients, input.format, word_limit: 16)
  for _ in 0..3 { Console.print("The filter gives raw {filter.feed(x).raw} in {filter.format}.") }
}
```
```text
Pass 1 is 5 in UQ3.10.
Pass 2 is 2.5 in UQ2.11.
Pass 3 is 3.75 in UQ3.12.
The loop settles on UQ2.14.
The filter gives raw 20480 in Q4.12.
The filter gives raw 10240 in Q4.12.
The filter gives raw 15360 in Q4.12.
```
UQ2.14 stops short of 4, so a device that used only that would overflow on the first pass. The filter's Q4.12 holds every output from the first.

**A loop may never settle on a format, even if it's stable on paper.** Here `x` is from -1 to 0.9999 in 16 bits, and `y` starts at 0:

| Loop | Format of `y` |
|-|-|
| `y = 7/8 y + x/8` | It settles on Q1.15. |
| `y = y + (x - y)/8`, which is the same filter | It's Q10.6 after 50 samples, and Q35.-19 after 200. Its two `y`s count as unrelated, so the range grows by 9/8 each time. |
| `y = 1.5 y1 - 0.5625 y2 + x/16` | It's Q40.-24 after 50 samples, and it goes on growing. |

What counts is the sizes of the coefficients that feed back, ignoring their signs, once for each time that one is written. For a loop to settle, they have to add up to less than 1, with room for rounding: `y = 255/256 y + x/256` doesn't settle in 8 bits. So write a first-order loop with `y` once. A stable second-order loop can only settle if its two coefficients are that small, as 0.5 and -0.25 are. A clamp by `min` and `max` holds the range, but the error bound still grows.

**If your code waits for a format to stop changing, put a limit on its passes,** since even a loop with small feedback can cycle among several. Take `y = 0.556 x + (-0.444) y` from 0, in 12 bits, with a whole `x` from 1000 to 2000. After 10,000 passes it's UQ11.1, and its range still alternates between raw 154 to 2155 and raw 153 to 2154. A declared filter needs no such wait.

**A loop that runs away isn't refused.** If its format goes on growing, each pass can take longer than the last. One that multiplies a value by itself can double the length of its range or error bound on each pass, and then runs out of memory after a few dozen. It panics if a binary point passes 2^54 places, as squaring the constant 0.5 does on the 55th pass.
