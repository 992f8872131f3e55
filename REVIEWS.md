# Reviews
## 2027-01-07, at 640257f
**One small bug was found:** a filter that README.md says is accepted is refused in 16 bits. I saw no overflow, and no false bound.

### Bug: a single pole at 0.9999 is refused in 16 bits
```stet
audio = Input(number("-1"), number("0.9999"), resolution: number("1/32768"), word_limit: 16)
zero = number("0")
smoother = Coefficients { b0: number("0.0001"), b1: zero, b2: zero, a1: number("-0.9999"), a2: zero }
filter = Filter(smoother, audio.format, word_limit: 16)
```
- **The right answer** is a filter. Under Refusals, README.md says "A single pole at 0.9999 is accepted", whatever the word, and its examples all use 16 bits.
- **The program** fails with `:too_slow`, with either rounding. So does the offset remover 1, -1, 0, -0.9999, 0 on 12-bit counts, in 16 bits. The smoother is accepted in 14 and 15 bits, and in every word from 17 to 64.

The ticket on filters allows refusing any pole above 0.999, so it's only README.md's promise that's broken.

### What I tried
I looked where the review below didn't, through a built program that adds the package as a user would. Its answers were compared with a new model in Python.
- **26,000 filters in chains of up to eight,** each declared on the last one's output. They began on readings, quotients, squares, constants and samples that are always stored as 0. I checked ranges, fraction bits, bounds and refusals.
- **600 more, most with a pole from 0.999 to 0.99992.** Those that were accepted were as tight as faster ones have to be.
- **Copying a running filter, and refused samples among good ones,** including its own output. Over 3,000 samples, neither changed an answer.
- **700 loops** whose feedback is small enough to settle, for 400 to 1,500 passes each.
- **1,500 sets of operands of up to 16,000 bits,** subtracted, multiplied, divided and printed, in words of up to 40,000 bits. Also odd text for a number, such as `1_000`, `0x10`, `nan` and non-ASCII digits.
- **The same 10,870 calls built natively, as JavaScript and as WebAssembly.** Their output was identical.
- **`stet release`** of the package and of the caller, which both passed, and the demo.

### For the owner to decide
Each of these follows the rules, but could hurt a user.
1. **The format that a loop settles on may not hold its first outputs.** Take `y = x - 0.5 y` from 0, in 16 bits, with `x` from 4.75 to 5.25 at a resolution of 0.001. It settles on UQ2.14, which stops short of 4, but a reading of 5 gives 5 on the first pass. Each value fits its own format, but a device that uses the settled one overflows as it starts. README.md says "A format covers the samples so far", and "a loop only has one format if that settles", which suggests that it's safe. Should it warn of this?
2. **A coefficient that's 0 but for a float's rounding more than doubles the accumulator.** The usual formula for a low-pass at a quarter of the sample rate gives 0.292893, 0.585786, 0.292893, -7.17e-17, 0.171573. On audio in 16 bits, that needs an accumulator of 84 bits, so the README's `int64_t` won't do. With 0 as a1 it needs 34, for the same range. The 84 is reported, but nothing points to the coefficient. Should README.md say to write 0?
3. **A loop whose coefficients add up to less than 1 may cycle, and never settle.** That happened to 31 of 500 random ones. With `y = 0.556 x - 0.444 y` in 12 bits, and a whole `x` from 1000 to 2000, the range still alternates between raw 153 to 2154 and 154 to 2155 after 10,000 passes. So code that loops until the format stops changing never ends. In one of them, with a constant `x`, the binary point alternated too.

## 2027-01-07, at eda3290
**No bug was found.**

### What I tried
All of it went through a built program that adds the package as a user would, and was compared with a separate model in Python, written from README.md.
- **175,000 operations in random formulas,** with mixed limits of 1 to 128 bits or none, and values at and around powers of two. I checked raw integers, ranges, dropped bits, bounds, printed lines, and the steps for a device.
- **23,000 filter declarations,** with both roundings, in 1 to 100 bits. They included audio biquads, double poles at 0.999, zeros that cancel poles, and coefficients from 1e-30 to 1e30. I checked ranges, bounds, accumulators and refusals, and fed 17,000 of the filters up to 120 of their worst readings.
- **The README's C,** compiled with checks for undefined behavior. It matched on 50,000 samples with each rounding.
- **Numbers:** every text of up to six characters from `05.-+e/`, the limits on digits and exponents, and 30,000 calls each of `to_float` and `round_to_digits`.
- **Size and time.** Twelve million samples ran at a steady 0.3 µs each. A double pole at 0.999 is declared in 0.03 s in 64 bits, and in 11 s in a million. Coefficients of 5,000 digits take 1.4 s.
- **Building or changing a `Fixed`, an `Input` or a `Format` from outside.** The compiler refuses it.

### For the owner to decide
README.md or NOTES.md gives the rule behind each of these, and every bound was true. They could still hurt a user. The ticket on filters settled all but the second as they are, so they're here to show what that costs.
1. **A loop that multiplies a value by itself takes minutes and gigabytes, even in 16 bits with a clamp.** With `y = 3.7 y (1 - y)`, held from 0 to 1 by `max` and `min`, pass 35 took 45 s and 2 GB, and each pass doubles both. Squaring the constant 0.5 panics on pass 55, and printing it after pass 25 takes 25 s. Should such a formula be refused?
2. **Some everyday audio filters are refused as too slow, even in 32 bits.** One is a 50 Hz hum notch with a Q of 30 at 48 kHz: 0.999890929598, -1.9997390272, 0.999890929598, -1.9997390272, 0.999781859196. So are a 2 Hz high-pass at 48 kHz, and the offset remover 1, -1, 0, -0.99995, 0. Each pole is above 0.999, so the rule allows it. The offset remover is refused in 0.03 s, where the ticket allowed seconds. Should slower filters be accepted?
3. **An operand with no limit takes the other's, however small.** A count from 0 to 1,000,000 with no limit, times 0.1 in 8 bits, has only 8 bits: 123456 gives 12288 ± 610.
4. **A long running total loses its readings.** In 16 bits, 10,000 audio readings of 0.001 add up to 0 ± 2270, where the exact answer is 10.
5. **A result that fits the limit may not fit a signed word.** With a limit of 16, UQ16.0 can be raw 40000, which overflows an `int16_t`. There's no way to ask for signed words only.
6. **A `max` doesn't always make a divisor safe.** A reading from 0 to 10 with a resolution of 1 is still refused as a divisor after a `max` with 0.25.
