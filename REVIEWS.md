# Reviews
## 2027-01-07, at eda3290
**No bug was found.**

### What I tried
All of it went through a built program that adds the package as a user would, and was compared with a separate model in Python, written from README.md.
- **175,000 operations in random formulas,** with mixed limits of 1 to 128 bits or none, and values at and around powers of two. I checked raw integers, ranges, dropped bits, bounds, printed lines, and the steps for a device.
- **23,000 filter declarations,** with both roundings, in 1 to 100 bits. They included audio biquads, double poles at 0.999, zeros that cancel poles, and coefficients from 1e-30 to 1e30. I checked ranges, bounds, accumulators and refusals, and fed 17,000 of the filters up to 120 of their worst readings.
- **The README's C,** compiled with checks for undefined behavior. It matched on 50,000 samples with each rounding.
- **Numbers:** every text of up to six characters from `05.-+e/`, the limits on digits and exponents, and 30,000 calls each of `to_float` and `round_to_digits`.
- **Size and time.** Twelve million samples ran at a steady 0.3 µs each. A double pole at 0.999 is declared in 0.03 s in 64 bits, and in 11 s in a million. Coefficients of 5,000 digits take 1.4 s.
- **Building or changing a `Fixed`, an `Input` or a `Format` from outside.** The compiler refuses it.

### For the owner to decide
README.md or NOTES.md gives the rule behind each of these, and every bound was true. They could still hurt a user. The ticket on filters settled all but the second as they are, so they're here to show what that costs.
1. **A loop that multiplies a value by itself takes minutes and gigabytes, even in 16 bits with a clamp.** With `y = 3.7 y (1 - y)`, held from 0 to 1 by `max` and `min`, pass 35 took 45 s and 2 GB, and each pass doubles both. Squaring the constant 0.5 panics on pass 55, and printing it after pass 25 takes 25 s. Should such a formula be refused?
2. **Some everyday audio filters are refused as too slow, even in 32 bits.** One is a 50 Hz hum notch with a Q of 30 at 48 kHz: 0.999890929598, -1.9997390272, 0.999890929598, -1.9997390272, 0.999781859196. So are a 2 Hz high-pass at 48 kHz, and the offset remover 1, -1, 0, -0.99995, 0. Each pole is above 0.999, so the rule allows it. The offset remover is refused in 0.03 s, where the ticket allowed seconds. Should slower filters be accepted?
3. **An operand with no limit takes the other's, however small.** A count from 0 to 1,000,000 with no limit, times 0.1 in 8 bits, has only 8 bits: 123456 gives 12288 ± 610.
4. **A long running total loses its readings.** In 16 bits, 10,000 audio readings of 0.001 add up to 0 ± 2270, where the exact answer is 10.
5. **A result that fits the limit may not fit a signed word.** With a limit of 16, UQ16.0 can be raw 40000, which overflows an `int16_t`. There's no way to ask for signed words only.
6. **A `max` doesn't always make a divisor safe.** A reading from 0 to 10 with a resolution of 1 is still refused as a divisor after a `max` with 0.25.
