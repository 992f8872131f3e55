# Notes
## Open questions
SPEC.md leaves these open. Each says what the package does today.
- **Does the word limit cover the sign, and may a word be unsigned?** It counts every bit. A format that can't be negative is unsigned and spends no bit on a sign, and any other is two's complement. So on a device with only signed words, an unsigned result that fills the word needs a limit one bit lower.
- **Does the word limit cover the inside of one operation?** No, it covers each stored result. A product is formed in full, as in a double-width register, and then its low bits are dropped.
- **How are low bits shed?** By rounding down, as an arithmetic shift does. So a long running total drifts down, and its format has to allow for that: a million readings from -1 to 1, added up in 16 bits, come to Q76.-60. Rounding to the nearest would cost a device one more addition.
- **What if a resolution isn't a power of two?** The input gets the largest power of two that's no coarser.
- **What if two operands have different word limits?** The result has the larger one, as in C. An operand with no limit takes the other's, so a count up to a million, times an 8-bit 0.1, has only 8 bits. The alternative is for no limit to count as the larger, and then every constant would need one.
- **How many bits does an endless quotient or 0.1 get with no word limit?** None would be enough, and only a limit may drop bits, so it's refused.
- **Should a filter that's stable on paper settle on one format?** A format depends only on its operands' formats, so it can't know that two of them are related. Many stable filters grow without end, and README.md says which.
- **Should `min` and `max` make a bound smaller?** They keep the larger bound and the finer step, even of an operand that's never chosen. So in 8 bits, the `max` of an exact count from 0 to 255 and -0.5 reports ± 0.5. And a reading of ± 0.5 is still refused as a divisor after a `max` with 0.25. Every such bound is true. Tighter ones would need each format to carry the exact answer's range as well.
- **Should a formula that runs away be refused?** The operations can't fail, so it isn't. A loop that multiplies a value by itself doubles its time and memory on each pass after about 25, even in 16 bits with a clamp. Squaring the constant 0.5 panics on the 55th pass. The alternative is a limit on the binary point and the bound, which would let `add` and `mul` fail.

## Rules that must always hold
1. If my inputs are inside their declared ranges, nothing overflows: each raw integer is inside its format's range, and that range fits the word.
2. The exact answer to my formula is never further from the stored value than the reported error bound.
3. A result's format depends only on its operands' formats, so one run tells me where the binary point goes in every run.
4. Low bits are dropped only when the word limit requires it, and no more of them than it requires.
5. An input outside its declared range is refused, and one inside it is accepted.
6. Each raw integer is the full result rounded down once, so my device can match it bit for bit.
7. An input is accepted if it fits its word, and its step is no coarser than its resolution.
8. A constant is exact if its word can hold it, and otherwise the nearest value that the word holds.
9. The error bound that's printed is never below the true one.

## Other rules
- A reading or a constant that's halfway between two steps goes to the larger one.
- An input's ends are rounded as its readings are, so its format can reach up to half a step past the declared range.
- A constant that's exact has the fewest bits that hold it, so 1024 is raw 1 with -10 fraction bits.
- An operand that's exactly 0 whatever the inputs has no say in the fraction bits of a sum, a minimum or a maximum.
- A divisor is refused if 0 is within its error bound of its range, even if it's never stored as 0.
- A divisor that varies counts as leaving a remainder even if none of its values does, as with 6 over a count from 1 to 3. So does 3x over 3, since a format doesn't record that its values are multiples of 3.
- An error bound is rounded up to 2^-62 of a step. A Fixed prints it rounded up to three digits.
- A number's text has no spaces, at most 5,000 digits on each side of a `/`, and an exponent from -5000 to 5000.
