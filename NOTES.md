# Notes
## Open questions
None.

## Rules that must always hold
1. If my inputs are inside their declared ranges, nothing overflows: each raw integer is inside its format's range, and that range fits the word.
2. The exact answer to my formula is never further from the stored value than the reported error bound.
3. A result's format depends only on its operands' formats, so one run tells me where the binary point goes in every run.
4. Low bits are dropped only when the word limit requires it, and no more of them than it requires. That holds for a filter with no feedback too, whose range is just its least and greatest whole sum, rounded as an output is. With feedback, it goes by the range that README.md gives the filter.
5. An input outside its declared range is refused, and one inside it is accepted.
6. Each raw integer is the full result rounded down once, so my device can match it bit for bit. If I ask a filter for the nearest step, each output is rounded once to that instead, so it's within half a step of the whole sum of stored values.
7. An input is accepted if it fits its word, and its step is no coarser than its resolution.
8. A constant is exact if its word can hold it, and otherwise the nearest value that the word holds.
9. The error bound that's printed is never below the true one.
10. Every output of a filter has the format and bound that it reported before its first sample, however long it runs. Rules 1, 2 and 6 hold for those outputs too.
11. A filter's accumulator never overflows, in whatever order my device adds the terms, and the half step if it rounds to the nearest.
12. A filter refuses a sample of any other format, and that changes nothing.
13. A filter's time and memory per sample don't grow.
14. If every b is 0, or the samples are always stored as 0, a filter's range is just 0, and it always fits.
15. A filter with no pole above 0.99997, given or stored, is never refused as too slow. However slow an accepted filter is, rules 10 and 11 hold.

## Other rules
- The word limit counts the sign. So on a device with only signed words, an unsigned result that fills the word needs a limit one bit lower.
- The word limit covers each stored result, and not the inside of an operation or a filter's accumulator.
- Since low bits are rounded down, a long running total drifts down, and its format allows for that: a million readings from -1 to 1, added up in 16 bits, come to Q76.-60.
- `min` and `max` keep the larger bound and the finer step, even of an operand that's never chosen. So a reading of ± 0.5 is still refused as a divisor after a `max` with 0.25.
- A formula that runs away isn't refused. Squaring the constant 0.5 panics on the 55th pass.
- A reading or a constant that's halfway between two steps goes to the larger one.
- An input's ends are rounded as its readings are, so its format can reach up to half a step past the declared range.
- A constant that's exact has the fewest bits that hold it, so 1024 is raw 1 with -10 fraction bits.
- An operand that's exactly 0 whatever the inputs has no say in the fraction bits of a sum, a minimum or a maximum.
- A divisor is refused if 0 is within its error bound of its range, even if it's never stored as 0.
- A divisor that varies counts as leaving a remainder even if none of its values does, as with 6 over a count from 1 to 3. So does 3x over 3, since a format doesn't record that its values are multiples of 3.
- An error bound is rounded up to 2^-62 of a step. A Fixed prints it rounded up to three digits.
- A number's text has no spaces, at most 5,000 digits on each side of a `/`, and an exponent from -5000 to 5000.
- Two formats are the same only if their ranges, binary points, bounds and word limits all are. So a filter can refuse a sample whose format prints as its own does.
- A filter's poles are those of its feedback, even if a zero cancels one.
- A filter that's too slow is refused after the two kinds of unstable, and before one that doesn't fit.
- A filter whose range is just 0 is still refused if it's unstable or too slow, and with feedback its bound still allows for rounding.
- If all five coefficients are 0, the accumulator has one bit, and the output's binary point.
