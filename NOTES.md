# Notes
## Open questions
None.

## Rules that must always hold
1. If my inputs are inside their declared ranges, nothing overflows, and the bound is true. Each raw integer is inside its format's range, that range fits the word, and the exact answer is never further from the stored value than the error bound. The bound that's printed is never below that one. The same goes for every output of an accepted filter, however slow it is and however long it runs, in the format and bound that it reported before its first sample.
2. A result's format depends only on its operands' formats, so one run tells me where the binary point goes in every run.
3. Low bits are dropped only when the word limit requires it, and no more of them than it requires. A filter goes by the range that README.md gives it. With no feedback, that's just its least and greatest whole sum, rounded as an output is. If every b is 0, or the samples are always stored as 0, it's just 0, and it always fits.
4. Each raw integer is the full result rounded once, so my device can match it bit for bit. It's rounded down, unless I ask a filter for the nearest step, and then it's within half a step of the whole sum of stored values.
5. An input is accepted if it fits its word, and its step is no coarser than its resolution. A reading outside its declared range is refused, and one inside it is accepted.
6. A constant is exact if its word can hold it, and otherwise the nearest value that the word holds.
7. A filter's accumulator never overflows, in whatever order my device adds the terms, and the half step if it rounds to the nearest.
8. A filter refuses a sample of any other format, and that changes nothing.
9. A filter's time and memory per sample don't grow.
10. A filter with no pole above 0.99997, given or stored, is never refused as too slow.

## Other rules
- A number's text has no spaces, at most 5,000 digits on each side of a `/`, and an exponent from -5000 to 5000.
- A reading or a constant that's halfway between two steps goes to the larger one. An input's ends are rounded as its readings are, so its format can reach up to half a step past the declared range.
- A constant that's exact has the fewest bits that hold it, so 1024 is raw 1 with -10 fraction bits.
- `min` and `max` keep the finer step, even of an operand that's never chosen, unless that operand is exactly 0 whatever the inputs.
- A divisor is refused if 0 is within its error bound of its range, even if it's never stored as 0. So a reading of ± 0.5 is still refused as a divisor after a `max` with 0.25.
- Since low bits are rounded down, a long running total drifts down, and its format allows for that: a million readings from -1 to 1, added up in 16 bits, come to Q76.-60.
- A Fixed prints its error bound rounded up to three digits.
- A filter's poles are those of its feedback, even if a zero cancels one or its range is just 0. So a filter whose range is just 0 is still refused if it's unstable or too slow, and with feedback its bound still allows for rounding.
- If all five coefficients are 0, the accumulator has one bit, and the output's binary point.
