# Notes
## Open questions
SPEC.md leaves these open. Each says what the package does today.
- **Does the word limit cover the sign, and may a word be unsigned?** It counts every bit. A format that can't be negative is unsigned and spends no bit on a sign, and any other is two's complement.
- **Does the word limit cover the inside of one operation?** No, it covers each stored result. A product is formed in full, as in a double-width register, and then its low bits are dropped.
- **How are low bits shed?** By rounding down, as an arithmetic shift does.
- **What if a resolution isn't a power of two?** The input gets the largest power of two that's no coarser.
- **What if two operands have different word limits?** The result has the larger one, as in C. An operand with no limit takes the other's.

## Rules that must always hold
1. If my inputs are inside their declared ranges, nothing overflows: each raw integer is inside its format's range, and that range fits the word.
2. The exact answer to my formula is never further from the stored value than the reported error bound.
3. A result's format depends only on its operands' formats, so one run tells me where the binary point goes in every run.
4. Low bits are dropped only when the word limit requires it, and no more of them than it requires.
5. An input outside its declared range is refused, and one inside it is accepted.
