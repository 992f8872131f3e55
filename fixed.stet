// Fixed-point values whose formats carry a range and an error bound.

pub module

must only panic explicitly

import ./format as formats
import ./number as numbers
import ./exact

pub type Exponent = numbers.Exponent

pub type Fraction = exact.Fraction

pub type Format = formats.Format
pub type Number = numbers.Number
pub type NotANumber = numbers.NotANumber

// Reads an exact number, such as "12", "-0.25", "1e-3" or "5/9".
pub fn number(text: Str) -> Number fails NotANumber { Number.parse(text) }
