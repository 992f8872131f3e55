// A plain model of each operation, on fractions. It shares no code with the package.

import big { Integer }
import fixed { Fixed, Number }

pub data Ratio { top: Integer, bottom: Integer }

pub fn ratio(top: Int, bottom: Int = 1) -> Ratio {
  Ratio { top: Integer.from_int(top), bottom: Integer.from_int(bottom) }
}

pub fn Ratio.of(number: Number) -> Ratio {
  (top, bottom) = number.to_ratio()
  Ratio { top, bottom }
}

pub fn Ratio.number(self) -> Number {
  Number.from_ratio(@top, @bottom) else panic("something was divided by 0")
}

pub fn float(value: Number) -> F64 { value.to_float() else panic("it's small") }

pub fn Ratio.add(self, other: Ratio) -> Ratio {
  Ratio {
    top: @top.mul(other.bottom).add(other.top.mul(@bottom)),
    bottom: @bottom.mul(other.bottom),
  }
}

pub fn Ratio.mul(self, other: Ratio) -> Ratio {
  Ratio { top: @top.mul(other.top), bottom: @bottom.mul(other.bottom) }
}

pub fn Ratio.sub(self, other: Ratio) -> Ratio { @add(other.mul(ratio(-1))) }

pub fn Ratio.div(self, other: Ratio) -> Ratio {
  @mul(Ratio { top: other.bottom, bottom: other.top })
}

pub fn Ratio.is_below(self, other: Ratio) -> Bool {
  difference = @sub(other)
  difference.top.sign() * difference.bottom.sign() < 0
}

pub fn Ratio.abs(self) -> Ratio { Ratio { top: @top.abs(), bottom: @bottom.abs() } }

// Returns the raw integer that holds this number with this many fraction bits, rounded down.
pub fn Ratio.raw(self, fraction_bits: Int) -> Integer {
  top = @top.shl(max(fraction_bits, 0))
  bottom = @bottom.shl(max(-fraction_bits, 0))
  top.div_rounded(bottom, :floor) else panic("something was divided by 0")
}

// A value from the package, and its exact answer from the model.
pub data Tracked { stored: Fixed, exact: Ratio }

pub fn Tracked.error(self) -> Ratio { @exact.sub(Ratio.of(@stored.value())).abs() }

pub fn Tracked.is_within_bound(self) -> Bool {
  not Ratio.of(@stored.error_bound()).is_below(@error())
}

// The last three ignore their second operand.
pub type Operation = add | sub | mul | div | min | max | neg | abs | square

pub fn Operation.on_paper(self, a: Ratio, b: Ratio) -> Ratio {
  match self {
    :add => a.add(b)
    :sub => a.sub(b)
    :mul => a.mul(b)
    :div => a.div(b)
    :min => if a.is_below(b) { a } else { b }
    :max => if a.is_below(b) { b } else { a }
    :neg => ratio(0).sub(a)
    :abs => a.abs()
    :square => a.mul(a)
  }
}

// Returns none if the package refuses to divide.
pub fn Operation.in_fixed(self, a: Fixed, b: Fixed) -> Fixed? {
  match self {
    :add => a.add(b)
    :sub => a.sub(b)
    :mul => a.mul(b)
    :div => a.div(b) catch _ { return none }
    :min => a.min(b)
    :max => a.max(b)
    :neg => a.neg()
    :abs => a.abs()
    :square => a.square()
  }
}

// Does it both ways, or returns none if the package refuses to divide.
pub fn Operation.tracked(self, a: Tracked, b: Tracked) -> Tracked? {
  stored = try @in_fixed(a.stored, b.stored)
  Tracked { stored, exact: @on_paper(a.exact, b.exact) }
}

// Reads a plain decimal such as "-12.5", a digit at a time, as a person would.
pub fn Ratio.read(text: Str) -> Ratio {
  var read = ratio(0), is_past_point = false
  for byte in text.trim_prefix("-").bytes {
    if byte == '.' and not is_past_point {
      is_past_point = true
      continue
    }

    digit = byte.to_digit(10) else panic("it isn't a plain decimal")
    read.top = read.top.mul_int(10).add_int(digit)
    if is_past_point { read.bottom = read.bottom.mul_int(10) }
  }

  if text.starts_with("-") { ratio(0).sub(read) } else { read }
}

pub fn Ratio.equals(self, other: Ratio) -> Bool { @sub(other).top.is_zero() }

pub fn power_of(base: Int, exponent: Int) -> Ratio {
  Ratio {
    top: Integer.from_int(base).pow(max(exponent, 0)),
    bottom: Integer.from_int(base).pow(max(-exponent, 0)),
  }
}
