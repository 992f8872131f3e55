// The filters that filter_checks.tests draws.

import fixed { Input, Rounding, Word }
import ./filter_model { Declared }
import ./model { Ratio, Tracked, power_of, ratio }

// All of a filter but its poles and its limit.
pub data Base { forward: [i8; 3], divisor: Divisor, samples: Samples, rounding: Rounding }

pub type Divisor = u8 where it >= 1
pub type Limit = u8 where 1 <= it <= 36

// Returns the declaration with this a1 and a2.
fn Base.declared(self, feedback: [Ratio], limit: Limit) -> Declared {
  Declared {
    given: @forward.map(b => ratio(b, @divisor)) + feedback,
    samples: @samples.at(0).stored.format,
    word: Word(limit),
    rounding: @rounding,
  }
}

// They're whole numbers from low to low + width, or else tenths that are rounded, times 2^point.
pub data Samples { low: i16, width: u16, is_whole: Bool, point: i8 }

// Returns the sample that's this many 255ths of the way along the range.
pub fn Samples.at(self, along: u8) -> Tracked {
  (low, high, per) = (Int(@low), Int(@low) + @width, if @is_whole { 1 } else { 10 })
  input = if @is_whole {
    Input.whole(low, high)
  } else {
    Input(ratio(low, per).number(), ratio(high, per).number(), ratio(1, 4).number())
  }

  reading = ratio(low + Int(@width) * along / 255, per)
  Tracked {
    stored: input.read(reading.number()).times_power_of_two(@point),
    exact: reading.mul(power_of(2, @point)),
  }
}

// A filter that's quick to declare.
pub data Quick { base: Base, poles: QuickPoles, limit: Limit }

pub fn Quick.declared(self) -> Declared { @base.declared(@poles.feedback(), @limit) }

// They're in hundredths, so a few of them are unstable.
pub type QuickPoles = absent | real(Percent, Percent) | conjugate(Percent, Percent)

pub type Percent = i8 where -101 <= it <= 101

fn QuickPoles.feedback(self) -> List<Ratio> {
  (sum, product) = match self {
    :absent => (0, 0)
    :real(u, v) => (Int(u) + v, Int(u) * v)
    :conjugate(u, v) => (2 * Int(u), Int(u) * u + Int(v) * v)
  }

  [ratio(-sum, 100), ratio(product, 10_000)]
}

// A filter that takes up to seconds to declare.
pub data Slow { base: Base, poles: SlowPoles, limit: WideLimit }

pub fn Slow.declared(self) -> Declared { @base.declared(@poles.feedback(), @limit) }

// Few slow filters are stable and fit in a narrower word.
pub type WideLimit = Limit where it >= 14

// The larger pole is this many millionths inside the circle, so its size is from 0.999 to 0.99997.
pub data SlowPoles { gap: Gap, is_negative: Bool, other: OtherPole }

pub type Gap = u16 where 30 <= it <= 1000

// It's some hundredths of the first pole, or some millionths less, or its conjugate. For that, the
// cosine of their angle is below 1 by some fiftieths, halved some number of times.
pub type OtherPole = fraction(Hundredths) | close(u8) | conjugate(Hundredths, Halvings)

pub type Hundredths = i8 where -100 <= it <= 100
pub type Halvings = u8 where it <= 30

fn SlowPoles.feedback(self) -> List<Ratio> {
  pole = ratio((1_000_000 - Int(@gap)) * if @is_negative { -1 } else { 1 }, 1_000_000)
  (sum, product) = match @other {
    :fraction(n) => (ratio(100 + Int(n), 100), ratio(n, 100))
    :close(n) => (ratio(2_000_000 - Int(n), 1_000_000), ratio(1_000_000 - Int(n), 1_000_000))
    :conjugate(much, n) =>
      (ratio(2).sub(ratio(Int(much).abs(), 25).mul(power_of(2, -Int(n)))), ratio(1))
  }

  [pole.mul(sum).mul(ratio(-1)), pole.mul(pole).mul(product)]
}
