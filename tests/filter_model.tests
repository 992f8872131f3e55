// A plain model of what README.md says about filters, in the same order. It runs a filter on exact
// fractions, and adds up its impulse responses in floats. filter_checks.tests compares the package
// with it.

import big { Integer }
import fixed { Fixed, Format, Number, Rounding, Word }
import ./model { Ratio, float, power_of, ratio }

// What a filter is declared with. The coefficients are in the order b0, b1, b2, a1, a2.
pub data Declared { given: List<Ratio>, samples: Format, word: Word, rounding: Rounding }

// Each output

pub fn Declared.constants(self) -> List<Fixed> {
  @given.map(given => Fixed.constant(given.number(), @word))
}

pub fn Declared.stored(self) -> List<Ratio> {
  @constants().map(constant => Ratio.of(constant.value()))
}

// The formula at work: its coefficients, and its x1, x2, y1 and y2.
pub data Run { coefficients: List<Ratio>, past: List<Ratio> = List.filled(4, ratio(0)) }

pub fn Run.whole_sum(self, x: Ratio) -> Ratio {
  values = [x, @past[0], @past[1], @past[2], @past[3]]
  total(List.filled_by(5, at => @coefficients[at].mul(values[at]).mul(sign_of_term(at))))
}

pub fn Run.remember(edit self, x: Ratio, y: Ratio) { @past = [x, @past[0], y, @past[2]] }

// The first three terms add samples, and the other two subtract outputs.
fn sign_of_term(at: Int) -> Ratio {
  ratio(if at < 3 { 1 } else { -1 })
}

fn Declared.format_in_term(self, at: Int, output: Format) -> Format {
  if at < 3 { @samples } else { output }
}

// It's in lowest terms, or its length would grow exponentially as it's fed back.
fn total(terms: [Ratio]) -> Ratio {
  var sum = ratio(0)
  for term in terms { sum = sum.add(term) }
  common = sum.top.magnitude.gcd(sum.bottom.magnitude).to_integer()
  Ratio {
    top: Ratio { top: sum.top, bottom: common }.raw(0),
    bottom: Ratio { top: sum.bottom, bottom: common }.raw(0),
  }
}

// Returns the raw integer that an output with this many fraction bits has for a sum.
pub fn Declared.rounded(self, sum: Ratio, fraction_bits: Int) -> Integer {
  below = sum.raw(fraction_bits)
  rest = sum.mul(power_of(2, fraction_bits)).sub(Ratio.of(Number.from_integer(below)))
  if @rounding is :down or rest.is_below(ratio(1, 2)) { below } else { below.add_int(1) }
}

// The accumulator

// Returns the fraction bits of the finest term whose coefficient isn't 0.
pub fn Declared.sum_bits(self, output: Format) -> Int? {
  var finest = List<Int>()
  for at, constant in @constants() {
    value_bits = @format_in_term(at, output).fraction_bits
    if not constant.raw.is_zero() { finest.push(constant.format.fraction_bits + value_bits) }
  }

  finest.max()
}

// Returns the fewest bits that hold every partial sum, with this many fraction bits.
pub fn Declared.accumulator_bits(self, output: Format, fraction_bits: Int) -> Int {
  // Each term is left out, or has its value at one end of its range.
  var sums: List<Ratio> = [ratio(0)]
  for at, stored in @stored() {
    (format, weight) = (@format_in_term(at, output), stored.mul(sign_of_term(at)))
    (low, high) =
      (weight.mul(Ratio.of(format.min_value())), weight.mul(Ratio.of(format.max_value())))
    sums = sums + sums.map(sum => sum.add(low)) + sums.map(sum => sum.add(high))
  }

  // So is the half step, if there are bits to shift out.
  if @rounding is :nearest and fraction_bits > output.fraction_bits {
    half = Ratio.of(output.step()).mul(ratio(1, 2))
    sums = sums + sums.map(sum => sum.add(half))
  }

  sums.map(sum => signed_bits(sum.raw(fraction_bits))).max() else panic("0 is one of them")
}

pub fn signed_bits(raw: Integer) -> Int {
  1 + (if raw.negative { raw.bit_not() } else { raw }).magnitude.bit_length()
}

// Returns what a device's accumulator holds just before it's shifted right by `shift` bits.
pub fn Declared.before_shift(self, sum: Integer, shift: Int) -> Integer {
  if @rounding is :nearest and shift > 0 {
    sum.add(Integer.from_int(1).shl(shift - 1))
  } else {
    sum
  }
}

// Refusals

// Returns the size of the larger root of z² + a1 z + a2.
fn pole_size(coefficients: [Ratio]) -> F64 {
  (a1, a2) = (coefficients[3], coefficients[4])
  discriminant = float(a1.mul(a1).sub(a2.mul(ratio(4))).number())
  if discriminant < 0.0 { return float(a2.number()).sqrt() }
  (float(a1.number()).abs() + discriminant.sqrt()) / 2.0
}

// A pole that's on the circle may be just inside it as a float.
pub fn is_unstable(coefficients: [Ratio]) -> Bool { pole_size(coefficients) >= 1.0 - 1e-14 }

// A pole that's at the limit may be just above it as a float.
pub fn Declared.may_be_too_slow(self) -> Bool {
  max(pole_size(@given), pole_size(@stored())) > 0.99997 + 1e-14
}

// So coarse a step makes the samples count for next to nothing.
pub fn Declared.may_not_fit(self) -> Bool { not @is_sure_to_fit(-300) }

// The range, in steps

// The total of an impulse response's positive terms, and the total size of its negative ones.
data Gains { up: F64, down: F64 }

fn gains(forward: [F64], feedback: [F64]) -> Gains {
  var gains = Gains { up: 0.0, down: 0.0 }, y1 = 0.0, y2 = 0.0, at = 0
  while at < 3 or y1.abs() + y2.abs() > 1e-16 * (gains.up + gains.down) {
    y = (forward.get(at) else 0.0) - feedback[0] * y1 - feedback[1] * y2
    if y > 0.0 { gains.up += y } else { gains.down -= y }
    y2 = y1
    y1 = y
    at += 1
  }

  gains
}

// Returns the gains of the whole filter, and those of its feedback alone.
fn both_gains(coefficients: [Ratio]) -> (Gains, Gains) {
  floats = coefficients.map(each => float(each.number()))
  (gains(floats[..3], floats[3..]), gains([1.0], floats[3..]))
}

// Returns the steps that rounding is allowed to lose, and to gain.
fn Declared.allowance(self) -> (F64, F64) {
  if @rounding is :down { (1.0, 0.0) } else { (0.5, 0.5) }
}

// Returns the ends that a range has to cover, if it allows for rounding.
pub fn Declared.needed_range(self, fraction_bits: Int) -> (F64, F64) {
  (filter, feedback) = both_gains(@stored())
  steps = F64(2).powi(fraction_bits)
  low = min(float(@samples.min_value()), 0.0) * steps
  high = max(float(@samples.max_value()), 0.0) * steps
  (lost, gained) = @allowance()
  (
    low * filter.up - high * filter.down - lost * feedback.up - gained * feedback.down,
    high * filter.up - low * filter.down + lost * feedback.down + gained * feedback.up,
  )
}

// Returns the widest range that's allowed. The last term is for the floats' own error.
pub fn Declared.widest_range(self, fraction_bits: Int) -> (F64, F64) {
  if @exact_range(fraction_bits) is some((low, high)) {
    return (float(Number.from_integer(low)), float(Number.from_integer(high)))
  }

  (low, high) = @needed_range(fraction_bits)
  slack = max((high - low) / 100.0, 1.0) + 1e-9
  ((low - slack).ceil(), (high + slack).floor())
}

// Returns the range of one of the three kinds of filter that need no allowance for rounding, or
// none for any other.
pub fn Declared.exact_range(self, fraction_bits: Int) -> (Integer, Integer)? {
  stored = @stored()
  ends = [Ratio.of(@samples.min_value()), Ratio.of(@samples.max_value()), ratio(0)]
  if @is_always_zero() { return @rounded_range([], fraction_bits) }
  if not @has_feedback() {
    var sums: List<Ratio> = [ratio(0)]
    for b in stored[..3] {
      sums = sums.flat_map(sum => ends.map(x => sum.add(b.mul(x))))
    }

    return @rounded_range(sums, fraction_bits)
  }

  if not @is_smoother() { return none }
  gain = total(stored[..3]).div(total(stored[3..]).add(ratio(1)))
  @rounded_range(ends.map(end => end.mul(gain)), fraction_bits)
}

pub fn Declared.is_always_zero(self) -> Bool {
  @given[..3].all(b => b.top.is_zero()) or @samples.min_raw.is_zero() and @samples.max_raw.is_zero()
}

fn Declared.has_feedback(self) -> Bool { @given[3..].any(a => not a.top.is_zero()) }

fn Declared.is_smoother(self) -> Bool {
  signs = @given.map(given => given.top.sign())
  signs[..3].all(sign => sign >= 0) and signs[3..].all(sign => sign <= 0)
}

// Returns the range of these numbers and 0, once they're rounded as an output is.
fn Declared.rounded_range(self, ends: [Ratio], fraction_bits: Int) -> (Integer, Integer) {
  var low = Integer.from_int(0), high = Integer.from_int(0)
  for end in ends {
    raw = @rounded(end, fraction_bits)
    if raw.compare(low) < 0 { low = raw }
    if raw.compare(high) > 0 { high = raw }
  }

  (low, high)
}

pub fn Declared.is_sure_to_fit(self, fraction_bits: Int) -> Bool {
  (low, high) = @widest_range(fraction_bits)
  room = F64(2).powi(@word)
  if low >= 0.0 { high < room } else { -room / 2.0 <= low and high < room / 2.0 }
}

// The bound

// It's 1% above the samples' share and the losses' share.
pub fn Declared.largest_bound(self, output: Format) -> F64 {
  var loss = float(output.step()) * @allowance().0
  for at, stored in @stored() {
    size = largest_size(@format_in_term(at, output))
    loss += float(@given[at].sub(stored).abs().number()) * size
  }

  (filter, feedback) = both_gains(@given)
  samples_share = float(@samples.error_bound()) * (filter.up + filter.down)
  (samples_share + loss * (feedback.up + feedback.down)) * 1.01
}

fn largest_size(format: Format) -> F64 {
  max(-float(format.min_value()), float(format.max_value()))
}
