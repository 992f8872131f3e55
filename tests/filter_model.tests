// Generated filters, compared with a plain model of the README's rules. It runs a filter on exact
// fractions, and adds up its impulse responses in floats.

import big { Integer }
import fixed { BadFilter, Coefficients, Filter, Fixed, Format, Input, Number, Rounding, Word }
import ./model { Ratio, power_of, ratio }

type Limit = u8 where 1 <= it <= 36
type Divisor = u8 where it >= 1
type Percent = i8 where -101 <= it <= 101

// The real and conjugate ones are in hundredths, so a few of them are unstable.
type Poles = absent | real(Percent, Percent) | conjugate(Percent, Percent) | slow(Slow)

// The larger pole is this many millionths inside the circle, so its size is from 0.999 to 0.99997.
data Slow { gap: Gap, is_negative: Bool, other: OtherPole }

type Gap = u16 where 30 <= it <= 1000

// It's some hundredths of the first pole, or some millionths less, or its conjugate. For that, the
// cosine of their angle is below 1 by some fiftieths, halved some number of times.
type OtherPole = fraction(Hundredths) | close(u8) | conjugate(Hundredths, Halvings)

type Hundredths = i8 where -100 <= it <= 100
type Halvings = u8 where it <= 30

// Returns a1 and a2.
fn Slow.feedback(self) -> List<Ratio> {
  pole = ratio((1_000_000 - Int(@gap)) * if @is_negative { -1 } else { 1 }, 1_000_000)
  (sum, product) = match @other {
    :fraction(n) => (ratio(100 + Int(n), 100), ratio(n, 100))
    :close(n) => (ratio(2_000_000 - Int(n), 1_000_000), ratio(1_000_000 - Int(n), 1_000_000))
    :conjugate(much, n) =>
      (ratio(2).sub(ratio(Int(much).abs(), 25).mul(power_of(2, -Int(n)))), ratio(1))
  }

  [pole.mul(sum).mul(ratio(-1)), pole.mul(pole).mul(product)]
}

// The samples are whole numbers from low to low + width, or else tenths that are rounded.
data Declared {
  forward: [i8; 3],
  divisor: Divisor,
  poles: Poles,
  low: i16,
  width: u16,
  is_whole: Bool,
  point: i8,
  limit: Limit,
  rounding: Rounding,
}

// A slow filter takes up to seconds to declare, so only one test draws those.
type Quick = Declared where it.poles is not :slow(_)

// In the order b0, b1, b2, a1, a2.
fn Declared.given(self) -> List<Ratio> {
  forward = @forward.map(b => ratio(b, @divisor))
  (sum, product) = match @poles {
    :absent => (0, 0)
    :real(u, v) => (Int(u) + v, Int(u) * v)
    :conjugate(u, v) => (2 * Int(u), Int(u) * u + Int(v) * v)
    :slow(poles) => return forward + poles.feedback()
  }

  forward + [ratio(-sum, 100), ratio(product, 10_000)]
}

fn Declared.stored(self) -> List<Fixed> {
  @given().map(given => Fixed.constant(given.number(), Word(@limit)))
}

// Returns a sample that's this many 255ths of the way along the range, and its exact answer.
fn Declared.sample(self, along: u8) -> (Fixed, Ratio) {
  (low, high, per) = (Int(@low), Int(@low) + @width, if @is_whole { 1 } else { 10 })
  input = if @is_whole {
    Input.whole(low, high)
  } else {
    Input(ratio(low, per).number(), ratio(high, per).number(), ratio(1, 4).number())
  }

  reading = ratio(low + Int(@width) * along / 255, per)
  (input.read(reading.number()).times_power_of_two(@point), reading.mul(power_of(2, @point)))
}

fn Declared.samples(self) -> Format { @sample(0).0.format }

fn Declared.filter(self) -> Filter {
  [b0, b1, b2, a1, a2] = @given().map(given => given.number()) else panic("there are five")
  Filter(Coefficients { b0, b1, b2, a1, a2 }, @samples(), Word(@limit), @rounding)
}

// Returns the raw integer that an output with this many fraction bits has for a sum.
fn Declared.rounded(self, sum: Ratio, fraction_bits: Int) -> Integer {
  below = sum.raw(fraction_bits)
  rest = sum.mul(power_of(2, fraction_bits)).sub(Ratio.of(Number.from_integer(below)))
  if @rounding is :down or rest.is_below(ratio(1, 2)) { below } else { below.add_int(1) }
}

// Returns the steps that rounding is allowed to lose, and to gain.
fn Declared.allowance(self) -> (F64, F64) {
  if @rounding is :down { (1.0, 0.0) } else { (0.5, 0.5) }
}

// Returns the five terms, from x, x1, x2, y1 and y2.
fn terms(coefficients: [Ratio], values: [Ratio]) -> List<Ratio> {
  List.filled_by(5, at => coefficients[at].mul(values[at]).mul(ratio(if at < 3 { 1 } else { -1 })))
}

// It's in lowest terms, or its length would grow exponentially as it's fed back.
fn total(terms: [Ratio]) -> Ratio {
  var sum = ratio(0)
  for term in terms { sum = sum.add(term) }
  common = sum.top.magnitude.gcd(sum.bottom.magnitude).to_integer()
  Ratio {
    top: Ratio { top: sum.top, bottom: common }.raw(0),
    bottom: Ratio { top: sum.bottom, bottom: common }.raw(0),
  }
}

fn holds(format: Format, raw: Integer) -> Bool {
  format.min_raw.compare(raw) <= 0 and raw.compare(format.max_raw) <= 0
}

// Follows the README's steps from the whole sum to the output.
fn on_a_device(filter: Filter, sum: Ratio) -> Integer {
  shift = filter.accumulator.fraction_bits - filter.format.fraction_bits
  var register = sum.raw(filter.accumulator.fraction_bits)
  if filter.rounding is :nearest and shift > 0 {
    register = register.add(Integer.from_int(1).shl(shift - 1))
  }

  expect signed_bits(register) <= filter.accumulator.bits
  register.shr(shift)
}

fn signed_bits(raw: Integer) -> Int {
  1 + (if raw.negative { raw.bit_not() } else { raw }).magnitude.bit_length()
}

test "each output is the whole sum rounded once, in range, and near its exact answer" (
  declared: Quick,
  readings: [u8; 24],
  only_ends: Bool,
) {
  var filter = declared.filter() catch _ { return }
  format = filter.format
  expect format.bits() <= declared.limit and format.word_limit == Word(declared.limit)

  (given, stored) = (declared.given(), declared.stored().map(each => Ratio.of(each.value())))
  var values = List.filled(5, ratio(0)), exact = List.filled(5, ratio(0))
  for along in readings {
    (sample, reading) = declared.sample(if only_ends { along % 2 * 255 } else { along })
    values[0] = Ratio.of(sample.value())
    exact[0] = reading
    output = filter.feed(sample)
    answer = total(terms(given, exact))
    expect output.format == format and holds(format, output.raw)
    sum = total(terms(stored, values))
    expect output.raw == declared.rounded(sum, format.fraction_bits)
    expect output.raw == on_a_device(filter, sum)
    expect not Ratio.of(output.error_bound()).is_below(answer.sub(Ratio.of(output.value())).abs())

    values = [ratio(0), values[0], values[1], Ratio.of(output.value()), values[3]]
    exact = [ratio(0), exact[0], exact[1], answer, exact[3]]
  }
}

// Returns the fraction bits of the finest term whose coefficient isn't 0.
fn Declared.sum_bits(self, output_bits: Int) -> Int? {
  var finest = List<Int>()
  for at, stored in @stored() {
    value_bits = if at < 3 { @samples().fraction_bits } else { output_bits }
    if not stored.raw.is_zero() { finest.push(stored.format.fraction_bits + value_bits) }
  }

  finest.max()
}

test "the accumulator just holds every partial sum" (declared: Quick) {
  check_accumulator(declared, declared.filter() catch _ { return })
}

fn check_accumulator(declared: Declared, filter: Filter) {
  fraction_bits = filter.accumulator.fraction_bits
  expect fraction_bits == (declared.sum_bits(filter.format.fraction_bits) else fraction_bits)
  expect fraction_bits >= filter.format.fraction_bits

  // Each term is left out, or has its value at one end of its range.
  var sums: List<Ratio> = [ratio(0)]
  for at, stored in declared.stored() {
    (format, sign) = if at < 3 { (declared.samples(), 1) } else { (filter.format, -1) }
    weight = Ratio.of(stored.value()).mul(ratio(sign))
    (low, high) =
      (weight.mul(Ratio.of(format.min_value())), weight.mul(Ratio.of(format.max_value())))
    sums = sums + sums.map(sum => sum.add(low)) + sums.map(sum => sum.add(high))
  }

  // So is the half step, if there are bits to shift out.
  if declared.rounding is :nearest and fraction_bits > filter.format.fraction_bits {
    half = Ratio.of(filter.format.step()).mul(ratio(1, 2))
    sums = sums + sums.map(sum => sum.add(half))
  }

  needed = sums.map(sum => signed_bits(sum.raw(fraction_bits)))
  expect needed.max() == filter.accumulator.bits
}

fn float(value: Number) -> F64 { value.to_float() else panic("it's small") }

// The total of an impulse response's positive terms, and the total size of its negative ones.
data Gains { up: F64, down: F64 }

fn gains(forward: [F64], feedback: [F64]) -> Gains {
  var gains = Gains { up: 0.0, down: 0.0 }, y1 = 0.0, y2 = 0.0, at = 0
  while at < 3 or y1.abs() + y2.abs() > 1e-16 * (gains.up + gains.down) {
    y = (forward.get(at) else 0.0) - feedback[0] * y1 - feedback[1] * y2
    if y > 0.0 { gains.up += y } else { gains.down -= y }
    y2 = y1
    y1 = y
    at += 1
  }

  gains
}

// Returns the ends that a range has to cover, in steps, if it allows for rounding.
fn Declared.needed_range(self, fraction_bits: Int) -> (F64, F64) {
  stored = @stored().map(each => float(each.value()))
  (filter, feedback) = (gains(stored[..3], stored[3..]), gains([1.0], stored[3..]))
  steps = F64(2).powi(fraction_bits)
  low = min(float(@samples().min_value()), 0.0) * steps
  high = max(float(@samples().max_value()), 0.0) * steps
  (lost, gained) = @allowance()
  (
    low * filter.up - high * filter.down - lost * feedback.up - gained * feedback.down,
    high * filter.up - low * filter.down + lost * feedback.down + gained * feedback.up,
  )
}

// Returns the range of these numbers and 0, once they're rounded as an output is.
fn Declared.rounded_range(self, ends: [Ratio], fraction_bits: Int) -> (Integer, Integer) {
  var low = Integer.from_int(0), high = Integer.from_int(0)
  for end in ends {
    raw = @rounded(end, fraction_bits)
    if raw.compare(low) < 0 { low = raw }
    if raw.compare(high) > 0 { high = raw }
  }

  (low, high)
}

// Returns the range in steps, or none if it has an allowance for rounding.
fn Declared.exact_range(self, fraction_bits: Int) -> (Integer, Integer)? {
  stored = @stored().map(each => Ratio.of(each.value()))
  ends = [Ratio.of(@samples().min_value()), Ratio.of(@samples().max_value()), ratio(0)]
  if @is_always_zero() { return @rounded_range([], fraction_bits) }
  if not @has_feedback() {
    var sums: List<Ratio> = [ratio(0)]
    for b in stored[..3] {
      sums = sums.flat_map(sum => ends.map(x => sum.add(b.mul(x))))
    }

    return @rounded_range(sums, fraction_bits)
  }

  if not @is_smoother() { return none }
  gain = total(stored[..3]).div(total(stored[3..]).add(ratio(1)))
  @rounded_range(ends.map(end => end.mul(gain)), fraction_bits)
}

fn Declared.is_always_zero(self) -> Bool {
  @forward.all(b => b == 0) or @samples().min_raw.is_zero() and @samples().max_raw.is_zero()
}

fn Declared.has_feedback(self) -> Bool { @given()[3..].any(a => not a.top.is_zero()) }

fn Declared.is_smoother(self) -> Bool {
  signs = @given().map(given => given.top.sign())
  signs[..3].all(sign => sign >= 0) and signs[3..].all(sign => sign <= 0)
}

// Returns the widest range that's allowed, in steps. The last term is for the floats' own error.
fn Declared.widest_range(self, fraction_bits: Int) -> (F64, F64) {
  if @exact_range(fraction_bits) is some((low, high)) {
    return (float(Number.from_integer(low)), float(Number.from_integer(high)))
  }

  (low, high) = @needed_range(fraction_bits)
  slack = max((high - low) / 100.0, 1.0) + 1e-9
  ((low - slack).ceil(), (high + slack).floor())
}

fn Declared.is_sure_to_fit(self, fraction_bits: Int) -> Bool {
  (low, high) = @widest_range(fraction_bits)
  room = F64(2).powi(@limit)
  if low >= 0.0 { high < room } else { -room / 2.0 <= low and high < room / 2.0 }
}

test "the range covers all that can be reached, with as many fraction bits as fit" (
  declared: Quick,
) {
  check_range(declared, declared.filter().format catch _ { return }, float_share: 1e-11)
}

// The model's floats may be off by `float_share` of the range's width.
fn check_range(declared: Declared, format: Format, float_share: F64) {
  bits = format.fraction_bits
  (low, high) =
    (float(Number.from_integer(format.min_raw)), float(Number.from_integer(format.max_raw)))
  (lowest, highest) = declared.widest_range(bits)
  if declared.exact_range(bits) is some(range) {
    expect (format.min_raw, format.max_raw) == range
  } else {
    (needed_low, needed_high) = declared.needed_range(bits)
    float_error = (needed_high - needed_low) * float_share
    expect lowest <= low <= needed_low + float_error
    expect needed_high - float_error <= high <= highest
  }

  if declared.is_always_zero() { return }
  sum_bits = declared.sum_bits(bits) else panic("some b isn't 0")
  expect bits <= sum_bits
  expect bits == sum_bits or not declared.is_sure_to_fit(bits + 1)
}

fn largest_size(format: Format) -> F64 {
  max(-float(format.min_value()), float(format.max_value()))
}

test "the bound is at most 1% above the samples' share and the losses' share" (declared: Quick) {
  check_bound(declared, declared.filter().format catch _ { return })
}

fn check_bound(declared: Declared, format: Format) {
  var loss = float(format.step()) * declared.allowance().0
  for at, stored in declared.stored() {
    size = largest_size(if at < 3 { declared.samples() } else { format })
    loss += float(declared.given()[at].sub(Ratio.of(stored.value())).abs().number()) * size
  }

  given = declared.given().map(each => float(each.number()))
  (filter, feedback) = (gains(given[..3], given[3..]), gains([1.0], given[3..]))
  allowed = float(declared.samples().error_bound()) * (filter.up + filter.down)
    + loss * (feedback.up + feedback.down)
  expect float(format.error_bound()) <= allowed * 1.01
}

// Returns the size of the larger root of z² + a1 z + a2.
fn pole_size(a1: Ratio, a2: Ratio) -> F64 {
  discriminant = float(a1.mul(a1).sub(a2.mul(ratio(4))).number())
  if discriminant < 0.0 { return float(a2.number()).sqrt() }
  (float(a1.number()).abs() + discriminant.sqrt()) / 2.0
}

// Returns the larger pole's size as it's given, and as it's stored.
fn Declared.pole_sizes(self) -> (F64, F64) {
  (given, stored) = (@given(), @stored().map(each => Ratio.of(each.value())))
  (pole_size(given[3], given[4]), pole_size(stored[3], stored[4]))
}

// A pole that's at the limit may be just above it as a float.
fn Declared.may_be_too_slow(self) -> Bool {
  (as_given, as_stored) = @pole_sizes()
  max(as_given, as_stored) > 0.99997 + 1e-14
}

test "a declaration is refused for the first reason that applies, and for no other" (
  declared: Quick,
) {
  _ = accepted_or_rightly_refused(declared)
}

fn accepted_or_rightly_refused(declared: Declared) -> Filter? {
  (as_given, as_stored) = declared.pole_sizes()

  // A pole that's on the circle may be just inside it as a float.
  circle = 1.0 - 1e-14
  if as_given >= circle {
    expect declared.filter() fails :unstable
  } else if as_stored >= circle {
    expect declared.filter() fails :unstable_once_stored
  } else {
    return declared.filter() catch problem {
      // So coarse a step makes the samples count for next to nothing.
      expect problem is BadFilter(:does_not_fit) and not declared.is_sure_to_fit(-300)
        or problem is BadFilter(:too_slow) and declared.may_be_too_slow()
      return none
    }
  }

  none
}

// Few slow filters are stable and fit in a narrower word.
type WideLimit = Limit where it >= 14

test "a filter with poles up to 0.99997 is never too slow, and is as tight as a faster one" (
  quick: Quick,
  poles: Slow,
  limit: WideLimit,
) {
  set_time_limit(120s)
  declared = Declared { ..quick, poles: :slow(poles), limit }
  filter = accepted_or_rightly_refused(declared) else return
  check_accumulator(declared, filter)
  if declared.may_be_too_slow() { return }

  // The feedback multiplies a float's rounding by up to a billion.
  check_range(declared, filter.format, float_share: 1e-6)
  check_bound(declared, filter.format)
}
