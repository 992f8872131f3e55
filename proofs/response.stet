// Why the output never leaves a Response's `output_range`.
//
// Multiply the recurrence, as it stood k samples ago, by the response's term k, and add those up
// for the latest samples. What's still owed by the samples before them is a weighted sum of the
// four past values: `owed`. A past is safe if, at every depth, that's within what the remaining
// terms can add up to. Each sample moves every depth one term along, so a safe past stays safe.

part of response

// The ranges of the samples, the noise and the outputs.
pub spec data Limits {
  x_low: Int,
  x_high: Int,
  noise_low: Int,
  noise_high: Int,
  y_low: Int,
  y_high: Int,
}

pub spec fn Limits.of(samples: Span, noise: Span, outputs: Span) -> Limits {
  Limits {
    x_low: samples.low.value(),
    x_high: samples.high.value(),
    noise_low: noise.low.value(),
    noise_high: noise.high.value(),
    y_low: outputs.low.value(),
    y_high: outputs.high.value(),
  }
}

pub spec fn Limits.times(self, factor: Int) -> Limits {
  Limits {
    x_low: @x_low * factor,
    x_high: @x_high * factor,
    noise_low: @noise_low * factor,
    noise_high: @noise_high * factor,
    y_low: @y_low * factor,
    y_high: @y_high * factor,
  }
}

spec fn Limits.include_zero(self) -> Bool {
  @x_low <= 0 <= @x_high and @noise_low <= 0 <= @noise_high and @y_low <= 0 <= @y_high
}

spec fn Limits.y_most(self) -> Int { max(-@y_low, @y_high) }

// Totals, for claims.
spec data Sums {
  filter_low: Int = 0,
  filter_high: Int = 0,
  feedback_low: Int = 0,
  feedback_high: Int = 0,
  leftover: Int = 0,
}

spec fn Totals.sums(self) -> Sums {
  Sums {
    filter_low: @filter.low.value(),
    filter_high: @filter.high.value(),
    feedback_low: @feedback.low.value(),
    feedback_high: @feedback.high.value(),
    leftover: @leftover.value(),
  }
}

spec fn Sums.with_terms(self, filter: Int, feedback: Int, missed: Int) -> Sums {
  Sums {
    filter_low: @filter_low + min(filter, 0),
    filter_high: @filter_high + max(filter, 0),
    feedback_low: @feedback_low + min(feedback, 0),
    feedback_high: @feedback_high + max(feedback, 0),
    leftover: @leftover + missed.abs(),
  }
}

// Whether these totals are at least as far from 0 as the others.
spec fn Sums.covers(self, other: Sums) -> Bool {
  @filter_low <= other.filter_low
    and @filter_high >= other.filter_high
    and @feedback_low == other.feedback_low
    and @feedback_high == other.feedback_high
    and @leftover >= other.leftover
}

spec fn Sums.lowest(self, limits: Limits, y_most: Int) -> Int {
  @filter_high * limits.x_low
    + @filter_low * limits.x_high
    + @feedback_high * limits.noise_low
    + @feedback_low * limits.noise_high
    - @leftover * y_most
}

spec fn Sums.highest(self, limits: Limits, y_most: Int) -> Int {
  @filter_high * limits.x_high
    + @filter_low * limits.x_low
    + @feedback_high * limits.noise_high
    + @feedback_low * limits.noise_low
    + @leftover * y_most
}

// Whether these terms can add up to this much.
spec fn Sums.allow(self, limits: Limits, total: Int) -> Bool {
  opaque
  @lowest(limits, limits.y_most()) <= total <= @highest(limits, limits.y_most())
}

spec fn term(terms: [Integer], at: Int) -> Int {
  if 0 <= at < terms.size { terms[at].value() } else { 0 }
}

spec fn filter_term(r: Recurrence, terms: [Integer], at: Int) -> Int {
  r.b0.value() * term(terms, at)
    + r.b1.value() * term(terms, at - 1)
    + r.b2.value() * term(terms, at - 2)
}

spec fn missed_term(r: Recurrence, terms: [Integer], at: Int) -> Int {
  if at == 0 { return 0 }
  r.a0.value() * term(terms, at)
    + r.a1.value() * term(terms, at - 1)
    + r.a2.value() * term(terms, at - 2)
}

spec fn sums_from(r: Recurrence, terms: [Integer], at: Int) -> Sums {
  decreases terms.size + 2 - at
  claim result.filter_low <= 0 <= result.filter_high
    and result.feedback_low <= 0 <= result.feedback_high
    and result.leftover >= 0

  if at >= terms.size + 2 { return Sums {} }
  sums_from(r, terms, at + 1)
    .with_terms(filter_term(r, terms, at), term(terms, at), missed_term(r, terms, at))
}

spec fn owed(r: Recurrence, terms: [Integer], depth: Int, past: State) -> Int {
  (last, before) = (term(terms, depth - 1), term(terms, depth - 2))
  last * r.right_side(0, past) + before * (r.b2.value() * past.x1 - r.a2.value() * past.y1)
}

spec fn Response.is_safe_at(self, depth: Int, past: State, limits: Limits) -> Bool {
  opaque
  sums_from(@recurrence, @terms, depth).allow(limits, owed(@recurrence, @terms, depth, past))
}

pub spec fn Response.is_safe(self, past: State, limits: Limits) -> Bool {
  opaque
  every depth in 1..=@terms.size + 2 { @is_safe_at(depth, past, limits) }
}

// Whether all the terms together can't take the output past its limits.
pub spec fn Response.keeps(self, limits: Limits) -> Bool {
  opaque
  limits.include_zero()
    and @scale.value() * limits.y_low <= @totals.sums().lowest(limits, limits.y_most())
    and @totals.sums().highest(limits, limits.y_most()) <= @scale.value() * limits.y_high
}

proof fn output_range_is_kept(response: Response, limits: Limits, most: Int) {
  spec sums = response.totals.sums()
  spec scale = response.scale.value()

  require limits.include_zero()
  require max(-sums.lowest(limits, 0), sums.highest(limits, 0)) <= most * (scale - sums.leftover)
  require limits.y_low * scale <= sums.lowest(limits, most) < (limits.y_low + 1) * scale
  require (limits.y_high - 1) * scale < sums.highest(limits, most) <= limits.y_high * scale

  claim response.keeps(limits)

  prove limits.y_most() <= most
}

spec fn Sums.scaled(self, up: Int, down: Int) -> Sums {
  Sums {
    ..self,
    filter_low: @filter_low * up,
    filter_high: @filter_high * up,
    leftover: @leftover * down,
  }
}

proof fn cover_scales(wider: Sums, sums: Sums, up: Int, down: Int) {
  require up > 0, down > 0, wider.covers(sums)
  claim wider.scaled(up, down).covers(sums.scaled(up, down))
}

proof fn sums_scale(
  r: Recurrence,
  scaled: Recurrence,
  terms: [Integer],
  at: Int,
  up: Int,
  down: Int,
) {
  require up > 0, down > 0, scaled.is_multiple_of(r, up, down)
  decreases terms.size + 2 - at

  claim sums_from(scaled, terms, at) == sums_from(r, terms, at).scaled(up, down)

  if at < terms.size + 2 {
    sums_scale(r, scaled, terms, at + 1, up, down)
    prove filter_term(scaled, terms, at) == filter_term(r, terms, at) * up
    prove missed_term(scaled, terms, at) == missed_term(r, terms, at) * down
    integers.sign_is_kept(filter_term(r, terms, at), up)
    integers.sign_is_kept(missed_term(r, terms, at), down)
  }
}

// The total size of the terms from this one on.
spec fn size_from(r: Recurrence, terms: [Integer], at: Int) -> Int {
  sums_from(r, terms, at).feedback_high - sums_from(r, terms, at).feedback_low
}

// Scales up the totals of a shortened recurrence, and allows for the bits that it dropped. `sizes`
// is the total size of all that its b's multiply, and so of all that its a's do.
spec fn Sums.restored(self, forward: Int, feedback: Int, sizes: Int) -> Sums {
  Sums {
    ..self,
    filter_low: @filter_low * forward - sizes * (forward - 1),
    filter_high: @filter_high * forward + sizes * (forward - 1),
    leftover: @leftover * feedback + sizes * (feedback - 1),
  }
}

proof fn short_sums_are_near(
  r: Recurrence,
  short: Recurrence,
  terms: [Integer],
  forward: Int,
  feedback: Int,
) {
  require short.is_quotient_of(r, forward, feedback)
  claim sums_from(short, terms, 0)
    .restored(forward, feedback, 3 * size_from(short, terms, 0))
    .covers(sums_from(r, terms, 0))

  later_sums_are_near(r, short, terms, forward, feedback, 0)

  // The two places before the first term add nothing to the sizes.
  size_grows(short, terms, -1)
  size_grows(short, terms, -2)
}

proof fn size_grows(r: Recurrence, terms: [Integer], at: Int) {
  claim size_from(r, terms, at) == size_from(r, terms, at + 1) + term(terms, at).abs()
}

// From any term on, the dropped bits have multiplied the terms from there, and the two before it.
proof fn later_sums_are_near(
  r: Recurrence,
  short: Recurrence,
  terms: [Integer],
  forward: Int,
  feedback: Int,
  at: Int,
) {
  spec sizes =
    size_from(short, terms, at) + size_from(short, terms, at - 1) + size_from(short, terms, at - 2)

  require short.is_quotient_of(r, forward, feedback)
  decreases terms.size + 2 - at

  claim sums_from(short, terms, at)
    .restored(forward, feedback, sizes)
    .covers(sums_from(r, terms, at))

  if at < terms.size + 2 {
    later_sums_are_near(r, short, terms, forward, feedback, at + 1)
    size_grows(short, terms, at)
    size_grows(short, terms, at - 1)
    size_grows(short, terms, at - 2)
    short_terms_are_near(r, short, terms, forward, feedback, at)
    integers.sign_is_kept(filter_term(short, terms, at), forward)
    integers.sign_is_kept(missed_term(short, terms, at), feedback)
  }
}

proof fn short_terms_are_near(
  r: Recurrence,
  short: Recurrence,
  terms: [Integer],
  forward: Int,
  feedback: Int,
  at: Int,
) {
  spec (now, last, before) = (term(terms, at), term(terms, at - 1), term(terms, at - 2))
  spec sizes = now.abs() + last.abs() + before.abs()

  require short.is_quotient_of(r, forward, feedback)

  claim (filter_term(r, terms, at) - filter_term(short, terms, at) * forward).abs()
    <= sizes * (forward - 1)
  claim (missed_term(r, terms, at) - missed_term(short, terms, at) * feedback).abs()
    <= sizes * (feedback - 1)

  integers.product_is_bounded(now, r.b0.value() - short.b0.value() * forward, forward - 1)
  integers.product_is_bounded(last, r.b1.value() - short.b1.value() * forward, forward - 1)
  integers.product_is_bounded(before, r.b2.value() - short.b2.value() * forward, forward - 1)
  integers.product_is_bounded(now, r.a0.value() - short.a0.value() * feedback, feedback - 1)
  integers.product_is_bounded(last, r.a1.value() - short.a1.value() * feedback, feedback - 1)
  integers.product_is_bounded(before, r.a2.value() - short.a2.value() * feedback, feedback - 1)
}

pub proof fn rest_is_safe(response: Response, limits: Limits) {
  require response.keeps(limits)
  claim response.is_safe(State {}, limits)

  prove every depth in 1..=response.terms.size + 2 {
    response.is_safe_at(depth, State {}, limits)
  } by {
    zero_is_allowed(sums_from(response.recurrence, response.terms, depth), limits)
  }
}

proof fn zero_is_allowed(sums: Sums, limits: Limits) {
  require limits.include_zero(), sums.leftover >= 0
  require sums.filter_low <= 0 <= sums.filter_high, sums.feedback_low <= 0 <= sums.feedback_high
  claim sums.allow(limits, 0)
}

proof fn wider_sums_allow(wider: Sums, sums: Sums, limits: Limits, total: Int) {
  require wider.covers(sums), limits.include_zero(), sums.allow(limits, total)
  claim wider.allow(limits, total)
}

proof fn terms_are_allowed(
  sums: Sums,
  limits: Limits,
  total: Int,
  filter: Int,
  x: Int,
  feedback: Int,
  noise: Int,
  missed: Int,
  y: Int,
) {
  require sums.allow(limits, total),
    limits.x_low <= x <= limits.x_high,
    limits.noise_low <= noise <= limits.noise_high
  require y.abs() <= limits.y_most()
  claim sums.with_terms(filter, feedback, missed)
    .allow(limits, total + filter * x + feedback * noise - missed * y)

  integers.product_is_between(filter, limits.x_low, x, limits.x_high)
  integers.product_is_between(feedback, limits.noise_low, noise, limits.noise_high)
  integers.product_is_bounded(missed, y, limits.y_most())
}

// The noise is whatever has to be added to the right-hand side to make it a0 y.
pub spec fn Response.allows(self, limits: Limits, x: Int, past: State, y: Int) -> Bool {
  limits.x_low <= x <= limits.x_high
    and limits.noise_low <= -@recurrence.miss(x, past, y) <= limits.noise_high
}

proof fn output_is_in_limits(response: Response, limits: Limits, x: Int, past: State, y: Int) {
  require response.keeps(limits),
    response.is_safe_at(1, past, limits),
    response.allows(limits, x, past, y)
  claim limits.y_low <= y <= limits.y_high

  (r, terms) = (response.recurrence, response.terms)
  noise = -r.miss(x, past, y)
  total = owed(r, terms, 1, past) + filter_term(r, terms, 0) * x + term(terms, 0) * noise
  terms_are_allowed(
    sums_from(r, terms, 1),
    limits,
    owed(r, terms, 1, past),
    filter_term(r, terms, 0),
    x,
    term(terms, 0),
    noise,
    0,
    0,
  )

  // The first term's share, and what the past owes, make up the output.
  prove total == response.scale.value() * y
  wider_sums_allow(response.totals.sums(), sums_from(r, terms, 0), limits, total)
  prove response.scale.value() * limits.y_low <= total <= response.scale.value() * limits.y_high
}

proof fn depth_stays_safe(
  response: Response,
  limits: Limits,
  depth: Int,
  x: Int,
  past: State,
  y: Int,
) {
  require 1 <= depth <= response.terms.size + 2, response.is_safe(past, limits)
  require response.allows(limits, x, past, y), limits.y_low <= y <= limits.y_high
  claim response.is_safe_at(depth, past.after(x, y), limits)

  (r, terms) = (response.recurrence, response.terms)
  if depth < terms.size + 2 {
    (filter, feedback, missed) =
      (filter_term(r, terms, depth), term(terms, depth), missed_term(r, terms, depth))
    (noise, deeper) = (-r.miss(x, past, y), owed(r, terms, depth + 1, past))
    prove response.is_safe_at(depth + 1, past, limits)

    // What's owed now is what was owed one term deeper, and this term's share of the new sample.
    prove owed(r, terms, depth, past.after(x, y))
      == deeper + filter * x + feedback * noise - missed * y
    terms_are_allowed(
      sums_from(r, terms, depth + 1),
      limits,
      deeper,
      filter,
      x,
      feedback,
      noise,
      missed,
      y,
    )
  }
}

pub proof fn past_stays_safe(response: Response, limits: Limits, x: Int, past: State, y: Int) {
  require response.keeps(limits),
    response.is_safe(past, limits),
    response.allows(limits, x, past, y)
  claim limits.y_low <= y <= limits.y_high and response.is_safe(past.after(x, y), limits)

  output_is_in_limits(response, limits, x, past, y)
  prove every depth in 1..=response.terms.size + 2 {
    response.is_safe_at(depth, past.after(x, y), limits)
  } by {
    depth_stays_safe(response, limits, depth, x, past, y)
  }
}

proof fn ends_scale(sums: Sums, limits: Limits, factor: Int) {
  spec scaled = limits.times(factor)

  require factor > 0

  claim sums.lowest(scaled, scaled.y_most()) == sums.lowest(limits, limits.y_most()) * factor
  claim sums.highest(scaled, scaled.y_most()) == sums.highest(limits, limits.y_most()) * factor

  prove scaled.y_most() == limits.y_most() * factor
}

proof fn depth_scales(response: Response, limits: Limits, depth: Int, past: State, factor: Int) {
  require factor > 0, response.is_safe_at(depth, past, limits)
  claim response.is_safe_at(depth, past.times(factor), limits.times(factor))

  sums = sums_from(response.recurrence, response.terms, depth)
  total = owed(response.recurrence, response.terms, depth, past)
  prove owed(response.recurrence, response.terms, depth, past.times(factor)) == total * factor
  ends_scale(sums, limits, factor)
  mul_monotonic(sums.lowest(limits, limits.y_most()), total, factor)
  mul_monotonic(total, sums.highest(limits, limits.y_most()), factor)
}

// Everything may be counted in smaller units, which is how fractions get a common denominator.
pub proof fn safety_scales(response: Response, limits: Limits, past: State, factor: Int) {
  require factor > 0, response.keeps(limits), response.is_safe(past, limits)
  claim response.keeps(limits.times(factor))
    and response.is_safe(past.times(factor), limits.times(factor))

  (sums, scale) = (response.totals.sums(), response.scale.value())
  ends_scale(sums, limits, factor)
  mul_monotonic(scale * limits.y_low, sums.lowest(limits, limits.y_most()), factor)
  mul_monotonic(sums.highest(limits, limits.y_most()), scale * limits.y_high, factor)
  prove every depth in 1..=response.terms.size + 2 {
    response.is_safe_at(depth, past.times(factor), limits.times(factor))
  } by {
    depth_scales(response, limits, depth, past, factor)
  }
}

// With no feedback, the impulse is the only term that isn't 0, so the totals are exact.
spec fn stops_at_once(terms: [Integer]) -> Bool {
  every at in 1..terms.size { terms[at].value() == 0 }
}

proof fn later_terms_add_nothing(r: Recurrence, terms: [Integer], at: Int) {
  require stops_at_once(terms), at >= 3
  decreases terms.size + 2 - at

  claim sums_from(r, terms, at).filter_low == 0 and sums_from(r, terms, at).filter_high == 0

  if at < terms.size + 2 { later_terms_add_nothing(r, terms, at + 1) }
}

proof fn totals_are_the_weights(r: Recurrence, terms: [Integer]) {
  spec (b0, b1, b2) = (r.b0.value(), r.b1.value(), r.b2.value())
  spec first = term(terms, 0)

  require stops_at_once(terms), first > 0

  claim sums_from(r, terms, 0).filter_low == (min(b0, 0) + min(b1, 0) + min(b2, 0)) * first
  claim sums_from(r, terms, 0).filter_high == (max(b0, 0) + max(b1, 0) + max(b2, 0)) * first

  later_terms_add_nothing(r, terms, 3)
  prove filter_term(r, terms, 0) == b0 * first
  prove filter_term(r, terms, 1) == b1 * first
  prove filter_term(r, terms, 2) == b2 * first
  integers.sign_is_kept(b0, first)
  integers.sign_is_kept(b1, first)
  integers.sign_is_kept(b2, first)
  unfold sums_from(r, terms, 0) 3
}

proof fn size_is_exact(response: Response, samples: Span, most: Int, size: Fraction) {
  spec r = response.recurrence
  spec (down, up) = (response.totals.filter.low.value(), response.totals.filter.high.value())
  spec (low, high) = (samples.low.value(), samples.high.value())

  require not r.has_feedback(), most == max(-(up * low + down * high), up * high + down * low)
  require size.top * response.scale.value() == most * size.bottom

  claim size.equals(r.largest_forward(samples))

  first = term(response.terms, 0)
  totals_are_the_weights(r, response.terms)
  prove up * low + down * high == r.least_forward(samples) * first
  prove up * high + down * low == r.greatest_forward(samples) * first
  prove most == r.largest_forward(samples).top * first
}
