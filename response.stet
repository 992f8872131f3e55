// How far a filter's output can go, from its impulse response.
//
// The true response never ends, and its terms get longer and longer. So this uses a rounded one
// that stops, and measures what that leaves over: how far its terms are from obeying the feedback.
// The output is then the samples weighted by those terms, plus past outputs weighted by what's left
// over. That's true of any terms at all, and better ones only make the limits tighter.

part proofs/response

must only panic explicitly

import big { Integer, power }
import ./exact { Fraction }
import ./integers { divide_down, divide_up, larger }
import ./number { Exponent, Number }
import ./recurrence as recurrences { Recurrence, State }
import ./span { Span }

// The terms are rounded to 2^-62 of the first.
const impulse = 1 << 62

// No filter is too slow unless a pole's size is above this. It rests on `Effort.patient` and
// `leftover_share`, and response.tests checks that they reach it.
pub const slowest_sure_pole = "0.99997"

// How far to follow a response: until two terms in a row have no more than `negligible_bits`, or
// there are `max_terms`. No pair of poles takes more terms than a double one of the larger's size.
table Effort | negligible_bits: Int | max_terms: Size {
  // A double pole at 0.999 is down to 2^-40 of the impulse after about 39,000 terms.
  quick      | 22                   | 60_000
  // One at `slowest_sure_pole` is down to 2^-20 after about 920,000. Its terms may never get below
  // 2^30, since its gain multiplies their rounding.
  patient    | 42                   | 1_000_000
}

// There's only time to add up this many terms with every bit of a long coefficient. That goes by
// the terms and not the effort, since a patient try can stop early, as a slow swing passes 0.
const max_terms_in_full = 60_000

// The terms are too coarse to show more of a coefficient's bits than this, so others only cost
// time.
const significant_bits = 128

// With no more than 1/256 left over, the limits are within 1% of the true ones.
const leftover_share = 256

// Each total is `scale` times the gain that it stands for.
pub type Response {
  pub readonly recurrence: Recurrence,
  scale: Integer,
  totals: Totals,
  terms: ProofOnly<List<Integer>>,
}
  claim @recurrence.passes_jury()
  claim @scale.value() == @recurrence.a0.value() * term(@terms, 0)
  claim @totals.sums().covers(sums_from(@recurrence, @terms, 0))
  claim @terms.size > max_terms_in_full or @totals.sums() == sums_from(@recurrence, @terms, 0)
  claim 0 <= @totals.leftover.value() < @scale.value()

  // With no feedback there are few terms, so the totals are exact, as `worst_size` needs.
  claim @recurrence.has_feedback() or stops_at_once(@terms) and @terms.size <= max_terms_in_full

data Totals {
  // The negative and the positive terms of the whole filter's response.
  filter: Span,
  // The same for the feedback alone.
  feedback: Span,
  leftover: Integer,
}

// Returns none if the response takes too long to die away.
pub fn Response.of(recurrence: Recurrence) -> Response? {
  proved require recurrence.passes_jury()  // Otherwise each term would be longer than the last.
  claim if result is some(response) { response.recurrence == recurrence }

  Response.with_effort(recurrence, :quick) else Response.with_effort(recurrence, :patient)
}

fn Response.with_effort(recurrence: Recurrence, effort: Effort) -> Response? {
  proved require recurrence.passes_jury()
  claim if result is some(response) { response.recurrence == recurrence }

  terms = feedback_terms(recurrence, effort)
  scale = recurrence.a0.mul(term_at(terms, 0))

  // Most of what's left over comes from stopping, so that often tells without adding anything up.
  (last, before) = (term_at(terms, terms.size - 1), term_at(terms, terms.size - 2))
  if is_too_much(recurrence.a1.mul(last).add(recurrence.a2.mul(before)), scale) { return none }

  totals = add_up(recurrence, terms)
  if is_too_much(totals.leftover, scale) { return none }
  Response { recurrence, scale, totals, terms: proof_only(terms) }
}

fn is_too_much(leftover: Integer, scale: Integer) -> Bool {
  leftover.abs().mul_int(leftover_share).compare(scale) >= 0
}

// Returns the rounded impulse response of the feedback alone.
fn feedback_terms(recurrence: Recurrence, effort: Effort) -> List<Integer> {
  // With no feedback it's just the impulse and two zeros, which is few enough to add up in full.
  claim recurrence.has_feedback() or stops_at_once(result) and result.size <= 3

  short = recurrence.shortened(0, spare_bits(recurrence.a0))
  var last = Integer.from_int(impulse), before = Integer.from_int(0)
  var terms: List<Integer> = [last]
  while terms.size < effort.max_terms and not (effort.neglects(last) and effort.neglects(before)) {
    invariant terms.size >= 1 and (recurrence.has_feedback() or stops_at_once(terms))
    invariant recurrence.has_feedback() or terms.size <= 3
    invariant last.value() == term(terms, terms.size - 1)
      and before.value() == term(terms, terms.size - 2)

    feedback = short.a1.mul(last).add(short.a2.mul(before))
    before = last
    last = divide_down(feedback.neg(), short.a0)
    terms.push(last)
  }

  terms
}

fn Effort.neglects(self, term: Integer) -> Bool { term.magnitude.bit_length() <= @negligible_bits }

// Returns how many low bits a coefficient has, below its significant ones.
fn spare_bits(coefficient: Integer) -> Size {
  claim coefficient.value() <= 0 or power(2, result) <= coefficient.value()

  length = coefficient.magnitude.bit_length()
  spare = max(length - significant_bits, 0)
  proof big.power_of_two_is_monotonic(spare, max(length - 1, 0))
  spare
}

// The response is 0 before its first term and after its last.
fn term_at(terms: [Integer], at: Int) -> Integer {
  claim result.value() == term(terms, at)

  if 0 <= at < terms.size { terms[at] } else { Integer.from_int(0) }
}

fn add_up(recurrence: Recurrence, terms: [Integer]) -> Totals {
  claim result.sums().covers(sums_from(recurrence, terms, 0))
  claim terms.size > max_terms_in_full or result.sums() == sums_from(recurrence, terms, 0)

  if terms.size > max_terms_in_full { return add_up_roughly(recurrence, terms) }
  add_up_in_full(recurrence, terms)
}

fn add_up_in_full(recurrence: Recurrence, terms: [Integer]) -> Totals {
  claim result.sums() == sums_from(recurrence, terms, 0)

  var totals = Totals { filter: Span.zero(), feedback: Span.zero(), leftover: Integer.from_int(0) }

  // Each term has an effect on the next two.
  for at in reverse 0..terms.size + 2 {
    invariant totals.sums() == sums_from(recurrence, terms, at)

    (now, last, before) = (term_at(terms, at), term_at(terms, at - 1), term_at(terms, at - 2))
    forward = recurrence.b0.mul(now).add(recurrence.b1.mul(last)).add(recurrence.b2.mul(before))
    missed = recurrence.a0.mul(now).add(recurrence.a1.mul(last)).add(recurrence.a2.mul(before))
    totals = Totals {
      filter: totals.filter.with_term(forward),
      feedback: totals.feedback.with_term(now),
      // The first term is the impulse itself.
      leftover: if at == 0 { totals.leftover } else { totals.leftover.add(missed.abs()) },
    }
  }

  totals
}

// Adds up the terms without the coefficients' spare bits, and then allows for those. So its time
// doesn't depend on how long the coefficients are.
fn add_up_roughly(recurrence: Recurrence, terms: [Integer]) -> Totals {
  claim result.sums().covers(sums_from(recurrence, terms, 0))

  largest = larger(larger(recurrence.b0.abs(), recurrence.b1.abs()), recurrence.b2.abs())
  (forward, feedback) = (spare_bits(largest), spare_bits(recurrence.a0))
  short = recurrence.shortened(forward, feedback)
  totals = add_up_in_full(short, terms)

  // Each term is multiplied by three b's and three a's, and each of those lost less than 2^spare.
  sizes = totals.feedback.high.sub(totals.feedback.low).mul_int(3)
  proof short_sums_are_near(recurrence, short, terms, power(2, forward), power(2, feedback))
  Totals {
    filter: totals.filter.shl(forward).plus(Span.within(sizes.shl(forward).sub(sizes))),
    feedback: totals.feedback,
    leftover: totals.leftover.shl(feedback).add(sizes.shl(feedback).sub(sizes)),
  }
}

// Returns the response of `recurrence.scaled(exponent)`, without adding up its terms again.
pub fn Response.scaled(self, exponent: Exponent) -> Response {
  claim result.recurrence.is_multiple_of(@recurrence, power(2, exponent), power(2, -exponent))

  (up, down) = (max(exponent, 0), max(-exponent, 0))
  recurrence = @recurrence.scaled(exponent)
  proof sums_scale(@recurrence, recurrence, @terms, 0, power(2, exponent), power(2, -exponent))
  proof cover_scales(
    @totals.sums(),
    sums_from(@recurrence, @terms, 0),
    power(2, exponent),
    power(2, -exponent),
  )
  Response {
    recurrence,
    terms: @terms,
    scale: @scale.shl(down),
    totals: Totals {
      filter: @totals.filter.shl(up),
      feedback: @totals.feedback,
      leftover: @totals.leftover.shl(down),
    },
  }
}

// Returns the largest size that samples in this range give the output, to within 1%. With no
// feedback it's exact.
pub fn Response.worst_size(self, samples: Span) -> Number {
  claim @recurrence.has_feedback() or result.exact().equals(@recurrence.largest_forward(samples))

  most = samples.weighted_by(@totals.filter).most()
  size = Number.from_ratio(most, @scale) else never
  proof if not @recurrence.has_feedback() {
    size_is_exact(self, samples, most.value(), size.exact())
  }

  size
}

// Returns a range that the output never leaves, with its ends rounded outward. `samples` is the
// range of x, and `noise` is that of anything else that's added to the recurrence's sum.
pub fn Response.output_range(self, samples: Span, noise: Span) -> Span {
  claim @keeps(Limits.of(samples, noise, result))

  direct = samples.weighted_by(@totals.filter).plus(noise.weighted_by(@totals.feedback))

  // What's left over acts on past outputs, whose size is at most this.
  most = divide_up(direct.most(), @scale.sub(@totals.leftover))
  total = direct.plus(Span.within(@totals.leftover.mul(most)))
  outputs = Span(divide_down(total.low, @scale), divide_up(total.high, @scale))
  proof output_range_is_kept(self, Limits.of(samples, noise, outputs), most.value())
  outputs
}
