// What claims mean by π, a sine and a cosine. Nothing here is compiled.
//
// The prover has no real numbers, so each is the limit of a series. A claim about one is made of
// all the partial sums from some point on, and so it's true of the limit too.

import big { power }
import ./ratio { Range, Ratio, has_between, has_sum, range, ratio, scaling_keeps_order }

// An alternating series, whose first term is added.
pub spec type Series = arctangent_of_inverse(Int) | sine(Ratio) | cosine(Ratio)

// x^k / k!
pub spec fn taylor_term(x: Ratio, k: Int) -> Ratio {
  opaque
  if k <= 0 { ratio(1, 1) } else { taylor_term(x, k - 1).times(x).times(ratio(1, k)) }
}

pub spec fn Series.term(self, j: Int) -> Ratio {
  match self {
    :arctangent_of_inverse(n) => ratio(1, max((2 * j + 1) * power(n, 2 * j + 1), 1))
    :sine(x) => taylor_term(x, 2 * j + 1)
    :cosine(x) => taylor_term(x, 2 * j)
  }
}

// The sum of the first `count` terms.
pub spec fn Series.sum(self, count: Int) -> Ratio {
  opaque

  decreases count

  if count <= 0 { return ratio(0, 1) }
  if count % 2 == 1 {
    @sum(count - 1).plus(@term(count - 1))
  } else {
    @sum(count - 1).minus(@term(count - 1))
  }
}

// Any number of terms, with no upper limit, that's more than a program could count to.
pub spec data Far { terms: Int } where terms >= 1 << 64

pub spec fn Far.sin(self, x: Ratio) -> Ratio { Series.sine(x).sum(@terms) }

pub spec fn Far.cos(self, x: Ratio) -> Ratio { Series.cosine(x).sum(@terms) }

pub spec fn Far.atan_of_inverse(self, n: Int) -> Ratio {
  Series.arctangent_of_inverse(n).sum(@terms)
}

// Machin's formula.
pub spec fn Far.pi(self) -> Ratio {
  opaque
  @atan_of_inverse(5).times(ratio(16, 1)).minus(@atan_of_inverse(239).times(ratio(4, 1)))
}

// These compare tan x with a slope, for an x from -1 to 1, where the cosine is positive.
pub spec fn Far.tan_is_at_most(self, x: Ratio, slope: Ratio) -> Bool {
  opaque
  @sin(x).is_at_most(slope.times(@cos(x)))
}

pub spec fn Far.tan_is_at_least(self, x: Ratio, slope: Ratio) -> Bool {
  opaque
  slope.times(@cos(x)).is_at_most(@sin(x))
}

// Whether the series is one whose terms never grow or change sign.
pub spec fn Series.shrinks(self) -> Bool {
  match self {
    :arctangent_of_inverse(n) => n >= 1
    :sine(x) | :cosine(x) => 0 <= x.top <= x.bottom
  }
}

pub proof fn taylor_terms_shrink(x: Ratio, k: Int) {
  require 0 <= x.top <= x.bottom, k >= 0
  claim taylor_term(x, k).top >= 0 and taylor_term(x, k + 1).top >= 0
  claim taylor_term(x, k + 1).is_at_most(taylor_term(x, k))

  if k > 0 { taylor_terms_shrink(x, k - 1) }
  prove x.top <= x.bottom * (k + 1)
}

proof fn terms_shrink(series: Series, j: Int) {
  require series.shrinks(), j >= 0
  claim series.term(j + 1).top >= 0 and series.term(j + 1).is_at_most(series.term(j))

  if series is :sine(x) {
    taylor_terms_shrink(x, 2 * j + 1)
    taylor_terms_shrink(x, 2 * j + 2)
  }

  if series is :cosine(x) {
    taylor_terms_shrink(x, 2 * j)
    taylor_terms_shrink(x, 2 * j + 1)
  }
}

// A step back that's no longer than the step before it lands between that one's ends.
pub proof fn step_back_stays(r: Range, start: Ratio, step: Ratio, back: Ratio) {
  require r.has(start), back.top >= 0, back.is_at_most(step)
  claim if r.has(start.plus(step)) { r.has(start.plus(step).minus(back)) }
  claim if r.has(start.minus(step)) { r.has(start.minus(step).plus(back)) }

  (up, down, square) = (start.plus(step), start.minus(step), start.bottom * start.bottom)
  prove back.top * step.bottom * square <= step.top * back.bottom * square
  prove back.top * (up.bottom * up.bottom) >= 0
  if r.has(up) { has_between(r, start, up.minus(back), up) }
  if r.has(down) { has_between(r, down, down.plus(back), start) }
}

// A range that has two sums in a row has all the later ones.
pub proof fn later_sums_stay(series: Series, r: Range, count: Int, later: Int) {
  require series.shrinks(),
    0 <= count <= later,
    r.has(series.sum(count)),
    r.has(series.sum(count + 1))
  decreases later - count
  claim r.has(series.sum(later))

  if count < later {
    terms_shrink(series, count)
    step_back_stays(r, series.sum(count), series.term(count), series.term(count + 1))
    later_sums_stay(series, r, count + 1, later)
  }
}

pub proof fn has_next_sum(series: Series, count: Int, sum: Range, term: Range) {
  require count >= 0,
    sum.has(series.sum(count)),
    term.has(series.term(count)),
    sum.unit == term.unit
  claim if count % 2 == 0 {
    range(sum.low + term.low, sum.high + term.high, sum.unit).has(series.sum(count + 1))
  } else {
    range(sum.low - term.high, sum.high - term.low, sum.unit).has(series.sum(count + 1))
  }

  has_sum(sum, series.sum(count), term, series.term(count))
}

// The terms that are left out move a sum by no more than the first of them.
pub proof fn has_far_sum(series: Series, count: Int, sum: Range, next: Int, far: Far) {
  require series.shrinks(), 0 <= count <= far.terms, next >= 0
  require sum.has(series.sum(count)), range(0, next, sum.unit).has(series.term(count))
  claim range(sum.low - next, sum.high + next, sum.unit).has(series.sum(far.terms))

  wider = range(sum.low - next, sum.high + next, sum.unit)
  has_next_sum(series, count, sum, range(0, next, sum.unit))
  later_sums_stay(series, wider, count, far.terms)
}

// This also guards against a slip in the definitions above.
pub proof fn pi_is_about_right(far: Far) {
  claim range(314, 315, 100).has(far.pi())

  (fifth, other) = (Series.arctangent_of_inverse(5), Series.arctangent_of_inverse(239))
  (first, second) = (range(19_733, 19_740, 100_000), range(418, 419, 100_000))
  later_sums_stay(fifth, first, 2, far.terms)
  later_sums_stay(other, second, 1, far.terms)
  machin_encloses(far, first, second)
}

pub proof fn machin_encloses(far: Far, first: Range, second: Range) {
  require first.has(far.atan_of_inverse(5)),
    second.has(far.atan_of_inverse(239)),
    first.unit == second.unit
  claim range(16 * first.low - 4 * second.high, 16 * first.high - 4 * second.low, first.unit)
    .has(far.pi())

  (a, b) = (far.atan_of_inverse(5), far.atan_of_inverse(239))
  (r, s) = (
    range(16 * first.low, 16 * first.high, first.unit),
    range(4 * second.low, 4 * second.high, first.unit),
  )
  has_sum(r, a.times(ratio(16, 1)), s, b.times(ratio(4, 1)))
}

// The sine is from 0 to x, and the cosine is from 1 - x/2 to 1.
pub proof fn sine_and_cosine_sizes(x: Ratio, far: Far) {
  require 0 <= x.top <= x.bottom

  spec sines = range(0, x.top, x.bottom)
  spec cosines = range(2 * x.bottom - x.top, 2 * x.bottom, 2 * x.bottom)
  claim sines.has(far.sin(x)) and cosines.has(far.cos(x))
  claim far.sin(x).top >= 0 and far.cos(x).top > 0

  prove Series.cosine(x).sum(2)
    == ratio(2 * x.bottom * x.bottom - x.top * x.top, 2 * x.bottom * x.bottom)
  later_sums_stay(Series.sine(x), sines, 0, far.terms)
  later_sums_stay(Series.cosine(x), cosines, 1, far.terms)
}

proof fn taylor_terms_mirror(x: Ratio, k: Int) {
  require k >= 0
  claim taylor_term(x.neg(), k)
    == if k % 2 == 0 { taylor_term(x, k) } else { taylor_term(x, k).neg() }

  if k > 0 { taylor_terms_mirror(x, k - 1) }
}

proof fn sums_mirror(x: Ratio, count: Int) {
  require count >= 0
  claim Series.sine(x.neg()).sum(count) == Series.sine(x).sum(count).neg()
  claim Series.cosine(x.neg()).sum(count) == Series.cosine(x).sum(count)

  if count > 0 {
    sums_mirror(x, count - 1)
    taylor_terms_mirror(x, 2 * count - 1)
  }
}

// tan(-x) is -tan(x).
pub proof fn tangent_mirrors(x: Ratio, slope: Ratio, far: Far) {
  claim far.tan_is_at_most(x.neg(), slope.neg()) == far.tan_is_at_least(x, slope)
  claim far.tan_is_at_least(x.neg(), slope.neg()) == far.tan_is_at_most(x, slope)

  sums_mirror(x, far.terms)
}

pub proof fn tangent_of_zero(unit: Int, run: Int, far: Far) {
  require unit > 0, run > 0
  claim far.tan_is_at_most(ratio(0, unit), ratio(0, run))
    and far.tan_is_at_least(ratio(0, unit), ratio(0, run))

  sine_and_cosine_sizes(ratio(0, unit), far)
}

pub proof fn slopes_are_ordered(x: Ratio, lower: Ratio, higher: Ratio, far: Far) {
  require 0 <= x.top <= x.bottom, lower.is_at_most(higher)
  claim if far.tan_is_at_most(x, lower) { far.tan_is_at_most(x, higher) }
  claim if far.tan_is_at_least(x, higher) { far.tan_is_at_least(x, lower) }

  cos = far.cos(x)
  sine_and_cosine_sizes(x, far)
  scaling_keeps_order(cos, lower, higher)
}
