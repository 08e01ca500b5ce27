part of fixed_point

// Whether `term` is x^k / k!, in units of x's bottom. Only the first is exact.
spec fn is_taylor_term(x: Ratio, k: Int, term: Int) -> Bool {
  range(term, term + if k == 0 { 0 } else { 2 }, x.bottom).has(taylor_term(x, k))
    and (k > 0 or term == x.bottom)
}

// Whether these are the sums of the terms before the kth.
spec fn are_taylor_sums(x: Ratio, k: Int, sin: Int, cos: Int) -> Bool {
  opaque
  error = max(2 * k - 2, 0)
  range(sin - error, sin + error, x.bottom).has(Series.sine(x).sum(k / 2))
    and range(cos - error, cos + error, x.bottom).has(Series.cosine(x).sum((k + 1) / 2))
}

spec fn is_taylor_after(x: Ratio, k: Int, term: Int, sin: Int, cos: Int) -> Bool {
  is_taylor_term(x, k, term) and are_taylor_sums(x, k, sin, cos)
}

proof fn taylor_starts(x: Ratio) { claim is_taylor_after(x, 0, x.bottom, 0, 0) }

proof fn taylor_term_step(x: Ratio, k: Int, term: Int, next: Int) {
  require 0 <= x.top <= x.bottom, k >= 0, term >= 0, is_taylor_term(x, k, term)
  require next * ((k + 1) * x.bottom) <= term * x.top < (next + 1) * ((k + 1) * x.bottom)
  claim is_taylor_term(x, k + 1, next)
  claim 0 <= next <= term and (k == 0 or 2 * next <= term)

  (divisor, error) = ((k + 1) * x.bottom, if k == 0 { 0 } else { 2 })
  prove error * x.top <= divisor
  has_multiple(
    range(term, term + error, x.bottom),
    taylor_term(x, k),
    range(next, next + 2, x.bottom),
    taylor_term(x, k + 1),
    x.top,
    divisor,
  )
}

proof fn has_next_rounded_sum(series: Series, count: Int, sum: Int, error: Int, term: Range) {
  require count >= 0, term.low <= term.high, term.has(series.term(count))
  require range(sum - error, sum + error, term.unit).has(series.sum(count))

  spec total = if count % 2 == 0 { sum + term.low } else { sum - term.low }
  spec slack = error + term.high - term.low
  claim range(total - slack, total + slack, term.unit).has(series.sum(count + 1))

  has_next_sum(series, count, range(sum - error, sum + error, term.unit), term)
}

proof fn taylor_sums_step(x: Ratio, k: Int, term: Int, sin: Int, cos: Int) {
  require k >= 0, is_taylor_after(x, k, term, sin, cos)

  spec signed = if k % 4 < 2 { term } else { -term }
  claim if k % 2 == 0 {
    are_taylor_sums(x, k + 1, sin, cos + signed)
  } else {
    are_taylor_sums(x, k + 1, sin + signed, cos)
  }

  (error, unit) = (max(2 * k - 2, 0), x.bottom)
  terms = range(term, term + 2 * k - error, unit)
  if k % 2 == 0 {
    has_next_rounded_sum(Series.cosine(x), k / 2, cos, error, terms)
  } else {
    has_next_rounded_sum(Series.sine(x), k / 2, sin, error, terms)
    has_in_wider(
      range(cos - error, cos + error, unit),
      range(cos - 2 * k, cos + 2 * k, unit),
      Series.cosine(x).sum((k + 1) / 2),
    )
  }
}

proof fn taylor_ends(x: Ratio, k: Int, sin: Int, cos: Int, far: Far) {
  require 0 <= x.top <= x.bottom, 0 <= k <= far.terms, is_taylor_after(x, k, 0, sin, cos)
  claim range(sin - 2 * k, sin + 2 * k, x.bottom).has(far.sin(x))
  claim range(cos - 2 * k, cos + 2 * k, x.bottom).has(far.cos(x))

  error = 2 * k - 2
  taylor_term_step(x, k, 0, 0)
  has_far_sum(Series.sine(x), k / 2, range(sin - error, sin + error, x.bottom), 2, far)
  has_far_sum(Series.cosine(x), (k + 1) / 2, range(cos - error, cos + error, x.bottom), 2, far)
}

internal proof fn unit_outgrows_errors(bits: Int) {
  require bits >= 8
  claim 16 * (bits + 2) <= power(2, bits) and (bits == 8 or 32 * (bits + 2) <= power(2, bits))

  if bits > 8 { unit_outgrows_errors(bits - 1) }
}

proof fn sizes_of_bounds(x: Int, bits: Int, sin: Bounds, cos: Bounds) {
  require bits >= 8, 0 <= x <= power(2, bits), are_sine_and_cosine(sin, cos, x, bits)

  spec unit = power(2, bits)
  spec error = 4 * (bits + 2)
  claim 0 <= sin.width() <= error and 0 <= cos.width() <= error and 4 * error <= unit
  claim sin.high.value() >= 0 and sin.low.value() <= x
  claim 2 * cos.high.value() >= 2 * unit - x and cos.low.value() <= unit

  (angle, far) = (ratio(x, unit), Far { terms: 1 << 64 })
  unit_outgrows_errors(bits)
  sine_and_cosine_sizes(angle, far)
  ranges_meet(sin.at(bits), sin.at(bits), far.sin(angle))
  ranges_meet(sin.at(bits), range(0, x, unit), far.sin(angle))
  ranges_meet(cos.at(bits), range(2 * unit - x, 2 * unit, 2 * unit), far.cos(angle))
  sign_of_factor(2 * cos.high.value() - 2 * unit + x, unit)
}

proof fn quotient_encloses_tangent(
  x: Int,
  bits: Int,
  sin: Bounds,
  cos: Bounds,
  tan: Bounds,
  far: Far,
) {
  require 0 <= x <= power(2, bits), are_sine_and_cosine(sin, cos, x, bits)
  require cos.low.value() > 0, sin.high.value() >= 0
  require tan.low.value() * cos.high.value() <= sin.low.value() * power(2, bits)
  require tan.high.value() * cos.low.value() >= sin.high.value() * power(2, bits)
  claim tan.is_around_tangent(x, bits, far)

  unit = power(2, bits)
  angle = ratio(x, unit)
  (s, c) = (far.sin(angle), far.cos(angle))
  (low, high) = (ratio(tan.low.value(), unit), ratio(tan.high.value(), unit))
  unfold are_sine_and_cosine(sin, cos, x, bits)
  unfold sin.at(bits).has(s)
  sine_and_cosine_sizes(angle, far)

  scaling_keeps_order(high, ratio(cos.low.value(), unit), c)
  order_is_transitive(s, ratio(sin.high.value(), unit), high.times(ratio(cos.low.value(), unit)))
  if low.top >= 0 {
    scaling_keeps_order(low, c, ratio(cos.high.value(), unit))
    order_is_transitive(low.times(ratio(cos.high.value(), unit)), ratio(sin.low.value(), unit), s)
  } else {
    order_is_transitive(low.times(c), ratio(0, 1), s)
  }
}

proof fn sines_are_apart(
  a: Int,
  b: Int,
  bits: Int,
  sin_a: Bounds,
  cos_a: Bounds,
  sin_b: Bounds,
  cos_b: Bounds,
) {
  require 0 <= a <= b <= power(2, bits)
  require are_sine_and_cosine(sin_a, cos_a, a, bits), are_sine_and_cosine(sin_b, cos_b, b, bits)
  claim 3 * (sin_b.high.value() - sin_a.low.value()) >= b - a
  claim cos_b.low.value() <= cos_a.high.value()

  (unit, far) = (power(2, bits), Far { terms: 1 << 64 })
  (from, to) = (ratio(a, unit), ratio(b, unit))
  sine_grows(a, b, unit, far)
  has_sum(sin_b.at(bits), far.sin(to), sin_a.at(bits), far.sin(from))
  has_sum(cos_b.at(bits), far.cos(to), cos_a.at(bits), far.cos(from))
  sines =
    range(sin_b.low.value() - sin_a.high.value(), sin_b.high.value() - sin_a.low.value(), unit)
  cosines =
    range(cos_b.low.value() - cos_a.high.value(), cos_b.high.value() - cos_a.low.value(), unit)
  ranges_meet(sines, range(b - a, 3 * (b - a), 3 * unit), far.sin(to).minus(far.sin(from)))
  ranges_meet(cosines, range(a - b, 0, unit), far.cos(to).minus(far.cos(from)))
}

// Two quotients that are at least 1 apart stay in order when they're rounded toward each other.
proof fn quotients_are_in_order(
  unit: Int,
  error: Int,
  s: Int,
  c: Int,
  t: Int,
  d: Int,
  low: Int,
  high: Int,
) {
  require error > 0,
    0 <= s <= c <= unit,
    c > 0,
    0 < d <= min(2 * unit, c + 2 * error),
    t >= s + 4 * error
  require (low - 1) * c < s * unit <= low * c, t * unit < (high + 1) * d
  claim 0 <= low <= min(high, unit)
}

proof fn tangents_are_in_order(
  a: Int,
  b: Int,
  bits: Int,
  sin_a: Bounds,
  cos_a: Bounds,
  sin_b: Bounds,
  cos_b: Bounds,
  tan: Bounds,
) {
  spec unit = power(2, bits)

  require bits > 8, 0 <= 2 * a <= unit, a + 256 * (bits + 2) <= b <= unit
  require are_sine_and_cosine(sin_a, cos_a, a, bits), are_sine_and_cosine(sin_b, cos_b, b, bits)
  require (tan.low.value() - 1) * cos_a.low.value()
    < sin_a.high.value() * unit
    <= tan.low.value() * cos_a.low.value()
  require sin_b.low.value() * unit < (tan.high.value() + 1) * cos_b.high.value()

  claim 0 <= tan.low.value() <= min(tan.high.value(), unit)

  sizes_of_bounds(a, bits, sin_a, cos_a)
  sizes_of_bounds(b, bits, sin_b, cos_b)
  sines_are_apart(a, b, bits, sin_a, cos_a, sin_b, cos_b)
  quotients_are_in_order(
    unit,
    4 * (bits + 2),
    sin_a.high.value(),
    cos_a.low.value(),
    sin_b.low.value(),
    cos_b.high.value(),
    tan.low.value(),
    tan.high.value(),
  )
}
