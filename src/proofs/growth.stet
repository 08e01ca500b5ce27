// How fast the sine grows, which shows that a range of angles doesn't vanish when its tangents are
// rounded inward. Nothing here is compiled.

import ./ratio {
  Range, Ratio, has_in_wider, has_sum, order_is_transitive, range, ratio, scaling_keeps_order,
}
import ./series { Far, Series, step_back_stays, taylor_term }

spec fn are_in_order(a: Ratio, b: Ratio) -> Bool {
  a.bottom == b.bottom and 0 <= a.top <= b.top <= b.bottom
}

spec fn term_gap(a: Ratio, b: Ratio, k: Int) -> Ratio { taylor_term(b, k).minus(taylor_term(a, k)) }

proof fn terms_are_in_order(a: Ratio, b: Ratio, k: Int) {
  require are_in_order(a, b), k >= 1

  spec p = taylor_term(a, k)
  spec q = taylor_term(b, k)
  claim p.bottom == q.bottom and 0 <= p.top <= q.top
  claim (b.top - a.top) * p.top <= (q.top - p.top) * a.bottom

  if k > 1 { terms_are_in_order(a, b, k - 1) }

  (u, v) = (taylor_term(a, k - 1).top, taylor_term(b, k - 1).top)
  prove 0 <= u <= v and p.top == u * a.top and q.top == v * b.top
  prove q.top - p.top >= (b.top - a.top) * u >= 0
}

proof fn same_bottoms(p: Ratio, q: Ratio) {
  require p.bottom == q.bottom
  claim q.minus(p).equals(ratio(q.top - p.top, p.bottom))
}

proof fn gaps_shrink(a: Ratio, b: Ratio, k: Int) {
  require are_in_order(a, b), k >= 1
  claim term_gap(a, b, k + 1).top >= 0
  claim term_gap(a, b, k + 1).is_at_most(term_gap(a, b, k))
  claim term_gap(a, b, k + 1).is_at_most(term_gap(a, b, k).times(ratio(2, k + 1)))

  (p, q) = (taylor_term(a, k), taylor_term(b, k))
  terms_are_in_order(a, b, k)
  terms_are_in_order(a, b, k + 1)
  unfold taylor_term(a, k + 1)
  (now, next) = (
    ratio(q.top - p.top, p.bottom),
    ratio(q.top * b.top - p.top * a.top, p.bottom * a.bottom * (k + 1)),
  )
  prove next.top * (p.bottom * (k + 1)) <= 2 * a.bottom * now.top * (p.bottom * (k + 1))
  (gap, factor) = (term_gap(a, b, k), ratio(2, k + 1))
  same_bottoms(taylor_term(a, k + 1), taylor_term(b, k + 1))
  order_is_transitive(term_gap(a, b, k + 1), next, now.times(factor))
  scaling_keeps_order(factor, now, gap)
  order_is_transitive(term_gap(a, b, k + 1), now.times(factor), gap.times(factor))
  prove gap.top * gap.bottom >= 0
  order_is_transitive(term_gap(a, b, k + 1), gap.times(factor), gap)
}

spec fn taylor_series(x: Ratio, is_sine: Bool) -> Series {
  if is_sine { :sine(x) } else { :cosine(x) }
}

spec fn sum_gap(a: Ratio, b: Ratio, is_sine: Bool, count: Int) -> Ratio {
  taylor_series(b, is_sine).sum(count).minus(taylor_series(a, is_sine).sum(count))
}

proof fn differences_add(a: Ratio, b: Ratio, p: Ratio, q: Ratio) {
  claim b.plus(q).minus(a.plus(p)) == b.minus(a).plus(q.minus(p))
  claim b.minus(q).minus(a.minus(p)) == b.minus(a).minus(q.minus(p))
}

proof fn next_sum_gap(a: Ratio, b: Ratio, is_sine: Bool, count: Int) {
  require count >= 0

  spec sum = sum_gap(a, b, is_sine, count)
  spec term = term_gap(a, b, 2 * count + Int(is_sine))
  claim sum_gap(a, b, is_sine, count + 1)
    == if count % 2 == 0 { sum.plus(term) } else { sum.minus(term) }

  (s, t) = (taylor_series(a, is_sine), taylor_series(b, is_sine))
  differences_add(s.sum(count), t.sum(count), s.term(count), t.term(count))
}

// The gap between two sums is an alternating series too.
proof fn later_gaps_stay(a: Ratio, b: Ratio, is_sine: Bool, r: Range, count: Int, later: Int) {
  require are_in_order(a, b), 1 <= count <= later
  require r.has(sum_gap(a, b, is_sine, count)), r.has(sum_gap(a, b, is_sine, count + 1))
  decreases later - count
  claim r.has(sum_gap(a, b, is_sine, later))

  if count < later {
    k = 2 * count + Int(is_sine)
    next_sum_gap(a, b, is_sine, count)
    next_sum_gap(a, b, is_sine, count + 1)
    gaps_shrink(a, b, k)
    gaps_shrink(a, b, k + 1)
    order_is_transitive(term_gap(a, b, k + 2), term_gap(a, b, k + 1), term_gap(a, b, k))
    step_back_stays(r, sum_gap(a, b, is_sine, count), term_gap(a, b, k), term_gap(a, b, k + 2))
    later_gaps_stay(a, b, is_sine, r, count + 1, later)
  }
}

// From one angle to a larger one, the sine gains at least a third as much, and the cosine gains
// nothing.
pub proof fn sine_grows(from: Int, to: Int, unit: Int, far: Far) {
  require unit > 0, 0 <= from <= to <= unit

  spec a = ratio(from, unit)
  spec b = ratio(to, unit)
  claim range(to - from, 3 * (to - from), 3 * unit).has(far.sin(b).minus(far.sin(a)))
  claim range(from - to, 0, unit).has(far.cos(b).minus(far.cos(a)))

  step = to - from
  (sines, cosines) = (range(step, 3 * step, 3 * unit), range(-step, 0, unit))
  prove term_gap(a, b, 1).equals(ratio(step, unit))
  gaps_shrink(a, b, 1)
  gaps_shrink(a, b, 2)
  order_is_transitive(term_gap(a, b, 2), term_gap(a, b, 1), ratio(step, unit))
  scaling_keeps_order(ratio(2, 3), term_gap(a, b, 2), ratio(step, unit))
  order_is_transitive(
    term_gap(a, b, 3),
    term_gap(a, b, 2).times(ratio(2, 3)),
    ratio(step, unit).times(ratio(2, 3)),
  )

  prove range(3 * step, 3 * step, 3 * unit).has(sum_gap(a, b, true, 1))
  prove range(0, 2 * step, 3 * unit).has(term_gap(a, b, 3))
  has_sum(
    range(3 * step, 3 * step, 3 * unit),
    sum_gap(a, b, true, 1),
    range(0, 2 * step, 3 * unit),
    term_gap(a, b, 3),
  )
  has_in_wider(range(3 * step, 3 * step, 3 * unit), sines, sum_gap(a, b, true, 1))
  next_sum_gap(a, b, true, 1)
  later_gaps_stay(a, b, true, sines, 1, far.terms)

  has_sum(range(0, 0, unit), sum_gap(a, b, false, 1), range(0, step, unit), term_gap(a, b, 2))
  next_sum_gap(a, b, false, 1)
  later_gaps_stay(a, b, false, cosines, 1, far.terms)
}
