// Laws about several calls. This file is only here for its proofs, so users can't import it.

import ./src/divisors { gcd_of, gcd_scales }
import ./src/fraction { Fraction }
import ./src/lowest_terms { lowest_terms_are_unique }
import ./src/point { Point }
import ./src/rotation { Rotation }

// Two points are exactly as far apart after a rotation as before it.
pub fn distances(a: Point, b: Point, rotation: Rotation) -> (Fraction, Fraction) {
  claim result.0 == result.1

  (moved_a, moved_b) = (a.rotated(rotation), b.rotated(rotation))
  (before, after) = (a.squared_distance(b), moved_a.squared_distance(moved_b))

  spec n = before.numerator.value()
  spec d = before.denominator.value()
  spec gap = minus(of_point(moved_a), of_point(moved_b))
  proof distance_is_kept(
    n,
    d,
    of_rotation(rotation),
    of_point(a),
    of_point(b),
    of_point(moved_a),
    of_point(moved_b),
  )
  proof ratios_agree(
    n,
    d,
    after.numerator.value(),
    after.denominator.value(),
    norm(gap),
    gap.w * gap.w,
  )
  proof equal_fractions(before, after)
  (before, after)
}

// The inverse puts a point back.
pub fn there_and_back(point: Point, rotation: Rotation) -> Point {
  claim result == point

  inverse = rotation.inverse()
  there = point.rotated(rotation)
  back = there.rotated(inverse)

  spec exact = times(of_rotation(inverse), times(of_rotation(rotation), of_point(point)))
  proof two_steps(
    of_point(point),
    of_rotation(rotation),
    of_point(there),
    of_rotation(inverse),
    of_point(back),
  )
  proof conjugate_cancels(of_rotation(rotation), of_rotation(inverse), of_point(point))
  proof same_is_transitive(of_point(back), exact, of_point(point))
  proof equal_points(back, point)
  back
}

// A composed rotation moves a point just as its two parts do in turn.
pub fn at_once_and_in_steps(point: Point, first: Rotation, second: Rotation) -> (Point, Point) {
  claim result.0 == result.1

  both = first.then(second)
  at_once = point.rotated(both)
  halfway = point.rotated(first)
  in_steps = halfway.rotated(second)

  spec exact = times(of_rotation(second), times(of_rotation(first), of_point(point)))
  proof one_step(
    of_point(point),
    of_rotation(first),
    of_rotation(second),
    of_rotation(both),
    of_point(at_once),
  )
  proof two_steps(
    of_point(point),
    of_rotation(first),
    of_point(halfway),
    of_rotation(second),
    of_point(in_steps),
  )
  proof same_is_transitive(of_point(at_once), exact, of_point(in_steps))
  proof equal_points(at_once, in_steps)
  (at_once, in_steps)
}

// `==` compares values, as each is kept in lowest terms.
pub proof fn equal_fractions(a: Fraction, b: Fraction) {
  claim (a == b) == a.is_ratio(b.numerator.value(), b.denominator.value())

  (p, q, r, s) =
    (a.numerator.value(), a.denominator.value(), b.numerator.value(), b.denominator.value())
  if p * s == r * q {
    gcd_scales(s, p, q)
    gcd_scales(q, r, s)
    prove gcd_of(s * p, s * q) == gcd_of(q * r, q * s)
    prove q == s and p == r
    a.numerator.equals_by_value(b.numerator)
    a.denominator.equals_by_value(b.denominator)
  }
}

pub proof fn equal_points(a: Point, b: Point) {
  claim (a == b) == is_same(of_point(a), of_point(b))

  (p, q) = (of_point(a), of_point(b))
  if is_same(p, q) { lowest_terms_are_unique(p.x, p.y, p.w, q.x, q.y, q.w) }
  a.x.equals_by_value(b.x)
  a.y.equals_by_value(b.y)
  a.denominator.equals_by_value(b.denominator)
}

pub proof fn equal_rotations(a: Rotation, b: Rotation) {
  claim (a == b) == is_same(of_rotation(a), of_rotation(b))

  (p, q) = (of_rotation(a), of_rotation(b))
  if is_same(p, q) { lowest_terms_are_unique(p.x, p.y, p.w, q.x, q.y, q.w) }
  a.x.equals_by_value(b.x)
  a.y.equals_by_value(b.y)
  a.denominator.equals_by_value(b.denominator)
}

// The complex number (x + iy) / w, which needn't be in lowest terms. Points and rotations are both
// such numbers, and rotating is multiplying.
spec data Complex { x: Int, y: Int, w: Int }

spec fn of_point(p: Point) -> Complex {
  Complex { x: p.x.value(), y: p.y.value(), w: p.denominator.value() }
}

spec fn of_rotation(r: Rotation) -> Complex {
  Complex { x: r.x.value(), y: r.y.value(), w: r.denominator.value() }
}

spec fn is_same(a: Complex, b: Complex) -> Bool {
  a.x * b.w == b.x * a.w and a.y * b.w == b.y * a.w
}

spec fn times(a: Complex, b: Complex) -> Complex {
  Complex { x: a.x * b.x - a.y * b.y, y: a.y * b.x + a.x * b.y, w: a.w * b.w }
}

spec fn minus(a: Complex, b: Complex) -> Complex {
  Complex { x: a.x * b.w - b.x * a.w, y: a.y * b.w - b.y * a.w, w: a.w * b.w }
}

spec fn norm(a: Complex) -> Int { a.x * a.x + a.y * a.y }

// Whether the square of a's length is n / d.
spec fn has_squared_length(a: Complex, n: Int, d: Int) -> Bool { n * (a.w * a.w) == norm(a) * d }

proof fn ratios_agree(a: Int, b: Int, c: Int, d: Int, n: Int, m: Int) {
  require m != 0, a * m == n * b, c * m == n * d
  claim a * d == c * b
}

proof fn same_is_transitive(a: Complex, b: Complex, c: Complex) {
  require b.w != 0, is_same(a, b), is_same(b, c)
  claim is_same(a, c)
}

proof fn difference_of_same(a: Complex, b: Complex, c: Complex) {
  require is_same(a, b)
  claim is_same(minus(a, c), minus(b, c)) and is_same(minus(c, a), minus(c, b))
}

proof fn conjugate_cancels(r: Complex, back: Complex, p: Complex) {
  require norm(r) == r.w * r.w, back == Complex { ..r, y: -r.y }
  claim is_same(times(back, times(r, p)), p)
}

proof fn lengths_agree(n: Int, d: Int, a: Complex, b: Complex) {
  require a.w != 0, is_same(a, b), has_squared_length(a, n, d)
  claim has_squared_length(b, n, d)

  ratios_agree(n, d, norm(b), b.w * b.w, norm(a), a.w * a.w)
}

proof fn distance_is_kept(
  n: Int,
  d: Int,
  r: Complex,
  p: Complex,
  q: Complex,
  moved_p: Complex,
  moved_q: Complex,
) {
  require r.w > 0, p.w > 0, q.w > 0, moved_q.w > 0, norm(r) == r.w * r.w
  require is_same(moved_p, times(r, p)), is_same(moved_q, times(r, q))
  require has_squared_length(minus(p, q), n, d)
  claim has_squared_length(minus(moved_p, moved_q), n, d)

  // Rotating the difference keeps its length, and gives the difference of the rotated points.
  lengths_agree(n, d, times(r, minus(p, q)), minus(times(r, p), times(r, q)))

  // Putting each of those in lowest terms doesn't change their difference.
  difference_of_same(times(r, q), moved_q, times(r, p))
  difference_of_same(times(r, p), moved_p, moved_q)
}

proof fn one_step(start: Complex, a: Complex, b: Complex, both: Complex, end: Complex) {
  require start.w > 0, both.w > 0, is_same(both, times(a, b)), is_same(end, times(both, start))
  claim is_same(end, times(b, times(a, start)))

  same_is_transitive(end, times(both, start), times(b, times(a, start)))
}

proof fn two_steps(start: Complex, a: Complex, middle: Complex, b: Complex, end: Complex) {
  require b.w > 0, middle.w > 0, is_same(middle, times(a, start)), is_same(end, times(b, middle))
  claim is_same(end, times(b, times(a, start)))

  same_is_transitive(end, times(b, middle), times(b, times(a, start)))
}
