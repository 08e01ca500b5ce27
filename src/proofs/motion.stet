// Why each of the shortcuts in motion.stet finds the whole common factor, and why a motion takes
// the points that it was made from where it should.

part of motion

proof fn limit_finds_factor(m: Matrix, limit: Int) {
  spec stand_in = Matrix { ..m, w: limit }

  require m.is_rigid(), divides(m.common_factor(), limit)

  claim stand_in.common_factor() == m.common_factor() and m.common_factor() > 0

  found = stand_in.common_factor()
  has_common_factor(m)
  has_common_factor(stand_in)
  factor_on_circle(m.a, m.b, m.w)
  common_factor_divides(m.a, m.b, m.w)
  divides_gcd(found, m.a, m.b)
  divides_in_turn(found, gcd_of(m.a, m.b), m.w)
  factor_is_common(m, found)
  factor_is_common(stand_in, m.common_factor())
  divide_each_other(found, m.common_factor())  // Each divides the other, so they're equal.
}

proof fn canceled_matrix_is_lowest(m: Matrix, lowest: Matrix) {
  require m.is_rigid(), m.common_factor() > 0, m == lowest.scaled(m.common_factor())
  claim lowest.is_rigid() and lowest.common_factor() == 1
  claim lowest.is_same_as(m) and lowest.w <= m.w

  k = m.common_factor()
  scaling_scales_factor(lowest, k)
  prove (lowest.a * lowest.a + lowest.b * lowest.b - lowest.w * lowest.w) * (k * k) == 0
}

pub proof fn divides_motion_limit(common: Int, w: Int, e: Int) {
  require w > 0, e > 0, divides(common, w * w * w), divides(common, w * e)
  claim motion_limit(w, e) > 0
    and divides(common, motion_limit(w, e))
    and divides(motion_limit(w, e), w * e)

  divides_gcd(common, w * (w * w), w * e)
  gcd_scales(w, w * w, e)
  gcd_divides(w * w, e)
  is_multiple(motion_limit(w, e), cofactor(e, gcd_of(w * w, e)), w * e)
}

// Whatever cancels from a moved point divides w³ and the new denominator, and so their gcd.
pub proof fn factor_of_moved(m: Matrix, p: Complex) {
  spec q = m.image(p)

  require m.is_rigid(), p.w > 0, common_factor(p.x, p.y, p.w) == 1

  claim common_factor(q.x, q.y, motion_limit(m.w, p.w)) == common_factor(q.x, q.y, q.w)

  common = common_factor(q.x, q.y, q.w)
  common_factor_divides(q.x, q.y, q.w)
  divisor_of_image(common, m, p)
  divides_multiplier(common, m.w * m.w * m.w, p.x, p.y, p.w)
  divides_motion_limit(common, m.w, p.w)
  divisor_serves(q.x, q.y, q.w, motion_limit(m.w, p.w))
}

proof fn factor_divides_second_cube(common: Int, m: Matrix, next: Matrix) {
  require next.is_rigid(), m.common_factor() == 1, m.then(next).has_factor(common)
  claim divides(common, next.w * next.w * next.w)

  divisor_of_image(common, next, Complex { x: m.a, y: m.b, w: 0 })
  divisor_of_image(common, next, m.shift())
  factor_divides_scale(m, next.w * next.w * next.w, common)
}

proof fn factor_divides_first_cube(common: Int, m: Matrix, next: Matrix) {
  require m.is_rigid(), next.common_factor() == 1, m.then(next).has_factor(common)
  claim divides(common, m.w * m.w * m.w)

  (both, square, cube) = (m.then(next), m.w * m.w, m.w * m.w * m.w)
  (b, y) = if next.mirrors { (-m.b, -m.y) } else { (m.b, m.y) }
  prove both.a == m.a * next.a - b * next.b and both.b == b * next.a + m.a * next.b
  divisor_of_rotated(common, m.a, b, m.w, next.a, next.b)
  (p, q) = (square * next.a, square * next.b)
  divides_sum(common, m.w, p, 0, q)
  divides_sum(common, 0, p, m.w, q)
  divides_sum(common, m.x, p, -y, q)
  divides_sum(common, y, p, m.x, q)
  prove cube * next.x == square * both.x - (m.x * p - y * q)
  prove cube * next.y == square * both.y - (y * p + m.x * q)
  divides_sum(common, square, both.x, -1, m.x * p - y * q)
  divides_sum(common, square, both.y, -1, y * p + m.x * q)
  divides_sum(common, square, both.w, 0, both.w)
  factor_divides_scale(next, cube, common)
}

proof fn divides_cubed_overlap(common: Int, d: Int, e: Int) {
  require divides(common, d * d * d), divides(common, e * e * e), divides(common, d * e)
  claim divides(common, gcd_of(d, e) * gcd_of(d, e) * gcd_of(d, e))

  // The overlap is ud + ve, and the factor divides each term of its cube.
  (u, v) = bezout(d, e)
  ends = u * u * u * (d * d * d) + v * v * v * (e * e * e)
  divides_sum(common, u * u * u, d * d * d, v * v * v, e * e * e)
  divides_sum(common, 1, ends, 3 * u * v * (u * d + v * e), d * e)
}

proof fn factor_of_composed(m: Matrix, next: Matrix) {
  spec overlap = gcd_of(m.w, next.w)

  require m.is_rigid(), m.common_factor() == 1, next.is_rigid(), next.common_factor() == 1

  claim m.then(next).is_rigid()
  claim divides(m.then(next).common_factor(), overlap * overlap * overlap)

  common = m.then(next).common_factor()
  has_common_factor(m.then(next))
  factor_divides_first_cube(common, m, next)
  factor_divides_second_cube(common, m, next)
  divides_cubed_overlap(common, m.w, next.w)
}

// A motion's denominator divides any other that serves both its turn and its move.
pub proof fn denominator_is_least(m: Matrix, turn: Complex, shift: Complex, n: Int) {
  require m.common_factor() == 1, is_same(m.turn(), turn), is_same(m.shift(), shift)
  require n >= 0, divides(turn.w, n), divides(shift.w, n)
  claim divides(m.w, n)

  (u, v) = (cofactor(n, turn.w), cofactor(n, shift.w))
  is_multiple(m.w, u * turn.x, n * m.a)
  is_multiple(m.w, u * turn.y, n * m.b)
  is_multiple(m.w, v * shift.x, n * m.x)
  is_multiple(m.w, v * shift.y, n * m.y)
  factor_divides_scale(m, n, m.w)
}

proof fn move_makes_up_the_rest(m: Matrix, r: Complex, from: Complex, to: Complex) {
  spec turned = Matrix { mirrors: m.mirrors, a: r.x, b: r.y, x: 0, y: 0, w: r.w }.image(from)
  spec scale = from.w * to.w

  require m.turn() == Complex { x: r.x * scale, y: r.y * scale, w: r.w * scale }
  require m.x == to.x * turned.w - turned.x * to.w, m.y == to.y * turned.w - turned.y * to.w

  claim m.takes(from, to)
}

proof fn line_has_direction(p: Point, q: Point, run: Int, rise: Int) {
  require p != q,
    run == minus(of_point(q), of_point(p)).x,
    rise == minus(of_point(q), of_point(p)).y
  claim run * run + rise * rise > 0
  claim is_on_circle(run * run - rise * rise, 2 * run * rise, run * run + rise * rise)

  equal_points(p, q)
}

proof fn mirror_keeps_its_line(m: Matrix, r: Complex, p: Complex, q: Complex, run: Int, rise: Int) {
  spec doubled = Complex {
    x: run * run - rise * rise,
    y: 2 * run * rise,
    w: run * run + rise * rise,
  }

  require run == minus(q, p).x, rise == minus(q, p).y
  require m.mirrors,
    r.w > 0,
    p.w > 0,
    doubled.w > 0,
    is_same(m.turn(), r),
    is_same(r, doubled),
    m.takes(p, p)

  claim m.takes(q, q)

  same_is_transitive(m.turn(), r, doubled)
  prove (m.a * run + m.b * rise - m.w * run) * doubled.w == 0
  prove (m.b * run - m.a * rise - m.w * rise) * doubled.w == 0
  prove m.a * run + m.b * rise == m.w * run and m.b * run - m.a * rise == m.w * rise
  prove m.image(p).x == m.w * p.x and m.image(p).y == m.w * p.y
  prove (m.image(q).x - m.w * q.x) * p.w == 0 and (m.image(q).y - m.w * q.y) * p.w == 0
}
