// What a motion does to a point, for claims. Nothing here is compiled.

import ./complex {
  Complex, difference_of_same, has_squared_length, is_same, lengths_agree, minus,
  same_is_transitive,
}
import ./divisors { divides, divides_in_turn, divides_sum }
import ./lowest_terms {
  common_factor, common_factor_divides, common_factor_scales, divides_common_factor,
}
import ../rotation { divisor_of_rotated, is_on_circle }

// Mirrors in the x axis or not, multiplies by (a + ib) / w, and adds (x + iy) / w. It needn't be in
// lowest terms.
pub spec data Matrix { mirrors: Bool, a: Int, b: Int, x: Int, y: Int, w: Int }

pub spec fn Matrix.turn(self) -> Complex { Complex { x: @a, y: @b, w: @w } }

pub spec fn Matrix.shift(self) -> Complex { Complex { x: @x, y: @y, w: @w } }

// Where it takes p.
pub spec fn Matrix.image(self, p: Complex) -> Complex {
  up = if @mirrors { -p.y } else { p.y }
  Complex { x: @a * p.x - @b * up + @x * p.w, y: @b * p.x + @a * up + @y * p.w, w: @w * p.w }
}

pub spec fn Matrix.takes(self, from: Complex, to: Complex) -> Bool { is_same(to, @image(from)) }

pub spec fn Matrix.then(self, next: Matrix) -> Matrix {
  (turn, shift) = (next.image(Complex { x: @a, y: @b, w: 0 }), next.image(@shift()))
  Matrix {
    mirrors: @mirrors != next.mirrors,
    a: turn.x,
    b: turn.y,
    x: shift.x,
    y: shift.y,
    w: shift.w,
  }
}

// This is only the inverse if the turn is a rotation.
pub spec fn Matrix.inverse(self) -> Matrix {
  back = Matrix { ..self, b: if @mirrors { @b } else { -@b }, x: 0, y: 0 }
  Matrix { mirrors: false, a: @w, b: 0, x: -@x, y: -@y, w: @w }.then(back)
}

pub spec fn Matrix.is_same_as(self, other: Matrix) -> Bool {
  @mirrors == other.mirrors and is_same(@turn(), other.turn()) and is_same(@shift(), other.shift())
}

// The greatest factor that would cancel. It's in lowest terms if this is 1.
pub spec fn Matrix.common_factor(self) -> Int { common_factor(@x, @y, common_factor(@a, @b, @w)) }

pub spec fn Matrix.is_rigid(self) -> Bool { @w > 0 and is_on_circle(@a, @b, @w) }

pub spec fn Matrix.scaled(self, k: Int) -> Matrix {
  Matrix { mirrors: @mirrors, a: k * @a, b: k * @b, x: k * @x, y: k * @y, w: k * @w }
}

pub spec fn Matrix.has_factor(self, k: Int) -> Bool {
  divides(k, @a) and divides(k, @b) and divides(k, @x) and divides(k, @y) and divides(k, @w)
}

pub proof fn has_common_factor(m: Matrix) {
  claim m.has_factor(m.common_factor())

  inner = common_factor(m.a, m.b, m.w)
  common_factor_divides(m.a, m.b, m.w)
  divides_in_turn(m.common_factor(), inner, m.a)
}

pub proof fn factor_is_common(m: Matrix, k: Int) {
  require m.has_factor(k)
  claim divides(k, m.common_factor())

  divides_common_factor(k, m.a, m.b, m.w)
}

pub proof fn scaling_scales_factor(m: Matrix, k: Int) {
  require k >= 0
  claim m.scaled(k).common_factor() == k * m.common_factor()

  common_factor_scales(k, m.a, m.b, m.w)
  common_factor_scales(k, m.x, m.y, common_factor(m.a, m.b, m.w))
}

// Whatever divides a multiple of a matrix in lowest terms divides the multiplier.
pub proof fn factor_divides_scale(m: Matrix, k: Int, divisor: Int) {
  require k >= 0, m.common_factor() == 1, m.scaled(k).has_factor(divisor)
  claim divides(divisor, k)

  factor_is_common(m.scaled(k), divisor)
  scaling_scales_factor(m, k)
}

// Undoing the motion multiplies p by w³, so a divisor of its image divides that.
pub proof fn divisor_of_image(divisor: Int, m: Matrix, p: Complex) {
  spec q = m.image(p)
  spec cube = m.w * m.w * m.w

  require m.is_rigid(), divides(divisor, q.x), divides(divisor, q.y), divides(divisor, q.w)

  claim divides(divisor, cube * p.x)
    and divides(divisor, cube * p.y)
    and divides(divisor, cube * p.w)

  up = if m.mirrors { -p.y } else { p.y }
  divides_sum(divisor, m.w, q.x, -m.x, q.w)
  divides_sum(divisor, m.w, q.y, -m.y, q.w)
  divisor_of_rotated(divisor, m.a, m.b, m.w, m.w * p.x, m.w * up)
  divides_sum(divisor, -1, m.w * m.w * (m.w * up), 0, q.w)
  divides_sum(divisor, m.w * m.w, q.w, 0, q.w)
}

pub proof fn same_matrices_agree(m: Matrix, n: Matrix, p: Complex) {
  require m.is_same_as(n)
  claim is_same(m.image(p), n.image(p))
}

pub proof fn same_points_agree(m: Matrix, p: Complex, q: Complex) {
  require is_same(p, q)
  claim is_same(m.image(p), m.image(q))
}

pub proof fn same_matrix_takes(m: Matrix, n: Matrix, from: Complex, to: Complex) {
  require n.w > 0, from.w > 0, m.is_same_as(n), n.takes(from, to)
  claim m.takes(from, to)

  same_matrices_agree(m, n, from)
}

pub proof fn takes_same_points(
  m: Matrix,
  from: Complex,
  to: Complex,
  start: Complex,
  end: Complex,
) {
  require m.w > 0, from.w > 0, to.w > 0, m.takes(from, to), is_same(from, start), is_same(end, to)
  claim m.takes(start, end)

  same_is_transitive(to, m.image(from), m.image(start))
}

pub proof fn takes_in_turn(m: Matrix, next: Matrix, start: Complex, middle: Complex, end: Complex) {
  require next.w > 0, middle.w > 0, m.takes(start, middle), next.takes(middle, end)
  claim m.then(next).takes(start, end)

  prove m.then(next).image(start) == next.image(m.image(start))

  same_points_agree(next, middle, m.image(start))
}

// The composed motion and its two parts in turn take a point to the same place.
pub proof fn composed_agrees(
  both: Matrix,
  m: Matrix,
  next: Matrix,
  start: Complex,
  middle: Complex,
  in_steps: Complex,
  at_once: Complex,
) {
  require both.w > 0, m.w > 0, next.w > 0, start.w > 0, middle.w > 0, both.is_same_as(m.then(next))
  require m.takes(start, middle), next.takes(middle, in_steps), both.takes(start, at_once)
  claim is_same(at_once, in_steps)

  takes_in_turn(m, next, start, middle, in_steps)
  same_matrix_takes(both, m.then(next), start, in_steps)
  same_is_transitive(at_once, both.image(start), in_steps)
}

pub proof fn inverse_restores(
  m: Matrix,
  back: Matrix,
  start: Complex,
  middle: Complex,
  end: Complex,
) {
  require m.is_rigid(), back.w > 0, start.w > 0, middle.w > 0, back.is_same_as(m.inverse())
  require m.takes(start, middle), back.takes(middle, end)
  claim is_same(end, start)

  same_matrix_takes(m.inverse(), back, middle, end)
  takes_in_turn(m, m.inverse(), start, middle, end)
  cube = m.w * m.w * m.w
  prove m.then(m.inverse()) == Matrix { mirrors: false, a: cube, b: 0, x: 0, y: 0, w: cube }

  same_is_transitive(end, m.then(m.inverse()).image(start), start)
}

pub proof fn rigid_keeps_distance(
  n: Int,
  d: Int,
  m: Matrix,
  p: Complex,
  q: Complex,
  moved_p: Complex,
  moved_q: Complex,
) {
  require m.is_rigid(), p.w > 0, q.w > 0, moved_q.w > 0, m.takes(p, moved_p), m.takes(q, moved_q)
  require has_squared_length(minus(p, q), n, d)
  claim has_squared_length(minus(moved_p, moved_q), n, d)

  // The move drops out of the difference, and turning that keeps its length.
  turned = Matrix { ..m, x: 0, y: 0 }.image(minus(p, q))
  lengths_agree(n, d, turned, minus(m.image(p), m.image(q)))

  difference_of_same(m.image(q), moved_q, m.image(p))
  difference_of_same(m.image(p), moved_p, moved_q)
}

// Three corners of a square settle where every other point goes.
pub proof fn corners_settle_it(m: Matrix, n: Matrix) {
  require m.is_rigid(), n.w > 0
  require is_same(m.image(Complex { x: 0, y: 0, w: 1 }), n.image(Complex { x: 0, y: 0, w: 1 }))
  require is_same(m.image(Complex { x: 1, y: 0, w: 1 }), n.image(Complex { x: 1, y: 0, w: 1 }))
  require is_same(m.image(Complex { x: 0, y: 1, w: 1 }), n.image(Complex { x: 0, y: 1, w: 1 }))
  claim m.is_same_as(n)

  prove is_same(m.turn(), n.turn())
  prove m.a != 0 or m.b != 0
}

// A motion has only one form in lowest terms.
pub proof fn lowest_matrix_is_unique(m: Matrix, n: Matrix) {
  require m.w > 0, n.w > 0, m.common_factor() == 1, n.common_factor() == 1, m.is_same_as(n)
  claim m == n

  scaling_scales_factor(m, n.w)
  scaling_scales_factor(n, m.w)
  prove m.scaled(n.w) == n.scaled(m.w)
}
