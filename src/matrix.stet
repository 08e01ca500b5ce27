// What a motion does to a point, for claims. Nothing here is compiled.

import ./complex { Complex, is_same, same_is_transitive }
import ./divisors { cofactor, divides, divides_in_turn, divides_sum, is_multiple }
import ./lowest_terms {
  common_factor, common_factor_divides, common_factor_scales, divides_common_factor,
}
import ./rotation { divisor_of_rotated, is_on_circle }

// Mirrors in the x axis or not, multiplies by (a + ib) / w, and adds (x + iy) / w. It needn't be in
// lowest terms.
pub spec data Matrix { mirrors: Bool, a: Int, b: Int, x: Int, y: Int, w: Int }

pub spec fn Matrix.turn(self) -> Complex { Complex { x: @a, y: @b, w: @w } }

pub spec fn Matrix.shift(self) -> Complex { Complex { x: @x, y: @y, w: @w } }

// Where it takes p.
pub spec fn Matrix.image(self, p: Complex) -> Complex {
  up = if @mirrors { -p.y } else { p.y }
  Complex { x: @a * p.x - @b * up + @x * p.w, y: @b * p.x + @a * up + @y * p.w, w: @w * p.w }
}

pub spec fn Matrix.takes(self, from: Complex, to: Complex) -> Bool { is_same(to, @image(from)) }

pub spec fn Matrix.then(self, next: Matrix) -> Matrix {
  (turn, shift) = (next.image(Complex { x: @a, y: @b, w: 0 }), next.image(@shift()))
  Matrix {
    mirrors: @mirrors != next.mirrors,
    a: turn.x,
    b: turn.y,
    x: shift.x,
    y: shift.y,
    w: shift.w,
  }
}

// This is only the inverse if the turn is a rotation.
pub spec fn Matrix.inverse(self) -> Matrix {
  back = Matrix { ..self, b: if @mirrors { @b } else { -@b }, x: 0, y: 0 }
  Matrix { mirrors: false, a: @w, b: 0, x: -@x, y: -@y, w: @w }.then(back)
}

pub spec fn Matrix.is_same_as(self, other: Matrix) -> Bool {
  @mirrors == other.mirrors and is_same(@turn(), other.turn()) and is_same(@shift(), other.shift())
}

// The greatest factor that would cancel. It's in lowest terms if this is 1.
pub spec fn Matrix.common_factor(self) -> Int { common_factor(@x, @y, common_factor(@a, @b, @w)) }

pub spec fn Matrix.is_rigid(self) -> Bool { @w > 0 and is_on_circle(@a, @b, @w) }

pub spec fn Matrix.scaled(self, k: Int) -> Matrix {
  Matrix { mirrors: @mirrors, a: k * @a, b: k * @b, x: k * @x, y: k * @y, w: k * @w }
}

pub spec fn Matrix.has_factor(self, k: Int) -> Bool {
  divides(k, @a) and divides(k, @b) and divides(k, @x) and divides(k, @y) and divides(k, @w)
}

pub proof fn has_common_factor(m: Matrix) {
  claim m.has_factor(m.common_factor())

  inner = common_factor(m.a, m.b, m.w)
  common_factor_divides(m.a, m.b, m.w)
  common_factor_divides(m.x, m.y, inner)
  divides_in_turn(m.common_factor(), inner, m.a)
  divides_in_turn(m.common_factor(), inner, m.b)
  divides_in_turn(m.common_factor(), inner, m.w)
}

pub proof fn factor_is_common(m: Matrix, k: Int) {
  require m.has_factor(k)
  claim divides(k, m.common_factor())

  divides_common_factor(k, m.a, m.b, m.w)
  divides_common_factor(k, m.x, m.y, common_factor(m.a, m.b, m.w))
}

pub proof fn scaling_scales_factor(m: Matrix, k: Int) {
  require k >= 0
  claim m.scaled(k).common_factor() == k * m.common_factor()

  common_factor_scales(k, m.a, m.b, m.w)
  common_factor_scales(k, m.x, m.y, common_factor(m.a, m.b, m.w))
}

// Whatever divides a multiple of a matrix in lowest terms divides the multiplier.
pub proof fn factor_divides_scale(m: Matrix, k: Int, divisor: Int) {
  require k >= 0, m.common_factor() == 1, m.scaled(k).has_factor(divisor)
  claim divides(divisor, k)

  factor_is_common(m.scaled(k), divisor)
  scaling_scales_factor(m, k)
}

// Undoing the motion multiplies p by w³, so a divisor of its image divides that.
pub proof fn divisor_of_image(divisor: Int, m: Matrix, p: Complex) {
  spec q = m.image(p)
  spec cube = m.w * m.w * m.w

  require m.is_rigid(), divides(divisor, q.x), divides(divisor, q.y), divides(divisor, q.w)

  claim divides(divisor, cube * p.x)
    and divides(divisor, cube * p.y)
    and divides(divisor, cube * p.w)

  up = if m.mirrors { -p.y } else { p.y }
  divides_sum(divisor, m.w, q.x, -m.x, q.w)
  divides_sum(divisor, m.w, q.y, -m.y, q.w)
  divisor_of_rotated(divisor, m.a, m.b, m.w, m.w * p.x, m.w * up)
  divides_sum(divisor, -1, m.w * m.w * (m.w * up), 0, q.w)
  divides_sum(divisor, m.w * m.w, q.w, 0, q.w)
}

pub proof fn same_matrices_agree(m: Matrix, n: Matrix, p: Complex) {
  require m.is_same_as(n)
  claim is_same(m.image(p), n.image(p)) by { cases m.mirrors }
}

pub proof fn same_points_agree(m: Matrix, p: Complex, q: Complex) {
  require is_same(p, q)
  claim is_same(m.image(p), m.image(q)) by { cases m.mirrors }
}

pub proof fn same_matrix_takes(m: Matrix, n: Matrix, from: Complex, to: Complex) {
  require n.w > 0, from.w > 0, m.is_same_as(n), n.takes(from, to)
  claim m.takes(from, to)

  same_matrices_agree(m, n, from)
  same_is_transitive(to, n.image(from), m.image(from))
}
