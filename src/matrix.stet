// What a motion does to a point, for claims. Nothing here is compiled.

import ./complex { Complex, is_same }
import ./lowest_terms { common_factor }

// Mirrors in the x axis or not, multiplies by (a + ib) / w, and adds (x + iy) / w. It needn't be in
// lowest terms.
pub spec data Matrix { mirrors: Bool, a: Int, b: Int, x: Int, y: Int, w: Int }

pub spec fn Matrix.turn(self) -> Complex { Complex { x: @a, y: @b, w: @w } }

pub spec fn Matrix.shift(self) -> Complex { Complex { x: @x, y: @y, w: @w } }

// Where it takes p.
pub spec fn Matrix.image(self, p: Complex) -> Complex {
  up = if @mirrors { -p.y } else { p.y }
  Complex { x: @a * p.x - @b * up + @x * p.w, y: @b * p.x + @a * up + @y * p.w, w: @w * p.w }
}

pub spec fn Matrix.takes(self, from: Complex, to: Complex) -> Bool { is_same(to, @image(from)) }

pub spec fn Matrix.then(self, next: Matrix) -> Matrix {
  (turn, shift) = (next.image(Complex { x: @a, y: @b, w: 0 }), next.image(@shift()))
  Matrix {
    mirrors: @mirrors != next.mirrors,
    a: turn.x,
    b: turn.y,
    x: shift.x,
    y: shift.y,
    w: shift.w,
  }
}

// This is only the inverse if the turn is a rotation.
pub spec fn Matrix.inverse(self) -> Matrix {
  back = Matrix { ..self, b: if @mirrors { @b } else { -@b }, x: 0, y: 0 }
  Matrix { mirrors: false, a: @w, b: 0, x: -@x, y: -@y, w: @w }.then(back)
}

pub spec fn Matrix.is_same_as(self, other: Matrix) -> Bool {
  @mirrors == other.mirrors and is_same(@turn(), other.turn()) and is_same(@shift(), other.shift())
}

// The greatest factor that would cancel. It's in lowest terms if this is 1.
pub spec fn Matrix.common_factor(self) -> Int { common_factor(@x, @y, common_factor(@a, @b, @w)) }
