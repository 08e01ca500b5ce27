// A motion's integers without their denominator, which is all that's needed to work out numerators.

import big { Integer }
import ./integers { zero }
import ./rotation { Rotation }
import ./proofs/complex { Complex }
import ./proofs/matrix { Matrix }

// Mirrors in the x axis or not, multiplies by a + ib, and adds x + iy.
internal data Affine { mirrors: Bool, a: Integer, b: Integer, x: Integer, y: Integer }

internal spec fn Affine.over(self, w: Int) -> Matrix {
  Matrix { mirrors: @mirrors, a: @a.value(), b: @b.value(), x: @x.value(), y: @y.value(), w }
}

// Returns the one that adds nothing, over the rotation's denominator.
internal fn Affine.of_rotation(rotation: Rotation, mirrors: Bool = false) -> Affine {
  Affine { mirrors, a: rotation.x, b: rotation.y, x: zero(), y: zero() }
}

// Mirrors and multiplies, but adds nothing.
internal fn Affine.turn(self, x: Integer, y: Integer) -> (Integer, Integer) {
  spec image = @over(1).image(Complex { x: x.value(), y: y.value(), w: 0 })
  claim result.0.value() == image.x and result.1.value() == image.y

  if @mirrors {
    (@a.mul(x).add(@b.mul(y)), @b.mul(x).sub(@a.mul(y)))
  } else {
    (@a.mul(x).sub(@b.mul(y)), @b.mul(x).add(@a.mul(y)))
  }
}

// Returns the numerators of where (x / w, y / w) goes. Their denominator is w times the motion's.
internal fn Affine.apply(self, x: Integer, y: Integer, w: Integer) -> (Integer, Integer) {
  spec image = @over(1).image(Complex { x: x.value(), y: y.value(), w: w.value() })
  claim result.0.value() == image.x and result.1.value() == image.y

  (u, v) = @turn(x, y)
  (u.add(@x.mul(w)), v.add(@y.mul(w)))
}
