// Points and rotations as complex numbers, for claims. Nothing here is compiled.

import ../drawing { Drawing }
import ../point { Point }
import ../rotation { Rotation }

// The complex number (x + iy) / w, which needn't be in lowest terms. Points and rotations are both
// such numbers, and rotating is multiplying.
pub spec data Complex { x: Int, y: Int, w: Int }

pub spec fn of_point(p: Point) -> Complex {
  Complex { x: p.x.value(), y: p.y.value(), w: p.denominator.value() }
}

pub spec fn of_rotation(r: Rotation) -> Complex {
  Complex { x: r.x.value(), y: r.y.value(), w: r.denominator.value() }
}

pub spec fn in_drawing(drawing: Drawing, index: Int) -> Complex {
  Complex { x: drawing.x(index), y: drawing.y(index), w: drawing.denominator.value() }
}

pub spec fn is_same(a: Complex, b: Complex) -> Bool {
  a.x * b.w == b.x * a.w and a.y * b.w == b.y * a.w
}

pub spec fn times(a: Complex, b: Complex) -> Complex {
  Complex { x: a.x * b.x - a.y * b.y, y: a.y * b.x + a.x * b.y, w: a.w * b.w }
}

pub spec fn minus(a: Complex, b: Complex) -> Complex {
  Complex { x: a.x * b.w - b.x * a.w, y: a.y * b.w - b.y * a.w, w: a.w * b.w }
}

pub spec fn norm(a: Complex) -> Int { a.x * a.x + a.y * a.y }

// Whether the square of a's length is n / d.
pub spec fn has_squared_length(a: Complex, n: Int, d: Int) -> Bool {
  n * (a.w * a.w) == norm(a) * d
}

pub proof fn ratios_agree(a: Int, b: Int, c: Int, d: Int, n: Int, m: Int) {
  require m != 0, a * m == n * b, c * m == n * d
  claim a * d == c * b
}

pub proof fn same_is_transitive(a: Complex, b: Complex, c: Complex) {
  require b.w != 0, is_same(a, b), is_same(b, c)
  claim is_same(a, c)
}

pub proof fn difference_of_same(a: Complex, b: Complex, c: Complex) {
  require is_same(a, b)
  claim is_same(minus(a, c), minus(b, c)) and is_same(minus(c, a), minus(c, b))
}

pub proof fn lengths_agree(n: Int, d: Int, a: Complex, b: Complex) {
  require a.w != 0, is_same(a, b), has_squared_length(a, n, d)
  claim has_squared_length(b, n, d)

  ratios_agree(n, d, norm(b), b.w * b.w, norm(a), a.w * a.w)
}
