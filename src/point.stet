// Single points, with the arithmetic written plainly so that it can be proved.

import big { Integer }
import ./fraction { Fraction }
import ./gcd { gcd }
import ./integers { divide_exactly, is_one, one, sum_of_squares }
import ./motion { Motion, factor_of_moved, of_motion }
import ./rotation { Rotation, factor_of_rotated }
import ./proofs/complex { is_same, of_point }
import ./proofs/lowest_terms {
  canceling_is_complete, common_factor, common_factor_divides, common_factor_of_one,
  lowest_terms_are_unique,
}

// The point (x / denominator, y / denominator). It's kept in lowest terms, so `==` compares values.
pub type Point {
  pub readonly x: Integer,
  pub readonly y: Integer,
  pub readonly denominator: Integer,
}
  claim @denominator.value() > 0
  claim common_factor(@x.value(), @y.value(), @denominator.value()) == 1

pub Point is Equal

pub Point is Shown {
  fn text(self) -> Text {
    (x, y) = @coordinates()
    "({x}, {y})"
  }
}

// Whether this is the point (x / denominator, y / denominator).
pub spec fn Point.is_ratio(self, x: Int, y: Int, denominator: Int) -> Bool {
  @x.value() * denominator == x * @denominator.value()
    and @y.value() * denominator == y * @denominator.value()
}

// Points in the same place are `==`.
pub proof fn equal_points(a: Point, b: Point) {
  claim (a == b) == is_same(of_point(a), of_point(b))

  (p, q) = (of_point(a), of_point(b))
  if is_same(p, q) { lowest_terms_are_unique(p.x, p.y, p.w, q.x, q.y, q.w) }
  a.x.equals_by_value(b.x)
  a.y.equals_by_value(b.y)
  a.denominator.equals_by_value(b.denominator)
}

pub fn Point.new(x: Int, y: Int) -> Point {
  claim result.is_ratio(x, y, 1)

  proof common_factor_of_one(x, y)
  Point { x: Integer.from_int(x), y: Integer.from_int(y), denominator: one() }
}

pub fn Point.from_integers(take x: Integer, take y: Integer, take denominator: Integer) -> Point {
  require denominator.sign() > 0
  claim result.is_ratio(x.value(), y.value(), denominator.value())
  claim never panics except ["deep recursion"]

  common = gcd(gcd(denominator, x), y)
  cancel(x, y, denominator, common)
}

// Builds a point from three integers whose greatest common divisor is `common`.
fn cancel(take x: Integer, take y: Integer, take denominator: Integer, common: Integer) -> Point {
  proved require denominator.value() > 0
  proved require common.value() == common_factor(x.value(), y.value(), denominator.value())
  claim result.is_ratio(x.value(), y.value(), denominator.value())
  claim never panics except ["deep recursion"]

  proof common_factor_divides(x.value(), y.value(), denominator.value())
  if is_one(common) { return Point { x, y, denominator } }
  (u, v) = (divide_exactly(x, common), divide_exactly(y, common))
  parts = divide_exactly(denominator, common)
  proof canceling_is_complete(common.value(), u.value(), v.value(), parts.value())
  Point { x: u, y: v, denominator: parts }
}

pub fn Point.from_fractions(x: Fraction, y: Fraction) -> Point {
  claim x.is_ratio(result.x.value(), result.denominator.value())
  claim y.is_ratio(result.y.value(), result.denominator.value())

  Point.from_integers(
    x.numerator.mul(y.denominator),
    y.numerator.mul(x.denominator),
    x.denominator.mul(y.denominator),
  )
}

pub fn Point.coordinates(self) -> (Fraction, Fraction) {
  claim result.0.is_ratio(@x.value(), @denominator.value())
  claim result.1.is_ratio(@y.value(), @denominator.value())

  (Fraction.from_integers(@x, @denominator), Fraction.from_integers(@y, @denominator))
}

// Returns the nearest floats, for display, or none if a coordinate is too large for one.
pub fn Point.to_floats(self) -> (F64, F64)? {
  (try @x.divide_to_float(@denominator), try @y.divide_to_float(@denominator))
}

// Rotates the point about the origin.
pub fn Point.rotated(self, rotation: Rotation) -> Point {
  claim result.is_ratio(
    rotation.x.value() * @x.value() - rotation.y.value() * @y.value(),
    rotation.y.value() * @x.value() + rotation.x.value() * @y.value(),
    rotation.denominator.value() * @denominator.value(),
  )
  claim terminates
  claim never panics except ["deep recursion"]

  x = rotation.x.mul(@x).sub(rotation.y.mul(@y))
  y = rotation.y.mul(@x).add(rotation.x.mul(@y))
  proof factor_of_rotated(
    rotation.x.value(),
    rotation.y.value(),
    rotation.denominator.value(),
    @x.value(),
    @y.value(),
    @denominator.value(),
  )
  common = gcd(gcd(rotation.limit_on_canceling(@denominator), x), y)
  cancel(x, y, rotation.denominator.mul(@denominator), common)
}

// Returns where the motion puts the point.
pub fn Point.moved(self, motion: Motion) -> Point {
  claim motion.takes(self, result)
  claim terminates
  claim never panics except ["deep recursion"]

  (x, y) = motion.map.apply(@x, @y, @denominator)
  proof factor_of_moved(of_motion(motion), of_point(self))
  common = gcd(gcd(motion.limit_on_canceling(@denominator), x), y)
  cancel(x, y, motion.denominator.mul(@denominator), common)
}

pub fn Point.squared_distance(self, other: Point) -> Fraction {
  spec across = @x.value() * other.denominator.value() - other.x.value() * @denominator.value()
  spec up = @y.value() * other.denominator.value() - other.y.value() * @denominator.value()
  spec unit = @denominator.value() * other.denominator.value()
  claim result.is_ratio(across * across + up * up, unit * unit)
  claim terminates
  claim never panics except ["deep recursion"]

  dx = @x.mul(other.denominator).sub(other.x.mul(@denominator))
  dy = @y.mul(other.denominator).sub(other.y.mul(@denominator))
  denominator = @denominator.mul(other.denominator)
  Fraction.from_integers(sum_of_squares(dx, dy), denominator.mul(denominator))
}
