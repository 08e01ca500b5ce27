// Rotations about the origin, held as three integers.

part proofs/rotation

import big { Integer }
import ./fraction { Fraction }
import ./gcd { gcd }
import ./integers { divide_exactly, is_one, one, sum_of_squares, zero }
import ./proofs/complex { is_same, of_rotation }
import ./proofs/divisors {
  bezout, cofactor, divide_each_other, divides, divides_gcd, divides_overlap, divides_sum,
  divisor_is_smaller, gcd_divides, gcd_of, gcd_scales, is_multiple, overlap_divides_product,
}
import ./proofs/lowest_terms {
  canceling_is_complete, common_factor, common_factor_divides, divides_common_factor,
  divides_multiplier, divisor_serves, lowest_terms_are_unique, mirroring_keeps_lowest_terms,
}

// A rotation whose cosine is `x / denominator` and whose sine is `y / denominator`, so that's where
// it takes the point (1, 0). It's kept in lowest terms, so `==` compares values.
pub type Rotation {
  pub readonly x: Integer,
  pub readonly y: Integer,
  pub readonly denominator: Integer,
}
  claim @denominator.value() > 0
  // cos² + sin² is exactly 1.
  claim is_on_circle(@x.value(), @y.value(), @denominator.value())
  claim common_factor(@x.value(), @y.value(), @denominator.value()) == 1

pub Rotation is Equal

pub Rotation is Shown {
  fn text(self) -> Text { "cos {@cos()}, sin {@sin()}" }
}

pub spec fn is_on_circle(x: Int, y: Int, radius: Int) -> Bool { x * x + y * y == radius * radius }

// Whether the cosine is `x / denominator` and the sine is `y / denominator`.
pub spec fn Rotation.is_ratio(self, x: Int, y: Int, denominator: Int) -> Bool {
  @x.value() * denominator == x * @denominator.value()
    and @y.value() * denominator == y * @denominator.value()
}

// Whether tan(a/2), which is sin a / (1 + cos a), is rise / run.
pub spec fn Rotation.has_half_tangent(self, rise: Int, run: Int) -> Bool {
  @denominator.value() + @x.value() > 0
    and @y.value() * run == rise * (@denominator.value() + @x.value())
}

// Where `count` right angles take the point (x, y).
pub spec fn quarter_turned(x: Int, y: Int, count: Int) -> (Int, Int) {
  match (count % 4 + 4) % 4 {
    0 => (x, y)
    1 => (-y, x)
    2 => (-x, -y)
    else => (y, -x)
  }
}

// Rotations with the same cosine and sine are `==`.
pub proof fn equal_rotations(a: Rotation, b: Rotation) {
  claim (a == b) == is_same(of_rotation(a), of_rotation(b))

  (p, q) = (of_rotation(a), of_rotation(b))
  if is_same(p, q) { lowest_terms_are_unique(p.x, p.y, p.w, q.x, q.y, q.w) }
  a.x.equals_by_value(b.x)
  a.y.equals_by_value(b.y)
  a.denominator.equals_by_value(b.denominator)
}

pub fn Rotation.identity() -> Rotation {
  claim result.is_ratio(1, 0, 1)

  Rotation { x: one(), y: zero(), denominator: one() }
}

// Returns the rotation by `count` right angles, counterclockwise if the y axis points up.
pub fn Rotation.quarter_turns(count: Int) -> Rotation {
  claim result.denominator.value() == 1
  claim (result.x.value(), result.y.value()) == quarter_turned(1, 0, count)

  (x, y) = match count.floor_mod(4) {
    0 => (1, 0)
    1 => (0, 1)
    2 => (-1, 0)
    else => (0, -1)
  }

  Rotation { x: Integer.from_int(x), y: Integer.from_int(y), denominator: one() }
}

// Returns the rotation with these fields, as when reading one that was saved. It's none unless the
// denominator is positive and x² + y² is its square.
pub fn Rotation.from_integers(x: Integer, y: Integer, denominator: Integer) -> Rotation? {
  claim (result is not none)
    == (denominator.value() > 0 and is_on_circle(x.value(), y.value(), denominator.value()))
  claim if result is some(found) { found.is_ratio(x.value(), y.value(), denominator.value()) }

  if denominator.sign() <= 0 { return none }
  if sum_of_squares(x, y).compare(denominator.mul(denominator)) != 0 { return none }
  proof factor_on_circle(x.value(), y.value(), denominator.value())
  cancel(x, y, denominator, gcd(x, y))
}

// Returns the rotation by the angle `a` for which tan(a / 2) is `tangent`.
pub fn Rotation.from_half_tangent(tangent: Fraction) -> Rotation {
  spec p = tangent.numerator.value()
  spec q = tangent.denominator.value()
  claim result.is_ratio(q * q - p * p, 2 * p * q, q * q + p * p)
  claim never panics except ["deep recursion"]

  (rise, run) = (tangent.numerator, tangent.denominator)
  (rise_squared, run_squared) = (rise.mul(rise), run.mul(run))

  // The tangent is in lowest terms, so 2 is the only factor that the three integers can share.
  common = Integer.from_int(if rise.magnitude.is_odd() and run.magnitude.is_odd() { 2 } else { 1 })
  proof factor_of_triple(p, q)
  cancel(
    run_squared.sub(rise_squared),
    rise.mul(run).mul_int(2),
    run_squared.add(rise_squared),
    common,
  )
}

pub fn Rotation.cos(self) -> Fraction {
  claim result.is_ratio(@x.value(), @denominator.value())

  Fraction.from_integers(@x, @denominator)
}

pub fn Rotation.sin(self) -> Fraction {
  claim result.is_ratio(@y.value(), @denominator.value())

  Fraction.from_integers(@y, @denominator)
}

// Returns the angle from -π to π. It's rounded, so it's only for display.
pub fn Rotation.to_radians(self) -> F64 {
  cos = @x.divide_to_float(@denominator) else panic("a cosine is from -1 to 1")
  sin = @y.divide_to_float(@denominator) else panic("a sine is from -1 to 1")
  sin.atan2(cos)
}

// Returns the size of the largest of the three integers, which is the denominator.
pub fn Rotation.bits(self) -> Int {
  claim big.power(2, result - 1) <= @denominator.value() < big.power(2, result)
  claim result == big.bit_size(@denominator.value()) and result <= 1 << 54

  @denominator.magnitude.bit_length()
}

pub fn Rotation.inverse(self) -> Rotation {
  claim result.x == @x and result.y.value() == -@y.value() and result.denominator == @denominator

  proof mirroring_keeps_lowest_terms(
    @x.value(),
    @y.value(),
    @denominator.value(),
    @x.value(),
    -@y.value(),
  )
  Rotation { ..self, y: @y.neg() }
}

// Returns the rotation by 90° minus this one's angle.
internal fn Rotation.complement(self) -> Rotation {
  claim result.x == @y and result.y == @x and result.denominator == @denominator

  proof mirroring_keeps_lowest_terms(
    @x.value(),
    @y.value(),
    @denominator.value(),
    @y.value(),
    @x.value(),
  )
  Rotation { ..self, x: @y, y: @x }
}

// Returns the rotation by the sum of the two angles. Nothing is rounded, so its size can be the sum
// of their sizes.
pub fn Rotation.then(self, next: Rotation) -> Rotation {
  claim result.is_ratio(
    @x.value() * next.x.value() - @y.value() * next.y.value(),
    @x.value() * next.y.value() + @y.value() * next.x.value(),
    @denominator.value() * next.denominator.value(),
  )
  claim terminates
  claim never panics except ["deep recursion"]

  x = @x.mul(next.x).sub(@y.mul(next.y))
  y = @x.mul(next.y).add(@y.mul(next.x))

  // Whatever x and y have in common divides the square of what the denominators have in common.
  // Starting from that keeps the gcds short when a long chain gets one more small rotation.
  overlap = gcd(@denominator, next.denominator)
  proof factor_of_product(
    @x.value(),
    @y.value(),
    @denominator.value(),
    next.x.value(),
    next.y.value(),
    next.denominator.value(),
  )
  cancel(x, y, @denominator.mul(next.denominator), gcd(gcd(overlap.mul(overlap), x), y))
}

// The same as composing with `count` right angles.
internal fn Rotation.turned(self, count: Int) -> Rotation {
  claim result.denominator == @denominator
  claim (result.x.value(), result.y.value()) == quarter_turned(@x.value(), @y.value(), count)

  match count.floor_mod(4) {
    0 => self
    1 => @inverse().complement()
    2 => @inverse().complement().inverse().complement()
    else => @complement().inverse()
  }
}

// With d as a rotation's denominator, rotating back multiplies the old numerators by d², and those
// have nothing in common with their denominator e. So whatever cancels divides this.
pub spec fn rotation_limit(d: Int, e: Int) -> Int { d * gcd_of(d, e) }

// Returns a multiple of whatever cancels when this turns points that are in lowest terms over
// `denominator`. Starting from it keeps the gcds short when long points get one more small turn.
internal fn Rotation.limit_on_canceling(self, denominator: Integer) -> Integer {
  claim result.value() == rotation_limit(@denominator.value(), denominator.value())

  @denominator.mul(gcd(@denominator, denominator))
}

// Builds a rotation from three integers whose greatest common divisor is `common`.
fn cancel(
  take x: Integer,
  take y: Integer,
  take denominator: Integer,
  common: Integer,
) -> Rotation {
  proved require denominator.value() > 0
  proved require common.value() == common_factor(x.value(), y.value(), denominator.value())
  proved require is_on_circle(x.value(), y.value(), denominator.value())
  claim result.is_ratio(x.value(), y.value(), denominator.value())
  claim result.denominator.value() <= denominator.value()
  claim never panics except ["deep recursion"]

  if is_one(common) { return Rotation { x, y, denominator } }
  proof common_factor_divides(x.value(), y.value(), denominator.value())
  (u, v) = (divide_exactly(x, common), divide_exactly(y, common))
  parts = divide_exactly(denominator, common)
  proof canceling_is_complete(common.value(), u.value(), v.value(), parts.value())
  Rotation { x: u, y: v, denominator: parts }
}
