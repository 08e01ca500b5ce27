// Any mix of turning, moving and mirroring, held as five integers.

part proofs/motion

import big { Integer }
import ./affine { Affine }
import ./fraction { Fraction }
import ./gcd { gcd }
import ./integers { divide_exactly, is_one, sum_of_squares }
import ./point { Point, equal_points }
import ./rotation { Rotation, divisor_of_rotated, factor_on_circle, is_on_circle }
import ./proofs/complex { Complex, is_same, minus, of_point, of_rotation, same_is_transitive }
import ./proofs/divisors {
  bezout, cofactor, divide_each_other, divides, divides_gcd, divides_in_turn, divides_sum,
  gcd_divides, gcd_of, gcd_scales, is_multiple,
}
import ./proofs/lowest_terms {
  common_factor, common_factor_divides, divides_multiplier, divisor_serves,
}
import ./proofs/matrix {
  Matrix, divisor_of_image, factor_divides_scale, factor_is_common, has_common_factor,
  lowest_matrix_is_unique, same_matrix_takes, scaling_scales_factor,
}

// Mirrors in the x axis or not, then turns about the origin, and then moves. It's kept in lowest
// terms, so `==` compares what motions do.
//
// The turn and the move share one denominator, so that what cancels when two motions are composed
// can be found from their denominators alone.
pub type Motion { internal readonly map: Affine, internal readonly denominator: Integer }
  claim @denominator.value() > 0
  claim is_on_circle(@map.a.value(), @map.b.value(), @denominator.value())
  claim @map.over(@denominator.value()).common_factor() == 1

pub Motion is Equal

pub Motion is Shown {
  fn text(self) -> Text {
    mirror = if @mirrors() { "mirror, " } else { "" }
    "{mirror}{@rotation()}, move {@shift()}"
  }
}

pub type MirrorError = no_line

pub MirrorError is Shown {
  fn text(self) -> Text { "two equal points give no line to mirror in" }
}

pub spec fn of_motion(motion: Motion) -> Matrix { motion.map.over(motion.denominator.value()) }

pub spec fn Motion.takes(self, from: Point, to: Point) -> Bool {
  of_motion(self).takes(of_point(from), of_point(to))
}

pub spec fn Motion.turns_by(self, rotation: Rotation) -> Bool {
  is_same(of_motion(self).turn(), of_rotation(rotation))
}

pub spec fn Motion.moves_by(self, shift: Point) -> Bool {
  is_same(of_motion(self).shift(), of_point(shift))
}

// Whether all that it does is move.
pub spec fn Motion.only_moves(self) -> Bool {
  not @mirrors() and is_same(of_motion(self).turn(), Complex { x: 1, y: 0, w: 1 })
}

// Motions that do the same are `==`.
pub proof fn equal_motions(m: Motion, n: Motion) {
  claim (m == n) == of_motion(m).is_same_as(of_motion(n))

  if of_motion(m).is_same_as(of_motion(n)) { lowest_matrix_is_unique(of_motion(m), of_motion(n)) }
  m.map.a.equals_by_value(n.map.a)
  m.map.b.equals_by_value(n.map.b)
  m.map.x.equals_by_value(n.map.x)
  m.map.y.equals_by_value(n.map.y)
  m.denominator.equals_by_value(n.denominator)
}

pub fn Motion.identity() -> Motion {
  claim result.only_moves() and of_motion(result).x == 0 and of_motion(result).y == 0

  Motion.from_parts(false, Rotation.identity(), Point(0, 0))
}

// Returns the motion that mirrors in the x axis or not, then turns about the origin, and then moves
// by `shift`, as when reading one that was saved.
pub fn Motion.from_parts(mirrors: Bool, rotation: Rotation, shift: Point) -> Motion {
  claim result.mirrors() == mirrors and result.turns_by(rotation) and result.moves_by(shift)

  Motion.taking(Point(0, 0), shift, rotation, mirrors)
}

pub fn Motion.turn_about(center: Point, rotation: Rotation) -> Motion {
  claim not result.mirrors() and result.turns_by(rotation) and result.takes(center, center)

  Motion.taking(center, center, rotation, false)
}

pub fn Motion.move_by(x: Fraction, y: Fraction) -> Motion {
  spec matrix = of_motion(result)
  claim result.only_moves() and x.is_ratio(matrix.x, matrix.w) and y.is_ratio(matrix.y, matrix.w)

  Motion.from_parts(false, Rotation.identity(), Point.from_fractions(x, y))
}

pub fn Motion.move_between(from: Point, to: Point) -> Motion {
  claim result.only_moves() and result.takes(from, to)

  Motion.taking(from, to, Rotation.identity(), false)
}

// Returns the mirror in the line through two points, which have to differ.
pub fn Motion.mirror_through(p: Point, q: Point) -> Motion fails MirrorError {
  claim fails == (p == q)
  claim if succeeds {
    result.mirrors() and result.takes(p, p) and result.takes(q, q)
  }

  claim terminates
  claim never panics except ["deep recursion"]

  if p == q { fail :no_line }
  run = q.x.mul(p.denominator).sub(p.x.mul(q.denominator))
  rise = q.y.mul(p.denominator).sub(p.y.mul(q.denominator))
  proof line_has_direction(p, q, run.value(), rise.value())

  // After mirroring in the x axis, turn by twice the line's angle.
  (cos, sin) = (run.mul(run).sub(rise.mul(rise)), run.mul(rise).mul_int(2))
  rotation =
    Rotation.from_integers(cos, sin, sum_of_squares(run, rise)) else panic("the points differ")
  mirror = Motion.taking(p, p, rotation, true)
  proof mirror_keeps_its_line(
    of_motion(mirror),
    of_rotation(rotation),
    of_point(p),
    of_point(q),
    run.value(),
    rise.value(),
  )
  mirror
}

// Returns the motion with this mirror and rotation that takes one point to another.
internal fn Motion.taking(from: Point, to: Point, rotation: Rotation, mirrors: Bool) -> Motion {
  claim result.mirrors() == mirrors and result.turns_by(rotation) and result.takes(from, to)

  (x, y) = Affine.of_rotation(rotation, mirrors).turn(from.x, from.y)
  turned_denominator = rotation.denominator.mul(from.denominator)
  scale = from.denominator.mul(to.denominator)
  map = Affine {
    mirrors,
    a: rotation.x.mul(scale),
    b: rotation.y.mul(scale),
    x: to.x.mul(turned_denominator).sub(x.mul(to.denominator)),
    y: to.y.mul(turned_denominator).sub(y.mul(to.denominator)),
  }

  denominator = rotation.denominator.mul(scale)

  spec exact = map.over(denominator.value())
  proof has_common_factor(exact)
  proof move_makes_up_the_rest(exact, of_rotation(rotation), of_point(from), of_point(to))
  motion = cancel(map, denominator, denominator)
  proof same_matrix_takes(of_motion(motion), exact, of_point(from), of_point(to))
  proof same_is_transitive(of_motion(motion).turn(), exact.turn(), of_rotation(rotation))
  motion
}

// The first of the three parts: whether it mirrors in the x axis.
pub fn Motion.mirrors(self) -> Bool { @map.mirrors }

// The second part, which is about the origin.
pub fn Motion.rotation(self) -> Rotation {
  claim @turns_by(result)

  Rotation.from_integers(@map.a, @map.b, @denominator) else panic("a motion is rigid")
}

// The last part: how far it moves, which is where it takes the origin.
pub fn Motion.shift(self) -> Point {
  claim @moves_by(result)

  Point.from_integers(@map.x, @map.y, @denominator)
}

// Returns the size of the least denominator that serves the cosine, the sine and the move together.
pub fn Motion.bits(self) -> Int {
  claim big.power(2, result - 1) <= of_motion(self).w < big.power(2, result)
  claim result == big.bit_size(of_motion(self).w) and result <= 1 << 54

  @denominator.magnitude.bit_length()
}

// Returns the motion that puts every point back. Its size can be twice this one's.
pub fn Motion.inverse(self) -> Motion {
  claim of_motion(result).is_same_as(of_motion(self).inverse())
  claim terminates
  claim never panics except ["deep recursion"]

  // Turning the other way undoes a turn, and a mirror followed by a turn undoes itself.
  back = Affine { ..@map, b: if @mirrors() { @map.b } else { @map.b.neg() } }
  (x, y) = back.turn(@map.x.neg(), @map.y.neg())
  map = Affine {
    mirrors: @mirrors(),
    a: back.a.mul(@denominator),
    b: back.b.mul(@denominator),
    x,
    y,
  }

  denominator = @denominator.mul(@denominator)
  proof has_common_factor(map.over(denominator.value()))
  cancel(map, denominator, denominator)
}

// Returns the motion that does this one and then `next`. Nothing is rounded, so its size can be the
// sum of their sizes.
pub fn Motion.then(self, next: Motion) -> Motion {
  claim of_motion(result).is_same_as(of_motion(self).then(of_motion(next)))
  claim terminates
  claim never panics except ["deep recursion"]

  (a, b) = next.map.turn(@map.a, @map.b)
  (x, y) = next.map.apply(@map.x, @map.y, @denominator)
  map = Affine { mirrors: @mirrors() != next.mirrors(), a, b, x, y }

  // Whatever cancels divides the cube of what the denominators have in common. Starting from that
  // keeps the gcds short when a long chain gets one more small motion, at either end.
  overlap = gcd(@denominator, next.denominator)
  prove map.over(@denominator.value() * next.denominator.value())
    == of_motion(self).then(of_motion(next))
  proof factor_of_composed(of_motion(self), of_motion(next))
  cancel(map, @denominator.mul(next.denominator), overlap.mul(overlap).mul(overlap))
}

pub spec fn motion_limit(w: Int, e: Int) -> Int { w * gcd_of(w * w, e) }

// Returns a multiple of whatever cancels when this moves points that are in lowest terms over
// `denominator`. Starting from it keeps the gcds short when long points get one more small motion.
internal fn Motion.limit_on_canceling(self, denominator: Integer) -> Integer {
  claim result.value() == motion_limit(@denominator.value(), denominator.value())

  @denominator.mul(gcd(@denominator.mul(@denominator), denominator))
}

// Builds a motion from integers whose greatest common divisor divides `limit`.
fn cancel(take map: Affine, take denominator: Integer, limit: Integer) -> Motion {
  spec matrix = (old map).over((old denominator).value())
  proved require matrix.w > 0, is_on_circle(matrix.a, matrix.b, matrix.w)
  proved require divides(matrix.common_factor(), limit.value())
  claim of_motion(result).is_same_as(matrix) and of_motion(result).w <= matrix.w

  // On a circle, whatever a and b have in common divides the denominator too.
  common = gcd(gcd(gcd(gcd(limit, map.a), map.b), map.x), map.y)
  proof limit_finds_factor(matrix, limit.value())
  proof has_common_factor(matrix)
  if is_one(common) { return Motion { map, denominator } }

  lowest = Affine {
    mirrors: map.mirrors,
    a: divide_exactly(map.a, common),
    b: divide_exactly(map.b, common),
    x: divide_exactly(map.x, common),
    y: divide_exactly(map.y, common),
  }

  parts = divide_exactly(denominator, common)
  proof canceled_matrix_is_lowest(matrix, lowest.over(parts.value()))
  Motion { map: lowest, denominator: parts }
}
