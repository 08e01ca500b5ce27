// Replaces a rotation that has grown too large with a nearby smaller one.

part proofs/shorten

import big { Integer }
import ./fraction { Fraction }
import ./integers { divide, one }
import ./rotation { Rotation, is_on_circle }
import ./search { Slope, denominator_is_within_norm, gap, neighbors }
import ./proofs/lowest_terms { divides_common_factor }

// A limit on `Rotation.bits` or `Motion.bits`. The least is one bit, which allows right angles and
// whole moves.
pub type Budget = Int where it >= 1

// The new angle differs from the old one by at most `max_change_radians`.
pub data Shortened { rotation: Rotation, max_change_radians: Fraction }

pub fn shorten(rotation: Rotation, max_bits: Budget) -> Shortened {
  claim result.rotation.bits() <= max_bits
  claim if rotation.bits() <= max_bits {
    result.rotation == rotation and result.max_change_radians.is_ratio(0, 1)
  }

  claim is_change_bounded(rotation, result.rotation, result.max_change_radians)
  claim terminates
  claim never panics except ["deep recursion"]

  if rotation.bits() <= max_bits {
    return Shortened { rotation, max_change_radians: Fraction(0) }
  }

  proof big.power_of_two_is_monotonic(max_bits, rotation.bits() - 1)
  nearest = nearest_within(rotation, one().shl(max_bits).sub_int(1))
  proof big.bit_size_at_most(nearest.denominator.value(), max_bits)
  Shortened { rotation: nearest, max_change_radians: bound_change(rotation, nearest) }
}

// Whether the angle `a` between two rotations is under a half turn, and `bound` is at least
// 2 tan(a/2), which is 2 sin a / (1 + cos a). Such an angle is never more than that.
pub spec fn is_change_bounded(from: Rotation, to: Rotation, bound: Fraction) -> Bool {
  one = from.denominator.value() * to.denominator.value()
  cos = from.x.value() * to.x.value() + from.y.value() * to.y.value()
  sin = from.x.value() * to.y.value() - from.y.value() * to.x.value()
  one + cos > 0
    and bound.numerator.value() * (one + cos) >= 2 * max(sin, -sin) * bound.denominator.value()
}

// Whether the cosine of the angle between two rotations is over -1.
spec fn is_short_of_opposite(a: Rotation, b: Rotation) -> Bool {
  a.denominator.value() * b.denominator.value()
      + a.x.value() * b.x.value()
      + a.y.value() * b.y.value()
    > 0
}

// Returns the nearest rotation whose denominator is at most `limit`, which this one's isn't.
fn nearest_within(rotation: Rotation, limit: Integer) -> Rotation {
  proved require 0 < limit.value() < rotation.denominator.value()
  claim result.denominator.value() <= limit.value()
  claim is_short_of_opposite(rotation, result)
  claim never panics except ["deep recursion"]

  // The search is in the first quadrant. The rotation isn't a right angle, so it's on no axis.
  quadrant = if rotation.y.negative {
    if rotation.x.negative { 2 } else { 3 }
  } else {
    if rotation.x.negative { 1 } else { 0 }
  }

  part = rotation.turned(-quadrant)
  proof is_off_the_axes(rotation)
  half_tangent = Slope { rise: part.y, run: part.denominator.add(part.x) }

  // A rotation's denominator is rise² + run² of either its own half-angle tangent or its
  // complement's, so between them the two searches miss none that fits.
  proof tangent_of_complement(part.x.value(), part.y.value(), part.denominator.value())
  proof tangent_is_beyond(part, half_tangent, limit.value())
  proof tangent_is_beyond(part.complement(), half_tangent.complement(), limit.value())
  (a, b) = neighbors(half_tangent, limit)
  (c, d) = neighbors(half_tangent.complement(), limit)
  proof first_quadrant_is_near(part, a.to_rotation())
  direct = nearer(part, a.to_rotation(), b.to_rotation())
  mirrored = nearer(part, c.to_rotation().complement(), d.to_rotation().complement())
  nearest = nearer(part, direct, mirrored)
  nearest.turned(quadrant)
}

// The nearer one is that whose angle from the target has the greater cosine.
fn nearer(target: Rotation, take a: Rotation, take b: Rotation) -> Rotation {
  claim result == a or result == b
  claim if is_short_of_opposite(target, a) { is_short_of_opposite(target, result) }

  if dot(target, a).mul(b.denominator).compare(dot(target, b).mul(a.denominator)) >= 0 {
    a
  } else {
    b
  }
}

fn dot(a: Rotation, b: Rotation) -> Integer { a.x.mul(b.x).add(a.y.mul(b.y)) }

// The exact bound would be as long as the chain, so it's rounded up to about this many bits.
const significant_bits = 32

fn bound_change(from: Rotation, to: Rotation) -> Fraction {
  proved require is_short_of_opposite(from, to)
  claim is_change_bounded(from, to, result)
  claim never panics except ["deep recursion"]

  rise = from.x.mul(to.y).sub(from.y.mul(to.x)).abs().mul_int(2)
  run = from.denominator.mul(to.denominator).add(dot(from, to))
  round_up(rise, run)
}

fn round_up(numerator: Integer, denominator: Integer) -> Fraction {
  require denominator.sign() > 0
  claim result.numerator.value() * denominator.value()
    >= numerator.value() * result.denominator.value()

  leading_zeros = max(denominator.magnitude.bit_length() - numerator.magnitude.bit_length(), 0)
  places = leading_zeros + significant_bits
  Fraction.from_integers(divide(numerator.shl(places), denominator, :ceiling), one().shl(places))
}
