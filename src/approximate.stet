// Chooses a rotation for an angle and a tolerance.

part proofs/approximate

import big { Integer, power }
import ./angle { Angle, Count, Split }
import ./fixed_point { Bounds, tangents_between }
import ./fraction { Fraction }
import ./integers { bit_lengths_bound_ratio, is_one, one, sign_follows_value }
import ./rotation { Rotation, quarter_turned }
import ./search { Slope, simplest_between }
import ./proofs/ratio {
  Range, Ratio, has_multiple, has_sum, range, ranges_meet, ratio, sign_of_factor,
}
import ./proofs/series {
  Far, pi_is_about_right, slopes_are_ordered, tangent_mirrors, tangent_of_zero,
}
import ./proofs/tolerance { Arc, is_inside, is_within }

pub type ToleranceError = negative_tolerance | no_exact_rotation

pub ToleranceError is Shown {
  fn text(self) -> Text {
    match self {
      :negative_tolerance => "a tolerance can't be negative"
      :no_exact_rotation => "only a multiple of 90° can have a tolerance of zero"
    }
  }
}

// Why a request can't be met, or none if it can.
pub spec fn refusal(angle: Angle, tolerance: Angle) -> ToleranceError? {
  if tolerance.sign() < 0 { return :negative_tolerance }
  if tolerance.sign() == 0 and angle.right_angles() is none { :no_exact_rotation } else { none }
}

pub fn approximate(angle: Angle, tolerance: Angle) -> Rotation fails ToleranceError {
  claim if succeeds { is_within(result, angle, tolerance) }
  claim succeeds == (refusal(angle, tolerance) is none)
  claim if fails error { refusal(angle, tolerance) == error }
  claim terminates
  claim never panics except ["deep recursion"]

  proof sign_follows_value(tolerance.amount().numerator)
  if tolerance.amount().sign() < 0 { fail :negative_tolerance }
  if angle.exact_quarter_turns() is some(count) {
    exact = Rotation.quarter_turns(count)
    proof right_angle_is_within(exact, count, angle, tolerance)
    return exact
  }

  if tolerance.amount().sign() == 0 { fail :no_exact_rotation }

  bits = working_bits(tolerance.amount())
  (split, allowed) = (angle.split(bits), tolerance.radian_bounds(bits))
  proof tolerance_is_many_units(tolerance, allowed, bits)
  part = rotation_near(split.rest, allowed.low, bits)

  // Rounding narrows the range, which loses a right angle that's on its edge, as in 89° ± 1°. No
  // other rotation can be exactly there.
  if not is_one(part.denominator) and angle.exactly_within(tolerance) is some(count) {
    edge = Rotation.quarter_turns(count)
    proof reached_angle_is_within(edge, count, angle, tolerance)
    return edge
  }

  rotation = part.turned(split.quarter_turns)
  proof whole_is_within(rotation, part, angle, tolerance, split, allowed, bits)
  rotation
}

// Returns a rotation that's within `allowed` of all the angles in `rest`, wherever the true one is.
fn rotation_near(rest: Bounds, allowed: Integer, bits: Size) -> Rotation {
  proved require 8 <= bits <= 1 << 55, rest.is_within_one(bits), 0 <= rest.width() <= 4
  proved require allowed.value() >= 256 * (bits + 3)
  claim is_half_between(
    result,
    rest.high.value() - allowed.value(),
    rest.low.value() + allowed.value(),
    bits + 1,
  )
  claim terminates
  claim never panics except ["deep recursion"]

  is_clockwise = rest.high.negative
  size = if is_clockwise { rest.neg() } else { rest }

  // From here on, every rounding narrows the range.
  (least, most) = (size.high.sub(allowed), size.low.add(allowed))
  proof sign_follows_value(rest.high)
  proof sign_follows_value(least)
  if least.sign() <= 0 {
    identity = Rotation.identity()
    proof identity_is_between(
      identity,
      rest.high.value() - allowed.value(),
      rest.low.value() + allowed.value(),
      bits + 1,
    )
    return identity
  }

  // Reading an angle with one more fractional bit halves it. The tolerance is less than the rest
  // here, so the half is at most about π/4.
  unit = one().shl(bits + 1)
  tangents = tangents_between(least, most, bits + 1)
  (low, high) = (Slope { rise: tangents.low, run: unit }, Slope { rise: tangents.high, run: unit })
  part = simplest_rotation(low, high)
  proof tangent_gives_angle(part, low, high, least.value(), most.value(), bits + 1)
  proof inverse_is_between(part, part.inverse(), least.value(), most.value(), bits + 1)
  if is_clockwise { part.inverse() } else { part }
}

// Returns enough fractional bits that rounding uses up less than a billionth of the tolerance.
fn working_bits(tolerance: Fraction) -> Size {
  proved require tolerance.numerator.value() > 0
  claim 8 <= result <= 5 << 52

  // Even a sixtieth of this many radians is far more than rounding takes.
  claim tolerance.numerator.value() * power(2, result)
    >= 60 * 512 * (result + 3) * tolerance.denominator.value()

  leading_zeros = max(
    tolerance.denominator.magnitude.bit_length() - tolerance.numerator.magnitude.bit_length(),
    0,
  )

  // Of the 56, a billionth takes 30 and a degree's size takes 7. The others cover the errors of a
  // tangent's series, together with the last part, as those grow with its number of terms.
  spare = u64(leading_zeros).bit_width()
  proof bits_are_enough(
    tolerance.numerator.value(),
    tolerance.denominator.value(),
    leading_zeros,
    spare,
  )
  leading_zeros + 56 + spare
}

// Returns the rotation with the least denominator whose half-angle tangent is from `low` to `high`.
//
// The tangent p/q gives a denominator of p² + q², or half of that if p and q are both odd, so the
// simplest tangent doesn't always win. But when they're both odd, the complement's tangent has an
// even one, so the winner is the simplest either of the tangents or of the complements' tangents.
fn simplest_rotation(low: Slope, high: Slope) -> Rotation {
  proved require low.run.value() > 0, low.run == high.run
  proved require 0 <= low.rise.value() <= min(high.rise.value(), low.run.value())
  claim has_half_tangent_between(result, low, high)
  claim terminates
  claim never panics except ["deep recursion"]

  proof sign_follows_value(high.rise)
  proof sign_follows_value(low.complement().rise)
  slope = simplest_between(low, high)
  other = simplest_between(high.complement(), low.complement())
  (direct, complement) = (slope.to_rotation(), other.to_rotation())
  mirrored = complement.complement()

  spec p = other.rise.value()
  spec q = other.run.value()
  proof half_tangent_of_complement(complement, mirrored, p, q)

  // Taking the complement twice leads back to the first range.
  proof half_tangent_is_kept(mirrored, q - p, q + p, low, high)
  if direct.denominator.compare(mirrored.denominator) <= 0 { direct } else { mirrored }
}

// Whether rise / run is from `low` to `high`.
spec fn is_between(rise: Int, run: Int, low: Slope, high: Slope) -> Bool {
  run > 0
    and low.rise.value() * run <= rise * low.run.value()
    and rise * high.run.value() <= high.rise.value() * run
}

spec fn has_half_tangent_between(rotation: Rotation, low: Slope, high: Slope) -> Bool {
  is_between(rotation.y.value(), rotation.denominator.value() + rotation.x.value(), low, high)
}
