// Chooses a rotation for an angle and a tolerance.

import big { Integer }
import ./angle { Angle }
import ./fixed_point { tangent }
import ./fraction { Fraction }
import ./integers { one }
import ./rotation { Rotation }
import ./search { Slope, simplest_between }

pub type ToleranceError = negative_tolerance | no_exact_rotation

pub ToleranceError is Shown {
  fn text(self) -> Text {
    match self {
      :negative_tolerance => "a tolerance can't be negative"
      :no_exact_rotation => "only a multiple of 90° can have a tolerance of zero"
    }
  }
}

pub fn approximate(angle: Angle, tolerance: Angle) -> Rotation fails ToleranceError {
  if tolerance.amount().sign() < 0 { fail :negative_tolerance }
  if angle.exact_quarter_turns() is some(count) { return Rotation.quarter_turns(count) }
  if tolerance.amount().sign() == 0 { fail :no_exact_rotation }

  bits = working_bits(tolerance.amount())
  split = angle.split(bits)
  is_clockwise = split.rest.high.negative
  rest = if is_clockwise { split.rest.neg() } else { split.rest }

  // From here on, every rounding narrows the range. Wherever the true angle is in its bounds, all
  // the angles from `least` to `most` are within the tolerance of it.
  allowed = tolerance.radian_bounds(bits).low
  (least, most) = (rest.high.sub(allowed), rest.low.add(allowed))
  whole = Rotation.quarter_turns(split.quarter_turns)
  if least.sign() <= 0 { return whole }

  // Reading an angle with one more fractional bit halves it. The tolerance is less than the rest
  // here, so the half is at most about π/4.
  unit = one().shl(bits + 1)
  low = Slope { rise: tangent(least, bits + 1).high, run: unit }
  high = Slope { rise: tangent(most, bits + 1).low, run: unit }
  part = simplest_rotation(low, high)
  whole.then(if is_clockwise { part.inverse() } else { part })
}

// Returns enough fractional bits that rounding uses up less than a billionth of the tolerance.
fn working_bits(tolerance: Fraction) -> Size {
  leading_zeros = max(
    tolerance.denominator.magnitude.bit_length() - tolerance.numerator.magnitude.bit_length(),
    0,
  )

  // Of the 56, a billionth takes 30 and a degree's size takes 7. The others cover the errors of a
  // tangent's series, together with the last part, as those grow with its number of terms.
  leading_zeros + 56 + u64(leading_zeros).bit_width()
}

// Returns the rotation with the least denominator whose half-angle tangent is from `low` to `high`.
//
// The tangent p/q gives a denominator of p² + q², or half of that if p and q are both odd, so the
// simplest tangent doesn't always win. But when they're both odd, the complement's tangent has an
// even one, so the winner is the simplest either of the tangents or of the complements' tangents.
fn simplest_rotation(low: Slope, high: Slope) -> Rotation {
  claim has_half_tangent_between(result, low, high)

  slope = simplest_between(low, high)
  other = simplest_between(high.complement(), low.complement())
  (direct, complement) = (slope.to_rotation(), other.to_rotation())
  mirrored = complement.complement()

  spec p = other.rise.value()
  spec q = other.run.value()
  proof half_tangent_is_kept(direct, slope.rise.value(), slope.run.value(), low, high)
  proof half_tangent_of_complement(complement, mirrored, p, q)

  // Taking the complement twice leads back to the first range.
  proof half_tangent_is_kept(mirrored, q - p, q + p, low, high)
  if direct.denominator.compare(mirrored.denominator) <= 0 { direct } else { mirrored }
}

// Whether rise / run is from `low` to `high`.
spec fn is_between(rise: Int, run: Int, low: Slope, high: Slope) -> Bool {
  run > 0
    and low.rise.value() * run <= rise * low.run.value()
    and rise * high.run.value() <= high.rise.value() * run
}

spec fn has_half_tangent_between(rotation: Rotation, low: Slope, high: Slope) -> Bool {
  is_between(rotation.y.value(), rotation.denominator.value() + rotation.x.value(), low, high)
}

proof fn half_tangent_is_kept(rotation: Rotation, p: Int, q: Int, low: Slope, high: Slope) {
  require rotation.has_half_tangent(p, q), is_between(p, q, low, high)
  claim has_half_tangent_between(rotation, low, high)
}

proof fn half_tangent_of_complement(rotation: Rotation, mirrored: Rotation, p: Int, q: Int) {
  require p >= 0, q > 0, rotation.has_half_tangent(p, q)
  require mirrored.x == rotation.y,
    mirrored.y == rotation.x,
    mirrored.denominator == rotation.denominator
  claim mirrored.has_half_tangent(q - p, q + p)

  (x, y, d) = (rotation.x.value(), rotation.y.value(), rotation.denominator.value())
  prove (d - x) * q * (d + x) == p * y * (d + x)
  prove (d - x) * q == p * y
}
