// Rotations whose sine and cosine are fractions, and motions that also move and mirror, so that
// drawings keep their lengths exactly.
//
// This file is all that users import. To read the code behind it, go through src/ in this order:
// - fraction, rotation, point and motion are the values, and the plain arithmetic on them.
// - drawing does the same for many points at once, on the flat words of packed.
// - approximate chooses a rotation for an angle, with angle, fixed_point and search.
// - shorten fits a rotation to a budget, and shorten_motion fits a motion, with pivot and extent.
//
// affine, gcd and integers are helpers. Nothing in src/proofs/ runs: it has each module's lemmas,
// and the definitions that claims share. The laws about several calls are in proved.stet.

pub module

import ./src/angle
import ./src/approximate as approximation
import ./src/drawing
import ./src/fraction
import ./src/motion as motions
import ./src/point
import ./src/rotation
import ./src/shorten as shortening
import ./src/shorten_motion as motion_shortening {
  agree_at, is_accurate, is_accurate_with_pin, keeps_pin, lands_within, stays_whole,
}
import ./src/proofs/tolerance { is_within }

pub type Fraction = fraction.Fraction
pub type Rotation = rotation.Rotation
pub type Motion = motions.Motion
pub type Point = point.Point
pub type Drawing = drawing.Drawing
pub type Angle = angle.Angle
pub type ToleranceError = approximation.ToleranceError
pub type MirrorError = motions.MirrorError
pub type Budget = shortening.Budget
pub type Shortened = shortening.Shortened
pub type ShortenedMotion = motion_shortening.ShortenedMotion

// Returns a rotation whose angle is within `tolerance` of `angle`, give or take whole turns. No
// rotation with a smaller denominator is, except perhaps one that's inside the edge by less than a
// billionth of the tolerance. One that's exactly on the edge is always found.
//
// Any positive tolerance can be met. One of zero can only be met by a multiple of 90°.
pub fn approximate(angle: Angle, tolerance: Angle) -> Rotation fails ToleranceError {
  claim if succeeds { is_within(result, angle, tolerance) }
  claim succeeds == (approximation.refusal(angle, tolerance) is none)
  claim if fails error { approximation.refusal(angle, tolerance) == error }
  claim same as approximation.approximate
  claim terminates
  claim never panics except ["deep recursion"]

  approximation.approximate(angle, tolerance)
}

// Returns the nearest rotation whose `bits()` is at most `max_bits`, with a bound on how much the
// angle changed. A rotation that already fits comes back as it is, with a bound of zero.
pub fn shorten(rotation: Rotation, max_bits: Budget) -> Shortened {
  claim same as shortening.shorten
  claim result.rotation.bits() <= max_bits
  claim if rotation.bits() <= max_bits {
    result.rotation == rotation and result.max_change_radians.is_ratio(0, 1)
  }

  claim shortening.is_change_bounded(rotation, result.rotation, result.max_change_radians)
  claim terminates
  claim never panics except ["deep recursion"]

  shortening.shorten(rotation, max_bits)
}

// Returns a motion whose `bits()` is at most `max_bits`, with bounds on how much the angle changed,
// and on how far any point of the drawing lands from where it would have gone. Give it the original
// drawing, before the motion. A motion that already fits comes back as it is, with bounds of zero.
//
// Without a pin, the new move is always rounded, even if it would fit as it is. The distance bound
// is at most the angle bound × (width + height) / 2 + 2 / 2^max_bits, wherever the drawing is. An
// empty drawing counts as the one point (0, 0).
//
// A `pin`, also given before the motion, lands exactly where it would have gone, if the move that
// does so fits. It always fits if the pin and that place have whole coordinates. The distance bound
// is then at most the angle bound × (width + height), for the drawing and the pin together.
// Otherwise the move is rounded, so the pin misses by up to 2 / 2^max_bits, and the bound grows by
// that much. The result's `pin_missed` says which happened.
pub fn shorten_motion(
  motion: Motion,
  max_bits: Budget,
  drawing: Drawing,
  pin: Point? = none,
) -> ShortenedMotion {
  claim result.motion.bits() <= max_bits and result.motion.mirrors() == motion.mirrors()
  claim if motion.bits() <= max_bits {
    result.motion == motion
      and result.max_change_radians.is_ratio(0, 1)
      and result.max_distance.is_ratio(0, 1)
  } else {
    result.motion.turns_by(shorten(motion.rotation(), max_bits).rotation)
      and result.max_change_radians == shorten(motion.rotation(), max_bits).max_change_radians
  }

  claim lands_within(motion, result.motion, drawing, result.max_distance)
  claim if pin is some(point) {
    keeps_pin(motion, result.motion, max_bits, point)
      and is_accurate_with_pin(motion, result, max_bits, drawing, point)
  } else {
    is_accurate(result, max_bits, drawing)
  }

  claim result.pin_missed == (pin is some(point) and not agree_at(motion, result.motion, point))
  claim if pin is some(point) and stays_whole(point, motion) {
    agree_at(motion, result.motion, point)
  }

  claim terminates
  claim never panics except ["deep recursion"]

  motion_shortening.shorten_motion(motion, max_bits, drawing, pin)
}
