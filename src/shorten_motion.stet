// Replaces a motion that has grown too large with a smaller one that does nearly the same to one
// drawing.
//
// The rotation is shortened, and then given the move that *aligns* it with the old motion: both
// send one point, the pivot, to the same place. So the change of angle only swings each point about
// the pivot, however far that is from the origin. The pivot is the pin if there is one, and
// otherwise the middle of the drawing.
//
// In claims and proofs, `exact` is always the old motion.

part proofs/pin, proofs/shorten_motion

import big { Integer, power }
import ./drawing { Drawing }
import ./extent { Frame }
import ./fraction { Fraction }
import ./integers { divide, one }
import ./motion { Motion, denominator_is_least, equal_motions, of_motion }
import ./pivot { Pivot }
import ./point { Point }
import ./rotation { Rotation }
import ./shorten { Budget, Shortened, is_change_bounded, shorten }
import ./proofs/complex {
  Complex, difference_of_same, in_drawing, is_same, minus, norm, of_point, of_rotation,
  same_is_transitive, times,
}
import ./proofs/divisors { cofactor, divides, is_multiple }
import ./proofs/lengths {
  distances_add, is_no_longer_than, lengths_multiply, products_keep_order, same_bound, same_length,
}
import ./proofs/matrix { Matrix }

// The new angle differs from the old one by at most `max_change_radians`, and each point of the
// drawing lands at most `max_distance` from where it would have gone. `pin_missed` is true if
// there was a pin, and the new motion puts it anywhere but where the old one did.
pub data ShortenedMotion {
  motion: Motion,
  max_change_radians: Fraction,
  max_distance: Fraction,
  pin_missed: Bool = false,
}

// Whether the two motions put each point of the drawing at most `distance` apart. An empty drawing
// counts as the one point (0, 0).
pub spec fn lands_within(a: Motion, b: Motion, drawing: Drawing, distance: Fraction) -> Bool {
  opaque
  every i in 0..max(drawing.count(), 1) {
    is_no_longer_than(
      minus(of_motion(a).image(in_drawing(drawing, i)), of_motion(b).image(in_drawing(drawing, i))),
      distance.numerator.value(),
      distance.denominator.value(),
    )
  }
}

// Whether the distance bound is at most the angle bound × (width + height) / 2 + 2 / 2^max_bits,
// for every upright box around the drawing, and so for the least.
pub spec fn is_accurate(short: ShortenedMotion, max_bits: Int, drawing: Drawing) -> Bool {
  opaque
  (angle, steps) = (short.max_change_radians, power(2, max_bits))
  parts = 2 * angle.denominator.value() * drawing.denominator.value()
  every frame: Frame {
    if frame.is_around(drawing) {
      short.max_distance.numerator.value() * (parts * steps)
        <= (angle.numerator.value() * frame.width_plus_height() * steps + 2 * parts)
          * short.max_distance.denominator.value()
    }
  }
}

// Whether the two motions put the point in exactly the same place.
pub spec fn agree_at(a: Motion, b: Motion, point: Point) -> Bool {
  is_same(of_motion(a).image(of_point(point)), of_motion(b).image(of_point(point)))
}

pub spec fn turn_alike(a: Motion, b: Motion) -> Bool {
  a.mirrors() == b.mirrors() and is_same(of_motion(a).turn(), of_motion(b).turn())
}

// Whether `short` puts the pin within 2 / 2^max_bits of where `exact` does, and exactly there if
// any motion that fits and has the same mirror and rotation would.
pub spec fn keeps_pin(exact: Motion, short: Motion, max_bits: Int, pin: Point) -> Bool {
  opaque
  miss = minus(of_motion(exact).image(of_point(pin)), of_motion(short).image(of_point(pin)))
  is_no_longer_than(miss, 2, power(2, max_bits)) and every other: Motion {
    if big.bit_size(of_motion(other).w) <= max_bits
        and turn_alike(other, short)
        and agree_at(exact, other, pin) {
      agree_at(exact, short, pin)
    }
  }
}

// Whether the distance bound is at most the angle bound × (width + height), for every upright box
// around the drawing once it's stretched to the pin. A pin that misses adds 2 / 2^max_bits.
pub spec fn is_accurate_with_pin(
  exact: Motion,
  short: ShortenedMotion,
  max_bits: Int,
  drawing: Drawing,
  pin: Point,
) -> Bool {
  opaque
  (angle, steps, w) = (short.max_change_radians, power(2, max_bits), drawing.denominator.value())
  parts = angle.denominator.value() * (w * pin.denominator.value())
  slack = if agree_at(exact, short.motion, pin) { 0 } else { 2 }
  every frame: Frame {
    if frame.is_around(drawing) {
      short.max_distance.numerator.value() * (parts * steps)
        <= (
          angle.numerator.value() * frame.stretched_to(of_point(pin), w).width_plus_height() * steps
            + slack * parts
        ) * short.max_distance.denominator.value()
    }
  }
}

// Whether the point has whole coordinates, both before and after the motion.
pub spec fn stays_whole(point: Point, motion: Motion) -> Bool {
  image = of_motion(motion).image(of_point(point))
  point.denominator.value() == 1 and divides(image.w, image.x) and divides(image.w, image.y)
}

pub fn shorten_motion(
  motion: Motion,
  max_bits: Budget,
  drawing: Drawing,
  pin: Point? = none,
) -> ShortenedMotion {
  claim result.motion.bits() <= max_bits and result.motion.mirrors() == motion.mirrors()
  claim if motion.bits() <= max_bits {
    result.motion == motion
      and result.max_change_radians.is_ratio(0, 1)
      and result.max_distance.is_ratio(0, 1)
  } else {
    result.motion.turns_by(shorten(motion.rotation(), max_bits).rotation)
      and result.max_change_radians == shorten(motion.rotation(), max_bits).max_change_radians
  }

  claim lands_within(motion, result.motion, drawing, result.max_distance)
  claim if pin is some(point) {
    keeps_pin(motion, result.motion, max_bits, point)
      and is_accurate_with_pin(motion, result, max_bits, drawing, point)
  } else {
    is_accurate(result, max_bits, drawing)
  }

  claim result.pin_missed == (pin is some(point) and not agree_at(motion, result.motion, point))
  claim if pin is some(point) and stays_whole(point, motion) {
    agree_at(motion, result.motion, point)
  }

  claim terminates
  claim never panics except ["deep recursion"]

  if motion.bits() <= max_bits {
    unchanged = ShortenedMotion {
      motion,
      max_change_radians: Fraction(0),
      max_distance: Fraction(0),
    }

    proof unchanged_keeps_pin(unchanged, max_bits, drawing, pin)
    return unchanged
  }

  rotation = motion.rotation()
  short = shorten(rotation, max_bits)
  proof shortened_turn_is_near(motion, rotation, short)
  match pin {
    some(point) => shorten_with_pin(motion, short, max_bits, drawing, point)
    none => shorten_without_pin(motion, short, max_bits, drawing)
  }
}

// The move is always rounded, even if it would fit as it is, and the bound always allows for that.
// So within 3 bits, a move by 1/3 can become one by 2/7.
fn shorten_without_pin(
  motion: Motion,
  short: Shortened,
  max_bits: Budget,
  drawing: Drawing,
) -> ShortenedMotion {
  proved require turns_near(motion, short), short.rotation.bits() <= max_bits
  claim result.motion.bits() <= max_bits and result.turns_as(motion, short)
  claim lands_within(motion, result.motion, drawing, result.max_distance)
  claim is_accurate(result, max_bits, drawing) and not result.pin_missed

  middle = Pivot.in_middle(drawing)
  aligned = align(motion, short, middle)
  spec unrounded = aligned
  rounded = round_to_fit(aligned, short.rotation, max_bits)
  proof rounded_lands_near(motion, unrounded, rounded, middle, drawing, power(2, max_bits))
  proof middle_is_accurate(rounded, max_bits, drawing, middle)
  rounded
}

// The move is only rounded if it doesn't fit. No other move puts the pin exactly in its place, so
// the pin then has to miss.
fn shorten_with_pin(
  motion: Motion,
  short: Shortened,
  max_bits: Budget,
  drawing: Drawing,
  pin: Point,
) -> ShortenedMotion {
  proved require turns_near(motion, short), short.rotation.bits() <= max_bits
  claim result.motion.bits() <= max_bits and result.turns_as(motion, short)
  claim lands_within(motion, result.motion, drawing, result.max_distance)
  claim keeps_pin(motion, result.motion, max_bits, pin)
  claim is_accurate_with_pin(motion, result, max_bits, drawing, pin)
  claim result.pin_missed == not agree_at(motion, result.motion, pin)
  claim if stays_whole(pin, motion) { agree_at(motion, result.motion, pin) }

  pivot = Pivot.at(pin, drawing)
  aligned = align(motion, short, pivot)
  if aligned.motion.bits() <= max_bits {
    proof aligned_lands_near(motion, aligned, pivot, drawing)
    proof aligned_pin_is_kept(motion, aligned.motion, max_bits, pin)
    proof pin_is_accurate(motion, aligned, max_bits, drawing, pivot)
    return aligned
  }

  spec unrounded = aligned
  var rounded = round_to_fit(aligned, short.rotation, max_bits)
  rounded.pin_missed = true
  proof rounded_lands_near(motion, unrounded, rounded, pivot, drawing, power(2, max_bits))
  proof whole_pin_fits(motion, unrounded.motion, short.rotation, max_bits, pin)
  proof pin_has_to_miss(motion, unrounded.motion, rounded.motion, max_bits, pin)
  proof pin_is_accurate(motion, rounded, max_bits, drawing, pivot)
  rounded
}

// Gives the short rotation the move that sends the pivot where `motion` does. It may not fit.
fn align(motion: Motion, short: Shortened, pivot: Pivot) -> ShortenedMotion {
  proved require turns_near(motion, short), pivot.parts.value() > 0
  claim result.turns_as(motion, short) and result.swings_about(motion, pivot)
  claim not result.pin_missed

  target = pivot.point.moved(motion)
  aligned = Motion.taking(pivot.point, target, short.rotation, motion.mirrors())
  proof pivot_is_aligned(motion, aligned, short, pivot.point, target)
  angle = short.max_change_radians
  swing =
    Fraction.from_integers(angle.numerator.mul(pivot.reach), angle.denominator.mul(pivot.parts))
  ShortenedMotion { motion: aligned, max_change_radians: angle, max_distance: swing }
}

// Rounds the move so that the motion fits, and adds 2 / 2^max_bits to the distance bound for that.
fn round_to_fit(
  take aligned: ShortenedMotion,
  rotation: Rotation,
  max_bits: Budget,
) -> ShortenedMotion {
  proved require aligned.motion.turns_by(rotation), rotation.bits() <= max_bits
  claim result.motion.bits() <= max_bits and result.motion.turns_by(rotation)
  claim result.is_rounding_of(old aligned, power(2, max_bits)) and not result.pin_missed

  rounding = Fraction.from_integers(Integer.from_int(2), one().shl(max_bits))
  ShortenedMotion {
    motion: with_rounded_move(aligned.motion, rotation, max_bits),
    max_change_radians: aligned.max_change_radians,
    max_distance: aligned.max_distance.add(rounding),
  }
}

// Changes the move by at most 2 / 2^max_bits, so that the motion fits, as its rotation already
// does.
fn with_rounded_move(motion: Motion, rotation: Rotation, max_bits: Budget) -> Motion {
  proved require motion.turns_by(rotation), rotation.bits() <= max_bits
  claim result.bits() <= max_bits
    and result.mirrors() == motion.mirrors()
    and result.turns_by(rotation)
  claim is_rounded(of_motion(motion), of_motion(result), power(2, max_bits))

  // The largest multiple of the rotation's denominator that fits is at least half of 2^max_bits.
  count = divide(one().shl(max_bits).sub_int(1), rotation.denominator, :floor)
  proof big.power_of_two_is_monotonic(rotation.bits(), max_bits)
  proof largest_multiple_is_over_half(
    count.value(),
    rotation.denominator.value(),
    power(2, max_bits),
  )
  parts = rotation.denominator.mul(count)
  x = divide(motion.map.x.mul(parts), motion.denominator, :half_even)
  y = divide(motion.map.y.mul(parts), motion.denominator, :half_even)

  spec nearest = Complex { x: x.value(), y: y.value(), w: parts.value() }
  shift = Point.from_integers(x, y, parts)
  rounded = Motion.from_parts(motion.mirrors(), rotation, shift)
  proof same_is_transitive(of_motion(rounded).shift(), of_point(shift), nearest)
  proof rounding_is_small(of_motion(motion).shift(), nearest, power(2, max_bits))
  proof rounded_motion_fits(motion, rounded, rotation, count.value(), nearest, max_bits)
  rounded
}
