// Replaces a motion that has grown too large with a smaller one that does nearly the same to one
// drawing.

part proofs/pin, proofs/shorten_motion

import big { Integer, power }
import ./complex {
  Complex, difference_of_same, in_drawing, is_same, minus, norm, of_point, of_rotation,
  ratios_agree, same_is_transitive, times,
}
import ./divisors { cofactor, divides, is_multiple }
import ./drawing { Drawing }
import ./extent { Frame }
import ./fraction { Fraction }
import ./integers { divide, one }
import ./lengths {
  distances_add, is_no_longer_than, lengths_multiply, products_keep_order, same_bound, same_length,
}
import ./matrix { Matrix, same_points_agree }
import ./motion { Motion, denominator_is_least, equal_motions, of_motion }
import ./pivot { Pivot }
import ./point { Point }
import ./rotation { Rotation }
import ./shorten { Budget, Shortened, is_change_bounded, shorten }

// The new angle differs from the old one by at most `max_change_radians`, and each point of the
// drawing lands at most `max_distance` from where it would have gone. `pin_missed` is true if
// there was a pin, and the new motion puts it anywhere but where the old one did.
pub data ShortenedMotion {
  motion: Motion,
  max_change_radians: Fraction,
  max_distance: Fraction,
  pin_missed: Bool = false,
}

// Whether the two motions put each point of the drawing at most `distance` apart. An empty drawing
// counts as the one point (0, 0).
pub spec fn lands_within(a: Motion, b: Motion, drawing: Drawing, distance: Fraction) -> Bool {
  opaque
  every i in 0..max(drawing.count(), 1) {
    is_no_longer_than(
      minus(of_motion(a).image(in_drawing(drawing, i)), of_motion(b).image(in_drawing(drawing, i))),
      distance.numerator.value(),
      distance.denominator.value(),
    )
  }
}

// Whether the distance bound is at most the angle bound × (width + height) / 2 + 2 / 2^max_bits,
// for every upright box around the drawing, and so for the least.
pub spec fn is_accurate(short: ShortenedMotion, max_bits: Int, drawing: Drawing) -> Bool {
  opaque
  (angle, steps) = (short.max_change_radians, power(2, max_bits))
  parts = 2 * angle.denominator.value() * drawing.denominator.value()
  every frame: Frame {
    if frame.is_around(drawing) {
      short.max_distance.numerator.value() * (parts * steps)
        <= (angle.numerator.value() * frame.width_plus_height() * steps + 2 * parts)
          * short.max_distance.denominator.value()
    }
  }
}

// Whether the two motions put the point in exactly the same place.
pub spec fn agree_at(a: Motion, b: Motion, point: Point) -> Bool {
  is_same(of_motion(a).image(of_point(point)), of_motion(b).image(of_point(point)))
}

pub spec fn turn_alike(a: Motion, b: Motion) -> Bool {
  a.mirrors() == b.mirrors() and is_same(of_motion(a).turn(), of_motion(b).turn())
}

// Whether `short` puts the pin within 2 / 2^max_bits of where `exact` does, and exactly there if
// any motion that fits and has the same mirror and rotation would.
pub spec fn keeps_pin(exact: Motion, short: Motion, max_bits: Int, pin: Point) -> Bool {
  opaque
  miss = minus(of_motion(exact).image(of_point(pin)), of_motion(short).image(of_point(pin)))
  is_no_longer_than(miss, 2, power(2, max_bits)) and every other: Motion {
    if big.bit_size(of_motion(other).w) <= max_bits
        and turn_alike(other, short)
        and agree_at(exact, other, pin) {
      agree_at(exact, short, pin)
    }
  }
}

// Whether the distance bound is at most the angle bound × (width + height), for every upright box
// around the drawing once it's stretched to the pin. A pin that misses adds 2 / 2^max_bits.
pub spec fn is_accurate_with_pin(
  exact: Motion,
  short: ShortenedMotion,
  max_bits: Int,
  drawing: Drawing,
  pin: Point,
) -> Bool {
  opaque
  (angle, steps, w) = (short.max_change_radians, power(2, max_bits), drawing.denominator.value())
  parts = angle.denominator.value() * (w * pin.denominator.value())
  slack = if agree_at(exact, short.motion, pin) { 0 } else { 2 }
  every frame: Frame {
    if frame.is_around(drawing) {
      short.max_distance.numerator.value() * (parts * steps)
        <= (
          angle.numerator.value() * frame.stretched_to(of_point(pin), w).width_plus_height() * steps
            + slack * parts
        ) * short.max_distance.denominator.value()
    }
  }
}

// Whether the point has whole coordinates, both before and after the motion.
pub spec fn stays_whole(point: Point, motion: Motion) -> Bool {
  image = of_motion(motion).image(of_point(point))
  point.denominator.value() == 1 and divides(image.w, image.x) and divides(image.w, image.y)
}

pub fn shorten_motion(
  motion: Motion,
  max_bits: Budget,
  drawing: Drawing,
  pin: Point? = none,
) -> ShortenedMotion {
  claim result.motion.bits() <= max_bits and result.motion.mirrors() == motion.mirrors()
  claim if motion.bits() <= max_bits {
    result.motion == motion
      and result.max_change_radians.is_ratio(0, 1)
      and result.max_distance.is_ratio(0, 1)
  } else {
    result.motion.turns_by(shorten(motion.rotation(), max_bits).rotation)
      and result.max_change_radians == shorten(motion.rotation(), max_bits).max_change_radians
  }

  claim lands_within(motion, result.motion, drawing, result.max_distance)
  claim if pin is some(point) {
    keeps_pin(motion, result.motion, max_bits, point)
      and is_accurate_with_pin(motion, result, max_bits, drawing, point)
  } else {
    is_accurate(result, max_bits, drawing)
  }

  claim result.pin_missed == (pin is some(point) and not agree_at(motion, result.motion, point))
  claim if pin is some(point) and stays_whole(point, motion) {
    agree_at(motion, result.motion, point)
  }

  claim terminates
  claim never panics except ["deep recursion"]

  if motion.bits() <= max_bits {
    unchanged = ShortenedMotion {
      motion,
      max_change_radians: Fraction(0),
      max_distance: Fraction(0),
    }

    proof if pin is some(point) { unchanged_keeps_pin(unchanged, max_bits, drawing, point) }
    return unchanged
  }

  // The new move sends the pivot where the old motion did. So the change of angle only swings each
  // point about the pivot, however far that is from the origin.
  rotation = motion.rotation()
  short = shorten(rotation, max_bits)
  pivot = if pin is some(point) { Pivot.at(point, drawing) } else { Pivot.in_middle(drawing) }
  target = pivot.point.moved(motion)
  pinned = Motion.taking(pivot.point, target, short.rotation, motion.mirrors())
  angle = short.max_change_radians
  swing =
    Fraction.from_integers(angle.numerator.mul(pivot.reach), angle.denominator.mul(pivot.parts))
  proof pivot_is_pinned(motion, pinned, rotation, short, pivot.point, target)
  if pin is not none and pinned.bits() <= max_bits {
    exact = ShortenedMotion { motion: pinned, max_change_radians: angle, max_distance: swing }
    proof drawing_swings_near(motion, exact.motion, pivot, drawing, angle, exact.max_distance)
    proof exact_pin_is_kept(motion, exact.motion, max_bits, pivot.point)
    proof pin_is_accurate(motion, exact, max_bits, drawing, pivot)
    return exact
  }

  // No other move puts a pin exactly in its place, so if this one doesn't fit, the pin has to miss.
  rounded = with_rounded_move(pinned, short.rotation, max_bits)
  rounding = Fraction.from_integers(Integer.from_int(2), one().shl(max_bits))
  shortened = ShortenedMotion {
    motion: rounded,
    max_change_radians: angle,
    max_distance: swing.add(rounding),
    pin_missed: pin is not none,
  }

  spec steps = power(2, max_bits)
  proof parts_add_up(
    shortened.max_distance,
    swing,
    rounding,
    angle.numerator.value() * pivot.reach.value(),
    angle.denominator.value() * pivot.parts.value(),
    2,
    steps,
  )
  proof drawing_lands_near(motion, pinned, shortened, pivot, drawing, steps)
  proof if pin is none {
    middle_is_accurate(shortened, max_bits, drawing, pivot)
  } else {
    whole_pin_fits(motion, pinned, short.rotation, max_bits, pivot.point)
    pin_has_to_miss(motion, pinned, shortened.motion, max_bits, pivot.point)
    pin_is_accurate(motion, shortened, max_bits, drawing, pivot)
  }

  shortened
}

// Changes the move by at most 2 / 2^max_bits, so that the motion fits, as its rotation already
// does.
fn with_rounded_move(motion: Motion, rotation: Rotation, max_bits: Budget) -> Motion {
  proved require motion.turns_by(rotation), rotation.bits() <= max_bits
  claim result.bits() <= max_bits
    and result.mirrors() == motion.mirrors()
    and result.turns_by(rotation)
  claim is_rounded(of_motion(motion), of_motion(result), power(2, max_bits))

  // The largest multiple of the rotation's denominator that fits is at least half of 2^max_bits.
  count = divide(one().shl(max_bits).sub_int(1), rotation.denominator, :floor)
  proof big.power_of_two_is_monotonic(rotation.bits(), max_bits)
  proof largest_multiple_is_over_half(
    count.value(),
    rotation.denominator.value(),
    power(2, max_bits),
  )
  parts = rotation.denominator.mul(count)
  x = divide(motion.map.x.mul(parts), motion.denominator, :half_even)
  y = divide(motion.map.y.mul(parts), motion.denominator, :half_even)

  spec nearest = Complex { x: x.value(), y: y.value(), w: parts.value() }
  shift = Point.from_integers(x, y, parts)
  rounded = Motion.from_parts(motion.mirrors(), rotation, shift)
  proof same_is_transitive(of_motion(rounded).shift(), of_point(shift), nearest)
  proof rounding_is_small(of_motion(motion).shift(), nearest, power(2, max_bits))
  proof rounded_motion_fits(motion, rounded, rotation, count.value(), nearest, max_bits)
  rounded
}
