part of approximate

proof fn half_tangent_is_kept(rotation: Rotation, p: Int, q: Int, low: Slope, high: Slope) {
  require rotation.has_half_tangent(p, q), is_between(p, q, low, high)
  claim has_half_tangent_between(rotation, low, high)
}

proof fn half_tangent_of_complement(rotation: Rotation, mirrored: Rotation, p: Int, q: Int) {
  require p >= 0, q > 0, rotation.has_half_tangent(p, q)
  require mirrored.x == rotation.y,
    mirrored.y == rotation.x,
    mirrored.denominator == rotation.denominator
  claim mirrored.has_half_tangent(q - p, q + p)

  (x, y, d) = (rotation.x.value(), rotation.y.value(), rotation.denominator.value())
  prove (d - x) * q * (d + x) == p * y * (d + x)
  prove (d - x) * q == p * y
}

proof fn bits_are_enough(n: Int, d: Int, zeros: Int, spare: Int) {
  require n > 0, d > 0, zeros == max(big.bit_size(d) - big.bit_size(n), 0)
  require 0 <= spare <= 64, zeros < power(2, spare)
  claim n * power(2, zeros + 56 + spare) >= 60 * 512 * (zeros + 59 + spare) * d

  bit_lengths_bound_ratio(d, n)
  big.exponents_add(2, zeros + 1, 55 + spare)
  big.exponents_add(2, 55, spare)
  prove power(2, zeros + 1) * n * power(2, 55 + spare) >= d * power(2, 55 + spare)
}

// Each unit is from 1/60 of a radian to 7 radians.
proof fn size_in_radians(angle: Angle, far: Far) {
  spec n = angle.amount().numerator.value()
  spec d = angle.amount().denominator.value()

  require n >= 0

  claim range(n, 420 * n, 60 * d).has(angle.in_radians(far.pi()))

  (pi, sizes) = (range(314, 315, 100), range(n, 420 * n, 60 * d))
  pi_is_about_right(far)
  if angle is :degrees(_) {
    has_multiple(pi, far.pi(), sizes, angle.in_radians(far.pi()), n, 300)
  }

  if angle is :turns(_) {
    has_multiple(pi, far.pi(), sizes, angle.in_radians(far.pi()), 6 * n, 5)
  }
}

proof fn tolerance_is_many_units(tolerance: Angle, allowed: Bounds, bits: Int) {
  spec n = tolerance.amount().numerator.value()
  spec d = tolerance.amount().denominator.value()

  require n > 0, bits >= 0, n * power(2, bits) >= 60 * 512 * (bits + 3) * d
  require allowed.width() <= 4,
    every far: Far { allowed.at(bits).has(tolerance.in_radians(far.pi())) }

  claim allowed.low.value() >= 256 * (bits + 3)

  some_far = Far { terms: 1 << 64 }
  size_in_radians(tolerance, some_far)
  ranges_meet(allowed.at(bits), range(n, 420 * n, 60 * d), tolerance.in_radians(some_far.pi()))
  sign_of_factor(allowed.high.value() - 512 * (bits + 3), 60 * d)
}

// The arc between two half angles that are in fixed point.
spec fn arc_of(right_angles: Int, least: Int, most: Int, bits: Int) -> Arc {
  Arc { right_angles, low: ratio(least, power(2, bits)), high: ratio(most, power(2, bits)) }
}

// Whether half of the rotation's angle is from `least` to `most`. A wide tolerance can take those
// past the limits of an Arc, and then the angle is zero.
spec fn is_half_between(rotation: Rotation, least: Int, most: Int, bits: Int) -> Bool {
  opaque
  arc_of(0, least, most, bits).has(rotation)
    or (least <= 0 <= most and arc_of(0, 0, 0, bits).has(rotation))
}

proof fn right_angle_has_arc(rotation: Rotation, count: Int, bits: Int) {
  require rotation.denominator.value() == 1,
    (rotation.x.value(), rotation.y.value()) == quarter_turned(1, 0, count)
  claim arc_of(count, 0, 0, bits).has(rotation)

  prove every far: Far {
    far.tan_is_at_most(ratio(0, power(2, bits)), ratio(0, 2))
      and far.tan_is_at_least(ratio(0, power(2, bits)), ratio(0, 2))
  } by {
    tangent_of_zero(power(2, bits), 2, far)
  }
}

proof fn identity_is_between(identity: Rotation, least: Int, most: Int, bits: Int) {
  require least <= 0 <= most,
    identity.x.value() == 1,
    identity.y.value() == 0,
    identity.denominator.value() == 1
  claim is_half_between(identity, least, most, bits)

  right_angle_has_arc(identity, 0, bits)
}

proof fn right_angle_is_within(rotation: Rotation, count: Int, angle: Angle, tolerance: Angle) {
  require angle.right_angles() is some(all) and (all - count) % 4 == 0, tolerance.sign() >= 0
  require rotation.denominator.value() == 1,
    (rotation.x.value(), rotation.y.value()) == quarter_turned(1, 0, count)
  claim is_within(rotation, angle, tolerance)

  whole = angle.right_angles() else 0
  arc = arc_of(whole, 0, 0, 0)
  right_angle_has_arc(rotation, whole, 0)
  prove every far: Far {
    is_inside(
      arc.low,
      arc.high,
      angle.past_right_angles(whole, far.pi()),
      tolerance.in_radians(far.pi()),
    )
  } by {
    size_in_radians(tolerance, far)
    nothing_is_past(angle, whole, far.pi())
    zero_is_inside(
      arc.low,
      angle.past_right_angles(whole, far.pi()),
      tolerance.in_radians(far.pi()),
    )
  }
}

proof fn reached_angle_is_within(rotation: Rotation, found: Int, angle: Angle, tolerance: Angle) {
  require any count: Count {
    (count.value - found) % 4 == 0 and angle.reaches(count, tolerance)
  }

  require rotation.denominator.value() == 1,
    (rotation.x.value(), rotation.y.value()) == quarter_turned(1, 0, found)
  claim is_within(rotation, angle, tolerance)

  prove every count: Count {
    if (count.value - found) % 4 == 0 and angle.reaches(count, tolerance) {
      is_within(rotation, angle, tolerance)
    }
  } by {
    arc = arc_of(count.value, 0, 0, 0)
    right_angle_has_arc(rotation, count.value, 0)
    prove every far: Far {
      is_inside(
        arc.low,
        arc.high,
        angle.past_right_angles(count.value, far.pi()),
        tolerance.in_radians(far.pi()),
      )
    }
  }
}

proof fn nothing_is_past(angle: Angle, whole: Int, pi: Ratio) {
  require angle.right_angles() == whole
  claim angle.past_right_angles(whole, pi).top == 0
}

proof fn zero_is_inside(zero: Ratio, target: Ratio, allowed: Ratio) {
  require zero.top == 0, target.is_no_larger_than(allowed)
  claim is_inside(zero, zero, target, allowed)
}

proof fn tangent_gives_angle(
  part: Rotation,
  low: Slope,
  high: Slope,
  least: Int,
  most: Int,
  bits: Int,
) {
  spec unit = power(2, bits)

  require 0 <= least <= most <= unit, low.run.value() == unit, high.run.value() == unit
  require has_half_tangent_between(part, low, high)
  require every far: Far {
    far.tan_is_at_most(ratio(least, unit), ratio(low.rise.value(), unit))
      and far.tan_is_at_least(ratio(most, unit), ratio(high.rise.value(), unit))
  }

  claim arc_of(0, least, most, bits).has(part) and is_half_between(part, least, most, bits)

  slope = ratio(part.y.value(), part.denominator.value() + part.x.value())
  prove every far: Far {
    far.tan_is_at_most(ratio(least, unit), slope) and far.tan_is_at_least(ratio(most, unit), slope)
  } by {
    slopes_are_ordered(ratio(least, unit), ratio(low.rise.value(), unit), slope, far)
    slopes_are_ordered(ratio(most, unit), slope, ratio(high.rise.value(), unit), far)
  }
}

proof fn inverse_is_between(part: Rotation, inverse: Rotation, least: Int, most: Int, bits: Int) {
  require arc_of(0, least, most, bits).has(part)
  require inverse.x == part.x,
    inverse.y.value() == -part.y.value(),
    inverse.denominator == part.denominator
  claim is_half_between(inverse, -most, -least, bits)

  (arc, mirrored) = (arc_of(0, least, most, bits), arc_of(0, -most, -least, bits))
  unfold arc.has(part)
  slope = ratio(part.y.value(), part.denominator.value() + part.x.value())
  prove every far: Far {
    far.tan_is_at_most(mirrored.low, slope.neg())
      and far.tan_is_at_least(mirrored.high, slope.neg())
  } by {
    tangent_mirrors(arc.low, slope, far)
    tangent_mirrors(arc.high, slope, far)
  }

  prove range(-1, 1, 1).has(mirrored.low) and range(-1, 1, 1).has(mirrored.high)
  unfold mirrored.has(inverse)
}

proof fn narrowed_range_is_inside(
  rest: Range,
  target: Ratio,
  room: Range,
  allowed: Ratio,
  least: Int,
  most: Int,
) {
  require rest.unit > 0, rest.has(target), room.has(allowed), room.unit == rest.unit
  require rest.high - room.low <= least, most <= rest.low + room.low
  claim is_inside(ratio(least, 2 * rest.unit), ratio(most, 2 * rest.unit), target, allowed)

  has_sum(rest, target, room, allowed)
}

proof fn arc_turns(arc: Arc, part: Rotation, rotation: Rotation, count: Int, whole: Int) {
  require arc.right_angles == 0,
    arc.has(part),
    (whole - count) % 4 == 0,
    rotation.denominator == part.denominator
  require (rotation.x.value(), rotation.y.value())
    == quarter_turned(part.x.value(), part.y.value(), count)
  claim Arc { ..arc, right_angles: whole }.has(rotation)

  prove quarter_turned(rotation.x.value(), rotation.y.value(), -whole)
    == (part.x.value(), part.y.value())
}

proof fn whole_is_within(
  rotation: Rotation,
  part: Rotation,
  angle: Angle,
  tolerance: Angle,
  split: Split,
  allowed: Bounds,
  bits: Int,
) {
  spec least = split.rest.high.value() - allowed.low.value()
  spec most = split.rest.low.value() + allowed.low.value()

  require bits >= 0, any count: Count { split.is_of(angle, count, bits) }
  require every far: Far { allowed.at(bits).has(tolerance.in_radians(far.pi())) }
  require is_half_between(part, least, most, bits + 1), rotation.denominator == part.denominator
  require (rotation.x.value(), rotation.y.value())
    == quarter_turned(part.x.value(), part.y.value(), split.quarter_turns)

  claim is_within(rotation, angle, tolerance)

  (low, high) = if arc_of(0, least, most, bits + 1).has(part) { (least, most) } else { (0, 0) }
  prove every count: Count {
    if split.is_of(angle, count, bits) { is_within(rotation, angle, tolerance) }
  } by {
    arc = arc_of(count.value, low, high, bits + 1)
    arc_turns(arc_of(0, low, high, bits + 1), part, rotation, split.quarter_turns, count.value)
    prove every far: Far {
      is_inside(
        arc.low,
        arc.high,
        angle.past_right_angles(count.value, far.pi()),
        tolerance.in_radians(far.pi()),
      )
    } by {
      narrowed_range_is_inside(
        split.rest.at(bits),
        angle.past_right_angles(count.value, far.pi()),
        allowed.at(bits),
        tolerance.in_radians(far.pi()),
        low,
        high,
      )
    }
  }
}
