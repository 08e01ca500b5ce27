// What it means for a rotation to be within a tolerance of an angle. Nothing here is compiled.

import ../angle { Angle }
import ../fraction { Fraction }
import ./growth { sine_grows }
import ./ratio { Ratio, has_multiple, order_is_transitive, range, ratio }
import ../rotation { Rotation, quarter_turned }
import ./series { Far, pi_is_about_right, sine_and_cosine_sizes, tangent_mirrors }

// The angles, in radians, from `right_angles` π/2 + 2 `low` to `right_angles` π/2 + 2 `high`.
pub spec data Arc { right_angles: Int, low: Ratio, high: Ratio }

// Some arc has the rotation's angle in it, and is itself all within the tolerance.
pub spec fn is_within(rotation: Rotation, angle: Angle, tolerance: Angle) -> Bool {
  opaque
  any arc: Arc { arc.has(rotation) and arc.is_near(angle, tolerance) }
}

// Once the right angles are taken out, the rotation's half-angle tangent is from tan(low) to
// tan(high). The tangent rises all the way from -1 to 1, so the half angle is from `low` to `high`.
pub spec fn Arc.has(self, rotation: Rotation) -> Bool {
  opaque
  (x, y) = quarter_turned(rotation.x.value(), rotation.y.value(), -@right_angles)
  run = rotation.denominator.value() + x
  run > 0 and range(-1, 1, 1).has(@low) and range(-1, 1, 1).has(@high) and every far: Far {
    far.tan_is_at_most(@low, ratio(y, run)) and far.tan_is_at_least(@high, ratio(y, run))
  }
}

pub spec fn Arc.is_near(self, angle: Angle, tolerance: Angle) -> Bool {
  opaque
  every far: Far {
    is_inside(
      @low,
      @high,
      angle.past_right_angles(@right_angles, far.pi()),
      tolerance.in_radians(far.pi()),
    )
  }
}

// Whether the angles from 2 `low` to 2 `high` are all within `allowed` of `target`.
pub spec fn is_inside(low: Ratio, high: Ratio, target: Ratio, allowed: Ratio) -> Bool {
  target.minus(allowed).is_at_most(low.times(ratio(2, 1)))
    and high.times(ratio(2, 1)).is_at_most(target.plus(allowed))
}

// The claims about tolerances would say nothing if every rotation met this definition. But the
// identity isn't within half a radian of one radian.
pub proof fn a_miss_is_not_within(identity: Rotation, one: Fraction, half: Fraction) {
  require identity.x.value() == 1, identity.y.value() == 0, identity.denominator.value() == 1
  require one.numerator.value() == 1, one.denominator.value() == 1
  require half.numerator.value() == 1, half.denominator.value() == 2

  spec angle = Angle.radians(one)
  spec tolerance = Angle.radians(half)
  claim not is_within(identity, angle, tolerance)

  prove every arc: Arc { not (arc.has(identity) and arc.is_near(angle, tolerance)) } by {
    (far, count, low) = (Far { terms: 1 << 64 }, arc.right_angles, arc.low)
    unfold arc.is_near(angle, tolerance)
    pi_is_about_right(far)
    only_two_arcs_are_near(low, arc.high, count, far.pi())
    if count == 0 { tangent_is_positive(low, far) }
    if count == 1 { tangent_is_over_minus_one(low, far) }
  }
}

proof fn only_two_arcs_are_near(low: Ratio, high: Ratio, count: Int, pi: Ratio) {
  spec target = ratio(1, 1).minus(pi.times(ratio(count, 2)))

  require range(314, 315, 100).has(pi), range(-1, 1, 1).has(low), range(-1, 1, 1).has(high)
  require is_inside(low, high, target, ratio(1, 2))

  claim 0 <= count <= 2
  claim (count != 0 or low.top > 0) and (count != 1 or ratio(-3, 5).is_at_most(low))

  order_is_transitive(target.minus(ratio(1, 2)), low.times(ratio(2, 1)), ratio(2, 1))
  if count == 1 {
    order_is_transitive(ratio(-6, 5), target.minus(ratio(1, 2)), low.times(ratio(2, 1)))
  }

  order_is_transitive(ratio(-2, 1), high.times(ratio(2, 1)), target.plus(ratio(1, 2)))
}

proof fn tangent_is_positive(x: Ratio, far: Far) {
  require x.top > 0, range(-1, 1, 1).has(x)
  claim not far.tan_is_at_most(x, ratio(0, 2))

  zero = ratio(0, x.bottom)
  sine_and_cosine_sizes(zero, far)
  sine_grows(0, x.top, x.bottom, far)
  prove far.sin(x).top > 0
}

proof fn tangent_is_over_minus_one(x: Ratio, far: Far) {
  require ratio(-3, 5).is_at_most(x), range(-1, 1, 1).has(x)
  claim not far.tan_is_at_most(x, ratio(-1, 1))

  size = ratio(max(x.top, -x.top), x.bottom)
  (sin, cos) = (far.sin(size), far.cos(size))
  sine_and_cosine_sizes(size, far)
  if x.top < 0 {
    tangent_mirrors(size, ratio(1, 1), far)
    has_multiple(range(0, size.top, x.bottom), sin, range(0, 6, 10), sin, 10, x.bottom)
    has_multiple(
      range(2 * x.bottom - size.top, 2 * x.bottom, 2 * x.bottom),
      cos,
      range(7, 10, 10),
      cos,
      5,
      x.bottom,
    )
    if cos.is_at_most(sin) { order_is_transitive(ratio(7, 10), sin, ratio(6, 10)) }
  }
}
