// What it means for a rotation to be within a tolerance of an angle. Nothing here is compiled.

import ./angle { Angle }
import ./ratio { Ratio, range, ratio }
import ./rotation { Rotation, quarter_turned }
import ./series { Far }

// The angles, in radians, from `right_angles` π/2 + 2 `low` to `right_angles` π/2 + 2 `high`.
pub spec data Arc { right_angles: Int, low: Ratio, high: Ratio }

// Some arc has the rotation's angle in it, and is itself all within the tolerance.
pub spec fn is_within(rotation: Rotation, angle: Angle, tolerance: Angle) -> Bool {
  opaque
  any arc: Arc { arc.has(rotation) and arc.is_near(angle, tolerance) }
}

// Once the right angles are taken out, the rotation's half-angle tangent is from tan(low) to
// tan(high). The tangent rises all the way from -1 to 1, so the half angle is from `low` to `high`.
pub spec fn Arc.has(self, rotation: Rotation) -> Bool {
  opaque
  (x, y) = quarter_turned(rotation.x.value(), rotation.y.value(), -@right_angles)
  run = rotation.denominator.value() + x
  run > 0 and range(-1, 1, 1).has(@low) and range(-1, 1, 1).has(@high) and every far: Far {
    far.tan_is_at_most(@low, ratio(y, run)) and far.tan_is_at_least(@high, ratio(y, run))
  }
}

pub spec fn Arc.is_near(self, angle: Angle, tolerance: Angle) -> Bool {
  opaque
  every far: Far {
    is_inside(
      @low,
      @high,
      angle.past_right_angles(@right_angles, far.pi()),
      tolerance.in_radians(far.pi()),
    )
  }
}

// Whether the angles from 2 `low` to 2 `high` are all within `allowed` of `target`.
pub spec fn is_inside(low: Ratio, high: Ratio, target: Ratio, allowed: Ratio) -> Bool {
  target.minus(allowed).is_at_most(low.times(ratio(2, 1)))
    and high.times(ratio(2, 1)).is_at_most(target.plus(allowed))
}
