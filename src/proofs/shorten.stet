part of shorten

// Only the right angles are on an axis, and their denominator is 1.
proof fn is_off_the_axes(rotation: Rotation) {
  require rotation.denominator.value() > 1
  claim rotation.x.value() != 0 and rotation.y.value() != 0

  (x, y, d) = (rotation.x.value(), rotation.y.value(), rotation.denominator.value())
  if x == 0 or y == 0 {
    prove x + y == d or x + y == -d
    divides_common_factor(d, x, y, d)
  }
}

// A rotation that doesn't fit has no half-angle tangent that does.
proof fn tangent_is_beyond(rotation: Rotation, tangent: Slope, limit: Int) {
  require tangent.run.value() > 0, limit < rotation.denominator.value()
  require rotation.has_half_tangent(tangent.rise.value(), tangent.run.value())
  claim tangent.is_beyond(limit)

  prove every other: Slope {
    if other.run.value() > 0 and gap(other, tangent) == 0 { other.norm_value() > limit }
  } by {
    denominator_is_within_norm(rotation, other)
  }
}

proof fn tangent_of_complement(x: Int, y: Int, d: Int) {
  require x > 0, y > 0, d > 0, is_on_circle(x, y, d)
  claim y < d and x * (d + x + y) == (d + x - y) * (d + y)
}

proof fn first_quadrant_is_near(part: Rotation, other: Rotation) {
  require part.x.value() > 0, part.y.value() > 0, other.y.value() >= 0
  claim is_short_of_opposite(part, other)

  prove part.x.value() < part.denominator.value()
  prove other.x.value() >= -other.denominator.value()
}
