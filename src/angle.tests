import math

// Whether the bounds are at most four units apart, and hold this number of units.
fn holds_tightly(bounds: Bounds, units: F64) -> Bool {
  low = bounds.low.to_float() else return false
  high = bounds.high.to_float() else return false
  low <= units <= high and high - low <= 4.0
}

test "only whole right angles are exact" {
  expect Angle.degrees(Fraction(450)).exact_quarter_turns() == 1
  expect Angle.degrees(Fraction(-90)).exact_quarter_turns() == 3
  expect Angle.turns(Fraction(-5, 2)).exact_quarter_turns() == 2
  expect Angle.radians(Fraction(0)).exact_quarter_turns() == 0
  expect Angle.degrees(Fraction(each(30, 45, 91))).exact_quarter_turns() is none
  expect Angle.radians(Fraction(each(1, 90))).exact_quarter_turns() is none
}

test "every unit is converted and split as floats would do it" {
  bits = each(4, 11, 20)
  scale = F64(1 << bits)
  for n in -500..=500 {
    (amount, x) = (Fraction(n * 11, 7), F64(n) * 11.0 / 7.0)
    cases: List<(Angle, F64)> = [
      (:degrees(amount), x.to_radians()),
      (:turns(amount), x * math.tau),
      (:radians(amount), x),
    ]
    for (angle, radians) in cases {
      expect holds_tightly(angle.radian_bounds(bits), radians * scale)

      // Near an odd multiple of 45°, either neighboring right angle will do.
      split = angle.split(bits)
      past = radians - F64(split.quarter_turns) * math.pi / 2.0
      rest = if angle.exact_quarter_turns() is none { past.sin().atan2(past.cos()) } else { 0.0 }
      expect holds_tightly(split.rest, rest * scale)
      expect rest.abs() <= math.pi / 4.0 + 2.0 / scale
    }
  }
}

// The expected numbers are from mpmath.
test "a huge angle loses no precision" {
  (exponent, units) = each((22, 619_941_806_761_882.5), (300, -190_297_374_401_684.5))
  split = Angle.radians(Fraction.power_of_ten(i32(exponent))).split(50)
  expect split.quarter_turns == 3 and holds_tightly(split.rest, units)
  expect Angle.degrees(Fraction.power_of_ten(i32(exponent))).split(50)
    == Angle.degrees(Fraction(280)).split(50)
}
