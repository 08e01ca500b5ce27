import ./samples { AnySpot, Turn, chain, triple }

test "a rotation turns points counterclockwise" {
  expect Point(2, 1).rotated(Rotation.quarter_turns(1)) == Point(-1, 2)
  expect Point(5, 0).rotated(triple(3, 4, 5)) == Point(3, 4)
  expect "{Point(0, 1).rotated(triple(3, 4, 5))}" == "(-4/5, 3/5)"
}

test "a point can be made from fractions" {
  point = Point.from_fractions(Fraction(1, 4), Fraction(-5, 6))
  expect point.denominator == Integer.from_int(12)
  expect point.coordinates() == (Fraction(1, 4), Fraction(-5, 6))
  expect point.to_floats() == (0.25, -5.0 / 6.0)
  expect point.squared_distance(Point(1, 0)) == Fraction(181, 144)
}

test "a point that no float can hold gives no floats" {
  expect Point.from_integers(one(), one().shl(1024), one()).to_floats() is none
}

// These are the laws in proved.stet, on the code as it runs.
test "distances, undoing and composing are exact" (
  a: AnySpot,
  b: AnySpot,
  turns: List<Turn>,
  last: Turn,
) {
  (p, q, rotation) = (a.point(), b.point(), chain(turns))
  expect p.rotated(rotation).squared_distance(q.rotated(rotation)) == p.squared_distance(q)
  expect p.rotated(rotation).rotated(rotation.inverse()) == p
  expect p.rotated(rotation).rotated(last.rotation()) == p.rotated(rotation.then(last.rotation()))
}
