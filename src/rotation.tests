import math { pi }
import ./samples { Turn, chain, triple }

test "a half-angle tangent gives a Pythagorean triple" {
  expect "{Rotation.from_half_tangent(Fraction(1, 2))}" == "cos 3/5, sin 4/5"
  expect Rotation.from_half_tangent(Fraction(-1, 3)) == triple(4, -3, 5)
  expect Rotation.from_half_tangent(Fraction(0)) == Rotation.identity()
  expect Rotation.from_half_tangent(Fraction(1)) == Rotation.quarter_turns(1)
}

test "quarter turns go counterclockwise, and wrap around" {
  expect Rotation.quarter_turns(each(0, 4, Int.min_value())) == triple(1, 0, 1)
  expect Rotation.quarter_turns(5) == triple(0, 1, 1)
  expect Rotation.quarter_turns(-2) == triple(-1, 0, 1)
  expect Rotation.quarter_turns(-1) == triple(0, -1, 1)
  expect Rotation.quarter_turns(1).to_radians() == pi / 2.0
}

test "integers that aren't a rotation are refused" {
  (x, y, denominator) = each((3, 4, 6), (3, 4, -5), (0, 0, 0), (1, 1, 1))
  expect Rotation.from_integers(
    Integer.from_int(x),
    Integer.from_int(y),
    Integer.from_int(denominator),
  ) is none
}

test "composing adds the angles, and cancels what it can" {
  expect triple(6, 8, 10) == triple(3, 4, 5) and triple(6, 8, 10).bits() == 3
  expect triple(3, 4, 5).then(triple(5, 12, 13)) == triple(-33, 56, 65)
  expect triple(3, 4, 5).then(triple(3, 4, 5)) == triple(-7, 24, 25)
  expect triple(3, 4, 5).then(triple(4, 3, 5)) == Rotation.quarter_turns(1)
}

test "every rotation is in lowest terms" (first: List<Turn>, second: List<Turn>, turn: Turn) {
  for rotation in [turn.rotation(), chain(first).then(chain(second))] {
    expect gcd(rotation.x, rotation.y) == one()
  }
}

test "the inverse takes a rotation back out of a chain" (first: List<Turn>, second: List<Turn>) {
  (a, b) = (chain(first), chain(second))
  expect a.then(b) == b.then(a)
  expect a.then(b).then(a.inverse()) == b
  expect a.then(a.inverse()) == Rotation.identity()
}
