// These call the package as its users do. Each module's own tests go deeper.

import big { Integer }
import ./src/reference { Protractor }
import ./src/samples { Turn, chain, triple }

fn in_every_unit(amount: Fraction) -> List<Angle> {
  [:degrees(amount), :turns(amount), :radians(amount)]
}

// The expected rotations are from trying every triple in turn.
test "the angle and the tolerance are each read in their own unit" {
  (angles, tolerances) = (in_every_unit(Fraction(7, 10)), in_every_unit(Fraction(1, 100)))
  expect angles.map(angle => approximate(angle, :degrees(Fraction(1))))
    == [triple(1, 0, 1), triple(-12, -35, 37), triple(105, 88, 137)]
  expect tolerances.map(tolerance => approximate(:degrees(Fraction(40)), tolerance))
    == [triple(20_424, 17_143, 26_665), triple(4, 3, 5), triple(105, 88, 137)]
}

test "the angle is within the tolerance, in any two units" (n: i32, parts: u8, fineness: u32) {
  protractor = Protractor(200)
  for angle in in_every_unit(Fraction(n, Int(parts) + 1)) {
    for tolerance in in_every_unit(Fraction(1, Int(fineness) + 1)) {
      expect protractor.is_within(approximate(angle, tolerance), angle, tolerance)
    }
  }
}

test "a tolerance that can't be met is refused, in any unit" {
  angle = Angle.degrees(Fraction(30))
  for tolerance in in_every_unit(Fraction(-1, 1000)) {
    expect approximate(angle, tolerance) fails :negative_tolerance
  }

  for tolerance in in_every_unit(Fraction(0)) {
    expect approximate(angle, tolerance) fails :no_exact_rotation
    expect approximate(:degrees(Fraction(90)), tolerance) == triple(0, 1, 1)
  }
}

test "a right angle on the very edge of the tolerance is chosen" {
  expect approximate(:degrees(Fraction(89)), :degrees(Fraction(1))) == triple(0, 1, 1)
  expect approximate(:turns(Fraction(1, 8)), :degrees(Fraction(45))) == triple(1, 0, 1)
  expect approximate(:radians(Fraction(-1, 10)), :radians(Fraction(1, 10))) == triple(1, 0, 1)
}

test "each bit of a small budget is kept to, and used" {
  rotation = approximate(:degrees(Fraction(30)), :degrees(Fraction(1, 1000)))
  denominators = [1, 2, 3, 4, 5, 6, 7, 8].map(bits => shorten(rotation, bits).rotation.denominator)
  expect denominators == [1, 1, 5, 5, 17, 53, 65, 241].map(n => Integer.from_int(n))
}

test "a chain is shortened to its budget, by no more than is reported" (turns: List<Turn>) {
  rotation = chain(turns.first_items(8))
  protractor = Protractor(400)
  for max_bits in 1..=12 {
    short = shorten(rotation, max_bits)
    change =
      protractor.between(protractor.of_rotation(rotation), protractor.of_rotation(short.rotation))
    expect short.rotation.denominator.compare(Integer.from_int(1 << max_bits)) < 0
    expect change.compare(protractor.of_angle(:radians(short.max_change_radians))) <= 0
  }
}

// JSON and `parse_decimal` refuse to read back more than 5,000 digits, so README.md advises bytes.
test "a long chain can be saved as bytes" {
  var rotation = triple(-3, -4, 5)
  for _ in 0..13 { rotation = rotation.then(rotation) }
  expect "{rotation.denominator}".size > 5000

  saved = [rotation.x, rotation.y, rotation.denominator].map(n => n.signed_bytes())
  loaded = saved.map(bytes => Integer.from_signed_bytes(bytes))
  expect Rotation.from_integers(loaded[0], loaded[1], loaded[2]) == rotation
}

test "a long motion can be saved by its parts, and shortened" {
  hinge = Motion.turn_about(Point.from_fractions(Fraction(1, 2), Fraction(7)), triple(3, 4, 5))
  var motion = hinge.then(Motion.move_by(Fraction(1, 3), Fraction(0)))
  for _ in 0..8 { motion = motion.then(motion) }
  motion = motion.then(Motion.mirror_through(Point(0, 1), Point(2, 2)))

  (turn, shift) = (motion.rotation(), motion.shift())
  saved = [turn.x, turn.y, turn.denominator, shift.x, shift.y, shift.denominator].map(
    n => n.signed_bytes()
  )
  n = saved.map(bytes => Integer.from_signed_bytes(bytes))
  rotation = Rotation.from_integers(n[0], n[1], n[2]) else panic("it was a rotation")
  expect Motion.from_parts(motion.mirrors(), rotation, Point.from_integers(n[3], n[4], n[5]))
    == motion

  short = shorten_motion(motion, 20, Drawing([Point(0, 0), Point(4, 3)]))
  expect short.motion.bits() == 20 and short.max_distance.compare(Fraction(1, 10_000)) < 0
}
