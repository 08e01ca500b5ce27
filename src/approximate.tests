import ./integers { divide }
import ./reference { Protractor }
import ./samples { all_rotations, apart, triple }

type Unit = degrees | turns | radians

fn Unit.of(self, amount: Fraction) -> Angle {
  match self {
    :degrees => :degrees(amount)
    :turns => :turns(amount)
    :radians => :radians(amount)
  }
}

fn degrees(numerator: Int, denominator: Int = 1) -> Angle {
  :degrees(Fraction(numerator, denominator))
}

fn is_met(angle: Angle, tolerance: Angle, protractor: Protractor) -> Bool {
  protractor.is_within(approximate(angle, tolerance), angle, tolerance)
}

test "familiar angles get familiar triples" {
  expect approximate(degrees(37), degrees(1)) == triple(4, 3, 5)
  expect approximate(degrees(45), degrees(2)) == triple(21, 20, 29)
  expect approximate(degrees(-113), degrees(1)) == triple(-5, -12, 13)
  expect approximate(degrees(80), degrees(each(11, 180, 1 << 60))) == triple(0, 1, 1)
}

test "right angles are exact at any tolerance, and nothing else has a tolerance of zero" {
  expect approximate(degrees(-450), degrees(each(0, 1, 400))) == triple(0, -1, 1)
  expect approximate(:radians(Fraction(0)), degrees(0)) == Rotation.identity()
  expect approximate(degrees(30), degrees(0)) fails :no_exact_rotation
  expect approximate(:radians(Fraction(1)), degrees(0)) fails :no_exact_rotation
  expect approximate(degrees(each(0, 30)), degrees(-1)) fails :negative_tolerance
}

test "the angle is within the tolerance" (
  n: Int,
  parts: u32,
  unit: Unit,
  size: u8,
  shift: u8,
  tolerance_unit: Unit,
) {
  angle = unit.of(Fraction(n, Int(parts) + 1))
  tolerance = Fraction.from_integers(Integer.from_int(Int(size) + 1), one().shl(shift))
  expect is_met(angle, tolerance_unit.of(tolerance), Protractor(512))
}

test "a right angle is within a tolerance that just reaches it, and not one a hair less" {
  protractor = Protractor(512)
  (unit, amount, gap) = each(
    (Unit.turns, Fraction(65_535, 35), Fraction(1, 14)),
    (Unit.degrees, Fraction(-5_659_089_817, 8), Fraction(23, 8)),
  )
  (angle, less) = (unit.of(amount), unit.of(gap.add(Fraction(-1, 1 << 62))))
  chosen = approximate(angle, unit.of(gap))
  expect chosen.bits() == 1 and protractor.is_within(chosen, angle, unit.of(gap))
  expect not protractor.is_within(chosen, angle, less) and is_met(angle, less, protractor)
}

test "huge angles and tiny tolerances are met too" {
  protractor = Protractor(4000)
  for unit in Unit.all {
    for (size, precision) in [(0, -700), (300, -300), (-300, -310), (700, 0)] {
      amount = Fraction.power_of_ten(i32(size))
      angle = unit.of(Fraction.from_integers(amount.numerator, amount.denominator.mul_int(-7)))
      expect is_met(angle, :degrees(Fraction.power_of_ten(i32(precision))), protractor)
    }
  }
}

// A simple rotation just outside the range is the likeliest wrong answer, and rounding the wrong
// way could let it in. Ordinary inputs would almost never show that.
test "a simple rotation that misses by a hair isn't chosen, and one just inside is" {
  protractor = Protractor(400)
  unit = one().shl(400)
  per_degree = protractor.of_angle(degrees(1))
  for tempting in all_rotations(30) {
    for shift in [7, 8, 20, 21, 63, 64, 100] {
      tolerance = divide(unit.shr(shift), Integer.from_int(3), :floor)
      for scale in [unit, per_degree] {
        kind = if scale == unit { Unit.radians } else { Unit.degrees }
        allowed = kind.of(Fraction.from_integers(tolerance, scale))
        for side in [-1, 1] {
          edge = protractor.of_rotation(tempting).add(tolerance.mul_int(side))
          outside = edge.add(one().shl(50).mul_int(side))
          inside = edge.sub(tolerance.shr(30).mul_int(side))
          expect approximate(kind.of(Fraction.from_integers(outside, scale)), allowed) != tempting
          expect approximate(kind.of(Fraction.from_integers(inside, scale)), allowed) == tempting
        }
      }
    }
  }
}

test "no rotation within the tolerance has a smaller denominator" {
  rotations = all_rotations(2500)
  angles = rotations.map(rotation => rotation.to_radians())
  tenths = each(2, 11, 64, 333, 449)
  for angle in -1800..1800 by 25 {
    first = angles.find_where(
      a => apart(a, (F64(angle) / 10.0).to_radians()) <= (F64(tenths) / 10.0).to_radians()
    ) else panic("the list is long enough")
    expect approximate(degrees(angle, 10), degrees(tenths, 10)).denominator
      == rotations[first].denominator
  }
}

fn Unit.radians_each(self) -> F64 {
  match self {
    :degrees => 1.0.to_radians()
    :turns => 360.0.to_radians()
    :radians => 1.0
  }
}

// Round numbers often put a rotation exactly on the edge of the tolerance, and that's within it.
// The slack only covers the floats' own errors, as no rotation in the list misses by so little.
test "the least denominator is found for round numbers, in any two units" {
  rotations = all_rotations(500)
  angles = rotations.map(rotation => rotation.to_radians())
  steps = [(Unit.degrees, 1), (Unit.turns, 360), (Unit.radians, 50)]
  ((unit, parts), (tolerance_unit, tolerance_parts)) = (steps[each(0..3)], steps[each(0..3)])
  for size in [2, 5, 15, 45] {
    allowed = F64(size) / F64(tolerance_parts) * tolerance_unit.radians_each() + 1e-12
    for n in -200..=200 {
      target = F64(n) / F64(parts) * unit.radians_each()
      first =
        angles.find_where(a => apart(a, target) <= allowed) else panic("the list is too short")
      found =
        approximate(unit.of(Fraction(n, parts)), tolerance_unit.of(Fraction(size, tolerance_parts)))
      expect found.denominator == rotations[first].denominator
    }
  }
}

test "the opposite angle gives the inverse" (n: i32, parts: u8, unit: Unit, fineness: u16) {
  tolerance = degrees(50, Int(fineness) + 1)
  forward = approximate(unit.of(Fraction(n, Int(parts) + 1)), tolerance)
  expect approximate(unit.of(Fraction(-Int(n), Int(parts) + 1)), tolerance) == forward.inverse()
}

test "one direction gives one rotation, even where two are equally good" {
  (n, tolerance) = (each(30, 45, 135, -45), degrees(each(1, 9, 45, 50)))
  rotation = approximate(degrees(n), tolerance)
  expect approximate(degrees(n + 360), tolerance) == rotation
  expect approximate(:turns(Fraction(n - 720, 360)), tolerance) == rotation
  expect approximate(degrees(-n), tolerance) == rotation.inverse()
}

test "halfway between two right angles, a wide tolerance gives 0° or 180°" {
  expect "{approximate(degrees(each(135, 225)), degrees(45))}" == "cos -1, sin 0"
  expect "{approximate(degrees(315), degrees(45))}" == "cos 1, sin 0"
  expect "{approximate(degrees(135), degrees(2))}" == "cos -21/29, sin 20/29"
  expect "{approximate(degrees(225), degrees(2))}" == "cos -21/29, sin -20/29"
}

test "a refusal says what's wrong" {
  expect "{ToleranceError.negative_tolerance}" == "a tolerance can't be negative"
  expect "{ToleranceError.no_exact_rotation}"
    == "only a multiple of 90° can have a tolerance of zero"
}
