import ./reference { Protractor }
import ./samples { Turn, all_rotations, apart, chain, triple }

fn long_chain(links: Int) -> Rotation {
  var total = Rotation.identity()
  for i in 1..=links {
    total = total.then(Rotation.from_half_tangent(Fraction(i, 1000 + 7 * i)))
  }

  total
}

test "a rotation that fits is left alone" {
  rotation = triple(-119, 120, 169)
  expect shorten(rotation, each(8, Int.max_value()))
    == Shortened { rotation, max_change_radians: Fraction(0) }
  expect shorten(rotation, 7).rotation == triple(-20, 21, 29)
}

test "the least budget gives the nearest right angle" {
  shortened = shorten(triple(-3, -4, 5), each(1, 2))
  expect shortened.rotation == Rotation.quarter_turns(3)
  expect shortened.max_change_radians == Fraction(5_726_623_062, 1 << 33)  // 2/3, rounded up
}

test "no rotation that fits the budget is nearer" {
  max_bits = each(1..=8)
  angles = all_rotations((1 << max_bits) - 1).map(rotation => rotation.to_radians())
  for rotation in all_rotations(600) {
    angle = rotation.to_radians()
    shortened = shorten(rotation, max_bits).rotation
    expect shortened.bits() <= max_bits
    expect apart(angle, shortened.to_radians()) == angles.map(other => apart(angle, other)).min()
  }
}

// The bound is at least the true change, and no more than 6% over it.
fn is_reported_truly(rotation: Rotation, max_bits: Budget) -> Bool {
  shortened = shorten(rotation, max_bits)
  protractor = Protractor(max_bits + rotation.bits() + 200)
  change =
    protractor.between(protractor.of_rotation(rotation), protractor.of_rotation(shortened.rotation))
  bound = protractor.of_angle(:radians(shortened.max_change_radians))
  change.compare(bound) <= 0 and bound.mul_int(100).compare(change.mul_int(106)) <= 0
}

test "the reported bound covers the change" (turns: List<Turn>, extra_bits: u8) {
  expect is_reported_truly(chain(turns), 1 + extra_bits % 64)
}

test "a long chain is shortened to any size" {
  rotation = long_chain(80)
  expect rotation.bits() > 1000
  for max_bits in [1, 31, 64, 65, 500, rotation.bits() - 1] {
    expect is_reported_truly(rotation, max_bits)
  }
}

test "a tiny angle can be shortened to none at all" {
  tiny = Rotation.from_half_tangent(Fraction.power_of_ten(-100))
  expect shorten(each(tiny, tiny.inverse()), 64).rotation == Rotation.identity()
  expect is_reported_truly(tiny, each(64, 664))
}

// The search would panic on a right angle, so it matters that none can be built with larger
// integers.
test "a right angle fits any budget, however it was given" {
  expect shorten(triple(0, 80, 80), 1).rotation == Rotation.quarter_turns(1)
}
