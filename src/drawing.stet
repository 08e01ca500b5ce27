// Many points over one shared denominator.

import big { Integer }
import ./divisors {
  cofactor, divides, divides_in_turn, divides_sum, gcd_divides, gcd_of, is_multiple,
}
import ./gcd { gcd }
import ./integers { divide_exactly, one }
import ./packed { Pairs }
import ./point { Point }
import ./rotation { Rotation }

// A list of points that rotates much faster than a List<Point>. Its denominator is the least that
// serves them all, so `==` compares the points.
pub type Drawing { pairs: Pairs, pub readonly denominator: Integer }
  claim @denominator.value() > 0

pub Drawing is Equal

// The denominator is the least common multiple of the points' own, so it's large if many differ.
pub fn Drawing.new(points: [Point]) -> Drawing {
  denominator = shared_denominator(points)
  var pairs = List<(Integer, Integer)>()
  for point in points {
    scale = divide_exactly(denominator, point.denominator)
    pairs.push((point.x.mul(scale), point.y.mul(scale)))
  }

  Drawing { pairs: Pairs(pairs), denominator }
}

fn shared_denominator(points: [Point]) -> Integer {
  claim result.value() > 0
  claim every point in points { divides(point.denominator.value(), result.value()) }

  var denominator = one()
  for done, point in points {
    invariant denominator.value() > 0
    invariant every i in 0..done { divides(points[i].denominator.value(), denominator.value()) }

    spec before = denominator.value()
    spec own = point.denominator.value()
    proof gcd_divides(before, own)
    missing = divide_exactly(point.denominator, gcd(denominator, point.denominator))
    denominator = denominator.mul(missing)
    proof is_multiple(own, cofactor(before, gcd_of(before, own)), denominator.value())
    prove every i in 0..done { divides(points[i].denominator.value(), denominator.value()) } by {
      divides_sum(points[i].denominator.value(), missing.value(), before, 0, before)
    }
  }

  denominator
}

// Returns the points (x / denominator, y / denominator).
pub fn Drawing.from_ints(points: [(Int, Int)], denominator: Int = 1) -> Drawing {
  require denominator > 0

  var common = denominator
  for (x, y) in points {
    if common == 1 { break }
    common = common.gcd(x % common).gcd(y % common)
  }

  pairs = if common == 1 {
    Pairs.from_ints(points)
  } else {
    Pairs.from_ints(points.map(((x, y)) => (x / common, y / common)))
  }

  Drawing { pairs, denominator: Integer.from_int(denominator / common) }
}

pub fn Drawing.size(self) -> Size { @pairs.size() }

// Returns a point's x and y over the shared denominator, or none if there's no such point.
pub fn Drawing.numerators(self, index: Int) -> (Integer, Integer)? {
  if 0 <= index < @size() { @pairs.at(index) } else { none }
}

pub fn Drawing.get(self, index: Int) -> Point? {
  (x, y) = try @numerators(index)
  Point.from_integers(x, y, @denominator)
}

pub fn Drawing.points(self) -> List<Point> {
  List.filled_by(@size(), index => @get(index) else panic("the index is in range"))
}

// Returns the nearest floats, for display, or none if a coordinate is too large for one.
pub fn Drawing.to_floats(self) -> List<(F64, F64)>? {
  var floats = List<(F64, F64)>()
  for index in 0..@size() {
    (x, y) = @pairs.at(index)
    floats.push((try x.divide_to_float(@denominator), try y.divide_to_float(@denominator)))
  }

  floats
}

// Rotates every point about the origin.
pub fn Drawing.rotated(self, rotation: Rotation) -> Drawing {
  var pairs = @pairs.times(rotation.x, rotation.y)

  // With d as the rotation's denominator, rotating back multiplies the old numerators by d², and
  // those have nothing in common with the old denominator. So whatever cancels divides
  // d gcd(d, denominator), and that's odd, as d is in any rotation that's in lowest terms.
  common = pairs.cancel(rotation.denominator.mul(gcd(rotation.denominator, @denominator)))
  spec d = rotation.denominator.value()
  spec overlap = gcd_of(d, @denominator.value())
  proof gcd_divides(d, @denominator.value())
  proof is_multiple(d * overlap, cofactor(@denominator.value(), overlap), @denominator.value() * d)
  proof divides_in_turn(common.value(), d * overlap, @denominator.value() * d)
  Drawing { pairs, denominator: divide_exactly(@denominator.mul(rotation.denominator), common) }
}
