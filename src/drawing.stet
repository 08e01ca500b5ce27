// Many points over one shared denominator.

part proofs/drawing

import big { Integer }
import ./affine { Affine }
import ./gcd { gcd, small_gcd }
import ./integers { divide_exactly, one }
import ./motion { Motion, divides_motion_limit, motion_limit, of_motion }
import ./packed { Pairs, are_products, equal_pairs, product_of }
import ./point { Point }
import ./rotation {
  Rotation, divides_rotation_limit, divisor_of_rotated, is_on_circle, rotation_limit,
}
import ./proofs/complex { Complex, in_drawing }
import ./proofs/divisors {
  bezout, cofactor, divides, divides_in_turn, divides_sum, gcd_divides, gcd_of, gcd_survives,
  is_multiple,
}
import ./proofs/lowest_terms {
  are_multiples, common_factor_divides, divides_multiplier, divides_scaled_factor, shared_factor,
  shared_factor_divides, shared_factors_scale, smaller_denominator_serves,
}
import ./proofs/matrix { Matrix, divisor_of_image }

// A list of points that rotate or move together. Its denominator is the least that serves them all,
// so `==` compares the points.
//
// It's much faster than a List<Point> while its numbers are short, but undoing a long chain can
// take about as long. If the points' own denominators mostly differ, the shared one is far longer
// than any of them, and a list is faster.
pub type Drawing { pairs: Pairs, pub readonly denominator: Integer }
  claim @denominator.value() > 0
  claim shared_factor(@pairs.numbers(), @denominator.value()) == 1

pub Drawing is Equal

pub spec fn Drawing.count(self) -> Int { @pairs.numbers().size / 2 }

// A point's coordinates, times the shared denominator.
pub spec fn Drawing.x(self, index: Int) -> Int { @pairs.numbers().get(2 * index) else 0 }

pub spec fn Drawing.y(self, index: Int) -> Int { @pairs.numbers().get(2 * index + 1) else 0 }

// Whether the point at this index is (x / denominator, y / denominator).
pub spec fn Drawing.has_ratio(self, index: Int, x: Int, y: Int, denominator: Int) -> Bool {
  @x(index) * denominator == x * @denominator.value()
    and @y(index) * denominator == y * @denominator.value()
}

pub spec fn Drawing.has_point(self, index: Int, point: Point) -> Bool {
  @has_ratio(index, point.x.value(), point.y.value(), point.denominator.value())
}

// Drawings of the same points are `==`.
pub proof fn equal_drawings(a: Drawing, b: Drawing) {
  claim (a == b)
    == (a.count() == b.count()
      and every i in 0..a.count() { a.has_ratio(i, b.x(i), b.y(i), b.denominator.value()) })

  (p, q, d, e) =
    (a.pairs.numbers(), b.pairs.numbers(), a.denominator.value(), b.denominator.value())
  if a.count() == b.count() and every i in 0..a.count() { a.has_ratio(i, b.x(i), b.y(i), e) } {
    prove every i in 0..p.size { e * p[i] == d * q[i] } by {
      prove a.has_ratio(i / 2, b.x(i / 2), b.y(i / 2), e)
    }

    shared_factors_scale(e, p, d, d, q, e)
    equal_pairs(a.pairs, b.pairs)
    a.denominator.equals_by_value(b.denominator)
  }
}

// The denominator is the least common multiple of the points' own, so it's large if many differ.
pub fn Drawing.new(points: [Point]) -> Drawing {
  claim result.count() == points.size
  claim every i in 0..points.size { result.has_point(i, points[i]) }

  denominator = shared_denominator(points)
  var scaled = List<(Integer, Integer)>()
  for done, point in points {
    invariant scaled.size == done
    invariant every i in 0..done {
      points[i].is_ratio(scaled[i].0.value(), scaled[i].1.value(), denominator.value())
    }

    scale = divide_exactly(denominator, point.denominator)
    scaled.push((point.x.mul(scale), point.y.mul(scale)))
  }

  pairs = Pairs(scaled)
  proof least_denominator_is_lowest(points, pairs.numbers(), denominator.value())
  Drawing { pairs, denominator }
}

fn shared_denominator(points: [Point]) -> Integer {
  claim result.value() > 0 and is_least_to_serve(result.value(), points)

  var denominator = one()
  for done, point in points {
    invariant denominator.value() > 0 and is_least_to_serve(denominator.value(), points[..done])

    proof gcd_divides(denominator.value(), point.denominator.value())
    missing = divide_exactly(point.denominator, gcd(denominator, point.denominator))
    proof serve_one_more(points, done, denominator.value(), missing.value())
    denominator = denominator.mul(missing)
  }

  denominator
}

// Returns the points (x / denominator, y / denominator).
pub fn Drawing.from_ints(points: [(Int, Int)], denominator: Int = 1) -> Drawing {
  require denominator > 0
  claim result.count() == points.size
  claim every i in 0..points.size { result.has_ratio(i, points[i].0, points[i].1, denominator) }

  common = factor_of_ints(points, denominator)
  pairs = if common == 1 {
    Pairs.from_ints(points)
  } else {
    Pairs.from_ints(points.map(((x, y)) => (x / common, y / common)))
  }

  proof ints_are_canceled(points, denominator, pairs.numbers())
  Drawing { pairs, denominator: Integer.from_int(denominator / common) }
}

fn factor_of_ints(points: [(Int, Int)], denominator: Int) -> Int {
  require denominator > 0
  claim result > 0 and result == shared_factor(flattened(points), denominator)

  var common = denominator
  for done, (x, y) in points {
    proof if common == 1 { nothing_more_is_shared(points, done, denominator) }
    if common == 1 { return 1 }
    proof share_one_more(points, done, denominator)
    common = small_gcd(small_gcd(common, x % common), y % common)
  }

  common
}

pub fn Drawing.size(self) -> Size {
  claim result == @count()

  @pairs.size()
}

// Returns a point's x and y over the shared denominator, or none if there's no such point.
pub fn Drawing.numerators(self, index: Int) -> (Integer, Integer)? {
  claim (result is not none) == (0 <= index < @count())
  claim if result is some((x, y)) { x.value() == @x(index) and y.value() == @y(index) }

  if 0 <= index < @size() { @pairs.at(index) } else { none }
}

pub fn Drawing.get(self, index: Int) -> Point? {
  claim (result is not none) == (0 <= index < @count())
  claim if result is some(point) { @has_point(index, point) }

  (x, y) = try @numerators(index)
  Point.from_integers(x, y, @denominator)
}

pub fn Drawing.points(self) -> List<Point> {
  claim result.size == @count()
  claim every i in 0..result.size { @has_point(i, result[i]) }

  List.filled_by(@size(), index => @get(index) else panic("the index is in range"))
}

// Returns the nearest floats, for display, or none if a coordinate is too large for one.
pub fn Drawing.to_floats(self) -> List<(F64, F64)>? {
  var floats = List<(F64, F64)>()
  for index in 0..@size() {
    (x, y) = @pairs.at(index)
    floats.push((try x.divide_to_float(@denominator), try y.divide_to_float(@denominator)))
  }

  floats
}

pub spec fn Drawing.is_rotation_of(self, start: Drawing, rotation: Rotation) -> Bool {
  opaque
  (a, b) = (rotation.x.value(), rotation.y.value())
  denominator = rotation.denominator.value() * start.denominator.value()
  every i in 0..start.count() {
    @has_ratio(i, a * start.x(i) - b * start.y(i), b * start.x(i) + a * start.y(i), denominator)
  }
}

// Rotates every point about the origin.
pub fn Drawing.rotated(self, rotation: Rotation) -> Drawing {
  claim result.count() == @count() and result.is_rotation_of(self, rotation)
  claim terminates

  spec a = rotation.x.value()
  spec b = rotation.y.value()
  spec d = rotation.denominator.value()
  pairs = @pairs.transformed(Affine.of_rotation(rotation))
  spec products = pairs.numbers()

  proof factor_after_rotating(products, @pairs.numbers(), @denominator.value(), a, b, d)
  turned =
    cancel(pairs, @denominator.mul(rotation.denominator), rotation.limit_on_canceling(@denominator))
  spec common = shared_factor(products, @denominator.value() * d)
  prove every i in 0..@count() {
    turned.has_ratio(i, a * @x(i) - b * @y(i), b * @x(i) + a * @y(i), d * @denominator.value())
  } by {
    prove turned.x(i) * common == products[2 * i] and turned.y(i) * common == products[2 * i + 1]
    prove products[2 * i] == a * @x(i) - b * @y(i) and products[2 * i + 1] == b * @x(i) + a * @y(i)
  }

  turned
}

pub spec fn Drawing.is_motion_of(self, start: Drawing, motion: Motion) -> Bool {
  opaque
  every i in 0..start.count() {
    of_motion(motion).takes(in_drawing(start, i), in_drawing(self, i))
  }
}

// Returns where the motion puts every point, in the same order.
pub fn Drawing.moved(self, motion: Motion) -> Drawing {
  claim result.count() == @count() and result.is_motion_of(self, motion)
  claim terminates

  // This factor would cancel from every point, as when a drawing in millimeters moves by whole
  // millimeters. Leaving it out from the start saves a pass to divide by it.
  map = motion.map
  spare = gcd(gcd(@denominator, map.a), map.b)
  proof common_factor_divides(map.a.value(), map.b.value(), @denominator.value())
  scale = divide_exactly(@denominator, spare)
  scaled = Affine {
    mirrors: map.mirrors,
    a: divide_exactly(map.a, spare),
    b: divide_exactly(map.b, spare),
    x: map.x.mul(scale),
    y: map.y.mul(scale),
  }

  pairs = @pairs.transformed(scaled)
  spec products = pairs.numbers()
  spec whole = motion.denominator.value() * scale.value()
  spec parts = Scaling { map: scaled.over(1), spare: spare.value(), scale: scale.value() }

  proof factor_after_moving(
    products,
    @pairs.numbers(),
    @denominator.value(),
    of_motion(motion),
    parts,
  )
  moved = cancel(pairs, motion.denominator.mul(scale), motion.limit_on_canceling(scale))
  prove every i in 0..@count() {
    of_motion(motion).takes(in_drawing(self, i), in_drawing(moved, i))
  } by {
    canceled_point_lands(
      of_motion(motion),
      parts,
      in_drawing(self, i),
      in_drawing(moved, i),
      shared_factor(products, whole),
    )
  }

  moved
}

// Builds a drawing in lowest terms. `limit` has the same factor in common with the numerators as
// `denominator` has, and is often much shorter.
fn cancel(take pairs: Pairs, denominator: Integer, take limit: Integer) -> Drawing {
  spec numbers = (old pairs).numbers()
  spec shared = shared_factor(numbers, denominator.value())
  proved require denominator.value() > 0, limit.value() > 0
  proved require shared_factor(pairs.numbers(), limit.value())
    == shared_factor(pairs.numbers(), denominator.value())
  claim are_multiples(numbers, shared, result.pairs.numbers())
  claim result.denominator.value() * shared == denominator.value()

  common = pairs.cancel(limit)
  proof shared_factor_divides(numbers, denominator.value())
  parts = divide_exactly(denominator, common)
  proof canceled_drawing_is_lowest(numbers, denominator.value(), pairs.numbers(), parts.value())
  Drawing { pairs, denominator: parts }
}
