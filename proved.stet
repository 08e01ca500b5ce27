// Laws about several calls. This file is only here for its proofs, so users can't import it.

import ./src/drawing { Drawing, equal_drawings }
import ./src/fraction { Fraction, equal_fractions }
import ./src/motion { Motion, equal_motions, of_motion }
import ./src/point { Point, equal_points }
import ./src/rotation { Rotation }
import ./src/shorten { Budget }
import ./src/shorten_motion { shorten_motion }
import ./src/proofs/complex {
  Complex, has_squared_length, in_drawing, is_same, minus, norm, of_point, of_rotation,
  ratios_agree, same_is_transitive,
}
import ./src/proofs/matrix {
  Matrix, composed_agrees, corners_settle_it, inverse_restores, rigid_keeps_distance,
  takes_same_points,
}

// Two points are exactly as far apart after a rotation as before it.
pub fn distances(a: Point, b: Point, rotation: Rotation) -> (Fraction, Fraction) {
  claim result.0 == result.1

  (moved_a, moved_b) = (a.rotated(rotation), b.rotated(rotation))
  (before, after) = (a.squared_distance(b), moved_a.squared_distance(moved_b))
  proof distances_agree(matrix_of(rotation), a, b, moved_a, moved_b, before, after)
  (before, after)
}

// The inverse puts a point back.
pub fn there_and_back(point: Point, rotation: Rotation) -> Point {
  claim result == point

  inverse = rotation.inverse()
  proof conjugate_is_inverse(matrix_of(rotation), matrix_of(inverse))
  there = point.rotated(rotation)
  back = there.rotated(inverse)
  proof inverse_restores(
    matrix_of(rotation),
    matrix_of(inverse),
    of_point(point),
    of_point(there),
    of_point(back),
  )
  proof equal_points(back, point)
  back
}

// A composed rotation moves a point just as its two parts do in turn.
pub fn at_once_and_in_steps(point: Point, first: Rotation, second: Rotation) -> (Point, Point) {
  claim result.0 == result.1

  both = first.then(second)
  at_once = point.rotated(both)
  prove matrix_of(both).takes(of_point(point), of_point(at_once))
  halfway = point.rotated(first)
  in_steps = halfway.rotated(second)
  proof composed_agrees(
    matrix_of(both),
    matrix_of(first),
    matrix_of(second),
    of_point(point),
    of_point(halfway),
    of_point(in_steps),
    of_point(at_once),
  )
  proof equal_points(at_once, in_steps)
  (at_once, in_steps)
}

// A drawing gives back the points that it was made from.
pub fn stored_and_read(points: [Point]) -> List<Point> {
  claim result == points

  drawing = Drawing(points)
  found = drawing.points()
  prove every i in 0..points.size { found[i] == points[i] } by {
    has_one_point(drawing, i, found[i], points[i])
  }

  found
}

// Each point of a drawing moves just as it would on its own.
pub fn together_and_alone(drawing: Drawing, rotation: Rotation, index: Int) -> (Point, Point)? {
  claim (result is not none) == (0 <= index < drawing.count())
  claim if result is some((together, alone)) { together == alone }

  turned = drawing.rotated(rotation)
  (start, together) = (try drawing.get(index), try turned.get(index))
  alone = start.rotated(rotation)
  proof has_turned(drawing, turned, rotation, index)
  proof follows_drawing(drawing, turned, matrix_of(rotation), index, start, together)
  proof same_is_transitive(
    of_point(alone),
    matrix_of(rotation).image(of_point(start)),
    of_point(together),
  )
  proof equal_points(together, alone)
  (together, alone)
}

// Any two points of a drawing are exactly as far apart after a rotation as before it.
pub fn distances_in_drawing(
  drawing: Drawing,
  rotation: Rotation,
  i: Int,
  j: Int,
) -> (Fraction, Fraction)? {
  claim (result is not none) == (0 <= i < drawing.count() and 0 <= j < drawing.count())
  claim if result is some((before, after)) { before == after }

  turned = drawing.rotated(rotation)
  (a, b) = (try drawing.get(i), try drawing.get(j))
  (moved_a, moved_b) = (try turned.get(i), try turned.get(j))
  (before, after) = (a.squared_distance(b), moved_a.squared_distance(moved_b))
  proof has_turned(drawing, turned, rotation, i)
  proof follows_drawing(drawing, turned, matrix_of(rotation), i, a, moved_a)
  proof follows_drawing(drawing, turned, matrix_of(rotation), j, b, moved_b)
  proof distances_agree(matrix_of(rotation), a, b, moved_a, moved_b, before, after)
  (before, after)
}

// The inverse puts a whole drawing back.
pub fn drawing_there_and_back(drawing: Drawing, rotation: Rotation) -> Drawing {
  claim result == drawing

  inverse = rotation.inverse()
  proof conjugate_is_inverse(matrix_of(rotation), matrix_of(inverse))
  there = drawing.rotated(rotation)
  back = there.rotated(inverse)
  prove every i in 0..drawing.count() {
    back.has_ratio(i, drawing.x(i), drawing.y(i), drawing.denominator.value())
  } by {
    has_turned(drawing, there, rotation, i)
    inverse_restores(
      matrix_of(rotation),
      matrix_of(inverse),
      in_drawing(drawing, i),
      in_drawing(there, i),
      in_drawing(back, i),
    )
  }

  proof equal_drawings(back, drawing)
  back
}

// A composed rotation moves a drawing just as its two parts do in turn.
pub fn drawing_at_once_and_in_steps(
  drawing: Drawing,
  first: Rotation,
  second: Rotation,
) -> (Drawing, Drawing) {
  claim result.0 == result.1

  both = first.then(second)
  prove matrix_of(both).is_same_as(matrix_of(first).then(matrix_of(second)))
  at_once = drawing.rotated(both)
  halfway = drawing.rotated(first)
  in_steps = halfway.rotated(second)
  prove every i in 0..drawing.count() {
    at_once.has_ratio(i, in_steps.x(i), in_steps.y(i), in_steps.denominator.value())
  } by {
    has_turned(drawing, at_once, both, i)
    composed_agrees(
      matrix_of(both),
      matrix_of(first),
      matrix_of(second),
      in_drawing(drawing, i),
      in_drawing(halfway, i),
      in_drawing(in_steps, i),
      in_drawing(at_once, i),
    )
  }

  proof equal_drawings(at_once, in_steps)
  (at_once, in_steps)
}

// Motions keep each law that rotations do. First, two points stay exactly as far apart.
pub fn moved_distances(a: Point, b: Point, motion: Motion) -> (Fraction, Fraction) {
  claim result.0 == result.1

  (moved_a, moved_b) = (a.moved(motion), b.moved(motion))
  (before, after) = (a.squared_distance(b), moved_a.squared_distance(moved_b))
  proof distances_agree(of_motion(motion), a, b, moved_a, moved_b, before, after)
  (before, after)
}

pub fn moved_there_and_back(point: Point, motion: Motion) -> Point {
  claim result == point

  inverse = motion.inverse()
  there = point.moved(motion)
  back = there.moved(inverse)
  proof inverse_restores(
    of_motion(motion),
    of_motion(inverse),
    of_point(point),
    of_point(there),
    of_point(back),
  )
  proof equal_points(back, point)
  back
}

pub fn moved_at_once_and_in_steps(point: Point, first: Motion, second: Motion) -> (Point, Point) {
  claim result.0 == result.1

  both = first.then(second)
  at_once = point.moved(both)
  halfway = point.moved(first)
  in_steps = halfway.moved(second)
  proof composed_agrees(
    of_motion(both),
    of_motion(first),
    of_motion(second),
    of_point(point),
    of_point(halfway),
    of_point(in_steps),
    of_point(at_once),
  )
  proof equal_points(at_once, in_steps)
  (at_once, in_steps)
}

pub fn moved_together_and_alone(drawing: Drawing, motion: Motion, index: Int) -> (Point, Point)? {
  claim (result is not none) == (0 <= index < drawing.count())
  claim if result is some((together, alone)) { together == alone }

  moved = drawing.moved(motion)
  (start, together) = (try drawing.get(index), try moved.get(index))
  alone = start.moved(motion)
  proof follows_drawing(drawing, moved, of_motion(motion), index, start, together)
  proof same_is_transitive(
    of_point(together),
    of_motion(motion).image(of_point(start)),
    of_point(alone),
  )
  proof equal_points(together, alone)
  (together, alone)
}

pub fn distances_in_moved_drawing(
  drawing: Drawing,
  motion: Motion,
  i: Int,
  j: Int,
) -> (Fraction, Fraction)? {
  claim (result is not none) == (0 <= i < drawing.count() and 0 <= j < drawing.count())
  claim if result is some((before, after)) { before == after }

  moved = drawing.moved(motion)
  (a, b) = (try drawing.get(i), try drawing.get(j))
  (moved_a, moved_b) = (try moved.get(i), try moved.get(j))
  (before, after) = (a.squared_distance(b), moved_a.squared_distance(moved_b))
  proof follows_drawing(drawing, moved, of_motion(motion), i, a, moved_a)
  proof follows_drawing(drawing, moved, of_motion(motion), j, b, moved_b)
  proof distances_agree(of_motion(motion), a, b, moved_a, moved_b, before, after)
  (before, after)
}

pub fn drawing_moved_there_and_back(drawing: Drawing, motion: Motion) -> Drawing {
  claim result == drawing

  inverse = motion.inverse()
  there = drawing.moved(motion)
  back = there.moved(inverse)
  prove every i in 0..drawing.count() {
    back.has_ratio(i, drawing.x(i), drawing.y(i), drawing.denominator.value())
  } by {
    inverse_restores(
      of_motion(motion),
      of_motion(inverse),
      in_drawing(drawing, i),
      in_drawing(there, i),
      in_drawing(back, i),
    )
  }

  proof equal_drawings(back, drawing)
  back
}

pub fn drawing_moved_at_once_and_in_steps(
  drawing: Drawing,
  first: Motion,
  second: Motion,
) -> (Drawing, Drawing) {
  claim result.0 == result.1

  both = first.then(second)
  at_once = drawing.moved(both)
  halfway = drawing.moved(first)
  in_steps = halfway.moved(second)
  prove every i in 0..drawing.count() {
    at_once.has_ratio(i, in_steps.x(i), in_steps.y(i), in_steps.denominator.value())
  } by {
    composed_agrees(
      of_motion(both),
      of_motion(first),
      of_motion(second),
      in_drawing(drawing, i),
      in_drawing(halfway, i),
      in_drawing(in_steps, i),
      in_drawing(at_once, i),
    )
  }

  proof equal_drawings(at_once, in_steps)
  (at_once, in_steps)
}

// A motion is the one that's made from its own three parts.
pub fn taken_apart_and_rebuilt(motion: Motion) -> Motion {
  claim result == motion

  (rotation, shift) = (motion.rotation(), motion.shift())
  rebuilt = Motion.from_parts(motion.mirrors(), rotation, shift)
  proof same_is_transitive(
    of_motion(rebuilt).turn(),
    of_rotation(rotation),
    of_motion(motion).turn(),
  )
  proof same_is_transitive(of_motion(rebuilt).shift(), of_point(shift), of_motion(motion).shift())
  proof equal_motions(rebuilt, motion)
  rebuilt
}

// Corners never come apart unannounced: the report is what a caller would find by moving the pin.
pub fn reported_and_found(
  motion: Motion,
  max_bits: Budget,
  drawing: Drawing,
  pin: Point,
) -> (Bool, Bool) {
  claim result.0 == result.1

  short = shorten_motion(motion, max_bits, drawing, pin)
  (place, landed) = (pin.moved(motion), pin.moved(short.motion))
  proof same_places(
    of_point(place),
    of_motion(motion).image(of_point(pin)),
    of_point(landed),
    of_motion(short.motion).image(of_point(pin)),
  )
  proof equal_points(place, landed)
  (short.pin_missed, landed != place)
}

// Motions are `==` just if they take every point to the same place. Three points are enough.
pub fn agree_on_corners(m: Motion, n: Motion) -> Bool {
  claim result == (m == n)

  if not move_alike(m, n, 0, 0) or not move_alike(m, n, 1, 0) or not move_alike(m, n, 0, 1) {
    return false
  }

  proof corners_settle_it(of_motion(m), of_motion(n))
  proof equal_motions(m, n)
  true
}

// Whether both motions put the whole point (x, y) in the same place.
fn move_alike(m: Motion, n: Motion, x: Int, y: Int) -> Bool {
  spec corner = Complex { x, y, w: 1 }
  claim if result {
    is_same(of_motion(m).image(corner), of_motion(n).image(corner))
  }

  point = Point(x, y)
  image = point.moved(m)
  if image != point.moved(n) { return false }
  proof takes_same_points(of_motion(m), of_point(point), of_point(image), corner, of_point(image))
  proof takes_same_points(of_motion(n), of_point(point), of_point(image), corner, of_point(image))
  proof same_is_transitive(of_motion(m).image(corner), of_point(image), of_motion(n).image(corner))
  true
}

// A rotation is a motion with no mirror and no move, so the lemmas about a Matrix serve both.
spec fn matrix_of(rotation: Rotation) -> Matrix {
  r = of_rotation(rotation)
  Matrix { mirrors: false, a: r.x, b: r.y, x: 0, y: 0, w: r.w }
}

proof fn conjugate_is_inverse(m: Matrix, back: Matrix) {
  require not m.mirrors, m.x == 0, m.y == 0, back == Matrix { ..m, b: -m.b }
  claim back.is_same_as(m.inverse())
}

spec fn is_squared_distance(distance: Fraction, a: Point, b: Point) -> Bool {
  has_squared_length(
    minus(of_point(a), of_point(b)),
    distance.numerator.value(),
    distance.denominator.value(),
  )
}

proof fn has_one_point(drawing: Drawing, index: Int, a: Point, b: Point) {
  require drawing.has_point(index, a), drawing.has_point(index, b)
  claim a == b

  same_is_transitive(of_point(a), in_drawing(drawing, index), of_point(b))
  equal_points(a, b)
}

// Restates what `Drawing.rotated` claims, in the terms that the lemmas about a Matrix use.
proof fn has_turned(drawing: Drawing, turned: Drawing, rotation: Rotation, index: Int) {
  require 0 <= index < drawing.count(), turned.is_rotation_of(drawing, rotation)
  claim matrix_of(rotation).takes(in_drawing(drawing, index), in_drawing(turned, index))
}

proof fn distances_agree(
  m: Matrix,
  a: Point,
  b: Point,
  moved_a: Point,
  moved_b: Point,
  before: Fraction,
  after: Fraction,
) {
  require m.is_rigid(),
    m.takes(of_point(a), of_point(moved_a)),
    m.takes(of_point(b), of_point(moved_b))
  require is_squared_distance(before, a, b), is_squared_distance(after, moved_a, moved_b)
  claim before == after

  (n, d) = (before.numerator.value(), before.denominator.value())
  gap = minus(of_point(moved_a), of_point(moved_b))
  rigid_keeps_distance(n, d, m, of_point(a), of_point(b), of_point(moved_a), of_point(moved_b))
  ratios_agree(n, d, after.numerator.value(), after.denominator.value(), norm(gap), gap.w * gap.w)
  equal_fractions(before, after)
}

proof fn follows_drawing(
  drawing: Drawing,
  moved: Drawing,
  m: Matrix,
  index: Int,
  start: Point,
  end: Point,
) {
  require m.w > 0, m.takes(in_drawing(drawing, index), in_drawing(moved, index))
  require drawing.has_point(index, start), moved.has_point(index, end)
  claim m.takes(of_point(start), of_point(end))

  takes_same_points(
    m,
    in_drawing(drawing, index),
    in_drawing(moved, index),
    of_point(start),
    of_point(end),
  )
}

proof fn same_places(a: Complex, b: Complex, c: Complex, d: Complex) {
  require a.w > 0, b.w > 0, c.w > 0, d.w > 0, is_same(a, b), is_same(c, d)
  claim is_same(a, c) == is_same(b, d)
}
