import ./samples { Action, Near, Spot, Turn, triple }

fn at(x: Fraction, y: Fraction) -> Point { Point.from_fractions(x, y) }

test "a turn about a point leaves that point where it is" {
  hinge = Motion.turn_about(Point(2, 1), Rotation.quarter_turns(1))
  expect Point(5, 1).moved(hinge) == Point(2, 4) and Point(2, 1).moved(hinge) == Point(2, 1)
  expect "{hinge}" == "cos 0, sin 1, move (3, -1)"
  expect Motion.turn_about(at(Fraction(1, 2), Fraction(0)), triple(3, 4, 5)).bits() == 3
}

test "a mirror depends only on its line" {
  mirror = Motion.mirror_through(Point(0, 1), Point(2, 2))
  expect Point(3, 0).moved(mirror) == Point(1, 4)
  expect "{mirror}" == "mirror, cos 3/5, sin 4/5, move (-4/5, 8/5)"
  expect mirror == Motion.mirror_through(Point(4, 3), Point(-2, 0))
  expect "{Motion.mirror_through(Point(1, 7), Point(1, 0))}" == "mirror, cos -1, sin 0, move (2, 0)"
}

test "two equal points give no mirror" {
  expect Motion.mirror_through(Point(1, 1), at(Fraction(2, 2), Fraction(1))) fails :no_line
}

test "every way to do nothing is the same" (spot: Spot) {
  expect "{Motion.identity()}" == "cos 1, sin 0, move (0, 0)" and Motion.identity().bits() == 1
  expect Motion.turn_about(spot.point(), Rotation.identity()) == Motion.identity()
  expect Motion.move_between(spot.point(), spot.point()) == Motion.identity()
  expect Motion.move_by(Fraction(0), Fraction(0)) == Motion.identity()
}

// The rest is a plain model, which works in fractions from what each action means.
fn times(p: Fraction, q: Fraction) -> Fraction {
  Fraction.from_integers(p.numerator.mul(q.numerator), p.denominator.mul(q.denominator))
}

fn sum(p: Point, q: Point, scale: Fraction = Fraction(1)) -> Point {
  ((x, y), (u, v)) = (p.coordinates(), q.coordinates())
  at(x.add(times(u, scale)), y.add(times(v, scale)))
}

fn difference(p: Point, q: Point) -> Point { sum(p, q, Fraction(-1)) }

fn dot(p: Point, q: Point) -> Fraction {
  ((x, y), (u, v)) = (p.coordinates(), q.coordinates())
  times(x, u).add(times(y, v))
}

// Goes to the nearest point of the line, and as far again.
fn reflected(point: Point, p: Point, q: Point) -> Point {
  along = difference(q, p)
  square = dot(along, along)
  share = times(
    dot(difference(point, p), along),
    Fraction.from_integers(square.denominator, square.numerator),
  )
  foot = sum(p, along, share)
  sum(foot, difference(foot, point))
}

fn plainly_moved(point: Point, action: Action) -> Point {
  match action {
    :turn(center, turn) =>
      sum(center.point(), difference(point, center.point()).rotated(turn.rotation()))
    :slide(from, to) => sum(point, difference(to.point(), from.point()))
    :nudge(amount) => sum(point, amount.point())
    :mirror(p, q) if p.point() == q.point() => point
    :mirror(p, q) => reflected(point, p.point(), q.point())
  }
}

test "each kind of motion does what it says" (action: Action, spot: Spot, near: Near) {
  for point in [spot.point(), near.point()] {
    expect point.moved(action.motion()) == plainly_moved(point, action)
  }
}

test "a motion is its three parts in order" (mirrors: Bool, turn: Turn, shift: Spot, spot: Spot) {
  motion = Motion.from_parts(mirrors, turn.rotation(), shift.point())
  expect motion.mirrors() == mirrors and motion.rotation() == turn.rotation()
  expect motion.shift() == shift.point()

  start = if mirrors { reflected(spot.point(), Point(0, 0), Point(1, 0)) } else { spot.point() }
  expect spot.point().moved(motion) == sum(start.rotated(turn.rotation()), shift.point())

  (d, e) = (turn.rotation().denominator.to_int(), shift.point().denominator.to_int())
  expect d is some(p) and e is some(q) and motion.bits() == u64(p * q / p.gcd(q)).bit_width()
}
