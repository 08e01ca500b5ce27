import ./samples { Action, AnySpot, SmallSpot, Turn, product, sequence, triple }

fn at(x: Fraction, y: Fraction) -> Point { Point.from_fractions(x, y) }

test "a turn about a point leaves that point where it is" {
  hinge = Motion.turn_about(Point(2, 1), Rotation.quarter_turns(1))
  expect Point(5, 1).moved(hinge) == Point(2, 4) and Point(2, 1).moved(hinge) == Point(2, 1)
  expect "{hinge}" == "cos 0, sin 1, move (3, -1)"
  expect "{hinge.inverse()}" == "cos 0, sin -1, move (1, 3)"
  expect Motion.turn_about(at(Fraction(1, 2), Fraction(0)), triple(3, 4, 5)).bits() == 3
}

test "a mirror depends only on its line" {
  mirror = Motion.mirror_through(Point(0, 1), Point(2, 2))
  expect Point(3, 0).moved(mirror) == Point(1, 4)
  expect "{mirror}" == "mirror, cos 3/5, sin 4/5, move (-4/5, 8/5)"
  expect mirror == Motion.mirror_through(Point(4, 3), Point(-2, 0))
  expect mirror.then(mirror) == Motion.identity()
  expect "{Motion.mirror_through(Point(1, 7), Point(1, 0))}" == "mirror, cos -1, sin 0, move (2, 0)"
}

test "two equal points give no mirror" {
  expect Motion.mirror_through(Point(1, 1), at(Fraction(2, 2), Fraction(1))) fails :no_line
  expect Motion.mirror_through(Point(1, 1), Point(1, 1)) fails :no_line
  expect "{MirrorError.no_line}" == "two equal points give no line to mirror in"
}

test "every way to do nothing is the same" (spot: AnySpot) {
  expect "{Motion.identity()}" == "cos 1, sin 0, move (0, 0)" and Motion.identity().bits() == 1
  expect Motion.turn_about(spot.point(), Rotation.identity()) == Motion.identity()
  expect Motion.move_between(spot.point(), spot.point()) == Motion.identity()
  expect Motion.move_by(Fraction(0), Fraction(0)) == Motion.identity()
}

fn turn_about(x: Int, y: Int, quarters: Int) -> Motion {
  Motion.turn_about(Point(x, y), Rotation.quarter_turns(quarters))
}

test "composing does the first motion and then the second" {
  step = Motion.move_by(Fraction(1), Fraction(0))
  expect Point(0, 0).moved(step.then(turn_about(0, 0, 1))) == Point(0, 1)
  expect Point(0, 0).moved(turn_about(0, 0, 1).then(step)) == Point(1, 0)
  expect turn_about(0, 0, 2).then(turn_about(1, 2, 2))
    == Motion.move_between(Point(1, 1), Point(3, 5))

  flip = Motion.mirror_through(Point(0, 0), Point(1, 0))
  expect flip.then(Motion.mirror_through(Point(1, 0), Point(2, 1))) == turn_about(1, 0, 1)
}

test "a mirror after a turn becomes a mirror before the opposite turn" {
  motion = Motion.turn_about(Point(0, 0), triple(3, 4, 5))
    .then(Motion.mirror_through(Point(0, 0), Point(1, 0)))
    .then(Motion.move_by(Fraction(1, 7), Fraction(0)))
  expect "{motion}" == "mirror, cos 3/5, sin -4/5, move (1/7, 0)" and motion.bits() == 6
  expect motion == Motion.from_parts(motion.mirrors(), motion.rotation(), motion.shift())
  expect "{motion.inverse()}" == "mirror, cos 3/5, sin -4/5, move (-3/35, 4/35)"
}

// The denominators are 5 and 25, and all 125 of their product has to cancel.
test "the cube of the denominators' common factor can cancel" {
  motion = Motion.from_parts(false, triple(3, 4, 5), at(Fraction(1, 5), Fraction(0)))
  expect motion.inverse().denominator == Integer.from_int(25)
  expect motion.then(motion.inverse()) == Motion.identity()
  expect motion.inverse().then(motion) == Motion.identity()
}

test "the inverse takes a motion back out of a chain" (first: List<Action>, second: List<Action>) {
  (a, b) = (sequence(first.first_items(8)), sequence(second.first_items(8)))
  both = a.then(b)
  expect a.inverse().then(both) == b and both.then(b.inverse()) == a
  expect both.inverse() == b.inverse().then(a.inverse())
  expect both == Motion.from_parts(both.mirrors(), both.rotation(), both.shift())
}

// The rest is a plain model, which works in fractions from what each action means.

fn sum(p: Point, q: Point, scale: Fraction = Fraction(1)) -> Point {
  ((x, y), (u, v)) = (p.coordinates(), q.coordinates())
  at(x.add(product(u, scale)), y.add(product(v, scale)))
}

fn difference(p: Point, q: Point) -> Point { sum(p, q, Fraction(-1)) }

fn dot(p: Point, q: Point) -> Fraction {
  ((x, y), (u, v)) = (p.coordinates(), q.coordinates())
  product(x, u).add(product(y, v))
}

// Goes to the nearest point of the line, and as far again.
fn reflected(point: Point, p: Point, q: Point) -> Point {
  along = difference(q, p)
  square = dot(along, along)
  share = product(
    dot(difference(point, p), along),
    Fraction.from_integers(square.denominator, square.numerator),
  )
  foot = sum(p, along, share)
  sum(foot, difference(foot, point))
}

fn plainly_moved(point: Point, action: Action) -> Point {
  match action {
    :turn(center, turn) =>
      sum(center.point(), difference(point, center.point()).rotated(turn.rotation()))
    :slide(from, to) => sum(point, difference(to.point(), from.point()))
    :nudge(amount) => sum(point, amount.point())
    :mirror(p, q) if p.point() == q.point() => point
    :mirror(p, q) => reflected(point, p.point(), q.point())
  }
}

test "each kind of motion does what it says" (action: Action, spot: AnySpot, small: SmallSpot) {
  for point in [spot.point(), small.point()] {
    expect point.moved(action.motion()) == plainly_moved(point, action)
  }
}

test "a motion is its three parts in order" (
  mirrors: Bool,
  turn: Turn,
  shift: AnySpot,
  spot: AnySpot,
) {
  motion = Motion.from_parts(mirrors, turn.rotation(), shift.point())
  expect motion.mirrors() == mirrors and motion.rotation() == turn.rotation()
  expect motion.shift() == shift.point()

  start = if mirrors { reflected(spot.point(), Point(0, 0), Point(1, 0)) } else { spot.point() }
  expect spot.point().moved(motion) == sum(start.rotated(turn.rotation()), shift.point())

  (d, e) = (turn.rotation().denominator.to_int(), shift.point().denominator.to_int())
  expect d is some(p) and e is some(q) and motion.bits() == u64(p * q / p.gcd(q)).bit_width()
}

test "a chain is rigid, moves points as its links do, and is undone" (
  actions: List<Action>,
  a: AnySpot,
  b: SmallSpot,
) {
  links = actions.first_items(12)
  (p, q, motion) = (a.point(), b.point(), sequence(links))
  var expected = q
  for link in links { expected = plainly_moved(expected, link) }
  expect q.moved(motion) == expected and expected.moved(motion.inverse()) == q
  expect p.moved(motion).squared_distance(expected) == p.squared_distance(q)
}
