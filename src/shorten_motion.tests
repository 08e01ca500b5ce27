import ./samples { Action, AnySpot, SmallSpot, product, sequence, triple }

// Samples, and plain ways to measure.

fn door() -> Drawing { Drawing.from_ints([(2, 1), (902, 1), (902, 41), (2, 41)]) }

fn swing_about(hinge: Point) -> Motion { Motion.turn_about(hinge, triple(2911, 1680, 3361)) }

fn points_or_origin(drawing: Drawing) -> List<Point> {
  if drawing.size() == 0 { [Point(0, 0)] } else { drawing.points() }
}

fn columns(points: [Point]) -> (List<Fraction>, List<Fraction>) {
  (points.map(p => p.coordinates().0), points.map(p => p.coordinates().1))
}

// The greatest gap between any two of the numbers.
fn spread(numbers: [Fraction]) -> Fraction {
  var widest = Fraction(0)
  for a in numbers {
    for b in numbers {
      gap = a.add(product(b, Fraction(-1)))
      if gap.compare(widest) > 0 { widest = gap }
    }
  }

  widest
}

fn midway(numbers: [Fraction]) -> Fraction {
  var least = numbers[0]
  for number in numbers {
    if number.compare(least) < 0 { least = number }
  }

  least.add(product(spread(numbers), Fraction(1, 2)))
}

fn rounding_at(max_bits: Budget) -> Fraction {
  Fraction.from_integers(Integer.from_int(2), one().shl(max_bits))
}

fn is_between(fraction: Fraction, low: F64, high: F64) -> Bool {
  fraction.to_float() is some(x) and low < x < high
}

fn misses_by_at_most(point: Point, exact: Motion, short: Motion, distance: Fraction) -> Bool {
  point.moved(exact).squared_distance(point.moved(short)).compare(product(distance, distance)) <= 0
}

// The model, and the checks that the tests shorten through.

// What shortening gives with no pin, worked out in plain fractions. The middle of the drawing's box
// goes where the old motion put it, and that move is then rounded.
fn unpinned_model(motion: Motion, max_bits: Budget, drawing: Drawing) -> ShortenedMotion {
  if motion.bits() <= max_bits {
    return ShortenedMotion { motion, max_change_radians: Fraction(0), max_distance: Fraction(0) }
  }

  short = shorten(motion.rotation(), max_bits)
  (xs, ys) = columns(points_or_origin(drawing))
  middle = Point.from_fractions(midway(xs), midway(ys))
  turned = middle.moved(Motion.from_parts(motion.mirrors(), short.rotation, Point(0, 0)))
  move = Motion.move_between(turned, middle.moved(motion)).shift()

  // The move is rounded to the largest multiple of the rotation's denominator that fits.
  count = divide(one().shl(max_bits).sub_int(1), short.rotation.denominator, :floor)
  parts = short.rotation.denominator.mul(count)
  nearest = [move.x, move.y].map(n => divide(n.mul(parts), move.denominator, :half_even))
  shift = Point.from_integers(nearest[0], nearest[1], parts)
  swing = product(short.max_change_radians, product(spread(xs).add(spread(ys)), Fraction(1, 2)))
  ShortenedMotion {
    motion: Motion.from_parts(motion.mirrors(), short.rotation, shift),
    max_change_radians: short.max_change_radians,
    max_distance: swing.add(rounding_at(max_bits)),
  }
}

// Checks what has to hold with or without a pin. The result fits the budget, it turns as `shorten`
// would, and its distance bound and its report of a miss are true.
fn shorten_checking_reports(
  motion: Motion,
  max_bits: Budget,
  drawing: Drawing,
  pin: Point?,
) -> ShortenedMotion {
  short = shorten_motion(motion, max_bits, drawing, pin)
  alone = shorten(motion.rotation(), max_bits)
  expect short.motion.bits() <= max_bits and short.motion.mirrors() == motion.mirrors()
  expect short.motion.rotation() == alone.rotation
  expect short.max_change_radians == alone.max_change_radians
  if motion.bits() <= max_bits {
    expect short.motion == motion and short.max_distance == Fraction(0)
  }

  expect short.pin_missed
    == (pin is some(point) and point.moved(short.motion) != point.moved(motion))
  expect short.max_distance.sign() >= 0
  for point in points_or_origin(drawing) {
    expect misses_by_at_most(point, motion, short.motion, short.max_distance)
  }

  short
}

// Shortens with no pin, and also checks the limit on the distance bound, and that the whole result
// is the model's.
fn shorten_checking_model(motion: Motion, max_bits: Budget, drawing: Drawing) -> ShortenedMotion {
  short = shorten_checking_reports(motion, max_bits, drawing, none)
  (xs, ys) = columns(points_or_origin(drawing))
  allowed = product(product(short.max_change_radians, spread(xs).add(spread(ys))), Fraction(1, 2))
    .add(rounding_at(max_bits))
  expect short.max_distance.compare(allowed) <= 0
  expect short == unpinned_model(motion, max_bits, drawing)
  short
}

// Shortens with a pin, and also checks the limit on the distance bound, and that the pin only
// misses if it has to.
fn shorten_checking_pin(
  motion: Motion,
  max_bits: Budget,
  drawing: Drawing,
  pin: Point,
) -> ShortenedMotion {
  short = shorten_checking_reports(motion, max_bits, drawing, pin)
  turn = Motion.from_parts(motion.mirrors(), short.motion.rotation(), Point(0, 0))
  on_pin = turn.then(Motion.move_between(pin.moved(turn), pin.moved(motion)))
  slack = if on_pin.bits() <= max_bits { Fraction(0) } else { rounding_at(max_bits) }
  expect misses_by_at_most(pin, motion, short.motion, slack)

  (xs, ys) = columns(points_or_origin(drawing) + [pin])
  allowed = product(short.max_change_radians, spread(xs).add(spread(ys))).add(slack)
  expect short.max_distance.compare(allowed) <= 0
  short
}

// With a pin or without.

test "a motion that fits is left alone, with any pin or none" {
  half = Point.from_fractions(Fraction(1, 2), Fraction(0))
  (motion, max_bits, drawing) = each(
    (Motion.turn_about(half, triple(3, 4, 5)), 3, Drawing.from_ints([(1, 0), (11, 0), (0, 0)], 2)),
    (swing_about(Point(2, 1)), 12, door()),
  )
  unchanged = ShortenedMotion {
    motion,
    max_change_radians: Fraction(0),
    max_distance: Fraction(0),
    pin_missed: false,
  }

  expect shorten_checking_model(motion, max_bits, drawing) == unchanged
  expect shorten_motion(motion, Int.max_value(), drawing) == unchanged
  for pin in [
    Point(70, -9),
    Point.from_fractions(Fraction(1, 3), Fraction(0)),
    Point.from_fractions(Fraction(1, 3), Fraction.power_of_ten(-40)),
  ] {
    expect shorten_checking_pin(motion, max_bits, drawing, pin) == unchanged
  }
}

test "two opposite corners give the same result as the whole drawing" {
  (motion, corners) = (swing_about(Point(2, 1)), Drawing([Point(2, 41), Point(902, 1)]))
  pin: Point? = each(none, some(Point(2, 1)), some(Point(902, 1)))
  expect shorten_motion(motion, 8, corners, pin) == shorten_motion(motion, 8, door(), pin)
}

test "without a pin, a move is rounded even if it would fit, and with one it's kept" {
  motion = Motion.turn_about(Point(0, 0), Rotation.from_half_tangent(Fraction(1, 100)))
    .then(Motion.move_by(Fraction(1, 3), Fraction(0)))
  origin = Drawing([Point(0, 0)])
  loose = shorten_checking_model(motion, 3, origin)
  expect "{loose.motion}" == "cos 1, sin 0, move (2/7, 0)" and loose.max_distance == Fraction(1, 4)

  pinned = shorten_checking_pin(motion, 3, origin, Point(0, 0))
  expect "{pinned.motion}" == "cos 1, sin 0, move (1/3, 0)"
  expect pinned.max_distance == Fraction(0) and not pinned.pin_missed
}

test "the bounds add up when a chain is shortened after each link" (
  actions: List<Action>,
  spots: List<SmallSpot>,
  hinge: SmallSpot,
  extra_bits: u8,
) {
  (links, drawing) =
    (actions.first_items(10), Drawing(spots.first_items(5).map(spot => spot.point())))
  pin: Point? = if each(false, true) { hinge.point() } else { none }
  var total = Motion.identity(), drift = Fraction(0)
  for link in links {
    short = shorten_motion(total.then(link.motion()), 1 + extra_bits % 40, drawing, pin)
    (total, drift) = (short.motion, drift.add(short.max_distance))
  }

  exact = sequence(links)
  for point in drawing.points() {
    expect point.moved(exact).squared_distance(point.moved(total)).compare(product(drift, drift))
      <= 0
  }
}

// Without a pin.

test "without a pin, a door is swung about its middle" {
  short = shorten_checking_model(swing_about(Point(2, 1)), 8, door())
  expect "{short.motion}" == "cos 209/241, sin 120/241, move (54/241, -4/241)"
  expect short.max_change_radians == Fraction(2_443_359_173, 1 << 40)
  expect short.max_distance == Fraction(578_484_372_951, 1 << 39)
}

test "a site far from the origin loses no accuracy" {
  motion = Motion.turn_about(Point(500_000, 4_000_000), triple(2911, 1680, 3361))
  site = Drawing.from_ints([(500_000, 4_000_000), (500_004, 4_000_000), (500_004, 4_000_003)])
  short = shorten_checking_model(motion, 8, site)
  expect motion.bits() == 12 and short.motion.bits() == 8
  expect short.motion.rotation() == triple(209, 120, 241)
  expect is_between(short.max_change_radians, 0.00222215, 0.00222225)
  expect short.max_distance.compare(Fraction(156, 10_000)) < 0
}

test "one bit leaves a mirror and a whole move, even for no drawing" {
  motion = Motion.mirror_through(Point(0, 0), Point(1, 0))
    .then(Motion.move_by(Fraction.power_of_ten(30).add(Fraction(1, 3)), Fraction(0)))
  short = shorten_checking_model(motion, 1, Drawing([]))
  expect "{short.motion}" == "mirror, cos 1, sin 0, move (1000000000000000000000000000000, 0)"
  expect short.max_change_radians == Fraction(0)
  expect short.max_distance.compare(Fraction(1, 3)) >= 0
    and short.max_distance.compare(Fraction(1)) <= 0
}

test "a move that's halfway between two that fit is rounded to the even one" {
  ((x, y), (even_x, even_y)) = each(((1, 3), (0, 2)), ((-5, -7), (-2, -4)))
  short = shorten_checking_model(Motion.move_by(Fraction(x, 2), Fraction(y, 2)), 1, Drawing([
    Point(0, 0),
  ]))
  expect short.motion == Motion.move_by(Fraction(even_x), Fraction(even_y))
  expect short.max_change_radians == Fraction(0) and short.max_distance == Fraction(1)
}

test "a chain of 2000 hinges is shortened, and stays rigid" {
  var motion = Motion.identity()
  for i in 1..=2000 {
    motion =
      motion.then(Motion.turn_about(Point(i, -i), Rotation.from_half_tangent(Fraction(i, 30_011))))
  }

  (x, y) = Point(0, 0).moved(motion).coordinates()
  expect motion.bits() == 42_879
    and is_between(x, 1783.49555, 1783.49565)
    and is_between(y, -1951.12955, -1951.12945)

  square = Drawing.from_ints([(0, 0), (1000, 0), (1000, 1000), (0, 1000)])
  short = shorten_checking_model(motion, 64, square)
  expect short.max_distance.compare(Fraction.power_of_ten(-16)) < 0

  corners = square.moved(short.motion).points()
  for i in 0..4 {
    expect corners[i].squared_distance(corners[(i + 1) % 4]) == Fraction(1_000_000)
  }
}

test "any motion is shortened to any budget, for a drawing anywhere" (
  actions: List<Action>,
  spots: List<SmallSpot>,
  site: AnySpot,
  extra_bits: u8,
) {
  motion = sequence(actions.first_items(6))
  drawing = Drawing(spots.first_items(5).map(spot => spot.point()))
    .moved(Motion.move_between(Point(0, 0), site.point()))
  for max_bits in [
    1,
    2 + extra_bits % 8,
    1 + Int(extra_bits),
    max(motion.bits() - 1, 1),
    motion.bits(),
  ] {
    _ = shorten_checking_model(motion, max_bits, drawing)
  }
}

// Pins that land in their places.

test "a pinned hinge stays put" {
  short = shorten_checking_pin(swing_about(Point(2, 1)), 8, door(), Point(2, 1))
  expect "{short.motion}" == "cos 209/241, sin 120/241, move (184/241, -208/241)"
  expect short.motion == Motion.turn_about(Point(2, 1), triple(209, 120, 241))
  expect is_between(short.max_change_radians, 0.00222215, 0.00222225)
  expect is_between(short.max_distance, 2.001, 2.089)
}

test "a pin that's carried somewhere still arrives there" {
  motion = swing_about(Point(2, 1)).then(Motion.move_by(Fraction(10), Fraction(-3)))
  short = shorten_checking_pin(motion, 8, door(), Point(2, 1))
  expect "{short.motion}" == "cos 209/241, sin 120/241, move (2594/241, -931/241)"
  expect Point(2, 1).moved(short.motion) == Point(12, -2)
  expect is_between(short.max_change_radians, 0.00222215, 0.00222225)
  expect is_between(short.max_distance, 2.001, 2.089)
}

test "a pin can be outside the drawing, and far from the origin" {
  hinge = Point(500_000, 4_000_000)
  site = Drawing.from_ints([(500_010, 4_000_000), (500_014, 4_000_003)])
  short = shorten_checking_pin(swing_about(hinge), 8, site, hinge)
  expect "{short.motion}" == "cos 209/241, sin 120/241, move (496000000/241, 68000000/241)"
  expect is_between(short.max_distance, 0.0318, 0.0378)
}

test "a mirror keeps a pin on its line" {
  mirror = Motion.mirror_through(Point(0, 1), Point(8, 4))
  short = shorten_checking_pin(mirror, 5, Drawing.from_ints([(0, 1), (4, 1), (4, 4)]), Point(0, 1))
  expect "{short.motion}" == "mirror, cos 21/29, sin 20/29, move (-20/29, 50/29)"
  expect short.motion == Motion.mirror_through(Point(0, 1), Point(5, 3))
  expect is_between(short.max_distance, 0.217, 0.305)
}

test "a drawing of just the pin has no error, and an empty one counts as the origin" {
  hinge = Point(3, 4)
  alone = shorten_checking_pin(swing_about(hinge), 8, Drawing([hinge]), hinge)
  empty = shorten_checking_pin(swing_about(hinge), 8, Drawing([]), hinge)
  expect alone.max_distance == Fraction(0) and empty.motion == alone.motion
  expect is_between(empty.max_distance, 0.0111, 0.0156)
}

test "a hinge that stays put isn't reported, though it isn't whole" {
  hinge = Point.from_fractions(Fraction(5, 2), Fraction(1))
  short = shorten_checking_pin(swing_about(hinge), 8, door(), hinge)
  expect "{short.motion}" == "cos 209/241, sin 120/241, move (200/241, -268/241)"
  expect hinge.moved(short.motion) == hinge and not short.pin_missed
}

test "a door stays on its hinge through a thousand shortened turns" {
  hinge = Point(2, 1)
  var total = Motion.identity(), drift = Fraction(0)
  for i in 1..=1000 {
    link = Motion.turn_about(hinge, Rotation.from_half_tangent(Fraction(i, 30_011)))
    short = shorten_checking_pin(total.then(link), 64, door(), hinge)
    (total, drift) = (short.motion, drift.add(short.max_distance))
    expect hinge.moved(total) == hinge
  }

  corners = door().moved(total).points()
  (x, y) = corners[1].coordinates()
  expect is_between(x, -316.34215, -316.34205) and is_between(y, 842.81845, 842.81855)
  expect corners[0].squared_distance(corners[1]) == Fraction(900 * 900)
  expect drift.compare(Fraction.power_of_ten(-12)) < 0
}

test "a whole pin that goes to a whole point is exact at any budget" (
  actions: List<Action>,
  spots: List<SmallSpot>,
  from: (Int, Int),
  to: (Int, Int),
  extra_bits: u8,
) {
  (pin, target) = (Point(from.0, from.1), Point(to.0, to.1))
  start = sequence(actions.first_items(6))
  motion = start.then(Motion.move_between(pin.moved(start), target))
  drawing = Drawing(spots.first_items(5).map(spot => spot.point()))
  expect pin.moved(shorten_checking_pin(motion, 1 + extra_bits % 40, drawing, pin).motion) == target
}

// Pins that can miss.

test "a pin that isn't whole is exact if its move fits, and is rounded if it doesn't" {
  // With the shortened rotation, these hinges need the denominators 241 and 723.
  half = Point.from_fractions(Fraction(1, 2), Fraction(0))
  third = Point.from_fractions(Fraction(1, 3), Fraction(0))
  expect shorten_checking_pin(swing_about(half), 8, door(), half).motion
    == Motion.turn_about(half, triple(209, 120, 241))

  short = shorten_checking_pin(swing_about(third), 8, door(), third)
  expect "{short.motion}" == "cos 209/241, sin 120/241, move (11/241, -40/241)"
  expect third.moved(short.motion) == Point.from_fractions(Fraction(242, 723), Fraction(0))
}

test "a hinge that comes off is reported" {
  hinge = Point.from_fractions(Fraction(21, 10), Fraction(1))
  short = shorten_checking_pin(swing_about(hinge), 8, door(), hinge)
  expect "{short.motion}" == "cos 209/241, sin 120/241, move (187/241, -220/241)"
  expect "{hinge.moved(short.motion)}" == "(5059/2410, 1)" and short.pin_missed
}

test "a whole pin is rounded too if the place that it goes to doesn't fit" {
  motion = Motion.move_by(Fraction(1, 1000), Fraction(0))
  short = shorten_checking_pin(motion, 8, Drawing([Point(2, 1)]), Point(2, 1))
  expect short.motion == Motion.identity() and short.max_distance == Fraction(1, 128)
}

test "a whole corner that's carried round can miss, and a call with no pin never does" {
  motion = swing_about(Point(2, 1))
  short = shorten_checking_pin(motion, 8, door(), Point(902, 1))
  expect "{short.motion}" == "cos 209/241, sin 120/241, move (-56/241, 210/241)"
  expect short.pin_missed
  expect not shorten_checking_pin(motion, 8, door(), Point(2, 1)).pin_missed
  expect not shorten_checking_model(motion, 8, door()).pin_missed
}

test "a pin that's off a mirror's line can miss" {
  (mirror, pin) = (Motion.mirror_through(Point(0, 1), Point(8, 4)), Point(4, 1))
  short = shorten_checking_pin(mirror, 5, Drawing.from_ints([(0, 1), (4, 1), (4, 4)]), pin)
  expect "{short.motion}" == "mirror, cos 21/29, sin 20/29, move (-17/29, 46/29)"
  expect short.pin_missed
  expect "{pin.moved(short.motion)}" == "(3, 105/29)"
    and "{pin.moved(mirror)}" == "(220/73, 265/73)"
}

test "any motion is shortened to any budget, with a pin anywhere" (
  actions: List<Action>,
  spots: List<SmallSpot>,
  small: SmallSpot,
  large: AnySpot,
  extra_bits: u8,
) {
  motion = sequence(actions.first_items(6))
  drawing = Drawing(spots.first_items(5).map(spot => spot.point()))
  for pin in [small.point(), large.point(), small.point().moved(motion.inverse())] {
    for max_bits in [1, 2 + extra_bits % 8, 1 + Int(extra_bits), max(motion.bits() - 1, 1)] {
      _ = shorten_checking_pin(motion, max_bits, drawing, pin)
    }
  }
}
