// Why no point lands farther away than the bound says.

part of shorten_motion

// The chord is no longer than 2 tan(a/2).
proof fn chord_is_bounded(from: Rotation, to: Rotation, bound: Fraction) {
  spec n = bound.numerator.value()
  spec d = bound.denominator.value()

  require is_change_bounded(from, to, bound)

  claim is_no_longer_than(minus(of_rotation(from), of_rotation(to)), n, d)

  (r, s) = (of_rotation(from), of_rotation(to))
  (unit, cos, sin) = (r.w * s.w, r.x * s.x + r.y * s.y, r.x * s.y - r.y * s.x)
  products_keep_order(r.w * r.w, norm(r), s.w * s.w, norm(s))
  prove cos * cos + sin * sin == unit * unit
  chord_of_angle(cos, max(sin, -sin), unit, n, d)
}

proof fn chord_of_angle(cos: Int, sin: Int, unit: Int, n: Int, d: Int) {
  require unit > 0, d > 0, sin >= 0, cos * cos + sin * sin == unit * unit
  require unit + cos > 0, n * (unit + cos) >= 2 * sin * d
  claim n >= 0 and 2 * unit * (unit - cos) * (d * d) <= n * n * (unit * unit)

  products_keep_order(2 * sin * d, n * (unit + cos), 2 * sin * d, n * (unit + cos))
  prove (n * n * (unit + cos) - 4 * (unit - cos) * (d * d)) * (unit + cos) >= 0
  prove n * n * (unit + cos) >= 4 * (unit - cos) * (d * d)
}

spec fn mirrored(p: Complex, mirrors: Bool) -> Complex {
  Complex { ..p, y: if mirrors { -p.y } else { p.y } }
}

// If two motions agree at c, they differ elsewhere only by how their turns swing a point about it.
proof fn swings_about(m: Matrix, n: Matrix, c: Complex, p: Complex) {
  require m.mirrors == n.mirrors, c.w > 0, is_same(m.image(c), n.image(c))
  claim is_same(
    times(minus(m.turn(), n.turn()), mirrored(minus(p, c), m.mirrors)),
    minus(m.image(p), n.image(p)),
  )

  (turn, shift) = (minus(m.turn(), n.turn()), minus(m.shift(), n.shift()))
  gap = Matrix { mirrors: m.mirrors, a: turn.x, b: turn.y, x: shift.x, y: shift.y, w: turn.w }
  prove minus(m.image(c), n.image(c)) == scaled(gap.image(c), c.w)
  prove minus(m.image(p), n.image(p)) == scaled(gap.image(p), p.w)
  turns_about_its_zero(gap, c, p)
  multiples_are_same(gap.image(p), c.w, p.w)
}

spec fn scaled(p: Complex, k: Int) -> Complex { Complex { x: k * p.x, y: k * p.y, w: k * p.w } }

proof fn multiples_are_same(p: Complex, j: Int, k: Int) {
  claim is_same(scaled(p, j), scaled(p, k))
}

proof fn turns_about_its_zero(m: Matrix, c: Complex, p: Complex) {
  require m.image(c).x == 0, m.image(c).y == 0
  claim times(m.turn(), mirrored(minus(p, c), m.mirrors)) == scaled(m.image(p), c.w)
}

proof fn only_moves_differ(m: Matrix, n: Matrix, p: Complex) {
  require m.mirrors == n.mirrors, is_same(m.turn(), n.turn())
  claim is_same(minus(m.shift(), n.shift()), minus(m.image(p), n.image(p)))
}

// The same bound holds between any two numbers that have the same values.
proof fn same_distance(a: Complex, b: Complex, c: Complex, e: Complex, n: Int, d: Int) {
  require b.w > 0,
    c.w > 0,
    e.w > 0,
    is_same(a, c),
    is_same(b, e),
    is_no_longer_than(minus(a, b), n, d)
  claim is_no_longer_than(minus(c, e), n, d)

  same_length(minus(a, b), minus(c, b), n, d)
  difference_of_same(b, e, c)
}

// Whether the chord from the motion's turn to the short rotation is within the angle bound.
spec fn turns_near(exact: Motion, short: Shortened) -> Bool {
  is_no_longer_than(
    minus(of_motion(exact).turn(), of_rotation(short.rotation)),
    short.max_change_radians.numerator.value(),
    short.max_change_radians.denominator.value(),
  )
}

// Whether this keeps the old motion's mirror, and has the rotation and the bound of `short`.
spec fn ShortenedMotion.turns_as(self, exact: Motion, short: Shortened) -> Bool {
  @motion.mirrors() == exact.mirrors()
    and @motion.turns_by(short.rotation)
    and @max_change_radians == short.max_change_radians
}

// `aligned` turns by nearly the same angle as `exact`, and agrees with it at the pivot.
spec fn is_aligned(exact: Matrix, aligned: Matrix, pivot: Complex, angle: Fraction) -> Bool {
  exact.w > 0
    and aligned.w > 0
    and exact.mirrors == aligned.mirrors
    and is_same(exact.image(pivot), aligned.image(pivot))
    and is_no_longer_than(
      minus(exact.turn(), aligned.turn()),
      angle.numerator.value(),
      angle.denominator.value(),
    )
}

// `rounded` differs from `aligned` only in its move, by at most 2 / steps.
spec fn is_rounded(aligned: Matrix, rounded: Matrix, steps: Int) -> Bool {
  rounded.w > 0
    and aligned.mirrors == rounded.mirrors
    and is_same(aligned.turn(), rounded.turn())
    and is_no_longer_than(minus(aligned.shift(), rounded.shift()), 2, steps)
}

// Whether this is aligned with `exact` at the pivot, and its distance bound is angle × reach.
spec fn ShortenedMotion.swings_about(self, exact: Motion, pivot: Pivot) -> Bool {
  angle = @max_change_radians
  is_aligned(of_motion(exact), of_motion(@motion), of_point(pivot.point), angle)
    and @max_distance.is_ratio(
      angle.numerator.value() * pivot.reach.value(),
      angle.denominator.value() * pivot.parts.value(),
    )
}

// Whether this is `aligned` with its move rounded, and with 2 / steps more in its distance bound.
spec fn ShortenedMotion.is_rounding_of(self, aligned: ShortenedMotion, steps: Int) -> Bool {
  (n, d) = (aligned.max_distance.numerator.value(), aligned.max_distance.denominator.value())
  is_rounded(of_motion(aligned.motion), of_motion(@motion), steps)
    and @max_change_radians == aligned.max_change_radians
    and @max_distance.is_ratio(n * steps + 2 * d, d * steps)
}

// Whether the distance is angle × reach + slack / steps.
spec fn is_total(
  distance: Fraction,
  angle: Fraction,
  pivot: Pivot,
  slack: Int,
  steps: Int,
) -> Bool {
  parts = angle.denominator.value() * pivot.parts.value()
  distance.is_ratio(
    angle.numerator.value() * pivot.reach.value() * steps + slack * parts,
    parts * steps,
  )
}

// Adding 2 / steps to a fraction gives the same sum whether or not it's in lowest terms.
proof fn parts_add_up(total: Fraction, swing: Fraction, n: Int, d: Int, steps: Int) {
  spec p = swing.numerator.value()
  spec q = swing.denominator.value()

  require steps > 0, swing.is_ratio(n, d), total.is_ratio(p * steps + 2 * q, q * steps)

  claim total.is_ratio(n * steps + 2 * d, d * steps)
}

proof fn point_swings_near(
  exact: Matrix,
  aligned: Matrix,
  pivot: Pivot,
  p: Complex,
  angle: Fraction,
) {
  spec c = of_point(pivot.point)
  spec reach = pivot.reach.value()
  spec parts = pivot.parts.value()
  spec n = angle.numerator.value()
  spec d = angle.denominator.value()

  require p.w > 0,
    is_no_longer_than(minus(p, c), reach, parts),
    is_aligned(exact, aligned, c, angle)

  claim is_no_longer_than(minus(exact.image(p), aligned.image(p)), n * reach, d * parts)

  (chord, arm) = (minus(exact.turn(), aligned.turn()), mirrored(minus(p, c), exact.mirrors))
  lengths_multiply(chord, n, d, arm, reach, parts)
  swings_about(exact, aligned, c, p)
  same_length(times(chord, arm), minus(exact.image(p), aligned.image(p)), n * reach, d * parts)
}

proof fn aligned_lands_near(
  exact: Motion,
  aligned: ShortenedMotion,
  pivot: Pivot,
  drawing: Drawing,
) {
  spec angle = aligned.max_change_radians
  spec swing = aligned.max_distance

  require pivot.reaches(drawing), aligned.swings_about(exact, pivot)

  claim lands_within(exact, aligned.motion, drawing, swing)

  (m, n) = (of_motion(exact), of_motion(aligned.motion))
  top = angle.numerator.value() * pivot.reach.value()
  bottom = angle.denominator.value() * pivot.parts.value()
  prove every i in 0..max(drawing.count(), 1) {
    is_no_longer_than(
      minus(m.image(in_drawing(drawing, i)), n.image(in_drawing(drawing, i))),
      swing.numerator.value(),
      swing.denominator.value(),
    )
  } by {
    point_swings_near(m, n, pivot, in_drawing(drawing, i), angle)
    same_bound(
      minus(m.image(in_drawing(drawing, i)), n.image(in_drawing(drawing, i))),
      top,
      bottom,
      swing.numerator.value(),
      swing.denominator.value(),
    )
  }
}

proof fn rounding_moves_point(aligned: Matrix, rounded: Matrix, p: Complex, steps: Int) {
  require p.w > 0, aligned.w > 0, is_rounded(aligned, rounded, steps)
  claim is_no_longer_than(minus(aligned.image(p), rounded.image(p)), 2, steps)

  only_moves_differ(aligned, rounded, p)
  same_length(
    minus(aligned.shift(), rounded.shift()),
    minus(aligned.image(p), rounded.image(p)),
    2,
    steps,
  )
}

proof fn point_lands_near(
  exact: Matrix,
  aligned: Matrix,
  rounded: Matrix,
  pivot: Pivot,
  p: Complex,
  angle: Fraction,
  steps: Int,
  distance: Fraction,
) {
  require p.w > 0, is_aligned(exact, aligned, of_point(pivot.point), angle)
  require is_no_longer_than(
    minus(p, of_point(pivot.point)),
    pivot.reach.value(),
    pivot.parts.value(),
  )
  require is_rounded(aligned, rounded, steps), is_total(distance, angle, pivot, 2, steps)
  claim is_no_longer_than(
    minus(exact.image(p), rounded.image(p)),
    distance.numerator.value(),
    distance.denominator.value(),
  )

  top = angle.numerator.value() * pivot.reach.value()
  bottom = angle.denominator.value() * pivot.parts.value()
  (a, b, c) = (exact.image(p), aligned.image(p), rounded.image(p))
  point_swings_near(exact, aligned, pivot, p, angle)
  rounding_moves_point(aligned, rounded, p, steps)
  distances_add(a, b, c, top, bottom, 2, steps)
  same_bound(
    minus(a, c),
    top * steps + 2 * bottom,
    bottom * steps,
    distance.numerator.value(),
    distance.denominator.value(),
  )
}

proof fn rounded_lands_near(
  exact: Motion,
  aligned: ShortenedMotion,
  rounded: ShortenedMotion,
  pivot: Pivot,
  drawing: Drawing,
  steps: Int,
) {
  spec angle = rounded.max_change_radians
  spec distance = rounded.max_distance

  require pivot.reaches(drawing), aligned.swings_about(exact, pivot)
  require rounded.is_rounding_of(aligned, steps)

  claim is_total(distance, angle, pivot, 2, steps)
  claim lands_within(exact, rounded.motion, drawing, distance)

  parts_add_up(
    distance,
    aligned.max_distance,
    angle.numerator.value() * pivot.reach.value(),
    angle.denominator.value() * pivot.parts.value(),
    steps,
  )
  (m, n) = (of_motion(exact), of_motion(rounded.motion))
  prove every i in 0..max(drawing.count(), 1) {
    is_no_longer_than(
      minus(m.image(in_drawing(drawing, i)), n.image(in_drawing(drawing, i))),
      distance.numerator.value(),
      distance.denominator.value(),
    )
  } by {
    point_lands_near(
      m,
      of_motion(aligned.motion),
      n,
      pivot,
      in_drawing(drawing, i),
      angle,
      steps,
      distance,
    )
  }
}

proof fn shortened_turn_is_near(exact: Motion, from: Rotation, short: Shortened) {
  spec angle = short.max_change_radians

  require exact.turns_by(from), is_change_bounded(from, short.rotation, angle)

  claim turns_near(exact, short)

  (to, n, d) = (of_rotation(short.rotation), angle.numerator.value(), angle.denominator.value())
  chord_is_bounded(from, short.rotation, angle)
  same_distance(of_rotation(from), to, of_motion(exact).turn(), to, n, d)
}

proof fn pivot_is_aligned(
  exact: Motion,
  aligned: Motion,
  short: Shortened,
  pivot: Point,
  target: Point,
) {
  spec angle = short.max_change_radians

  require turns_near(exact, short), aligned.turns_by(short.rotation)
  require exact.mirrors() == aligned.mirrors()
  require exact.takes(pivot, target), aligned.takes(pivot, target)

  claim is_aligned(of_motion(exact), of_motion(aligned), of_point(pivot), angle)

  (m, n) = (of_motion(exact), of_motion(aligned))
  same_distance(
    m.turn(),
    of_rotation(short.rotation),
    m.turn(),
    n.turn(),
    angle.numerator.value(),
    angle.denominator.value(),
  )
  same_is_transitive(m.image(of_point(pivot)), of_point(target), n.image(of_point(pivot)))
}

proof fn middle_is_accurate(
  short: ShortenedMotion,
  max_bits: Int,
  drawing: Drawing,
  middle: Pivot,
) {
  spec angle = short.max_change_radians
  spec steps = power(2, max_bits)

  require angle.numerator.value() >= 0, is_total(short.max_distance, angle, middle, 2, steps)
  require middle.parts.value() == 2 * drawing.denominator.value()
  require every frame: Frame {
    if frame.is_around(drawing) { middle.reach.value() <= frame.width_plus_height() }
  }

  claim is_accurate(short, max_bits, drawing)
}

// Rounding each coordinate to a multiple of 1 / parts changes it by at most 1 / steps.
proof fn rounding_is_small(exact: Complex, rounded: Complex, steps: Int) {
  spec error = minus(exact, rounded)

  require exact.w > 0, 0 < steps <= 2 * rounded.w
  require -exact.w <= 2 * error.x <= exact.w, -exact.w <= 2 * error.y <= exact.w

  claim is_no_longer_than(error, 2, steps)

  (x, y) = (max(error.x, -error.x), max(error.y, -error.y))
  products_keep_order(2 * x, exact.w, 2 * x, exact.w)
  products_keep_order(2 * y, exact.w, 2 * y, exact.w)
  products_keep_order(steps, 2 * rounded.w, steps, 2 * rounded.w)
}

proof fn largest_multiple_is_over_half(count: Int, d: Int, steps: Int) {
  require 0 < d < steps, count * d < steps <= (count + 1) * d
  claim steps <= 2 * (count * d)
}

proof fn rounded_motion_fits(
  motion: Motion,
  rounded: Motion,
  rotation: Rotation,
  count: Int,
  nearest: Complex,
  max_bits: Int,
) {
  spec exact = of_motion(motion)
  spec found = of_motion(rounded)
  spec steps = power(2, max_bits)

  require motion.mirrors() == rounded.mirrors(),
    motion.turns_by(rotation),
    rounded.turns_by(rotation)
  require max_bits > 0, nearest.w == count * rotation.denominator.value(), 0 < nearest.w < steps
  require is_same(found.shift(), nearest),
    is_no_longer_than(minus(exact.shift(), nearest), 2, steps)

  claim is_rounded(exact, found, steps) and big.bit_size(found.w) <= max_bits

  same_is_transitive(exact.turn(), of_rotation(rotation), found.turn())
  same_distance(exact.shift(), nearest, exact.shift(), found.shift(), 2, steps)
  is_multiple(rotation.denominator.value(), count, nearest.w)
  denominator_is_least(found, of_rotation(rotation), nearest, nearest.w)
  big.bit_size_at_most(found.w, max_bits)
}
