// Why no point lands farther away than the bound says.

part of shorten_motion

// The chord is no longer than 2 tan(a/2).
proof fn chord_is_bounded(from: Rotation, to: Rotation, bound: Fraction) {
  spec n = bound.numerator.value()
  spec d = bound.denominator.value()

  require is_change_bounded(from, to, bound)

  claim is_no_longer_than(minus(of_rotation(from), of_rotation(to)), n, d)

  (r, s) = (of_rotation(from), of_rotation(to))
  (unit, cos, sin) = (r.w * s.w, r.x * s.x + r.y * s.y, r.x * s.y - r.y * s.x)
  products_keep_order(r.w * r.w, norm(r), s.w * s.w, norm(s))
  prove cos * cos + sin * sin == unit * unit
  chord_of_angle(cos, max(sin, -sin), unit, n, d)
}

proof fn chord_of_angle(cos: Int, sin: Int, unit: Int, n: Int, d: Int) {
  require unit > 0, d > 0, sin >= 0, cos * cos + sin * sin == unit * unit
  require unit + cos > 0, n * (unit + cos) >= 2 * sin * d
  claim n >= 0 and 2 * unit * (unit - cos) * (d * d) <= n * n * (unit * unit)

  products_keep_order(2 * sin * d, n * (unit + cos), 2 * sin * d, n * (unit + cos))
  prove (n * n * (unit + cos) - 4 * (unit - cos) * (d * d)) * (unit + cos) >= 0
  prove n * n * (unit + cos) >= 4 * (unit - cos) * (d * d)
}

spec fn middle_of(frame: Frame, w: Int) -> Complex {
  Complex { x: frame.left + frame.right, y: frame.bottom + frame.top, w: 2 * w }
}

spec fn mirrored(p: Complex, mirrors: Bool) -> Complex {
  Complex { ..p, y: if mirrors { -p.y } else { p.y } }
}

proof fn point_is_near_middle(frame: Frame, p: Complex, mirrors: Bool) {
  require p.w > 0, frame.has(p.x, p.y)
  claim is_no_longer_than(
    mirrored(minus(p, middle_of(frame, p.w)), mirrors),
    frame.width_plus_height(),
    2 * p.w,
  )

  (width, height) = (frame.right - frame.left, frame.top - frame.bottom)
  (x, y) = (2 * p.x - frame.left - frame.right, 2 * p.y - frame.bottom - frame.top)
  products_keep_order(
    x * x + y * y,
    (width + height) * (width + height),
    4 * p.w * p.w,
    4 * p.w * p.w,
  )
  offset = mirrored(Complex { x, y, w: 2 * p.w }, mirrors)
  same_length(offset, mirrored(minus(p, middle_of(frame, p.w)), mirrors), width + height, 2 * p.w)
}

// If two motions agree at c, they differ elsewhere only by how their turns swing a point about it.
proof fn swings_about(m: Matrix, n: Matrix, c: Complex, p: Complex) {
  require m.mirrors == n.mirrors, c.w > 0, is_same(m.image(c), n.image(c))
  claim is_same(
    times(minus(m.turn(), n.turn()), mirrored(minus(p, c), m.mirrors)),
    minus(m.image(p), n.image(p)),
  )

  (turn, shift) = (minus(m.turn(), n.turn()), minus(m.shift(), n.shift()))
  gap = Matrix { mirrors: m.mirrors, a: turn.x, b: turn.y, x: shift.x, y: shift.y, w: turn.w }
  prove minus(m.image(c), n.image(c)) == scaled(gap.image(c), c.w)
  prove minus(m.image(p), n.image(p)) == scaled(gap.image(p), p.w)
  turns_about_its_zero(gap, c, p)
  multiples_are_same(gap.image(p), c.w, p.w)
}

spec fn scaled(p: Complex, k: Int) -> Complex { Complex { x: k * p.x, y: k * p.y, w: k * p.w } }

proof fn multiples_are_same(p: Complex, j: Int, k: Int) {
  claim is_same(scaled(p, j), scaled(p, k))
}

proof fn turns_about_its_zero(m: Matrix, c: Complex, p: Complex) {
  require m.image(c).x == 0, m.image(c).y == 0
  claim times(m.turn(), mirrored(minus(p, c), m.mirrors)) == scaled(m.image(p), c.w)
}

proof fn only_moves_differ(m: Matrix, n: Matrix, p: Complex) {
  require m.mirrors == n.mirrors, is_same(m.turn(), n.turn())
  claim is_same(minus(m.shift(), n.shift()), minus(m.image(p), n.image(p)))
}

// The same bound holds between any two numbers that have the same values.
proof fn same_distance(a: Complex, b: Complex, c: Complex, e: Complex, n: Int, d: Int) {
  require b.w > 0,
    c.w > 0,
    e.w > 0,
    is_same(a, c),
    is_same(b, e),
    is_no_longer_than(minus(a, b), n, d)
  claim is_no_longer_than(minus(c, e), n, d)

  same_length(minus(a, b), minus(c, b), n, d)
  difference_of_same(b, e, c)
}

// `pinned` turns by nearly the same angle as `exact`, and agrees with it at the frame's middle.
spec fn is_pinned(exact: Matrix, pinned: Matrix, middle: Complex, angle: Fraction) -> Bool {
  exact.w > 0
    and pinned.w > 0
    and exact.mirrors == pinned.mirrors
    and is_same(exact.image(middle), pinned.image(middle))
    and is_no_longer_than(
      minus(exact.turn(), pinned.turn()),
      angle.numerator.value(),
      angle.denominator.value(),
    )
}

// `rounded` differs from `pinned` only in its move, by at most 2 / steps.
spec fn is_rounded(pinned: Matrix, rounded: Matrix, steps: Int) -> Bool {
  rounded.w > 0
    and pinned.mirrors == rounded.mirrors
    and is_same(pinned.turn(), rounded.turn())
    and is_no_longer_than(minus(pinned.shift(), rounded.shift()), 2, steps)
}

// Whether the distance is angle × (width + height) / 2 + 2 / steps.
spec fn is_total(distance: Fraction, angle: Fraction, frame: Frame, w: Int, steps: Int) -> Bool {
  parts = angle.denominator.value() * (2 * w)
  distance.is_ratio(
    angle.numerator.value() * frame.width_plus_height() * steps + 2 * parts,
    parts * steps,
  )
}

proof fn parts_add_up(total: Fraction, a: Fraction, b: Fraction, n: Int, d: Int, m: Int, e: Int) {
  spec p = a.denominator.value()
  spec q = b.denominator.value()

  require a.is_ratio(n, d), b.is_ratio(m, e)
  require total.is_ratio(a.numerator.value() * q + b.numerator.value() * p, p * q)

  claim total.is_ratio(n * e + m * d, d * e)

  ratios_agree(
    total.numerator.value(),
    total.denominator.value(),
    n * e + m * d,
    d * e,
    a.numerator.value() * q + b.numerator.value() * p,
    p * q,
  )
}

proof fn point_lands_near(
  exact: Matrix,
  pinned: Matrix,
  rounded: Matrix,
  frame: Frame,
  p: Complex,
  angle: Fraction,
  steps: Int,
  distance: Fraction,
) {
  require p.w > 0, frame.has(p.x, p.y), is_pinned(exact, pinned, middle_of(frame, p.w), angle)
  require is_rounded(pinned, rounded, steps), is_total(distance, angle, frame, p.w, steps)
  claim is_no_longer_than(
    minus(exact.image(p), rounded.image(p)),
    distance.numerator.value(),
    distance.denominator.value(),
  )

  (n, d, reach) = (angle.numerator.value(), angle.denominator.value(), frame.width_plus_height())
  (chord, arm) =
    (minus(exact.turn(), pinned.turn()), mirrored(minus(p, middle_of(frame, p.w)), exact.mirrors))
  (a, b, c) = (exact.image(p), pinned.image(p), rounded.image(p))
  point_is_near_middle(frame, p, exact.mirrors)
  lengths_multiply(chord, n, d, arm, reach, 2 * p.w)
  swings_about(exact, pinned, middle_of(frame, p.w), p)
  same_length(times(chord, arm), minus(a, b), n * reach, d * (2 * p.w))

  only_moves_differ(pinned, rounded, p)
  same_length(minus(pinned.shift(), rounded.shift()), minus(b, c), 2, steps)

  distances_add(a, b, c, n * reach, d * (2 * p.w), 2, steps)
  same_bound(
    minus(a, c),
    n * reach * steps + 2 * (d * (2 * p.w)),
    d * (2 * p.w) * steps,
    distance.numerator.value(),
    distance.denominator.value(),
  )
}

proof fn drawing_lands_near(
  exact: Motion,
  pinned: Motion,
  short: ShortenedMotion,
  frame: Frame,
  drawing: Drawing,
  steps: Int,
) {
  spec w = drawing.denominator.value()
  spec angle = short.max_change_radians
  spec distance = short.max_distance

  require frame.is_around(drawing),
    is_pinned(of_motion(exact), of_motion(pinned), middle_of(frame, w), angle)
  require is_rounded(of_motion(pinned), of_motion(short.motion), steps),
    is_total(distance, angle, frame, w, steps)

  claim lands_within(exact, short.motion, drawing, distance) and angle.numerator.value() >= 0

  (m, n) = (of_motion(exact), of_motion(short.motion))
  prove every i in 0..max(drawing.count(), 1) {
    is_no_longer_than(
      minus(m.image(in_drawing(drawing, i)), n.image(in_drawing(drawing, i))),
      distance.numerator.value(),
      distance.denominator.value(),
    )
  } by {
    point_lands_near(m, of_motion(pinned), n, frame, in_drawing(drawing, i), angle, steps, distance)
  }
}

proof fn middle_is_pinned(
  exact: Motion,
  pinned: Motion,
  from: Rotation,
  short: Shortened,
  c: Complex,
  middle: Point,
  target: Point,
) {
  require exact.turns_by(from), pinned.turns_by(short.rotation), exact.mirrors() == pinned.mirrors()
  require is_change_bounded(from, short.rotation, short.max_change_radians)
  require c.w > 0,
    is_same(of_point(middle), c),
    exact.takes(middle, target),
    pinned.takes(middle, target)
  claim is_pinned(of_motion(exact), of_motion(pinned), c, short.max_change_radians)

  (m, n, angle) = (of_motion(exact), of_motion(pinned), short.max_change_radians)
  chord_is_bounded(from, short.rotation, angle)
  same_distance(
    of_rotation(from),
    of_rotation(short.rotation),
    m.turn(),
    n.turn(),
    angle.numerator.value(),
    angle.denominator.value(),
  )
  same_points_agree(m, of_point(middle), c)
  same_points_agree(n, of_point(middle), c)
  same_is_transitive(of_point(target), m.image(of_point(middle)), m.image(c))
  same_is_transitive(of_point(target), n.image(of_point(middle)), n.image(c))
  same_is_transitive(m.image(c), of_point(target), n.image(c))
}

proof fn least_frame_is_accurate(
  short: ShortenedMotion,
  max_bits: Int,
  drawing: Drawing,
  least: Frame,
) {
  spec angle = short.max_change_radians
  spec steps = power(2, max_bits)

  require angle.numerator.value() >= 0
  require is_total(short.max_distance, angle, least, drawing.denominator.value(), steps)
  require every other: Frame {
    if other.is_around(drawing) { least.is_inside(other) }
  }

  claim is_accurate(short, max_bits, drawing)

  scale = angle.numerator.value() * steps * short.max_distance.denominator.value()
  prove every other: Frame {
    if other.is_around(drawing) {
      scale * least.width_plus_height() <= scale * other.width_plus_height()
    }
  }
}

// Rounding each coordinate to a multiple of 1 / parts changes it by at most 1 / steps.
proof fn rounding_is_small(exact: Complex, rounded: Complex, steps: Int) {
  spec error = minus(exact, rounded)

  require exact.w > 0, 0 < steps <= 2 * rounded.w
  require -exact.w <= 2 * error.x <= exact.w, -exact.w <= 2 * error.y <= exact.w

  claim is_no_longer_than(error, 2, steps)

  (x, y) = (max(error.x, -error.x), max(error.y, -error.y))
  products_keep_order(2 * x, exact.w, 2 * x, exact.w)
  products_keep_order(2 * y, exact.w, 2 * y, exact.w)
  products_keep_order(steps, 2 * rounded.w, steps, 2 * rounded.w)
}

proof fn largest_multiple_is_over_half(count: Int, d: Int, steps: Int) {
  require 0 < d < steps, count * d < steps <= (count + 1) * d
  claim steps <= 2 * (count * d)
}

proof fn rounded_motion_fits(
  motion: Motion,
  rounded: Motion,
  rotation: Rotation,
  count: Int,
  nearest: Complex,
  max_bits: Int,
) {
  spec exact = of_motion(motion)
  spec found = of_motion(rounded)
  spec steps = power(2, max_bits)

  require motion.mirrors() == rounded.mirrors(),
    motion.turns_by(rotation),
    rounded.turns_by(rotation)
  require max_bits > 0, nearest.w == count * rotation.denominator.value(), 0 < nearest.w < steps
  require is_same(found.shift(), nearest),
    is_no_longer_than(minus(exact.shift(), nearest), 2, steps)

  claim is_rounded(exact, found, steps) and big.bit_size(found.w) <= max_bits

  same_is_transitive(exact.turn(), of_rotation(rotation), found.turn())
  same_distance(exact.shift(), nearest, exact.shift(), found.shift(), 2, steps)
  is_multiple(rotation.denominator.value(), count, nearest.w)
  denominator_is_least(found, of_rotation(rotation), nearest, nearest.w)
  big.bit_size_at_most(found.w, max_bits)
}
