// Why a pin lands in its place whenever the budget allows.

part of shorten_motion

// A mirror, a rotation and where one point goes leave only one motion.
proof fn pin_settles_move(exact: Motion, a: Motion, b: Motion, pin: Point) {
  claim if turn_alike(a, b) and agree_at(exact, a, pin) and agree_at(exact, b, pin) { a == b }

  (m, n, p) = (of_motion(a), of_motion(b), of_point(pin))
  if turn_alike(a, b) and agree_at(exact, a, pin) and agree_at(exact, b, pin) {
    same_is_transitive(m.image(p), of_motion(exact).image(p), n.image(p))
    only_moves_differ(m, n, p)
    zero_is_only_zero(minus(m.shift(), n.shift()), minus(m.image(p), n.image(p)))
    equal_motions(a, b)
  }
}

proof fn zero_is_only_zero(a: Complex, zero: Complex) {
  require zero.x == 0, zero.y == 0, zero.w > 0, is_same(a, zero)
  claim a.x == 0 and a.y == 0
}

proof fn aligned_pin_is_kept(exact: Motion, short: Motion, max_bits: Int, pin: Point) {
  require agree_at(exact, short, pin)
  claim keeps_pin(exact, short, max_bits, pin)
}

proof fn unchanged_keeps_pin(short: ShortenedMotion, max_bits: Int, drawing: Drawing, pin: Point?) {
  require short.max_change_radians.is_ratio(0, 1), short.max_distance.is_ratio(0, 1)
  claim if pin is some(point) {
    keeps_pin(short.motion, short.motion, max_bits, point)
      and is_accurate_with_pin(short.motion, short, max_bits, drawing, point)
  }
}

proof fn pin_has_to_miss(
  exact: Motion,
  aligned: Motion,
  rounded: Motion,
  max_bits: Int,
  pin: Point,
) {
  spec steps = power(2, max_bits)

  require agree_at(exact, aligned, pin), is_rounded(of_motion(aligned), of_motion(rounded), steps)
  require big.bit_size(of_motion(rounded).w) <= max_bits < big.bit_size(of_motion(aligned).w)

  claim keeps_pin(exact, rounded, max_bits, pin) and not agree_at(exact, rounded, pin)

  (m, n, r, p) = (of_motion(exact), of_motion(aligned), of_motion(rounded), of_point(pin))
  rounding_moves_point(n, r, p, steps)
  same_distance(n.image(p), r.image(p), m.image(p), r.image(p), 2, steps)

  // Only `aligned` keeps the pin, and it doesn't fit. So `rounded`, which does, can't keep it.
  pin_settles_move(exact, aligned, rounded, pin)
  prove every other: Motion {
    if turn_alike(other, rounded) and agree_at(exact, other, pin) { other == aligned }
  } by {
    same_is_transitive(of_motion(other).turn(), r.turn(), n.turn())
    pin_settles_move(exact, other, aligned, pin)
  }
}

// Between whole points, the rotation's denominator serves the move too.
proof fn whole_pin_fits(
  exact: Motion,
  aligned: Motion,
  rotation: Rotation,
  max_bits: Int,
  pin: Point,
) {
  require agree_at(exact, aligned, pin), aligned.turns_by(rotation)
  require rotation.bits() <= max_bits
  claim if stays_whole(pin, exact) { big.bit_size(of_motion(aligned).w) <= max_bits }

  if stays_whole(pin, exact) {
    (m, r, p) = (of_motion(aligned), of_rotation(rotation), of_point(pin))
    image = of_motion(exact).image(p)
    target = Complex { x: cofactor(image.x, image.w), y: cofactor(image.y, image.w), w: 1 }
    same_is_transitive(target, image, m.image(p))
    move_between_whole_points(m, r, p, target)
    denominator_is_least(m, r, whole_move(m.mirrors, r, p, target), r.w)
    prove m.w <= r.w
    big.bit_size_at_most(m.w, max_bits)
  }
}

spec fn whole_move(mirrors: Bool, r: Complex, from: Complex, to: Complex) -> Complex {
  minus(to, times(r, mirrored(from, mirrors)))
}

proof fn move_between_whole_points(m: Matrix, r: Complex, from: Complex, to: Complex) {
  require from.w == 1, to.w == 1, is_same(m.turn(), r), m.takes(from, to)
  claim is_same(m.shift(), whole_move(m.mirrors, r, from, to))
}

proof fn pin_is_accurate(
  exact: Motion,
  short: ShortenedMotion,
  max_bits: Int,
  drawing: Drawing,
  pivot: Pivot,
) {
  spec angle = short.max_change_radians
  spec steps = power(2, max_bits)
  spec pin = of_point(pivot.point)
  spec w = drawing.denominator.value()
  spec slack = if agree_at(exact, short.motion, pivot.point) { 0 } else { 2 }

  require angle.numerator.value() >= 0, is_total(short.max_distance, angle, pivot, slack, steps)
  require pivot.parts.value() == w * pin.w
  require every frame: Frame {
    if frame.is_around(drawing) {
      pivot.reach.value() <= frame.stretched_to(pin, w).width_plus_height()
    }
  }

  claim is_accurate_with_pin(exact, short, max_bits, drawing, pivot.point)

  scale = angle.numerator.value() * steps * short.max_distance.denominator.value()
  prove every frame: Frame {
    if frame.is_around(drawing) {
      scale * pivot.reach.value() <= scale * frame.stretched_to(pin, w).width_plus_height()
    }
  }
}
