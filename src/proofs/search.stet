part of search

proof fn half_tangent_of_triple(rotation: Rotation, p: Int, q: Int, rise: Int, run: Int) {
  require q > 0, p * run == rise * q, rotation.is_ratio(q * q - p * p, 2 * p * q, q * q + p * p)
  claim rotation.has_half_tangent(rise, run)

  (x, y, d) = (rotation.x.value(), rotation.y.value(), rotation.denominator.value())
  norm = q * q + p * p
  prove (y * q - p * (d + x)) * norm == 0
}

// A half-angle tangent gives a triple that's a whole multiple of its rotation's.
internal proof fn denominator_is_within_norm(rotation: Rotation, slope: Slope) {
  require slope.run.value() != 0, rotation.has_half_tangent(slope.rise.value(), slope.run.value())
  claim rotation.denominator.value() <= slope.norm_value()

  (x, y, d) = (rotation.x.value(), rotation.y.value(), rotation.denominator.value())
  (p, q, norm) = (slope.rise.value(), slope.run.value(), slope.norm_value())
  prove (d - x) * q * (d + x) == p * y * (d + x)
  prove (d - x) * q == p * y
  is_multiple(d, q * q - p * p, norm * x)
  is_multiple(d, 2 * p * q, norm * y)
  divides_multiplier(d, norm, x, y, d)
  divisor_is_smaller(d, norm)
}

proof fn range_is_inside(below: Slope, low: Slope, high: Slope, above: Slope) {
  require below.run.value() > 0, low.run.value() > 0, high.run.value() > 0, above.run.value() >= 0
  require gap(below, low) > 0, gap(low, high) >= 0, gap(high, above) > 0
  claim gap(below, high) > 0 and gap(low, above) > 0

  prove gap(below, high) * low.run.value()
    == gap(below, low) * high.run.value() + gap(low, high) * below.run.value()
  prove gap(low, above) * high.run.value()
    == gap(high, above) * low.run.value() + gap(low, high) * above.run.value()
}

proof fn square_is_short(n: Int, length: Int) {
  require n >= 0, bit_size(n) <= length
  claim n * n <= power(2, 2 * length)

  big.power_of_two_is_monotonic(bit_size(n), length)
  big.bit_size_upper_bound(n)
  big.exponents_add(2, length, length)
}

proof fn short_slope_fits(rise: Int, run: Int, length: Int, limit: Int) {
  require limit > 0, rise >= 0, run >= 0, length == max(bit_size(rise), bit_size(run))
  claim if 2 * length + 1 < bit_size(limit) { rise * rise + run * run <= limit }

  if 2 * length + 1 < bit_size(limit) {
    square_is_short(rise, length)
    square_is_short(run, length)
    big.bit_size_lower_bound(limit)
  }
}

proof fn steps_fit(a: Int, b: Int, room: Int, root: Int, steps: Int) {
  require a > 0, b >= 0, room >= 0, root >= 0
  require root * root <= b * b + a * room < (root + 1) * (root + 1)
  require steps * a <= root - b < (steps + 1) * a
  claim steps >= 0 and a * steps * steps + 2 * b * steps <= room

  prove (steps * a + b) * (steps * a + b) <= root * root
}
