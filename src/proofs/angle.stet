part of angle

proof fn rounding_finds_whole(top: Int, bottom: Int, whole: Int) {
  require bottom > 0, -bottom <= 2 * (top - whole * bottom) <= bottom
  claim (top % bottom == 0) == (top == whole * bottom)
  claim if top % bottom == 0 { top / bottom == whole }
}

proof fn sizes_of_pi(bounds: Bounds, bits: Int) {
  require bounds.is_pi(bits)
  claim 0 <= bounds.width() <= 2
  claim 100 * bounds.high.value() >= 314 * power(2, bits)
    and 100 * bounds.low.value() <= 315 * power(2, bits)

  far = Far { terms: 1 << 64 }
  pi_is_about_right(far)
  ranges_meet(bounds.at(bits), range(314, 315, 100), far.pi())
}

proof fn product_width(bounds: Bounds, product: Bounds, factor: Int) {
  require 0 <= bounds.width() <= 2, product.is_product(bounds, factor)
  claim 0 <= product.width() <= 2 * max(factor, -factor)
}

proof fn quarters_are_bounded(
  quarters: Quarters,
  half_turn: Bounds,
  product: Bounds,
  long: Bounds,
  short: Bounds,
  bits: Int,
  extra: Int,
) {
  spec n = quarters.numerator.value()
  spec d = quarters.denominator.value()

  require bits >= 0, extra >= 0, max(n, -n) < power(2, extra) * d, half_turn.is_pi(bits + extra)
  require product.is_product(half_turn, n),
    long.is_quotient(product, d),
    short.is_quotient(long, power(2, extra + 1))

  claim every far: Far { short.at(bits).has(quarters.in_radians(far.pi())) }
  claim 0 <= short.width() <= 4

  unfold half_turn.is_pi(bits + extra)
  prove power(2, extra + 1) == 2 * power(2, extra)
    and power(2, bits + extra + 1) == 2 * power(2, bits + extra)
  product_width(half_turn, product, n)
  quotient_is_narrow(product, long, d, 2 * power(2, extra))
  prove every far: Far { short.at(bits).has(quarters.in_radians(far.pi())) } by {
    has_multiple(
      half_turn.at(bits + extra),
      far.pi(),
      long.at(bits + extra + 1),
      quarters.in_radians(far.pi()),
      n,
      d,
    )
    shift_encloses(long, short, bits, extra + 1, quarters.in_radians(far.pi()))
  }
}

proof fn rest_of_quarters(angle: Angle, all: Quarters, whole: Int, rest: Quarters, pi: Ratio) {
  require angle.quarters() == all, rest.denominator == all.denominator
  require rest.numerator.value() == all.numerator.value() - whole * all.denominator.value()
  claim rest.in_radians(pi).equals(angle.past_right_angles(whole, pi))

  unfold angle.past_right_angles(whole, pi)
  cases angle
}

proof fn radians_reach_zero(size: Fraction, most: Fraction) {
  spec n = size.numerator.value()

  require max(n, -n) * most.denominator.value() <= most.numerator.value() * size.denominator.value()

  claim Angle.radians(size).reaches(Count { value: 0 }, :radians(most))

  (angle, tolerance) = (Angle.radians(size), Angle.radians(most))
  prove every far: Far {
    angle.past_right_angles(0, far.pi()).is_no_larger_than(tolerance.in_radians(far.pi()))
  } by {
    unfold angle.past_right_angles(0, far.pi())
    equals_are_no_larger(
      angle.in_radians(far.pi()),
      angle.past_right_angles(0, far.pi()),
      tolerance.in_radians(far.pi()),
      tolerance.in_radians(far.pi()),
    )
  }
}

proof fn equals_are_no_larger(a: Ratio, same_a: Ratio, b: Ratio, same_b: Ratio) {
  require a.is_no_larger_than(b), a.equals(same_a), b.equals(same_b)
  claim same_a.is_no_larger_than(same_b)

  order_is_transitive(a, b, same_b)
}

proof fn quarters_keep_order(rest: Quarters, allowed: Quarters, pi: Ratio) {
  spec n = rest.numerator.value()

  require pi.top >= 0,
    max(n, -n) * allowed.denominator.value() <= allowed.numerator.value() * rest.denominator.value()

  claim rest.in_radians(pi).is_no_larger_than(allowed.in_radians(pi))

  most = ratio(allowed.numerator.value(), 2 * allowed.denominator.value())
  scaling_keeps_order(pi, ratio(n, 2 * rest.denominator.value()), most)
  scaling_keeps_order(pi, ratio(-n, 2 * rest.denominator.value()), most)
}

proof fn quarters_are_equal(angle: Angle, all: Quarters, pi: Ratio) {
  require angle.quarters() == all
  claim all.in_radians(pi).equals(angle.in_radians(pi))
}

proof fn quarters_reach(
  angle: Angle,
  all: Quarters,
  whole: Int,
  rest: Quarters,
  tolerance: Angle,
  allowed: Quarters,
) {
  spec n = rest.numerator.value()
  spec d = rest.denominator.value()

  require angle.quarters() == all, tolerance.quarters() == allowed
  require rest.denominator == all.denominator, n == all.numerator.value() - whole * d
  require max(n, -n) * allowed.denominator.value() <= allowed.numerator.value() * d

  claim angle.reaches(Count { value: whole }, tolerance)

  prove every far: Far {
    angle.past_right_angles(whole, far.pi()).is_no_larger_than(tolerance.in_radians(far.pi()))
  } by {
    pi_is_about_right(far)
    quarters_keep_order(rest, allowed, far.pi())
    rest_of_quarters(angle, all, whole, rest, far.pi())
    quarters_are_equal(tolerance, allowed, far.pi())
    equals_are_no_larger(
      rest.in_radians(far.pi()),
      angle.past_right_angles(whole, far.pi()),
      allowed.in_radians(far.pi()),
      tolerance.in_radians(far.pi()),
    )
  }
}

proof fn quarters_are_split(
  angle: Angle,
  all: Quarters,
  whole: Int,
  rest: Quarters,
  split: Split,
  bits: Int,
) {
  spec n = rest.numerator.value()
  spec d = rest.denominator.value()

  require angle.quarters() == all, rest.denominator == all.denominator
  require n == all.numerator.value() - whole * d,
    -d <= 2 * n <= d,
    (whole - split.quarter_turns) % 4 == 0
  require split.rest.width() <= 4,
    every far: Far { split.rest.at(bits).has(rest.in_radians(far.pi())) }

  claim split.is_of(angle, Count { value: whole }, bits)
  claim if bits >= 8 { split.rest.is_within_one(bits) }

  prove every far: Far {
    split.rest.at(bits).has(angle.past_right_angles(whole, far.pi()))
  } by {
    rest_of_quarters(angle, all, whole, rest, far.pi())
  }

  some_far = Far { terms: 1 << 64 }
  pi_is_about_right(some_far)
  has_multiple(
    range(314, 315, 100),
    some_far.pi(),
    range(-158, 158, 200),
    rest.in_radians(some_far.pi()),
    n,
    d,
  )
  ranges_meet(split.rest.at(bits), range(-158, 158, 200), rest.in_radians(some_far.pi()))
  big.power_of_two_is_shift(8)
  if bits >= 8 { big.power_of_two_is_monotonic(8, bits) }
}

// Whether `rest` is `angle` minus `whole` times `right_angle`.
spec fn is_rest(rest: Bounds, angle: Bounds, right_angle: Bounds, whole: Int) -> Bool {
  (p, q) = (right_angle.low.value() * whole, right_angle.high.value() * whole)
  rest.low.value() == angle.low.value() - max(p, q)
    and rest.high.value() == angle.high.value() - min(p, q)
}

proof fn radians_are_split(
  angle: Angle,
  bounds: Bounds,
  right_angle: Bounds,
  whole: Int,
  long: Bounds,
  split: Split,
  bits: Int,
  extra: Int,
) {
  require bits >= 0, extra >= 1, right_angle.is_pi(bits + extra - 1)
  require every far: Far { bounds.at(bits + extra).has(angle.in_radians(far.pi())) }
  require is_rest(long, bounds, right_angle, whole), split.rest.is_quotient(long, power(2, extra))
  require (whole - split.quarter_turns) % 4 == 0
  claim split.is_of(angle, Count { value: whole }, bits)

  (p, q) = (right_angle.low.value() * whole, right_angle.high.value() * whole)
  taken = range(min(p, q), max(p, q), power(2, bits + extra))
  prove power(2, bits + extra) == 2 * power(2, bits + extra - 1)
  prove every far: Far {
    split.rest.at(bits).has(angle.past_right_angles(whole, far.pi()))
  } by {
    has_multiple(
      right_angle.at(bits + extra - 1),
      far.pi(),
      taken,
      far.pi().times(ratio(whole, 2)),
      whole,
      1,
    )
    has_sum(
      bounds.at(bits + extra),
      angle.in_radians(far.pi()),
      taken,
      far.pi().times(ratio(whole, 2)),
    )
    shift_encloses(long, split.rest, bits, extra, angle.past_right_angles(whole, far.pi()))
  }
}

proof fn rest_is_small(
  amount: Fraction,
  angle: Bounds,
  right_angle: Bounds,
  whole: Int,
  long: Bounds,
  short: Bounds,
  bits: Int,
  extra: Int,
) {
  spec n = amount.numerator.value()
  spec d = amount.denominator.value()
  spec divisor = right_angle.low.value() + right_angle.high.value()

  require bits >= 0,
    extra >= 2,
    max(n, -n) < power(2, extra - 2) * d,
    right_angle.is_pi(bits + extra - 1)
  require angle.at(bits + extra).has(ratio(n, d)), 0 <= angle.width() <= 4
  require -divisor <= 2 * (angle.low.value() + angle.high.value() - whole * divisor) <= divisor
  require is_rest(long, angle, right_angle, whole), short.is_quotient(long, power(2, extra))

  claim 0 <= short.width() <= 4
  claim if bits >= 8 { short.is_within_one(bits) }

  (limit, unit, scale) = (power(2, extra - 2), power(2, bits + extra), power(2, extra))
  sizes_of_pi(right_angle, bits + extra - 1)
  big.exponents_add(2, bits, extra)
  prove unit == 2 * power(2, bits + extra - 1)
  prove scale == 4 * limit by { unfold power(2, extra) 2 }
  prove unit >= scale and divisor >= 2 * unit

  // There are no more right angles than radians, give or take one.
  prove range(-limit, limit, 1).has(ratio(n, d))
  ranges_meet(angle.at(bits + extra), range(-limit, limit, 1), ratio(n, d))
  prove limit * divisor >= 2 * limit * unit
  prove (whole - limit - 2) * divisor < 0 and (whole + limit + 2) * divisor > 0

  prove long.width() == angle.width() + right_angle.width() * max(whole, -whole)

  prove 0 <= long.width() <= 2 * scale
  if bits >= 8 {
    big.power_of_two_is_monotonic(8, bits)
    prove -unit <= long.low.value() and long.high.value() <= unit
  }
}
