// Why each of the shortcuts in rotation.stet finds the whole common factor.

part of rotation

// On a circle, whatever x and y have in common divides the radius too.
pub proof fn factor_on_circle(x: Int, y: Int, d: Int) {
  require d > 0, is_on_circle(x, y, d)
  claim gcd_of(x, y) == common_factor(x, y, d)

  (g, common) = (gcd_of(x, y), common_factor(x, y, d))
  (p, q) = (cofactor(x, g), cofactor(y, g))
  prove p * g == x and q * g == y
  prove g > 0

  // With h as the gcd of g and d, g² divides h², so g is no larger than h.
  h = gcd_of(g, d)
  (u, v) = bezout(g, d)
  gcd_divides(g, d)
  prove h * h == (u * u * g + 2 * u * v * d + v * v * (p * p + q * q) * g) * g
  is_multiple(
    g * h,
    u * u * cofactor(g, h) + 2 * u * v * cofactor(d, h) + v * v * (p * p + q * q) * cofactor(g, h),
    h * h,
  )
  divisor_is_smaller(g * h, h * h)
  divisor_is_smaller(h, g)

  divides_common_factor(g, x, y, d)
  common_factor_divides(x, y, d)
  divide_each_other(g, common)
}

proof fn factor_of_triple(p: Int, q: Int) {
  require q > 0, gcd_of(p, q) == 1
  claim common_factor(q * q - p * p, 2 * p * q, q * q + p * p)
    == if p % 2 != 0 and q % 2 != 0 { 2 } else { 1 }

  (x, y, d) = (q * q - p * p, 2 * p * q, q * q + p * p)
  common = common_factor(x, y, d)
  (u, v) = bezout(p, q)
  common_factor_divides(x, y, d)

  // It divides 2 (up + vq)², which is 2.
  divides_sum(common, v * v - u * u, x, v * v + u * u, d)
  divides_sum(common, 1, (v * v - u * u) * x + (v * v + u * u) * d, 2 * u * v, y)
  divisor_is_smaller(common, 2)

  if p % 2 != 0 and q % 2 != 0 { divides_common_factor(2, x, y, d) } else { prove d % 2 != 0 }
}

// Rotating back multiplies (x, y) by d², so a divisor of the rotated pair divides that.
pub proof fn divisor_of_rotated(divisor: Int, a: Int, b: Int, d: Int, x: Int, y: Int) {
  require is_on_circle(a, b, d), divides(divisor, a * x - b * y), divides(divisor, b * x + a * y)
  claim divides(divisor, d * d * x) and divides(divisor, d * d * y)

  divides_sum(divisor, a, a * x - b * y, b, b * x + a * y)
  divides_sum(divisor, -b, a * x - b * y, a, b * x + a * y)
}

proof fn factor_divides_square(common: Int, a: Int, b: Int, d: Int, x: Int, y: Int, e: Int) {
  require is_on_circle(a, b, d), common_factor(x, y, e) == 1
  require divides(common, a * x - b * y), divides(common, b * x + a * y), divides(common, d * e)
  claim divides(common, d * d)

  divisor_of_rotated(common, a, b, d, x, y)
  divides_sum(common, d, d * e, 0, d * e)
  divides_multiplier(common, d * d, x, y, e)
}

pub proof fn divides_rotation_limit(common: Int, d: Int, e: Int) {
  require d > 0, e > 0, divides(common, d * d), divides(common, d * e)
  claim rotation_limit(d, e) > 0
    and divides(common, rotation_limit(d, e))
    and divides(rotation_limit(d, e), d * e)

  divides_gcd(common, d * d, d * e)
  gcd_scales(d, d, e)
  gcd_divides(d, e)
  is_multiple(rotation_limit(d, e), cofactor(e, gcd_of(d, e)), d * e)
}

// Whatever cancels from a rotated point divides d² and d e, and so their gcd.
pub proof fn factor_of_rotated(a: Int, b: Int, d: Int, p: Int, q: Int, e: Int) {
  require d > 0, is_on_circle(a, b, d), e > 0, common_factor(p, q, e) == 1
  claim common_factor(a * p - b * q, b * p + a * q, rotation_limit(d, e))
    == common_factor(a * p - b * q, b * p + a * q, d * e)

  (x, y, limit) = (a * p - b * q, b * p + a * q, rotation_limit(d, e))
  common = common_factor(x, y, d * e)
  common_factor_divides(x, y, d * e)
  factor_divides_square(common, a, b, d, p, q, e)
  divides_rotation_limit(common, d, e)
  divisor_serves(x, y, d * e, limit)
}

proof fn factor_of_product(a: Int, b: Int, d: Int, p: Int, q: Int, e: Int) {
  require d > 0, is_on_circle(a, b, d), common_factor(a, b, d) == 1
  require e > 0, is_on_circle(p, q, e), common_factor(p, q, e) == 1
  claim common_factor(a * p - b * q, a * q + b * p, gcd_of(d, e) * gcd_of(d, e))
    == common_factor(a * p - b * q, a * q + b * p, d * e)

  (x, y, overlap) = (a * p - b * q, a * q + b * p, gcd_of(d, e))
  common = common_factor(x, y, d * e)
  common_factor_divides(x, y, d * e)
  factor_divides_square(common, a, b, d, p, q, e)
  factor_divides_square(common, p, q, e, a, b, d)
  divides_overlap(common, d, e)
  overlap_divides_product(d, e)
  divisor_serves(x, y, d * e, overlap * overlap)
}
