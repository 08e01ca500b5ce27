// What proofs need to know about lowest terms. Nothing here is compiled.

import ./divisors {
  divides, divides_gcd, divides_in_turn, divides_sum, divisor_is_smaller, gcd_divides, gcd_of,
  gcd_scales,
}

// The greatest factor that would cancel from (x / denominator, y / denominator). That's in lowest
// terms if this is 1.
pub spec fn common_factor(x: Int, y: Int, denominator: Int) -> Int {
  gcd_of(gcd_of(denominator, x), y)
}

pub proof fn common_factor_divides(x: Int, y: Int, d: Int) {
  spec common = common_factor(x, y, d)
  claim divides(common, x) and divides(common, y) and divides(common, d)

  gcd_divides(d, x)
  gcd_divides(gcd_of(d, x), y)
  divides_in_turn(common, gcd_of(d, x), x)
  divides_in_turn(common, gcd_of(d, x), d)
}

pub proof fn divides_common_factor(divisor: Int, x: Int, y: Int, d: Int) {
  require divides(divisor, x), divides(divisor, y), divides(divisor, d)
  claim divides(divisor, common_factor(x, y, d))

  divides_gcd(divisor, d, x)
  divides_gcd(divisor, gcd_of(d, x), y)
}

pub proof fn common_factor_scales(factor: Int, x: Int, y: Int, d: Int) {
  require factor >= 0
  claim common_factor(factor * x, factor * y, factor * d) == factor * common_factor(x, y, d)

  gcd_scales(factor, d, x)
  gcd_scales(factor, gcd_of(d, x), y)
}

// Dividing by the greatest common factor leaves none.
pub proof fn canceling_is_complete(common: Int, x: Int, y: Int, d: Int) {
  require common > 0, common == common_factor(common * x, common * y, common * d)
  claim common_factor(x, y, d) == 1

  common_factor_scales(common, x, y, d)
}

// A value has only one form in lowest terms.
pub proof fn lowest_terms_are_unique(x: Int, y: Int, d: Int, u: Int, v: Int, e: Int) {
  require d > 0, e > 0, common_factor(x, y, d) == 1, common_factor(u, v, e) == 1
  require x * e == u * d, y * e == v * d
  claim x == u and y == v and d == e

  common_factor_scales(e, x, y, d)
  common_factor_scales(d, u, v, e)
  prove common_factor(e * x, e * y, e * d) == common_factor(d * u, d * v, d * e)
  prove d == e
}

pub proof fn common_factor_of_one(x: Int, y: Int) {
  claim common_factor(x, y, 1) == 1

  common_factor_divides(x, y, 1)
  divisor_is_smaller(common_factor(x, y, 1), 1)
}

// Whatever divides a multiple of each of three numbers in lowest terms divides the multiplier.
pub proof fn divides_multiplier(divisor: Int, factor: Int, x: Int, y: Int, d: Int) {
  require factor >= 0, common_factor(x, y, d) == 1
  require divides(divisor, factor * x), divides(divisor, factor * y), divides(divisor, factor * d)
  claim divides(divisor, factor)

  divides_common_factor(divisor, factor * x, factor * y, factor * d)
  common_factor_scales(factor, x, y, d)
}

// Swapping x and y, or changing their signs, keeps lowest terms.
pub proof fn mirroring_keeps_lowest_terms(x: Int, y: Int, d: Int, u: Int, v: Int) {
  require common_factor(x, y, d) == 1, (u == y and v == x) or (u == x and v == -y)
  claim common_factor(u, v, d) == 1

  common = common_factor(u, v, d)
  common_factor_divides(u, v, d)
  divides_sum(common, -1, v, 0, v)
  divides_common_factor(common, x, y, d)
  divisor_is_smaller(common, 1)
}
