// What proofs need to know about divisors. Nothing here is compiled.

import big { power }

pub spec fn cofactor(n: Int, divisor: Int) -> Int {
  if divisor == 0 { 0 } else { n / divisor }
}

pub spec fn divides(divisor: Int, n: Int) -> Bool {
  opaque
  cofactor(n, divisor) * divisor == n
}

// The greatest common divisor, by Euclid's definition.
pub spec fn gcd_of(a: Int, b: Int) -> Int {
  opaque

  decreases max(b, -b)
  claim result >= 0 and (result == 0) == (a == 0 and b == 0)

  if b == 0 { max(a, -a) } else { gcd_of(b, a % b) }
}

// Returns a u and a v for which u a + v b is the greatest common divisor.
pub spec fn bezout(a: Int, b: Int) -> (Int, Int) {
  opaque

  decreases max(b, -b)
  claim result.0 * a + result.1 * b == gcd_of(a, b)

  if b == 0 {
    return (if a < 0 { -1 } else { 1 }, 0)
  }

  (u, v) = bezout(b, a % b)
  prove gcd_of(a, b) == gcd_of(b, a % b)
  prove v * (a % b) == v * a - v * (a / b) * b
  (v, u - v * (a / b))
}

pub proof fn is_multiple(divisor: Int, factor: Int, n: Int) {
  require n == factor * divisor
  claim divides(divisor, n)
}

pub proof fn divides_sum(divisor: Int, u: Int, a: Int, v: Int, b: Int) {
  require divides(divisor, a), divides(divisor, b)
  claim divides(divisor, u * a + v * b)

  is_multiple(divisor, u * cofactor(a, divisor) + v * cofactor(b, divisor), u * a + v * b)
}

pub proof fn divides_in_turn(a: Int, b: Int, c: Int) {
  require divides(a, b), divides(b, c)
  claim divides(a, c)
}

pub proof fn divisor_is_smaller(divisor: Int, n: Int) {
  require divides(divisor, n), divisor >= 0, n > 0
  claim 0 < divisor <= n
}

pub proof fn divide_each_other(a: Int, b: Int) {
  require a >= 0, b >= 0, divides(a, b), divides(b, a)
  claim a == b
}

pub proof fn gcd_divides(a: Int, b: Int) {
  decreases max(b, -b)
  claim divides(gcd_of(a, b), a) and divides(gcd_of(a, b), b)

  if b != 0 {
    gcd_divides(b, a % b)
    divides_sum(gcd_of(a, b), a / b, b, 1, a % b)
  }
}

pub proof fn divides_gcd(divisor: Int, a: Int, b: Int) {
  require divides(divisor, a), divides(divisor, b)
  claim divides(divisor, gcd_of(a, b))

  (u, v) = bezout(a, b)
  divides_sum(divisor, u, a, v, b)
}

pub proof fn gcd_scales(factor: Int, a: Int, b: Int) {
  require factor >= 0
  claim gcd_of(factor * a, factor * b) == factor * gcd_of(a, b)

  (small, large) = (gcd_of(a, b), gcd_of(factor * a, factor * b))
  (u, v) = bezout(a, b)
  gcd_divides(a, b)
  is_multiple(factor * small, cofactor(b, small), factor * b)
  divides_gcd(factor * small, factor * a, factor * b)
  divides_sum(large, u, factor * a, v, factor * b)
  divide_each_other(large, factor * small)
}

// These two are about the square of what d and e have in common.
pub proof fn overlap_divides_product(d: Int, e: Int) {
  claim divides(gcd_of(d, e) * gcd_of(d, e), d * e)

  overlap = gcd_of(d, e)
  gcd_divides(d, e)
  is_multiple(overlap * overlap, cofactor(d, overlap) * cofactor(e, overlap), d * e)
}

pub proof fn divides_overlap(divisor: Int, d: Int, e: Int) {
  require divides(divisor, d * d), divides(divisor, e * e), divides(divisor, d * e)
  claim divides(divisor, gcd_of(d, e) * gcd_of(d, e))

  // The overlap is ud + ve, and the divisor divides each term of its square.
  (u, v) = bezout(d, e)
  divides_sum(divisor, u * u, d * d, v * v, e * e)
  divides_sum(divisor, 1, u * u * (d * d) + v * v * (e * e), 2 * u * v, d * e)
}

// Two pairs that are each a combination of the other have the same divisors.
pub proof fn gcd_survives(x: Int, y: Int, a: Int, b: Int, c: Int, d: Int) {
  require a * d - b * c == 1 or a * d - b * c == -1
  claim gcd_of(a * x + b * y, c * x + d * y) == gcd_of(x, y)

  (p, q, sign) = (a * x + b * y, c * x + d * y, a * d - b * c)
  gcd_divides(x, y)
  divides_sum(gcd_of(x, y), a, x, b, y)
  divides_sum(gcd_of(x, y), c, x, d, y)
  divides_sum(gcd_of(p, q), sign * d, p, -sign * b, q)
  divides_sum(gcd_of(p, q), -sign * c, p, sign * a, q)
  prove sign * sign == 1
  divides_gcd(gcd_of(p, q), x, y)
  divide_each_other(gcd_of(p, q), gcd_of(x, y))
}

pub proof fn gcd_ignores_signs(a: Int, b: Int) {
  claim gcd_of(max(a, -a), max(b, -b)) == gcd_of(a, b)

  gcd_survives(a, b, if a < 0 { -1 } else { 1 }, 0, 0, if b < 0 { -1 } else { 1 })
}

proof fn odd_ignores_twos(odd: Int, n: Int, twos: Int) {
  require odd % 2 == 1, twos >= 0
  decreases twos
  claim gcd_of(odd, power(2, twos) * n) == gcd_of(odd, n)

  if twos > 0 {
    half = power(2, twos - 1) * n
    (small, large) = (gcd_of(odd, half), gcd_of(odd, 2 * half))
    odd_ignores_twos(odd, n, twos - 1)
    gcd_divides(odd, half)
    divides_sum(small, 2, half, 0, odd)
    divides_gcd(small, odd, 2 * half)
    divides_sum(large, half, odd, -(odd / 2), 2 * half)
    divide_each_other(small, large)
  }
}

pub proof fn twos_come_out(x: Int, x_twos: Int, y: Int, y_twos: Int) {
  require x % 2 == 1, y % 2 == 1, x_twos >= 0, y_twos >= 0
  claim gcd_of(power(2, x_twos) * x, power(2, y_twos) * y)
    == power(2, min(x_twos, y_twos)) * gcd_of(x, y)

  if x_twos <= y_twos {
    big.exponents_add(2, x_twos, y_twos - x_twos)

    // Once the shared twos are out, x is odd, so y's other twos don't count.
    odd_ignores_twos(x, y, y_twos - x_twos)
    gcd_scales(power(2, x_twos), x, power(2, y_twos - x_twos) * y)
  } else {
    big.exponents_add(2, y_twos, x_twos - y_twos)
    odd_ignores_twos(y, x, x_twos - y_twos)
    gcd_survives(x, y, 0, 1, 1, 0)
    gcd_survives(power(2, x_twos - y_twos) * x, y, 0, 1, 1, 0)
    gcd_scales(power(2, y_twos), power(2, x_twos - y_twos) * x, y)
  }
}
