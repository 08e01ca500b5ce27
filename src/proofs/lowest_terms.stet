// What proofs need to know about lowest terms. Nothing here is compiled.

import ./divisors {
  divide_each_other, divides, divides_gcd, divides_in_turn, gcd_divides, gcd_of, gcd_scales,
}

// The greatest factor that would cancel from (x / denominator, y / denominator). That's in lowest
// terms if this is 1.
pub spec fn common_factor(x: Int, y: Int, denominator: Int) -> Int {
  gcd_of(gcd_of(denominator, x), y)
}

pub proof fn common_factor_divides(x: Int, y: Int, d: Int) {
  spec common = common_factor(x, y, d)
  claim divides(common, x) and divides(common, y) and divides(common, d)

  gcd_divides(d, x)
  divides_in_turn(common, gcd_of(d, x), x)
}

pub proof fn divides_common_factor(divisor: Int, x: Int, y: Int, d: Int) {
  require divides(divisor, x), divides(divisor, y), divides(divisor, d)
  claim divides(divisor, common_factor(x, y, d))

  divides_gcd(divisor, d, x)
}

// A divisor of the denominator can stand in for it, if it still has the whole common factor.
pub proof fn divisor_serves(x: Int, y: Int, d: Int, divisor: Int) {
  require divides(divisor, d), divides(common_factor(x, y, d), divisor)
  claim common_factor(x, y, divisor) == common_factor(x, y, d)

  (found, common) = (common_factor(x, y, divisor), common_factor(x, y, d))
  common_factor_divides(x, y, divisor)
  divides_in_turn(found, divisor, d)
  divides_common_factor(found, x, y, d)
  divides_common_factor(common, x, y, divisor)
  divide_each_other(found, common)  // Each divides the other, so they're equal.
}

pub proof fn common_factor_scales(factor: Int, x: Int, y: Int, d: Int) {
  require factor >= 0
  claim common_factor(factor * x, factor * y, factor * d) == factor * common_factor(x, y, d)

  gcd_scales(factor, gcd_of(d, x), y)
}

// Dividing by the greatest common factor leaves none.
pub proof fn canceling_is_complete(common: Int, x: Int, y: Int, d: Int) {
  require common > 0, common == common_factor(common * x, common * y, common * d)
  claim common_factor(x, y, d) == 1

  common_factor_scales(common, x, y, d)
}

// A value has only one form in lowest terms.
pub proof fn lowest_terms_are_unique(x: Int, y: Int, d: Int, u: Int, v: Int, e: Int) {
  require d > 0, e > 0, common_factor(x, y, d) == 1, common_factor(u, v, e) == 1
  require x * e == u * d, y * e == v * d
  claim x == u and y == v and d == e

  common_factor_scales(e, x, y, d)
  common_factor_scales(d, u, v, e)
}

pub proof fn common_factor_of_one(x: Int, y: Int) { claim common_factor(x, y, 1) == 1 }

// Whatever divides a multiple of each of three numbers in lowest terms divides the multiplier.
pub proof fn divides_multiplier(divisor: Int, factor: Int, x: Int, y: Int, d: Int) {
  require factor >= 0, common_factor(x, y, d) == 1
  require divides(divisor, factor * x), divides(divisor, factor * y), divides(divisor, factor * d)
  claim divides(divisor, factor)

  divides_common_factor(divisor, factor * x, factor * y, factor * d)
  common_factor_scales(factor, x, y, d)
}

// Swapping x and y, or changing their signs, keeps lowest terms.
pub proof fn mirroring_keeps_lowest_terms(x: Int, y: Int, d: Int, u: Int, v: Int) {
  require common_factor(x, y, d) == 1, (u == y and v == x) or (u == x and v == -y)
  claim common_factor(u, v, d) == 1

  common = common_factor(u, v, d)
  common_factor_divides(u, v, d)
  divides_common_factor(common, x, y, d)
}

// The greatest factor that would cancel from many numbers over one denominator.
pub spec fn shared_factor(numbers: [Int], denominator: Int) -> Int {
  opaque

  claim denominator <= 0 or result > 0

  last = numbers.last() else return denominator
  gcd_of(shared_factor(numbers[..numbers.size - 1], denominator), last)
}

pub spec fn divides_all(divisor: Int, numbers: [Int]) -> Bool {
  every i in 0..numbers.size { divides(divisor, numbers[i]) }
}

// Whether `numbers` are `factor` times `parts`.
pub spec fn are_multiples(numbers: [Int], factor: Int, parts: [Int]) -> Bool {
  parts.size == numbers.size and every i in 0..parts.size { parts[i] * factor == numbers[i] }
}

pub proof fn one_divides_all(numbers: [Int]) { claim divides_all(1, numbers) }

pub proof fn shared_factor_divides(numbers: [Int], d: Int) {
  spec common = shared_factor(numbers, d)

  decreases numbers.size

  claim divides(common, d) and divides_all(common, numbers)

  if numbers.size > 0 {
    before = numbers[..numbers.size - 1]
    shared_factor_divides(before, d)
    gcd_divides(shared_factor(before, d), numbers[numbers.size - 1])
    divides_in_turn(common, shared_factor(before, d), d)
  }
}

// Whatever divides a multiple of each number divides that multiple of their shared factor.
pub proof fn divides_scaled_factor(divisor: Int, scale: Int, numbers: [Int], d: Int) {
  require scale >= 0,
    divides(divisor, scale * d),
    every i in 0..numbers.size { divides(divisor, scale * numbers[i]) }
  decreases numbers.size
  claim divides(divisor, scale * shared_factor(numbers, d))

  if numbers.size > 0 {
    (before, last) = (numbers[..numbers.size - 1], numbers[numbers.size - 1])
    divides_scaled_factor(divisor, scale, before, d)
    divides_gcd(divisor, scale * shared_factor(before, d), scale * last)
    gcd_scales(scale, shared_factor(before, d), last)
  }
}

pub proof fn shared_factors_scale(f: Int, a: [Int], d: Int, g: Int, b: [Int], e: Int) {
  require f >= 0,
    g >= 0,
    a.size == b.size,
    f * d == g * e,
    every i in 0..a.size { f * a[i] == g * b[i] }
  decreases a.size
  claim f * shared_factor(a, d) == g * shared_factor(b, e)

  if a.size > 0 {
    last = a.size - 1
    shared_factors_scale(f, a[..last], d, g, b[..last], e)
    gcd_scales(f, shared_factor(a[..last], d), a[last])
    gcd_scales(g, shared_factor(b[..last], e), b[last])
  }
}

// A divisor of the denominator can stand in for it, if it still has the whole shared factor.
pub proof fn smaller_denominator_serves(numbers: [Int], d: Int, smaller: Int) {
  require d > 0, smaller > 0, divides(smaller, d), divides(shared_factor(numbers, d), smaller)
  claim shared_factor(numbers, smaller) == shared_factor(numbers, d)

  (found, common) = (shared_factor(numbers, smaller), shared_factor(numbers, d))
  shared_factor_divides(numbers, d)
  divides_scaled_factor(found, 1, numbers, d)
  divides_scaled_factor(common, 1, numbers, smaller)
}
