// Why `cancel` finds the whole shared factor.

part of packed

proof fn pair_divides_in_turn(a: Int, b: Int, numbers: [Int], index: Int) {
  require divides(a, b), divides_pair(b, numbers, index)
  claim divides_pair(a, numbers, index)

  divides_in_turn(a, b, numbers[2 * index])
}

// The new guess divides a pair that the last one didn't, so it's smaller.
proof fn guess_improves(numbers: [Int], index: Int, tried: Int, last: Int, next: Int) {
  require last > 0, next > 0, divides(next, last), divides(shared_factor(numbers, last), next)
  require divides(tried, last),
    not divides_pair(tried, numbers, index),
    divides_pair(next, numbers, index)
  claim next < last and shared_factor(numbers, next) == shared_factor(numbers, last)

  smaller_denominator_serves(numbers, last, next)
  if next == last { pair_divides_in_turn(tried, next, numbers, index) }
}

proof fn factor_comes_out(numbers: [Int], d: Int, factor: Int, parts: [Int], e: Int) {
  require d > 0, factor > 0, divides(factor, d), e * factor <= d < (e + 1) * factor
  require are_multiples(numbers, factor, parts)
  claim e > 0 and e * factor == d and shared_factor(numbers, d) == factor * shared_factor(parts, e)

  shared_factors_scale(1, numbers, d, factor, parts, e)
}

proof fn one_shares_nothing(numbers: [Int]) { claim shared_factor(numbers, 1) == 1 }
