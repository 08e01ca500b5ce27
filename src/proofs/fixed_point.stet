part of fixed_point

// Dropping bits keeps what the bounds enclose.
internal proof fn shift_encloses(long: Bounds, short: Bounds, bits: Int, count: Int, value: Ratio) {
  require bits >= 0,
    count >= 0,
    short.is_quotient(long, power(2, count)),
    long.at(bits + count).has(value)
  claim short.at(bits).has(value)

  big.exponents_add(2, bits, count)
  has_multiple(long.at(bits + count), value, short.at(bits), value, 1, power(2, count))
}

// Each end moves out by under a unit.
internal proof fn quotient_is_narrow(long: Bounds, short: Bounds, divisor: Int, limit: Int) {
  require divisor > 0, short.is_quotient(long, divisor), 0 <= long.width() <= limit * divisor
  claim 0 <= short.width() <= limit + 1
}

proof fn pi_from_longer(long: Bounds, short: Bounds, bits: Int, count: Int) {
  require bits >= 0, count >= 0, short.is_quotient(long, power(2, count))
  require 0 <= long.width() <= power(2, count),
    every far: Far { long.at(bits + count).has(far.pi()) }
  claim short.is_pi(bits)

  prove every far: Far { short.at(bits).has(far.pi()) } by {
    shift_encloses(long, short, bits, count, far.pi())
  }
}

proof fn shorter_pi(long: Bounds, short: Bounds, bits: Int, count: Int) {
  require bits >= 0, count >= 0, short.is_quotient(long, power(2, count)), long.is_pi(bits + count)
  claim short.is_pi(bits)

  if count > 0 { pi_from_longer(long, short, bits, count) }
}

internal proof fn powers_outgrow(n: Int) {
  require n >= 0
  claim n < power(2, n)

  if n > 0 { powers_outgrow(n - 1) }
}

proof fn guard_absorbs_errors(bits: Int, width: Int) {
  require width >= 0, bits < power(2, width)
  claim 20 * (bits + width + 11) <= power(2, width + 8)

  powers_outgrow(width)
}

// After `count` terms, `part` is the next power of 1/n, rounded down, and `sum` is off by at most
// `count` units.
spec fn is_arctangent_after(n: Int, bits: Int, count: Int, part: Int, sum: Int) -> Bool {
  opaque
  part * power(n, 2 * count + 1) <= power(2, bits) < (part + 1) * power(n, 2 * count + 1)
    and 0 <= part < power(2, bits - 2 * count)
    and range(sum - count, sum + count, power(2, bits))
      .has(Series.arctangent_of_inverse(n).sum(count))
}

proof fn arctangent_starts(n: Int, bits: Int, part: Int) {
  require n >= 2, part * n <= power(2, bits) < (part + 1) * n
  claim is_arctangent_after(n, bits, 0, part, 0)
}

// Rounding down at each division is the same as rounding down once.
proof fn floors_combine(n: Int, a: Int, first: Int, b: Int, second: Int) {
  require a > 0, b > 0, first * a <= n < (first + 1) * a, second * b <= first < (second + 1) * b
  claim second * (b * a) <= n < (second + 1) * (b * a)
}

proof fn arctangent_term(n: Int, bits: Int, count: Int, part: Int, sum: Int, term: Int) {
  require n >= 2, count >= 0, is_arctangent_after(n, bits, count, part, sum)
  require term * (2 * count + 1) <= part < (term + 1) * (2 * count + 1)
  claim range(term, term + 1, power(2, bits)).has(Series.arctangent_of_inverse(n).term(count))

  floors_combine(power(2, bits), power(n, 2 * count + 1), part, 2 * count + 1, term)
}

proof fn arctangent_steps(
  n: Int,
  bits: Int,
  count: Int,
  part: Int,
  sum: Int,
  term: Int,
  next: Int,
) {
  require n >= 2, count >= 0, part != 0, is_arctangent_after(n, bits, count, part, sum)
  require term * (2 * count + 1) <= part < (term + 1) * (2 * count + 1)
  require next * (n * n) <= part < (next + 1) * (n * n)

  spec total = if count % 2 == 0 { sum + term } else { sum - term }
  claim 2 * count < bits and is_arctangent_after(n, bits, count + 1, next, total)

  (series, unit) = (Series.arctangent_of_inverse(n), power(2, bits))
  unfold is_arctangent_after(n, bits, count, part, sum)
  arctangent_term(n, bits, count, part, sum, term)
  has_next_sum(series, count, range(sum - count, sum + count, unit), range(term, term + 1, unit))

  floors_combine(unit, power(n, 2 * count + 1), part, n * n, next)
}

proof fn arctangent_ends(n: Int, bits: Int, count: Int, sum: Int, far: Far) {
  require n >= 2, 0 <= count <= far.terms, is_arctangent_after(n, bits, count, 0, sum)
  claim range(sum - count - 1, sum + count + 1, power(2, bits)).has(far.atan_of_inverse(n))

  has_far_sum(
    Series.arctangent_of_inverse(n),
    count,
    range(sum - count, sum + count, power(2, bits)),
    1,
    far,
  )
}
