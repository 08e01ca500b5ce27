// Why `OddDivisor` finds each exact quotient, and nothing else.

part of packed

proof fn quotient_word_fills_column(low: u64, inverse: u64, divisor: u64) {
  require (divisor * inverse) % (1 << 64) == 1
  claim (low + (~low *% inverse) * divisor) % (1 << 64) == u64.max_value()
}

// Whether the divisor times the quotient's words so far begins with the first `column` words of
// `target`, and this is the carry out of those.
spec fn is_dividing(
  divisor: [u64],
  quotient: [u64],
  target: [u64],
  column: Int,
  carry: Int,
) -> Bool {
  opaque
  count = min(column, quotient.size)
  0 <= column <= target.size
    and limbs_value(divisor) * limbs_value(quotient[..count])
      == limbs_value(target[..column])
        + place(column) * (carry + from_column(divisor, quotient, column, count))
}

proof fn dividing_starts(divisor: [u64], quotient: [u64], target: [u64]) {
  claim is_dividing(divisor, quotient, target, 0, 0)
}

proof fn low_column_steps(
  divisor: [u64],
  before: [u64],
  after: [u64],
  target: [u64],
  column: Int,
  carry: Int,
  next: Int,
) {
  require divisor.size > 0,
    0 <= column < min(before.size, target.size),
    is_dividing(divisor, before, target, column, carry)
  require after.size == before.size, every i in 0..column { after[i] == before[i] }
  require carry + in_column(divisor, before, column, column) + after[column] * divisor[0]
    == target[column] + (1 << 64) * next
  claim is_dividing(divisor, after, target, column + 1, next)

  unfold is_dividing(divisor, before, target, column, carry)
  next_column(divisor, before, column, column)
  later_words_are_ignored(divisor, before, after, column + 1, column)
  unfold from_column(divisor, after, column + 1, column + 1)
  shift_once_more(divisor, 0)
  big.prefix_value_step(after, column)
  big.prefix_value_step(target, column)
  next_place(column)
}

proof fn high_column_steps(
  divisor: [u64],
  quotient: [u64],
  target: [u64],
  column: Int,
  carry: Int,
  word: u64,
  next: Int,
) {
  require quotient.size <= column < target.size,
    is_dividing(divisor, quotient, target, column, carry)
  require carry + in_column(divisor, quotient, column, quotient.size) == word + (1 << 64) * next
  claim if word == target[column] {
    is_dividing(divisor, quotient, target, column + 1, next)
  } else {
    limbs_value(divisor) * limbs_value(quotient) != limbs_value(target)
  }

  next_column(divisor, quotient, column, quotient.size)
  big.prefix_value_step(target, column)
  big.value_split_at_limb(target, column)
  next_place(column)
  if word != target[column] {
    left = carry + from_column(divisor, quotient, column, quotient.size)
    prove place(column) * left != place(column) * limbs_value(target[column..])
  }
}

// Whether the divisor times the quotient ends in the number's own words.
spec fn is_low_multiple(divisor: [u64], quotient: [u64], number: [u64]) -> Bool {
  divides(place(number.size), limbs_value(divisor) * limbs_value(quotient) - limbs_value(number))
}

proof fn low_columns_end(divisor: [u64], quotient: [u64], number: [u64], half: [u64], carry: Int) {
  require quotient.size == number.size,
    is_dividing(divisor, quotient, number + half, number.size, carry)
  claim is_low_multiple(divisor, quotient, number)

  is_multiple(
    place(number.size),
    carry + from_column(divisor, quotient, number.size, number.size),
    limbs_value(divisor) * limbs_value(quotient) - limbs_value(number),
  )
}

// Adding the bias to both numbers puts half of the divisor above the number's own words.
proof fn bias_becomes_half(divisor: [u64], quotient: [u64], number: [u64], half: [u64]) {
  require number.size > 0,
    quotient.size == number.size,
    limbs_value(divisor) == 2 * limbs_value(half) + 1
  claim limbs_value(divisor) * limbs_value(quotient) - limbs_value(number + half)
    == limbs_value(divisor) * unbiased(quotient) - unbiased(number)

  big.value_of_concat(number, half)
  bias_is_half(number.size)
}

proof fn dividing_ends(divisor: [u64], quotient: [u64], number: [u64], half: [u64], carry: Int) {
  require number.size > 0, quotient.size == number.size, half.size == divisor.size
  require limbs_value(divisor) == 2 * limbs_value(half) + 1
  require is_dividing(divisor, quotient, number + half, number.size + half.size, carry)
  claim unbiased(quotient) * limbs_value(divisor) == unbiased(number)

  (target, size) = (number + half, number.size + half.size)
  unfold is_dividing(divisor, quotient, target, size, carry)
  big.value_upper_bound(target)
  big.place_value_of_sum(2 * number.size, 2 * half.size)
  prove 0 <= limbs_value(divisor) * limbs_value(quotient) < place(size)
  left = carry + from_column(divisor, quotient, size, quotient.size)
  prove left == 0
  bias_becomes_half(divisor, quotient, number, half)
}

// An odd factor doesn't help to make a multiple of a power of two.
proof fn odd_factor_cancels(half: Int, n: Int, factor: Int, bits: Int) {
  require bits >= 0,
    (2 * half + 1) * n == factor * power(2, bits),
    -power(2, bits) < n < power(2, bits)
  decreases bits
  claim n == 0

  if bits > 0 {
    even = factor * power(2, bits - 1) - half * n
    odd_factor_cancels(half, even, factor, bits - 1)
  }
}

proof fn dividing_fails(divisor: [u64], quotient: [u64], number: [u64], half: [u64]) {
  spec d = limbs_value(divisor)

  require number.size > 0, quotient.size == number.size, d == 2 * limbs_value(half) + 1
  require is_low_multiple(divisor, quotient, number),
    d * limbs_value(quotient) != limbs_value(number + half)

  claim not divides(d, unbiased(number))

  if divides(d, unbiased(number)) {
    (exact, unit) = (cofactor(unbiased(number), d), place(number.size))
    wraps = cofactor(d * limbs_value(quotient) - limbs_value(number), unit)
    unfold divides(unit, d * limbs_value(quotient) - limbs_value(number))
    unbiased_fits(quotient)
    bias_becomes_half(divisor, quotient, number, half)
    bias_is_half(number.size)
    odd_factor_cancels(
      limbs_value(half),
      unbiased(quotient) - exact,
      wraps - limbs_value(half),
      64 * number.size,
    )
  }
}
