// Why shifting divides by a power of two, and why `cancel` finds the whole shared factor.

part of packed

proof fn low_bits_of_word(word: u64, twos: Int) {
  require 0 <= twos < 64
  claim (word.trailing_zeros() >= twos) == (word % power(2, twos) == 0)

  big.power_of_two_is_shift(twos)
  prove (word.trailing_zeros() >= twos) == (word % (1 << twos) == 0)
}

// Every word but the lowest weighs a multiple of 2^twos, and so does the bias.
proof fn twos_in_number(words: [u64], twos: Int, halves: Int) {
  require words.size > 0, 0 <= twos < 64
  claim divides(power(2, twos), limbs_value(words) - (1 << 63) * halves)
    == (words[0].trailing_zeros() >= twos)

  (factor, n) = (power(2, twos), limbs_value(words) - (1 << 63) * halves)
  big.exponents_add(2, twos, 63 - twos)
  above = power(2, 63 - twos) * (2 * limbs_value(words[1..]) - halves)
  low_bits_of_word(words[0], twos)
  if words[0] % factor == 0 {
    is_multiple(factor, words[0] / factor + above, n)
  } else if divides(factor, n) {
    division_is_unique(words[0], factor, cofactor(n, factor) - above, 0)
  }
}

proof fn twos_divide(words: [u64], twos: Int) {
  require words.size > 0, 0 <= twos < 64, words[0].trailing_zeros() >= twos
  claim divides(power(2, twos), limbs_value(words))

  twos_in_number(words, twos, 0)
}

proof fn lowest_word_decides(number: [u64], twos: Int) {
  require number.size > 0, 0 <= twos < 64
  claim divides(power(2, twos), unbiased(number)) == (number[0].trailing_zeros() >= twos)

  twos_in_number(number, twos, place(number.size - 1))
}

// Whether these are the lowest words of the number divided by 2^twos.
spec fn is_shifted(words: [u64], number: [u64], twos: Int) -> Bool {
  at = words.size
  at < number.size
    and limbs_value(words) * power(2, twos)
      == limbs_value(number[..at]) + place(at) * (number[at] % (1 << twos))
}

proof fn shifted_word(low: u64, high: u64, twos: Int, word: u64) {
  require 0 < twos < 64, word == (low >> twos) | (high <<% (64 - twos))
  claim Int(word) * (1 << twos) + low % (1 << twos) == low + (1 << 64) * (high % (1 << twos))
}

proof fn shifting_steps(words: [u64], number: [u64], twos: Int, word: u64) {
  spec at = words.size

  require 0 < twos < 64, at + 1 < number.size, is_shifted(words, number, twos)
  require word == (number[at] >> twos) | (number[at + 1] <<% (64 - twos))

  claim is_shifted(words + [word], number, twos)

  big.power_of_two_is_shift(twos)
  shifted_word(number[at], number[at + 1], twos, word)
  big.value_after_push(words, word)
  big.prefix_value_step(number, at)
  next_place(at)
}

proof fn shifting_ends(words: [u64], number: [u64], twos: Int, word: u64) {
  spec at = words.size

  require 0 < twos < 64, at + 1 == number.size, is_shifted(words, number, twos)
  require word == (number[at] >> twos) + (top_bit - (top_bit >> twos))

  claim unbiased(words + [word]) * power(2, twos) == unbiased(number)

  big.power_of_two_is_shift(twos)
  prove (Int(word) - (1 << 63)) * (1 << twos) + number[at] % (1 << twos)
    == Int(number[at]) - (1 << 63)

  big.value_after_push(words, word)
  big.prefix_value_step(number, at)
}

proof fn pair_divides_in_turn(a: Int, b: Int, numbers: [Int], index: Int) {
  require divides(a, b), divides_pair(b, numbers, index)
  claim divides_pair(a, numbers, index)

  divides_in_turn(a, b, numbers[2 * index])
}

// The new guess divides a pair that the last one didn't, so it's smaller.
proof fn guess_improves(numbers: [Int], index: Int, tried: Int, last: Int, next: Int) {
  require last > 0, next > 0, divides(next, last), divides(shared_factor(numbers, last), next)
  require divides(tried, last),
    not divides_pair(tried, numbers, index),
    divides_pair(next, numbers, index)
  claim next < last and shared_factor(numbers, next) == shared_factor(numbers, last)

  smaller_denominator_serves(numbers, last, next)
  if next == last { pair_divides_in_turn(tried, next, numbers, index) }
}

proof fn factor_comes_out(numbers: [Int], d: Int, factor: Int, parts: [Int], e: Int) {
  require d > 0, factor > 0, divides(factor, d), e * factor <= d < (e + 1) * factor
  require are_multiples(numbers, factor, parts)
  claim e > 0 and e * factor == d and shared_factor(numbers, d) == factor * shared_factor(parts, e)

  shared_factors_scale(1, numbers, d, factor, parts, e)
}

proof fn one_shares_nothing(numbers: [Int]) { claim shared_factor(numbers, 1) == 1 }
