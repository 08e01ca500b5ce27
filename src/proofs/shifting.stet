// Why shifting divides by a power of two.

part of packed

proof fn low_bits_of_word(word: u64, twos: Int) {
  require 0 <= twos < 64
  claim (word.trailing_zeros() >= twos) == (word % power(2, twos) == 0)

  big.power_of_two_is_shift(twos)
  prove (word.trailing_zeros() >= twos) == (word % (1 << twos) == 0)
}

// Every word but the lowest weighs a multiple of 2^twos, and so does the bias.
proof fn twos_in_number(words: [u64], twos: Int, halves: Int) {
  require words.size > 0, 0 <= twos < 64
  claim divides(power(2, twos), limbs_value(words) - (1 << 63) * halves)
    == (words[0].trailing_zeros() >= twos)

  (factor, n) = (power(2, twos), limbs_value(words) - (1 << 63) * halves)
  big.exponents_add(2, twos, 63 - twos)
  above = power(2, 63 - twos) * (2 * limbs_value(words[1..]) - halves)
  low_bits_of_word(words[0], twos)
  if words[0] % factor == 0 {
    is_multiple(factor, words[0] / factor + above, n)
  } else if divides(factor, n) {
    division_is_unique(words[0], factor, cofactor(n, factor) - above, 0)
  }
}

proof fn twos_divide(words: [u64], twos: Int) {
  require words.size > 0, 0 <= twos < 64, words[0].trailing_zeros() >= twos
  claim divides(power(2, twos), limbs_value(words))

  twos_in_number(words, twos, 0)
}

proof fn lowest_word_decides(number: [u64], twos: Int) {
  require number.size > 0, 0 <= twos < 64
  claim divides(power(2, twos), unbiased(number)) == (number[0].trailing_zeros() >= twos)

  twos_in_number(number, twos, place(number.size - 1))
}

// Whether these are the lowest words of the number divided by 2^twos.
spec fn is_shifted(words: [u64], number: [u64], twos: Int) -> Bool {
  at = words.size
  at < number.size
    and limbs_value(words) * power(2, twos)
      == limbs_value(number[..at]) + place(at) * (number[at] % (1 << twos))
}

proof fn shifted_word(low: u64, high: u64, twos: Int, word: u64) {
  require 0 < twos < 64, word == (low >> twos) | (high <<% (64 - twos))
  claim Int(word) * (1 << twos) + low % (1 << twos) == low + (1 << 64) * (high % (1 << twos))
}

proof fn shifting_steps(words: [u64], number: [u64], twos: Int, word: u64) {
  spec at = words.size

  require 0 < twos < 64, at + 1 < number.size, is_shifted(words, number, twos)
  require word == (number[at] >> twos) | (number[at + 1] <<% (64 - twos))

  claim is_shifted(words + [word], number, twos)

  big.power_of_two_is_shift(twos)
  shifted_word(number[at], number[at + 1], twos, word)
  big.value_after_push(words, word)
  big.prefix_value_step(number, at)
  next_place(at)
}

proof fn shifting_ends(words: [u64], number: [u64], twos: Int, word: u64) {
  spec at = words.size

  require 0 < twos < 64, at + 1 == number.size, is_shifted(words, number, twos)
  require word == (number[at] >> twos) + (top_bit - (top_bit >> twos))

  claim unbiased(words + [word]) * power(2, twos) == unbiased(number)

  big.power_of_two_is_shift(twos)
  prove (Int(word) - (1 << 63)) * (1 << twos) + number[at] % (1 << twos)
    == Int(number[at]) - (1 << 63)

  big.value_after_push(words, word)
  big.prefix_value_step(number, at)
}
