// Why packing, reading and trimming keep the numbers.

part of packed

proof fn stored_number(n: Int, width: Int, words: [u64]) {
  require width > 0, words.size == width, bit_size(max(n, -n)) < 64 * width
  require limbs_value(words) == max(n + bias_of(width), -n - bias_of(width)) % pow256(8 * width)
  claim unbiased(words) == n

  big.bit_size_is_monotonic(max(n, -n - 1), max(n, -n))
  bits_fit(n, width)
  next_place(width)
}

spec fn with_top_flipped(words: [u64]) -> [u64] {
  if words.size == 0 {
    words
  } else {
    words.with_item_at(words.size - 1, words[words.size - 1] ^ top_bit)
  }
}

proof fn value_with_top_flipped(words: [u64]) {
  require words.size > 0

  spec is_set = words[words.size - 1] >= top_bit
  claim is_set == (unbiased(words) >= 0)
  claim limbs_value(with_top_flipped(words))
    == limbs_value(words) + if is_set { -bias_of(words.size) } else { bias_of(words.size) }

  (last, top) = (words.size - 1, words[words.size - 1])
  prove Int(top ^ top_bit) == if is_set { Int(top) - (1 << 63) } else { Int(top) + (1 << 63) }
}

proof fn narrowing_keeps_number(number: [u64], kept: Int) {
  require 0 < kept < number.size, fits_in(unbiased(number), kept)
  claim unbiased(with_top_flipped(number[..kept])) == unbiased(number)

  (low, narrow) = (number[..kept], with_top_flipped(number[..kept]))
  value_with_top_flipped(low)
  bias_is_half(kept)
  big.value_split_at_limb(number, kept)
  big.place_value_of_sum(2 * kept, 2 * (number.size - kept - 1))
  above = limbs_value(number[kept..]) - bias_of(number.size - kept)
  congruent_numbers_agree(
    unbiased(number),
    unbiased(narrow),
    kept,
    above + Int(low[kept - 1] >= top_bit),
  )
}

// The words of n if that isn't negative, and otherwise those of -n - 1.
spec fn size_words(number: [u64]) -> [u64] {
  is_negative = number.size > 0 and number[number.size - 1] < top_bit
  flipped(with_top_flipped(number), if is_negative { u64.max_value() } else { 0 })
}

proof fn value_of_size_words(number: [u64]) {
  require number.size > 0
  claim limbs_value(size_words(number)) == max(unbiased(number), -unbiased(number) - 1)

  value_with_top_flipped(number)
  value_of_flipped(with_top_flipped(number), 0)
  bias_is_half(number.size)
}

proof fn width_of_word(word: u64) {
  spec bits = word.bit_width()
  claim word < power(2, bits) and (word == 0 or power(2, bits - 1) <= word)

  big.power_of_two_is_shift(bits)
}

proof fn bits_from_leading_word(words: [u64], at: Int) {
  require 0 <= at < words.size, every i in at + 1..words.size { words[i] == 0 }

  spec bits = 64 * at + words[at].bit_width()
  claim bit_size(limbs_value(words)) <= bits
    and (words[at] == 0 or bit_size(limbs_value(words)) == bits)

  (word, width, value) = (words[at], words[at].bit_width(), limbs_value(words))
  big.value_split_at_limb(words, at)
  big.value_of_zeros(words[at + 1..])
  next_place(at)
  width_of_word(word)
  big.exponents_add(2, 64 * at, width)
  big.bit_size_at_most(value, bits)
  if word != 0 { big.bit_size_from_bounds(value, bits) }
}

proof fn pair_at(words: [u64], width: Int, index: Int, pair: [u64]) {
  spec numbers = unpacked(words, width)

  require is_packed(words, width), 0 <= 2 * index < numbers.size
  require 0 <= 2 * width * index <= words.size - 2 * width,
    pair == words[2 * width * index..][..2 * width]

  claim unbiased(pair[..width]) == numbers[2 * index]
    and unbiased(pair[width..]) == numbers[2 * index + 1]

  number_at(words, width, numbers.size, 2 * index)
  number_at(words, width, numbers.size, 2 * index + 1)
}

proof fn numbers_fit_their_words(words: [u64], width: Int) {
  require is_packed(words, width)
  claim most_bits(unpacked(words, width)) < 64 * width

  numbers = unpacked(words, width)
  prove every i in 0..numbers.size { signed_bits(numbers[i]) < 64 * width } by {
    number_at(words, width, numbers.size, i)
    unbiased_fits(words[width * i..width * i + width])
    bits_fit(numbers[i], width)
  }
}
