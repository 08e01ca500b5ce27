// The integers that packed words stand for. Nothing here is compiled.

import big { bit_size, limbs_value, place_value, power }

// The weight of word n, which is 2^(64 n).
pub spec fn place(n: Int) -> Int { place_value(2 * n) }

pub spec fn bias_of(width: Int) -> Int { (1 << 63) * place(width - 1) }

pub spec fn unbiased(words: [u64]) -> Int { limbs_value(words) - bias_of(words.size) }

// The integers in a list that has `width` words for each.
pub spec fn unpacked(words: [u64], width: Int) -> [Int] {
  opaque

  decreases words.size
  claim if width > 0 {
    result.size * width <= words.size < (result.size + 1) * width
  }

  if width <= 0 or words.size < width { return [] }
  unpacked(words[..words.size - width], width) + [unbiased(words[words.size - width..])]
}

// The least b for which n is from -2^b to 2^b - 1.
pub spec fn signed_bits(n: Int) -> Int { bit_size(max(n, -n - 1)) }

pub spec fn most_bits(numbers: [Int]) -> Int {
  opaque

  claim result >= 0 and every n in numbers { signed_bits(n) <= result }
  claim result == 0 or any n in numbers { signed_bits(n) == result }

  last = numbers.last() else return 0
  max(most_bits(numbers[..numbers.size - 1]), signed_bits(last))
}

pub spec fn fits_in(n: Int, width: Int) -> Bool { -bias_of(width) <= n < bias_of(width) }

pub proof fn next_place(n: Int) {
  require n >= 0
  claim place(n + 1) == (1 << 64) * place(n)
    and place(n) == power(2, 64 * n)
    and place(n) == pow256(8 * n)

  big.limb_place_value(n)
}

pub proof fn bias_is_half(width: Int) {
  require width > 0
  claim 2 * bias_of(width) == place(width) and bias_of(width) == power(2, 64 * width - 1)

  next_place(width)
}

pub proof fn bits_fit(n: Int, width: Int) {
  require width > 0
  claim fits_in(n, width) == (signed_bits(n) < 64 * width)

  size = max(n, -n - 1)
  bias_is_half(width)
  big.bit_size_upper_bound(size)
  if fits_in(n, width) { big.bit_size_at_most(size, 64 * width - 1) }
  if signed_bits(n) < 64 * width {
    big.power_of_two_is_monotonic(signed_bits(n), 64 * width - 1)
  }
}

pub proof fn unbiased_fits(words: [u64]) {
  require words.size > 0
  claim fits_in(unbiased(words), words.size)
}

// Two numbers that fit, and that differ by a multiple of what the words can hold, are the same.
pub proof fn congruent_numbers_agree(a: Int, b: Int, width: Int, factor: Int) {
  require width > 0, fits_in(a, width), fits_in(b, width), a - b == factor * place(width)
  claim a == b
}

pub proof fn one_more_number(words: [u64], width: Int, at: Int) {
  require width > 0, 0 <= at <= words.size - width
  claim unpacked(words[..at + width], width)
    == unpacked(words[..at], width) + [unbiased(words[at..at + width])]
}

pub proof fn number_at(words: [u64], width: Int, count: Int, index: Int) {
  require width > 0, words.size == width * count, 0 <= index < count
  decreases count
  claim unpacked(words, width).size == count and 0 <= width * index <= words.size - width
  claim unpacked(words, width)[index] == unbiased(words[width * index..width * index + width])

  before = words[..words.size - width]
  if index < count - 1 { number_at(before, width, count - 1, index) }
}

pub proof fn words_are_unique(a: [u64], b: [u64]) {
  require a.size == b.size, limbs_value(a) == limbs_value(b)
  decreases a.size
  claim a == b

  if a.size > 0 { words_are_unique(a[1..], b[1..]) }
}

pub proof fn packing_is_unique(a: [u64], b: [u64], width: Int, count: Int) {
  require width > 0,
    a.size == width * count,
    b.size == a.size,
    unpacked(a, width) == unpacked(b, width)
  decreases a.size
  claim a == b

  if a.size > 0 {
    at = width * (count - 1)
    packing_is_unique(a[..at], b[..at], width, count - 1)
    words_are_unique(a[at..], b[at..])
  }
}

// The words with each of their bits flipped, if the mask is all ones.
pub spec fn flipped(words: [u64], mask: u64) -> [u64] { words.map(word => word ^ mask) }

pub spec fn is_mask(mask: u64) -> Bool { mask == 0 or mask == u64.max_value() }

pub proof fn value_of_flipped(words: [u64], mask: u64) {
  require is_mask(mask)
  decreases words.size
  claim limbs_value(flipped(words, mask))
    == if mask == 0 { limbs_value(words) } else { place(words.size) - 1 - limbs_value(words) }

  if words.size > 0 {
    value_of_flipped(words[1..], mask)
    prove flipped(words, mask)[0] == if mask == 0 { words[0] } else { u64.max_value() - words[0] }
  }
}
