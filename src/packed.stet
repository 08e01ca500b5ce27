// Pairs of integers in one flat list of words, so that a whole drawing can be multiplied without
// allocating for each point.
//
// Every integer has the same number of words, the lowest first, and is stored with a *bias* added:
// half of what those words can hold. So the stored numbers are unsigned, flipping all of the bits
// of n gives -n - 1, and the inner loop needs no branch on any sign.
//
// The inner loops take time in proportion to the product of two numbers' sizes. So if both are
// long, each pair is unpacked for `big`, whose methods are then much faster.
//
// This file stores the pairs and reads them back. Each other job has a part in packed/.

part packed/trimming, packed/multiplying, packed/canceling, packed/dividing, packed/odd_divisor
part packed/column
part proofs/packing, proofs/multiplying, proofs/canceling, proofs/shifting, proofs/odd_divisor

import big { Integer, Nat, bit_size, limbs_value, power }
import big/limbs
import ./affine { Affine }
import ./gcd { gcd }
import ./integers { exact_quotient, is_one, one }
import ./proofs/columns {
  column_ends, column_starts, columns_make_product, digit, from_column, in_column,
  later_words_are_ignored, next_column, shift_once_more, shifted,
}
import ./proofs/complex { Complex }
import ./proofs/divisors { cofactor, divides, divides_in_turn, is_multiple }
import ./proofs/lowest_terms {
  are_multiples, common_factor_divides, divides_common_factor, one_divides_all, shared_factor,
  shared_factor_divides, shared_factors_scale, smaller_denominator_serves,
}
import ./proofs/matrix { Matrix }
import ./proofs/words {
  bias_is_half, bias_of, bits_fit, congruent_numbers_agree, fits_in, flipped, is_mask, most_bits,
  next_place, number_at, one_more_number, packing_is_unique, place, signed_bits, unbiased,
  unbiased_fits, unpacked, value_of_flipped,
}

const top_bit: u64 = 1 << 63

// `bits` is the least b for which every integer is from -2^b to 2^b - 1, and it sets the width. So
// the same pairs always have the same words.
internal type Pairs { words: List<u64>, bits: Size }
  claim is_packed(@words, width_for(@bits))
  claim @bits == most_bits(unpacked(@words, width_for(@bits)))

pub Pairs is Equal

// Whether the words make a whole number of pairs.
spec fn is_packed(words: [u64], width: Int) -> Bool {
  width > 0
    and words.size == width * unpacked(words, width).size
    and unpacked(words, width).size % 2 == 0
}

// Each pair's x and then its y.
internal spec fn Pairs.numbers(self) -> [Int] { unpacked(@words, width_for(@bits)) }

internal proof fn equal_pairs(a: Pairs, b: Pairs) {
  require a.numbers() == b.numbers()
  claim a == b

  packing_is_unique(a.words, b.words, width_for(a.bits), a.numbers().size)
}

// The number of words that hold `bits` bits and a sign.
fn width_for(bits: Size) -> Size { bits / 64 + 1 }

fn bias(width: Size) -> Integer {
  claim result.value() == bias_of(width)

  proof if width > 0 { bias_is_half(width) }
  one().shl(64 * width - 1)
}

internal fn Pairs.new(pairs: [(Integer, Integer)]) -> Pairs {
  claim result.numbers().size == 2 * pairs.size
  claim every i in 0..pairs.size {
    result.numbers()[2 * i] == pairs[i].0.value()
      and result.numbers()[2 * i + 1] == pairs[i].1.value()
  }

  var bits = 0
  for done, (x, y) in pairs {
    invariant bits >= 0 and every i in 0..done {
      max(bit_size(pairs[i].0.magnitude.value()), bit_size(pairs[i].1.magnitude.value())) <= bits
    }

    bits = max(bits, max(x.magnitude.bit_length(), y.magnitude.bit_length()))
  }

  width = width_for(bits)
  offset = bias(width)
  var words = List<u64>()
  for done, (x, y) in pairs {
    spec numbers = unpacked(words, width)

    invariant words.size == width * 2 * done and numbers.size == 2 * done
    invariant every i in 0..done {
      numbers[2 * i] == pairs[i].0.value() and numbers[2 * i + 1] == pairs[i].1.value()
    }

    push_number(edit words, x, offset, width)
    push_number(edit words, y, offset, width)
  }

  trimmed(words, width)
}

fn push_number(edit words: List<u64>, n: Integer, offset: Integer, width: Size) {
  proved require bit_size(n.magnitude.value()) < 64 * width, offset.value() == bias_of(width)
  claim words.size == old words.size + width
  claim unpacked(words, width) == unpacked(old words, width) + [n.value()]

  number = n.add(offset).magnitude.low_limbs(width)
  proof stored_number(n.value(), width, number)
  words.extend(number)
}

internal fn Pairs.from_ints(pairs: [(Int, Int)]) -> Pairs {
  claim result.numbers().size == 2 * pairs.size
  claim every i in 0..pairs.size {
    result.numbers()[2 * i] == pairs[i].0 and result.numbers()[2 * i + 1] == pairs[i].1
  }

  var words = List<u64>.filled(2 * pairs.size, 0)
  for i, (x, y) in pairs {
    invariant every j in 0..i {
      words[2 * j] == pairs[j].0 + top_bit and words[2 * j + 1] == pairs[j].1 + top_bit
    }

    words[2 * i] = biased(x)
    words[2 * i + 1] = biased(y)
  }

  prove every i in 0..pairs.size {
    unpacked(words, 1)[2 * i] == pairs[i].0 and unpacked(words, 1)[2 * i + 1] == pairs[i].1
  }

  trimmed(words, 1)
}

inline fn biased(n: Int) -> u64 {
  claim result == n + top_bit

  u64.wrap(n) ^ top_bit
}

internal fn Pairs.size(self) -> Size {
  claim 2 * result == @numbers().size

  @words.size / (2 * width_for(@bits))
}

internal fn Pairs.at(self, index: Int) -> (Integer, Integer) {
  require 0 <= index < @size()
  claim result.0.value() == @numbers()[2 * index] and result.1.value() == @numbers()[2 * index + 1]

  width = width_for(@bits)
  pair = @words[2 * width * index..][..2 * width]
  offset = bias(width)
  proof pair_at(@words, width, index, pair)
  (
    Nat.from_limbs(pair[..width]).to_integer().sub(offset),
    Nat.from_limbs(pair[width..]).to_integer().sub(offset),
  )
}
