// The inner loop that divides packed numbers by an odd divisor.

part of packed

// A divisor, ready for the inner loop. `inverse` times its lowest word is 1 modulo 2^64, and `half`
// is half of it, rounded down.
type OddDivisor { words: List<u64>, inverse: u64, half: List<u64> }
  claim @words.size > 0 and (@words[0] * @inverse) % (1 << 64) == 1
  claim @half.size == @words.size and limbs_value(@words) == 2 * limbs_value(@half) + 1

fn OddDivisor.new(divisor: Nat) -> OddDivisor {
  require divisor.is_odd()
  claim limbs_value(result.words) == divisor.value()

  negated = limbs.montgomery_inverse(divisor.limbs[0])
  half = divisor.shr(1)
  proof big.value_upper_bound(divisor.limbs)
  proof padding_keeps_value(half.value(), divisor.limbs.size, divisor.limbs.size)
  OddDivisor {
    words: divisor.limbs,
    inverse: 0 -% negated,
    half: half.low_limbs(divisor.limbs.size),
  }
}

// Returns the index of the first number that isn't a multiple of the divisor, if there is one.
inline fn OddDivisor.apply(
  self,
  words: [u64],
  edit out: [u64],
  width: Size,
  divisor_width: Size,
) -> Size? {
  spec numbers = unpacked(words, width)
  spec divisor = limbs_value(@words)
  proved require is_packed(words, width), out.size == words.size, divisor_width == @words.size
  claim if result is some(at) { at < numbers.size and not divides(divisor, numbers[at]) }
  claim if result is none { are_multiples(numbers, divisor, unpacked(out, width)) }

  proof division_is_unique(words.size, width, numbers.size, 0)
  for index in 0..words.size / width {
    spec done = unpacked(out[..width * index], width)

    invariant 0 <= width * index <= out.size and done.size == index
    invariant every i in 0..index {
      done[i] * divisor == numbers[i] and divides(divisor, numbers[i])
    }

    number = words[width * index..][..width]
    proof number_at(words, width, numbers.size, index)
    if not @divide(number, edit out[width * index..][..width], width, divisor_width) {
      return index
    }

    proof one_more_number(out, width, width * index)
    proof is_multiple(divisor, unbiased(out[width * index..][..width]), numbers[index])
  }

  none
}

// Divides from the lowest word up, with no division instruction, and returns whether it was exact.
//
// Each word of the quotient q is chosen so that q × divisor + ~n has all ones in that column. Then
// q × divisor - n is whatever lies above those columns. As q and n are both stored with the bias,
// they divide exactly if that's the bias times (divisor - 1), whose words there are `half`.
inline fn OddDivisor.divide(
  self,
  number: [u64],
  edit quotient: [u64],
  width: Size,
  divisor_width: Size,
) -> Bool {
  proved require width > 0,
    number.size == width,
    quotient.size == width,
    divisor_width == @words.size
  claim if result { unbiased(quotient) * limbs_value(@words) == unbiased(number) }
  claim result or not divides(limbs_value(@words), unbiased(number))

  spec target = number + @half
  proof dividing_starts(@words, quotient, target)
  (divisor, half) = (@words[..divisor_width], @half[..divisor_width])
  var sum = Column {}
  for column in 0..width + divisor_width {
    invariant column <= width or is_low_multiple(@words, quotient, number)

    spec before = quotient
    spec carry = sum.value()
    spec start = max(column + 1 - divisor_width, 0)
    proof column_starts(@words, quotient, column, start)
    for i in max(column + 1 - divisor_width, 0)..min(column, width) {
      invariant sum.high <= i and sum.value() == carry + in_column(@words, quotient, column, i)

      sum.add_product(quotient[i], divisor[column - i])
    }

    if column < width {
      sum.add(0, ~number[column])
      proof quotient_word_fills_column(sum.low, @inverse, divisor[0])
      quotient[column] = ~sum.low *% @inverse
      sum.add_product(quotient[column], divisor[0])
      prove sum.low == u64.max_value()
      _ = sum.take_word()
      proof low_column_steps(@words, before, quotient, target, column, carry, sum.value())
    } else {
      word = sum.take_word()
      proof if column == width { low_columns_end(@words, quotient, number, @half, carry) }
      proof high_column_steps(@words, quotient, target, column, carry, word, sum.value())
      if word != half[column - width] {
        proof dividing_fails(@words, quotient, number, @half)
        return false
      }
    }
  }

  proof dividing_ends(@words, quotient, number, @half, sum.value())
  true
}
