// Divides every integer exactly, or else finds the first pair that can't be.

part of packed

// From about this many words in a divisor, `big` can save more time than unpacking costs.
const long_divisor = 16

// How far one pass can shift.
type Twos = Int where 0 < it < 64

// How to divide by a factor. `unpacked` and `odd` take out all of it. `shift` takes out only that
// many of its twos, and leaves the rest for another pass.
type Way = unpacked | odd | shift(Twos)

// How much of the factor this way divides by.
spec fn Way.divisor(self, factor: Int) -> Int {
  if self is :shift(twos) { power(2, twos) } else { factor }
}

// The packed loops can only divide by an odd number, or shift by less than a word. So unless the
// factor is long enough to go to `big`, its twos come out first.
fn Pairs.way_to_divide(self, factor: Integer) -> Way {
  proved require factor.value() > 0
  claim if result is :shift(twos) { divides(power(2, twos), factor.value()) }

  if @is_long_divisor(factor) { return :unpacked }
  twos = min(factor.magnitude.limbs[0].trailing_zeros(), 63)
  proof twos_divide(factor.magnitude.limbs, twos)
  if twos > 0 { :shift(twos) } else { :odd }
}

// The inner loop works out as many words of a quotient as the number has, so what `big` saves on it
// is about the square of the divisor's size. What unpacking costs grows with the number's size.
fn Pairs.is_long_divisor(self, divisor: Integer) -> Bool {
  size = divisor.magnitude.limbs.size
  size >= long_divisor and size >= long_divisor * width_for(@bits) / size
}

spec fn divides_pair(divisor: Int, numbers: [Int], index: Int) -> Bool {
  0 <= 2 * index < numbers.size - 1
    and divides(divisor, numbers[2 * index])
    and divides(divisor, numbers[2 * index + 1])
}

// Whether `after` is `before` divided by the divisor, or else is unchanged because of that pair.
spec fn is_divided(after: Pairs, before: Pairs, divisor: Int, refusal: Size?) -> Bool {
  index = refusal else return are_multiples(before.numbers(), divisor, after.numbers())
  after == before
    and 2 * index < before.numbers().size
    and not divides_pair(divisor, before.numbers(), index)
}

// Divides every integer by as much of the factor as that way takes out. If one of them isn't a
// multiple of that, this changes nothing, and returns the index of the first pair that has one.
fn Pairs.try_divide(edit self, factor: Integer, way: Way) -> Size? {
  proved require factor.value() > 0
  claim is_divided(self, old self, way.divisor(factor.value()), result)

  match way {
    :unpacked => @try_divide_unpacked(factor)
    :odd => @try_divide_odd(factor)
    :shift(twos) => @try_shift(twos)
  }
}

// Divides the packed words by an odd divisor, or returns the first pair that isn't a multiple.
fn Pairs.try_divide_odd(edit self, divisor: Integer) -> Size? {
  proved require divisor.value() > 0
  claim is_divided(self, old self, divisor.value(), result)

  (width, odd) = (width_for(@bits), OddDivisor(divisor.magnitude))
  var out = List<u64>.filled(@words.size, 0)

  // Undoing a rotation divides by the square of its denominator. On points of one word, these are
  // the sizes when that square has one word or two. Each gets its own copy of the loop, which the
  // compiler unrolls.
  stray = match (width, odd.words.size) {
    (2, 1) => odd.apply(@words, edit out, 2, 1)
    (3, 2) => odd.apply(@words, edit out, 3, 2)
    else => odd.apply(@words, edit out, width, odd.words.size)
  }

  if stray is some(index) { return index / 2 }
  self = trimmed(out, width)
  none
}

// Divides by any divisor with `big`, or returns the first pair that isn't a multiple.
fn Pairs.try_divide_unpacked(edit self, divisor: Integer) -> Size? {
  proved require divisor.value() > 0
  claim is_divided(self, old self, divisor.value(), result)

  var quotients = List<(Integer, Integer)>()
  for index in 0..@size() {
    (x, y) = @at(index)
    u = exact_quotient(x, divisor) else return index
    v = exact_quotient(y, divisor) else return index
    quotients.push((u, v))
  }

  self = Pairs(quotients)
  none
}

// Divides the packed words by 2^twos, or returns the first pair that isn't a multiple.
fn Pairs.try_shift(edit self, twos: Int) -> Size? {
  proved require 0 < twos < 64
  claim is_divided(self, old self, power(2, twos), result)

  width = width_for(@bits)
  var out = List<u64>.filled(@words.size, 0)
  spec numbers = @numbers()
  proof division_is_unique(@words.size, width, numbers.size, 0)
  for index in 0..@words.size / width {
    spec done = unpacked(out[..width * index], width)

    invariant 0 <= width * index <= out.size and done.size == index
    invariant every i in 0..index { done[i] * power(2, twos) == numbers[i] }

    number = @words[width * index..][..width]
    proof number_at(@words, width, numbers.size, index)
    proof lowest_word_decides(number, twos)
    if number[0].trailing_zeros() < twos { return index / 2 }
    shift_down(number, edit out[width * index..][..width], twos)
    proof one_more_number(out, width, width * index)
  }

  self = trimmed(out, width)
  none
}

inline fn shift_down(number: [u64], edit quotient: [u64], twos: Int) {
  proved require 0 < twos < 64, number.size > 0, quotient.size == number.size
  proved require number[0].trailing_zeros() >= twos
  claim unbiased(quotient) * power(2, twos) == unbiased(number)

  last = number.size - 1
  proof low_bits_of_word(number[0], twos)
  for i in 0..last {
    // The words so far are right, and the next one's low bits have been used.
    invariant is_shifted(quotient[..i], number, twos)

    spec before = quotient[..i]
    quotient[i] = (number[i] >> twos) | (number[i + 1] <<% (64 - twos))
    proof shifting_steps(before, number, twos, quotient[i])
  }

  spec lower = quotient[..last]

  // The bias has been shifted too, so this makes it whole again.
  quotient[last] = (number[last] >> twos) + (top_bit - (top_bit >> twos))
  proof shifting_ends(lower, number, twos, quotient[last])
}
