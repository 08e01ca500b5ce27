// Pairs of integers in one flat list of words, so that a whole drawing can be multiplied without
// allocating for each point.
//
// Every integer has the same number of words, the lowest first, and is stored with a *bias* added:
// half of what those words can hold. So the stored numbers are unsigned, flipping all of the bits
// of n gives -n - 1, and the inner loop needs no branch on any sign.
//
// The inner loops take time in proportion to the product of two numbers' sizes. So if both are
// long, each pair is unpacked for `big`, whose methods are then much faster.

part proofs/packing, proofs/multiplying, proofs/dividing, proofs/canceling

import big { Integer, Nat, bit_size, limbs_value, power }
import big/limbs
import ./affine { Affine }
import ./columns {
  column_ends, column_starts, columns_make_product, digit, from_column, in_column,
  later_words_are_ignored, next_column, shift_once_more, shifted,
}
import ./complex { Complex }
import ./divisors { cofactor, divides, divides_in_turn, is_multiple }
import ./gcd { gcd }
import ./integers { exact_quotient, is_one, one }
import ./lowest_terms {
  are_multiples, common_factor, common_factor_divides, divides_common_factor, one_divides_all,
  shared_factor, shared_factor_divides, shared_factors_scale, smaller_denominator_serves,
}
import ./matrix { Matrix }
import ./words {
  bias_is_half, bias_of, bits_fit, congruent_numbers_agree, fits_in, flipped, is_mask, most_bits,
  next_place, number_at, one_more_number, packing_is_unique, place, signed_bits, unbiased,
  unbiased_fits, unpacked, value_of_flipped,
}

const top_bit: u64 = 1 << 63

// From about this many words on, `big` saves more time than unpacking costs.
const long_factor = 32
const long_divisor = 16

// `bits` is the least b for which every integer is from -2^b to 2^b - 1, and it sets the width. So
// the same pairs always have the same words.
internal type Pairs { words: List<u64>, bits: Size }
  claim is_packed(@words, width_for(@bits))
  claim @bits == most_bits(unpacked(@words, width_for(@bits)))

pub Pairs is Equal

// Whether the words make a whole number of pairs.
spec fn is_packed(words: [u64], width: Int) -> Bool {
  width > 0
    and words.size == width * unpacked(words, width).size
    and unpacked(words, width).size % 2 == 0
}

// Each pair's x and then its y.
internal spec fn Pairs.numbers(self) -> [Int] { unpacked(@words, width_for(@bits)) }

internal proof fn equal_pairs(a: Pairs, b: Pairs) {
  require a.numbers() == b.numbers()
  claim a == b

  packing_is_unique(a.words, b.words, width_for(a.bits), a.numbers().size)
}

// The number of words that hold `bits` bits and a sign.
fn width_for(bits: Size) -> Size { bits / 64 + 1 }

fn bias(width: Size) -> Integer {
  claim result.value() == bias_of(width)

  proof if width > 0 { bias_is_half(width) }
  one().shl(64 * width - 1)
}

// Returns n modulo 2^(64 width).
fn low_words(n: Integer, width: Size) -> List<u64> {
  claim result.size == width and divides(place(width), limbs_value(result) - n.value())

  above = n.shr(64 * width)
  words = n.sub(above.shl(64 * width)).magnitude.low_limbs(width)
  proof low_words_are_congruent(n.value(), above.value(), width, words)
  words
}

// Returns the same number, with zeros on top.
fn padded(n: Nat, width: Size) -> List<u64> {
  proved require n.limbs.size <= width
  claim result.size == width and limbs_value(result) == n.value()

  proof big.value_upper_bound(n.limbs)
  proof padding_keeps_value(n.value(), n.limbs.size, width)
  n.low_limbs(width)
}

internal fn Pairs.new(pairs: [(Integer, Integer)]) -> Pairs {
  claim result.numbers().size == 2 * pairs.size
  claim every i in 0..pairs.size {
    result.numbers()[2 * i] == pairs[i].0.value()
      and result.numbers()[2 * i + 1] == pairs[i].1.value()
  }

  var bits = 0
  for done, (x, y) in pairs {
    invariant bits >= 0 and every i in 0..done {
      max(bit_size(pairs[i].0.magnitude.value()), bit_size(pairs[i].1.magnitude.value())) <= bits
    }

    bits = max(bits, max(x.magnitude.bit_length(), y.magnitude.bit_length()))
  }

  width = width_for(bits)
  offset = bias(width)
  var words = List<u64>()
  for done, (x, y) in pairs {
    spec numbers = unpacked(words, width)

    invariant words.size == width * 2 * done and numbers.size == 2 * done
    invariant every i in 0..done {
      numbers[2 * i] == pairs[i].0.value() and numbers[2 * i + 1] == pairs[i].1.value()
    }

    push_number(edit words, x, offset, width)
    push_number(edit words, y, offset, width)
  }

  trimmed(words, width)
}

fn push_number(edit words: List<u64>, n: Integer, offset: Integer, width: Size) {
  proved require bit_size(n.magnitude.value()) < 64 * width, offset.value() == bias_of(width)
  claim words.size == old words.size + width
  claim unpacked(words, width) == unpacked(old words, width) + [n.value()]

  number = n.add(offset).magnitude.low_limbs(width)
  proof stored_number(n.value(), width, number)
  words.extend(number)
}

internal fn Pairs.from_ints(pairs: [(Int, Int)]) -> Pairs {
  claim result.numbers().size == 2 * pairs.size
  claim every i in 0..pairs.size {
    result.numbers()[2 * i] == pairs[i].0 and result.numbers()[2 * i + 1] == pairs[i].1
  }

  var words = List<u64>.filled(2 * pairs.size, 0)
  for i, (x, y) in pairs {
    invariant every j in 0..i {
      words[2 * j] == pairs[j].0 + top_bit and words[2 * j + 1] == pairs[j].1 + top_bit
    }

    words[2 * i] = biased(x)
    words[2 * i + 1] = biased(y)
  }

  prove every i in 0..pairs.size {
    unpacked(words, 1)[2 * i] == pairs[i].0 and unpacked(words, 1)[2 * i + 1] == pairs[i].1
  }

  trimmed(words, 1)
}

inline fn biased(n: Int) -> u64 {
  claim result == n + top_bit

  u64.wrap(n) ^ top_bit
}

internal fn Pairs.size(self) -> Size {
  claim 2 * result == @numbers().size

  @words.size / (2 * width_for(@bits))
}

internal fn Pairs.at(self, index: Int) -> (Integer, Integer) {
  require 0 <= index < @size()
  claim result.0.value() == @numbers()[2 * index] and result.1.value() == @numbers()[2 * index + 1]

  width = width_for(@bits)
  pair = @words[2 * width * index..][..2 * width]
  offset = bias(width)
  proof pair_at(@words, width, index, pair)
  (
    Nat.from_limbs(pair[..width]).to_integer().sub(offset),
    Nat.from_limbs(pair[width..]).to_integer().sub(offset),
  )
}

// The numerators of where the map takes the whole point (x, y).
internal spec fn product_of(map: Matrix, x: Int, y: Int) -> Complex {
  map.image(Complex { x, y, w: 1 })
}

// Whether each pair in `products` is where the map takes the one in `numbers`.
internal spec fn are_products(products: [Int], numbers: [Int], map: Matrix) -> Bool {
  products.size <= numbers.size and every i in 0..products.size / 2 {
    products[2 * i] == product_of(map, numbers[2 * i], numbers[2 * i + 1]).x
      and products[2 * i + 1] == product_of(map, numbers[2 * i], numbers[2 * i + 1]).y
  }
}

// Applies the map to each pair, in one pass.
internal fn Pairs.times(self, map: Affine) -> Pairs {
  claim result.numbers().size == @numbers().size
  claim are_products(result.numbers(), @numbers(), map.over(1))

  width = width_for(@bits)
  factor_width = max(map.a.magnitude.limbs.size, map.b.magnitude.limbs.size)
  if min(width, factor_width) >= long_factor { return @times_unpacked(map) }

  turned_bits = @bits + map.a.magnitude.add(map.b.magnitude).bit_length()
  added_bits = max(map.x.magnitude.bit_length(), map.y.magnitude.bit_length())
  out_width =
    width_for(if added_bits == 0 { turned_bits } else { max(turned_bits, added_bits) + 1 })
  multiplier = Multiplier(map, width, out_width)
  var out = List<u64>.filled(2 * out_width * @size(), 0)

  // Each of the commonest sizes gets its own copy of the loop, which the compiler unrolls.
  match (width, multiplier.a.size, out_width) {
    (1, 1, 1) => multiplier.apply(@words, edit out, 1, 1, 1)
    (1, 1, 2) => multiplier.apply(@words, edit out, 1, 1, 2)
    (2, 1, 2) => multiplier.apply(@words, edit out, 2, 1, 2)
    else => multiplier.apply(@words, edit out, width, multiplier.a.size, out_width)
  }

  trimmed(out, out_width)
}

// The same, by `big`'s arithmetic.
fn Pairs.times_unpacked(self, map: Affine) -> Pairs {
  claim result.numbers().size == @numbers().size
  claim are_products(result.numbers(), @numbers(), map.over(1))

  Pairs(List.filled_by(@size(), index => {
    (x, y) = @at(index)
    map.apply(x, y, one())
  }))
}

// Divides all the integers by the greatest factor that they share with `multiple`, and returns it.
internal fn Pairs.cancel(edit self, take multiple: Integer) -> Integer {
  proved require multiple.value() > 0
  spec numbers = (old self).numbers()
  claim result.value() == shared_factor(numbers, (old multiple).value())
  claim are_multiples(numbers, result.value(), @numbers())

  // The first few pairs nearly always settle it, and dividing shows whether they did. If they
  // didn't, it shows where to look next. Looking twice as far each time keeps the tries few.
  var common = one(), sample_size = 16
  var guess = @common_factor(multiple, 0, sample_size)
  proof smaller_denominator_serves(numbers, (old multiple).value(), guess.value())
  spec whole = shared_factor(numbers, (old multiple).value())
  while not is_one(guess) {
    invariant guess.value() > 0 and sample_size >= 0 and (sample_size > 0 or @numbers().size == 0)
    invariant common.value() > 0 and are_multiples(numbers, common.value(), @numbers())
    invariant whole == common.value() * shared_factor(@numbers(), guess.value())
    decreases guess.value()

    spec before = @numbers()
    spec guessed = guess.value()

    // Unless the guess is long, its twos are shifted out first, less than a word at a time.
    is_long = @is_long_divisor(guess)
    twos = if is_long { 0 } else { min(guess.magnitude.limbs[0].trailing_zeros(), 63) }
    proof twos_divide(guess.magnitude.limbs, twos)
    refusal = if is_long {
      @try_divide_unpacked(guess)
    } else if twos > 0 {
      @try_shift(twos)
    } else {
      @try_divide(guess)
    }

    if refusal is some(index) {
      sample_size = min(2 * sample_size, @size())
      guess = @common_factor(guess, index, sample_size)
      proof guess_improves(
        before,
        index,
        if twos > 0 { power(2, twos) } else { guessed },
        guessed,
        guess.value(),
      )
    } else if twos > 0 {
      (common, guess) = (common.shl(twos), guess.shr(twos))
      proof factor_comes_out(before, guessed, power(2, twos), @numbers(), guess.value())
    } else {
      proof factor_comes_out(before, guessed, guessed, @numbers(), 1)
      proof one_shares_nothing(@numbers())
      return common.mul(guess)
    }
  }

  proof one_shares_nothing(@numbers())
  common
}

// The inner loop works out as many words of a quotient as the number has, so what `big` saves on it
// is about the square of the divisor's size. What unpacking costs grows with the number's size.
fn Pairs.is_long_divisor(self, divisor: Integer) -> Bool {
  size = divisor.magnitude.limbs.size
  size >= long_divisor and size >= long_divisor * width_for(@bits) / size
}

// Returns the greatest factor that `multiple` shares with up to `count` pairs, from `start` on.
fn Pairs.common_factor(self, take multiple: Integer, start: Size, count: Size) -> Integer {
  spec numbers = @numbers()
  spec shared = shared_factor(numbers, (old multiple).value())
  proved require multiple.value() > 0
  claim result.value() > 0
    and divides(result.value(), (old multiple).value())
    and divides(shared, result.value())
  claim if count > 0 and 2 * start < numbers.size { divides_pair(result.value(), numbers, start) }

  spec whole = multiple.value()
  proof shared_factor_divides(numbers, whole)
  var common = multiple
  for index in start..min(start + count, @size()) {
    invariant common.value() > 0
      and divides(common.value(), whole)
      and divides(shared, common.value())
    invariant index <= start or divides_pair(common.value(), numbers, start)

    proof one_divides_all(numbers)
    if is_one(common) { break }
    (x, y) = @at(index)
    spec before = common.value()
    common = gcd(gcd(common, x), y)

    proof common_factor_divides(x.value(), y.value(), before)
    proof divides_common_factor(shared, x.value(), y.value(), before)
    proof if index > start { pair_divides_in_turn(common.value(), before, numbers, start) }
  }

  common
}

spec fn divides_pair(divisor: Int, numbers: [Int], index: Int) -> Bool {
  0 <= 2 * index < numbers.size - 1
    and divides(divisor, numbers[2 * index])
    and divides(divisor, numbers[2 * index + 1])
}

// Whether `after` is `before` divided by the divisor, or else is unchanged because of that pair.
spec fn is_divided(after: Pairs, before: Pairs, divisor: Int, refusal: Size?) -> Bool {
  index = refusal else return are_multiples(before.numbers(), divisor, after.numbers())
  after == before
    and 2 * index < before.numbers().size
    and not divides_pair(divisor, before.numbers(), index)
}

// Divides every integer by an odd divisor. If one of them isn't a multiple of it, this changes
// nothing, and returns the index of the first pair that has one.
fn Pairs.try_divide(edit self, divisor: Integer) -> Size? {
  proved require divisor.value() > 0
  claim is_divided(self, old self, divisor.value(), result)

  (width, odd) = (width_for(@bits), OddDivisor(divisor.magnitude))
  var out = List<u64>.filled(@words.size, 0)
  stray = match (width, odd.words.size) {
    (2, 1) => odd.apply(@words, edit out, 2, 1)
    (3, 2) => odd.apply(@words, edit out, 3, 2)
    else => odd.apply(@words, edit out, width, odd.words.size)
  }

  if stray is some(index) { return index / 2 }
  self = trimmed(out, width)
  none
}

// The same for any divisor, odd or even.
fn Pairs.try_divide_unpacked(edit self, divisor: Integer) -> Size? {
  proved require divisor.value() > 0
  claim is_divided(self, old self, divisor.value(), result)

  var quotients = List<(Integer, Integer)>()
  for index in 0..@size() {
    (x, y) = @at(index)
    u = exact_quotient(x, divisor) else return index
    v = exact_quotient(y, divisor) else return index
    quotients.push((u, v))
  }

  self = Pairs(quotients)
  none
}

// The same for the divisor 2^twos.
fn Pairs.try_shift(edit self, twos: Int) -> Size? {
  proved require 0 < twos < 64
  claim is_divided(self, old self, power(2, twos), result)

  width = width_for(@bits)
  var out = List<u64>.filled(@words.size, 0)
  spec numbers = @numbers()
  proof division_is_unique(@words.size, width, numbers.size, 0)
  for index in 0..@words.size / width {
    spec done = unpacked(out[..width * index], width)

    invariant 0 <= width * index <= out.size and done.size == index
    invariant every i in 0..index { done[i] * power(2, twos) == numbers[i] }

    number = @words[width * index..][..width]
    proof number_at(@words, width, numbers.size, index)
    proof lowest_word_decides(number, twos)
    if number[0].trailing_zeros() < twos { return index / 2 }
    shift_down(number, edit out[width * index..][..width], twos)
    proof one_more_number(out, width, width * index)
  }

  self = trimmed(out, width)
  none
}

inline fn shift_down(number: [u64], edit quotient: [u64], twos: Int) {
  proved require 0 < twos < 64, number.size > 0, quotient.size == number.size
  proved require number[0].trailing_zeros() >= twos
  claim unbiased(quotient) * power(2, twos) == unbiased(number)

  last = number.size - 1
  proof low_bits_of_word(number[0], twos)
  for i in 0..last {
    // The words so far are right, and the next one's low bits have been used.
    invariant is_shifted(quotient[..i], number, twos)

    spec before = quotient[..i]
    quotient[i] = (number[i] >> twos) | (number[i + 1] <<% (64 - twos))
    proof shifting_steps(before, number, twos, quotient[i])
  }

  spec lower = quotient[..last]

  // The bias has been shifted too, so this makes it whole again.
  quotient[last] = (number[last] >> twos) + (top_bit - (top_bit >> twos))
  proof shifting_ends(lower, number, twos, quotient[last])
}

// A map, ready for the inner loop. `a` and `b` are magnitudes of the same width. To multiply by a
// negative one, the loop flips the other number's bits, with a mask of all ones, and each of the
// four products has its own mask. The biases and the flips make each result wrong by a constant.
// Its offset cancels that, and adds what the map adds.
type Multiplier {
  map: ProofOnly<Matrix>,
  a: List<u64>,
  b: List<u64>,
  ax_flip: u64,
  bx_flip: u64,
  ay_flip: u64,
  by_flip: u64,
  x_offset: List<u64>,
  y_offset: List<u64>,
}

spec fn Multiplier.is_for(self, width: Int, factor_width: Int, out_width: Int) -> Bool {
  x_excess = excess_of(@a, @ax_flip, width) + excess_of(@b, @by_flip, width)
  y_excess = excess_of(@b, @bx_flip, width) + excess_of(@a, @ay_flip, width)
  width > 0
    and out_width > 0
    and @a.size == factor_width
    and @b.size == factor_width
    and is_factor(@a, @ax_flip, @map.a)
    and is_factor(@b, @bx_flip, @map.b)
    and is_factor(@a, @ay_flip, if @map.mirrors { -@map.a } else { @map.a })
    and is_factor(@b, @by_flip, if @map.mirrors { @map.b } else { -@map.b })
    and is_offset(@x_offset, x_excess - @map.x, out_width)
    and is_offset(@y_offset, y_excess - @map.y, out_width)
}

// Whether `out_width` words hold the products of any numbers of that many bits.
spec fn has_room(map: Matrix, bits: Int, out_width: Int) -> Bool {
  turned_bits = bits + bit_size(max(map.a, -map.a) + max(map.b, -map.b))
  added_bits = max(bit_size(max(map.x, -map.x)), bit_size(max(map.y, -map.y)))
  max(turned_bits, added_bits) + min(added_bits, 1) < 64 * out_width
}

fn Multiplier.new(map: Affine, width: Size, out_width: Size) -> Multiplier {
  proved require width > 0, out_width > 0
  claim result.map == map.over(1) and result.is_for(width, result.a.size, out_width)

  (a, b) = (map.a, map.b)
  (flips_ay, flips_by) = (a.negative != map.mirrors, b.negative == map.mirrors)
  unflipped = bias(out_width).sub(a.magnitude.add(b.magnitude).to_integer().mul(bias(width)))
  x_offset = after_flip(after_flip(unflipped.add(map.x), a, a.negative), b, flips_by)
  y_offset = after_flip(after_flip(unflipped.add(map.y), b, b.negative), a, flips_ay)
  factor_width = max(a.magnitude.limbs.size, b.magnitude.limbs.size)
  Multiplier {
    map: proof_only(map.over(1)),
    a: padded(a.magnitude, factor_width),
    b: padded(b.magnitude, factor_width),
    ax_flip: mask_for(a.negative),
    bx_flip: mask_for(b.negative),
    ay_flip: mask_for(flips_ay),
    by_flip: mask_for(flips_by),
    x_offset: low_words(x_offset, out_width),
    y_offset: low_words(y_offset, out_width),
  }
}

fn mask_for(is_flipped: Bool) -> u64 {
  if is_flipped { u64.max_value() } else { 0 }
}

// Flipping n gives -n - 1 and not -n, so the offset makes up for one of the factor.
fn after_flip(take offset: Integer, factor: Integer, is_flipped: Bool) -> Integer {
  claim result.value() == (old offset).value() + factor.magnitude.value() * Int(is_flipped)

  if not is_flipped {
    offset
  } else if factor.negative {
    offset.sub(factor)
  } else {
    offset.add(factor)
  }
}

inline fn Multiplier.apply(
  self,
  words: [u64],
  edit out: [u64],
  width: Size,
  factor_width: Size,
  out_width: Size,
) {
  spec numbers = unpacked(words, width)
  proved require @is_for(width, factor_width, out_width),
    has_room(@map, most_bits(numbers), out_width)
  proved require is_packed(words, width), out.size == out_width * numbers.size
  claim unpacked(out, out_width).size == numbers.size
  claim are_products(unpacked(out, out_width), numbers, @map)

  proof division_is_unique(words.size, 2 * width, numbers.size / 2, 0)
  for index in 0..words.size / (2 * width) {
    spec done = unpacked(out[..2 * out_width * index], out_width)

    invariant done.size == 2 * index and are_products(done, numbers, @map)

    spec before = out
    pair = words[2 * width * index..][..2 * width]
    proof pair_at(words, width, index, pair)
    proof product_fits(
      @map,
      numbers[2 * index],
      numbers[2 * index + 1],
      most_bits(numbers),
      out_width,
    )
    @multiply(
      pair,
      edit out[2 * out_width * index..][..2 * out_width],
      width,
      factor_width,
      out_width,
    )
    proof one_more_pair(before, out, out_width, 2 * out_width * index)
  }
}

// Works out both results a column of partial products at a time, so each word is written only once.
inline fn Multiplier.multiply(
  self,
  pair: [u64],
  edit product: [u64],
  width: Size,
  factor_width: Size,
  out_width: Size,
) {
  spec new_x = product_of(@map, unbiased(pair[..width]), unbiased(pair[width..])).x
  spec new_y = product_of(@map, unbiased(pair[..width]), unbiased(pair[width..])).y
  proved require @is_for(width, factor_width, out_width),
    pair.size == 2 * width,
    product.size == 2 * out_width
  proved require fits_in(new_x, out_width), fits_in(new_y, out_width)
  claim unbiased(product[..out_width]) == new_x and unbiased(product[out_width..]) == new_y

  spec xs = @x_sum(pair)
  spec ys = @y_sum(pair)
  proof sum_starts(xs)
  proof sum_starts(ys)
  (x_offset, y_offset) = (@x_offset[..out_width], @y_offset[..out_width])
  var x_sum = Column {}, y_sum = Column {}
  for column in 0..out_width {
    invariant x_sum.high == 0 and y_sum.high == 0
    invariant xs.begins_with(product[..column], x_sum.value())

    spec before = product
    spec carries = (x_sum.value(), y_sum.value())
    x_sum.add(0, x_offset[column])
    y_sum.add(0, y_offset[column])
    @add_column(pair, column, edit x_sum, edit y_sum, width, factor_width)
    product[column] = x_sum.take_word()
    product[out_width + column] = y_sum.take_word()

    proof sum_steps(xs, before[..column], carries.0, product[column], x_sum.value())
    proof sum_steps(
      ys,
      before[out_width..out_width + column],
      carries.1,
      product[out_width + column],
      y_sum.value(),
    )
  }

  proof sum_ends(
    xs,
    pair[..width],
    @ax_flip,
    pair[width..],
    @by_flip,
    @map.x,
    product[..out_width],
    x_sum.value(),
  )
  proof sum_ends(
    ys,
    pair[..width],
    @bx_flip,
    pair[width..],
    @ay_flip,
    @map.y,
    product[out_width..],
    y_sum.value(),
  )
}

inline fn Multiplier.add_column(
  self,
  pair: [u64],
  column: Size,
  edit x_sum: Column,
  edit y_sum: Column,
  width: Size,
  factor_width: Size,
) {
  spec xs = @x_sum(pair)
  spec ys = @y_sum(pair)
  proved require pair.size == 2 * width, @a.size == factor_width, @b.size == factor_width
  proved require x_sum.high <= 1, y_sum.high <= 1
  claim x_sum.value() == (old x_sum).value() + xs.products(column, width)
  claim y_sum.value() == (old y_sum).value() + ys.products(column, width)

  proof sum_column_bounds(xs, column)
  (a, b) = (@a[..factor_width], @b[..factor_width])
  for i in max(column + 1 - factor_width, 0)..min(column + 1, width) {
    invariant x_sum.value() == (old x_sum).value() + xs.products(column, i)
    invariant y_sum.value() == (old y_sum).value() + ys.products(column, i)

    (x, y) = (pair[i], pair[width + i])
    proof sum_column_grows(xs, column, i)
    proof sum_column_grows(ys, column, i)
    x_sum.add_product(a[column - i], x ^ @ax_flip)
    x_sum.add_product(b[column - i], y ^ @by_flip)
    y_sum.add_product(b[column - i], x ^ @bx_flip)
    y_sum.add_product(a[column - i], y ^ @ay_flip)
  }
}

// A divisor, ready for the inner loop. `inverse` times its lowest word is 1 modulo 2^64, and `half`
// is half of it, rounded down.
type OddDivisor { words: List<u64>, inverse: u64, half: List<u64> }
  claim @words.size > 0 and (@words[0] * @inverse) % (1 << 64) == 1
  claim @half.size == @words.size and limbs_value(@words) == 2 * limbs_value(@half) + 1

fn OddDivisor.new(divisor: Nat) -> OddDivisor {
  require divisor.is_odd()
  claim limbs_value(result.words) == divisor.value()

  negated = limbs.montgomery_inverse(divisor.limbs[0])
  half = divisor.shr(1)
  proof big.value_upper_bound(divisor.limbs)
  proof padding_keeps_value(half.value(), divisor.limbs.size, divisor.limbs.size)
  OddDivisor {
    words: divisor.limbs,
    inverse: 0 -% negated,
    half: half.low_limbs(divisor.limbs.size),
  }
}

// Returns the index of the first number that isn't a multiple of the divisor, if there is one.
inline fn OddDivisor.apply(
  self,
  words: [u64],
  edit out: [u64],
  width: Size,
  divisor_width: Size,
) -> Size? {
  spec numbers = unpacked(words, width)
  spec divisor = limbs_value(@words)
  proved require is_packed(words, width), out.size == words.size, divisor_width == @words.size
  claim if result is some(at) { at < numbers.size and not divides(divisor, numbers[at]) }
  claim if result is none { are_multiples(numbers, divisor, unpacked(out, width)) }

  proof division_is_unique(words.size, width, numbers.size, 0)
  for index in 0..words.size / width {
    spec done = unpacked(out[..width * index], width)

    invariant 0 <= width * index <= out.size and done.size == index
    invariant every i in 0..index {
      done[i] * divisor == numbers[i] and divides(divisor, numbers[i])
    }

    number = words[width * index..][..width]
    proof number_at(words, width, numbers.size, index)
    if not @divide(number, edit out[width * index..][..width], width, divisor_width) {
      return index
    }

    proof one_more_number(out, width, width * index)
    proof is_multiple(divisor, unbiased(out[width * index..][..width]), numbers[index])
  }

  none
}

// Divides from the lowest word up, with no division instruction, and returns whether it was exact.
//
// Each word of the quotient q is chosen so that q × divisor + ~n has all ones in that column. Then
// q × divisor - n is whatever lies above those columns. As q and n are both stored with the bias,
// they divide exactly if that's the bias times (divisor - 1), whose words there are `half`.
inline fn OddDivisor.divide(
  self,
  number: [u64],
  edit quotient: [u64],
  width: Size,
  divisor_width: Size,
) -> Bool {
  proved require width > 0,
    number.size == width,
    quotient.size == width,
    divisor_width == @words.size
  claim if result { unbiased(quotient) * limbs_value(@words) == unbiased(number) }
  claim result or not divides(limbs_value(@words), unbiased(number))

  spec target = number + @half
  proof dividing_starts(@words, quotient, target)
  (divisor, half) = (@words[..divisor_width], @half[..divisor_width])
  var sum = Column {}
  for column in 0..width + divisor_width {
    invariant column <= width or is_low_multiple(@words, quotient, number)

    spec before = quotient
    spec carry = sum.value()
    spec start = max(column + 1 - divisor_width, 0)
    proof column_starts(@words, quotient, column, start)
    for i in max(column + 1 - divisor_width, 0)..min(column, width) {
      invariant sum.high <= i and sum.value() == carry + in_column(@words, quotient, column, i)

      sum.add_product(quotient[i], divisor[column - i])
    }

    if column < width {
      sum.add(0, ~number[column])
      proof quotient_word_fills_column(sum.low, @inverse, divisor[0])
      quotient[column] = ~sum.low *% @inverse
      sum.add_product(quotient[column], divisor[0])
      prove sum.low == u64.max_value()
      _ = sum.take_word()
      proof low_column_steps(@words, before, quotient, target, column, carry, sum.value())
    } else {
      word = sum.take_word()
      proof if column == width { low_columns_end(@words, quotient, number, @half, carry) }
      proof high_column_steps(@words, quotient, target, column, carry, word, sum.value())
      if word != half[column - width] {
        proof dividing_fails(@words, quotient, number, @half)
        return false
      }
    }
  }

  proof dividing_ends(@words, quotient, number, @half, sum.value())
  true
}

// The running total of a column. Three words hold the sum of more products than memory could.
type Column { low: u64 = 0, middle: u64 = 0, high: u64 = 0 }

spec fn Column.value(self) -> Int {
  Int(@low) + (1 << 64) * Int(@middle) + (1 << 64) * (1 << 64) * Int(@high)
}

inline fn Column.add_product(edit self, a: u64, b: u64) {
  proved require @high < u64.max_value()
  claim @value() == (old self).value() + a * b and @high <= old @high + 1

  @add(a.mul_high(b), a *% b)
}

// The high word of a product is at most 2^64 - 2, so it has room for the low word's carry.
inline fn Column.add(edit self, high: u64, low: u64) {
  proved require high < u64.max_value(), @high < u64.max_value()
  claim @value() == (old self).value() + (1 << 64) * Int(high) + low and @high <= old @high + 1

  @low = @low +% low
  carried = high +% u64(@low < low)
  @middle = @middle +% carried
  @high = @high +% u64(@middle < carried)
}

// Returns the column's own word, and keeps the rest as the carry into the next column.
inline fn Column.take_word(edit self) -> u64 {
  claim result == old @low and result + (1 << 64) * @value() == (old self).value() and @high == 0

  word = @low
  self = Column { low: @middle, middle: @high }
  word
}

// Builds Pairs from numbers of `width` words, without the top words that none of them needs.
fn trimmed(take words: List<u64>, width: Size) -> Pairs {
  proved require is_packed(words, width)
  claim result.numbers() == unpacked(words, width)

  spec original = words
  spec numbers = unpacked(words, width)
  bits = bits_needed(words, width)
  kept = width_for(bits)
  proof numbers_fit_their_words(words, width)
  if kept < width {
    count = words.size / width
    proof division_is_unique(words.size, width, numbers.size, 0)
    for index in 0..count {
      invariant words[width * index..] == original[width * index..]
      invariant unpacked(words[..kept * index], kept) == numbers[..index]

      spec number = original[width * index..width * index + width]
      proof number_at(original, width, count, index)
      proof bits_fit(numbers[index], kept)
      proof narrowing_keeps_number(number, kept)
      move_narrower(edit words, width * index, kept * index, kept)
    }

    words.truncate(kept * count)
  }

  Pairs { words, bits }
}

// Moves the lowest `kept` words of a number down the list.
inline fn move_narrower(edit words: [u64], from: Int, to: Int, kept: Size) {
  proved require kept > 0, 0 <= to <= from <= words.size - kept
  claim words[..to] == (old words)[..to] and words[from + kept..] == (old words)[from + kept..]
  claim words[to..to + kept] == with_top_flipped((old words)[from..from + kept])

  for i in 0..kept { words[to + i] = words[from + i] }

  words[to + kept - 1] ^= top_bit  // This adds the narrower bias.
}

// Finds the highest bit that differs from its number's sign.
fn bits_needed(words: [u64], width: Size) -> Size {
  proved require is_packed(words, width)
  claim result == most_bits(unpacked(words, width))

  var highest = 0, used: u64 = 0  // The highest word that's used so far, and which of its bits are.
  for index in 0..words.size / width {
    invariant 64 * highest + used.bit_width() == most_bits(unpacked(words[..width * index], width))

    number = words[width * index..][..width]
    (at, word) = leading_word(number, highest)
    prove (used | word).bit_width() == max(used.bit_width(), word.bit_width())
    (highest, used) = (at, if at > highest { word } else { used | word })
  }

  64 * highest + used.bit_width()
}

// Returns the place of the highest word that differs from the number's sign, and the bits that do.
// It looks no lower than `lowest`.
inline fn leading_word(number: [u64], lowest: Int) -> (Int, u64) {
  proved require 0 <= lowest < number.size
  claim lowest <= result.0 < number.size and (result.0 == lowest or result.1 != 0)
  claim signed_bits(unbiased(number)) <= 64 * result.0 + result.1.bit_width()
  claim result.1 == 0 or signed_bits(unbiased(number)) == 64 * result.0 + result.1.bit_width()

  top = number[number.size - 1]
  sign_fill = (top >> 63) -% 1
  prove sign_fill == if top < top_bit { u64.max_value() } else { 0 }
  var at = number.size - 1, word = top ^ top_bit ^ sign_fill
  while at > lowest and word == 0 {
    invariant lowest <= at < number.size and word == size_words(number)[at]

    at -= 1
    word = number[at] ^ sign_fill
  }

  proof value_of_size_words(number)
  proof bits_from_leading_word(size_words(number), at)
  (at, word)
}
