// Why the words that `Multiplier` writes are the complex products.

part of packed

// One of a product's two results, as the loop sees it: offset + a u + b v.
spec data Sum { offset: [u64], a: [u64], u: [u64], b: [u64], v: [u64] }

spec fn Sum.total(self) -> Int {
  limbs_value(@offset) + limbs_value(@a) * limbs_value(@u) + limbs_value(@b) * limbs_value(@v)
}

spec fn Sum.products(self, column: Int, count: Int) -> Int {
  in_column(@a, @u, column, count) + in_column(@b, @v, column, count)
}

spec fn Sum.left(self, column: Int) -> Int {
  shifted(@offset, column)
    + from_column(@a, @u, column, @u.size)
    + from_column(@b, @v, column, @v.size)
}

// Whether these are the sum's lowest words, and that's the carry out of them.
spec fn Sum.begins_with(self, words: [u64], carry: Int) -> Bool {
  opaque
  @total() == limbs_value(words) + place(words.size) * (carry + @left(words.size))
}

spec fn Multiplier.x_sum(self, pair: [u64]) -> Sum {
  (x, y) = (pair[..pair.size / 2], pair[pair.size / 2..])
  Sum { offset: @x_offset, a: @a, u: flipped(x, @ax_flip), b: @b, v: flipped(y, @by_flip) }
}

spec fn Multiplier.y_sum(self, pair: [u64]) -> Sum {
  (x, y) = (pair[..pair.size / 2], pair[pair.size / 2..])
  Sum { offset: @y_offset, a: @b, u: flipped(x, @bx_flip), b: @a, v: flipped(y, @ay_flip) }
}

proof fn sum_starts(sum: Sum) {
  claim sum.begins_with([], 0)

  columns_make_product(sum.a, sum.u, sum.u.size)
}

proof fn sum_column_bounds(sum: Sum, column: Int) {
  spec start = max(column + 1 - sum.a.size, 0)
  spec end = min(column + 1, sum.u.size)

  require column >= 0, sum.a.size == sum.b.size, sum.u.size == sum.v.size

  claim sum.products(column, start) == 0
  claim sum.products(column, max(start, end)) == sum.products(column, sum.u.size)

  column_ends(sum.a, sum.u, column, max(start, end))
}

proof fn sum_column_grows(sum: Sum, column: Int, i: Int) {
  require sum.a.size == sum.b.size,
    sum.u.size == sum.v.size,
    0 <= i < sum.u.size,
    0 <= column - i < sum.a.size
  claim sum.products(column, i + 1)
    == sum.products(column, i) + sum.a[column - i] * sum.u[i] + sum.b[column - i] * sum.v[i]
}

proof fn sum_steps(sum: Sum, words: [u64], carry: Int, word: u64, next: Int) {
  require sum.begins_with(words, carry), sum.u.size == sum.v.size
  require word + (1 << 64) * next
    == carry + digit(sum.offset, words.size) + sum.products(words.size, sum.u.size)
  claim sum.begins_with(words + [word], next)

  column = words.size
  next_column(sum.a, sum.u, column, sum.u.size)
  prove carry + sum.left(column) == word + (1 << 64) * (next + sum.left(column + 1))
  big.value_after_push(words, word)
  next_place(column)
}

// The factor that a magnitude stands for, when the other number is flipped by this mask.
spec fn signed(magnitude: [u64], mask: u64) -> Int {
  if mask == 0 { limbs_value(magnitude) } else { -limbs_value(magnitude) }
}

spec fn is_factor(magnitude: [u64], mask: u64, factor: Int) -> Bool {
  is_mask(mask) and signed(magnitude, mask) == factor
}

spec fn excess_of(magnitude: [u64], mask: u64, width: Int) -> Int {
  limbs_value(magnitude) * (bias_of(width) - Int(mask != 0))
}

spec fn is_offset(offset: [u64], excess: Int, out_width: Int) -> Bool {
  offset.size == out_width
    and divides(place(out_width), limbs_value(offset) - (bias_of(out_width) - excess))
}

proof fn flipped_product(magnitude: [u64], number: [u64], mask: u64) {
  require is_mask(mask), number.size > 0
  claim limbs_value(magnitude) * limbs_value(flipped(number, mask))
    == signed(magnitude, mask) * unbiased(number) + excess_of(magnitude, mask, number.size)

  value_of_flipped(number, mask)
  bias_is_half(number.size)
}

proof fn sum_ends(
  sum: Sum,
  x: [u64],
  x_mask: u64,
  y: [u64],
  y_mask: u64,
  added: Int,
  words: [u64],
  carry: Int,
) {
  spec exact = signed(sum.a, x_mask) * unbiased(x) + signed(sum.b, y_mask) * unbiased(y) + added
  spec excess = excess_of(sum.a, x_mask, x.size) + excess_of(sum.b, y_mask, x.size) - added

  require is_mask(x_mask), is_mask(y_mask), x.size > 0, y.size == x.size, words.size > 0
  require sum.u == flipped(x, x_mask), sum.v == flipped(y, y_mask), sum.begins_with(words, carry)
  require is_offset(sum.offset, excess, words.size), fits_in(exact, words.size)

  claim unbiased(words) == exact

  flipped_product(sum.a, x, x_mask)
  flipped_product(sum.b, y, y_mask)
  error = limbs_value(sum.offset) - (bias_of(words.size) - excess)
  unbiased_fits(words)
  congruent_numbers_agree(
    unbiased(words),
    exact,
    words.size,
    cofactor(error, place(words.size)) - carry - sum.left(words.size),
  )
}

proof fn product_fits(map: Matrix, x: Int, y: Int, bits: Int, width: Int) {
  require signed_bits(x) <= bits, signed_bits(y) <= bits, has_room(map, bits, width)
  claim fits_in(product_of(map, x, y).x, width) and fits_in(product_of(map, x, y).y, width)

  (a, b, limit) = (map.a, map.b, power(2, bits))
  size = max(a, -a) + max(b, -b)
  big.bit_size_upper_bound(max(x, -x - 1))
  big.bit_size_upper_bound(max(y, -y - 1))
  big.power_of_two_is_monotonic(signed_bits(x), bits)
  product_size(a, x, limit)
  product_size(a, y, limit)
  product_size(b, x, limit)
  product_size(b, y, limit)
  big.exponents_add(2, bit_size(size), bits)
  big.power_of_two_is_monotonic(bit_size(size) + bits, 64 * width - 1)
  bias_is_half(width)

  turned = power(2, bit_size(size) + bits)
  prove size * limit < turned

  // If anything is added, both terms are under half of what fits.
  (added_x, added_y) = (max(map.x, -map.x), max(map.y, -map.y))
  big.bit_size_upper_bound(added_x)
  big.bit_size_upper_bound(added_y)
  if map.x != 0 or map.y != 0 {
    big.power_of_two_is_monotonic(bit_size(size) + bits, 64 * width - 2)
    big.power_of_two_is_monotonic(bit_size(added_x), 64 * width - 2)
    big.power_of_two_is_monotonic(bit_size(added_y), 64 * width - 2)
  }
}

proof fn product_size(a: Int, x: Int, limit: Int) {
  require -limit <= x <= limit
  claim -max(a, -a) * limit <= a * x <= max(a, -a) * limit
}

proof fn low_words_are_congruent(n: Int, above: Int, width: Int, words: [u64]) {
  spec rest = n - above * power(2, 64 * width)

  require width >= 0,
    0 <= rest < power(2, 64 * width),
    limbs_value(words) == rest % pow256(8 * width)

  claim divides(place(width), limbs_value(words) - n)

  next_place(width)
}

proof fn padding_keeps_value(n: Int, limbs: Int, width: Int) {
  require 0 <= limbs <= width, 0 <= n < place(limbs)
  claim n % pow256(8 * width) == n

  next_place(limbs)
}

proof fn one_more_pair(before: [u64], after: [u64], width: Int, at: Int) {
  spec pair = after[at..][..2 * width]

  require width > 0,
    before.size == after.size,
    0 <= at <= after.size - 2 * width,
    after[..at] == before[..at]

  claim unpacked(after[..at + 2 * width], width)
    == unpacked(before[..at], width) + [unbiased(pair[..width]), unbiased(pair[width..])]
}
