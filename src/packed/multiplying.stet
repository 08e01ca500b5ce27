// Applies a rotation's or a motion's integers to every pair.

part of packed

// If both factors have about this many words, `big` saves more time than unpacking costs.
const long_factor = 32

// The numerators of where the map takes the whole point (x, y).
internal spec fn product_of(map: Matrix, x: Int, y: Int) -> Complex {
  map.image(Complex { x, y, w: 1 })
}

// Whether each pair in `products` is where the map takes the one in `numbers`.
internal spec fn are_products(products: [Int], numbers: [Int], map: Matrix) -> Bool {
  products.size <= numbers.size and every i in 0..products.size / 2 {
    products[2 * i] == product_of(map, numbers[2 * i], numbers[2 * i + 1]).x
      and products[2 * i + 1] == product_of(map, numbers[2 * i], numbers[2 * i + 1]).y
  }
}

// Mirrors, multiplies and adds to each pair as the map says, in one pass.
internal fn Pairs.transformed(self, map: Affine) -> Pairs {
  claim result.numbers().size == @numbers().size
  claim are_products(result.numbers(), @numbers(), map.over(1))

  width = width_for(@bits)
  factor_width = max(map.a.magnitude.limbs.size, map.b.magnitude.limbs.size)
  if min(width, factor_width) >= long_factor { return @transformed_unpacked(map) }

  turned_bits = @bits + map.a.magnitude.add(map.b.magnitude).bit_length()
  added_bits = max(map.x.magnitude.bit_length(), map.y.magnitude.bit_length())
  out_width =
    width_for(if added_bits == 0 { turned_bits } else { max(turned_bits, added_bits) + 1 })
  multiplier = Multiplier(map, width, out_width)
  var out = List<u64>.filled(2 * out_width * @size(), 0)

  // Each of the commonest sizes gets its own copy of the loop, which the compiler unrolls.
  match (width, multiplier.a.size, out_width) {
    (1, 1, 1) => multiplier.apply(@words, edit out, 1, 1, 1)
    (1, 1, 2) => multiplier.apply(@words, edit out, 1, 1, 2)
    (2, 1, 2) => multiplier.apply(@words, edit out, 2, 1, 2)
    else => multiplier.apply(@words, edit out, width, multiplier.a.size, out_width)
  }

  trimmed(out, out_width)
}

// Applies the map to each pair with `big`'s arithmetic, which is faster for long numbers.
fn Pairs.transformed_unpacked(self, map: Affine) -> Pairs {
  claim result.numbers().size == @numbers().size
  claim are_products(result.numbers(), @numbers(), map.over(1))

  Pairs(List.filled_by(@size(), index => {
    (x, y) = @at(index)
    map.apply(x, y, one())
  }))
}

// A map, ready for the inner loop. `a` and `b` are magnitudes of the same width. To multiply by a
// negative one, the loop flips the other number's bits, with a mask of all ones, and each of the
// four products has its own mask. The biases and the flips make each result wrong by a constant.
// Its offset cancels that, and adds what the map adds.
type Multiplier {
  map: ProofOnly<Matrix>,
  a: List<u64>,
  b: List<u64>,
  ax_flip: u64,
  bx_flip: u64,
  ay_flip: u64,
  by_flip: u64,
  x_offset: List<u64>,
  y_offset: List<u64>,
}

spec fn Multiplier.is_for(self, width: Int, factor_width: Int, out_width: Int) -> Bool {
  x_excess = excess_of(@a, @ax_flip, width) + excess_of(@b, @by_flip, width)
  y_excess = excess_of(@b, @bx_flip, width) + excess_of(@a, @ay_flip, width)
  width > 0
    and out_width > 0
    and @a.size == factor_width
    and @b.size == factor_width
    and is_factor(@a, @ax_flip, @map.a)
    and is_factor(@b, @bx_flip, @map.b)
    and is_factor(@a, @ay_flip, if @map.mirrors { -@map.a } else { @map.a })
    and is_factor(@b, @by_flip, if @map.mirrors { @map.b } else { -@map.b })
    and is_offset(@x_offset, x_excess - @map.x, out_width)
    and is_offset(@y_offset, y_excess - @map.y, out_width)
}

// Whether `out_width` words hold the products of any numbers of that many bits.
spec fn has_room(map: Matrix, bits: Int, out_width: Int) -> Bool {
  turned_bits = bits + bit_size(max(map.a, -map.a) + max(map.b, -map.b))
  added_bits = max(bit_size(max(map.x, -map.x)), bit_size(max(map.y, -map.y)))
  max(turned_bits, added_bits) + min(added_bits, 1) < 64 * out_width
}

fn Multiplier.new(map: Affine, width: Size, out_width: Size) -> Multiplier {
  proved require width > 0, out_width > 0
  claim result.map == map.over(1) and result.is_for(width, result.a.size, out_width)

  (a, b) = (map.a, map.b)
  (flips_ay, flips_by) = (a.negative != map.mirrors, b.negative == map.mirrors)
  unflipped = bias(out_width).sub(a.magnitude.add(b.magnitude).to_integer().mul(bias(width)))
  x_offset = after_flip(after_flip(unflipped.add(map.x), a, a.negative), b, flips_by)
  y_offset = after_flip(after_flip(unflipped.add(map.y), b, b.negative), a, flips_ay)
  factor_width = max(a.magnitude.limbs.size, b.magnitude.limbs.size)
  Multiplier {
    map: proof_only(map.over(1)),
    a: padded(a.magnitude, factor_width),
    b: padded(b.magnitude, factor_width),
    ax_flip: mask_for(a.negative),
    bx_flip: mask_for(b.negative),
    ay_flip: mask_for(flips_ay),
    by_flip: mask_for(flips_by),
    x_offset: low_words(x_offset, out_width),
    y_offset: low_words(y_offset, out_width),
  }
}

fn mask_for(is_flipped: Bool) -> u64 {
  if is_flipped { u64.max_value() } else { 0 }
}

// Flipping n gives -n - 1 and not -n, so the offset makes up for one of the factor.
fn after_flip(take offset: Integer, factor: Integer, is_flipped: Bool) -> Integer {
  claim result.value() == (old offset).value() + factor.magnitude.value() * Int(is_flipped)

  if not is_flipped {
    offset
  } else if factor.negative {
    offset.sub(factor)
  } else {
    offset.add(factor)
  }
}

inline fn Multiplier.apply(
  self,
  words: [u64],
  edit out: [u64],
  width: Size,
  factor_width: Size,
  out_width: Size,
) {
  spec numbers = unpacked(words, width)
  proved require @is_for(width, factor_width, out_width),
    has_room(@map, most_bits(numbers), out_width)
  proved require is_packed(words, width), out.size == out_width * numbers.size
  claim unpacked(out, out_width).size == numbers.size
  claim are_products(unpacked(out, out_width), numbers, @map)

  proof division_is_unique(words.size, 2 * width, numbers.size / 2, 0)
  for index in 0..words.size / (2 * width) {
    spec done = unpacked(out[..2 * out_width * index], out_width)

    invariant done.size == 2 * index and are_products(done, numbers, @map)

    spec before = out
    pair = words[2 * width * index..][..2 * width]
    proof pair_at(words, width, index, pair)
    proof product_fits(
      @map,
      numbers[2 * index],
      numbers[2 * index + 1],
      most_bits(numbers),
      out_width,
    )
    @multiply(
      pair,
      edit out[2 * out_width * index..][..2 * out_width],
      width,
      factor_width,
      out_width,
    )
    proof one_more_pair(before, out, out_width, 2 * out_width * index)
  }
}

// Works out both results a column of partial products at a time, so each word is written only once.
inline fn Multiplier.multiply(
  self,
  pair: [u64],
  edit product: [u64],
  width: Size,
  factor_width: Size,
  out_width: Size,
) {
  spec new_x = product_of(@map, unbiased(pair[..width]), unbiased(pair[width..])).x
  spec new_y = product_of(@map, unbiased(pair[..width]), unbiased(pair[width..])).y
  proved require @is_for(width, factor_width, out_width),
    pair.size == 2 * width,
    product.size == 2 * out_width
  proved require fits_in(new_x, out_width), fits_in(new_y, out_width)
  claim unbiased(product[..out_width]) == new_x and unbiased(product[out_width..]) == new_y

  spec xs = @x_sum(pair)
  spec ys = @y_sum(pair)
  proof sum_starts(xs)
  proof sum_starts(ys)
  (x_offset, y_offset) = (@x_offset[..out_width], @y_offset[..out_width])
  var x_sum = Column {}, y_sum = Column {}
  for column in 0..out_width {
    invariant xs.begins_with(product[..column], x_sum.value())

    spec before = product
    spec carries = (x_sum.value(), y_sum.value())
    x_sum.add(0, x_offset[column])
    y_sum.add(0, y_offset[column])
    @add_column(pair, column, edit x_sum, edit y_sum, width, factor_width)
    product[column] = x_sum.take_word()
    product[out_width + column] = y_sum.take_word()

    proof sum_steps(xs, before[..column], carries.0, product[column], x_sum.value())
    proof sum_steps(
      ys,
      before[out_width..out_width + column],
      carries.1,
      product[out_width + column],
      y_sum.value(),
    )
  }

  proof sum_ends(
    xs,
    pair[..width],
    @ax_flip,
    pair[width..],
    @by_flip,
    @map.x,
    product[..out_width],
    x_sum.value(),
  )
  proof sum_ends(
    ys,
    pair[..width],
    @bx_flip,
    pair[width..],
    @ay_flip,
    @map.y,
    product[out_width..],
    y_sum.value(),
  )
}

inline fn Multiplier.add_column(
  self,
  pair: [u64],
  column: Size,
  edit x_sum: Column,
  edit y_sum: Column,
  width: Size,
  factor_width: Size,
) {
  spec xs = @x_sum(pair)
  spec ys = @y_sum(pair)
  proved require pair.size == 2 * width, @a.size == factor_width, @b.size == factor_width
  proved require x_sum.high <= 1, y_sum.high <= 1
  claim x_sum.value() == (old x_sum).value() + xs.products(column, width)
  claim y_sum.value() == (old y_sum).value() + ys.products(column, width)

  proof sum_column_bounds(xs, column)
  (a, b) = (@a[..factor_width], @b[..factor_width])
  for i in max(column + 1 - factor_width, 0)..min(column + 1, width) {
    invariant x_sum.value() == (old x_sum).value() + xs.products(column, i)
    invariant y_sum.value() == (old y_sum).value() + ys.products(column, i)

    (x, y) = (pair[i], pair[width + i])
    proof sum_column_grows(xs, column, i)
    proof sum_column_grows(ys, column, i)
    x_sum.add_product(a[column - i], x ^ @ax_flip)
    x_sum.add_product(b[column - i], y ^ @by_flip)
    y_sum.add_product(b[column - i], x ^ @bx_flip)
    y_sum.add_product(a[column - i], y ^ @ay_flip)
  }
}

// Returns n modulo 2^(64 width).
fn low_words(n: Integer, width: Size) -> List<u64> {
  claim result.size == width and divides(place(width), limbs_value(result) - n.value())

  above = n.shr(64 * width)
  words = n.sub(above.shl(64 * width)).magnitude.low_limbs(width)
  proof low_words_are_congruent(n.value(), above.value(), width, words)
  words
}

// Returns n's words, with zeros on top.
fn padded(n: Nat, width: Size) -> List<u64> {
  proved require n.limbs.size <= width
  claim result.size == width and limbs_value(result) == n.value()

  proof big.value_upper_bound(n.limbs)
  proof padding_keeps_value(n.value(), n.limbs.size, width)
  n.low_limbs(width)
}
