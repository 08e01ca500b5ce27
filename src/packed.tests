import ./integers { zero }
import ./samples { Wide }

fn integers(pairs: [(Wide, Wide)]) -> List<(Integer, Integer)> {
  pairs.map(((x, y)) => (x.integer(), y.integer()))
}

fn Pairs.list(self) -> List<(Integer, Integer)> { List.filled_by(@size(), i => @at(i)) }

fn maps_plainly(pairs: [(Integer, Integer)], map: Affine) -> Bool {
  plain = pairs.map(((x, given_y)) => {
    y = if map.mirrors { given_y.neg() } else { given_y }
    (map.a.mul(x).sub(map.b.mul(y)).add(map.x), map.b.mul(x).add(map.a.mul(y)).add(map.y))
  })

  product = Pairs(pairs).transformed(map)
  product.list() == plain
    and product == Pairs(plain)
    and Pairs(pairs).transformed_unpacked(map) == product
}

fn multiplies_plainly(pairs: [(Integer, Integer)], a: Integer, b: Integer) -> Bool {
  [false, true].all(mirrors => maps_plainly(pairs, Affine { mirrors, a, b, x: zero(), y: zero() }))
}

// The numbers on each side of 2^bits and of -2^bits.
fn edges(bits: Size) -> List<Integer> {
  power = one().shl(bits)
  [power.sub_int(1), power, power.neg(), power.neg().sub_int(1)]
}

test "pairs read back as they were packed" (pairs: List<(Wide, Wide)>) {
  expect Pairs(integers(pairs)).list() == integers(pairs)
}

test "Ints are packed as big integers are" (pairs: List<(Int, Int)>) {
  expect Pairs.from_ints(pairs)
    == Pairs(pairs.map(((x, y)) => (Integer.from_int(x), Integer.from_int(y))))
}

test "a number takes no more words than it needs" {
  width = each(1..=3)
  expect edges(64 * width - 1).map(n => Pairs([(n, one())]).words.size / 2)
    == [width, width + 1, width, width + 1]
}

test "multiplying agrees with big integers" (pairs: List<(Wide, Wide)>, a: Wide, b: Wide) {
  expect multiplies_plainly(integers(pairs), a.integer(), b.integer())
}

test "the largest products of each width don't overflow" {
  (bits, factor_bits) = (each(0, 31, 62, 63, 64, 126, 127, 191), each(0, 1, 31, 32, 63, 64, 128))
  for x in edges(bits) {
    for a in edges(factor_bits) {
      for b in edges(factor_bits) { expect multiplies_plainly([(x, x), (x, x.bit_not())], a, b) }
    }
  }
}

test "mirroring and adding agree with big integers" (
  pairs: List<(Wide, Wide)>,
  mirrors: Bool,
  a: Wide,
  b: Wide,
  x: Wide,
  y: Wide,
) {
  map = Affine { mirrors, a: a.integer(), b: b.integer(), x: x.integer(), y: y.integer() }
  expect maps_plainly(integers(pairs), map)
}

test "the largest sums of each width don't overflow" {
  (bits, added_bits) = (each(0, 61, 62, 63, 125, 126), each(0, 62, 63, 64, 126, 127, 128, 191))
  for n in edges(bits) {
    for added in edges(added_bits) {
      for a in edges(0) {
        map = Affine { mirrors: false, a, b: zero(), x: added, y: one() }
        expect maps_plainly([(n, n)], map)
        expect maps_plainly([(n, n)], Affine { ..map, mirrors: true, x: zero(), y: added })
      }
    }
  }
}

test "multiplying is the same on each side of where numbers count as long" {
  (words, factor_words) = (long_factor + each(-1, 0, 40), long_factor + each(-1, 0, 40))
  numbers = edges(64 * words - 1)
  for a in edges(64 * factor_words) {
    map = Affine { mirrors: a.negative, a, b: a.shr(1).bit_not(), x: a.mul(a), y: one().neg() }
    expect maps_plainly(numbers.map(n => (n, n.shr(70))) + [(zero(), one())], map)
  }
}

// The divisor is odd, or is a power of two that fits in a word.
fn divides_plainly(pairs: [(Integer, Integer)], divisor: Integer) -> Bool {
  plain = pairs.map(((x, y)) => {
    (p, q) = (try x.div_rem_floor(divisor), try y.div_rem_floor(divisor))
    if p.remainder.is_zero() and q.remainder.is_zero() {
      some((p.quotient, q.quotient))
    } else {
      none
    }
  })

  var packed = Pairs(pairs), unpacked = Pairs(pairs)
  twos = divisor.magnitude.trailing_zeros() else panic("the divisor isn't zero")
  refusal = if twos == 0 { packed.try_divide_odd(divisor) } else { packed.try_shift(twos) }
  refusal == plain.find_where(pair => pair is none)
    and unpacked.try_divide_unpacked(divisor) == refusal
    and unpacked == packed
    and packed == if refusal is none { Pairs(plain.filter_map(pair => pair)) } else { Pairs(pairs) }
}

test "dividing agrees with big integers" (pairs: List<(Wide, Wide)>, n: Wide, stray: Wide) {
  divisor = n.integer().abs().bit_or(one())
  multiples = integers(pairs).map(((x, y)) => (x.mul(divisor), y.mul(divisor)))
  expect divides_plainly(multiples, divisor)
  expect divides_plainly(multiples + [(zero(), stray.integer())], divisor)
}

// The low words of these look just like a multiple's.
test "a number that's only a multiple after wrapping isn't divided" {
  (divisor_bits, step) = (each(2, 3, 61, 62, 63, 64, 65, 127), each(-1, 1))
  divisor = one().shl(divisor_bits).add_int(step)
  for quotient_bits in 0..70 {
    for quotient in edges(quotient_bits) {
      for wrap in [
        zero(),
        one().shl(64),
        one().shl(64).neg(),
        one().shl(128),
        one().shl(128).neg(),
      ] {
        expect divides_plainly([(quotient.mul(divisor).add(wrap), zero())], divisor)
      }
    }
  }
}

test "shifting agrees with big integers" (pairs: List<(Wide, Wide)>, n: u8, stray: Wide) {
  divisor = one().shl(1 + n % 63)
  multiples = integers(pairs).map(((x, y)) => (x.mul(divisor), y.mul(divisor)))
  expect divides_plainly(multiples, divisor)
  expect divides_plainly(multiples + [(zero(), stray.integer())], divisor)
}

test "shifting is exact at the edge of each width" {
  divisor = one().shl(each(1, 2, 62, 63))
  for bits in 0..200 {
    for n in edges(bits) { expect divides_plainly([(n, zero())], divisor) }
  }
}

fn cancels_plainly(pairs: [(Integer, Integer)], multiple: Integer) -> Bool {
  var common = multiple, packed = Pairs(pairs)
  for (x, y) in pairs {
    common = common.magnitude.gcd(x.magnitude).gcd(y.magnitude).to_integer()
  }

  packed.cancel(multiple) == common
    and packed.list().map(((x, y)) => (x.mul(common), y.mul(common))) == pairs
}

test "canceling finds any factor, odd or even" (pairs: List<(Wide, Wide)>, n: Wide, twos: u8) {
  factor = n.integer().abs().add_int(1).shl(twos)
  multiples = integers(pairs).map(((x, y)) => (x.mul(factor), y.mul(factor)))
  expect cancels_plainly(multiples, factor.mul_int(each(1, 360)))
}

test "canceling corrects its guess as often as later pairs spoil it" {
  (base, run) = (Integer.from_int(each(2, 3, 10)), each(1, 17, 100))
  pairs = List.filled_by(6 * run, i => (zero(), base.pow(30 * (6 - i / run))))
  expect cancels_plainly(pairs, base.pow(200))
}

test "canceling finds a long factor, odd or even, whatever the last pair leaves of it" (
  pairs: List<(Wide, Wide)>,
  stray: Wide,
  threes: u8,
  twos: u8,
) {
  factor = Integer.from_int(3).pow(8 * Int(threes)).shl(8 * Int(twos))
  multiples = integers(pairs).map(((x, y)) => (x.mul(factor), y.mul(factor)))
  misleading = List.filled(20, (factor.neg(), zero())) + multiples
  for last in [zero(), factor.shr(1), stray.integer()] {
    expect cancels_plainly(misleading + [(factor, last)], factor.mul_int(360))
  }
}
