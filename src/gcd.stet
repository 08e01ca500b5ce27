// Greatest common divisors, by Lehmer's method. `big` has one too, but doesn't prove it, and every
// claim that a value is in lowest terms rests on this.

import big { Integer, power }
import ./integers { is_one }
import ./proofs/divisors {
  divisor_is_smaller, gcd_divides, gcd_ignores_signs, gcd_of, gcd_survives, twos_come_out,
}

internal fn gcd(a: Integer, b: Integer) -> Integer {
  claim result.value() == gcd_of(a.value(), b.value())
  claim terminates
  claim never panics except ["deep recursion"]

  proof gcd_ignores_signs(a.value(), b.value())
  if a.to_int() is some(p) and b.to_int() is some(q) and min(p, q) > Int.min_value() {
    return Integer.from_int(small_gcd(p, q))
  }

  proof gcd_divides(a.value(), b.value())
  if is_one(a) { return a }

  var x = a.abs(), y = b.abs()
  if x.compare(y) < 0 { swap(edit x, edit y) }
  while not y.is_zero() {
    invariant x.value() >= 0 and y.value() >= 0
    invariant gcd_of(x.value(), y.value()) == gcd_of(a.value(), b.value())
    decreases y.value()

    if x.to_int() is some(p) and y.to_int() is some(q) { return Integer.from_int(small_gcd(p, q)) }
    if leap(x, y) is some((p, q)) {
      (x, y) = (p, q)
    } else {
      division = x.magnitude.div_rem(y.magnitude) else never
      (x, y) = (y, division.remainder.to_integer())
    }
  }

  x
}

internal fn small_gcd(a: Int, b: Int) -> Int {
  require a > Int.min_value(), b > Int.min_value()
  claim result == gcd_of(a, b)

  proof gcd_ignores_signs(a, b)
  proof gcd_divides(a, b)

  // One division first saves many subtractions if the sizes differ.
  (smaller, larger) = (min(a.abs(), b.abs()), max(a.abs(), b.abs()))
  proof gcd_survives(larger, smaller, 0, 1, 1, 0)
  if smaller == 0 { larger } else { Int(word_gcd(u64(smaller), u64(larger % smaller))) }
}

// Stein's method, which only shifts and subtracts.
fn word_gcd(a: u64, b: u64) -> u64 {
  claim result == gcd_of(a, b)
  claim terminates
  claim never panics

  if a == 0 { return b }
  if b == 0 { return a }

  twos = min(a.trailing_zeros(), b.trailing_zeros())
  var x = odd_part(a), y = odd_part(b)
  proof twos_come_out(x, a.trailing_zeros(), y, b.trailing_zeros())
  while x != y {
    invariant x % 2 == 1 and y % 2 == 1 and gcd_of(a, b) == power(2, twos) * gcd_of(x, y)
    decreases x + y

    (smaller, gap) = (min(x, y), max(x, y) - min(x, y))
    proof gcd_survives(x, y, 1, 0, -1, 1)
    proof gcd_survives(x, y, 0, 1, 1, -1)
    (x, y) = (smaller, odd_part(gap))
    proof twos_come_out(x, 0, y, gap.trailing_zeros())
  }

  proof gcd_survives(x, 0, 1, 0, 1, 1)
  proof gcd_divides(a, b)
  proof divisor_is_smaller(gcd_of(a, b), a)
  proof big.power_of_two_is_shift(twos)
  x << twos
}

inline fn odd_part(n: u64) -> u64 {
  require n != 0
  claim result % 2 == 1 and result <= n and n == power(2, n.trailing_zeros()) * result

  proof big.power_of_two_is_shift(n.trailing_zeros())
  n >> n.trailing_zeros()
}

// Takes many of Euclid's steps at once, guessing their quotients from the leading bits. A wrong
// guess still keeps the divisors, so all that's checked is that the second number got smaller.
fn leap(x: Integer, y: Integer) -> (Integer, Integer)? {
  claim if result is some((p, q)) {
    p.value() >= 0
      and 0 <= q.value() < y.value()
      and gcd_of(p.value(), q.value()) == gcd_of(x.value(), y.value())
  }

  if y.magnitude.limbs.size < 2 { return none }
  dropped = max(max(x.magnitude.bit_length(), y.magnitude.bit_length()) - head_bits, 0)
  Steps { a, b, c, d } = steps_for(head(x, dropped), head(y, dropped))
  if c == 0 { return none }
  (p, q) = (x.mul_int(a).add(y.mul_int(b)), x.mul_int(c).add(y.mul_int(d)))
  proof gcd_survives(x.value(), y.value(), a, b, c, d)
  proof gcd_ignores_signs(p.value(), q.value())

  smaller = q.magnitude.to_integer()
  if smaller.compare(y) < 0 { (p.magnitude.to_integer(), smaller) } else { none }
}

// Returns the bits of n above the lowest `dropped`, without allocating as a shift would.
fn head(n: Integer, dropped: Size) -> i128 {
  (at, shift, limbs) = (dropped / 64, dropped % 64, n.magnitude.limbs[..])
  above = i128(limbs.get(at + 1) else 0) | (i128(limbs.get(at + 2) else 0) <<% 64)
  i128((limbs.get(at) else 0) >> shift) | (above <<% (64 - shift))
}

// Some of Euclid's steps, which take (x, y) to (ax + by, cx + dy).
type Steps { a: Int, b: Int, c: Int, d: Int }
  claim @a * @d - @b * @c == 1 or @a * @d - @b * @c == -1

// The steps use up about half of these bits, and then their factors nearly fill an Int.
const head_bits = 124

// Works in two rounds, each on the leading word, as dividing two words is slow.
fn steps_for(x: i128, y: i128) -> Steps {
  first = word_steps(x, y)
  second =
    word_steps(i128(first.a) *% x +% i128(first.b) *% y, i128(first.c) *% x +% i128(first.d) *% y)
  first.then(second) else first
}

fn word_steps(first: i128, second: i128) -> Steps {
  dropped = u64.wrap((first | second) >> 62).bit_width()
  var x = Int.wrap(first >> dropped), y = Int.wrap(second >> dropped), a = 1, b = 0, c = 0, d = 1
  while x >= 0 and y >= 1 << 32 {
    // Each step can be undone, so it loses no divisor.
    invariant a * d - b * c == 1 or a * d - b * c == -1
    decreases y

    next_c = Int.of(a - i128(x / y) * c) else break
    next_d = Int.of(b - i128(x / y) * d) else break
    (x, y, a, b, c, d) = (y, x % y, c, d, next_c, next_d)
  }

  Steps { a, b, c, d }
}

// Returns none if a factor would be too large.
fn Steps.then(self, next: Steps) -> Steps? {
  Steps {
    a: try dot(next.a, @a, next.b, @c),
    b: try dot(next.a, @b, next.b, @d),
    c: try dot(next.c, @a, next.d, @c),
    d: try dot(next.c, @b, next.d, @d),
  }
}

fn dot(a: Int, x: Int, b: Int, y: Int) -> Int? {
  (try a.checked_mul(x)).checked_add(try b.checked_mul(y))
}
