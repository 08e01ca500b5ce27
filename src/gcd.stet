// Greatest common divisors, by Lehmer's method. `big` has one too, but doesn't prove it, and every
// claim that a value is in lowest terms rests on this.

import big { Integer }
import ./divisors { divides_gcd, gcd_divides, gcd_ignores_signs, gcd_of, gcd_survives }
import ./integers { is_one }

internal fn gcd(a: Integer, b: Integer) -> Integer {
  claim result.value() == gcd_of(a.value(), b.value())
  claim terminates
  claim never panics except ["deep recursion"]

  proof gcd_ignores_signs(a.value(), b.value())
  if a.to_int() is some(p) and b.to_int() is some(q) and min(p, q) > Int.min_value() {
    return Integer.from_int(small_gcd(p, q))
  }

  proof gcd_divides(a.value(), b.value())
  if is_one(a) { return a }

  var x = a.abs(), y = b.abs()
  if x.compare(y) < 0 { swap(edit x, edit y) }
  while not y.is_zero() {
    invariant x.value() >= 0 and y.value() >= 0
    invariant gcd_of(x.value(), y.value()) == gcd_of(a.value(), b.value())
    decreases y.value()

    if x.to_int() is some(p) and y.to_int() is some(q) { return Integer.from_int(small_gcd(p, q)) }
    if leap(x, y) is some((p, q)) {
      (x, y) = (p, q)
    } else {
      division = x.magnitude.div_rem(y.magnitude) else never
      (x, y) = (y, division.remainder.to_integer())
    }
  }

  x
}

internal fn small_gcd(a: Int, b: Int) -> Int {
  require a > Int.min_value(), b > Int.min_value()
  claim result == gcd_of(a, b)

  common = a.gcd(b)
  proof if a != 0 or b != 0 {
    gcd_divides(a, b)
    divides_gcd(common, a, b)
  }

  common
}

// Takes many of Euclid's steps at once, guessing their quotients from the leading bits. A wrong
// guess still keeps the divisors, so all that's checked is that the second number got smaller.
fn leap(x: Integer, y: Integer) -> (Integer, Integer)? {
  claim if result is some((p, q)) {
    p.value() >= 0
      and 0 <= q.value() < y.value()
      and gcd_of(p.value(), q.value()) == gcd_of(x.value(), y.value())
  }

  if y.magnitude.limbs.size < 2 { return none }
  dropped = max(max(x.magnitude.bit_length(), y.magnitude.bit_length()) - head_bits, 0)
  Steps { a, b, c, d } = steps_for(try x.shr(dropped).to_i128(), try y.shr(dropped).to_i128())
  if c == 0 { return none }
  (p, q) = (x.mul_int(a).add(y.mul_int(b)), x.mul_int(c).add(y.mul_int(d)))
  proof gcd_survives(x.value(), y.value(), a, b, c, d)
  proof gcd_ignores_signs(p.value(), q.value())

  smaller = q.magnitude.to_integer()
  if smaller.compare(y) < 0 { (p.magnitude.to_integer(), smaller) } else { none }
}

// Some of Euclid's steps, which take (x, y) to (ax + by, cx + dy).
type Steps { a: Int, b: Int, c: Int, d: Int }
  claim @a * @d - @b * @c == 1 or @a * @d - @b * @c == -1

// The steps use up about half of these bits, and then their factors nearly fill an Int.
const head_bits = 124

// Works in two rounds, each on the leading word, as dividing two words is slow.
fn steps_for(x: i128, y: i128) -> Steps {
  first = word_steps(x, y)
  second =
    word_steps(i128(first.a) *% x +% i128(first.b) *% y, i128(first.c) *% x +% i128(first.d) *% y)
  first.then(second) else first
}

fn word_steps(first: i128, second: i128) -> Steps {
  dropped = u64.wrap((first | second) >> 62).bit_width()
  var x = Int.wrap(first >> dropped), y = Int.wrap(second >> dropped), a = 1, b = 0, c = 0, d = 1
  while x >= 0 and y >= 1 << 32 {
    // Each step can be undone, so it loses no divisor.
    invariant a * d - b * c == 1 or a * d - b * c == -1
    decreases y

    next_c = Int.of(a - i128(x / y) * c) else break
    next_d = Int.of(b - i128(x / y) * d) else break
    (x, y, a, b, c, d) = (y, x % y, c, d, next_c, next_d)
  }

  Steps { a, b, c, d }
}

// Returns none if a factor would be too large.
fn Steps.then(self, next: Steps) -> Steps? {
  Steps {
    a: try dot(next.a, @a, next.b, @c),
    b: try dot(next.a, @b, next.b, @d),
    c: try dot(next.c, @a, next.d, @c),
    d: try dot(next.c, @b, next.d, @d),
  }
}

fn dot(a: Int, x: Int, b: Int, y: Int) -> Int? {
  (try a.checked_mul(x)).checked_add(try b.checked_mul(y))
}
