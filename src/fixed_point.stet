// Bounds on π and on tangents, in fixed point with as many words as are needed.
//
// With `bits` fractional bits, the integer n stands for n / 2^bits, and a *unit* is 1 / 2^bits.
// Every rounding goes outward, so the real number is always between its bounds.

import big { Integer }
import ./integers { divide, one, zero }

internal data Bounds { low: Integer, high: Integer }

fn Bounds.around(middle: Integer, slack: Int) -> Bounds {
  Bounds { low: middle.sub_int(slack), high: middle.add_int(slack) }
}

internal fn Bounds.neg(self) -> Bounds { Bounds { low: @high.neg(), high: @low.neg() } }

internal fn Bounds.sub(self, other: Bounds) -> Bounds {
  Bounds { low: @low.sub(other.high), high: @high.sub(other.low) }
}

internal fn Bounds.mul(self, factor: Integer) -> Bounds {
  (a, b) = (@low.mul(factor), @high.mul(factor))
  if factor.negative { Bounds { low: b, high: a } } else { Bounds { low: a, high: b } }
}

internal fn Bounds.div(self, divisor: Integer) -> Bounds {
  require divisor.sign() > 0

  Bounds { low: divide(@low, divisor, :floor), high: divide(@high, divisor, :ceiling) }
}

// Drops the lowest `count` fractional bits.
internal fn Bounds.shr(self, count: Size) -> Bounds {
  Bounds { low: @low.shr(count), high: @high.neg().shr(count).neg() }
}

// The build works out this much of π, which serves tolerances down to about 10^-570.
const stored_bits = 2048
const stored_pi: Bounds = compute_pi(stored_bits)

// Returns bounds on π that are at most two units apart.
internal fn pi(bits: Size) -> Bounds {
  if bits <= stored_bits { stored_pi.shr(stored_bits - bits) } else { compute_pi(bits) }
}

// Machin's formula says that π = 16 atan(1/5) - 4 atan(1/239).
fn compute_pi(bits: Size) -> Bounds {
  // The series' errors add up to about 8 units for each bit, and the guard bits absorb those.
  guard = u64(bits).bit_width() + 8
  first = arctangent_of_inverse(5, bits + guard).mul(Integer.from_int(16))
  second = arctangent_of_inverse(239, bits + guard).mul(Integer.from_int(4))
  first.sub(second).shr(guard)
}

// atan(1/n) = 1/n - 1/(3 n³) + 1/(5 n⁵) - …
fn arctangent_of_inverse(n: u8, bits: Size) -> Bounds {
  require n >= 2

  square = Integer.from_int(Int(n) * n)
  var power = divide(one().shl(bits), Integer.from_int(n), :floor), sum = zero(), count = 0
  while not power.is_zero() {
    term = divide(power, Integer.from_int(2 * count + 1), :floor)
    sum = if count % 2 == 0 { sum.add(term) } else { sum.sub(term) }
    power = divide(power, square, :floor)
    count += 1
  }

  // Rounding down at each division is the same as rounding down once, so a term is off by less than
  // a unit. The terms that were left out alternate and shrink, and the first is under a unit too.
  Bounds.around(sum, count + 1)
}

// Returns bounds on tan(x), for an x from 0 to 1.
internal fn tangent(x: Integer, bits: Size) -> Bounds {
  require bits >= 8, not x.negative, x.compare(one().shl(bits)) <= 0

  (sin, cos) = sine_and_cosine(x, bits)

  // The cosine is over a half. If the sine's lower bound is negative, so is the tangent's, which is
  // still right.
  Bounds {
    low: divide(sin.low.shl(bits), cos.high, :floor),
    high: divide(sin.high.shl(bits), cos.low, :ceiling),
  }
}

// Sums both Taylor series at once, as they take turns at the terms x^k / k!.
fn sine_and_cosine(x: Integer, bits: Size) -> (Bounds, Bounds) {
  var term = one().shl(bits), sin = zero(), cos = zero(), k = 0
  while not term.is_zero() {
    match k % 4 {
      0 => cos = cos.add(term)
      1 => sin = sin.add(term)
      2 => cos = cos.sub(term)
      else => sin = sin.sub(term)
    }

    k += 1
    term = divide(term.mul(x).shr(bits), Integer.from_int(k), :floor)
  }

  // As x is at most 1, a term inherits at most 1/k of the error before it, and its rounding adds
  // under a unit, so it's off by less than 2. That goes for the term that came out as zero too, and
  // the rest of an alternating series is smaller than its first term.
  (Bounds.around(sin, 2 * k), Bounds.around(cos, 2 * k))
}
