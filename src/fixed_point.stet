// Bounds on π and on tangents, in fixed point with as many words as are needed.
//
// With `bits` fractional bits, the integer n stands for n / 2^bits, and a *unit* is 1 / 2^bits.
// Every rounding goes outward, so the real number is always between its bounds.

part proofs/fixed_point, proofs/tangent

import big { Integer, power }
import ./integers { divide, one, sign_follows_value, zero }
import ./proofs/growth { sine_grows }
import ./proofs/ratio {
  Range, Ratio, has_in_wider, has_multiple, has_sum, order_is_transitive, range, ranges_meet, ratio,
  scaling_keeps_order, sign_of_factor,
}
import ./proofs/series {
  Far, Series, has_far_sum, has_next_sum, machin_encloses, sine_and_cosine_sizes, taylor_term,
}

internal data Bounds { low: Integer, high: Integer }

// The numbers that these bounds stand for.
internal spec fn Bounds.at(self, bits: Int) -> Range {
  range(@low.value(), @high.value(), power(2, bits))
}

internal spec fn Bounds.width(self) -> Int { @high.value() - @low.value() }

internal spec fn Bounds.is_within_one(self, bits: Int) -> Bool {
  -power(2, bits) <= @low.value() and @high.value() <= power(2, bits)
}

internal spec fn Bounds.is_product(self, other: Bounds, factor: Int) -> Bool {
  (p, q) = (other.low.value() * factor, other.high.value() * factor)
  @low.value() == min(p, q) and @high.value() == max(p, q)
}

// Whether these are the other bounds divided by `divisor`, each rounded outward by under a unit.
internal spec fn Bounds.is_quotient(self, other: Bounds, divisor: Int) -> Bool {
  @low.value() * divisor <= other.low.value() < (@low.value() + 1) * divisor
    and (@high.value() - 1) * divisor < other.high.value() <= @high.value() * divisor
}

fn Bounds.around(middle: Integer, slack: Int) -> Bounds {
  Bounds { low: middle.sub_int(slack), high: middle.add_int(slack) }
}

internal fn Bounds.neg(self) -> Bounds { Bounds { low: @high.neg(), high: @low.neg() } }

internal fn Bounds.sub(self, other: Bounds) -> Bounds {
  Bounds { low: @low.sub(other.high), high: @high.sub(other.low) }
}

internal fn Bounds.mul(self, factor: Integer) -> Bounds {
  claim if @width() >= 0 { result.is_product(self, factor.value()) }

  (a, b) = (@low.mul(factor), @high.mul(factor))
  if factor.negative { Bounds { low: b, high: a } } else { Bounds { low: a, high: b } }
}

internal fn Bounds.div(self, divisor: Integer) -> Bounds {
  require divisor.sign() > 0
  claim result.is_quotient(self, divisor.value())

  Bounds { low: divide(@low, divisor, :floor), high: divide(@high, divisor, :ceiling) }
}

// Drops the lowest `count` fractional bits.
internal fn Bounds.shr(self, count: Size) -> Bounds {
  claim result.is_quotient(self, power(2, count))

  Bounds { low: @low.shr(count), high: @high.neg().shr(count).neg() }
}

// The build works out this much of π, which serves tolerances down to about 10^-570.
const stored_bits = 2048
const stored_pi: StoredPi = StoredPi()

type StoredPi { bounds: Bounds }
  claim @bounds.is_pi(stored_bits)

fn StoredPi.new() -> StoredPi { StoredPi { bounds: compute_pi(stored_bits) } }

// Whether these are bounds on π, at most two units apart.
internal spec fn Bounds.is_pi(self, bits: Int) -> Bool {
  opaque
  0 <= @width() <= 2 and every far: Far { @at(bits).has(far.pi()) }
}

// The limits on `bits`, here and in the callers, only leave room for extra bits in a Size. No
// number that fits in memory comes near them.
internal fn pi(bits: Size) -> Bounds {
  proved require bits <= 15 << 52
  claim result.is_pi(bits)
  claim never panics except ["deep recursion"]

  if bits > stored_bits { return compute_pi(bits) }
  bounds = stored_pi.bounds.shr(stored_bits - bits)
  proof shorter_pi(stored_pi.bounds, bounds, bits, stored_bits - bits)
  bounds
}

// Machin's formula says that π = 16 atan(1/5) - 4 atan(1/239).
fn compute_pi(bits: Size) -> Bounds {
  proved require bits <= 15 << 52
  claim result.is_pi(bits)
  claim never panics except ["deep recursion"]

  // The series' errors add up to about 8 units for each bit, and the guard bits absorb those.
  guard = u64(bits).bit_width() + 8
  (first, second) =
    (arctangent_of_inverse(5, bits + guard), arctangent_of_inverse(239, bits + guard))
  long = first.mul(Integer.from_int(16)).sub(second.mul(Integer.from_int(4)))
  bounds = long.shr(guard)

  prove every far: Far { long.at(bits + guard).has(far.pi()) } by {
    machin_encloses(far, first.at(bits + guard), second.at(bits + guard))
  }

  proof guard_absorbs_errors(bits, guard - 8)
  proof pi_from_longer(long, bounds, bits, guard)
  bounds
}

// atan(1/n) = 1/n - 1/(3 n³) + 1/(5 n⁵) - …
fn arctangent_of_inverse(n: u8, bits: Size) -> Bounds {
  require n >= 2
  claim every far: Far { result.at(bits).has(far.atan_of_inverse(n)) }
  claim 0 <= result.width() <= bits + 3
  claim terminates
  claim never panics except ["deep recursion"]

  square = Integer.from_int(Int(n) * n)
  var part = divide(one().shl(bits), Integer.from_int(n), :floor), sum = zero(), count = 0
  proof arctangent_starts(n, bits, part.value())
  while not part.is_zero() {
    invariant 0 <= 2 * count <= bits + 1
    invariant is_arctangent_after(n, bits, count, part.value(), sum.value())
    decreases bits + 1 - count

    spec before = (part.value(), sum.value())
    term = divide(part, Integer.from_int(2 * count + 1), :floor)
    sum = if count % 2 == 0 { sum.add(term) } else { sum.sub(term) }
    part = divide(part, square, :floor)
    proof arctangent_steps(n, bits, count, before.0, before.1, term.value(), part.value())
    count += 1
  }

  // Rounding down at each division is the same as rounding down once, so a term is off by less than
  // a unit. The terms that were left out alternate and shrink, and the first is under a unit too.
  bounds = Bounds.around(sum, count + 1)
  prove every far: Far { bounds.at(bits).has(far.atan_of_inverse(n)) } by {
    arctangent_ends(n, bits, count, sum.value(), far)
  }

  bounds
}

internal spec fn Bounds.is_around_tangent(self, x: Int, bits: Int, far: Far) -> Bool {
  unit = power(2, bits)
  far.tan_is_at_least(ratio(x, unit), ratio(@low.value(), unit))
    and far.tan_is_at_most(ratio(x, unit), ratio(@high.value(), unit))
}

// Returns a range of tangents that's inside the one from tan(least) to tan(most). The angles have
// to be far enough apart that rounding inward leaves something of it.
internal fn tangents_between(least: Integer, most: Integer, bits: Size) -> Bounds {
  spec unit = power(2, bits)
  proved require bits > 8, 0 <= 2 * least.value() <= unit
  proved require least.value() + 256 * (bits + 2) <= most.value() <= unit
  claim 0 <= result.low.value() <= min(result.high.value(), unit)
  claim every far: Far {
    far.tan_is_at_most(ratio(least.value(), unit), ratio(result.low.value(), unit))
      and far.tan_is_at_least(ratio(most.value(), unit), ratio(result.high.value(), unit))
  }

  claim terminates
  claim never panics except ["deep recursion"]

  proof sign_follows_value(least)
  bounds = Bounds { low: tangent(least, bits).high, high: tangent(most, bits).low }
  spec first = sine_and_cosine(least, bits)
  spec last = sine_and_cosine(most, bits)
  proof tangents_are_in_order(
    least.value(),
    most.value(),
    bits,
    first.0,
    first.1,
    last.0,
    last.1,
    bounds,
  )
  bounds
}

// Returns bounds on tan(x), for an x from 0 to 1.
internal fn tangent(x: Integer, bits: Size) -> Bounds {
  require bits >= 8, not x.negative, x.compare(one().shl(bits)) <= 0
  claim every far: Far { result.is_around_tangent(x.value(), bits, far) }
  claim terminates
  claim never panics except ["deep recursion"]

  (sin, cos) = sine_and_cosine(x, bits)
  proof sizes_of_bounds(x.value(), bits, sin, cos)

  // The cosine is over a half. If the sine's lower bound is negative, so is the tangent's, which is
  // still right.
  bounds = Bounds {
    low: divide(sin.low.shl(bits), cos.high, :floor),
    high: divide(sin.high.shl(bits), cos.low, :ceiling),
  }

  prove every far: Far { bounds.is_around_tangent(x.value(), bits, far) } by {
    quotient_encloses_tangent(x.value(), bits, sin, cos, bounds, far)
  }

  bounds
}

spec fn are_sine_and_cosine(sin: Bounds, cos: Bounds, x: Int, bits: Int) -> Bool {
  opaque
  angle = ratio(x, power(2, bits))
  sin.width() <= 4 * (bits + 2) and cos.width() <= 4 * (bits + 2) and every far: Far {
    sin.at(bits).has(far.sin(angle)) and cos.at(bits).has(far.cos(angle))
  }
}

// Sums both Taylor series at once, as they take turns at the terms x^k / k!.
fn sine_and_cosine(x: Integer, bits: Size) -> (Bounds, Bounds) {
  proved require 0 <= x.value() <= power(2, bits)
  claim are_sine_and_cosine(result.0, result.1, x.value(), bits)
  claim terminates
  claim never panics except ["deep recursion"]

  spec angle = ratio(x.value(), power(2, bits))
  proof taylor_starts(angle)
  var term = one().shl(bits), sin = zero(), cos = zero(), k = 0
  while not term.is_zero() {
    invariant 0 <= k <= bits + 2 and 0 <= term.value() < power(2, bits + 2 - k)
    decreases bits + 2 - k

    spec before = (term.value(), sin.value(), cos.value())
    proof taylor_sums_step(angle, k, before.0, before.1, before.2)
    match k % 4 {
      0 => cos = cos.add(term)
      1 => sin = sin.add(term)
      2 => cos = cos.sub(term)
      else => sin = sin.sub(term)
    }

    k += 1
    product = term.mul(x).shr(bits)
    term = divide(product, Integer.from_int(k), :floor)
    proof floors_combine(before.0 * x.value(), angle.bottom, product.value(), k, term.value())
    proof taylor_term_step(angle, k - 1, before.0, term.value())
  }

  // As x is at most 1, a term inherits at most 1/k of the error before it, and its rounding adds
  // under a unit, so it's off by less than 2. That goes for the term that came out as zero too, and
  // the rest of an alternating series is smaller than its first term.
  bounds = (Bounds.around(sin, 2 * k), Bounds.around(cos, 2 * k))
  prove every far: Far {
    bounds.0.at(bits).has(far.sin(angle)) and bounds.1.at(bits).has(far.cos(angle))
  } by {
    taylor_ends(angle, k, sin.value(), cos.value(), far)
  }

  bounds
}
