// Exact fractions, for angles, tolerances, coordinates and distances.

import big { Integer }
import ./gcd { gcd }
import ./integers { divide_exactly, one }
import ./proofs/divisors {
  divide_each_other, divides, divides_gcd, divides_in_turn, divides_overlap, divides_sum,
  gcd_divides, gcd_ignores_signs, gcd_of, gcd_scales, overlap_divides_product,
}

// A fraction is kept in lowest terms, so `==` compares values.
pub type Fraction { pub readonly numerator: Integer, pub readonly denominator: Integer }
  claim @denominator.value() > 0
  claim gcd_of(@numerator.value(), @denominator.value()) == 1

pub Fraction is Equal

pub Fraction is Shown {
  fn text(self) -> Text {
    if @denominator == one() { "{@numerator}" } else { "{@numerator}/{@denominator}" }
  }
}

// Whether this fraction has the same value as `numerator / denominator`.
pub spec fn Fraction.is_ratio(self, numerator: Int, denominator: Int) -> Bool {
  @numerator.value() * denominator == numerator * @denominator.value()
}

// Fractions of the same value are `==`.
pub proof fn equal_fractions(a: Fraction, b: Fraction) {
  claim (a == b) == a.is_ratio(b.numerator.value(), b.denominator.value())

  (p, q, r, s) =
    (a.numerator.value(), a.denominator.value(), b.numerator.value(), b.denominator.value())
  if p * s == r * q {
    gcd_scales(s, p, q)
    gcd_scales(q, r, s)
    a.numerator.equals_by_value(b.numerator)
    a.denominator.equals_by_value(b.denominator)
  }
}

pub fn Fraction.new(numerator: Int, denominator: Int = 1) -> Fraction {
  require denominator != 0
  claim result.is_ratio(numerator, denominator)

  Fraction.from_integers(Integer.from_int(numerator), Integer.from_int(denominator))
}

pub fn Fraction.from_integers(numerator: Integer, denominator: Integer) -> Fraction {
  require not denominator.is_zero()
  claim result.is_ratio(numerator.value(), denominator.value())
  claim never panics except ["deep recursion"]

  cancel(numerator, denominator, gcd(numerator, denominator))
}

// Builds a fraction from two integers whose greatest common divisor is `common`.
fn cancel(numerator: Integer, denominator: Integer, common: Integer) -> Fraction {
  proved require denominator.value() != 0
  proved require common.value() == gcd_of(numerator.value(), denominator.value())
  claim result.is_ratio(numerator.value(), denominator.value())
  claim never panics except ["deep recursion"]

  factor = if denominator.negative { common.neg() } else { common }
  proof signed_gcd_divides(numerator.value(), denominator.value(), factor.value())
  (top, bottom) = (divide_exactly(numerator, factor), divide_exactly(denominator, factor))
  proof fraction_is_canceled(
    numerator.value(),
    denominator.value(),
    factor.value(),
    top.value(),
    bottom.value(),
  )
  Fraction { numerator: top, denominator: bottom }
}

proof fn signed_gcd_divides(n: Int, d: Int, factor: Int) {
  require max(factor, -factor) == gcd_of(n, d)
  claim divides(factor, n) and divides(factor, d)

  gcd_divides(n, d)
}

proof fn fraction_is_canceled(n: Int, d: Int, factor: Int, top: Int, bottom: Int) {
  require factor != 0, max(factor, -factor) == gcd_of(n, d), top * factor == n, bottom * factor == d
  claim gcd_of(top, bottom) == 1

  gcd_scales(gcd_of(n, d), top, bottom)
  gcd_ignores_signs(-n, -d)
}

// Returns 10^exponent, as for a tolerance of 10^-30.
pub fn Fraction.power_of_ten(exponent: i32) -> Fraction {
  claim result.is_ratio(big.power(10, exponent), big.power(10, -exponent))

  power = Integer.from_int(10).pow(Int(exponent).abs())
  if exponent < 0 {
    Fraction.from_integers(one(), power)
  } else {
    Fraction.from_integers(power, one())
  }
}

// Returns the float's exact value, so 0.1 isn't quite 1/10. An infinity or a NaN gives none.
pub fn Fraction.from_float(x: F64) -> Fraction? {
  (mantissa, exponent) = x.frexp()
  digits = try Integer.from_float(mantissa * F64(1 << 53))
  shift = exponent - 53
  Fraction.from_integers(digits.shl(max(shift, 0)), one().shl(max(-shift, 0)))
}

// Returns the nearest float, or none if the fraction is too large for one.
pub fn Fraction.to_float(self) -> F64? { @numerator.divide_to_float(@denominator) }

// Returns -1, 0 or 1, as this fraction is negative, zero or positive.
pub fn Fraction.sign(self) -> Int { @numerator.sign() }

// Returns -1, 0 or 1, as this fraction is less than, equal to or greater than `other`.
pub fn Fraction.compare(self, other: Fraction) -> Int {
  spec gap =
    @numerator.value() * other.denominator.value() - other.numerator.value() * @denominator.value()
  claim result == max(min(gap, 1), -1)

  @numerator.mul(other.denominator).compare(other.numerator.mul(@denominator))
}

pub fn Fraction.add(self, other: Fraction) -> Fraction {
  claim result.is_ratio(
    @numerator.value() * other.denominator.value() + other.numerator.value() * @denominator.value(),
    @denominator.value() * other.denominator.value(),
  )

  numerator = @numerator.mul(other.denominator).add(other.numerator.mul(@denominator))

  // Whatever cancels divides the square of what the denominators have in common. Starting from that
  // keeps the gcds short when a long sum gets one more small term.
  overlap = gcd(@denominator, other.denominator)
  proof factor_of_sum(
    @numerator.value(),
    @denominator.value(),
    other.numerator.value(),
    other.denominator.value(),
  )
  cancel(numerator, @denominator.mul(other.denominator), gcd(numerator, overlap.mul(overlap)))
}

proof fn factor_of_sum(a: Int, d: Int, b: Int, e: Int) {
  require d > 0, e > 0, gcd_of(a, d) == 1, gcd_of(b, e) == 1
  claim gcd_of(a * e + b * d, gcd_of(d, e) * gcd_of(d, e)) == gcd_of(a * e + b * d, d * e)

  (sum, square) = (a * e + b * d, gcd_of(d, e) * gcd_of(d, e))
  (found, common) = (gcd_of(sum, square), gcd_of(sum, d * e))
  gcd_divides(sum, square)
  overlap_divides_product(d, e)
  divides_in_turn(found, square, d * e)
  divides_gcd(found, sum, d * e)

  factor_divides_square(common, a, d, b, e)
  factor_divides_square(common, b, e, a, d)
  divides_overlap(common, d, e)
  divides_gcd(common, sum, square)
  divide_each_other(found, common)  // Each divides the other, so they're equal.
}

// It divides b d² and e d², and b and e have nothing in common.
proof fn factor_divides_square(common: Int, a: Int, d: Int, b: Int, e: Int) {
  require gcd_of(b, e) == 1, divides(common, a * e + b * d), divides(common, d * e)
  claim divides(common, d * d)

  divides_sum(common, d, a * e + b * d, -a, d * e)
  divides_sum(common, d, d * e, 0, d * e)
  divides_gcd(common, d * d * b, d * d * e)
  gcd_scales(d * d, b, e)
}
