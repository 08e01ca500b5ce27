// Angles as callers give them, and their conversion to radians in fixed point.

import big { Integer }
import ./fixed_point { Bounds, pi }
import ./fraction { Fraction }
import ./integers { divide }

// An exact angle of any size. A positive one is counterclockwise if the y axis points up.
pub type Angle = degrees(Fraction) | turns(Fraction) | radians(Fraction)

// A number of right angles, which needn't be in lowest terms.
data Quarters { numerator: Integer, denominator: Integer }

// An angle as some right angles and a rest, in radians. The rest is from -π/4 to π/4, give or take
// a few units.
internal data Split { quarter_turns: Int, rest: Bounds }

internal fn Angle.amount(self) -> read Fraction {
  match self {
    :degrees(amount) | :turns(amount) | :radians(amount) => amount
  }
}

// Returns how many right angles this is, from 0 to 3, if that's a whole number.
internal fn Angle.exact_quarter_turns(self) -> Int? {
  if @amount().sign() == 0 { return 0 }
  (whole, rest) = (try @quarters()).round()
  if rest.numerator.is_zero() { modulo_four(whole) } else { none }
}

// Returns bounds on the angle in radians, at most four units apart.
internal fn Angle.radian_bounds(self, bits: Size) -> Bounds {
  if @quarters() is some(quarters) { return quarters.radian_bounds(bits) }
  scaled = @amount().numerator.shl(bits)
  Bounds { low: scaled, high: scaled }.div(@amount().denominator)
}

// Takes out the nearest whole number of right angles. The rest's bounds are at most four units
// apart.
internal fn Angle.split(self, bits: Size) -> Split {
  if @quarters() is some(quarters) {
    (whole, rest) = quarters.round()
    return Split { quarter_turns: modulo_four(whole), rest: rest.radian_bounds(bits) }
  }

  // Each right angle that's taken out brings π's error with it, so a large angle needs more bits.
  extra = whole_bits(@amount().numerator, @amount().denominator) + 2
  (angle, right_angle) = (@radian_bounds(bits + extra), pi(bits + extra - 1))
  whole = divide(angle.low.add(angle.high), right_angle.low.add(right_angle.high), :half_even)
  Split { quarter_turns: modulo_four(whole), rest: angle.sub(right_angle.mul(whole)).shr(extra) }
}

// Returns none for radians, as π is irrational.
fn Angle.quarters(self) -> Quarters? {
  match self {
    :degrees(n) => Quarters { numerator: n.numerator, denominator: n.denominator.mul_int(90) }
    :turns(n) => Quarters { numerator: n.numerator.mul_int(4), denominator: n.denominator }
    :radians(_) => none
  }
}

// Returns the nearest whole number, and what's left. A tie goes to the even one, so that 45° and
// -45° are split as mirror images, and so are 45° and 315°.
fn Quarters.round(self) -> (Integer, Quarters) {
  whole = divide(@numerator, @denominator, :half_even)
  (whole, Quarters { ..self, numerator: @numerator.sub(whole.mul(@denominator)) })
}

fn Quarters.radian_bounds(self, bits: Size) -> Bounds {
  extra = whole_bits(@numerator, @denominator)
  pi(bits + extra).mul(@numerator).div(@denominator).shr(extra + 1)
}

// Returns an n for which the fraction's magnitude is under 2^n.
fn whole_bits(numerator: Integer, denominator: Integer) -> Size {
  max(numerator.magnitude.bit_length() - denominator.magnitude.bit_length() + 1, 0)
}

fn modulo_four(n: Integer) -> Int {
  low_bits = 2 * Int(n.magnitude.has_bit(1)) + Int(n.magnitude.has_bit(0))
  (if n.negative { -low_bits } else { low_bits }).floor_mod(4)
}
