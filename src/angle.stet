// Angles as callers give them, and their conversion to radians in fixed point.

part proofs/angle

import big { Integer, power }
import ./fixed_point { Bounds, pi, quotient_is_narrow, shift_encloses }
import ./fraction { Fraction }
import ./integers { bit_lengths_bound_ratio, divide, sign_follows_value }
import ./proofs/ratio {
  Ratio, has_multiple, has_sum, order_is_transitive, range, ranges_meet, ratio, scaling_keeps_order,
}
import ./proofs/series { Far, pi_is_about_right }

// An exact angle of any size. A positive one is counterclockwise if the y axis points up.
pub type Angle = degrees(Fraction) | turns(Fraction) | radians(Fraction)

// What each unit means.
internal spec fn Angle.in_radians(self, pi: Ratio) -> Ratio {
  match self {
    :degrees(n) => pi.times(ratio(n.numerator.value(), 180 * n.denominator.value()))
    :turns(n) => pi.times(ratio(2 * n.numerator.value(), n.denominator.value()))
    :radians(n) => ratio(n.numerator.value(), n.denominator.value())
  }
}

// What's left of the angle, in radians, after `count` right angles are taken out.
internal spec fn Angle.past_right_angles(self, count: Int, pi: Ratio) -> Ratio {
  opaque
  @in_radians(pi).minus(pi.times(ratio(count, 2)))
}

// How many right angles this is, if that's a whole number. In radians only 0 is, as π is
// irrational.
internal spec fn Angle.right_angles(self) -> Int? {
  (top, bottom) = match self {
    :degrees(n) => (n.numerator.value(), 90 * n.denominator.value())
    :turns(n) => (4 * n.numerator.value(), n.denominator.value())
    :radians(n) => return if n.numerator.value() == 0 { 0 } else { none }
  }

  if top % bottom == 0 { top / bottom } else { none }
}

internal spec fn Angle.sign(self) -> Int {
  match self {
    :degrees(n) | :turns(n) | :radians(n) => max(min(n.numerator.value(), 1), -1)
  }
}

// A number of right angles, which needn't be in lowest terms.
type Quarters { numerator: Integer, denominator: Integer }
  claim @denominator.value() > 0

// An angle as some right angles and a rest, in radians. The rest is from -π/4 to π/4, give or take
// a few units.
internal data Split { quarter_turns: Int, rest: Bounds }

// A whole number of any size.
internal spec data Count { value: Int }

// Whether this is what comes of taking `count` right angles out of the angle.
internal spec fn Split.is_of(self, angle: Angle, count: Count, bits: Int) -> Bool {
  opaque
  (count.value - @quarter_turns) % 4 == 0 and every far: Far {
    @rest.at(bits).has(angle.past_right_angles(count.value, far.pi()))
  }
}

internal fn Angle.amount(self) -> read Fraction {
  match self {
    :degrees(amount) | :turns(amount) | :radians(amount) => amount
  }
}

// Returns how many right angles this is, from 0 to 3, if that's a whole number.
internal fn Angle.exact_quarter_turns(self) -> Int? {
  claim (result is none) == (@right_angles() is none)
  claim if result is some(count) and @right_angles() is some(all) {
    0 <= count < 4 and (all - count) % 4 == 0
  }

  proof sign_follows_value(@amount().numerator)
  if @amount().sign() == 0 { return 0 }
  quarters = try @quarters()
  (whole, rest) = quarters.round()
  proof rounding_finds_whole(
    quarters.numerator.value(),
    quarters.denominator.value(),
    whole.value(),
  )
  if rest.numerator.is_zero() { modulo_four(whole) } else { none }
}

// Whether `count` right angles are within `tolerance` of this angle.
internal spec fn Angle.reaches(self, count: Count, tolerance: Angle) -> Bool {
  opaque
  every far: Far {
    @past_right_angles(count.value, far.pi()).is_no_larger_than(tolerance.in_radians(far.pi()))
  }
}

// Returns a number of right angles, from 0 to 3, that's within `tolerance` of this angle. It only
// finds one if π cancels out of the comparison, as it does for any that's exactly on the edge.
internal fn Angle.exactly_within(self, tolerance: Angle) -> Int? {
  claim if result is some(found) {
    any count: Count {
      (count.value - found) % 4 == 0 and @reaches(count, tolerance)
    }
  }

  if self is :radians(size) and tolerance is :radians(most) {
    if not is_no_larger(size.numerator, size.denominator, most.numerator, most.denominator) {
      return none
    }

    proof radians_reach_zero(size, most)
    return 0
  }

  (quarters, allowed) = (try @quarters(), try tolerance.quarters())
  (whole, rest) = quarters.round()
  if not is_no_larger(rest.numerator, rest.denominator, allowed.numerator, allowed.denominator) {
    return none
  }

  proof quarters_reach(self, quarters, whole.value(), rest, tolerance, allowed)
  modulo_four(whole)
}

// Whether the magnitude of a/b is at most c/d, where b and d are positive.
fn is_no_larger(a: Integer, b: Integer, c: Integer, d: Integer) -> Bool {
  claim result == (max(a.value(), -a.value()) * d.value() <= c.value() * b.value())

  a.abs().mul(d).compare(c.mul(b)) <= 0
}

// Returns bounds on the angle in radians, at most four units apart.
internal fn Angle.radian_bounds(self, bits: Size) -> Bounds {
  proved require bits <= 10 << 52
  claim every far: Far { result.at(bits).has(@in_radians(far.pi())) }
  claim 0 <= result.width() <= 4
  claim never panics except ["deep recursion"]

  if @quarters() is some(quarters) { return quarters.radian_bounds(bits) }

  scaled = @amount().numerator.shl(bits)
  Bounds { low: scaled, high: scaled }.div(@amount().denominator)
}

// Takes out the nearest whole number of right angles. The rest's bounds are at most four units
// apart.
internal fn Angle.split(self, bits: Size) -> Split {
  proved require bits <= 5 << 52
  claim any count: Count { result.is_of(self, count, bits) }
  claim 0 <= result.quarter_turns < 4 and 0 <= result.rest.width() <= 4
  claim if bits >= 8 { result.rest.is_within_one(bits) }
  claim never panics except ["deep recursion"]

  if @quarters() is some(quarters) {
    (whole, rest) = quarters.round()
    split = Split { quarter_turns: modulo_four(whole), rest: rest.radian_bounds(bits) }
    proof quarters_are_split(self, quarters, whole.value(), rest, split, bits)
    return split
  }

  // Each right angle that's taken out brings π's error with it, so a large angle needs more bits.
  extra = whole_bits(@amount().numerator, @amount().denominator) + 2
  (angle, right_angle) = (@radian_bounds(bits + extra), pi(bits + extra - 1))
  proof sizes_of_pi(right_angle, bits + extra - 1)
  whole = divide(angle.low.add(angle.high), right_angle.low.add(right_angle.high), :half_even)
  long = angle.sub(right_angle.mul(whole))
  split = Split { quarter_turns: modulo_four(whole), rest: long.shr(extra) }
  proof radians_are_split(self, angle, right_angle, whole.value(), long, split, bits, extra)
  proof rest_is_small(@amount(), angle, right_angle, whole.value(), long, split.rest, bits, extra)
  split
}

// Returns none for radians, as π is irrational.
fn Angle.quarters(self) -> Quarters? {
  match self {
    :degrees(n) => Quarters { numerator: n.numerator, denominator: n.denominator.mul_int(90) }
    :turns(n) => Quarters { numerator: n.numerator.mul_int(4), denominator: n.denominator }
    :radians(_) => none
  }
}

// Returns the nearest whole number, and what's left. A tie goes to the even one, so that 45° and
// -45° are split as mirror images, and so are 45° and 315°.
fn Quarters.round(self) -> (Integer, Quarters) {
  claim result.1.denominator == @denominator
  claim result.1.numerator.value() == @numerator.value() - result.0.value() * @denominator.value()
  claim -@denominator.value() <= 2 * result.1.numerator.value() <= @denominator.value()

  whole = divide(@numerator, @denominator, :half_even)
  (whole, Quarters { ..self, numerator: @numerator.sub(whole.mul(@denominator)) })
}

spec fn Quarters.in_radians(self, pi: Ratio) -> Ratio {
  pi.times(ratio(@numerator.value(), 2 * @denominator.value()))
}

fn Quarters.radian_bounds(self, bits: Size) -> Bounds {
  proved require bits <= 10 << 52
  claim every far: Far { result.at(bits).has(@in_radians(far.pi())) }
  claim 0 <= result.width() <= 4
  claim never panics except ["deep recursion"]

  extra = whole_bits(@numerator, @denominator)
  half_turn = pi(bits + extra)
  product = half_turn.mul(@numerator)
  long = product.div(@denominator)
  bounds = long.shr(extra + 1)
  proof quarters_are_bounded(self, half_turn, product, long, bounds, bits, extra)
  bounds
}

// Returns an n for which the fraction's magnitude is under 2^n.
fn whole_bits(numerator: Integer, denominator: Integer) -> Size {
  proved require denominator.value() > 0
  claim max(numerator.value(), -numerator.value()) < power(2, result) * denominator.value()
  claim result <= 1 << 54

  proof bit_lengths_bound_ratio(numerator.magnitude.value(), denominator.value())
  max(numerator.magnitude.bit_length() - denominator.magnitude.bit_length() + 1, 0)
}

fn modulo_four(n: Integer) -> Int {
  claim 0 <= result < 4 and (n.value() - result) % 4 == 0

  low_bits = 2 * Int(n.magnitude.has_bit(1)) + Int(n.magnitude.has_bit(0))
  (if n.negative { -low_bits } else { low_bits }).floor_mod(4)
}
