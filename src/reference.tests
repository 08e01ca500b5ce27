// Measures angles in a slow, plain way that shares no arithmetic with the package. The package goes
// from an angle to a tangent, and this goes back, by Euler's series. Results are radians times
// 2^bits, and are right but for their last 16 bits or so.

import big { Integer }
import ./angle { Angle }
import ./rotation { Rotation }

fn quotient(a: Integer, b: Integer) -> Integer {
  a.div_rounded(b, :down) else panic("divided by 0")
}

// atan(p/q), for |p| <= q.
fn arctangent(p: Integer, q: Integer, bits: Size) -> Integer {
  norm = p.mul(p).add(q.mul(q))
  ratio = quotient(p.mul(p).shl(bits), norm)
  var term = quotient(p.abs().mul(q).shl(bits), norm), sum = Integer.from_int(0), n = 0
  while not term.is_zero() {
    sum = sum.add(term)
    n += 2
    term = quotient(term.mul(ratio).shr(bits).mul_int(n), Integer.from_int(n + 1))
  }

  if p.negative { sum.neg() } else { sum }
}

pub type Protractor { bits: Size, pi: Integer }

pub fn Protractor.new(bits: Size) -> Protractor {
  Protractor { bits, pi: arctangent(Integer.from_int(1), Integer.from_int(1), bits).mul_int(4) }
}

pub fn Protractor.of_angle(self, angle: Angle) -> Integer {
  match angle {
    :degrees(n) => quotient(n.numerator.mul(@pi), n.denominator.mul_int(180))
    :turns(n) => quotient(n.numerator.mul(@pi).mul_int(2), n.denominator)
    :radians(n) => quotient(n.numerator.shl(@bits), n.denominator)
  }
}

pub fn Protractor.of_rotation(self, rotation: Rotation) -> Integer {
  angle = arctangent(rotation.y, rotation.denominator.add(rotation.x.abs()), @bits).mul_int(2)
  if rotation.x.negative { @pi.sub(angle) } else { angle }
}

// How far apart two angles are, going the short way around.
pub fn Protractor.between(self, a: Integer, b: Integer) -> Integer {
  turn = @pi.mul_int(2)
  turns = a.sub(b).div_rounded(turn, :half_even) else panic("a turn isn't 0")
  a.sub(b).sub(turn.mul(turns)).abs()
}

// A right angle can be exactly on the edge of a tolerance in degrees or turns, where rounding could
// put it on either side. So that's measured in a unit that makes all three angles whole numbers.
pub fn Protractor.is_within(self, rotation: Rotation, angle: Angle, tolerance: Angle) -> Bool {
  if rotation.bits() > 1 or angle is :radians(_) or tolerance is :radians(_) {
    error = @between(@of_rotation(rotation), @of_angle(angle))
    return error.compare(@of_angle(tolerance)) <= 0
  }

  right_angle = angle.amount().denominator.mul(tolerance.amount().denominator).mul_int(90)
  exact = Protractor { ..self, pi: right_angle.mul_int(2) }
  chosen = right_angle.mul_int(if rotation.x.negative { 2 } else { rotation.y.sign() })
  exact.between(chosen, exact.of_angle(angle)).compare(exact.of_angle(tolerance)) <= 0
}
