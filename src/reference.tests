// Measures angles in a slow, plain way that shares no arithmetic with the package. The package goes
// from an angle to a tangent, and this goes back, by Euler's series. Results are radians times
// 2^bits, and are right but for their last 16 bits or so.

import big { Integer }
import ./angle { Angle }
import ./rotation { Rotation }

fn quotient(a: Integer, b: Integer) -> Integer {
  a.div_rounded(b, :down) else panic("divided by 0")
}

// atan(p/q), for |p| <= q.
fn arctangent(p: Integer, q: Integer, bits: Size) -> Integer {
  norm = p.mul(p).add(q.mul(q))
  ratio = quotient(p.mul(p).shl(bits), norm)
  var term = quotient(p.abs().mul(q).shl(bits), norm), sum = Integer.from_int(0), n = 0
  while not term.is_zero() {
    sum = sum.add(term)
    n += 2
    term = quotient(term.mul(ratio).shr(bits).mul_int(n), Integer.from_int(n + 1))
  }

  if p.negative { sum.neg() } else { sum }
}

pub type Protractor { bits: Size, pi: Integer }

pub fn Protractor.new(bits: Size) -> Protractor {
  Protractor { bits, pi: arctangent(Integer.from_int(1), Integer.from_int(1), bits).mul_int(4) }
}

pub fn Protractor.of_angle(self, angle: Angle) -> Integer {
  match angle {
    :degrees(n) => quotient(n.numerator.mul(@pi), n.denominator.mul_int(180))
    :turns(n) => quotient(n.numerator.mul(@pi).mul_int(2), n.denominator)
    :radians(n) => quotient(n.numerator.shl(@bits), n.denominator)
  }
}

pub fn Protractor.of_rotation(self, rotation: Rotation) -> Integer {
  angle = arctangent(rotation.y, rotation.denominator.add(rotation.x.abs()), @bits).mul_int(2)
  if rotation.x.negative { @pi.sub(angle) } else { angle }
}

// How far apart two angles are, going the short way around.
pub fn Protractor.between(self, a: Integer, b: Integer) -> Integer {
  turn = @pi.mul_int(2)
  turns = a.sub(b).div_rounded(turn, :half_even) else panic("a turn isn't 0")
  a.sub(b).sub(turn.mul(turns)).abs()
}
