// Makes this package's values from plain ones that a test can generate.

import big { Integer }
import ./fraction { Fraction }
import ./motion { Motion }
import ./point { Point }
import ./rotation { Rotation }

// Small tangents make rotations whose denominators often share factors.
pub data Turn { rise: i8, run: u8 }

pub fn Turn.rotation(self) -> Rotation {
  if @run == 0 { return Rotation.quarter_turns(2) }
  Rotation.from_half_tangent(Fraction(@rise, @run))
}

pub fn chain(turns: [Turn]) -> Rotation {
  var total = Rotation.identity()
  for turn in turns { total = total.then(turn.rotation()) }
  total
}

pub fn triple(x: Int, y: Int, denominator: Int) -> Rotation {
  Rotation.from_integers(Integer.from_int(x), Integer.from_int(y), Integer.from_int(denominator))
    else panic("the sample isn't a rotation")
}

pub fn product(p: Fraction, q: Fraction) -> Fraction {
  Fraction.from_integers(p.numerator.mul(q.numerator), p.denominator.mul(q.denominator))
}

// A point whose numerators are any Ints, so it can be very far from the origin.
pub data AnySpot { x: Int, y: Int, extra_parts: u8 }

pub fn AnySpot.point(self) -> Point {
  parts = Integer.from_int(Int(@extra_parts) + 1)
  Point.from_integers(Integer.from_int(@x), Integer.from_int(@y), parts)
}

// A point with small numbers, which make motions and points whose denominators often share factors.
pub data SmallSpot { x: i8, y: i8, extra_parts: u8 }

pub fn SmallSpot.point(self) -> Point {
  AnySpot { x: @x, y: @y, extra_parts: @extra_parts % 30 }.point()
}

pub type Action =
  | turn(SmallSpot, Turn)
  | slide(SmallSpot, AnySpot)
  | nudge(SmallSpot)
  | mirror(SmallSpot, SmallSpot)

pub fn Action.motion(self) -> Motion {
  match self {
    :turn(center, turn) => Motion.turn_about(center.point(), turn.rotation())
    :slide(from, to) => Motion.move_between(from.point(), to.point())
    :nudge(amount) => {
      (x, y) = amount.point().coordinates()
      Motion.move_by(x, y)
    }
    :mirror(p, q) => Motion.mirror_through(p.point(), q.point()) catch :no_line {
      Motion.identity()
    }
  }
}

pub fn sequence(actions: [Action]) -> Motion {
  var total = Motion.identity()
  for action in actions { total = total.then(action.motion()) }
  total
}

// Every rotation with a denominator up to `limit`, found by trial, with the least denominators
// first.
pub fn all_rotations(limit: Int) -> List<Rotation> {
  var found = List<Rotation>()
  for denominator in 1..=limit {
    for x in 1..=denominator {
      y = (denominator * denominator - x * x).isqrt()
      if x * x + y * y != denominator * denominator or x.gcd(y) != 1 { continue }
      for (a, b) in [(x, y), (-y, x), (-x, -y), (y, -x)] { found.push(triple(a, b, denominator)) }
    }
  }

  found
}

// How far apart two angles in radians are, going the short way around.
pub fn apart(a: F64, b: F64) -> F64 { (a - b).sin().atan2((a - b).cos()).abs() }

// Words that make carries ripple, and put numbers at the very edge of their width.
pub type Word = zero | one | below_top_bit | top_bit | all_ones | other(u64)

pub data Wide { negative: Bool, words: List<Word> }

pub fn Wide.integer(self) -> Integer {
  limbs: List<u64> = @words.first_items(5).map(word => match word {
    :zero => u64(0)
    :one => 1
    :below_top_bit => (1 << 63) - 1
    :top_bit => 1 << 63
    :all_ones => u64.max_value()
    :other(n) => n
  })

  Integer.from_sign_and_magnitude(@negative, big.Nat.from_limbs(limbs))
}
