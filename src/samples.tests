// Makes this package's values from plain ones that a test can generate.

import big { Integer }
import ./fraction { Fraction }
import ./point { Point }
import ./rotation { Rotation }

// Small tangents make rotations whose denominators often share factors.
pub data Turn { rise: i8, run: u8 }

pub fn Turn.rotation(self) -> Rotation {
  if @run == 0 { return Rotation.quarter_turns(2) }
  Rotation.from_half_tangent(Fraction(@rise, @run))
}

pub fn chain(turns: [Turn]) -> Rotation {
  var total = Rotation.identity()
  for turn in turns { total = total.then(turn.rotation()) }
  total
}

pub fn triple(x: Int, y: Int, denominator: Int) -> Rotation {
  Rotation.from_integers(Integer.from_int(x), Integer.from_int(y), Integer.from_int(denominator))
    else panic("the sample isn't a rotation")
}

pub data Spot { x: Int, y: Int, extra_parts: u8 }

pub fn Spot.point(self) -> Point {
  parts = Integer.from_int(Int(@extra_parts) + 1)
  Point.from_integers(Integer.from_int(@x), Integer.from_int(@y), parts)
}
