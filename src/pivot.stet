// The point that a shortened motion swings a drawing about.

part proofs/pivot

import big { Integer }
import ./drawing { Drawing }
import ./extent { Extent, Frame }
import ./point { Point }
import ./proofs/complex { Complex, difference_of_same, in_drawing, is_same, minus, of_point }
import ./proofs/lengths { is_no_longer_than, products_keep_order, same_length }

// No point of the drawing is farther from `point` than reach / parts.
internal data Pivot { point: Point, reach: Integer, parts: Integer }

internal spec fn Pivot.reaches(self, drawing: Drawing) -> Bool {
  every i in 0..max(drawing.count(), 1) {
    is_no_longer_than(
      minus(in_drawing(drawing, i), of_point(@point)),
      @reach.value(),
      @parts.value(),
    )
  }
}

// No point is farther from the middle than half of the width plus half of the height.
internal fn Pivot.in_middle(drawing: Drawing) -> Pivot {
  claim result.reaches(drawing) and result.parts.value() == 2 * drawing.denominator.value()
  claim every frame: Frame {
    if frame.is_around(drawing) { result.reach.value() <= frame.width_plus_height() }
  }

  extent = Extent.of(drawing)
  halves = drawing.denominator.mul_int(2)
  middle = Point.from_integers(extent.left.add(extent.right), extent.bottom.add(extent.top), halves)
  reach = extent.right.sub(extent.left).add(extent.top.sub(extent.bottom))
  pivot = Pivot { point: middle, reach, parts: halves }
  proof middle_reaches(pivot, extent.frame(), drawing)
  pivot
}

// No point is farther from the pin than the farthest corner is across, plus how far it's up or
// down.
internal fn Pivot.at(pin: Point, drawing: Drawing) -> Pivot {
  spec w = drawing.denominator.value()

  claim result.point == pin and result.reaches(drawing)
  claim result.parts.value() == w * pin.denominator.value()
  claim every frame: Frame {
    if frame.is_around(drawing) {
      result.reach.value() <= frame.stretched_to(of_point(pin), w).width_plus_height()
    }
  }

  extent = Extent.of(drawing)
  (x, y) = (pin.x.mul(drawing.denominator), pin.y.mul(drawing.denominator))
  across = to_farther_edge(x, extent.left, extent.right, pin.denominator)
  up = to_farther_edge(y, extent.bottom, extent.top, pin.denominator)
  pivot = Pivot {
    point: pin,
    reach: across.add(up),
    parts: drawing.denominator.mul(pin.denominator),
  }

  proof pin_reaches(pivot, extent.frame(), drawing)
  prove every frame: Frame {
    if frame.is_around(drawing) {
      pivot.reach.value() <= frame.stretched_to(of_point(pin), w).width_plus_height()
    }
  } by {
    corner_is_within_box(extent.frame(), frame, of_point(pin), w)
  }

  pivot
}

fn to_farther_edge(from: Integer, low: Integer, high: Integer, scale: Integer) -> Integer {
  (to_low, to_high) = (from.sub(low.mul(scale)), high.mul(scale).sub(from))
  if to_low.compare(to_high) > 0 { to_low } else { to_high }
}
