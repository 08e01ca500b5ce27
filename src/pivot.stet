// The point that a shortened motion swings a drawing about.

import big { Integer }
import ./extent { Extent }
import ./point { Point }

// No point of the drawing is farther from `point` than reach / parts.
internal data Pivot { point: Point, reach: Integer, parts: Integer }

// No point is farther from the middle than half of the width plus half of the height.
internal fn Pivot.in_middle(extent: Extent, denominator: Integer) -> Pivot {
  proved require denominator.value() > 0

  halves = denominator.mul_int(2)
  Pivot {
    point: Point.from_integers(
      extent.left.add(extent.right),
      extent.bottom.add(extent.top),
      halves,
    ),
    reach: extent.right.sub(extent.left).add(extent.top.sub(extent.bottom)),
    parts: halves,
  }
}

// No point is farther from the pin than the farthest corner is across, plus how far it's up or
// down.
internal fn Pivot.at(pin: Point, extent: Extent, denominator: Integer) -> Pivot {
  proved require denominator.value() > 0

  across = to_farther_edge(pin.x.mul(denominator), extent.left, extent.right, pin.denominator)
  up = to_farther_edge(pin.y.mul(denominator), extent.bottom, extent.top, pin.denominator)
  Pivot { point: pin, reach: across.add(up), parts: denominator.mul(pin.denominator) }
}

fn to_farther_edge(from: Integer, low: Integer, high: Integer, scale: Integer) -> Integer {
  (to_low, to_high) = (from.sub(low.mul(scale)), high.mul(scale).sub(from))
  if to_low.compare(to_high) > 0 { to_low } else { to_high }
}
