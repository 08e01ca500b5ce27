// The least upright box around a drawing.

import big { Integer }
import ./drawing { Drawing }
import ./integers { zero }
import ./proofs/complex { Complex }

// The edges are numerators over the drawing's denominator.
internal data Extent { left: Integer, right: Integer, bottom: Integer, top: Integer }

// Any upright box, in the same units.
pub spec data Frame { left: Int, right: Int, bottom: Int, top: Int }

internal spec fn Extent.frame(self) -> Frame {
  Frame { left: @left.value(), right: @right.value(), bottom: @bottom.value(), top: @top.value() }
}

pub spec fn Frame.has(self, x: Int, y: Int) -> Bool {
  @left <= x <= @right and @bottom <= y <= @top
}

pub spec fn Frame.width_plus_height(self) -> Int { @right - @left + @top - @bottom }

// An empty drawing counts as the one point (0, 0), which is what its `x(0)` and `y(0)` give.
pub spec fn Frame.is_around(self, drawing: Drawing) -> Bool {
  every i in 0..max(drawing.count(), 1) { @has(drawing.x(i), drawing.y(i)) }
}

pub spec fn Frame.is_inside(self, other: Frame) -> Bool {
  other.has(@left, @bottom) and other.has(@right, @top)
}

// The least box around this one, whose edges are over w, and the point p. Its own are over w × p.w.
pub spec fn Frame.stretched_to(self, p: Complex, w: Int) -> Frame {
  Frame {
    left: min(@left * p.w, p.x * w),
    right: max(@right * p.w, p.x * w),
    bottom: min(@bottom * p.w, p.y * w),
    top: max(@top * p.w, p.y * w),
  }
}

internal fn Extent.of(drawing: Drawing) -> Extent {
  claim result.frame().is_around(drawing)
  claim every other: Frame {
    if other.is_around(drawing) { result.frame().is_inside(other) }
  }

  (first_x, first_y) = drawing.numerators(0) else (zero(), zero())
  var extent = Extent { left: first_x, right: first_x, bottom: first_y, top: first_y }
  for index in 1..drawing.size() {
    invariant every i in 0..max(index, 1) { extent.frame().has(drawing.x(i), drawing.y(i)) }
    invariant every other: Frame {
      if other.is_around(drawing) { extent.frame().is_inside(other) }
    }

    (x, y) = drawing.numerators(index) else panic("the index is in range")
    if x.compare(extent.left) < 0 {
      extent.left = x
    } else if x.compare(extent.right) > 0 {
      extent.right = x
    }

    if y.compare(extent.bottom) < 0 {
      extent.bottom = y
    } else if y.compare(extent.top) > 0 {
      extent.top = y
    }
  }

  extent
}
