// Why no point of a drawing is beyond a pivot's reach.

part of pivot

proof fn length_is_within_sides(a: Complex, across: Int, up: Int) {
  require a.w > 0, -across <= a.x <= across, -up <= a.y <= up
  claim is_no_longer_than(a, across + up, a.w)

  (x, y) = (max(a.x, -a.x), max(a.y, -a.y))
  products_keep_order(x + y, across + up, x + y, across + up)
}

spec fn middle_of(frame: Frame, w: Int) -> Complex {
  Complex { x: frame.left + frame.right, y: frame.bottom + frame.top, w: 2 * w }
}

proof fn point_is_near_middle(frame: Frame, p: Complex, middle: Complex) {
  require p.w > 0, middle.w > 0, frame.has(p.x, p.y), is_same(middle, middle_of(frame, p.w))
  claim is_no_longer_than(minus(p, middle), frame.width_plus_height(), 2 * p.w)

  c = middle_of(frame, p.w)
  offset = Complex { x: 2 * p.x - c.x, y: 2 * p.y - c.y, w: c.w }
  length_is_within_sides(offset, frame.right - frame.left, frame.top - frame.bottom)
  same_length(offset, minus(p, c), frame.width_plus_height(), c.w)
  difference_of_same(c, middle, p)
}

proof fn middle_reaches(pivot: Pivot, frame: Frame, drawing: Drawing) {
  spec w = drawing.denominator.value()

  require frame.is_around(drawing), is_same(of_point(pivot.point), middle_of(frame, w))
  require pivot.reach.value() == frame.width_plus_height(), pivot.parts.value() == 2 * w

  claim pivot.reaches(drawing)

  prove every i in 0..max(drawing.count(), 1) {
    is_no_longer_than(
      minus(in_drawing(drawing, i), of_point(pivot.point)),
      pivot.reach.value(),
      pivot.parts.value(),
    )
  } by {
    point_is_near_middle(frame, in_drawing(drawing, i), of_point(pivot.point))
  }
}

// How far across, and how far up or down, it is from c to the farthest corner, over w × c.w.
spec fn to_corner(frame: Frame, c: Complex, w: Int) -> Complex {
  Complex {
    x: max(c.x * w - frame.left * c.w, frame.right * c.w - c.x * w),
    y: max(c.y * w - frame.bottom * c.w, frame.top * c.w - c.y * w),
    w: w * c.w,
  }
}

proof fn point_is_near_pin(frame: Frame, p: Complex, pin: Complex) {
  spec corner = to_corner(frame, pin, p.w)

  require p.w > 0, pin.w > 0, frame.has(p.x, p.y)

  claim is_no_longer_than(minus(p, pin), corner.x + corner.y, corner.w)

  length_is_within_sides(minus(p, pin), corner.x, corner.y)
}

proof fn pin_reaches(pivot: Pivot, frame: Frame, drawing: Drawing) {
  spec corner = to_corner(frame, of_point(pivot.point), drawing.denominator.value())

  require frame.is_around(drawing)
  require pivot.reach.value() == corner.x + corner.y, pivot.parts.value() == corner.w

  claim pivot.reaches(drawing)

  prove every i in 0..max(drawing.count(), 1) {
    is_no_longer_than(
      minus(in_drawing(drawing, i), of_point(pivot.point)),
      pivot.reach.value(),
      pivot.parts.value(),
    )
  } by {
    point_is_near_pin(frame, in_drawing(drawing, i), of_point(pivot.point))
  }
}

proof fn corner_is_within_box(least: Frame, frame: Frame, pin: Complex, w: Int) {
  spec corner = to_corner(least, pin, w)

  require pin.w > 0

  claim if least.is_inside(frame) {
    corner.x + corner.y <= frame.stretched_to(pin, w).width_plus_height()
  }
}
