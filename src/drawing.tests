import ./fraction { Fraction }
import ./samples { Action, AnySpot, SmallSpot, Turn, chain, sequence, triple }

test "a drawing's points share one denominator" {
  drawing = Drawing.from_ints([(0, 0), (10, 0), (4, 6)], 4).rotated(triple(3, 4, 5))
  expect drawing.denominator == Integer.from_int(10)
  expect drawing.numerators(1) == (Integer.from_int(15), Integer.from_int(20))
  expect drawing.points().map(point => "{point}") == ["(0, 0)", "(3/2, 2)", "(-3/5, 17/10)"]
  expect drawing.to_floats() == [(0.0, 0.0), (1.5, 2.0), (-0.6, 1.7)]
  expect drawing.get(each(-1, 3)) is none
}

test "points with different denominators share the least one, there and back" {
  drawing = Drawing([
    Point.from_fractions(Fraction(1, 2), Fraction(0)),
    Point.from_fractions(Fraction(0), Fraction(1, 3)),
    Point.from_fractions(Fraction(1, 5), Fraction(1, 7)),
  ])
  expect drawing.denominator == Integer.from_int(210)

  turned = drawing.rotated(triple(3, 4, 5))
  expect "{turned.points()}" == "[(3/10, 2/5), (-4/15, 1/5), (1/175, 43/175)]"
  expect turned.denominator == Integer.from_int(1050)

  back = turned.rotated(triple(3, 4, 5).inverse())
  expect back == drawing and back.denominator == Integer.from_int(210)
}

test "a drawing with no points, or only the origin, stays as it is" {
  drawing = Drawing.from_ints(List.filled(each(0, 3), (0, 0)), 7)
  expect drawing.denominator == one()
  expect drawing.rotated(triple(3, 4, 5)) == drawing
}

test "a coordinate that no float can hold gives no floats" {
  expect Drawing([Point.from_integers(one(), one().shl(1024), one())]).to_floats() is none
}

test "Ints make the same drawing as points do" (pairs: List<(Int, Int)>, parts: u32) {
  denominator = Integer.from_int(Int(parts) + 1)
  points = pairs.map(
    ((x, y)) => Point.from_integers(Integer.from_int(x), Integer.from_int(y), denominator)
  )
  expect Drawing.from_ints(pairs, Int(parts) + 1) == Drawing(points)
  expect Drawing(points).points() == points
}

type Step = turn(Turn) | turn_by_chain(List<Turn>) | undo

// Point.rotated is the plain version, and it's proved to be rigid.
test "a drawing moves as its points do, and undoing restores it" (
  spots: List<AnySpot>,
  steps: List<Step>,
) {
  var points = spots.first_items(12).map(spot => spot.point())
  var drawing = Drawing(points), history = List<(Drawing, Rotation)>()
  for step in steps.first_items(10) {
    rotation = match step {
      :turn(turn) => turn.rotation()
      :turn_by_chain(turns) => chain(turns)
      :undo => (history.last() else continue).1.inverse()
    }

    next = drawing.rotated(rotation)
    points = points.map(point => point.rotated(rotation))
    expect next.points() == points and next == Drawing(points)
    if step is :undo { expect history.pop()?.0 == next } else { history.push((drawing, rotation)) }

    drawing = next
  }
}

test "a factor is only canceled if the very last point has it too" {
  last = each((25, 50), (5, 10), (2, -1), (1, 0))
  drawing = Drawing.from_ints(List.filled(100, (75, -25)) + [last])
  rotation = triple(-7, 24, 25)
  expect drawing.rotated(rotation)
    == Drawing(drawing.points().map(point => point.rotated(rotation)))
}

fn about_half() -> Motion {
  Motion.turn_about(Point.from_fractions(Fraction(1, 2), Fraction(0)), triple(3, 4, 5))
}

test "a moved drawing keeps its order, and has the least denominator" {
  drawing = Drawing.from_ints([(1, 0), (11, 0), (0, 0)], 2)
  moved = drawing.moved(about_half())
  expect moved.points().map(point => "{point}") == ["(1/2, 0)", "(7/2, 4)", "(1/5, -2/5)"]
  expect moved.denominator == Integer.from_int(10)

  back = moved.moved(about_half().inverse())
  expect back == drawing and back.denominator == Integer.from_int(2)
}

test "an empty drawing stays empty, however it's moved" (actions: List<Action>) {
  for motion in [about_half(), sequence(actions.first_items(8))] {
    expect Drawing([]).moved(motion) == Drawing([])
  }
}

test "a drawing follows a motion as its points do, and undoing restores it" (
  small: List<SmallSpot>,
  large: AnySpot?,
  steps: List<List<Action>>,
) {
  var points = small.first_items(20).map(spot => spot.point())
  if large is some(spot) { points.push(spot.point()) }
  var drawing = Drawing(points)
  for actions in steps.first_items(5) {
    motion = sequence(actions.first_items(4))
    next = drawing.moved(motion)
    points = points.map(point => point.moved(motion))
    expect next.points() == points and next == Drawing(points)
    expect next.moved(motion.inverse()) == drawing
    drawing = next
  }
}

test "a move cancels as much as the very last point allows" {
  (parts, last) = (each(8, 27, 1000), each(0, 1, 2, 3, 4, 9, 10, 250))
  drawing = Drawing.from_ints(List.filled(100, (1, -1)) + [(1 + last, -1)], parts)
  expect drawing.moved(Motion.move_by(Fraction(-1, parts), Fraction(1, parts)))
    == Drawing.from_ints(List.filled(100, (0, 0)) + [(last, 0)], parts)
}

test "a move by the least float is undone" {
  least = Fraction.from_float(F64.from_bits(1)) else panic("it's finite")
  (drawing, nudge) = (Drawing.from_ints([(3, -4), (-5, 0)], 6), Motion.move_by(least, least))
  expect drawing.moved(nudge).moved(nudge.inverse()) == drawing
}
