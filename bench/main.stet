// Times the package at real sizes, and checks that each large result is still exact.

import random
import rotations {
  Angle, Drawing, Fraction, Motion, Point, Rotation, approximate, shorten, shorten_motion,
}

const point_count = 1_000_000

// Prints how long the work took for each of its `count` items.
fn timed<T: Owned, E>(name: Str, count: Int, work: fn() -> T fails E) -> T fails E {
  start = Clock.monotonic()
  answer = work()
  nanoseconds = (Clock.monotonic() - start).float_seconds() * 1e9 / F64(count)
  Console.print("{name.pad_end(64)}{nanoseconds.to_fixed(1).pad_start(14)} ns")
  answer
}

fn degrees(n: Int) -> Angle { :degrees(Fraction(n, 7)) }

fn digits(count: i32) -> Angle { :radians(Fraction.power_of_ten(-count)) }

fn time_angles() {
  for (precision, count) in [(9, 10_000), (30, 10_000), (1000, 20), (10_000, 1)] {
    tolerance = digits(i32(precision))
    _ = timed("approximate to 1e-{precision} radians", count, () => {
      var bits = 0
      for i in 1..=count { bits += approximate(degrees(100 * i), tolerance).bits() }
      bits
    })
  }
}

fn time_chain() {
  var links = List<Rotation>()
  for i in 1..=10_000 {
    links.push(approximate(:radians(Fraction(i, 999)), digits(9)))
  }

  chain = timed("add a link to a chain of 10,000", links.size, () => {
    var total = Rotation.identity()
    for link in links { total = total.then(link) }
    total
  })

  for budget in [64, 4096, 200_000] {
    short = timed("shorten {chain.bits()} bits to {budget}", 1, () => shorten(chain, budget))
    if short.rotation.bits() > budget { panic("the budget wasn't met") }
  }

  undone = timed("compose that chain with its inverse", 1, () => chain.then(chain.inverse()))
  if undone != Rotation.identity() { panic("the chain wasn't undone") }

  row = Drawing.from_ints(List.filled_by(3000, i => (i, 1)))
  turned = timed("turn 3000 points by that chain", 1, () => row.rotated(chain))
  back = timed("undo that", 1, () => turned.rotated(chain.inverse()))
  if back != row { panic("the drawing wasn't restored") }
}

fn time_drawing(precision: i32) {
  var rng = random.new(1)
  corners = List.filled_by(
    point_count,
    _ => (rng.below(1 << 30) - (1 << 29), rng.below(1 << 30) - (1 << 29)),
  )
  drawing = Drawing.from_ints(corners, 1000)
  rotation = approximate(degrees(200), digits(precision))

  name = "a point of a million, with a rotation of {rotation.bits()} bits"
  turned = timed("{name}: rotate", point_count, () => drawing.rotated(rotation))
  back = timed("{name}: undo", point_count, () => turned.rotated(rotation.inverse()))
  _ = timed("{name}: to floats", point_count, () => turned.to_floats())
  if back != drawing { panic("the drawing wasn't restored") }

  sample = Drawing.from_ints(corners[..10_000], 1000).points()
  plain = timed(
    "the same for a Point on its own: rotate",
    sample.size,
    () => sample.map(point => point.rotated(rotation)),
  )
  for index, point in plain {
    if turned.get(index) != point { panic("a point went astray") }
  }
}

fn time_motions() {
  links = List.filled_by(10_000, i => {
    Motion.turn_about(Point(i, -i), Rotation.from_half_tangent(Fraction(i, 30_011)))
  })

  chain = timed("add a hinge to a chain of 10,000", links.size, () => {
    var total = Motion.identity()
    for link in links { total = total.then(link) }
    total
  })

  inverse = timed("invert that motion of {chain.bits()} bits", 1, () => chain.inverse())
  undone = timed("compose it with its inverse", 1, () => chain.then(inverse))
  if undone != Motion.identity() { panic("the chain wasn't undone") }

  var rng = random.new(1)
  corners = List.filled_by(point_count, _ => (rng.below(1 << 30), rng.below(1 << 30)))
  drawing = Drawing.from_ints(corners, 1000)
  short =
    timed("shorten it to 64 bits for a million points", 1, () => shorten_motion(chain, 64, drawing))
  pin = Point(2, 1)
  _ = timed("the same with a pin", 1, () => shorten_motion(chain, 64, drawing, pin))

  name = "a point of a million, with a motion of {short.motion.bits()} bits"
  moved = timed("{name}: move", point_count, () => drawing.moved(short.motion))
  back = timed("{name}: undo", point_count, () => moved.moved(short.motion.inverse()))
  if back != drawing { panic("the drawing wasn't restored") }
}

fn main() {
  time_angles()
  time_chain()
  for precision in [9, 15, 30, 75] { time_drawing(i32(precision)) }
  time_motions()
}
