// Checks that work on a long chain doesn't take much longer than composing it did. That time grows
// as the square of its length, so at this length a job whose time grows faster stands out, however
// fast the machine is.

import rotations { Drawing, Fraction, Point, Rotation, shorten }

const link_count = 6000

// How many times as long as composing a job may take.
const allowance = 15

fn time_of<T: Owned>(job: fn() -> T) -> Duration {
  start = Clock.monotonic()
  _ = job()
  Clock.monotonic() - start
}

fn composed(links: [Rotation]) -> Rotation {
  var total = Rotation.identity()
  for link in links { total = total.then(link) }
  total
}

// A busy machine can slow down any one run, so a job gets three.
fn keeps_pace<T: Owned>(name: Str, links: [Rotation], job: fn() -> T) -> Bool {
  for _ in 0..3 {
    (composing, taken) = (time_of(() => composed(links)), time_of(() => job()))
    Console.print("{name}: {taken.ms()} ms, and composing took {composing.ms()} ms")
    if taken <= composing * allowance { return true }
  }

  Log.line("too slow: {name}")
  false
}

fn turned_point(links: [Rotation]) -> Point {
  var point = Point(3, 4)
  for link in links { point = point.rotated(link) }
  point
}

fn turned_drawing(links: [Rotation]) -> Drawing {
  var drawing = Drawing([Point(3, 4)])
  for link in links { drawing = drawing.rotated(link) }
  drawing
}

fn sum_of_sines(links: [Rotation]) -> Fraction {
  var sum = Fraction(0)
  for link in links { sum = sum.add(link.sin()) }
  sum
}

fn main() -> u8 {
  links = List.filled_by(link_count, i => Rotation.from_half_tangent(Fraction(i + 1, 30_011)))
  chain = composed(links)
  (point, drawing) = (Point(3, 4).rotated(chain), Drawing([Point(3, 4)]).rotated(chain))
  ring = links[..link_count / 2].map(link => Point(3, 4).rotated(link))
  results = [
    // Each way to build up a long value, a step at a time.
    keeps_pace("turn a point by each link", links, () => turned_point(links)),
    keeps_pace("turn a drawing by each link", links, () => turned_drawing(links)),
    keeps_pace("add up fractions", links, () => sum_of_sines(links)),
    keeps_pace("gather points", links, () => Drawing(ring)),

    // Each thing to do with one.
    keeps_pace("shorten by a bit", links, () => shorten(chain, chain.bits() - 1)),
    keeps_pace("shorten by half", links, () => shorten(chain, chain.bits() / 2)),
    keeps_pace("compose", links, () => (chain.then(chain), chain.then(chain.inverse()))),
    keeps_pace("restore", links, () => Rotation.from_integers(chain.x, chain.y, chain.denominator)),
    keeps_pace(
      "undo",
      links,
      () => (point.rotated(chain.inverse()), drawing.rotated(chain.inverse())),
    ),
    keeps_pace("measure", links, () => point.squared_distance(Point(1, 2))),
    keeps_pace("show", links, () => ("{chain} {point}", drawing.points(), drawing.to_floats())),
  ]
  if results.has(false) { 1 } else { 0 }
}
