// Checks that work on a long chain doesn't take much longer than composing it did. That time grows
// as the square of its length, so at this length a job whose time grows faster stands out, however
// fast the machine is.

import rotations { Drawing, Fraction, Point, Rotation, shorten }
import ./harness { after_each, keeps_pace }

const link_count = 6000

// How many times as long as composing a job may take.
const allowance = 15.0

// Times the job against composing the links.
fn keeps_up<T: Owned>(name: Str, links: [Rotation], job: fn() -> T) -> Bool {
  keeps_pace(
    name,
    allowance,
    () => after_each(Rotation.identity(), links, Rotation.then),
    () => job(),
  )
}

fn main() -> u8 {
  links = List.filled_by(link_count, i => Rotation.from_half_tangent(Fraction(i + 1, 30_011)))
  chain = after_each(Rotation.identity(), links, Rotation.then)
  (point, drawing) = (Point(3, 4).rotated(chain), Drawing([Point(3, 4)]).rotated(chain))
  ring = links[..link_count / 2].map(link => Point(3, 4).rotated(link))
  results = [
    // Each way to build up a long value, a step at a time.
    keeps_up(
      "turn a point by each link",
      links,
      () => after_each(Point(3, 4), links, Point.rotated),
    ),
    keeps_up(
      "turn a drawing by each link",
      links,
      () => after_each(Drawing([Point(3, 4)]), links, Drawing.rotated),
    ),
    keeps_up(
      "add up fractions",
      links,
      () => after_each(Fraction(0), links, (sum, link) => sum.add(link.sin())),
    ),
    keeps_up("gather points", links, () => Drawing(ring)),

    // Each thing to do with one.
    keeps_up("shorten by a bit", links, () => shorten(chain, chain.bits() - 1)),
    keeps_up("shorten by half", links, () => shorten(chain, chain.bits() / 2)),
    keeps_up("compose", links, () => (chain.then(chain), chain.then(chain.inverse()))),
    keeps_up("restore", links, () => Rotation.from_integers(chain.x, chain.y, chain.denominator)),
    keeps_up(
      "undo",
      links,
      () => (point.rotated(chain.inverse()), drawing.rotated(chain.inverse())),
    ),
    keeps_up("measure", links, () => point.squared_distance(Point(1, 2))),
    keeps_up("show", links, () => ("{chain} {point}", drawing.points(), drawing.to_floats())),
  ]
  if results.has(false) { 1 } else { 0 }
}
