// Checks that undoing a chain on a Drawing takes at most twice as long as undoing it on each Point
// and gathering those.

import big { Integer }
import random
import rotations { Drawing, Fraction, Motion, Point, Rotation }
import ./harness { after_each, keeps_pace }

// How many times as long as its points a drawing may take.
const allowance = 2.0

// Short numbers are what a Drawing is built for, and it takes under a tenth as long with those.
const short_allowance = 0.35

// Times one way against the other, and checks that both give the expected drawing.
fn undoes_in_time(
  name: Str,
  expected: Drawing,
  whole: fn() -> Drawing,
  apart: fn() -> Drawing,
  limit: F64 = allowance,
) -> Bool {
  keeps_pace(
    name,
    limit,
    () => apart(),
    () => whole(),
    (gathered, undone) => {
      if gathered != expected or undone != expected { panic("wrong drawing: {name}") }
    },
  )
}

// Turns the points by all of the links, and times undoing all but the first `kept`.
fn undoes_turns(name: Str, points: [Point], links: [Rotation], kept: Int) -> Bool {
  first = after_each(Rotation.identity(), links[..kept], Rotation.then)
  rest = after_each(Rotation.identity(), links[kept..], Rotation.then)
  (chain, back, drawing) = (first.then(rest), rest.inverse(), Drawing(points))
  (turned, turned_points) = (drawing.rotated(chain), points.map(point => point.rotated(chain)))
  undoes_in_time(
    "{name}, undoing {links.size - kept} of {links.size}",
    drawing.rotated(first),
    () => turned.rotated(back),
    () => Drawing(turned_points.map(point => point.rotated(back))),
  )
}

// Moves the points by all of the links, and times undoing all but the first `kept`.
fn undoes_motions(name: Str, points: [Point], links: [Motion], kept: Int) -> Bool {
  first = after_each(Motion.identity(), links[..kept], Motion.then)
  rest = after_each(Motion.identity(), links[kept..], Motion.then)
  (chain, back, drawing) = (first.then(rest), rest.inverse(), Drawing(points))
  (moved, moved_points) = (drawing.moved(chain), points.map(point => point.moved(chain)))
  undoes_in_time(
    "{name}, undoing {links.size - kept} of {links.size}",
    drawing.moved(first),
    () => moved.moved(back),
    () => Drawing(moved_points.map(point => point.moved(back))),
  )
}

fn row_keeps_pace() -> Bool {
  row = List.filled_by(100, i => Point(i, 1))
  turns = List.filled_by(3000, i => Rotation.from_half_tangent(Fraction(i + 1, 30_011)))
  hinges = List.filled_by(turns.size, i => Motion.turn_about(Point(i + 1, -i - 1), turns[i]))
  results = [
    undoes_turns("a row, by turns", row, turns, kept: 0),
    undoes_motions("a row, by hinges", row, hinges, kept: 0),
    undoes_turns("a row, by turns", row, turns, kept: 1),
  ]
  not results.has(false)
}

fn short_turn_stays_fast() -> Bool {
  turn = Rotation.from_half_tangent(Fraction(10_000, 30_011))
  (row, back) = (Drawing.from_ints(List.filled_by(1_000_000, i => (i, 1))), turn.inverse())
  turned = row.rotated(turn)
  turned_points = turned.points()
  undoes_in_time(
    "a million points, undoing a short turn",
    row,
    () => turned.rotated(back),
    () => Drawing(turned_points.map(point => point.rotated(back))),
    short_allowance,
  )
}

// What the points are like. Each of the last three misleads a guess from the first few points about
// how much cancels.
type Plan = whole | thousandths | round_numbers_first | steadily_finer | half_at_origin

fn Plan.point(self, index: Int, count: Int, edit rng: random.Rng) -> Point {
  if self == :half_at_origin and index < count / 2 { return Point(0, 0) }
  parts = match self {
    :whole | :half_at_origin => 1
    :thousandths => 1000
    :round_numbers_first => if index < count - 1 { 1 } else { 1000 }
    :steadily_finer => 10.pow(16 * index / count)
  }

  Point.from_fractions(Fraction(coordinate(edit rng), parts), Fraction(coordinate(edit rng), parts))
}

fn coordinate(edit rng: random.Rng) -> Int { rng.below(1 << 21) - (1 << 20) }

// What a chain's links are. Only the last two have even denominators.
type Chain = turns | hinges | mirrors | decimal_hinges | tiny_moves

fn Chain.link(self, index: Int, edit rng: random.Rng) -> Motion {
  turn = Rotation.from_half_tangent(Fraction(1 + rng.below(10_000), 30_011))
  (x, y) = (coordinate(edit rng), coordinate(edit rng))
  match self {
    :turns => Motion.turn_about(Point(0, 0), turn)
    :hinges => Motion.turn_about(Point(x, y), turn)
    :mirrors => Motion.from_parts(true, turn, Point(x, y))
    :decimal_hinges =>
      Motion.turn_about(Point.from_fractions(Fraction(x, 1000), Fraction(y, 1000)), turn)
    :tiny_moves => {
      parts = Integer.from_int(10).pow(3 * index)
      shift = Point.from_integers(Integer.from_int(x), Integer.from_int(y), parts)
      Motion.move_between(Point(0, 0), shift)
    }
  }
}

// Draws the links, the points and how much of the chain to undo.
fn drawn_job_keeps_pace(chain: Chain, plan: Plan, link_count: Int, edit rng: random.Rng) -> Bool {
  var links = List<Motion>(), points = List<Point>()
  for index in 0..link_count { links.push(chain.link(index, edit rng)) }
  point_count = 100 + 40_000 / (10 + link_count)
  for index in 0..point_count { points.push(plan.point(index, point_count, edit rng)) }

  kept = [0, 1, rng.below(link_count), link_count - 1][rng.below(4)]
  name = "{plan.name}, by {chain.name}"
  if chain == :turns {
    undoes_turns(name, points, links.map(link => link.rotation()), kept)
  } else {
    undoes_motions(name, points, links, kept)
  }
}

// Tries every kind of chain on every kind of drawing, at lengths from a word to hundreds of them.
fn drawn_jobs_keep_pace() -> Bool {
  var rng = random.new(1), results = List<Bool>()
  for chain in Chain.all {
    for plan in Plan.all {
      for least in [2, 8, 32, 128, 512] {
        results.push(drawn_job_keeps_pace(chain, plan, least + rng.below(least), edit rng))
      }
    }
  }

  not results.has(false)
}

fn main() -> u8 {
  results = [row_keeps_pace(), short_turn_stays_fast(), drawn_jobs_keep_pace()]
  if results.has(false) { 1 } else { 0 }
}
