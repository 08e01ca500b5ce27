// Checks that undoing a chain on a Drawing takes at most twice as long as undoing it on each Point
// and gathering those. Both ways are timed, so it doesn't matter how fast the machine is.

import rotations { Drawing, Fraction, Motion, Point, Rotation }

// How many times as long as its points a drawing may take.
const allowance = 2.0

fn timed(job: fn() -> Drawing) -> (Drawing, F64) {
  start = Clock.monotonic()
  drawing = job()
  (drawing, (Clock.monotonic() - start).float_seconds())
}

// A busy machine can slow down any one run, so each way is judged by its best.
fn keeps_pace(
  name: Str,
  expected: Drawing,
  whole: fn() -> Drawing,
  apart: fn() -> Drawing,
) -> Bool {
  var taken = F64.infinity(), usual = F64.infinity()
  for tries in 0..10 {
    if tries >= 2 and taken <= usual * allowance { break }
    ((undone, whole_time), (gathered, apart_time)) = (timed(() => whole()), timed(() => apart()))
    if undone != expected or gathered != expected { panic("wrong drawing: {name}") }
    (taken, usual) = (min(taken, whole_time), min(usual, apart_time))
  }

  report =
    "{name}: {(taken * 1000.0).to_fixed(1)} ms, or {(taken / usual).to_fixed(2)} times as long"
  if taken > usual * allowance { Log.line("too slow: {report}") } else { Console.print(report) }
  taken <= usual * allowance
}

fn turn_of(links: [Rotation]) -> Rotation {
  var total = Rotation.identity()
  for link in links { total = total.then(link) }
  total
}

fn motion_of(links: [Motion]) -> Motion {
  var total = Motion.identity()
  for link in links { total = total.then(link) }
  total
}

// Turns the points by all of the links, and times undoing all but the first `kept`.
fn undoes_turns(name: Str, points: [Point], links: [Rotation], kept: Int) -> Bool {
  (first, rest) = (turn_of(links[..kept]), turn_of(links[kept..]))
  (chain, back, drawing) = (first.then(rest), rest.inverse(), Drawing(points))
  (turned, turned_points) = (drawing.rotated(chain), points.map(point => point.rotated(chain)))
  keeps_pace(
    "{name}, undoing {links.size - kept} of {links.size}",
    drawing.rotated(first),
    () => turned.rotated(back),
    () => Drawing(turned_points.map(point => point.rotated(back))),
  )
}

// The same for motions.
fn undoes_motions(name: Str, points: [Point], links: [Motion], kept: Int) -> Bool {
  (first, rest) = (motion_of(links[..kept]), motion_of(links[kept..]))
  (chain, back, drawing) = (first.then(rest), rest.inverse(), Drawing(points))
  (moved, moved_points) = (drawing.moved(chain), points.map(point => point.moved(chain)))
  keeps_pace(
    "{name}, undoing {links.size - kept} of {links.size}",
    drawing.moved(first),
    () => moved.moved(back),
    () => Drawing(moved_points.map(point => point.moved(back))),
  )
}

fn row_keeps_pace() -> Bool {
  row = List.filled_by(100, i => Point(i, 1))
  turns = List.filled_by(3000, i => Rotation.from_half_tangent(Fraction(i + 1, 30_011)))
  hinges = List.filled_by(turns.size, i => Motion.turn_about(Point(i + 1, -i - 1), turns[i]))
  results = [
    undoes_turns("a row, by turns", row, turns, kept: 0),
    undoes_motions("a row, by hinges", row, hinges, kept: 0),
    undoes_turns("a row, by turns", row, turns, kept: 1),
  ]
  not results.has(false)
}

fn main() -> u8 {
  if row_keeps_pace() { 0 } else { 1 }
}
