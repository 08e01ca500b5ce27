// Checks that motions take at most a few times as long as rotations of the same size do.

import big
import random
import rotations { Drawing, Fraction, Motion, Point, Rotation, approximate, shorten_motion }
import ./harness { after_each, keeps_pace, timed }

const link_count = 4000
const point_count = 200_000

// How many times as long a motion may take. The slowest job takes about 4.
const allowance = 8.0

fn hinges(count: Int, parts: Int = 1) -> List<Motion> {
  List.filled_by(count, i => {
    rotation = Rotation.from_half_tangent(Fraction(i + 1, 30_011))
    Motion.turn_about(
      Point.from_fractions(Fraction(i + 1, parts), Fraction(-i - 1, parts)),
      rotation,
    )
  })
}

fn chains_keep_pace() -> Bool {
  links = hinges(link_count)
  turns = links.map(link => link.rotation())
  mirror = Motion.mirror_through(Point(0, 0), Point(1, 1)) catch _ { panic("the points differ") }
  mirrors = links.map(link => link.then(mirror))
  (decimal, binary) = (hinges(link_count, 1001 * 1000), hinges(link_count, 1 << 52))
  (point, drawing) = (Point(3, 4), Drawing([Point(3, 4), Point(0, 1)]))
  results = [
    keeps_pace(
      "add links at the end",
      allowance,
      () => after_each(Rotation.identity(), turns, Rotation.then),
      () => after_each(Motion.identity(), links, Motion.then),
    ),
    keeps_pace(
      "add mirrored links at the start",
      allowance,
      () => after_each(Rotation.identity(), turns, (total, turn) => turn.then(total)),
      () => after_each(Motion.identity(), mirrors, (total, link) => link.then(total)),
    ),
    keeps_pace(
      "add links whose hinges have one denominator",
      allowance,
      () => after_each(Rotation.identity(), turns, Rotation.then),
      () => after_each(Motion.identity(), decimal, Motion.then),
    ),
    keeps_pace(
      "add links whose hinges are floats",
      allowance,
      () => after_each(Rotation.identity(), turns, Rotation.then),
      () => after_each(Motion.identity(), binary, Motion.then),
    ),
    keeps_pace(
      "repeat one link",
      allowance,
      () => after_each(Rotation.identity(), turns, (total, _) => total.then(turns[1])),
      () => after_each(Motion.identity(), links, (total, _) => total.then(links[1])),
    ),
    keeps_pace(
      "move a point by each link",
      allowance,
      () => after_each(point, turns, Point.rotated),
      () => after_each(point, links, Point.moved),
    ),
    keeps_pace(
      "move a drawing by each link",
      allowance,
      () => after_each(drawing, turns, Drawing.rotated),
      () => after_each(drawing, links, Drawing.moved),
    ),
  ]
  not results.has(false)
}

// A plan in thousandths. If it begins with round numbers, they suggest that more cancels than does.
fn plan(round_count: Int) -> Drawing {
  var rng = random.new(1)
  corners = List.filled_by(point_count, i => {
    step = if i < round_count { 1000 } else { 1 }
    (rng.below(1 << 20) * step, rng.below(1 << 20) * step)
  })

  Drawing.from_ints(corners, 1000)
}

// Returns a rotation with as many bits as the motion has, or one fewer.
fn rotation_like(motion: Motion) -> Rotation {
  run = big.Integer.from_int(1).shl((motion.bits() - 1) / 2)
  Rotation.from_half_tangent(Fraction.from_integers(run.shr(1).add_int(1), run))
}

fn drawing_keeps_pace(name: Str, drawing: Drawing, motion: Motion) -> Bool {
  rotation = rotation_like(motion)
  (turned, moved) = (drawing.rotated(rotation), drawing.moved(motion))
  (turn_back, move_back) = (rotation.inverse(), motion.inverse())
  there = keeps_pace(
    "{name}, with {motion.bits()} bits against {rotation.bits()}",
    allowance,
    () => drawing.rotated(rotation),
    () => drawing.moved(motion),
  )
  back = keeps_pace(
    "undo that",
    allowance,
    () => turned.rotated(turn_back),
    () => moved.moved(move_back),
  )
  there and back and moved.moved(move_back) == drawing
}

fn drawings_keep_pace() -> Bool {
  turn = approximate(:degrees(Fraction(30)), :degrees(Fraction(1, 1_000_000)))
  hinge =
    Motion.turn_about(Point.from_fractions(Fraction(4_000_000_001, 1000), Fraction(1, 16)), turn)
  mirror = Motion.mirror_through(Point(0, 1), Point(2000, 1237))
  float = Fraction.from_float(0.1) else panic("it's finite")
  chain = after_each(Motion.identity(), hinges(10), Motion.then)
  results = [
    drawing_keeps_pace("turn a plan about a far hinge", plan(0), hinge),
    drawing_keeps_pace("the same with round numbers first", plan(100), hinge),
    drawing_keeps_pace("the same with only the last point not round", plan(point_count - 1), hinge),
    drawing_keeps_pace("mirror a plan", plan(0), mirror),
    drawing_keeps_pace(
      "move it by thousandths",
      plan(100),
      Motion.move_by(Fraction(7, 1000), Fraction(3)),
    ),
    drawing_keeps_pace("move it by a float", plan(0), Motion.move_by(float, float)),
    drawing_keeps_pace("move it by a chain", plan(0), chain),
  ]
  not results.has(false)
}

// A chain of 2000 hinges has to be composed, shortened and applied within 10 seconds. That's
// hundreds of times what it takes, so this job needs no baseline.
fn long_chain_is_shortened_in_time() -> Bool {
  square = Drawing.from_ints([(0, 0), (1000, 0), (1000, 1000), (0, 1000)])
  (_, taken) = timed(() => {
    chain = after_each(Motion.identity(), hinges(2000), Motion.then)
    (Point(0, 0).moved(chain), square.moved(shorten_motion(chain, 64, square).motion))
  })

  Console.print("compose and shorten 2000 hinges: {taken.ms()} ms")
  taken < 10s
}

fn main() -> u8 {
  results = [chains_keep_pace(), drawings_keep_pace(), long_chain_is_shortened_in_time()]
  if results.has(false) { 1 } else { 0 }
}
