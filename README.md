# rotations
Rounded sines and cosines don't quite describe a rotation, so they slowly distort a drawing. This
package replaces an angle with a nearby one whose sine and cosine are fractions. That rotation keeps
every length exactly, and its inverse puts every point back. The package can also move and mirror a
drawing, just as exactly.

Add it to a Stet program with `stet add DIR you/rotations`, where DIR is this folder.

## Turning a drawing, and turning it back
A `Fraction` is an exact number of any size, such as `Fraction(1, 100)`. A `Point` has exact
coordinates, and a `Drawing` is a list of points that share one `denominator`, so that they turn quickly
together. To turn one, ask `approximate` for a `Rotation` that's within a tolerance of your angle.

```stet
import you/rotations { Drawing, Fraction, Point, approximate }

fn main() {
  // 30°, to within a hundredth of a degree.
  turn = approximate(:degrees(Fraction(30)), :degrees(Fraction(1, 100)))
  Console.print("{turn}")  // cos 2911/3361, sin 1680/3361

  triangle = Drawing([Point(0, 0), Point(4, 0), Point(4, 3)])
  turned = triangle.rotated(turn)
  corners = turned.points()
  Console.print("{corners[0].squared_distance(corners[2])}")  // 25
  Console.print("{turned.rotated(turn.inverse()) == triangle}")  // true
}
```

Rotations are about the origin, and a positive angle is counterclockwise if the y axis points up. The
angle and the tolerance can each be in `:degrees`, `:turns` or `:radians`. You get the rotation with
the least denominator, though one that's less than a billionth of the tolerance inside the edge may be
overlooked. The call fails if the tolerance is negative, or is zero for an angle that isn't a multiple
of 90°.

Each turn makes a drawing's numbers longer. So compose a *chain* of turns with `first.then(second)`,
and apply the total to the original drawing. Its angle can be off by the sum of their tolerances.

| Type | Other ways to make one | Other methods |
|-|-|-|
| `Fraction` | `power_of_ten`, `from_float`, `from_integers` | `add`, `compare`, `sign`, `to_float` |
| `Rotation` | `identity`, `quarter_turns`, `from_half_tangent`, `from_integers` | `cos`, `sin`, `bits`, `to_radians` |
| `Point` | `from_fractions`, `from_integers` | `rotated`, `moved`, `coordinates`, `to_floats` |
| `Drawing` | `from_ints(pairs, denominator)` | `moved`, `size`, `get`, `numerators`, `to_floats` |

To save a Rotation or a Point, keep the `signed_bytes` of its `x`, `y` and `denominator`. Read each
with `big.Integer.from_signed_bytes`, and pass them to `from_integers`.

## Motions
A `Motion` is any mix of turning about a point, moving and mirroring. It has `then` and `inverse` too.

```stet
import you/rotations { Drawing, Motion, Point, Rotation }

fn main() {
  // Open a door about its hinge.
  door = Drawing([Point(2, 1), Point(5, 1)])
  open = Motion.turn_about(Point(2, 1), Rotation.quarter_turns(1))
  Console.print("{door.moved(open).points()}")  // [(2, 1), (2, 4)]

  // Mirror it in the wall through two points. This fails with :no_line if they're equal.
  wall = Motion.mirror_through(Point(0, 1), Point(2, 2))
  Console.print("{wall}")  // mirror, cos 3/5, sin 4/5, move (-4/5, 8/5)
  Console.print("{Point(5, 1).moved(open.then(wall))}")  // (18/5, 4/5)
}
```

`Motion.move_by(x, y)` moves by two Fractions, `Motion.move_between(from, to)` moves from one point to
another, and `Motion.identity()` does nothing.

Every motion amounts to three steps: it mirrors in the x axis or not, turns about the origin, and then
moves. `mirrors()`, `rotation()` and `shift()` return those parts, so save a Motion by keeping them.
`Motion.from_parts` makes a motion from any three.

## Shortening
Nothing is rounded unless you ask, so a chain's numbers grow with each link. `bits()` is the size of a
rotation's denominator, or of the least one that serves a motion's cosine, sine and move together. A
motion's inverse can have twice as many bits. A *budget* is the most bits that you allow, and is at
least 1. Whatever already fits it comes back as it is, with bounds of zero.

`shorten(rotation, max_bits)` returns the nearest `rotation` that fits, and `max_change_radians`, which
bounds the change of angle. `shorten_motion(motion, max_bits, drawing)` keeps the mirror, shortens the
rotation in that way, and chooses a new move that suits the drawing. It also returns `max_distance`,
which bounds how far any point of the drawing lands from where it would have gone.

```stet
import you/rotations { Drawing, Fraction, Motion, Point, Rotation, shorten, shorten_motion }

fn main() {
  turn = Rotation.from_half_tangent(Fraction(15, 56))
  chain = turn.then(turn).then(turn)
  Console.print("{chain.bits()} bits")  // 36 bits
  Console.print("{shorten(chain, 8).rotation}")  // cos 0, sin 1

  // Keep a long chain within 64 bits.
  door = Drawing([Point(2, 1), Point(5, 1)])
  var total = Motion.identity(), drift = Fraction(0)
  for i in 1..=100 {
    link = Motion.turn_about(Point(i, -i), Rotation.from_half_tangent(Fraction(i, 30_011)))
    short = shorten_motion(total.then(link), 64, door)
    total = short.motion
    drift = drift.add(short.max_distance)
  }

  Console.print("{total.bits()} bits")  // 64 bits
  Console.print("{drift.compare(Fraction.power_of_ten(-15)) < 0}")  // true
}
```

If you shorten a chain more than once, add up the bounds, as this does. demo/main.stet does the same
for the angle of a thousand turns.

The *box* is the least upright one around the drawing, and an empty drawing counts as the point (0, 0).
Only the box matters, so it's faster to pass two opposite corners than a large drawing. Without a pin,
the new move is always rounded, even if it would fit. `max_distance` is then at most the angle bound ×
the box's (width + height) / 2, plus 2 / 2^max_bits, however far the drawing is from the origin.

## Pins
A *pin* is one point that shortening should leave where the old motion put it, such as a hinge. It can
be any point, given where it lies before the motion. It doesn't affect the mirror, the rotation or the
angle bound.

```stet
import you/rotations { Drawing, Fraction, Motion, Point, approximate, shorten_motion }

fn main() {
  hinge = Point(2, 1)
  door = Drawing([hinge, Point(902, 1), Point(902, 41), Point(2, 41)])
  turn = approximate(:degrees(Fraction(30)), :degrees(Fraction(1, 100)))
  open = Motion.turn_about(hinge, turn)

  loose = shorten_motion(open, 8, door)
  Console.print("{hinge.moved(loose.motion)}")  // (352/241, 445/241)
  pinned = shorten_motion(open, 8, door, pin: hinge)
  Console.print("{hinge.moved(pinned.motion)}")  // (2, 1)

  // This hinge isn't whole, and comes off.
  offset = Point.from_fractions(Fraction(21, 10), Fraction(1))
  rounded = shorten_motion(Motion.turn_about(offset, turn), 8, door, pin: offset)
  if rounded.pin_missed {
    Console.print("{offset.moved(rounded.motion)}")  // (5059/2410, 1)
  }
}
```

The pin lands exactly in its place if the move that does so fits the budget, as it always does if the
pin and that place have whole coordinates. `max_distance` is then at most the angle bound ×
(width + height), for the box around the drawing and the pin together. Otherwise the budget comes
first, and the move is rounded. The pin misses by up to 2 / 2^max_bits, `max_distance` grows by that
much, and `pin_missed` is true.

## Warnings
### When a result may surprise you
- **A pin is likely to miss if it or its place isn't whole,** even with a large budget, since the
  rotation takes nearly all of the bits. Misses can add up over a chain, so check `pin_missed` after
  each call. To keep a hinge exact, draw in units that make it whole. Or `shorten` the rotation alone
  and pass it to `Motion.turn_about`, which can add as many bits as the hinge's denominator has.
- **Distance bounds only add up if each link is fixed beforehand and goes on the end,** and you pass
  the same original drawing every time. They don't if a link goes in front, or is worked out from the
  shortened total. Shortening the roll below to 64 bits at each step, at either end, puts a corner off
  by up to 4.8 times the sum so far.
- **Points outside the box** can land much farther off than `max_distance`.
- **JSON won't read back a number of over 5,000 digits,** though it will write one. A chain of a few
  hundred turns can reach that, so save bytes.

### Slow jobs
- **Reading exact points after a long chain is slow,** as `points` and `get` put each in lowest terms.
  For display, use `to_floats`. For 3000 points after 10,000 turns, it takes 40 ms against 50 s.
- **Use a `List<Point>` if the points' denominators mostly differ.** A Drawing of 10,000 points that
  were each turned by a different angle takes about 1 GB to make. Turning it, or undoing that, can take
  many times as long as it does point by point.
- **A huge angle or tolerance is slow, and so is a very fine tolerance.** Nothing limits their digits,
  so limit those that come from strangers.
- **It's slow to roll a box by taking each hinge from where a corner now lies,** since that corner's
  numbers are as long as the chain's. Put each link in front instead, about the corner's original
  place. For 5000 links, that takes 0.2 s against 90 s.

```stet
import you/rotations { Drawing, Fraction, Motion, Point, Rotation, shorten_motion }

fn main() {
  corners = [Point(0, 0), Point(900, 0), Point(900, 40), Point(0, 40)]
  var slow = Motion.identity(), fast = Motion.identity()
  for i in 1..=400 {
    (corner, turn) = (corners[i % 4], Rotation.from_half_tangent(Fraction(i, 301)))
    slow = slow.then(Motion.turn_about(corner.moved(slow), turn))  // Avoid this.
    fast = Motion.turn_about(corner, turn).then(fast)
  }

  Console.print("{fast == slow}")  // true

  // Shorten once, at the end, so that the bound covers the exact roll.
  short = shorten_motion(fast, 64, Drawing(corners))
  Console.print("{short.max_distance.compare(Fraction.power_of_ten(-15)) < 0}")  // true
}
```

## Speed
These are rough times on one core. To measure yours, run `stet build bench/main.stet -o tmp/bench`,
and then `tmp/bench`.

| Job | Time |
|-|-|
| Approximate an angle to 10⁻⁹, 10⁻¹⁰⁰⁰ or 10⁻¹⁰⁰⁰⁰ radians | 10 µs, 3 ms, 0.5 s |
| Rotate a million points by a rotation of 29, 101 or 248 bits | 10 ms, 35 ms, 60 ms |
| Undo that | 40 ms, 200 ms, 500 ms |
| Convert a million points to the nearest floats | 300 ms |
| Compose 10,000 rotations, into 200,000 bits | 0.5 s |
| Shorten that chain to 64, 4096 or 200,000 bits | 1 ms, 40 ms, 1.5 s |
| Turn 3000 points by that chain, or undo that | 0.1 s, 4 s |
| Compose 10,000 hinges, into 190,000 bits | 0.6 s |
| Invert that motion, or shorten it to 64 bits for a million points | 60 ms, 90 ms |
| Move a million points by the shortened motion, or undo that | 10 ms, 40 ms |

## What's proved
The main claims are in rotations.stet, which also says how to read the code, and in proved.stet.
- **The chosen angle is within the tolerance,** in any two units, give or take whole turns.
  `approximate` fails in just the two cases above.
- **Rotations and motions are exact,** for a Point or a whole Drawing. Every rotation's cos² + sin² is
  1, squared distances are kept, the inverse restores every point, and a composed one does what its two
  parts do in turn.
- **A Drawing has the points that it was made from,** in order, and each moves as it would alone. Its
  denominator is always the least that serves them all.
- **Each kind of motion is what it says.** A turn has the given rotation and keeps its center, a move
  has no turn and goes by the given amount, and a mirror flips the drawing and keeps its two points. A
  mirror is refused just when those are equal. A motion's three parts rebuild it.
- **`==` compares values** for Fractions, Rotations, Points and Drawings, and for Motions it compares
  where they take every point. It doesn't convert an Angle's unit, so 180° isn't `==` to half a turn.
- **Shortening keeps to the budget,** leaves alone what fits, and changes the angle by no more than it
  reports. A shortened motion keeps its mirror, and has the rotation and angle bound that `shorten`
  gives.
- **No point that you pass to `shorten_motion` lands more than `max_distance` from its place,** with a
  pin or without, and that bound is within the limits above.
- **A pin lands exactly, or misses, as "Pins" says.** `pin_missed` is true just when the pin has missed
  in that call, and never without a pin.
- **These always end and never panic:** `approximate`, `shorten` and `shorten_motion` with a budget of
  one bit or more, either `then`, a Motion's `inverse` and `mirror_through`, and a Point's `rotated`,
  `moved` and `squared_distance`.
- **Fractions add and compare exactly,** and `power_of_ten`, `from_fractions`, `coordinates`, `cos` and
  `sin` give exact values.

### Where the proofs stop
- Shortening is proved to report at least the true change, but not to keep that change small. The
  limits on `max_distance` grow with the angle bound, so they rely on its tests.
- The distance bound is proved for one call, and for the points that you pass.
- The prover has no real numbers. So src/proofs/series.stet defines π by Machin's formula, and sines
  and cosines by their Taylor series, and src/proofs/tolerance.stet says what "within" means for all of
  their long partial sums. The last step is ordinary mathematics, which isn't proved here: those sums
  tend to the real values, the tangent rises from -1 to 1 radians, a rotation's half-angle tangent is
  sin / (1 + cos), and a change of angle a is at most 2 tan(a/2), which is what `shorten` bounds.
- "Never panic" leaves out running out of memory, or of stack in `big`'s recursions. It doesn't say
  how long a call takes.
- The other claims cover the calls that return. Rotating or moving a Drawing is proved to end, but its
  indexes, its sizes and that the divisor in its inner loop is odd are checked at run time.
- The arithmetic of Stet's `big` package is taken as its own claims describe it. Its gcd and its
  square root have no proofs, so this package has its own gcd, and corrects the root.

### What's only tested
- `approximate` picks the simplest rotation, even a right angle on the very edge of the tolerance, and
  `shorten` picks the nearest. The tests compare them with all the small ones.
- The bound from `shorten` is at most 6% over the true change.
- A multiple of 90° gives that exact rotation at any tolerance, and opposite angles and whole turns
  give matching rotations.
- Distance bounds add up over a chain, and two opposite corners can stand in for a drawing.
- Shortening without a pin gives just what a plain model in fractions does.
- Chosen angles agree with a different series, and π and a tangent with mpmath's digits, so a slip in
  the proofs' definitions would show.
- Floats, printing and saving work, and each example here prints what it shows (test/readme.sh).
- Work on a long chain takes at most 15 times as long as composing it (test/long_chains.stet).
- Composing motions, or moving a large drawing, takes at most 8 times as long as with rotations of that
  size, and usually 1 to 3 times (test/motion_speed.stet).
- Undoing a chain on a Drawing, wholly or in part, takes at most twice as long as undoing it point by
  point and gathering the points, unless their denominators mostly differ (test/undo_speed.stet).
