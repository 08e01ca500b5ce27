# rotations
Rounded sines and cosines don't quite describe a rotation, so they slowly distort a drawing. This
package replaces an angle with a nearby one whose sine and cosine are fractions. That rotation keeps
every length exactly, and its inverse puts every point back. A *motion* does the same for any mix of
turning about a point, moving and mirroring.

Add it to a Stet program with `stet add DIR you/rotations`, where DIR is this folder.

```stet
import you/rotations { Drawing, Fraction, Point, approximate, shorten }

fn main() {
  // 30°, to within a hundredth of a degree.
  turn = approximate(:degrees(Fraction(30)), :degrees(Fraction(1, 100)))
  Console.print("{turn}")  // cos 2911/3361, sin 1680/3361

  triangle = Drawing([Point(0, 0), Point(4, 0), Point(4, 3)])
  turned = triangle.rotated(turn)
  corners = turned.points()
  Console.print("{corners[0].squared_distance(corners[2])}")  // 25
  Console.print("{turned.rotated(turn.inverse()) == triangle}")  // true

  // Composing is exact, so the integers grow until you ask to shorten them.
  chain = turn.then(turn).then(turn)
  short = shorten(chain, 8)
  Console.print("{chain.bits()} bits became {short.rotation}")  // 36 bits became cos 0, sin 1
  Console.print("{short.max_change_radians.compare(Fraction(1, 1000)) < 0}")  // true
}
```

demo/main.stet is a longer example, which keeps a chain of a thousand turns within 64 bits.

| Name | What it does |
|-|-|
| `approximate(angle, tolerance)` | Returns the rotation with the least denominator within the tolerance, though it may overlook one that's less than a billionth of the tolerance inside the edge. It fails if the tolerance is negative, or is zero for an angle that isn't a multiple of 90°. |
| `shorten(rotation, max_bits)` | Returns the nearest rotation that fits, and a bound on the change in radians. Add up the bounds if you shorten a chain more than once. |
| `Angle` | `:degrees(f)`, `:turns(f)` or `:radians(f)`, for a Fraction of any size. |
| `Fraction` | `Fraction(45, 2)`, `power_of_ten(-30)`, `from_float` or `from_integers`. It has `add`, `compare`, `sign` and `to_float`. |
| `Rotation` | Has `then`, `inverse`, `cos`, `sin`, `bits` and `to_radians`. Exact ones come from `identity`, `quarter_turns` and `from_half_tangent`. |
| `Point` | `Point(3, 4)`, `from_fractions` or `from_integers`. It has `rotated`, `moved`, `squared_distance`, `coordinates` and `to_floats`. |
| `Drawing` | Many points over one `denominator`: `Drawing(points)`, or `from_ints(pairs, denominator)`. It has `rotated`, `moved`, `size`, `get`, `points`, `numerators` and `to_floats`. |

Rotations are about the origin, and a positive angle is counterclockwise if the y axis points up.
Each rotation makes a drawing's numbers longer, so for a long chain, compose the rotations and apply
the total to the original drawing. The total's angle can be off by the sum of their tolerances.

**To display a drawing after a long chain, read it with `to_floats`.** `points` and `get` put each exact
point in lowest terms, which is slow for long numbers. For 3000 points that were turned by a chain of
10,000 rotations, `points` takes about 50 s, and `to_floats` takes 40 ms.

Nothing limits how many digits an angle or a tolerance has, and a huge one is slow just as a fine one
is, so limit those that come from strangers. A Drawing's denominator has to serve all of its points,
so use a `List<Point>` if theirs mostly differ: a Drawing of 10,000 points that were each turned by a
different angle takes about 1 GB to make, and turning such a Drawing, or undoing that, can take many
times as long as it does point by point.

To save a Rotation, keep its `x`, `y` and `denominator` for `from_integers`. Save each with
`signed_bytes`, and read it with `big.Integer.from_signed_bytes`. JSON will write a number of any
length, but won't read one of over 5,000 digits, which a chain of a few hundred turns can reach.

## Motions
```stet
import you/rotations { Drawing, Fraction, Motion, Point, Rotation, shorten_motion }

fn main() {
  // Open a door about its hinge.
  door = Drawing([Point(2, 1), Point(5, 1)])
  open = Motion.turn_about(Point(2, 1), Rotation.quarter_turns(1))
  Console.print("{open}")  // cos 0, sin 1, move (3, -1)
  Console.print("{door.moved(open).points()}")  // [(2, 1), (2, 4)]

  // Mirror it in a wall, for the opposite room. This fails if the two points are equal.
  wall = Motion.mirror_through(Point(0, 1), Point(2, 2))
  Console.print("{wall}")  // mirror, cos 3/5, sin 4/5, move (-4/5, 8/5)
  Console.print("{Point(5, 1).moved(open.then(wall))}")  // (18/5, 4/5)

  // Keep a long chain within 64 bits. Always pass the original drawing, and add up the bounds.
  var total = Motion.identity(), drift = Fraction(0)
  for i in 1..=100 {
    link = Motion.turn_about(Point(i, -i), Rotation.from_half_tangent(Fraction(i, 30_011)))
    short = shorten_motion(total.then(link), 64, door)
    total = short.motion
    drift = drift.add(short.max_distance)
  }

  ends = door.moved(total).points()
  Console.print("{total.bits()} bits")  // 64 bits
  Console.print("{ends[0].squared_distance(ends[1])}")  // 9
  Console.print("{drift.compare(Fraction.power_of_ten(-15)) < 0}")  // true
}
```

| Name | What it does |
|-|-|
| `Motion.identity()` | Does nothing. |
| `Motion.turn_about(center, rotation)` | Turns about any point. |
| `Motion.move_by(x, y)`, `Motion.move_between(from, to)` | Moves by two Fractions, or from one point to another. |
| `Motion.mirror_through(p, q)` | Mirrors in the line through two points. It fails with `:no_line` if they're equal. |
| `Motion.from_parts(mirrors, rotation, shift)` | Mirrors in the x axis or not, then turns about the origin, and then moves by the Point `shift`. Every motion amounts to these steps, which `mirrors()`, `rotation()` and `shift()` return. |
| `first.then(second)`, `inverse()` | Compose and undo, with nothing rounded. An inverse can have twice as many bits. |
| `bits()` | The size of the least denominator that serves the cosine, the sine and the move together. |
| `shorten_motion(motion, max_bits, drawing)` | Returns a `motion` that fits, `max_change_radians`, `max_distance` and `pin_missed`. |
| `shorten_motion(motion, max_bits, drawing, pin: point)` | The same, with a new move that keeps one point in its place, or else sets `pin_missed`. See "Pinning a hinge". |

To save a Motion, keep its three parts. A Point is saved as a Rotation is, for `Point.from_integers`.

### Shortening a motion
A motion that fits comes back as it is, with both bounds zero. Any other keeps its mirror, gets the
rotation and the angle bound that `shorten` gives, and gets a new move that suits the drawing. No
point of the drawing lands more than `max_distance` from where it would have gone. Without a pin, that
bound is at most the angle bound × (width + height) / 2 + 2 / 2^max_bits, however far the drawing is
from the origin. Width and height are those of the least upright box around the drawing, and an empty
drawing counts as the point (0, 0). Points outside that box can land much farther off. Only the box
matters, so if you often shorten for a large drawing, it's faster to pass just two opposite corners.

**If you shorten a chain more than once, the bounds add up.** The sum of the `max_change_radians`
bounds the angle, and the sum of the `max_distance` bounds the distance from where the exact chain
puts each point. Later links are rigid, so they carry an earlier error along without enlarging it.
For the distances, add each link at the end, and pass the same original drawing every time. A link
that's put in front changes which points the shortened part is given, so its bound no longer holds.
Nor does it if a link is worked out from the shortened total, as in "Rolling a box".

### Pinning a hinge
```stet
import you/rotations { Drawing, Fraction, Motion, Point, approximate, shorten_motion }

fn main() {
  hinge = Point(2, 1)
  door = Drawing([hinge, Point(902, 1), Point(902, 41), Point(2, 41)])
  turn = approximate(:degrees(Fraction(30)), :degrees(Fraction(1, 100)))
  open = Motion.turn_about(hinge, turn)

  // Without a pin, the door comes off its hinge.
  loose = shorten_motion(open, 8, door)
  Console.print("{hinge.moved(loose.motion)}")  // (352/241, 445/241)

  short = shorten_motion(open, 8, door, pin: hinge)
  Console.print("{short.motion}")  // cos 209/241, sin 120/241, move (184/241, -208/241)
  Console.print("{hinge.moved(short.motion)}")  // (2, 1)
  Console.print("{short.pin_missed}")  // false
  Console.print("{short.max_distance.compare(Fraction(21, 10)) < 0}")  // true

  // The budget comes first, so a pin can miss if it, or the place that it goes to, isn't whole.
  offset = Point.from_fractions(Fraction(21, 10), Fraction(1))
  rounded = shorten_motion(Motion.turn_about(offset, turn), 8, door, pin: offset)
  if rounded.pin_missed {
    Console.print("came off, to {offset.moved(rounded.motion)}")  // came off, to (5059/2410, 1)
  }
}
```

Give the pin where it lies before the motion, as you do the drawing. It can be any point, in the
drawing's box or not. The rotation, the angle bound and the mirror are as they are without a pin.

**The pin lands exactly where the old motion put it, if the move that does so fits the budget.** It
always fits if the pin and that place both have whole coordinates. `max_distance` is then at most the
angle bound × (width + height), for the least upright box around the drawing and the pin together.

**If that move doesn't fit, it's rounded.** The pin then misses by up to 2 / 2^max_bits, and
`max_distance` grows by that much. That's likely if the pin or its place isn't whole, even with a
large budget, since the rotation takes nearly all of the bits. To keep such a hinge exact, draw in
units that make it whole. Or `shorten` the rotation alone and pass it to `Motion.turn_about`, which
can add as many bits as the hinge's denominator has.

**`pin_missed` says which happened.** It's true exactly when the shortened motion puts the pin anywhere
but where the old one did, and is false if there's no pin. It's about that one call, so check it each
time that you shorten a chain.

### Rolling a box
**It's slow to take each new hinge from where a corner now lies.** That corner's numbers are as long as
the whole chain's, so 5000 links take about 90 s. Put each link in front instead, about the corner's
original place. That gives an equal motion in 0.2 s.

```stet
import you/rotations { Drawing, Fraction, Motion, Point, Rotation, shorten_motion }

fn main() {
  corners = [Point(0, 0), Point(900, 0), Point(900, 40), Point(0, 40)]
  var slow = Motion.identity(), fast = Motion.identity()
  for i in 1..=400 {
    (corner, turn) = (corners[i % 4], Rotation.from_half_tangent(Fraction(i, 301)))
    slow = slow.then(Motion.turn_about(corner.moved(slow), turn))  // Avoid this.
    fast = Motion.turn_about(corner, turn).then(fast)
  }

  Console.print("{fast == slow}")  // true

  // Shorten once, at the end, so that the bound covers the exact roll.
  short = shorten_motion(fast, 64, Drawing(corners))
  Console.print("{short.max_distance.compare(Fraction.power_of_ten(-15)) < 0}")  // true
}
```

Shortening at each step is fast too, but **the summed distance bounds then don't cover the exact roll,
whichever end the links go on.** Either way, each turn is about where the shortened chain has put the
corner, and not where the exact one does. Shortening the roll above to 64 bits at each step puts a
corner off by up to 4.8 times the sum so far.

## What's proved
The claims on `approximate`, `shorten` and `shorten_motion` are in rotations.stet, and the laws are in
proved.stet.
- **The chosen angle is within the tolerance,** in any two units, give or take whole turns.
  `approximate` fails only for a negative tolerance, or for a zero one with an angle that isn't a
  multiple of 90°, and it always fails for those.
- **Rotations are rigid.** Every rotation's cos² + sin² is exactly 1. Any two Points, or two points of
  a Drawing, are the same squared distance apart after any rotation.
- **The inverse restores** a Point or a whole Drawing, and a composed rotation moves either just as
  its two parts do in turn. The results are `==`.
- **A Drawing has the points that it was made from,** in order, and each moves as a Point would.
- **`==` compares values** for Fractions, Rotations, Points and Drawings, as all are in lowest terms.
  It doesn't convert an Angle's unit, so 180° isn't `==` to half a turn.
- **`shorten` keeps to its budget,** and leaves a rotation alone if it fits. The angle changes by no
  more than the bound that it reports.
- **Motions are exact too,** for a Point or a whole Drawing: squared distances are kept, the inverse
  restores, a composed motion does what its two parts do in turn, and each point of a Drawing moves
  as it would alone. A moved Drawing has the least denominator.
- **Each kind of motion is what it says.** A turn has the given rotation and keeps its center, a move
  has no turn and goes by the given amount, and a mirror flips the drawing and keeps the two points
  that give its line. A mirror is refused just when those are equal.
- **Motions that take every point to the same place are `==`,** and a motion is `==` to the one that's
  made from its three parts.
- **`shorten_motion` keeps to its budget,** and leaves a motion alone if it fits. Otherwise it keeps
  the mirror, and has the rotation and the angle bound that `shorten` gives.
- **No point that you pass to `shorten_motion` lands more than `max_distance` from where it would have
  gone,** with or without a pin. `max_distance` is within the limits in "Shortening a motion" and
  "Pinning a hinge".
- **A pin with whole coordinates lands exactly in its place, if that place is whole too.** Any other
  pin does if the move that it needs fits the budget. If not, it misses by at most 2 / 2^max_bits in
  that call, and such misses can add up over a chain.
- **`pin_missed` is true just when the pin has missed** in that call, and never without a pin.
- **These always end and never panic:** `approximate`, `shorten` and `shorten_motion` with a budget of
  one bit or more, either `then`, a Motion's `inverse` and `mirror_through`, and a Point's `rotated`,
  `moved` and `squared_distance`.
- Fractions add and compare exactly, and `power_of_ten`, `from_fractions`, `coordinates`, `cos` and
  `sin` give exact values.

### Where the proofs stop
- Shortening is proved to report at least the true change, but not to keep that change small. That
  it picks the nearest rotation, and that its angle bound is close, are only tested. The limits on
  `max_distance` grow with the angle bound, so they rely on those tests too.
- The distance bound is proved for one call, and for the points that you pass. Adding up bounds over
  a chain, and passing two corners in place of a whole drawing, aren't proved.
- The prover has no real numbers. So src/proofs/series.stet defines π by Machin's formula, and sines and
  cosines by their Taylor series, and src/proofs/tolerance.stet says what "within" means for all of their
  long partial sums. The last step is ordinary mathematics, which isn't proved here: those sums
  tend to the real values, the tangent rises from -1 to 1 radians, a rotation's half-angle tangent
  is sin / (1 + cos), and a change of angle a is at most 2 tan(a/2), which is what `shorten` bounds.
- "Never panic" leaves out running out of memory, or of stack in `big`'s recursions. It doesn't say
  how long a call takes.
- The other claims cover the calls that return. Rotating or moving a Drawing is proved to end, but
  its indexes, its sizes and that the divisor in its inner loop is odd are checked at run time.
- The arithmetic of Stet's `big` package is taken as its own claims describe it. Its gcd and its
  square root have no proofs, so this package has its own gcd, and corrects the root.

## What's only tested
- That the rotation is the simplest, or for `shorten` the nearest, by comparing with all the small ones.
  That includes finding a right angle that's exactly on the edge of the tolerance.
- That the bound from `shorten` is at most 6% over the true change.
- That a multiple of 90° gives that exact rotation at a wide tolerance too, and that opposite angles
  and whole turns give matching rotations.
- Conversions to and from floats, printing and saving.
- That work on a long chain takes at most 15 times as long as composing it, in test/long_chains.stet.
- That undoing a chain on a Drawing, wholly or in part, takes at most twice as long as undoing it point
  by point and gathering the points, in test/undo_speed.stet. It usually takes less time than that does.
  The test leaves out points whose denominators mostly differ.
- That the distance bounds add up over a chain that's shortened more than once, if its links are fixed
  beforehand and go on the end.
- That shortening without a pin gives exactly what it did before there were pins, by comparing with a
  plain model of that.
- That composing motions, or moving a large drawing, takes at most 8 times as long as with rotations
  of that size, in test/motion_speed.stet. It's usually 1 to 3 times, and the slowest job there takes 4.
- The examples above, which test/readme.sh runs from a project of its own.

The tests also measure chosen angles with a different series, and compare π and a tangent with
mpmath's digits, so they would notice a slip in the definitions that the proofs use.

## Speed
These are rough times on one core, from bench/main.stet. To build it, run
`stet build bench/main.stet -o tmp/bench`.

| Job | Time |
|-|-|
| Approximate an angle to 10⁻⁹, 10⁻¹⁰⁰⁰ or 10⁻¹⁰⁰⁰⁰ radians | 10 µs, 3 ms, 0.5 s |
| Rotate a million points by a rotation of 29, 101 or 248 bits | 10 ms, 35 ms, 60 ms |
| Undo that | 40 ms, 200 ms, 500 ms |
| Convert a million points to the nearest floats | 300 ms |
| Compose 10,000 rotations, into 200,000 bits | 0.5 s |
| Shorten that chain to 64, 4096 or 200,000 bits | 1 ms, 40 ms, 1.5 s |
| Turn 3000 points by that chain, or undo that | 0.1 s, 4 s |
| Compose 10,000 hinges, into 190,000 bits | 0.6 s |
| Invert that motion, or shorten it to 64 bits for a million points | 60 ms, 90 ms |
| Move a million points by the shortened motion, or undo that | 10 ms, 40 ms |
