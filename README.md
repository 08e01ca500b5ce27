# rotations
Rounded sines and cosines don't quite describe a rotation, so they slowly distort a drawing. This
package replaces an angle with a nearby one whose sine and cosine are fractions. That rotation keeps
every length exactly, and its inverse puts every point back.

Add it to a Stet program with `stet add DIR you/rotations`, where DIR is this folder.

```stet
import you/rotations { Drawing, Fraction, Point, approximate, shorten }

fn main() {
  // 30°, to within a hundredth of a degree.
  turn = approximate(:degrees(Fraction(30)), :degrees(Fraction(1, 100)))
  Console.print("{turn}")  // cos 2911/3361, sin 1680/3361

  triangle = Drawing([Point(0, 0), Point(4, 0), Point(4, 3)])
  turned = triangle.rotated(turn)
  corners = turned.points()
  Console.print("{corners[0].squared_distance(corners[2])}")  // 25
  Console.print("{turned.rotated(turn.inverse()) == triangle}")  // true

  // Composing is exact, so the integers grow until you ask to shorten them.
  chain = turn.then(turn).then(turn)
  short = shorten(chain, 8)
  Console.print("{chain.bits()} bits became {short.rotation}")  // 36 bits became cos 0, sin 1
  Console.print("{short.max_change_radians.compare(Fraction(1, 1000)) < 0}")  // true
}
```

demo/main.stet is a longer example, which keeps a chain of a thousand turns within 64 bits.

| Name | What it does |
|-|-|
| `approximate(angle, tolerance)` | Returns the rotation with the least denominator within the tolerance. It fails if the tolerance is negative, or is zero for an angle that isn't a multiple of 90°. |
| `shorten(rotation, max_bits)` | Returns the nearest rotation that fits, and a bound on the change in radians. Add up the bounds if you shorten a chain more than once. |
| `Angle` | `:degrees(f)`, `:turns(f)` or `:radians(f)`, for a Fraction of any size. |
| `Fraction` | `Fraction(45, 2)`, `power_of_ten(-30)`, `from_float` or `from_integers`. It has `add`, `compare`, `sign` and `to_float`. |
| `Rotation` | Has `then`, `inverse`, `cos`, `sin`, `bits` and `to_radians`. Exact ones come from `identity`, `quarter_turns` and `from_half_tangent`. To save one, keep its `x`, `y` and `denominator` for `from_integers`. |
| `Point` | `Point(3, 4)`, `from_fractions` or `from_integers`. It has `rotated`, `squared_distance`, `coordinates` and `to_floats`. |
| `Drawing` | Many points over one `denominator`: `Drawing(points)`, or `from_ints(pairs, denominator)`. It has `rotated`, `size`, `get`, `points`, `numerators` and `to_floats`. |

Rotations are about the origin, and a positive angle is counterclockwise if the y axis points up.
Each rotation makes a drawing's numbers longer, so for a long chain, compose the rotations and apply
the total to the original drawing. Nothing limits the size of an angle or the fineness of a
tolerance, so limit those that come from strangers.

## What's proved
- Every rotation's cos² + sin² is exactly 1.
- Two Points are the same squared distance apart after any rotation.
- The inverse takes a Point back to the same place.
- A composed rotation takes a Point to the same place as its two parts do in turn.
- The chosen half-angle tangent is within the bounds that the search was given.
- `shorten` leaves a rotation alone if it fits. Its bound is always at least 2 tan(a/2), where a is
  the angle changed, and by trigonometry that's at least a.

The proofs cover the calls that return. Two things are checked on every call, and would panic: that
a common factor leaves no remainder, and that a shortened rotation fits its budget.

## What's only tested
- **That the angle is within the tolerance.** Bounding π and the tangent, and taking out whole right
  angles, aren't proved. The tests measure the result with a different series, and try angles that
  miss a simple rotation by a hair.
- **Drawings.** Their packed arithmetic is compared with Points and with plain big integers.
- That the rotation is the simplest, or for `shorten` the nearest, by comparing with all the small ones.
- That everything is in lowest terms, so that `==` compares values.
- Conversions to and from floats, and making Points from Fractions.

## Speed
These are rough times on one core, from bench/main.stet. To build it, run
`stet build bench/main.stet -o tmp/bench`.

| Job | Time |
|-|-|
| Approximate an angle to 10⁻⁹, 10⁻¹⁰⁰⁰ or 10⁻¹⁰⁰⁰⁰ radians | 10 µs, 3 ms, 0.5 s |
| Rotate a million points by a rotation of 29, 101 or 248 bits | 10 ms, 35 ms, 60 ms |
| Undo that | 40 ms, 200 ms, 500 ms |
| Convert a million points to the nearest floats | 300 ms |
| Compose 10,000 rotations, into 200,000 bits | 0.5 s |
| Shorten that chain to 64 bits | 1 ms |
