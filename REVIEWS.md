# Reviews

## 2027-01-09, at f182925
One bug, which is about speed. No wrong answer and no panic was found.

### Bug: undoing a long chain on a Drawing takes minutes, where seconds would do
**Input.** Compose `Rotation.from_half_tangent(Fraction(i, 30_011))` for i from 1 to 10,000 into
`chain`, which has 186,066 bits, a little under the chain in README's table of times. Then:

```stet
drawing = Drawing.from_ints(List.filled_by(3000, i => (i, 1)))
turned = drawing.rotated(chain)  // 0.1 s
back = turned.rotated(chain.inverse())  // 192 s
```

**The right answer** is `drawing`, in a few seconds. The package itself shows that this can be done:
given the same turned points as a List, `Drawing(points.map(p => p.rotated(inverse)))` takes 4 s. A
user could well do this, as README advises applying a long chain's total to the drawing, and SPEC.md
offers the inverse to restore it. Drawing's own comment says that it "rotates much faster than a
List<Point>".

**What the program did.** It gave the right drawing after 192 s, which is 48 times as long. The gap
grows with the chain. These times are for those 3000 points, from `stet build`:

| Links | Bits | Undo as a Drawing | Undo point by point |
|-|-|-|-|
| 100 | 2,502 | 0.04 s | 0.015 s |
| 1000 | 21,849 | 2.7 s | 0.36 s |
| 3000 | 60,815 | 20 s | 2 s |
| 10,000 | 186,066 | 192 s | 4 s |

`Drawing.moved` does the same. With those 10,000 turns each about `Point(i, -i)`, and 1000 points,
`moved(chain.inverse())` takes 69 s, and 3.5 s point by point. test/long_chains.stet undoes a drawing
of just one point.

### For the owner to decide
1. **A pinned hinge that isn't whole usually comes off, and nothing in the result says so.** This is
   the open question in NOTES.md, and README gives the rule, so it isn't counted as a bug. But the
   ticket asks for an exact pin with no exception, and ordinary drawings meet this one.
   - Turn by the ticket's swing about (2.1, 1), and shorten to 8 bits with that hinge pinned. It
     lands at (5059/2410, 1), so it no longer equals the wall's corner. For a drawing of just the
     hinge, the distance bound is 1/128, where the ticket's ceiling is zero.
   - More bits don't help. Of 600 angles shortened to 64 bits, a hinge at (2.5, 1) came off for 135,
     one at (2.1, 1) for 402, and one at (2.001, 1) for 576.
   - The misses add up. In the ticket's case 7 with the hinge at (2.001, 1), it's off after 999 of
     the 1000 steps, by up to 10 times one call's limit of 2 / 2^64. The summed distance bounds allow
     for that.
2. **Reading exact points after a long chain is slow.** `turned.points()` above takes 49 s, and
   turning the original Points one at a time by `chain` takes as long for each. `to_floats` takes
   12 ms for 1000 points. No faster way to the same Points was shown, so it isn't counted as a bug.
3. **A huge angle or tolerance is slow,** as README warns. A tolerance of 10^100000 degrees takes 2 s,
   though any rotation would meet it. The owner has already left such limits to the caller.

### What was tried
The package was called from a separate project, and compared with Python's fractions and mpmath. The
numbers had up to several hundred bits, and many were at the edges of a word.
- `approximate`, on about 10,000 requests in every pair of units: within the tolerance, no simpler
  rotation among all those of up to 13 bits, exact edges, opposite angles, added whole turns, and
  angles built from a known answer two billionths of the tolerance inside the edge.
- `shorten`, on 6000 rotations: the budget, the nearest by brute force up to 13 bits, and the bound,
  which was at worst 5.1% over.
- `shorten_motion`, on 12,000 calls with and without a pin, and budgets from 1 to the largest Int.
  Two opposite corners gave the same answer as the whole drawing in 3000 more. The bounds added up
  over chains that mix mirrors and pins.
- 30,000 drawings rotated or moved and then restored, including empty ones and ones that begin with
  many equal points. Composing, mirrors, printing, and the least and greatest Int.
- Floats both ways, with ties, subnormals, overflow and NaN. Saving integers as bytes and as JSON,
  which refuses to read over 5,000 digits, as README says.
- Times for each job on chains of 1000 and 10,000 links, and for very fine and very large angles.
