# Reviews

## 2027-01-09, at f182925
One bug, which is about speed. No wrong answer and no panic was found.

### Bug: undoing a long chain on a Drawing takes minutes, where seconds would do
**Input.** Compose `Rotation.from_half_tangent(Fraction(i, 30_011))` for i from 1 to 10,000 into
`chain`, which has 186,066 bits, a little under the chain in README's table of times. Then:

```stet
drawing = Drawing.from_ints(List.filled_by(3000, i => (i, 1)))
turned = drawing.rotated(chain)  // 0.1 s
back = turned.rotated(chain.inverse())  // 192 s
```

**The right answer** is `drawing`, in a few seconds. The package itself shows that this can be done:
given the same turned points as a List, `Drawing(points.map(p => p.rotated(inverse)))` takes 4 s. A
user could well do this, as README advises applying a long chain's total to the drawing, and SPEC.md
offers the inverse to restore it. Drawing's own comment says that it "rotates much faster than a
List<Point>".

**What the program did.** It gave the right drawing after 192 s, which is 48 times as long. The gap
grows with the chain. These times are for those 3000 points, from `stet build`:

| Links | Bits | Undo as a Drawing | Undo point by point |
|-|-|-|-|
| 100 | 2,502 | 0.04 s | 0.015 s |
| 1000 | 21,849 | 2.7 s | 0.36 s |
| 3000 | 60,815 | 20 s | 2 s |
| 10,000 | 186,066 | 192 s | 4 s |

`Drawing.moved` does the same. With those 10,000 turns each about `Point(i, -i)`, and 1000 points,
`moved(chain.inverse())` takes 69 s, and 3.5 s point by point. test/long_chains.stet undoes a drawing
of just one point.

### For the owner to decide
1. **A pinned hinge that isn't whole usually comes off, and nothing in the result says so.** This is
   the open question in NOTES.md, and README gives the rule, so it isn't counted as a bug. But the
   ticket asks for an exact pin with no exception, and ordinary drawings meet this one.
   - Turn by the ticket's swing about (2.1, 1), and shorten to 8 bits with that hinge pinned. It
     lands at (5059/2410, 1), so it no longer equals the wall's corner. For a drawing of just the
     hinge, the distance bound is 1/128, where the ticket's ceiling is zero.
   - More bits don't help. Of 600 angles shortened to 64 bits, a hinge at (2.5, 1) came off for 135,
     one at (2.1, 1) for 402, and one at (2.001, 1) for 576.
   - The misses add up. In the ticket's case 7 with the hinge at (2.001, 1), it's off after 999 of
     the 1000 steps, by up to 10 times one call's limit of 2 / 2^64. The summed distance bounds allow
     for that.
2. **Reading exact points after a long chain is slow.** `turned.points()` above takes 49 s, and
   turning the original Points one at a time by `chain` takes as long for each. `to_floats` takes
   12 ms for 1000 points. No faster way to the same Points was shown, so it isn't counted as a bug.
3. **A huge angle or tolerance is slow,** as README warns. A tolerance of 10^100000 degrees takes 2 s,
   though any rotation would meet it. The owner has already left such limits to the caller.

### What was tried
The package was called from a separate project, and compared with Python's fractions and mpmath. The
numbers had up to several hundred bits, and many were at the edges of a word.
- `approximate`, on about 10,000 requests in every pair of units: within the tolerance, no simpler
  rotation among all those of up to 13 bits, exact edges, opposite angles, added whole turns, and
  angles built from a known answer two billionths of the tolerance inside the edge.
- `shorten`, on 6000 rotations: the budget, the nearest by brute force up to 13 bits, and the bound,
  which was at worst 5.1% over.
- `shorten_motion`, on 12,000 calls with and without a pin, and budgets from 1 to the largest Int.
  Two opposite corners gave the same answer as the whole drawing in 3000 more. The bounds added up
  over chains that mix mirrors and pins.
- 30,000 drawings rotated or moved and then restored, including empty ones and ones that begin with
  many equal points. Composing, mirrors, printing, and the least and greatest Int.
- Floats both ways, with ties, subnormals, overflow and NaN. Saving integers as bytes and as JSON,
  which refuses to read over 5,000 digits, as README says.
- Times for each job on chains of 1000 and 10,000 links, and for very fine and very large angles.

## 2027-01-09, a second review, at 167f790
No new bug was found. The code hasn't changed since the review above, so its bug is still there.

### For the owner to decide
1. **A chain whose hinges are taken from where the drawing now lies takes minutes.** This rolls the
   box (0, 0), (900, 0), (900, 40), (0, 40) about each of its corners in turn:

   ```stet
   turn = Rotation.from_half_tangent(Fraction(i, 30_011))
   total = total.then(Motion.turn_about(corners[i % 4].moved(total), turn))
   ```

   It takes 2 s for 1000 links, 31 s for 3000 and 112 s for 5000. Putting each link in front, as
   `Motion.turn_about(corners[i % 4], turn).then(total)`, gives an equal Motion in 0.17 s for 5000.
   It isn't counted as a bug, since each link is as long as the chain, and composing it takes 1 to 3
   times as long as with rotations of that size. Shortening to 64 bits at each step also cures it. But
   README times 10,000 hinges at 0.6 s, and gives no warning of this.
2. **A whole pin that the motion carries somewhere often misses too.** This is the open question in
   NOTES.md again, whose examples are all hinges that aren't whole. The ticket says that such a pin
   "still arrives there". Turn its door by the swing, and shorten to 8 bits with the corner (902, 1)
   pinned: that lands 0.0022 from its place. At 64 bits it missed for all of 600 angles. With the
   hinge (2, 1) pinned, and a move by (1/10, 0) after the turn, the hinge missed for 413 of them.
3. **The summed distance bounds can be far too small if links are put in front,** as README warns,
   and no call can tell. For 100 turns about (1,000,000 + i, -i), each put in front and shortened to
   64 bits for the door, a corner was off by 279 times the sum. That matters to anyone who takes the
   fast way in 1 and also shortens.

### What was tried
The first review's numbers had up to several hundred bits, so this one used longer ones. It called the
package from a separate project, in four tasks at once, and compared with Python and mpmath.
- About 21,000 cases with numbers of up to 150,000 bits and more, many of them runs of ones or zeros:
  adding and printing fractions, floats at ties, saved bytes, composing, moving and restoring
  drawings, and shortening with and without a pin. Each rotation that was nudged and then shortened
  to its own size came back.
- `approximate` on 1500 angles built from a known answer, just inside or outside the tolerance, on
  both sides of the 2048 stored bits of π, and with up to 2^3000 whole turns added.
- JavaScript and Wasm, by `stet test --js` and `--wasm`. The package's tests pass in both, and 2200 of
  the cases above gave the native answers.
- `stet release` of the package, and `stet prove deps` in a project that added it. Both pass.
- Moving against rotating, for six drawings of 100,000 points and nine motions, there and back. Most
  took under 3 times as long. The worst took about 10 times, but only 11 ms or less: a move by 10^300,
  and undoing a move on a drawing whose points get steadily finer.
- Chains of mirrors, chains unwound from either end, 100,000 shortenings in a row, and drawings whose
  points all have different denominators. None was slower than README leads one to expect.
