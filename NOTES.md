# Notes

## Open questions about the spec
There are none.

## Rules that must always hold
1. A rotation or a motion never stretches my drawing: squared distances are exactly the same
   afterwards, and its inverse puts every point back exactly where it was.
2. The rotation that I get is within my tolerance of the angle that I asked for.
3. A composed rotation or motion puts every point exactly where its two parts do in turn. Nothing is
   rounded unless I ask to shorten.
4. A shortened rotation or motion fits my budget, and its angle has changed by no more than is
   reported. A shortened motion, with a pin or without, puts no point of my drawing farther from where
   it would have gone than is reported.
5. A shortened motion reports a missed pin exactly when it puts the pin anywhere but where the old
   motion did. A call with no pin reports none.
6. Two equal Fractions, Rotations, Points or Drawings are always `==`, however I arrived at them. So
   are two Motions that take every point to the same place.
7. A tolerance that can be met, or a budget of at least one bit, always gets an answer.
8. Undoing a chain of turns or motions on a large drawing, wholly or in part, takes at most about twice
   as long as undoing it point by point and gathering the points, so seconds stay seconds. This doesn't
   cover a drawing whose points mostly have different denominators.

## Other rules
- A rotation that's exactly on the edge of the tolerance is within it, so 89° to within 1° gives 90°.
- At one tolerance, the opposite angle gives the inverse rotation, and angles in degrees or turns
  that differ by whole turns give the same rotation.
- The smaller the change that `shorten` makes, the closer its bound is to that change.
- Points are never shortened, as rounding them would change their distances.
- The package refuses no work for being too large.
- A zero denominator, a negative one for a Point or a Drawing, or a budget under one bit is the
  caller's mistake, and panics.
