# Notes

## Open questions about the spec
- **Which unit is an angle in?** The spec doesn't say. The caller chooses degrees, turns or radians,
  for the angle and for the tolerance separately, and gives each as an exact fraction.
- **What does a tolerance of zero mean?** Only whole quarter turns can meet it, so they succeed and
  any other angle is refused.
- **What is the size budget measured in?** In bits of a rotation's largest integer, which is its
  denominator.
- **Does shortening apply to points too?** No. Rounding points would change their distances, so only
  a rotation is shortened, and the caller applies it to the original points.
- **Must the rotation have the very least denominator?** The spec only asks for a simple one. A
  simpler one that's inside the edge by under a billionth of the tolerance may be overlooked. Finding
  it would mean working again with more bits, with no limit known in advance.
- **Should Angles in different units be `==`?** They aren't, as an Angle keeps the unit that it was
  given. Degrees and turns could be made to compare equal, if Angle stopped being a plain variant.
- **Should the package refuse work that's too large?** It doesn't, and leaves limits to the caller.
  A tolerance of 10⁻⁴⁰⁰⁰⁰ takes 11 s, and a Drawing of points with unrelated denominators takes
  memory that grows as the square of their number.

## Rules that must always hold
1. A rotation never stretches my drawing: squared distances are exactly the same afterwards.
2. The inverse puts every point back exactly where it was.
3. The rotation that I get is within my tolerance of the angle that I asked for.
4. Composing two rotations moves points exactly as applying one and then the other does. Nothing is
   rounded unless I ask to shorten.
5. A shortened rotation fits my budget, and its angle has changed by no more than is reported.
6. Two equal Fractions, Rotations, Points or Drawings are always `==`, however I arrived at them.
7. A tolerance that can be met, or a budget of at least one bit, always gets an answer.

## Other rules
- A rotation that's exactly on the edge of the tolerance is within it, so 89° to within 1° gives 90°.
- A multiple of 90° always gives that exact rotation, however wide the tolerance is.
- At one tolerance, the opposite angle gives the inverse rotation, and angles in degrees or turns
  that differ by whole turns give the same rotation.
- The bound from `shorten` is at most 6% over the true change, and is much closer for a small change.
- A zero denominator, a negative one for a Point or a Drawing, or a budget under one bit is the
  caller's mistake, and panics.
