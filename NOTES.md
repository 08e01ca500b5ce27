# Notes

## Open questions about the spec
**Is it all right that a pattern which lists a whole ShortenedMotion needs `..` now?** Programs that read
its results are meant to need no edit, and those that read its fields, or build one, don't. But Stet
refuses a pattern that leaves out a field, even a private one, so `ShortenedMotion { motion,
max_change_radians, max_distance } = short` has to end in `..`. A printed one shows `pin_missed` too. The
three old fields can't tell of a miss, as a call with no pin can give the very same values.

**Does the limit on the time to undo a chain cover points whose denominators mostly differ?** For now
it doesn't. Their shared denominator makes each of a Drawing's numbers far longer than any one Point's,
so all work on it is slower. Undoing 100 links on 1000 points that were each turned by a different angle
takes 150 ms, against 9 ms point by point. README.md advises a `List<Point>` for those. Meeting the limit
there would mean giving up the shared denominator.

## Rules that must always hold
1. A rotation never stretches my drawing: squared distances are exactly the same afterwards.
2. The inverse puts every point back exactly where it was.
3. The rotation that I get is within my tolerance of the angle that I asked for.
4. Composing two rotations moves points exactly as applying one and then the other does. Nothing is
   rounded unless I ask to shorten.
5. A shortened rotation fits my budget, and its angle has changed by no more than is reported.
6. Two equal Fractions, Rotations, Points or Drawings are always `==`, however I arrived at them. So
   are two Motions that take every point to the same place.
7. A tolerance that can be met, or a budget of at least one bit, always gets an answer.
8. A motion keeps every squared distance exactly, and its inverse puts every point back.
9. A composed motion puts every point exactly where its two parts do in turn.
10. A shortened motion fits my budget, and puts no point of my drawing farther from where it would
    have gone than is reported. That's so with a pin too.
11. Shortening without a pin gives exactly what it gave before there were pins.
12. A long chain that I can undo point by point in seconds, I can undo on the whole drawing in seconds.
13. A shortened motion reports a missed pin when the pin has missed, and never otherwise.

## Other rules
Decided by the owner:
- The caller chooses degrees, turns or radians, for the angle and for the tolerance separately, and
  gives each as an exact fraction.
- Only whole quarter turns can meet a tolerance of zero, so they succeed and any other angle is
  refused.
- A size budget is in bits of a denominator: a rotation's own, or the least that serves a motion's
  cosine, sine and move together.
- Points are never shortened, as rounding them would change their distances. The caller applies a
  shortened rotation or motion to the original points.
- A simpler rotation that's inside the edge by under a billionth of the tolerance may be overlooked.
- Angles in different units aren't `==`.
- The package refuses no work for being too large. Limits are the caller's.

Motions:
- Every motion is three steps in this order: mirror in the x axis or not, turn about the origin, and
  move. Any three such parts make a motion.
- Two equal points give no line to mirror in, and are refused without a panic.
- A moved drawing keeps its order, and has the least shared denominator.
- Moving a large drawing, or composing a long chain, takes at most a few times as long as with
  rotations of that size.
- Undoing a chain of turns or motions on a large drawing, wholly or in part, takes at most about twice
  as long as undoing it point by point and gathering the points.
- A motion that fits its budget comes back as it is, with both bounds zero. Any other keeps its
  mirror, and gets the rotation and the angle bound that shortening its rotation alone gives.
- Without a pin, the distance bound is at most the angle bound × (width + height) / 2, plus
  2 / 2^budget, for the least upright box around the drawing as given. An empty drawing counts as the
  one point (0, 0), with or without a pin.

Pins:
- A pin is optional. It's any one point, given where it lies before the motion, and it changes only
  the shortened motion's move, the distance bound and whether a miss is reported.
- The shortened motion puts the pin exactly where the old one did, whenever the move that does so
  fits the budget. The distance bound is then at most the angle bound × (width + height), for the
  least upright box around the drawing and the pin together.
- Otherwise the budget comes first, and that move is rounded to fit. The pin lands within
  2 / 2^budget of its place, and the distance bound grows by that much.
- The result reports a miss exactly when the shortened motion puts the pin anywhere but where the old
  one did. A call with no pin reports none.

The rest:
- A rotation that's exactly on the edge of the tolerance is within it, so 89° to within 1° gives 90°.
- A multiple of 90° always gives that exact rotation, however wide the tolerance is.
- At one tolerance, the opposite angle gives the inverse rotation, and angles in degrees or turns
  that differ by whole turns give the same rotation.
- The bound from `shorten` is at most 6% over the true change, and is much closer for a small change.
- A zero denominator, a negative one for a Point or a Drawing, or a budget under one bit is the
  caller's mistake, and panics.
