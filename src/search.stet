// Searches for simple fractions, by descending the Stern-Brocot tree.
//
// A search keeps one fraction below its target and one above, starting from 0/1 and 1/0. Adding
// their rises and their runs gives their *mediant*, which has the least rise and the least run of
// any fraction between them, and it replaces one of the two. All the moves in a row on one side are
// made with a single division, as in Euclid's algorithm.

import big { Integer }
import ./fraction { Fraction }
import ./integers { divide, one, square_root, sum_of_squares, zero }
import ./rotation { Rotation }

// The fraction rise / run. Unlike a Fraction, it's never reduced, and it may be 1/0.
internal data Slope { rise: Integer, run: Integer }

// This is positive if `a` is less than `b`, and zero if they're equal.
internal spec fn gap(a: Slope, b: Slope) -> Int {
  b.rise.value() * a.run.value() - a.rise.value() * b.run.value()
}

internal fn Slope.is_at_most(self, other: Slope) -> Bool {
  claim result == (gap(self, other) >= 0)

  @rise.mul(other.run).compare(other.rise.mul(@run)) <= 0
}

// Turns the half-angle tangent of an angle into that of 90° minus the angle.
internal fn Slope.complement(self) -> Slope {
  Slope { rise: @run.sub(@rise), run: @run.add(@rise) }
}

// Returns the rotation that has this half-angle tangent.
internal fn Slope.to_rotation(self) -> Rotation {
  claim if @run.value() != 0 { result.has_half_tangent(@rise.value(), @run.value()) }

  if @run.is_zero() { return Rotation.quarter_turns(2) }
  tangent = Fraction.from_integers(@rise, @run)
  rotation = Rotation.from_half_tangent(tangent)
  proof half_tangent_of_triple(
    rotation,
    tangent.numerator.value(),
    tangent.denominator.value(),
    @rise.value(),
    @run.value(),
  )
  rotation
}

proof fn half_tangent_of_triple(rotation: Rotation, p: Int, q: Int, rise: Int, run: Int) {
  require q > 0, p * run == rise * q, rotation.is_ratio(q * q - p * p, 2 * p * q, q * q + p * p)
  claim rotation.has_half_tangent(rise, run)

  (x, y, d) = (rotation.x.value(), rotation.y.value(), rotation.denominator.value())
  norm = q * q + p * p
  prove norm > 0
  prove (d + x) * norm == 2 * q * q * d
  prove (y * q - p * (d + x)) * norm == 0
}

// Returns the fraction that comes of taking the mediant with `other`, `steps` times over.
fn Slope.toward(self, other: Slope, steps: Integer) -> Slope {
  Slope { rise: @rise.add(other.rise.mul(steps)), run: @run.add(other.run.mul(steps)) }
}

// A target's gaps to the fractions below and above it. The mediant is on the side of the larger
// one.
data Gaps { below: Integer, above: Integer }

spec fn Gaps.locate(self, below: Slope, target: Slope, above: Slope) -> Bool {
  @below.value() == gap(below, target) and @above.value() == gap(target, above)
}

fn Gaps.at_start(target: Slope) -> Gaps { Gaps { below: target.rise, above: target.run } }

fn Gaps.raise_below(edit self, steps: Integer) { @below = @below.sub(@above.mul(steps)) }

fn Gaps.lower_above(edit self, steps: Integer) { @above = @above.sub(@below.mul(steps)) }

// Returns the fraction from `low` to `high` that has the least rise and the least run.
internal fn simplest_between(low: Slope, high: Slope) -> Slope {
  require low.run.sign() > 0, high.run.sign() > 0, high.rise.sign() >= 0, low.is_at_most(high)
  claim result.rise.value() >= 0 and result.run.value() > 0
  claim gap(low, result) >= 0 and gap(result, high) >= 0

  var below = Slope { rise: zero(), run: one() }, above = Slope { rise: one(), run: zero() }
  if low.rise.sign() <= 0 { return below }

  var low_gaps = Gaps.at_start(low), high_gaps = Gaps.at_start(high)
  loop {
    invariant low_gaps.locate(below, low, above) and high_gaps.locate(below, high, above)
    invariant below.rise.value() >= 0 and below.run.value() > 0
    invariant above.rise.value() >= 0 and above.run.value() >= 0

    // Each side stops just short of the range, so a mediant that lands on an end of it is returned.
    if low_gaps.below.compare(low_gaps.above) > 0 {
      steps = divide(low_gaps.below.sub_int(1), low_gaps.above, :floor)
      below = below.toward(above, steps)
      low_gaps.raise_below(steps)
      high_gaps.raise_below(steps)
    } else if high_gaps.above.compare(high_gaps.below) > 0 {
      steps = divide(high_gaps.above.sub_int(1), high_gaps.below, :floor)
      above = above.toward(below, steps)
      low_gaps.lower_above(steps)
      high_gaps.lower_above(steps)
    } else {
      return below.toward(above, one())
    }
  }
}

// Returns the nearest fractions below and above `target` for which rise² + run² is at most `limit`.
// The target itself, in lowest terms, has to be over the limit.
internal fn neighbors(target: Slope, limit: Integer) -> (Slope, Slope) {
  require target.rise.sign() > 0, target.run.sign() > 0, limit.sign() > 0

  var below = Slope { rise: zero(), run: one() }, above = Slope { rise: one(), run: zero() }
  var gaps = Gaps.at_start(target)
  loop {
    if gaps.below.compare(gaps.above) >= 0 {
      steps = divide(gaps.below, gaps.above, :floor)
      next = below.toward(above, steps)
      if not next.fits(limit) { return (below.as_far_as_fits(above, limit), above) }
      below = next
      gaps.raise_below(steps)
    } else {
      steps = divide(gaps.above, gaps.below, :floor)
      next = above.toward(below, steps)
      if not next.fits(limit) { return (below, above.as_far_as_fits(below, limit)) }
      above = next
      gaps.lower_above(steps)
    }
  }
}

fn Slope.norm(self) -> Integer { sum_of_squares(@rise, @run) }

fn Slope.fits(self, limit: Integer) -> Bool { @norm().compare(limit) <= 0 }

// Takes as many steps toward `other` as the limit allows. After k steps the norm is a k² + 2 b k +
// c, so the quadratic formula says how many.
fn Slope.as_far_as_fits(self, other: Slope, limit: Integer) -> Slope {
  (a, b, c) = (other.norm(), @rise.mul(other.rise).add(@run.mul(other.run)), @norm())
  root = square_root(b.mul(b).add(a.mul(limit.sub(c))))
  @toward(other, divide(root.sub(b), a, :floor))
}
