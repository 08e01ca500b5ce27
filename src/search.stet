// Searches for simple fractions, by descending the Stern-Brocot tree.
//
// A search keeps one fraction below its target and one above, starting from 0/1 and 1/0. Adding
// their rises and their runs gives their *mediant*, which has the least rise and the least run of
// any fraction between them, and it replaces one of the two. All the moves in a row on one side are
// made with a single division, as in Euclid's algorithm.

part proofs/search

import big { Integer, bit_size, power }
import ./fraction { Fraction }
import ./integers { divide, one, square_root, sum_of_squares, zero }
import ./rotation { Rotation }
import ./proofs/divisors { divisor_is_smaller, is_multiple }
import ./proofs/lowest_terms { divides_multiplier }

// The fraction rise / run. Unlike a Fraction, it's never reduced, and it may be 1/0.
internal data Slope { rise: Integer, run: Integer }

// This is positive if `a` is less than `b`, and zero if they're equal.
internal spec fn gap(a: Slope, b: Slope) -> Int {
  b.rise.value() * a.run.value() - a.rise.value() * b.run.value()
}

internal spec fn Slope.norm_value(self) -> Int {
  @rise.value() * @rise.value() + @run.value() * @run.value()
}

// Whether every way of writing this fraction has a rise² + run² that's over the limit.
internal spec fn Slope.is_beyond(self, limit: Int) -> Bool {
  every other: Slope {
    if other.run.value() > 0 and gap(other, self) == 0 { other.norm_value() > limit }
  }
}

internal fn Slope.is_at_most(self, other: Slope) -> Bool {
  claim result == (gap(self, other) >= 0)

  @rise.mul(other.run).compare(other.rise.mul(@run)) <= 0
}

// Turns the half-angle tangent of an angle into that of 90° minus the angle.
internal fn Slope.complement(self) -> Slope {
  Slope { rise: @run.sub(@rise), run: @run.add(@rise) }
}

// Returns the rotation that has this half-angle tangent.
internal fn Slope.to_rotation(self) -> Rotation {
  claim if @run.value() != 0 { result.has_half_tangent(@rise.value(), @run.value()) }
  claim if @norm_value() > 0 { result.denominator.value() <= @norm_value() }
  claim never panics except ["deep recursion"]

  if @run.is_zero() { return Rotation.quarter_turns(2) }
  tangent = Fraction.from_integers(@rise, @run)
  rotation = Rotation.from_half_tangent(tangent)
  proof half_tangent_of_triple(
    rotation,
    tangent.numerator.value(),
    tangent.denominator.value(),
    @rise.value(),
    @run.value(),
  )
  proof denominator_is_within_norm(rotation, self)
  rotation
}

// Returns the fraction that comes of taking the mediant with `other`, `steps` times over.
fn Slope.toward(self, other: Slope, steps: Integer) -> Slope {
  Slope { rise: @rise.add(other.rise.mul(steps)), run: @run.add(other.run.mul(steps)) }
}

// A target's gaps to the fractions below and above it. The mediant is on the side of the larger
// one.
data Gaps { below: Integer, above: Integer }

spec fn Gaps.locate(self, below: Slope, target: Slope, above: Slope) -> Bool {
  @below.value() == gap(below, target) and @above.value() == gap(target, above)
}

fn Gaps.at_start(target: Slope) -> Gaps { Gaps { below: target.rise, above: target.run } }

fn Gaps.raise_below(edit self, steps: Integer) { @below = @below.sub(@above.mul(steps)) }

fn Gaps.lower_above(edit self, steps: Integer) { @above = @above.sub(@below.mul(steps)) }

// Returns the fraction from `low` to `high` that has the least rise and the least run.
internal fn simplest_between(low: Slope, high: Slope) -> Slope {
  require low.run.sign() > 0, high.run.sign() > 0, high.rise.sign() >= 0, low.is_at_most(high)
  claim result.rise.value() >= 0 and result.run.value() > 0
  claim gap(low, result) >= 0 and gap(result, high) >= 0
  claim terminates
  claim never panics except ["deep recursion"]

  var below = Slope { rise: zero(), run: one() }, above = Slope { rise: one(), run: zero() }
  if low.rise.sign() <= 0 { return below }

  var low_gaps = Gaps.at_start(low), high_gaps = Gaps.at_start(high)
  loop {
    invariant low_gaps.locate(below, low, above) and high_gaps.locate(below, high, above)
    invariant below.rise.value() >= 0 and below.run.value() > 0
    invariant above.rise.value() >= 0 and above.run.value() >= 0
    invariant low_gaps.below.value() > 0 and high_gaps.above.value() > 0
    decreases low_gaps.below.value() + high_gaps.above.value()

    proof range_is_inside(below, low, high, above)

    // Each side stops just short of the range, so a mediant that lands on an end of it is returned.
    if low_gaps.below.compare(low_gaps.above) > 0 {
      steps = divide(low_gaps.below.sub_int(1), low_gaps.above, :floor)
      below = below.toward(above, steps)
      low_gaps.raise_below(steps)
      high_gaps.raise_below(steps)
    } else if high_gaps.above.compare(high_gaps.below) > 0 {
      steps = divide(high_gaps.above.sub_int(1), high_gaps.below, :floor)
      above = above.toward(below, steps)
      low_gaps.lower_above(steps)
      high_gaps.lower_above(steps)
    } else {
      return below.toward(above, one())
    }
  }
}

// Returns the nearest fractions below and above `target` for which rise² + run² is at most `limit`.
// The target itself, in lowest terms, has to be over the limit.
internal fn neighbors(target: Slope, limit: Integer) -> (Slope, Slope) {
  require target.rise.sign() > 0, target.run.sign() > 0, limit.sign() > 0
  proved require target.is_beyond(limit.value())
  claim result.0.rise.value() >= 0 and result.0.run.value() > 0
  claim result.0.norm_value() <= limit.value() and 0 < result.1.norm_value() <= limit.value()
  claim terminates
  claim never panics except ["deep recursion"]

  var below = Slope { rise: zero(), run: one() }, above = Slope { rise: one(), run: zero() }
  var gaps = Gaps.at_start(target)
  loop {
    invariant gaps.locate(below, target, above)
      and gaps.below.value() > 0
      and gaps.above.value() > 0
    invariant below.rise.value() >= 0 and below.run.value() > 0
    invariant above.rise.value() > 0 and above.run.value() >= 0
    invariant below.norm_value() <= limit.value() and above.norm_value() <= limit.value()
    decreases gaps.below.value() + gaps.above.value()

    if gaps.below.compare(gaps.above) >= 0 {
      steps = divide(gaps.below, gaps.above, :floor)
      next = below.toward(above, steps)
      if not next.fits(limit) { return (below.as_far_as_fits(above, limit), above) }
      prove steps.value() >= 1 and next.run.value() > 0
      prove gap(next, target) == gaps.below.value() - steps.value() * gaps.above.value()
      prove gap(next, target) != 0
      below = next
      gaps.raise_below(steps)
    } else {
      steps = divide(gaps.above, gaps.below, :floor)
      next = above.toward(below, steps)
      if not next.fits(limit) { return (below, above.as_far_as_fits(below, limit)) }
      prove steps.value() >= 1 and next.run.value() > 0
      prove gap(target, next) == gaps.above.value() - steps.value() * gaps.below.value()
      prove gap(next, target) != 0
      above = next
      gaps.lower_above(steps)
    }
  }
}

fn Slope.norm(self) -> Integer { sum_of_squares(@rise, @run) }

// Squaring long numbers takes far more time than a step of a search does, and until the last few
// steps their lengths settle it.
fn Slope.fits(self, limit: Integer) -> Bool {
  proved require limit.value() > 0
  claim result == (@norm_value() <= limit.value())

  length = max(@rise.magnitude.bit_length(), @run.magnitude.bit_length())
  proof short_slope_fits(@rise.magnitude.value(), @run.magnitude.value(), length, limit.value())
  2 * length + 1 < limit.magnitude.bit_length() or @norm().compare(limit) <= 0
}

// Takes as many steps toward `other` as the limit allows. After k steps the norm is a k² + 2 b k +
// c, so the quadratic formula says how many.
fn Slope.as_far_as_fits(self, other: Slope, limit: Integer) -> Slope {
  proved require @rise.value() >= 0, @run.value() >= 0, @norm_value() <= limit.value()
  proved require other.rise.value() >= 0, other.run.value() >= 0, other.norm_value() > 0
  claim result.rise.value() >= @rise.value() and result.run.value() >= @run.value()
  claim result.norm_value() <= limit.value()
  claim never panics except ["deep recursion"]

  (a, b, c) = (other.norm(), @rise.mul(other.rise).add(@run.mul(other.run)), @norm())
  prove a.value() * (limit.value() - c.value()) >= 0 and b.value() * b.value() >= 0
  root = square_root(b.mul(b).add(a.mul(limit.sub(c))))
  steps = divide(root.sub(b), a, :floor)
  proof steps_fit(a.value(), b.value(), limit.value() - c.value(), root.value(), steps.value())
  @toward(other, steps)
}
