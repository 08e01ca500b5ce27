// The few things that this package needs of big integers, beyond what `big` has.

import big { Division, Integer }
import ./proofs/divisors { divides }

internal fn zero() -> Integer { Integer.from_int(0) }

internal fn one() -> Integer { Integer.from_int(1) }

internal fn is_one(n: Integer) -> Bool { not n.negative and n.magnitude.to_u64() == 1 }

// Zero is never negative.
internal proof fn sign_follows_value(n: Integer) {
  claim n.negative == (n.value() < 0)

  n.equals_by_value(zero())
}

internal proof fn bit_lengths_bound_ratio(n: Int, d: Int) {
  require n >= 0, d > 0

  spec bits = max(big.bit_size(n) - big.bit_size(d) + 1, 0)
  claim n < big.power(2, bits) * d
}

internal fn sum_of_squares(a: Integer, b: Integer) -> Integer {
  claim result.value() == a.value() * a.value() + b.value() * b.value()

  a.mul(a).add(b.mul(b))
}

// Divides `n` by one of its factors.
internal fn divide_exactly(n: Integer, factor: Integer) -> Integer {
  proved require factor.value() != 0, divides(factor.value(), n.value())
  claim result.value() * factor.value() == n.value()

  if is_one(factor) { return n }
  division = n.div_rem_floor(factor) else panic("a common factor is never zero")
  division.quotient
}

// Divides `n`, or returns none if that leaves a remainder.
internal fn exact_quotient(n: Integer, divisor: Integer) -> Integer? {
  proved require divisor.value() > 0
  claim (result is not none) == divides(divisor.value(), n.value())
  claim if result is some(quotient) { quotient.value() * divisor.value() == n.value() }

  Division { quotient, remainder } = n.div_rem_floor(divisor) else panic("the divisor is positive")
  if remainder.is_zero() { quotient } else { none }
}

// Returns the square root, rounded down. `big` doesn't prove its own, so that's only a first guess.
internal fn square_root(n: Integer) -> Integer {
  proved require n.value() >= 0
  claim result.value() >= 0
  claim result.value() * result.value() <= n.value() < (result.value() + 1) * (result.value() + 1)

  corrected_root(n, n.magnitude.sqrt().to_integer())
}

fn corrected_root(n: Integer, take guess: Integer) -> Integer {
  proved require n.value() >= 0, guess.value() >= 0
  claim result.value() >= 0
  claim result.value() * result.value() <= n.value() < (result.value() + 1) * (result.value() + 1)
  claim terminates

  var root = guess, rest = n.sub(root.mul(root))
  while rest.negative {
    invariant root.value() >= 0 and rest.value() == n.value() - root.value() * root.value()
    decreases root.value()

    proof sign_follows_value(rest)
    (root, rest) = (root.sub_int(1), rest.add(root.mul_int(2)).sub_int(1))
  }

  while rest.compare(root.mul_int(2)) > 0 {
    invariant root.value() >= 0
      and rest.value() >= 0
      and rest.value() == n.value() - root.value() * root.value()
    decreases rest.value()

    (root, rest) = (root.add_int(1), rest.sub(root.mul_int(2)).sub_int(1))
  }

  root
}

internal fn divide(n: Integer, divisor: Integer, rounding: Round) -> Integer {
  require divisor.sign() > 0
  claim big.is_rounded_quotient(result.value(), n.value(), divisor.value(), rounding)

  n.div_rounded(divisor, rounding) else panic("the divisor is positive")
}
