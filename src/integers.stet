// The few things that this package needs of big integers, beyond what `big` has.

import big { Integer }

internal fn zero() -> Integer { Integer.from_int(0) }

internal fn one() -> Integer { Integer.from_int(1) }

internal fn is_one(n: Integer) -> Bool { not n.negative and n.magnitude.to_u64() == 1 }

internal fn sum_of_squares(a: Integer, b: Integer) -> Integer {
  claim result.value() == a.value() * a.value() + b.value() * b.value()

  a.mul(a).add(b.mul(b))
}

// Divides `n` by one of its factors.
internal fn divide_exactly(n: Integer, factor: Integer) -> Integer {
  claim factor.value() != 0 and result.value() * factor.value() == n.value()

  if is_one(factor) { return n }
  division = n.div_rem_floor(factor) else panic("a common factor is never zero")
  if not division.remainder.is_zero() { panic("a common factor leaves no remainder") }
  division.quotient
}

internal fn divide(n: Integer, divisor: Integer, rounding: Round) -> Integer {
  require divisor.sign() > 0
  claim big.is_rounded_quotient(result.value(), n.value(), divisor.value(), rounding)

  n.div_rounded(divisor, rounding) else panic("the divisor is positive")
}
