test "a fraction is in lowest terms, with its sign on top" {
  expect "{Fraction(6, -4)}" == "-3/2"
  expect "{Fraction(-6, -3)}" == "2"
  expect "{Fraction(0, -7)}" == "0"
  expect "{Fraction(Int.min_value(), -1)}" == "9223372036854775808"
}

test "fractions add and compare as Ints do" (a: i16, b: u8, c: i16, d: u8) {
  (p, q, r, s) = (Int(a), Int(b) + 1, Int(c), Int(d) + 1)
  expect Fraction(p, q).add(Fraction(r, s)) == Fraction(p * s + r * q, q * s)
  expect Fraction(p, q).compare(Fraction(r, s)) == (p * s - r * q).sign()
  expect Fraction(p, q).sign() == p.sign()
}

test "powers of ten" {
  expect Fraction.power_of_ten(-3) == Fraction(1, 1000)
  expect Fraction.power_of_ten(0) == Fraction(1)
  expect Fraction.power_of_ten(2) == Fraction(100)
  expect Fraction.power_of_ten(400).to_float() is none
}

test "a float is read exactly" {
  expect Fraction.from_float(-22.5) == Fraction(-45, 2)
  expect Fraction.from_float(0.1) == Fraction(3_602_879_701_896_397, 1 << 55)
  expect Fraction.from_float(F64.from_bits(1)) == Fraction.from_integers(one(), one().shl(1074))
  expect Fraction.from_float(each(F64.infinity(), -F64.infinity(), 0.0 / 0.0)) is none
}

test "every finite float comes back unchanged" (x: F64) {
  expect Fraction.from_float(x)?.to_float() == if x.is_finite() { some(x) } else { none }
}
