import ./samples { Wide }

fn agrees_with_big(a: Integer, b: Integer) -> Bool {
  gcd(a, b) == a.magnitude.gcd(b.magnitude).to_integer()
}

test "the gcd is the same as big's" (a: Wide, b: Wide, factor: Wide) {
  expect agrees_with_big(a.integer(), b.integer())
  expect agrees_with_big(a.integer().mul(factor.integer()), b.integer().mul(factor.integer()))
}

// The proof allows a leap that's always refused, which would only be slow.
test "a leap takes off most of a word" {
  (x, y) = (Integer.from_int(3).pow(631), Integer.from_int(5).pow(430))
  (_, smaller) = leap(x, y) else panic("the leap was refused")
  expect smaller.magnitude.bit_length() <= y.magnitude.bit_length() - 55
}

test "small gcds agree with Int's, whatever powers of two they have" {
  (a, b) = (each(0, 1, -6, 45, 3 << 40, 1 << 62, Int.max_value()), each(0, 7, -12, 15 << 30))
  expect small_gcd(a, b) == a.gcd(b) and small_gcd(b, a) == a.gcd(b)
}
