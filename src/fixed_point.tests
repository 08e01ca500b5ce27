// From mpmath, in hexadecimal and rounded down: π with 2,300 fractional bits, and tan(3/4)
// with 760.
const pi_digits = """
  3243f6a8885a308d313198a2e03707344a4093822299f31d0082efa98ec4e6c89452821e638d01377be5466cf34e90c6
  cc0ac29b7c97c50dd3f84d5b5b54709179216d5d98979fb1bd1310ba698dfb5ac2ffd72dbd01adfb7b8e1afed6a267e9
  6ba7c9045f12c7f9924a19947b3916cf70801f2e2858efc16636920d871574e69a458fea3f4933d7e0d95748f728eb65
  8718bcd5882154aee7b54a41dc25a59b59c30d5392af26013c5d1b023286085f0ca417918b8db38ef8e79dcb0603a180
  e6c9e0e8bb01e8a3ed71577c1bd314b2778af2fda55605c60e65525f3aa55ab945748986263e8144055ca396a2aab10b
  6b4cc5c341141e8cea15486af7c72e993b3ee1411636fbc2a2ba9c55d741831f6ce5c3e169b87931eafd6ba336c24cf5
  """
const tangent_digits = """
  ee7d1b0887775f06184cd76c016f1b8cf16b6c46aebfdd6bc0ae1e924d2ff5ecfdc8c08e33fc21a4998980b470b06059
  98693e6f3fcaa8cc838271a2dafee18bd8d6b207918f2d296557533b9d0e979a9c7d908f5c316c273d2bf10c521d29
  """

fn from_hex(lines: Str) -> Integer {
  Integer.parse_radix(lines.replace("\n", ""), 16, 1000) else panic("the digits are hexadecimal")
}

// Whether the bounds hold an irrational number that has this whole part.
fn Bounds.hold(self, whole: Integer) -> Bool {
  @low.compare(whole) <= 0 and whole.compare(@high) < 0
}

fn Bounds.hold_float(self, x: F64) -> Bool {
  (@low.to_float() is some(low) and low <= x) and (@high.to_float() is some(high) and x <= high)
}

fn Bounds.spread(self) -> Int {
  @high.sub(@low).to_int() else panic("the bounds are far apart")
}

fn bounds(low: Int, high: Int) -> Bounds {
  Bounds { low: Integer.from_int(low), high: Integer.from_int(high) }
}

test "arithmetic on bounds rounds outward" {
  expect bounds(-5, 7).neg() == bounds(-7, 5)
  expect bounds(-5, 7).sub(bounds(1, 3)) == bounds(-8, 6)
  expect bounds(-5, 7).mul(Integer.from_int(-2)) == bounds(-14, 10)
  expect bounds(-5, 5).div(Integer.from_int(4)) == bounds(-2, 2)
  expect bounds(-5, 5).shr(2) == bounds(-2, 2) and bounds(-8, 8).shr(2) == bounds(-2, 2)
}

test "π is bounded tightly, whether it's stored or computed" {
  digits = from_hex(pi_digits)
  for bits in 0..=2300 {
    if 200 < bits < 2040 or 2060 < bits < 2290 { continue }
    for found in [pi(bits), compute_pi(bits)] {
      expect found.hold(digits.shr(2300 - bits)) and found.spread() <= 2
    }
  }
}

// With so few bits, a slack that's too small shows, and a float is as good as exact.
test "each series is bounded, for every input with few bits" {
  bits = each(8..=13)
  scale = F64(1 << bits)
  for n in 0..=(1 << bits) {
    x = F64(n) / scale
    (sin, cos) = sine_and_cosine(Integer.from_int(n), bits)
    expect sin.hold_float(x.sin() * scale) and cos.hold_float(x.cos() * scale)
    expect tangent(Integer.from_int(n), bits).hold_float(x.tan() * scale)
  }

  for n in 2..=255 {
    expect arctangent_of_inverse(u8(n), bits).hold_float((1.0 / F64(n)).atan() * scale)
  }
}

test "a tangent of many words is bounded tightly" {
  digits = from_hex(tangent_digits)
  for bits in 8..=760 by 8 {
    found = tangent(Integer.from_int(3).shl(bits - 2), bits)
    expect found.hold(digits.shr(760 - bits)) and found.spread() <= 10 * bits
  }
}

test "a range of tangents is rounded inward" {
  (least, most) = (Integer.from_int(1 << 18), Integer.from_int(3 << 18))
  found = tangents_between(least, most, 20)
  expect not found.hold_float((0.25).tan() * F64(1 << 20))
  expect not found.hold_float((0.75).tan() * F64(1 << 20))
  expect found.hold_float(0.2554 * F64(1 << 20)) and found.hold_float(0.9315 * F64(1 << 20))
}
