// What proofs need to know about bounds on lengths, without square roots. Nothing here is compiled.

import ./complex { Complex, is_same, minus, norm, times }

// Whether a's length is at most n / d.
pub spec fn is_no_longer_than(a: Complex, n: Int, d: Int) -> Bool {
  opaque
  a.w > 0 and n >= 0 and d > 0 and norm(a) * (d * d) <= n * n * (a.w * a.w)
}

// The prover needs each step of an inequality between products spelled out.
pub proof fn products_keep_order(a: Int, b: Int, c: Int, d: Int) {
  require 0 <= a <= b, 0 <= c <= d
  claim a * c <= b * d
}

// If p / q is at most r / s, then so is anything that equals p / q.
proof fn equal_ratio_is_bounded(p: Int, q: Int, u: Int, v: Int, r: Int, s: Int) {
  require q > 0, v > 0, p * v == u * q, p * s <= r * q
  claim u * s <= r * v
}

pub proof fn same_length(a: Complex, b: Complex, n: Int, d: Int) {
  require is_no_longer_than(a, n, d), is_same(a, b), b.w > 0
  claim is_no_longer_than(b, n, d)

  equal_ratio_is_bounded(norm(a), a.w * a.w, norm(b), b.w * b.w, n * n, d * d)
}

pub proof fn same_bound(a: Complex, n: Int, d: Int, m: Int, e: Int) {
  require is_no_longer_than(a, n, d), e > 0, m * d == n * e
  claim is_no_longer_than(a, m, e)

  prove m >= 0
  prove -(n * n) * (e * e) == -(m * m) * (d * d)
}

pub proof fn lengths_multiply(a: Complex, n: Int, d: Int, b: Complex, m: Int, e: Int) {
  require is_no_longer_than(a, n, d), is_no_longer_than(b, m, e)
  claim is_no_longer_than(times(a, b), n * m, d * e)

  products_keep_order(
    norm(a) * (d * d),
    n * n * (a.w * a.w),
    norm(b) * (e * e),
    m * m * (b.w * b.w),
  )
}

proof fn whole_lengths_add(x: Int, y: Int, r: Int, u: Int, v: Int, s: Int) {
  require r >= 0, s >= 0, x * x + y * y <= r * r, u * u + v * v <= s * s
  claim (x + u) * (x + u) + (y + v) * (y + v) <= (r + s) * (r + s)

  (dot, cross) = (x * u + y * v, x * v - y * u)
  products_keep_order(x * x + y * y, r * r, u * u + v * v, s * s)

  // So the dot product is at most the product of the lengths.
  prove dot * dot + cross * cross == (x * x + y * y) * (u * u + v * v)
  square_root_keeps_order(dot, r * s)
}

proof fn square_root_keeps_order(a: Int, b: Int) {
  require b >= 0, a * a <= b * b
  claim a <= b
}

proof fn scaled_length(a: Complex, n: Int, d: Int, k: Int) {
  require is_no_longer_than(a, n, d), k >= 0
  claim n * a.w * k >= 0
  claim (a.x * d * k) * (a.x * d * k) + (a.y * d * k) * (a.y * d * k)
    <= (n * a.w * k) * (n * a.w * k)
}

proof fn unscaled_length(a: Complex, n: Int, d: Int, x: Int, y: Int, r: Int) {
  require a.w > 0, n >= 0, d > 0, x == a.x * d, y == a.y * d, r == n * a.w, x * x + y * y <= r * r
  claim is_no_longer_than(a, n, d)
}

proof fn difference_is_bounded(a: Complex, n: Int, d: Int, b: Complex, m: Int, e: Int) {
  require is_no_longer_than(a, n, d), is_no_longer_than(b, m, e)
  claim is_no_longer_than(minus(a, b), n * e + m * d, d * e)

  (j, k) = (e * b.w, d * a.w)
  scaled_length(a, n, d, j)
  scaled_length(b, m, e, k)
  (x, y, r) = (a.x * d * j, a.y * d * j, n * a.w * j)
  (u, v, s) = (-(b.x * e * k), -(b.y * e * k), m * b.w * k)
  whole_lengths_add(x, y, r, u, v, s)
  unscaled_length(minus(a, b), n * e + m * d, d * e, x + u, y + v, r + s)
}

// The triangle inequality.
pub proof fn distances_add(a: Complex, b: Complex, c: Complex, n: Int, d: Int, m: Int, e: Int) {
  require a.w > 0,
    c.w > 0,
    is_no_longer_than(minus(a, b), n, d),
    is_no_longer_than(minus(b, c), m, e)
  claim is_no_longer_than(minus(a, c), n * e + m * d, d * e)

  difference_is_bounded(minus(a, b), n, d, minus(c, b), m, e)
  same_length(minus(minus(a, b), minus(c, b)), minus(a, c), n * e + m * d, d * e)
}
