// Why a drawing's denominator is always the least.

part of drawing

// Whether every point's denominator divides n.
spec fn serves(n: Int, points: [Point]) -> Bool {
  every i in 0..points.size { divides(points[i].denominator.value(), n) }
}

spec data Candidate { value: Int }

spec fn is_least_to_serve(n: Int, points: [Point]) -> Bool {
  opaque
  serves(n, points) and every other: Candidate {
    if serves(other.value, points) { divides(n, other.value) }
  }
}

proof fn least_multiple_divides(a: Int, b: Int, missing: Int, n: Int) {
  require a > 0, missing * gcd_of(a, b) == b, divides(a, n), divides(b, n)
  claim divides(a * missing, n)

  (u, v) = bezout(a, b)
  factor = u * cofactor(n, b) + v * cofactor(n, a)
  prove (n - factor * (a * missing)) * gcd_of(a, b) == 0
  is_multiple(a * missing, factor, n)
}

proof fn serve_one_more(points: [Point], done: Int, before: Int, missing: Int) {
  require 0 <= done < points.size, before > 0, is_least_to_serve(before, points[..done])
  require missing * gcd_of(before, points[done].denominator.value())
    == points[done].denominator.value()
  claim is_least_to_serve(before * missing, points[..done + 1])

  (own, after) = (points[done].denominator.value(), before * missing)
  gcd_divides(before, own)
  is_multiple(own, cofactor(before, gcd_of(before, own)), after)
  prove every i in 0..done { divides(points[i].denominator.value(), after) } by {
    divides_in_turn(points[..done][i].denominator.value(), before, after)
  }

  prove every other: Candidate {
    if serves(other.value, points[..done + 1]) { divides(after, other.value) }
  } by {
    least_multiple_divides(before, own, missing, other.value)
  }
}

proof fn point_needs_its_denominator(point: Point, x: Int, y: Int, common: Int, smaller: Int) {
  require common > 0,
    smaller > 0,
    point.is_ratio(x, y, smaller * common),
    divides(common, x),
    divides(common, y)
  claim divides(point.denominator.value(), smaller)

  (p, q, d) = (point.x.value(), point.y.value(), point.denominator.value())
  prove (smaller * p - cofactor(x, common) * d) * common == 0
  prove (smaller * q - cofactor(y, common) * d) * common == 0
  is_multiple(d, cofactor(x, common), smaller * p)
  is_multiple(d, cofactor(y, common), smaller * q)
  divides_multiplier(d, smaller, p, q, d)
}

proof fn least_denominator_is_lowest(points: [Point], numbers: [Int], d: Int) {
  require d > 0, is_least_to_serve(d, points), numbers.size == 2 * points.size
  require every i in 0..points.size { points[i].is_ratio(numbers[2 * i], numbers[2 * i + 1], d) }
  claim shared_factor(numbers, d) == 1

  common = shared_factor(numbers, d)
  smaller = Candidate { value: cofactor(d, common) }
  shared_factor_divides(numbers, d)
  prove every i in 0..points.size { divides(points[i].denominator.value(), smaller.value) } by {
    point_needs_its_denominator(
      points[i],
      numbers[2 * i],
      numbers[2 * i + 1],
      common,
      smaller.value,
    )
  }
}

proof fn canceled_drawing_is_lowest(numbers: [Int], d: Int, parts: [Int], e: Int) {
  spec common = shared_factor(numbers, d)

  require d > 0, are_multiples(numbers, common, parts), e * common == d

  claim e > 0 and shared_factor(parts, e) == 1

  shared_factors_scale(1, numbers, d, common, parts, e)
}

spec fn flattened(points: [(Int, Int)]) -> [Int] {
  opaque

  claim result.size == 2 * points.size
  claim every i in 0..points.size {
    result[2 * i] == points[i].0 and result[2 * i + 1] == points[i].1
  }

  (x, y) = points.last() else return []
  flattened(points[..points.size - 1]) + [x, y]
}

proof fn gcd_with_remainder(a: Int, n: Int, multiple: Int) {
  require multiple > 0, divides(a, multiple)
  claim gcd_of(a, n % multiple) == gcd_of(a, n)

  factor = n / multiple * cofactor(multiple, a)
  gcd_survives(a, n, 1, 0, -factor, 1)
}

// The denominator's factor that a drawing's points share shrinks as each point is taken in.
proof fn share_one_more(points: [(Int, Int)], done: Int, d: Int) {
  require 0 <= done < points.size, d > 0

  spec common = shared_factor(flattened(points[..done]), d)
  claim shared_factor(flattened(points[..done + 1]), d)
    == gcd_of(gcd_of(common, points[done].0 % common), points[done].1 % common)

  ((x, y), before) = (points[done], flattened(points[..done]))
  prove flattened(points[..done + 1]) == before + [x] + [y]
  share_with(before, x, d)
  share_with(before + [x], y, d)
  gcd_with_remainder(common, x, common)
  gcd_divides(common, x)
}

proof fn share_with(numbers: [Int], n: Int, d: Int) {
  claim shared_factor(numbers + [n], d) == gcd_of(shared_factor(numbers, d), n)
}

proof fn nothing_more_is_shared(points: [(Int, Int)], done: Int, d: Int) {
  require 0 <= done <= points.size, d > 0, shared_factor(flattened(points[..done]), d) == 1
  decreases points.size - done
  claim shared_factor(flattened(points), d) == 1

  if done < points.size {
    share_one_more(points, done, d)
    nothing_more_is_shared(points, done + 1, d)
  }
}

proof fn ints_are_canceled(points: [(Int, Int)], d: Int, parts: [Int]) {
  spec common = shared_factor(flattened(points), d)

  require d > 0, parts.size == 2 * points.size
  require every i in 0..points.size {
    parts[2 * i] == points[i].0 / common and parts[2 * i + 1] == points[i].1 / common
  }

  claim d / common > 0 and shared_factor(parts, d / common) == 1
  claim every i in 0..points.size {
    parts[2 * i] * d == points[i].0 * (d / common)
      and parts[2 * i + 1] * d == points[i].1 * (d / common)
  }

  numbers = flattened(points)
  shared_factor_divides(numbers, d)
  unfold divides(common, d)
  prove every i in 0..parts.size {
    parts[i] * common == numbers[i] and parts[i] * d == numbers[i] * (d / common)
  } by {
    prove numbers[2 * (i / 2)] == points[i / 2].0 and numbers[2 * (i / 2) + 1] == points[i / 2].1
    prove parts[i] == numbers[i] / common
  }

  canceled_drawing_is_lowest(numbers, d, parts, d / common)
}

// Whatever cancels after a rotation divides d gcd(d, e).
proof fn factor_after_rotating(products: [Int], numbers: [Int], e: Int, a: Int, b: Int, d: Int) {
  spec limit = rotation_limit(d, e)

  require d > 0, e > 0, is_on_circle(a, b, d), shared_factor(numbers, e) == 1
  require numbers.size % 2 == 0,
    products.size == numbers.size,
    are_products(products, numbers, Matrix { mirrors: false, a, b, x: 0, y: 0, w: 1 })

  claim limit > 0 and shared_factor(products, limit) == shared_factor(products, e * d)

  common = shared_factor(products, e * d)
  shared_factor_divides(products, e * d)
  prove every i in 0..numbers.size { divides(common, d * d * numbers[i]) } by {
    at = 2 * (i / 2)
    divisor_of_rotated(common, a, b, d, numbers[at], numbers[at + 1])
  }

  divides_sum(common, d, e * d, 0, e * d)
  divides_scaled_factor(common, d * d, numbers, e)
  divides_rotation_limit(common, d, e)
  smaller_denominator_serves(products, e * d, limit)
}

// The map that `moved` applies to the numerators, after it has split the drawing's denominator into
// `spare` times `scale`.
spec data Scaling { map: Matrix, spare: Int, scale: Int }

spec fn Scaling.is_for(self, m: Matrix, e: Int) -> Bool {
  @spare > 0
    and @scale > 0
    and @scale * @spare == e
    and @map.mirrors == m.mirrors
    and @map.a * @spare == m.a
    and @map.b * @spare == m.b
    and @map.x == m.x * @scale
    and @map.y == m.y * @scale
}

proof fn canceled_point_lands(m: Matrix, parts: Scaling, p: Complex, q: Complex, common: Int) {
  spec product = product_of(parts.map, p.x, p.y)

  require parts.is_for(m, p.w), q.x * common == product.x, q.y * common == product.y
  require q.w * common == m.w * parts.scale

  claim m.takes(p, q)
}

proof fn divisor_of_product(common: Int, m: Matrix, parts: Scaling, p: Complex) {
  spec product = product_of(parts.map, p.x, p.y)
  spec cube = m.w * m.w * m.w

  require m.is_rigid(), parts.is_for(m, p.w), divides(common, m.w * parts.scale)
  require divides(common, product.x), divides(common, product.y)

  claim divides(common, cube * p.x) and divides(common, cube * p.y)

  divides_sum(common, parts.spare, product.x, 0, product.x)
  divides_sum(common, parts.spare, product.y, 0, product.y)
  divides_sum(common, parts.spare, m.w * parts.scale, 0, product.y)
  divisor_of_image(common, m, p)
}

proof fn factor_after_moving(products: [Int], numbers: [Int], e: Int, m: Matrix, parts: Scaling) {
  spec limit = motion_limit(m.w, parts.scale)
  spec whole = m.w * parts.scale

  require m.is_rigid(), parts.is_for(m, e), shared_factor(numbers, e) == 1
  require numbers.size % 2 == 0,
    products.size == numbers.size,
    are_products(products, numbers, parts.map)

  claim limit > 0 and shared_factor(products, limit) == shared_factor(products, whole)

  (common, cube) = (shared_factor(products, whole), m.w * m.w * m.w)
  shared_factor_divides(products, whole)
  prove every i in 0..numbers.size { divides(common, cube * numbers[i]) } by {
    at = 2 * (i / 2)
    divisor_of_product(common, m, parts, Complex { x: numbers[at], y: numbers[at + 1], w: e })
  }

  divides_sum(common, m.w * m.w * parts.spare, whole, 0, whole)
  divides_scaled_factor(common, cube, numbers, e)
  divides_motion_limit(common, m.w, parts.scale)
  smaller_denominator_serves(products, whole, limit)
}
