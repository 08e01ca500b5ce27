// Rational numbers and ranges of them, for claims. Nothing here is compiled.

// The number top / bottom. It's never reduced, so compare two by `equals`.
pub spec data Ratio { top: Int, bottom: Int } where bottom > 0

pub spec fn ratio(top: Int, bottom: Int) -> Ratio {
  require bottom > 0

  Ratio { top, bottom }
}

pub spec fn Ratio.neg(self) -> Ratio { ratio(-@top, @bottom) }

pub spec fn Ratio.plus(self, other: Ratio) -> Ratio {
  ratio(@top * other.bottom + other.top * @bottom, @bottom * other.bottom)
}

pub spec fn Ratio.minus(self, other: Ratio) -> Ratio {
  ratio(@top * other.bottom - other.top * @bottom, @bottom * other.bottom)
}

pub spec fn Ratio.times(self, other: Ratio) -> Ratio {
  ratio(@top * other.top, @bottom * other.bottom)
}

pub spec fn Ratio.equals(self, other: Ratio) -> Bool { @top * other.bottom == other.top * @bottom }

pub spec fn Ratio.is_at_most(self, other: Ratio) -> Bool {
  @top * other.bottom <= other.top * @bottom
}

// The same for this number's magnitude.
pub spec fn Ratio.is_no_larger_than(self, other: Ratio) -> Bool {
  @is_at_most(other) and @neg().is_at_most(other)
}

// The numbers from low / unit to high / unit.
pub spec data Range { low: Int, high: Int, unit: Int }

pub spec fn range(low: Int, high: Int, unit: Int) -> Range { Range { low, high, unit } }

pub spec fn Range.has(self, value: Ratio) -> Bool {
  opaque
  @unit > 0 and @low * value.bottom <= value.top * @unit <= @high * value.bottom
}

pub proof fn has_sum(r: Range, a: Ratio, s: Range, b: Ratio) {
  require r.has(a), s.has(b), r.unit == s.unit
  claim range(r.low + s.low, r.high + s.high, r.unit).has(a.plus(b))
  claim range(r.low - s.high, r.high - s.low, r.unit).has(a.minus(b))
}

pub proof fn has_in_wider(r: Range, wider: Range, a: Ratio) {
  require r.has(a), wider.unit == r.unit, wider.low <= r.low, r.high <= wider.high
  claim wider.has(a)
}

// If b's units are p/q times as many as a's, then its range only has to cover p/q times a's.
pub proof fn has_multiple(r: Range, a: Ratio, s: Range, b: Ratio, p: Int, q: Int) {
  require r.has(a), s.unit > 0, q > 0
  require b.top * s.unit * a.bottom * q == a.top * r.unit * b.bottom * p
  require s.low * q <= min(r.low * p, r.high * p), max(r.low * p, r.high * p) <= s.high * q
  claim s.has(b)

  (least, most) = (min(r.low * p, r.high * p), max(r.low * p, r.high * p))
  prove least * a.bottom <= a.top * r.unit * p <= most * a.bottom by { cases p >= 0 }
  prove s.low * q * a.bottom <= a.top * r.unit * p <= s.high * q * a.bottom
  prove a.top * r.unit * p * b.bottom <= s.high * q * a.bottom * b.bottom
}

pub proof fn has_between(r: Range, a: Ratio, b: Ratio, c: Ratio) {
  require r.has(a), r.has(c), a.is_at_most(b), b.is_at_most(c)
  claim r.has(b)
}

// Two ranges that have the same number overlap.
pub proof fn ranges_meet(r: Range, s: Range, a: Ratio) {
  require r.has(a), s.has(a)
  claim r.low * s.unit <= s.high * r.unit and s.low * r.unit <= r.high * s.unit
}

pub proof fn order_is_transitive(a: Ratio, b: Ratio, c: Ratio) {
  require a.is_at_most(b), b.is_at_most(c)
  claim a.is_at_most(c)
}

pub proof fn scaling_keeps_order(factor: Ratio, a: Ratio, b: Ratio) {
  require factor.top >= 0, a.is_at_most(b)
  claim factor.times(a).is_at_most(factor.times(b)) and a.times(factor).is_at_most(b.times(factor))
}

pub proof fn sign_of_factor(n: Int, positive: Int) {
  require positive > 0, n * positive >= 0
  claim n >= 0
}
