// What the inner loops of multiplying and dividing both add their products to.

part of packed

// The running total of a column. Three words hold the sum of more products than memory could.
type Column { low: u64 = 0, middle: u64 = 0, high: u64 = 0 }

spec fn Column.value(self) -> Int {
  Int(@low) + (1 << 64) * Int(@middle) + (1 << 64) * (1 << 64) * Int(@high)
}

inline fn Column.add_product(edit self, a: u64, b: u64) {
  proved require @high < u64.max_value()
  claim @value() == (old self).value() + a * b and @high <= old @high + 1

  @add(a.mul_high(b), a *% b)
}

// The high word of a product is at most 2^64 - 2, so it has room for the low word's carry.
inline fn Column.add(edit self, high: u64, low: u64) {
  proved require high < u64.max_value(), @high < u64.max_value()
  claim @value() == (old self).value() + (1 << 64) * Int(high) + low and @high <= old @high + 1

  @low = @low +% low
  carried = high +% u64(@low < low)
  @middle = @middle +% carried
  @high = @high +% u64(@middle < carried)
}

// Returns the column's own word, and keeps the rest as the carry into the next column.
inline fn Column.take_word(edit self) -> u64 {
  claim result == old @low and result + (1 << 64) * @value() == (old self).value() and @high == 0

  word = @low
  self = Column { low: @middle, middle: @high }
  word
}
