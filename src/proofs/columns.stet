// Long multiplication, a column at a time, as claims describe it. Nothing here is compiled.

import big { limbs_value }
import ./words { place }

pub spec fn digit(words: [u64], at: Int) -> Int {
  if 0 <= at < words.size { Int(words[at]) } else { 0 }
}

// The number divided by the weight of word `at`, rounded down.
pub spec fn shifted(words: [u64], at: Int) -> Int {
  opaque
  if at < 0 { place(-at) * limbs_value(words) } else { limbs_value(words[min(at, words.size)..]) }
}

// The products that a column of a × x gets from the first `count` words of x.
pub spec fn in_column(a: [u64], x: [u64], column: Int, count: Int) -> Int {
  opaque

  decreases count

  if count <= 0 { return 0 }
  in_column(a, x, column, count - 1) + digit(a, column - count + 1) * digit(x, count - 1)
}

// The same for that column and all those above it, with that column's weight as 1.
pub spec fn from_column(a: [u64], x: [u64], column: Int, count: Int) -> Int {
  opaque

  decreases count

  if count <= 0 { return 0 }
  from_column(a, x, column, count - 1) + shifted(a, column - count + 1) * digit(x, count - 1)
}

pub proof fn shift_once_more(words: [u64], at: Int) {
  claim shifted(words, at) == digit(words, at) + (1 << 64) * shifted(words, at + 1)
  claim shifted(words, 0) == limbs_value(words)

  unfold shifted(words, at)
}

pub proof fn next_column(a: [u64], x: [u64], column: Int, count: Int) {
  decreases count
  claim from_column(a, x, column, count)
    == in_column(a, x, column, count) + (1 << 64) * from_column(a, x, column + 1, count)

  if count > 0 {
    next_column(a, x, column, count - 1)
    shift_once_more(a, column - count + 1)
  }
}

pub proof fn columns_make_product(a: [u64], x: [u64], count: Int) {
  require 0 <= count <= x.size
  decreases count
  claim from_column(a, x, 0, count) == limbs_value(a) * limbs_value(x[..count])

  unfold from_column(a, x, 0, count)
  if count > 0 {
    columns_make_product(a, x, count - 1)
    big.prefix_value_step(x, count - 1)
  }
}

// The lowest words of x are too low to reach the column.
pub proof fn column_starts(a: [u64], x: [u64], column: Int, count: Int) {
  require count <= max(column + 1 - a.size, 0)
  decreases count
  claim in_column(a, x, column, count) == 0

  if count > 0 { column_starts(a, x, column, count - 1) }
}

// The highest are too high.
pub proof fn column_ends(a: [u64], x: [u64], column: Int, count: Int) {
  spec end = min(column + 1, x.size)

  require 0 <= end <= count
  decreases count

  claim in_column(a, x, column, count) == in_column(a, x, column, end)

  if count > end { column_ends(a, x, column, count - 1) }
}

pub proof fn later_words_are_ignored(a: [u64], x: [u64], other: [u64], column: Int, count: Int) {
  require 0 <= count <= min(x.size, other.size), every i in 0..count { x[i] == other[i] }
  decreases count
  claim from_column(a, x, column, count) == from_column(a, other, column, count)

  if count > 0 { later_words_are_ignored(a, x, other, column, count - 1) }
}
