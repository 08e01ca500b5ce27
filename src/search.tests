fn slope(rise: Int, run: Int) -> Slope {
  Slope { rise: Integer.from_int(rise), run: Integer.from_int(run) }
}

// Tries each run in turn, with the least rise that reaches a/b.
fn plain_simplest(a: Int, b: Int, c: Int, d: Int) -> Slope {
  var run = 1
  loop {
    rise = max(a * run, 0).ceil_div(b)
    if rise * d <= c * run { return slope(rise, run) }
    run += 1
  }
}

test "the simplest fraction is found in every small range, even a single point" {
  (b, d) = (each(1..=12), each(1..=12))
  for a in -1..=15 {
    for c in 0..=15 {
      if a * d > c * b { continue }
      expect simplest_between(slope(a, b), slope(c, d)) == plain_simplest(a, b, c, d)
    }
  }
}

test "a long run of moves on one side takes one step" {
  expect simplest_between(slope(1, 1 << 60), slope(1, 1 << 59)) == slope(1, 1 << 59)
  expect simplest_between(slope(1 << 59, 1), slope(1 << 60, 1)) == slope(1 << 59, 1)
  expect simplest_between(slope(3_141_592, 1_000_000), slope(3_141_593, 1_000_000))
    == slope(355, 113)
}
