test "a wrong guess at a square root is corrected" {
  (n, guess) = (each(0, 1, 15, 16, 17), each(0, 3, 4, 9))
  expect corrected_root(Integer.from_int(n), Integer.from_int(guess)).to_int() == n.isqrt()
}
