test "a band goes clockwise along its outer edge, and back along its inner" {
  // Rounding can leave a sign on a zero, which is the same point.
  expect band(Arc { from: 1, length: 2 }, 12, 50, 100).replace("-0.00", "0.00")
    == "M 50.00 -86.60 A 100 100 0 0 1 86.60 -50.00 A 100 100 0 0 1 100.00 0.00 "
      + "L 50.00 0.00 A 50 50 0 0 0 43.30 -25.00 A 50 50 0 0 0 25.00 -43.30 Z"
}

test "a number that would run into the 0 is left off" {
  expect ticks(61).filter(tick => tick.is_numbered).map(tick => tick.minute)
    == [0, 10, 20, 30, 40, 50]
}
