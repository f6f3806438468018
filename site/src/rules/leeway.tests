import ./model { SmallJobs, shared_minutes }

test "the leeway is what lengthening a run a minute at a time finds" (small: SmallJobs) {
  (a, b) = small.jobs()
  var expected: Int? = none
  for overrun in 0..a.interval {
    if shared_minutes(Job { ..a, length: a.length + overrun }, b).is_empty() { expected = overrun }
  }

  expect leeway(a, b) == expected
}

test "the leeway is set by the closest two runs, which needn't be the first two" {
  backup = Job { interval: 90, length: 14, start: 0 }
  report = Job { interval: 120, length: 10, start: 46 }
  expect leeway(backup, report) == 2  // One ends at 04:44, and the other starts at 04:46.
  expect leeway(report, backup) == 4  // At 02:56, and at 03:00.
}

test "a weekly job may have nearly all the week in hand" {
  first = Job { interval: week, length: 1, start: 0 }
  last = Job { ..first, start: week - 1 }
  expect leeway(first, last) == week - 2 and leeway(last, first) == 0
}
