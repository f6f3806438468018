import ./job { week }
import ./model { SmallJobs, slow_collisions, slow_pattern }

test "the pattern is the shortest span that both intervals divide" (small: SmallJobs) {
  (a, b) = small.jobs()
  expect pattern_of(a, b).length == slow_pattern(a, b)
}

test "the list is what comparing every run with every other finds" (small: SmallJobs) {
  (a, b) = small.jobs()
  expect collisions(a, b).map(it => (it.from, it.to)).sorted() == slow_collisions(a, b).sorted()
}

test "nothing collides before the later job has first started" {
  a = Job { interval: 60, length: 10, start: 0 }
  b = Job { interval: 60, length: 10, start: 595 }
  expect collisions(a, b) == [Collision { a_run: 10, b_run: 0, from: 600, to: 605 }]
}

test "the longest pattern is listed in full" {
  a = Job { interval: week, length: week, start: 0 }
  b = Job { interval: week - 1, length: week, start: week - 1 }
  expect pattern_of(a, b).length == 101_596_320
  expect collisions(a, b).size == 2 * week - 1
}
