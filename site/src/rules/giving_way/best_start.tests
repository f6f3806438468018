import ./way_model { SmallWay, slow_best_delay, sync }

test "the best delay is the best of all that a whole interval has" (small: SmallWay) {
  expect best_delay(small.way()) == slow_best_delay(small.way())
}

test "the best delay saves a run first, then minutes, and otherwise is none" {
  expect best_delay(sync(2, 14)) == 1 and best_delay(sync(2, 15)) == 0
  expect best_delay(sync(5, 5, wait: 60)) == 5

  // Nothing waits as it is, and a run is worth any wait.
  way = sync(5, 4, wait: 60)
  expect best_delay(way) == 6
  expect toll_of(way.delayed(6)) == Toll { on_time: 90, held: 1, skipped: 5, waited: 5 }
}
