import ./way_model { SmallWay, slow_toll, sync }

expect toll_of(sync(2, 14)) == Toll { on_time: 89, skipped: 7 }
expect toll_of(sync(5, 5, wait: 60)) == Toll { on_time: 90, held: 1, skipped: 5, waited: 10 }
expect toll_of(sync(5, 4, wait: 60)) == Toll { on_time: 90, skipped: 6 }

test "the toll is that of any pattern once both jobs have begun" (small: SmallWay) {
  expect toll_of(small.way()) == slow_toll(small.way())
}
