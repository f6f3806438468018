import ./way_model { SmallWay, slow_start, sync }

test "each run starts when a walk through the minutes says" (small: SmallWay) {
  way = small.way()
  for run in 0..100 {
    expect way.real_start(run) == slow_start(way, way.job.start_of(run))
  }
}

test "a run may end as the other job starts, or start as it ends" {
  expect sync(2, 118).fate(0) == :on_time and sync(2, 119).fate(0) == :skipped
  expect sync(2, 210).fate(0) == :on_time and sync(2, 209).fate(0) == :skipped
}

test "a held run may use all of its wait, and end just as the next is due" {
  expect sync(5, 200, wait: 10).fate(0) == :held(10)
  expect sync(5, 200, wait: 9).fate(0) == :skipped
  expect sync(6, 200, wait: 60).fate(0) == :skipped
}

test "a job that outlasts its own interval is on time if it misses the other, and is never held" {
  expect sync(20, 0, wait: 60).fate(1) == :on_time
  expect sync(20, 209, wait: 60).fate(0) == :skipped
}
