import ./job { Job }

// For a job that repeats every 4 minutes, and first starts 2 minutes before day 8.
fn stand_in_after(delay: Int) -> StandIn? {
  late = Job { interval: 4, length: 1, start: week - 2 }
  advised_start(Schedule { a: late, b: late }, :b, delay).stand_in
}

test "a start has a stand-in from the first minute of day 8" {
  expect stand_in_after(1) is none and stand_in_after(2) == StandIn.run_before
}

test "the run before stands in, until it's on day 8 too" {
  expect stand_in_after(5) == StandIn.run_before and stand_in_after(6) == StandIn.last_run_of_day_7
}
