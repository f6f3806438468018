import ../job { Job, week }
import ../pattern { collisions }
import ./starts { longest_between_starts }
import ./way_model { SmallWay, backup, slow_rows, sync }

test "the rows are those that a walk through the minutes finds" (small: SmallWay) {
  way = small.way()
  rows = setbacks(way).map(row => (way.job.start_of(row.run), row.count, row.fate.minutes_waited()))
  expect rows == slow_rows(way).map(row => (row.due[0], row.due.size, row.wait else 0))
}

test "a job that begins during the other's run has that run's skips in two rows, which add up" {
  way = sync(2, 165)
  expect setbacks(way).map(row => (row.run, row.count)) == [(0, 3), (93, 3)]
  expect longest_between_starts(way) == 105
}

test "a run is listed once, though its collisions first come on two days" {
  way = GivingWay { job: backup, other: sync(2, 165).job, wait: 0 }
  expect collisions(way.job, way.other).map(entry => entry.a_run) == [0, 0, 0, 1, 1, 1]
  expect setbacks(way) == [Setback { run: 0, count: 1, fate: :skipped }]
  expect longest_between_starts(way) is none
}

test "runs that are over before the other job begins aren't listed" {
  archive = Job { interval: week, length: 600, start: week - 1 }
  way = GivingWay { job: Job { interval: 1, length: 1, start: 0 }, other: archive, wait: week }
  expect setbacks(way) == [Setback { run: week - 1, count: 600, fate: :skipped }]
  expect longest_between_starts(way) == 601
}
