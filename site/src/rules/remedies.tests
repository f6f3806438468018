import ./model { SmallJobs, is_clear_after, shared_minutes, slow_delay, slow_mark }

const backup = Job { interval: 90, length: 14, start: 0 }
const report = Job { interval: 120, length: 10, start: 38 }
const crowded = Schedule { a: Job { ..backup, length: 25 }, b: Job { ..report, length: 15 } }

fn lengths(remedies: [Remedy]) -> List<(Int, Int)> {
  remedies.map(remedy => (Int(remedy.after.a.length), Int(remedy.after.b.length)))
}

test "the smallest delay is the first that nudging a minute at a time finds" (small: SmallJobs) {
  (a, b) = small.jobs()
  var expected: Int? = none
  for delay in reverse 0..b.interval {
    if shared_minutes(a, Job { ..b, start: b.start + delay }).is_empty() { expected = delay }
  }

  expect smallest_delay(a, b) == expected
}

test "either job can wait, and the shorter wait comes first" {
  waits = delays(Schedule { a: report, b: backup }).map(remedy => (remedy.delayed, remedy.delay))
  expect waits == [(Side.a, 6), (Side.b, 18)]
}

test "in a tie, the second job waits" {
  waits = delays(Schedule { a: backup, b: backup }).map(remedy => (remedy.delayed, remedy.delay))
  expect waits == [(Side.b, 14), (Side.a, 14)]
}

// The second job's round start, and whether it's clear.
fn rounded(a: Job, b: Job) -> (Int, Bool)? {
  match try round_start(Schedule { a, b }, :b) {
    :clear(remedy) => (remedy.start.time, true)
    :collides(start) => (start, false)
  }
}

test "it's the time that's rounded up, and not the delay" {
  expect rounded(backup, report) == (45, true) and rounded(report, backup) == (20, true)
  expect rounded(Job { ..backup, length: 15 }, report) is none
  expect rounded(crowded.a, crowded.b) is none
}

test "a round start may end just as the other job starts, and no later" {
  hourly = Job { interval: 60, length: 16, start: 0 }
  expect rounded(hourly, Job { interval: 60, length: 40, start: 5 }) == (20, true)
  expect rounded(hourly, Job { interval: 60, length: 41, start: 5 }) == (20, false)
}

test "on a short dial, rounding may go right round to the next gap" {
  often = Job { interval: 2, length: 1, start: 0 }
  expect rounded(often, often) == (5, true)
}

test "a round start is the mark that waiting finds, and is a remedy just if it's clear" (
  small: SmallJobs,
) {
  (a, b) = small.jobs()
  var expected: (Int, Bool)? = none
  if slow_delay(a, b) is some(delay) {
    mark = slow_mark(b.start + delay)
    if mark > b.start + delay { expected = (mark, is_clear_after(a, b, mark - b.start)) }
  }

  expect rounded(a, b) == expected
}

test "a start that would leave the first week moves by whole intervals" {
  expect backup.moved(-1).start == 89
  expect backup.moved(-90).start == 0
  expect backup.moved(week - 1).start == week - 1
  expect backup.moved(week).start == week - 90
}

test "a cut is shared, or taken from one run if that's long enough" {
  expect lengths(shortenings(crowded)) == [(18, 12), (15, 15), (25, 5)]
  long = Schedule { ..crowded, a: Job { ..backup, length: 30 } }
  expect lengths(shortenings(long)) == [(20, 10), (15, 15)]
}

test "there's a cut whenever the dial has a minute for each run" (small: SmallJobs) {
  (a, b) = small.jobs()
  if spare(a, b) < 0 {
    expect shortenings(Schedule { a, b }).is_empty() == (turn(a, b) == 1)
  }
}

test "the nearest interval that makes room may be shorter or longer" {
  expect nearest_interval(crowded, :a)?.after.a.interval == 80
  expect nearest_interval(crowded, :b)?.after.b.interval == 135
  expect nearest_interval(Schedule { a: backup, b: Job { ..report, length: 77 } }, :b) is none
  just_fits = Schedule { a: backup, b: Job { ..report, length: 76 } }
  expect nearest_interval(just_fits, :b)?.after.b.interval == 90
}

test "of two intervals that are as near, the shorter is taken" {
  hourly = Job { interval: 60, length: 12, start: 0 }
  between = Job { interval: 45, length: 9, start: 20 }  // Both 30 and 60 would serve.
  expect nearest_interval(Schedule { a: hourly, b: between }, :b)?.after.b.interval == 30
}

test "the nearest interval may be at the far end of the week" {
  weekly = Job { interval: week, length: week - 1, start: 0 }
  constant = Job { interval: 1, length: 1, start: 0 }
  expect nearest_interval(Schedule { a: weekly, b: constant }, :b)?.after.b
    == Job { interval: week, length: 1, start: 0 }
}

test "any job can be moved any distance" (job: Job, minutes: i32) {
  expect (job.moved(minutes).start - job.start - Int(minutes)) % job.interval == 0
}
