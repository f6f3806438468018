// A slow, plain model for the tests, which walks through minutes and runs, and calls none of the
// rules.
import ./job { Job, week }

pub type Few = Int where 1 <= it <= 6
pub type Short = Int where 1 <= it <= 12
pub type Early = Int where 0 <= it <= 80

// Two jobs that are small enough to walk through. The shared factor lets many of them fit.
pub data SmallJobs {
  factor: Short,
  multiples: (Few, Few),
  lengths: (Few, Short),
  starts: (Early, Early),
}

pub fn SmallJobs.jobs(self) -> (Job, Job) {
  a = Job { interval: @factor * @multiples.0, length: @lengths.0, start: @starts.0 }
  b = Job { interval: @factor * @multiples.1, length: @lengths.1, start: @starts.1 }
  (a, b)
}

pub fn is_running(job: Job, minute: Int) -> Bool {
  minute >= job.start and (minute - job.start) % job.interval < job.length
}

pub fn slow_pattern(a: Job, b: Job) -> Int {
  var length: Int = a.interval
  while length % b.interval != 0 { length += a.interval }

  length
}

// The minutes in which both jobs are running, in one pattern after both have started.
pub fn shared_minutes(a: Job, b: Job) -> List<Int> {
  from = max(a.start, b.start)
  var minutes = List<Int>()
  for minute in from..from + slow_pattern(a, b) {
    if is_running(a, minute) and is_running(b, minute) { minutes.push(minute) }
  }

  minutes
}

// When each collision begins and ends, in order, from comparing every run with every other. Two
// runs that start as far apart as an earlier two are a repeat.
pub fn slow_collisions(a: Job, b: Job) -> List<(Int, Int)> {
  horizon = max(a.start, b.start) + slow_pattern(a, b) + a.length + b.length
  var found = List<(Int, Int)>(), offsets = Set<Int>()
  for x in a.start..horizon by a.interval {
    for y in b.start..horizon by b.interval {
      (from, to) = (max(x, y), min(x + a.length, y + b.length))
      if from < to and not offsets.has(x - y) {
        offsets.add(x - y)
        found.push((from, to))
      }
    }
  }

  found.sorted_by(collision => collision.0)
}

// The minutes in which a job is running, in the interval after its first start.
pub fn running_minutes(job: Job) -> List<Int> {
  List.filled_by(job.interval, at => job.start + at).filter(minute => is_running(job, minute))
}

pub fn slow_turn(a: Job, b: Job) -> Int {
  var span: Int = min(a.interval, b.interval)
  while a.interval % span != 0 or b.interval % span != 0 { span -= 1 }

  span
}

// Whether `job` ever starts a run while `other`, put off by `delay` minutes, is running.
fn starts_during(job: Job, other: Job, delay: Int) -> Bool {
  horizon = max(job.start, other.start + delay) + slow_pattern(job, other)
  for start in job.start..horizon by job.interval {
    if is_running(other, start - delay) { return true }
  }

  false
}

pub fn is_clear_after(fixed: Job, moved: Job, delay: Int) -> Bool {
  not starts_during(fixed, moved, delay) and not starts_during(moved, fixed, -delay)
}

// Nudges `moved` a minute at a time. After either job's interval, every position has been tried.
pub fn slow_delay(fixed: Job, moved: Job) -> Int? {
  for delay in 0..min(fixed.interval, moved.interval) {
    if is_clear_after(fixed, moved, delay) { return delay }
  }

  none
}

// Waits a minute at a time, until the clock's minutes end in 0 or 5.
pub fn slow_mark(from: Int) -> Int {
  var time = from
  while not [0, 5].has(time % 60 % 10) { time += 1 }

  time
}

// The least time from the end of a run of `job` to the next start of `other`.
pub fn slow_leeway(job: Job, other: Job) -> Int {
  var waits = List<Int>(), next: Int = other.start
  for start in job.start..max(job.start, other.start) + slow_pattern(job, other) by job.interval {
    while next < start { next += other.interval }

    waits.push(next - start - job.length)
  }

  waits.min() else panic("a pattern has a run")
}

// The minutes of the dial that these times land on, each once and in order.
pub fn folded(times: [Int], dial: Int) -> List<Int> {
  landed = Set.of(times.map(time => time % dial))
  List.filled_by(dial, minute => minute).filter(minute => landed.has(minute))
}

// Putting off one of the two jobs, which is given by its position.
pub data Delay { job: Int, minutes: Int }

// Each job's smallest delay, with the shorter first, and in a tie the second job's.
pub fn slow_delays(jobs: [Job]) -> List<Delay> {
  [1, 0]
    .filter_map(job => slow_delay(jobs[1 - job], jobs[job]).map(minutes => Delay { job, minutes }))
    .sorted_by(delay => delay.minutes)
}

pub fn Delay.applied_to(self, jobs: [Job]) -> List<Job> {
  late = jobs[@job]
  start = late.start + @minutes
  moved = Job { ..late, start: if start < week { start } else { start - late.interval } }
  if @job == 0 { [moved, jobs[1]] } else { [jobs[0], moved] }
}

// Tries every interval that the page accepts.
pub fn nearest_with_room(job: Job, other: Job) -> Int? {
  List
    .filled_by(week, at => at + 1)
    .filter(interval => interval.gcd(other.interval) >= job.length + other.length)
    .min_by(interval => ((interval - job.interval).abs(), interval))
}
