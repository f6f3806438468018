// A slow, plain model for the tests, which knows nothing of dials or common measures.
import ./job { Job }

pub type Few = Int where 1 <= it <= 6
pub type Short = Int where 1 <= it <= 12
pub type Early = Int where 0 <= it <= 80

// Two jobs that are small enough to walk through. The shared factor lets many of them fit.
pub data SmallJobs {
  factor: Short,
  multiples: (Few, Few),
  lengths: (Few, Short),
  starts: (Early, Early),
}

pub fn SmallJobs.jobs(self) -> (Job, Job) {
  a = Job { interval: @factor * @multiples.0, length: @lengths.0, start: @starts.0 }
  b = Job { interval: @factor * @multiples.1, length: @lengths.1, start: @starts.1 }
  (a, b)
}

pub fn is_running(job: Job, minute: Int) -> Bool {
  minute >= job.start and (minute - job.start) % job.interval < job.length
}

pub fn slow_pattern(a: Job, b: Job) -> Int {
  var length: Int = a.interval
  while length % b.interval != 0 { length += a.interval }

  length
}

// The minutes in which both jobs are running, in one pattern after both have started.
pub fn shared_minutes(a: Job, b: Job) -> List<Int> {
  from = max(a.start, b.start)
  var minutes = List<Int>()
  for minute in from..from + slow_pattern(a, b) {
    if is_running(a, minute) and is_running(b, minute) { minutes.push(minute) }
  }

  minutes
}
