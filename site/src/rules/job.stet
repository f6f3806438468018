// What a repeating job is, and what it means for two of them to collide.
// Every time is a whole number of minutes after midnight at the start of day 1.

pub const hour = 60
pub const day = 24 * hour
pub const week = 7 * day

pub type Minutes = Int where 1 <= it <= week
pub type Start = Int where 0 <= it < week
pub type Wait = Int where 0 <= it <= week

// Run 0 begins at `start`, and another begins after each `interval`, for ever.
pub data Job { interval: Minutes, length: Minutes, start: Start }

pub spec fn begins(job: Job, run: Int) -> Int { job.start + run * job.interval }

pub spec fn ends(job: Job, run: Int) -> Int { begins(job, run) + job.length }

// Run `i` of one job and run `j` of another. In a spec, these numbers have no upper limit.
pub spec data Runs { i: Int, j: Int }

// Whether a run of `a` collides with a run of `b`, if `b` is put off by `delay` minutes.
// The comparisons are strict, since one run ending just as the other starts is no collision.
pub spec fn collide(a: Job, b: Job, runs: Runs, delay: Int) -> Bool {
  (i, j) = (runs.i, runs.j)
  i >= 0 and j >= 0 and begins(a, i) < ends(b, j) + delay and begins(b, j) + delay < ends(a, i)
}

// Whether no run of `a` ever collides with a run of `b`, if `b` is put off by `delay` minutes.
pub spec fn stay_clear(a: Job, b: Job, delay: Int) -> Bool {
  every runs: Runs { not collide(a, b, runs, delay) }
}

// Whether some change of start time, earlier or later, would keep the jobs clear.
pub spec fn can_be_parted(a: Job, b: Job) -> Bool {
  any delay: Int { stay_clear(a, b, delay) }
}

pub fn Job.start_of(self, run: Int) -> Int { @start + run * @interval }

pub fn Job.end_of(self, run: Int) -> Int { @start_of(run) + @length }

// Whether each run is still going when the next starts. That's no collision, which takes both jobs.
pub fn Job.runs_into_itself(self) -> Bool { @length > @interval }

pub fn Job.runs_started_before(self, time: Int) -> Int {
  claim result >= 0 and time <= begins(self, result)
  claim result == 0 or begins(self, result - 1) < time

  if time <= @start { 0 } else { (time - @start - 1) / @interval + 1 }
}

pub fn Job.runs_ended_by(self, time: Int) -> Int { @runs_started_before(time - @length + 1) }

// The job with all its runs moved later, or earlier if `minutes` is negative. If its first start
// would leave the first week, the nearest run inside that week becomes the first.
pub fn Job.moved(self, minutes: Int) -> Job {
  claim result.interval == @interval and result.length == @length
  claim if 0 <= @start + minutes < week { result.start == @start + minutes }
  claim (result.start - @start - minutes) % @interval == 0
  claim if @start + minutes < 0 { result.start < @interval }
  claim if @start + minutes >= week { result.start + @interval >= week }

  start = @start + minutes
  runs = if start < 0 {
    (-start).ceil_div(@interval)
  } else if start >= week {
    -(start - week + 1).ceil_div(@interval)
  } else {
    0
  }

  Job { ..self, start: start + runs * @interval }
}
