// What becomes of each run of a job that gives way to the other.
import ../fold_lemmas { whole_turns }
import ../job { Job, Runs, Wait, begins, collide, ends }
import ../pattern { pattern_of }
import ../schedule { Schedule, Side }

// `job` gives way to `other`, which never changes. A run may be held for up to `wait` minutes.
pub data GivingWay { job: Job, other: Job, wait: Wait }

pub fn way_of(schedule: Schedule, giver: Side, wait: Wait) -> GivingWay {
  claim result.wait == wait
  claim (result.job, result.other)
    == if giver == :a { (schedule.a, schedule.b) } else { (schedule.b, schedule.a) }

  GivingWay { job: schedule.job(giver), other: schedule.job(giver.other()), wait }
}

pub fn GivingWay.delayed(self, minutes: Int) -> GivingWay {
  GivingWay { ..self, job: @job.moved(minutes) }
}

pub type Fate = on_time | held(minutes: Int) | skipped

pub fn Fate.minutes_waited(self) -> Int {
  if self is :held(minutes) { minutes } else { 0 }
}

// Whether a run would collide with any of the other job's, if it were held for `minutes`.
pub spec fn would_collide(way: GivingWay, run: Int, minutes: Int) -> Bool {
  any runs: Runs { runs.j == run and collide(way.other, way.job, runs, minutes) }
}

spec fn may_be_held(way: GivingWay, run: Int, minutes: Int) -> Bool {
  0 <= minutes <= way.wait and ends(way.job, run) + minutes <= begins(way.job, run + 1)
}

pub fn GivingWay.fate(self, run: Int) -> Fate {
  require run >= 0
  claim (result is :on_time) == not would_collide(self, run, 0)
  claim if result is :held(minutes) {
    minutes >= 1
      and may_be_held(self, run, minutes)
      and not would_collide(self, run, minutes)
      and every less in 0..minutes { would_collide(self, run, less) }
  }

  claim if result is :skipped {
    every minutes: Int {
      if may_be_held(self, run, minutes) { would_collide(self, run, minutes) }
    }
  }

  due = @job.start_of(run)
  next = @other.runs_ended_by(due)
  if due + @job.length <= @other.start_of(next) { return :on_time }

  // The other job's rests are all alike, so a run that doesn't fit in this one fits in none.
  minutes = @other.end_of(next) - due
  fits = @other.length + @job.length <= @other.interval

  // It collides with the `next` run until that ends, and if it doesn't fit, with each later one.
  prove every less in 0..minutes { would_collide(self, run, less) } by {
    prove collide(@other, @job, Runs { i: next, j: run }, less)
  }

  prove every tried in minutes..=@wait { fits or would_collide(self, run, tried) } by {
    going = (due + tried - ends(@other, 0)) / @other.interval + 1
    prove fits or collide(@other, @job, Runs { i: going, j: run }, tried)
  }

  if fits and minutes <= @wait and minutes + @job.length <= @job.interval {
    :held(minutes)
  } else {
    :skipped
  }
}

// When a run really starts, if it goes ahead.
pub fn GivingWay.real_start(self, run: Int) -> Int? {
  require run >= 0

  // A run that goes ahead never starts early, and collides with no run of the other job.
  claim if result is some(start) {
    start >= begins(@job, run) and not would_collide(self, run, start - begins(@job, run))
  }

  fate = @fate(run)
  if fate is :skipped { none } else { @job.start_of(run) + fate.minutes_waited() }
}

// The runs before this one are over before the other job begins. From it on, the fates repeat.
pub fn GivingWay.first_run(self) -> Int { @job.runs_ended_by(@other.start) }

pub fn GivingWay.runs_in_pattern(self) -> Int { pattern_of(@job, @other).a_runs }

// The fate of a run that's due at `due`, if the other job had always been running. It goes by how
// long ago that job last ended.
pub spec fn steady_fate(way: GivingWay, due: Int) -> Fate {
  (job, other) = (way.job, way.other)
  phase = (due - ends(other, 0)).floor_mod(other.interval)
  (rest, minutes) = (other.interval - other.length, other.interval - phase)
  if phase + job.length <= rest { return :on_time }
  if job.length <= rest and minutes <= min(way.wait, job.interval - job.length) {
    :held(minutes)
  } else {
    :skipped
  }
}

// A run's fate, however late it is. `fate` itself only takes one whose minute fits in 64 bits.
pub spec fn fate_of(way: GivingWay, run: Int) -> Fate {
  if run < way.first_run() { :on_time } else { steady_fate(way, begins(way.job, run)) }
}

// The first of two promises about all of a job's runs. Those that are over before the other job
// begins are on time, and each later one fares as if that job had always been running.
pub proof fn fate_is_known(way: GivingWay, run: Int) {
  require run >= 0
  claim way.fate(run) == fate_of(way, run)
}

// The second promise. Those later fates come again in every pattern, for ever.
pub proof fn fates_repeat(way: GivingWay, run: Int, later: Int, patterns: Int) {
  require way.first_run() <= run <= later and later == run + patterns * way.runs_in_pattern()
  claim fate_of(way, later) == fate_of(way, run)

  whole_turns(
    begins(way.job, run) - ends(way.other, 0),
    patterns * pattern_of(way.job, way.other).b_runs,
    way.other.interval,
  )
}
