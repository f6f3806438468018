// What becomes of each run of a job that gives way to the other.
import ./job { Job, Wait }
import ./pattern { pattern_of }
import ./schedule { Schedule, Side }

// `job` gives way to `other`, which never changes. A run may be held for up to `wait` minutes.
pub data GivingWay { job: Job, other: Job, wait: Wait }

pub fn way_of(schedule: Schedule, giver: Side, wait: Wait) -> GivingWay {
  GivingWay { job: schedule.job(giver), other: schedule.job(giver.other()), wait }
}

pub fn GivingWay.delayed(self, minutes: Int) -> GivingWay {
  GivingWay { ..self, job: @job.moved(minutes) }
}

pub type Fate = on_time | held(minutes: Int) | skipped

pub fn Fate.minutes_waited(self) -> Int {
  if self is :held(minutes) { minutes } else { 0 }
}

pub fn GivingWay.fate(self, run: Int) -> Fate {
  due = @job.start_of(run)
  next = @other.runs_ended_by(due)
  if due + @job.length <= @other.start_of(next) { return :on_time }

  // The other job's rests are all alike, so a run that doesn't fit in this one fits in none.
  minutes = @other.end_of(next) - due
  fits = @other.length + @job.length <= @other.interval
  if fits and minutes <= @wait and minutes + @job.length <= @job.interval {
    :held(minutes)
  } else {
    :skipped
  }
}

// When a run really starts, if it goes ahead.
pub fn GivingWay.real_start(self, run: Int) -> Int? {
  fate = @fate(run)
  if fate is :skipped { none } else { @job.start_of(run) + fate.minutes_waited() }
}

// The runs before this one are over before the other job begins. From it on, the fates repeat.
pub fn GivingWay.first_run(self) -> Int { @job.runs_ended_by(@other.start) }

pub fn GivingWay.runs_in_pattern(self) -> Int { pattern_of(@job, @other).a_runs }
