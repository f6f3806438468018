// Generates jobs of the size that an operator has, daily and weekly ones included, which start at
// any time in the week. Such jobs would seldom fit by chance, so each ending has its own maker.
import ./job { Job, Minutes, Start, day, hour, week }

pub table Period   | minutes: Int {
  daily            | day
  weekly           | week
  hourly           | hour
  every_5_minutes  | 5
  every_55_minutes | 55
  every_90_minutes | 90
  every_10_hours   | 10 * hour
  every_25_hours   | 25 * hour
  every_other_day  | 2 * day
  twice_a_week     | week / 2
}

pub data EverydayJobs {
  periods: (Period, Period),
  lengths: (Minutes, Minutes),
  starts: (Start, Start),
  is_swapped: Bool,
  may_lap_the_dial: Bool,
}

fn EverydayJobs.dial(self) -> Int { @periods.0.minutes.gcd(@periods.1.minutes) }

// Brings a drawn number into 1..=most. Those lean small, so a large prime scatters them.
fn at_most(drawn: Int, most: Int) -> Int { (drawn - 1) * 7919 % most + 1 }

fn EverydayJobs.with_lengths(self, a_length: Int, b_length: Int) -> (Job, Job) {
  a = Job { interval: @periods.0.minutes, length: a_length, start: @starts.0 }
  b = Job { interval: @periods.1.minutes, length: b_length, start: @starts.1 }
  if @is_swapped { (b, a) } else { (a, b) }
}

fn EverydayJobs.that_fit(self) -> (Job, Job) {
  a_length = at_most(@lengths.0, @dial() - 1)
  @with_lengths(a_length, at_most(@lengths.1, @dial() - a_length))
}

// Moves a job's start by less than two turns, to where `time` is on the dial.
fn EverydayJobs.placed(self, job: Job, time: Int) -> Job {
  start = job.start - job.start % @dial() + time.floor_mod(@dial())
  Job { ..job, start: if start < week { start } else { start - @dial() } }
}

pub fn EverydayJobs.that_are_clear(self) -> (Job, Job) {
  (a, b) = @that_fit()
  rest = b.start % (@dial() - a.length - b.length + 1)
  (a, @placed(b, a.start + a.length + rest))
}

pub fn EverydayJobs.that_need_a_delay(self) -> (Job, Job) {
  (a, b) = @that_fit()
  (a, @placed(b, a.start + a.length - at_most(b.start + 1, a.length + b.length - 1)))
}

// One starts during a run of the other, and too late in the week to wait for that run's end.
pub fn EverydayJobs.that_wait_past_day_7(self) -> (Job, Job) {
  (a, b) = @that_fit()
  wait = at_most(a.start + 1, a.length)
  late = Job { ..b, start: week - at_most(b.start + 1, wait) }
  other = @placed(a, late.start + wait - a.length)
  if @is_swapped { (late, other) } else { (other, late) }
}

// No run is over eight turns, which keeps the list to two pages.
pub fn EverydayJobs.that_cannot_fit(self) -> (Job, Job) {
  longest = if @may_lap_the_dial { 8 * @dial() } else { @dial() }
  a_length = at_most(@lengths.0, longest)
  @with_lengths(a_length, max(at_most(@lengths.1, longest), @dial() - a_length + 1))
}
