// A slow, plain model of giving way, from its rules in README.md. It walks through minutes, and
// calls none of the code that it checks.
import ../job { Job, week }
import ../model { Early, SmallJobs, is_running, slow_pattern }
import ./fate { GivingWay }
import ./toll { Toll }

pub data SmallWay { small: SmallJobs, is_swapped: Bool, wait: Early }

pub fn SmallWay.way(self) -> GivingWay {
  (a, b) = @small.jobs()
  (job, other) = if @is_swapped { (b, a) } else { (a, b) }
  GivingWay { job, other, wait: @wait }
}

fn would_collide(way: GivingWay, start: Int) -> Bool {
  for minute in start..start + way.job.length {
    if is_running(way.other, minute) { return true }
  }

  false
}

// When the run that's due at `due` starts, or none if it's skipped.
pub fn slow_start(way: GivingWay, due: Int) -> Int? {
  if not would_collide(way, due) { return due }
  for start in due..=due + way.wait {
    if start + way.job.length > due + way.job.interval { return none }
    if not would_collide(way, start) { return start }
  }

  none
}

// When each run is due, in some whole patterns after both jobs have begun.
fn settled_runs(way: GivingWay, patterns: Int) -> List<Int> {
  var from: Int = way.job.start
  while from < way.other.start { from += way.job.interval }

  count = patterns * slow_pattern(way.job, way.other) / way.job.interval
  List.filled_by(count, run => from + run * way.job.interval)
}

pub fn slow_toll(way: GivingWay) -> Toll {
  runs = settled_runs(way, 1)
  waits = runs.filter_map(due => slow_start(way, due).map(start => start - due))
  Toll {
    on_time: waits.count(wait => wait == 0),
    held: waits.count(wait => wait > 0),
    skipped: runs.size - waits.size,
    waited: waits.sum(),
  }
}

// A start that would pass day 7 is entered as the run before.
pub fn slow_delayed(way: GivingWay, delay: Int) -> GivingWay {
  start = way.job.start + delay
  GivingWay {
    ..way,
    job: Job { ..way.job, start: if start < week { start } else { start - way.job.interval } },
  }
}

// After the job's whole interval, every position has been tried.
pub fn slow_best_delay(way: GivingWay) -> Int {
  List
    .filled_by(way.job.interval, delay => {
      toll = slow_toll(slow_delayed(way, delay))
      (toll.skipped, toll.waited, Int(delay))
    })
    .sorted()[0].2
}

// When each of a row's runs is due, and its wait if it's a held one.
pub data SlowRow { due: List<Int>, wait: Int? }

// Goes well past the first pattern. A run that's due whole patterns after a listed one is a repeat.
pub fn slow_rows(way: GivingWay) -> List<SlowRow> {
  (job, whole) = (way.job, slow_pattern(way.job, way.other))
  var rows = List<SlowRow>(), seen = Set<Int>(), is_skipping = false
  for due in job.start..max(job.start, way.other.start) + 3 * whole by job.interval {
    wait = slow_start(way, due).map(start => start - due)
    is_listed = wait != 0 and not seen.has(due % whole)
    if is_listed {
      seen.add(due % whole)
      if not (is_skipping and wait is none) { rows.push(SlowRow { due: [], wait }) }
      rows[rows.size - 1].due.push(due)
    }

    is_skipping = is_listed and wait is none
  }

  rows
}

// Counts every start from the job's first. There's no figure for a job that loses all its runs.
pub fn slow_longest_between_starts(way: GivingWay) -> Int? {
  settled = settled_runs(way, 3)
  if settled.all(due => slow_start(way, due) is none) { return none }
  var starts = List<Int>()
  for due in way.job.start..=settled[settled.size - 1] by way.job.interval {
    if slow_start(way, due) is some(start) { starts.push(start) }
  }

  List.filled_by(starts.size - 1, at => starts[at + 1] - starts[at]).max()
}

pub const backup = Job { interval: 1440, length: 90, start: 120 }

// A sync every 15 minutes that gives way to the nightly backup.
pub fn sync(length: Int, start: Int, wait: Int = 0) -> GivingWay {
  GivingWay { job: Job { interval: 15, length, start }, other: backup, wait }
}
