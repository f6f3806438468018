// The page's state. All that it shows is derived from one problem, so no two parts can drift apart.
import ./problem { Problem }
import ./quantity { Quantity }
import ./rules/arcs { shared_arcs }
import ./rules/fold
import ./rules/job { Job }
import ./rules/pattern { collisions, pattern_of }
import ./rules/remedies { Remedy }
import ./rules/schedule { Schedule, Side }

pub var current = Problem {
  a_name: "Backup",
  b_name: "Report",
  schedule: Schedule {
    a: Job { interval: 90, length: 14, start: 0 },
    b: Job { interval: 120, length: 10, start: 38 },
  },
}

pub live jobs = @current.schedule
pub live turn = fold.turn(@jobs.a, @jobs.b)
pub live spare = fold.spare(@jobs.a, @jobs.b)
pub live is_clear = fold.is_clear(@jobs.a, @jobs.b)
pub live whole = pattern_of(@jobs.a, @jobs.b)
pub live listed = collisions(@jobs.a, @jobs.b)
pub live shared = shared_arcs(@jobs.a, @jobs.b)
pub live shared_minutes = @shared.sum(arc => arc.length)
pub live delays = remedies.delays(@jobs)

pub fn rename(side: Side, name: Str) { @current = @current.with_name(side, name) }

pub fn set_amount(side: Side, which: Quantity, amount: Int) {
  @current.schedule = @jobs.with_job(side, which.set_in(@jobs.job(side), amount))
}

// Moves all of a job's runs later, or earlier if `minutes` is negative.
pub fn nudge(side: Side, minutes: Int) {
  set_amount(side, :start, @jobs.job(side).moved(minutes).start)
}

// The schedule before and after the last remedy that was tried.
var trial: (Schedule, Schedule)? = none

// A remedy can be taken back until the jobs are changed again.
pub live before_trial = if @trial is some((before, after)) and after == @jobs {
  some(before)
} else {
  none
}

pub fn try_remedy(remedy: Remedy) {
  @trial = (@jobs, remedy.after)
  @current.schedule = remedy.after
}

pub fn undo_remedy() { @current.schedule = @before_trial else return }
