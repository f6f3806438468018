// The gaps between the real starts of a job that gives way, and why two patterns show them all.
import ../fold_lemmas { whole_turns }
import ../job { begins, ends }
import ../pattern { pattern_of }
import ./fate { Fate, GivingWay, steady_fate }

// A run's fate, however late it is. `fate` itself only takes one whose minute fits in 64 bits.
pub spec fn fate_of(way: GivingWay, run: Int) -> Fate {
  if run < way.first_run() { :on_time } else { steady_fate(way, begins(way.job, run)) }
}

pub spec fn goes_ahead(way: GivingWay, run: Int) -> Bool {
  run >= 0 and fate_of(way, run) is not :skipped
}

pub spec fn really_begins(way: GivingWay, run: Int) -> Int {
  begins(way.job, run) + if fate_of(way, run) is :held(minutes) { minutes } else { 0 }
}

// Two runs of the job that gives way.
pub spec data Gap { from: Int, to: Int }

// Whether both runs go ahead, and none does between them.
pub spec fn is_real(way: GivingWay, gap: Gap) -> Bool {
  gap.from < gap.to
    and goes_ahead(way, gap.from)
    and goes_ahead(way, gap.to)
    and every run in gap.from + 1..gap.to { not goes_ahead(way, run) }
}

pub spec fn minutes_in(way: GivingWay, gap: Gap) -> Int {
  really_begins(way, gap.to) - really_begins(way, gap.from)
}

pub proof fn fate_is_known(way: GivingWay, run: Int) {
  require run >= 0
  claim way.fate(run) == fate_of(way, run)
}

pub proof fn comes_again(way: GivingWay, run: Int) {
  require run >= way.first_run()
  claim fate_of(way, run + way.runs_in_pattern()) == fate_of(way, run)

  whole_turns(
    begins(way.job, run) - ends(way.other, 0),
    pattern_of(way.job, way.other).b_runs,
    way.other.interval,
  )
}

// A gap that ends after the second pattern is just like the one a pattern before it.
pub proof fn two_patterns_suffice(way: GivingWay, gap: Gap) {
  require is_real(way, gap)
  decreases gap.to
  claim any early: Gap {
    is_real(way, early)
      and minutes_in(way, early) == minutes_in(way, gap)
      and early.to < way.first_run() + 2 * way.runs_in_pattern()
  }

  runs = way.runs_in_pattern()
  if gap.to >= way.first_run() + 2 * runs {
    // The run a pattern before its end goes ahead too, so the gap can't reach back to the early
    // runs.
    comes_again(way, gap.to - runs)
    prove gap.from >= gap.to - runs
    two_patterns_suffice(way, Gap { from: gap.from - runs, to: gap.to - runs })
  }
}
