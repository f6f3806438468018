// The proof that two patterns show every time between starts that there will ever be.
import ../fold_lemmas { whole_turns }
import ../job { begins, ends }
import ../pattern { pattern_of }
import ./fate { Fate, GivingWay, steady_fate }
import ./starts { TwoRuns, are_in_a_row, minutes_between }

// A run's fate, however late it is. `fate` itself only takes one whose minute fits in 64 bits.
pub spec fn fate_of(way: GivingWay, run: Int) -> Fate {
  if run < way.first_run() { :on_time } else { steady_fate(way, begins(way.job, run)) }
}

pub proof fn fate_is_known(way: GivingWay, run: Int) {
  require run >= 0
  claim way.fate(run) == fate_of(way, run)
}

pub proof fn comes_again(way: GivingWay, run: Int) {
  require run >= way.first_run()
  claim fate_of(way, run + way.runs_in_pattern()) == fate_of(way, run)

  whole_turns(
    begins(way.job, run) - ends(way.other, 0),
    pattern_of(way.job, way.other).b_runs,
    way.other.interval,
  )
}

// Two runs that end after the second pattern are just like the two a pattern before them.
pub proof fn two_patterns_suffice(way: GivingWay, pair: TwoRuns) {
  require are_in_a_row(way, pair)
  decreases pair.to
  claim any early: TwoRuns {
    are_in_a_row(way, early)
      and minutes_between(way, early) == minutes_between(way, pair)
      and early.to < way.first_run() + 2 * way.runs_in_pattern()
  }

  runs = way.runs_in_pattern()
  if pair.to >= way.first_run() + 2 * runs {
    // The run a pattern before the later one goes ahead too, so the earlier can't be one of the
    // job's early runs.
    comes_again(way, pair.to - runs)
    prove pair.from >= pair.to - runs
    two_patterns_suffice(way, TwoRuns { from: pair.from - runs, to: pair.to - runs })
  }
}
