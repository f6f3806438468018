// The proof that two patterns show every time between starts that there will ever be.
import ./fate { GivingWay, fate_of, fates_repeat }
import ./starts { TwoRuns, are_in_a_row, minutes_between }

// A pair that ends after the second pattern is just like the pair a pattern before it.
pub proof fn two_patterns_suffice(way: GivingWay, pair: TwoRuns) {
  require are_in_a_row(way, pair)
  decreases pair.to
  claim any early: TwoRuns {
    are_in_a_row(way, early)
      and minutes_between(way, early) == minutes_between(way, pair)
      and early.to < way.first_run() + 2 * way.runs_in_pattern()
  }

  runs = way.runs_in_pattern()
  if pair.to >= way.first_run() + 2 * runs {
    fates_repeat(way, pair.to - runs, pair.to, 1)

    // The run a pattern before the later one goes ahead too, so the earlier can't be one of the
    // job's early runs.
    prove pair.from >= pair.to - runs
    prove every run in pair.from - runs..pair.to - runs + 1 {
      fate_of(way, run + runs) == fate_of(way, run)
    } by {
      fates_repeat(way, run, run + runs, 1)
    }

    two_patterns_suffice(way, TwoRuns { from: pair.from - runs, to: pair.to - runs })
  }
}
