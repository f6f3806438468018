// When the runs of a job that gives way really start, and the longest time between those starts.
import ../job { begins }
import ./fate { GivingWay, fate_is_known, fate_of, fates_repeat }
import ./starts_lemmas { two_patterns_suffice }
import ./toll { toll_of }

// The claims of `longest_between_starts` are in these terms, which hold for runs however late.
pub spec fn goes_ahead(way: GivingWay, run: Int) -> Bool {
  run >= 0 and fate_of(way, run) is not :skipped
}

pub spec fn really_begins(way: GivingWay, run: Int) -> Int {
  begins(way.job, run) + if fate_of(way, run) is :held(minutes) { minutes } else { 0 }
}

// Two runs of the job that gives way.
pub spec data TwoRuns { from: Int, to: Int }

// Whether both runs go ahead, and none does between them.
pub spec fn are_in_a_row(way: GivingWay, pair: TwoRuns) -> Bool {
  pair.from < pair.to
    and goes_ahead(way, pair.from)
    and goes_ahead(way, pair.to)
    and every run in pair.from + 1..pair.to { not goes_ahead(way, run) }
}

pub spec fn minutes_between(way: GivingWay, pair: TwoRuns) -> Int {
  really_begins(way, pair.to) - really_begins(way, pair.from)
}

// The longest time from one real start to the next, counting from the job's first. There's none if
// it loses all its runs, whatever it does before the other job begins.
pub fn longest_between_starts(way: GivingWay) -> Int? {
  claim (result is none) == toll_of(way).skips_all()

  // No two starts in a row are further apart than this, and some two are just this far apart.
  claim if result is some(longest) {
    every pair: TwoRuns {
      if are_in_a_row(way, pair) { minutes_between(way, pair) <= longest }
    }
  }

  claim if result is some(longest) {
    any pair: TwoRuns {
      are_in_a_row(way, pair) and minutes_between(way, pair) == longest
    }
  }

  if toll_of(way).skips_all() { return none }
  var longest: Int? = none, last_start: Int? = none
  spec var last_run = -1

  // The first pattern's last start is followed by one in the second.
  limit = way.first_run() + 2 * way.runs_in_pattern()
  for run in 0..limit {
    invariant -1 <= last_run < run and every done in last_run + 1..run { not goes_ahead(way, done) }
    invariant if last_start is some(last) {
      goes_ahead(way, last_run) and last == really_begins(way, last_run)
    } else {
      last_run == -1
    }

    invariant every pair: TwoRuns {
      if are_in_a_row(way, pair) and pair.to < run {
        longest is some(most) and minutes_between(way, pair) <= most
      }
    }

    invariant if longest is some(most) {
      any pair: TwoRuns {
        are_in_a_row(way, pair) and minutes_between(way, pair) == most
      }
    }

    invariant longest is not none or every done in 0..last_run { not goes_ahead(way, done) }

    proof fate_is_known(way, run)
    start = way.real_start(run) else continue
    prove last_run == -1 or are_in_a_row(way, TwoRuns { from: last_run, to: run })
    if last_start is some(last) { longest = max(longest else start - last, start - last) }
    last_start = start
    spec last_run = run
  }

  prove every run in way.first_run()..way.first_run() + way.runs_in_pattern() {
    longest is not none or way.fate(run) is :skipped
  } by {
    fate_is_known(way, run)
    fates_repeat(way, run, run + way.runs_in_pattern(), 1)
  }

  prove every pair: TwoRuns {
    if are_in_a_row(way, pair) { longest is some(most) and minutes_between(way, pair) <= most }
  } by {
    if are_in_a_row(way, pair) { two_patterns_suffice(way, pair) }
  }

  longest
}
