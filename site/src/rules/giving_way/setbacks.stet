// The held and skipped runs of a job that gives way, and the gaps that they leave.
import ./fate { Fate, GivingWay }
import ./starts_lemmas {
  Gap, comes_again, fate_is_known, goes_ahead, is_real, minutes_in, really_begins,
  two_patterns_suffice,
}
import ./toll { Toll, toll_of }

// One held run, or `count` runs that are skipped one after another from `run` on.
pub data Setback { run: Int, count: Int, fate: Fate }

spec fn holds(row: Setback, run: Int) -> Bool { row.run <= run < row.run + row.count }

pub spec fn is_set_back(rows: [Setback], run: Int) -> Bool {
  any row in rows { holds(row, run) }
}

// Whether a row is right about its runs, which all come before `limit`.
spec fn is_true(way: GivingWay, row: Setback, limit: Int) -> Bool {
  way.first_run() <= row.run < row.run + row.count <= limit
    and (row.fate is :skipped or (row.fate is :held(_) and row.count == 1))
    and every run in row.run..row.run + row.count { way.fate(run) == row.fate }
}

// No run is in two rows, and runs that are skipped one after another are in the same one.
spec fn are_in_order(rows: [Setback]) -> Bool {
  every at in 1..rows.size {
    (last, next) = (rows[at - 1], rows[at])
    last.run + last.count + Int(last.fate is :skipped and next.fate is :skipped) <= next.run
  }
}

// Each held or skipped run at its first occurrence, in order. They all come back in every pattern.
pub fn setbacks(way: GivingWay) -> List<Setback> {
  claim never panics
  claim terminates
  spec limit = way.first_run() + way.runs_in_pattern()
  claim every row in result { is_true(way, row, limit) }
  claim every run in way.first_run()..limit {
    way.fate(run) is :on_time or is_set_back(result, run)
  }

  claim are_in_order(result)

  first = way.first_run()
  var rows = List<Setback>()
  for run in first..first + way.runs_in_pattern() {
    invariant are_in_order(rows)
    invariant every row in rows { is_true(way, row, run) }
    invariant every done in first..run { way.fate(done) is :on_time or is_set_back(rows, done) }

    fate = way.fate(run)
    if fate is :skipped and rows.last() is some(last) and last.is_skipped_until(run) {
      rows[rows.size - 1].count += 1
    } else if fate is not :on_time {
      rows.push(Setback { run, count: 1, fate })
    }
  }

  rows
}

fn Setback.is_skipped_until(self, run: Int) -> Bool { @fate is :skipped and @run + @count == run }

pub fn toll_in_list(rows: [Setback]) -> Toll {
  Toll {
    held: rows.count(row => row.fate is :held(_)),
    skipped: rows.sum(row => if row.fate is :skipped { row.count } else { 0 }),
    waited: rows.sum(row => row.fate.minutes_waited()),
  }
}

// The longest time from one real start to the next, counting from the job's first. There's none if
// it loses all its runs, whatever it does before the other job begins.
pub fn longest_gap(way: GivingWay) -> Int? {
  claim (result is none) == toll_of(way).skips_all()

  // No two starts in a row are further apart than this, and some two are just this far apart.
  claim if result is some(longest) {
    every gap: Gap {
      if is_real(way, gap) { minutes_in(way, gap) <= longest }
    }
  }

  claim if result is some(longest) {
    any gap: Gap { is_real(way, gap) and minutes_in(way, gap) == longest }
  }

  if toll_of(way).skips_all() { return none }
  var longest: Int? = none, last_start: Int? = none
  spec var last_run = -1

  // The second pattern closes the gap that the first one ends in.
  limit = way.first_run() + 2 * way.runs_in_pattern()
  for run in 0..limit {
    invariant -1 <= last_run < run and every done in last_run + 1..run { not goes_ahead(way, done) }
    invariant if last_start is some(last) {
      goes_ahead(way, last_run) and last == really_begins(way, last_run)
    } else {
      last_run == -1
    }

    invariant every gap: Gap {
      if is_real(way, gap) and gap.to < run {
        longest is some(most) and minutes_in(way, gap) <= most
      }
    }

    invariant if longest is some(most) {
      any gap: Gap { is_real(way, gap) and minutes_in(way, gap) == most }
    }

    invariant longest is not none or every done in 0..last_run { not goes_ahead(way, done) }

    proof fate_is_known(way, run)
    start = way.real_start(run) else continue
    prove last_run == -1 or is_real(way, Gap { from: last_run, to: run })
    if last_start is some(last) { longest = max(longest else start - last, start - last) }
    last_start = start
    spec last_run = run
  }

  prove every run in way.first_run()..way.first_run() + way.runs_in_pattern() {
    longest is not none or way.fate(run) is :skipped
  } by {
    fate_is_known(way, run)
    comes_again(way, run)
  }

  prove every gap: Gap {
    if is_real(way, gap) { longest is some(most) and minutes_in(way, gap) <= most }
  } by {
    if is_real(way, gap) { two_patterns_suffice(way, gap) }
  }

  longest
}
