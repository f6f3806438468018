// The held and skipped runs of a job that gives way, as § 7 lists them.
import ./fate { Fate, GivingWay }
import ./toll { Toll }

// One held run, or `count` runs that are skipped one after another from `run` on.
pub data Setback { run: Int, count: Int, fate: Fate }

spec fn holds(row: Setback, run: Int) -> Bool { row.run <= run < row.run + row.count }

pub spec fn is_set_back(rows: [Setback], run: Int) -> Bool {
  any row in rows { holds(row, run) }
}

// Whether a row is right about its runs, which all come before `limit`.
spec fn is_true(way: GivingWay, row: Setback, limit: Int) -> Bool {
  way.first_run() <= row.run < row.run + row.count <= limit
    and (row.fate is :skipped or (row.fate is :held(_) and row.count == 1))
    and every run in row.run..row.run + row.count { way.fate(run) == row.fate }
}

// No run is in two rows, and runs that are skipped one after another are in the same one.
spec fn are_in_order(rows: [Setback]) -> Bool {
  every at in 1..rows.size {
    (last, next) = (rows[at - 1], rows[at])
    last.run + last.count + Int(last.fate is :skipped and next.fate is :skipped) <= next.run
  }
}

// Each held or skipped run at its first occurrence, in order. They all come back in every pattern.
pub fn setbacks(way: GivingWay) -> List<Setback> {
  claim never panics
  claim terminates
  spec limit = way.first_run() + way.runs_in_pattern()
  claim every row in result { is_true(way, row, limit) }
  claim every run in way.first_run()..limit {
    way.fate(run) is :on_time or is_set_back(result, run)
  }

  claim are_in_order(result)

  first = way.first_run()
  var rows = List<Setback>()
  for run in first..first + way.runs_in_pattern() {
    invariant are_in_order(rows)
    invariant every row in rows { is_true(way, row, run) }
    invariant every done in first..run { way.fate(done) is :on_time or is_set_back(rows, done) }

    fate = way.fate(run)
    if fate is :skipped and rows.last() is some(last) and last.is_skipped_until(run) {
      rows[rows.size - 1].count += 1
    } else if fate is not :on_time {
      rows.push(Setback { run, count: 1, fate })
    }
  }

  rows
}

fn Setback.is_skipped_until(self, run: Int) -> Bool { @fate is :skipped and @run + @count == run }

pub fn toll_in_list(rows: [Setback]) -> Toll {
  Toll {
    held: rows.count(row => row.fate is :held(_)),
    skipped: rows.sum(row => if row.fate is :skipped { row.count } else { 0 }),
    waited: rows.sum(row => row.fate.minutes_waited()),
  }
}
