// The held and skipped runs of a job that gives way, and the gaps that they leave.
import ./giving_way { Fate, GivingWay }
import ./toll { Toll }

// One held run, or `count` runs that are skipped one after another from `run` on.
pub data Setback { run: Int, count: Int, fate: Fate }

// Each held or skipped run at its first occurrence, in order. They all come back in every pattern.
pub fn setbacks(way: GivingWay) -> List<Setback> {
  first = way.first_run()
  var rows = List<Setback>()
  for run in first..first + way.runs_in_pattern() {
    fate = way.fate(run)
    if fate is :skipped and rows.last() is some(last) and last.is_skipped_until(run) {
      rows[rows.size - 1].count += 1
    } else if fate is not :on_time {
      rows.push(Setback { run, count: 1, fate })
    }
  }

  rows
}

fn Setback.is_skipped_until(self, run: Int) -> Bool { @fate is :skipped and @run + @count == run }

pub fn toll_in_list(rows: [Setback]) -> Toll {
  Toll {
    held: rows.count(row => row.fate is :held(_)),
    skipped: rows.sum(row => if row.fate is :skipped { row.count } else { 0 }),
    waited: rows.sum(row => row.fate.minutes_waited()),
  }
}

// The longest time from one real start to the next in the repeating pattern, if any run goes ahead.
pub fn longest_gap(way: GivingWay) -> Int? {
  first = way.first_run()
  var longest: Int? = none, last_start: Int? = none

  // The second pattern closes the gap that the first one ends in.
  for run in first..first + 2 * way.runs_in_pattern() {
    start = way.real_start(run) else continue
    if last_start is some(last) { longest = max(longest else 0, start - last) }
    last_start = start
  }

  longest
}
