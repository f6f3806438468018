// The proof that what a pattern costs depends only on where the job's arc lies on the dial.
import ../fold { turn }
import ../fold_lemmas { runs_apart, whole_turns }
import ../job { ends }
import ../pattern { pattern_of }
import ./fate { GivingWay, steady_fate }

// The runs skipped and the minutes waited, in `count` runs from one that's due at `due`.
pub spec fn cost(way: GivingWay, due: Int, count: Int) -> (Int, Int) {
  decreases count

  if count <= 0 { return (0, 0) }
  (skipped, waited) = cost(way, due, count - 1)
  fate = steady_fate(way, due + (count - 1) * way.job.interval)
  (skipped + Int(fate is :skipped), waited + fate.minutes_waited())
}

pub spec fn pattern_cost(way: GivingWay, due: Int) -> (Int, Int) {
  cost(way, due, way.runs_in_pattern())
}

spec fn differ_only_in_start(way: GivingWay, moved: GivingWay) -> Bool {
  moved.job.interval == way.job.interval
    and moved.job.length == way.job.length
    and moved.other == way.other
    and moved.wait == way.wait
}

// Any whole turns come to some of the job's own intervals, less some of the other's.
pub proof fn turns_cost_nothing(way: GivingWay, moved: GivingWay, due: Int, laps: Int) {
  require differ_only_in_start(way, moved)
  claim pattern_cost(moved, due + laps * turn(way.job, way.other)) == pattern_cost(way, due)

  dial = turn(way.job, way.other)
  (own, others) = runs_apart(way.job.interval, way.other.interval, dial, laps)
  own_intervals_cost_nothing(way, due, own)
  other_intervals_cost_nothing(moved, way, due + laps * dial, others, way.runs_in_pattern())
}

proof fn other_intervals_cost_nothing(
  way: GivingWay,
  moved: GivingWay,
  due: Int,
  steps: Int,
  count: Int,
) {
  require differ_only_in_start(way, moved)
  decreases count
  claim cost(moved, due + steps * way.other.interval, count) == cost(way, due, count)

  if count > 0 {
    other_intervals_cost_nothing(way, moved, due, steps, count - 1)
    whole_turns(
      due + (count - 1) * way.job.interval - ends(way.other, 0),
      steps,
      way.other.interval,
    )
  }
}

// Each step drops a pattern's first run, and gains its repeat.
proof fn own_intervals_cost_nothing(way: GivingWay, due: Int, steps: Int) {
  require steps >= 0
  decreases steps
  claim pattern_cost(way, due + steps * way.job.interval) == pattern_cost(way, due)

  if steps > 0 {
    pattern = pattern_of(way.job, way.other)
    own_intervals_cost_nothing(way, due + way.job.interval, steps - 1)
    first_run_apart(way, due, pattern.a_runs)
    whole_turns(due - ends(way.other, 0), pattern.b_runs, way.other.interval)
  }
}

proof fn first_run_apart(way: GivingWay, due: Int, count: Int) {
  require count >= 0
  decreases count

  spec rest = cost(way, due + way.job.interval, count)
  spec fate = steady_fate(way, due)
  claim cost(way, due, count + 1)
    == (rest.0 + Int(fate is :skipped), rest.1 + fate.minutes_waited())

  if count > 0 { first_run_apart(way, due, count - 1) }
}
