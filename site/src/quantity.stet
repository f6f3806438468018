// The figures that the reader enters, and how each is typed and dragged.
import ./problem { Choice, Problem }
import ./rules/job { Job, day, hour, week }
import ./rules/schedule { Side }
import ./text/reading
import ./text/words

pub table Quantity | label: Str      | hint: Str {
  interval         | "repeats every" | "Write 45 or 1 h 30, from a minute to a week."
  length           | "runs for"      | "Write 45 or 1 h 30, from a minute to a week."
  start            | "first starts"  | "Write 14:30 or day 2, 14:30, up to day 7."
  wait             | "may wait"      | "Write 45 or 1 h 30, from 0 to a week."
}

// Each job has its own of these. There's only one wait, for whichever job gives way.
pub const job_quantities: List<Quantity> = [:interval, :length, :start]

pub fn Quantity.amount_in(self, entered: Problem, side: Side) -> Int {
  job = entered.schedule.job(side)
  match self {
    :interval => job.interval
    :length => job.length
    :start => job.start
    :wait => entered.choice.wait
  }
}

pub fn Quantity.set_in(self, entered: Problem, side: Side, amount: Int) -> Problem {
  job = entered.schedule.job(side)
  changed = match self {
    :interval => Job { ..job, interval: amount }
    :length => Job { ..job, length: amount }
    :start => Job { ..job, start: amount }
    :wait => return Problem { ..entered, choice: Choice { ..entered.choice, wait: amount } }
  }

  Problem { ..entered, schedule: entered.schedule.with_job(side, changed) }
}

pub fn Quantity.read(self, typed: Str) -> Int? {
  match self {
    :interval | :length => Int(try reading.read_span(typed))
    :start => Int(try reading.read_start(typed))
    :wait => Int(try reading.read_wait(typed))
  }
}

pub fn Quantity.write(self, amount: Int) -> Text {
  if self == :start { words.stamp(amount) } else { words.short_span(amount) }
}

// Counts from `first`, going by each stretch's step until it reaches that stretch's limit.
fn graduate(first: Int, stretches: [(Int, Int)]) -> List<Int> {
  var stops: List<Int> = [first], stop = first
  for (step, limit) in stretches {
    while stop < limit {
      stop += step
      stops.push(stop)
    }
  }

  stops
}

// A slider has far fewer pixels than a week has minutes, so its stops spread out as they grow.
const interval_stops =
  graduate(1, [(1, 15), (5, 2 * hour), (30, 6 * hour), (hour, day), (day, week)])

const length_stops = graduate(1, [(1, hour), (5, 2 * hour), (30, 6 * hour), (6 * hour, day)])
const start_stops = graduate(0, [(1, hour), (5, 3 * hour), (30, day), (day, week - day)])

const wait_stops =
  graduate(0, [(1, 30), (5, 2 * hour), (30, 6 * hour), (6 * hour, day), (day, week)])

pub fn Quantity.stops(self) -> [Int] {
  match self {
    :interval => interval_stops
    :length => length_stops
    :start => start_stops
    :wait => wait_stops
  }
}

// The position of the last stop that isn't past `amount`.
pub fn Quantity.stop_for(self, amount: Int) -> Int {
  @stops().partition_point(stop => stop <= amount) - 1
}
