// What giving way costs a job in each pattern.
import ../fold { turn }
import ../fold_lemmas { turns_in }
import ../job { begins, week }
import ./fate { GivingWay, phase_decides }
import ./toll_lemmas { cost, pattern_cost, turns_cost_nothing }

// How many runs have each fate, and the minutes that the held ones wait.
pub data Toll { on_time: Int = 0, held: Int = 0, skipped: Int = 0, waited: Int = 0 }

pub fn Toll.runs(self) -> Int { @on_time + @held + @skipped }

pub fn Toll.skips_all(self) -> Bool { @skipped == @runs() }

spec fn wait_of(way: GivingWay, run: Int) -> Int {
  match way.fate(run) {
    :held(minutes) => minutes
    :on_time | :skipped => 0
  }
}

pub fn toll_of(way: GivingWay) -> Toll {
  claim never panics
  claim terminates
  spec runs = range_list(way.first_run(), way.first_run() + way.runs_in_pattern())
  claim result.on_time + result.held + result.skipped == way.runs_in_pattern()
  claim result.held == runs.count(run => way.fate(run) is :held(_))
  claim result.skipped == runs.count(run => way.fate(run) is :skipped)
  claim result.waited == runs.sum(run => wait_of(way, run))
  claim (result.skipped, result.waited) == pattern_cost(way, begins(way.job, way.first_run()))

  first = way.first_run()
  var toll = Toll {}
  for run in first..first + way.runs_in_pattern() {
    invariant toll.on_time >= 0 and toll.on_time + toll.held + toll.skipped == run - first
    invariant 0 <= toll.waited <= toll.held * week
    invariant toll.held == range_list(first, run).count(done => way.fate(done) is :held(_))
    invariant toll.skipped == range_list(first, run).count(done => way.fate(done) is :skipped)
    invariant toll.waited == range_list(first, run).sum(done => wait_of(way, done))
    invariant (toll.skipped, toll.waited) == cost(way, begins(way.job, first), run - first)

    proof phase_decides(way, run)
    match way.fate(run) {
      :on_time => toll.on_time += 1
      :held(minutes) => {
        toll.held += 1
        toll.waited += minutes
      }
      :skipped => toll.skipped += 1
    }
  }

  toll
}

spec fn ranks_first(way: GivingWay, delay: Int, rival: Int) -> Bool {
  (own, other) = (toll_of(way.delayed(delay)), toll_of(way.delayed(rival)))
  if own.skipped != other.skipped { return own.skipped < other.skipped }
  if own.waited != other.waited { own.waited < other.waited } else { delay <= rival }
}

// The delay that skips the fewest runs, then waits the fewest minutes, and then is the smallest.
pub fn best_delay(way: GivingWay) -> Int {
  claim never panics
  claim terminates
  claim 0 <= result < turn(way.job, way.other)

  // No interval is over a week, so these delays reach every start that there is.
  claim every delay in 0..week { ranks_first(way, result, delay) }

  var best = 0, least = toll_of(way)

  // After a whole turn of the dial, the runs have the same fates in another order.
  for delay in 1..turn(way.job, way.other) {
    invariant 0 <= best < delay and least == toll_of(way.delayed(best))
    invariant every tried in 0..delay { ranks_first(way, best, tried) }

    toll = toll_of(way.delayed(delay))
    if (toll.skipped, toll.waited) < (least.skipped, least.waited) { (best, least) = (delay, toll) }
  }

  prove every delay in 0..week { ranks_first(way, best, delay) } by {
    only_the_dial_counts(way, delay)
    prove ranks_first(way, best, delay.floor_mod(turn(way.job, way.other)))
  }

  best
}

proof fn only_the_dial_counts(way: GivingWay, delay: Int) {
  spec dial = turn(way.job, way.other)
  spec near = way.delayed(delay.floor_mod(dial))
  spec far = way.delayed(delay)
  claim toll_of(far).skipped == toll_of(near).skipped
    and toll_of(far).waited == toll_of(near).waited

  // Their first runs are whole turns apart.
  job = way.job
  near_run = near.first_run() + (near.job.start - job.start - delay.floor_mod(dial)) / job.interval
  far_run = far.first_run() + (far.job.start - job.start - delay) / job.interval
  laps = delay.floor_div(dial) + turns_in(far_run - near_run, job.interval, dial)
  due = begins(near.job, near.first_run())
  prove begins(far.job, far.first_run()) == due + laps * dial
  turns_cost_nothing(near, far, due, laps)
}
