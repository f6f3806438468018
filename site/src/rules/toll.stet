// What giving way costs a job in each pattern.
import ./fold { turn }
import ./giving_way { GivingWay }

// How many runs have each fate, and the minutes that the held ones wait.
pub data Toll { on_time: Int = 0, held: Int = 0, skipped: Int = 0, waited: Int = 0 }

pub fn Toll.runs(self) -> Int { @on_time + @held + @skipped }

pub fn Toll.skips_all(self) -> Bool { @skipped == @runs() }

pub fn toll_of(way: GivingWay) -> Toll {
  first = way.first_run()
  var toll = Toll {}
  for run in first..first + way.runs_in_pattern() {
    match way.fate(run) {
      :on_time => toll.on_time += 1
      :held(minutes) => {
        toll.held += 1
        toll.waited += minutes
      }
      :skipped => toll.skipped += 1
    }
  }

  toll
}

// The delay that skips the fewest runs, then waits the fewest minutes, and then is the smallest.
pub fn best_delay(way: GivingWay) -> Int {
  var best = 0, least = toll_of(way)

  // After a whole turn of the dial, the runs have the same fates in another order.
  for delay in 1..turn(way.job, way.other) {
    toll = toll_of(way.delayed(delay))
    if (toll.skipped, toll.waited) < (least.skipped, least.waited) { (best, least) = (delay, toll) }
  }

  best
}
