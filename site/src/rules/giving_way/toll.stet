// What giving way costs a job in each pattern.
import ../job { begins, week }
import ./fate { GivingWay, fate_is_known }
import ./toll_lemmas { cost, pattern_cost }

// How many runs have each fate, and the minutes that the held ones wait.
pub data Toll { on_time: Int = 0, held: Int = 0, skipped: Int = 0, waited: Int = 0 }

pub fn Toll.runs(self) -> Int { @on_time + @held + @skipped }

pub fn Toll.skips_all(self) -> Bool { @skipped == @runs() }

spec fn wait_of(way: GivingWay, run: Int) -> Int {
  match way.fate(run) {
    :held(minutes) => minutes
    :on_time | :skipped => 0
  }
}

pub fn toll_of(way: GivingWay) -> Toll {
  claim never panics
  claim terminates
  spec runs = range_list(way.first_run(), way.first_run() + way.runs_in_pattern())
  claim result.on_time + result.held + result.skipped == way.runs_in_pattern()
  claim result.held == runs.count(run => way.fate(run) is :held(_))
  claim result.skipped == runs.count(run => way.fate(run) is :skipped)
  claim result.waited == runs.sum(run => wait_of(way, run))
  claim (result.skipped, result.waited) == pattern_cost(way, begins(way.job, way.first_run()))

  first = way.first_run()
  var toll = Toll {}
  for run in first..first + way.runs_in_pattern() {
    invariant toll.on_time >= 0 and toll.on_time + toll.held + toll.skipped == run - first
    invariant 0 <= toll.waited <= toll.held * week
    invariant toll.held == range_list(first, run).count(done => way.fate(done) is :held(_))
    invariant toll.skipped == range_list(first, run).count(done => way.fate(done) is :skipped)
    invariant toll.waited == range_list(first, run).sum(done => wait_of(way, done))
    invariant (toll.skipped, toll.waited) == cost(way, begins(way.job, first), run - first)

    proof fate_is_known(way, run)
    match way.fate(run) {
      :on_time => toll.on_time += 1
      :held(minutes) => {
        toll.held += 1
        toll.waited += minutes
      }
      :skipped => toll.skipped += 1
    }
  }

  toll
}
