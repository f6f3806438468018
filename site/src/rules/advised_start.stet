// The first start that a delay advises, and the run that's entered for it if it's past day 7.
import ./job { Start, week }
import ./schedule { Schedule, Side }

// If a job repeats every few minutes, the run before its round start may be past day 7 too.
pub type StandIn = run_before | last_run_of_day_7

// The job on `side` should first start at `time` instead of at `was`. A first start can't be past
// day 7, so such a time has a `stand_in`, which is an earlier run in the same slot.
pub data AdvisedStart { side: Side, was: Start, time: Int, stand_in: StandIn? }

pub fn advised_start(schedule: Schedule, side: Side, delay: Int) -> AdvisedStart {
  require delay >= 0
  spec delayed = schedule.job(side)
  claim result.side == side and result.was == delayed.start and result.time == delayed.start + delay

  // It names the run that the delay really enters as the first.
  spec entered = delayed.moved(delay).start
  claim match result.stand_in {
    none => entered == result.time
    some(:run_before) => entered == result.time - delayed.interval
    some(:last_run_of_day_7) => week <= entered + delayed.interval < result.time
  }

  job = schedule.job(side)
  time = job.start + delay
  stand_in: StandIn? = if time < week {
    none
  } else if time - job.interval < week {
    :run_before
  } else {
    :last_run_of_day_7
  }

  AdvisedStart { side, was: job.start, time, stand_in }
}
