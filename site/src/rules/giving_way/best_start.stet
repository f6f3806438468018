// The first start at which giving way costs a job least.
import ../advised_start { AdvisedStart, advised_start }
import ../fold { turn }
import ../fold_lemmas { turns_in }
import ../job { Wait, begins, week }
import ../schedule { Schedule, Side }
import ./fate { GivingWay, way_of }
import ./toll { Toll, toll_of }
import ./toll_lemmas { turns_cost_nothing }

// Putting off `giver` by `delay` minutes gives `after`, where giving way costs it `toll`.
pub data BestStart {
  key giver: Side,
  wait: Wait,
  delay: Int,
  start: AdvisedStart,
  after: Schedule,
  toll: Toll,
}

pub fn best_start(schedule: Schedule, giver: Side, wait: Wait) -> BestStart {
  claim never panics
  claim terminates
  claim result.giver == giver and result.wait == wait
  claim result.delay == best_delay(way_of(schedule, giver, wait))
  claim result.start == advised_start(schedule, giver, result.delay)

  // Only that job's first start changes, and the toll that's promised is the one that follows.
  claim way_of(result.after, giver, wait) == way_of(schedule, giver, wait).delayed(result.delay)
  claim result.after.job(giver.other()) == schedule.job(giver.other())
  claim result.toll == toll_of(way_of(result.after, giver, wait))

  delay = best_delay(way_of(schedule, giver, wait))
  after = schedule.with_job(giver, schedule.job(giver).moved(delay))
  start = advised_start(schedule, giver, delay)
  BestStart { giver, wait, delay, start, after, toll: toll_of(way_of(after, giver, wait)) }
}

spec fn ranks_first(way: GivingWay, delay: Int, rival: Int) -> Bool {
  (own, other) = (toll_of(way.delayed(delay)), toll_of(way.delayed(rival)))
  if own.skipped != other.skipped { return own.skipped < other.skipped }
  if own.waited != other.waited { own.waited < other.waited } else { delay <= rival }
}

// The delay that skips the fewest runs, then waits the fewest minutes, and then is the smallest.
pub fn best_delay(way: GivingWay) -> Int {
  claim never panics
  claim terminates
  claim 0 <= result < turn(way.job, way.other)

  // No interval is over a week, so these delays reach every start that there is.
  claim every delay in 0..week { ranks_first(way, result, delay) }

  var best = 0, least = toll_of(way)

  // After a whole turn of the dial, the runs have the same fates in another order.
  for delay in 1..turn(way.job, way.other) {
    invariant 0 <= best < delay and least == toll_of(way.delayed(best))
    invariant every tried in 0..delay { ranks_first(way, best, tried) }

    toll = toll_of(way.delayed(delay))
    if (toll.skipped, toll.waited) < (least.skipped, least.waited) { (best, least) = (delay, toll) }
  }

  prove every delay in 0..week { ranks_first(way, best, delay) } by {
    only_the_dial_counts(way, delay)
    prove ranks_first(way, best, delay.floor_mod(turn(way.job, way.other)))
  }

  best
}

proof fn only_the_dial_counts(way: GivingWay, delay: Int) {
  spec dial = turn(way.job, way.other)
  spec near = way.delayed(delay.floor_mod(dial))
  spec far = way.delayed(delay)
  claim toll_of(far).skipped == toll_of(near).skipped
    and toll_of(far).waited == toll_of(near).waited

  job = way.job
  near_run = near.first_run() + (near.job.start - job.start - delay.floor_mod(dial)) / job.interval
  far_run = far.first_run() + (far.job.start - job.start - delay) / job.interval
  laps = delay.floor_div(dial) + turns_in(far_run - near_run, job.interval, dial)
  due = begins(near.job, near.first_run())

  // Their first runs are whole turns apart.
  prove begins(far.job, far.first_run()) == due + laps * dial
  turns_cost_nothing(near, far, due, laps)
}
