// Which remedy the answer gives to jobs that collide.
import ./fold { spare, turn }
import ./job { can_be_parted }
import ./remedies { Remedy, delays, nearest_interval, shortenings }
import ./schedule { Schedule, Side }

pub type Advice = delay(Remedy) | cut(minutes: Int) | new_interval(Side, Remedy) | nothing

spec fn minutes_run(schedule: Schedule) -> Int { schedule.a.length + schedule.b.length }

pub fn advise(schedule: Schedule) -> Advice {
  claim never panics
  claim terminates
  claim (result is :delay(_)) == can_be_parted(schedule.a, schedule.b)
  claim if result is :delay(remedy) { remedy == delays(schedule).first() }

  // Nobody is asked for a cut that can't be entered.
  claim if result is :cut(minutes) {
    any remedy in shortenings(schedule) {
      minutes_run(remedy.after) == minutes_run(schedule) - minutes
    }
  }

  claim (result is :new_interval(_, _) | :nothing) == (turn(schedule.a, schedule.b) == 1)
  claim if result is :nothing {
    every side: Side { nearest_interval(schedule, side) is none }
  }

  // The interval that changes by fewer minutes is taken, and in a tie the second job's.
  claim if result is :new_interval(side, remedy) {
    remedy == nearest_interval(schedule, side)
      and if nearest_interval(schedule, side.other()) is some(rival) {
        near = (remedy.after.job(side).interval - schedule.job(side).interval).abs()
        far = (rival.after.job(side.other()).interval - schedule.job(side.other()).interval).abs()
        near < far or (near == far and side == :b)
      }
  }

  if delays(schedule).first() is some(best) { return :delay(best) }
  if turn(schedule.a, schedule.b) > 1 { return :cut(-spare(schedule.a, schedule.b)) }
  match (nearest_interval(schedule, :a), nearest_interval(schedule, :b)) {
    (some(for_a), some(for_b)) => {
      a_change = (for_a.before.a.interval - schedule.a.interval).abs()
      b_change = (for_b.before.b.interval - schedule.b.interval).abs()
      if a_change < b_change { :new_interval(:a, for_a) } else { :new_interval(:b, for_b) }
    }
    (some(for_a), none) => :new_interval(:a, for_a)
    (none, some(for_b)) => :new_interval(:b, for_b)
    (none, none) => :nothing
  }
}
