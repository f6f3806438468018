// Which remedy the answer gives to jobs that collide.
import ./fold { spare }
import ./job { can_be_parted }
import ./remedies { Remedy, delays, shortenings }
import ./schedule { Schedule }

pub type Advice = delay(Remedy) | cut(minutes: Int)

spec fn minutes_run(schedule: Schedule) -> Int { schedule.a.length + schedule.b.length }

pub fn advise(schedule: Schedule) -> Advice {
  claim never panics
  claim terminates
  claim (result is :delay(_)) == can_be_parted(schedule.a, schedule.b)
  claim if result is :delay(remedy) { remedy == delays(schedule).first() }

  // Nobody is asked for a cut that can't be entered.
  claim if result is :cut(minutes) {
    any remedy in shortenings(schedule) {
      minutes_run(remedy.after) == minutes_run(schedule) - minutes
    }
  }

  if delays(schedule).first() is some(best) { return :delay(best) }
  :cut(-spare(schedule.a, schedule.b))
}
