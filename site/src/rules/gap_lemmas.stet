// The gaps between the real starts of a job that gives way.
import ./giving_way { Fate, GivingWay, steady_fate }
import ./job { begins }

// A run's fate, however late it is. `fate` itself only takes one whose minute fits in 64 bits.
pub spec fn fate_of(way: GivingWay, run: Int) -> Fate {
  if run < way.first_run() { :on_time } else { steady_fate(way, begins(way.job, run)) }
}

pub spec fn goes_ahead(way: GivingWay, run: Int) -> Bool {
  run >= 0 and fate_of(way, run) is not :skipped
}

pub spec fn really_begins(way: GivingWay, run: Int) -> Int {
  begins(way.job, run) + if fate_of(way, run) is :held(minutes) { minutes } else { 0 }
}

// Two runs of the job that gives way.
pub spec data Gap { from: Int, to: Int }

// Whether both runs go ahead, and none does between them.
pub spec fn is_real(way: GivingWay, gap: Gap) -> Bool {
  gap.from < gap.to
    and goes_ahead(way, gap.from)
    and goes_ahead(way, gap.to)
    and every run in gap.from + 1..gap.to { not goes_ahead(way, run) }
}

pub spec fn minutes_in(way: GivingWay, gap: Gap) -> Int {
  really_begins(way, gap.to) - really_begins(way, gap.from)
}
