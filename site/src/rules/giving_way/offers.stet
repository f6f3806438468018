// Which jobs the page offers to let give way. An offer is a job's best start, with no waiting.
import ../fold { spare }
import ../job { can_be_parted }
import ../schedule { Schedule, Side }
import ./best_start { BestStart, best_start }

// If the arcs can't fit, each job may give way with no waiting, unless it would lose all its runs.
pub fn offers_for(schedule: Schedule) -> List<BestStart> {
  claim never panics
  claim terminates
  claim every offer in result { offer == best_start(schedule, offer.giver, 0) }
  claim every side: Side {
    offer = best_start(schedule, side, 0)
    result.has(offer)
      == (not can_be_parted(schedule.a, schedule.b) and offer.toll.on_time + offer.toll.held > 0)
  }

  claim result.size <= 2 and if result.size == 2 { result[0].giver == :a and result[1].giver == :b }

  if spare(schedule.a, schedule.b) >= 0 { return [] }
  [best_start(schedule, :a, 0), best_start(schedule, :b, 0)].filter(
    offer => not offer.toll.skips_all()
  )
}

// The offer that skips the smaller share of its job's runs, and in a tie the second.
pub fn gentlest(offered: [BestStart]) -> BestStart? {
  [first, second] = offered else return offered.first()
  is_smaller = first.toll.skipped * second.toll.runs() < second.toll.skipped * first.toll.runs()
  if is_smaller { first } else { second }
}
