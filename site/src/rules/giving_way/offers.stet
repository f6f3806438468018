// The best start for a job that gives way, and which jobs the page offers to let do so.
import ../advised_start { AdvisedStart, advised_start }
import ../fold { spare }
import ../job { Wait, can_be_parted }
import ../schedule { Schedule, Side }
import ./fate { way_of }
import ./toll { Toll, best_delay, toll_of }

// Putting off `giver` by `delay` minutes gives `after`, where giving way costs it `toll`.
pub data Offer {
  key giver: Side,
  wait: Wait,
  delay: Int,
  start: AdvisedStart,
  after: Schedule,
  toll: Toll,
}

pub fn best_start(schedule: Schedule, giver: Side, wait: Wait) -> Offer {
  claim never panics
  claim terminates
  claim result.giver == giver and result.wait == wait
  claim result.delay == best_delay(way_of(schedule, giver, wait))
  claim result.start == advised_start(schedule, giver, result.delay)

  // Only that job's first start changes, and the toll that's promised is the one that follows.
  claim way_of(result.after, giver, wait) == way_of(schedule, giver, wait).delayed(result.delay)
  claim result.after.job(giver.other()) == schedule.job(giver.other())
  claim result.toll == toll_of(way_of(result.after, giver, wait))

  delay = best_delay(way_of(schedule, giver, wait))
  after = schedule.with_job(giver, schedule.job(giver).moved(delay))
  start = advised_start(schedule, giver, delay)
  Offer { giver, wait, delay, start, after, toll: toll_of(way_of(after, giver, wait)) }
}

// If the arcs can't fit, each job may give way with no waiting, unless it would lose all its runs.
pub fn offers_for(schedule: Schedule) -> List<Offer> {
  claim never panics
  claim terminates
  claim every offer in result { offer == best_start(schedule, offer.giver, 0) }
  claim every side: Side {
    offer = best_start(schedule, side, 0)
    result.has(offer)
      == (not can_be_parted(schedule.a, schedule.b) and offer.toll.on_time + offer.toll.held > 0)
  }

  claim result.size <= 2 and if result.size == 2 { result[0].giver == :a and result[1].giver == :b }

  if spare(schedule.a, schedule.b) >= 0 { return [] }
  [best_start(schedule, :a, 0), best_start(schedule, :b, 0)].filter(
    offer => not offer.toll.skips_all()
  )
}

// The offer that skips the smaller share of its job's runs, and in a tie the second.
pub fn gentlest(offered: [Offer]) -> Offer? {
  [first, second] = offered else return offered.first()
  is_smaller = first.toll.skipped * second.toll.runs() < second.toll.skipped * first.toll.runs()
  if is_smaller { first } else { second }
}
