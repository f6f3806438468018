import ../job { Job }
import ./toll { Toll }
import ./way_model { backup, sync }

// Each offer's job, its delay, and how many of how many runs it skips.
fn offered(a: Job, b: Job) -> List<(Side, Int, Int, Int)> {
  offers_for(Schedule { a, b }).map(it => (it.giver, it.delay, it.toll.skipped, it.toll.runs()))
}

fn taken(a: Job, b: Job) -> Side? { gentlest(offers_for(Schedule { a, b }))?.giver }

const hourly = Job { interval: 60, length: 12, start: 0 }
const billing = Job { interval: 45, length: 9, start: 35 }

test "a job that would lose all its runs isn't offered" {
  expect offered(backup, sync(2, 14).job) == [(Side.b, 1, 6, 96)]
  expect taken(backup, sync(2, 14).job) == Side.b and taken(sync(2, 14).job, backup) == Side.a
  expect taken(Job { ..hourly, length: 40 }, Job { ..hourly, length: 25 }) is none
}

test "nothing is offered if the arcs can just fit" {
  expect offered(hourly, Job { ..billing, length: 3 }).is_empty()
}

test "of two offers, the one that skips the smaller share is taken" {
  expect offered(hourly, billing) == [(Side.a, 0, 1, 3), (Side.b, 0, 1, 4)]
  expect taken(hourly, billing) == Side.b and taken(billing, hourly) == Side.a
}

test "of two offers that skip the same share, the second job's is taken" {
  both = offers_for(Schedule { a: hourly, b: billing })
  tied = [both[0], BestStart { ..both[1], toll: Toll { on_time: 4, skipped: 2 } }]
  expect gentlest(tied)?.giver == Side.b
}
