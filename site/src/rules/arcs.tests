import ./model { SmallJobs, shared_minutes }
import ./pattern { collisions }

test "the shared arcs are the minutes when both jobs run, folded" (small: SmallJobs) {
  (a, b) = small.jobs()
  dial = turn(a, b)
  folded = shared_minutes(a, b).map(minute => minute % dial)
  drawn = shared_arcs(a, b).flat_map(arc => List.filled_by(arc.length, i => (arc.from + i) % dial))
  for minute in 0..dial { expect drawn.has(minute) == folded.has(minute) }
}

test "if neither run laps the dial, the collisions add up to the shared arcs" (small: SmallJobs) {
  (a, b) = small.jobs()
  if max(a.length, b.length) <= turn(a, b) {
    expect collisions(a, b).sum(it => it.length()) == shared_arcs(a, b).sum(arc => arc.length)
  }
}

test "arcs can overlap at both ends" {
  a = Job { interval: 30, length: 20, start: 25 }
  b = Job { interval: 60, length: 18, start: 40 }
  expect shared_arcs(a, b) == [Arc { from: 10, length: 5 }, Arc { from: 25, length: 3 }]
}
