import ./model { SmallJobs, is_running }
import ./pattern { collisions }

fn holds(spans: [Span], minute: Int) -> Bool { spans.any(span => span.from <= minute < span.to) }

test "the pictured spans are the minutes when the jobs run" (small: SmallJobs) {
  (a, b) = small.jobs()
  window = Span { from: 40, to: 130 }
  (one, both) = (busy(b, window), both_busy(a, b, window))
  for minute in 0..170 {
    is_pictured = 40 <= minute < 130 and is_running(b, minute)
    expect holds(one, minute) == is_pictured
    expect holds(both, minute) == (is_pictured and is_running(a, minute))
  }
}

test "both pictures always show the first collision" (a: Job, b: Job) {
  first = collisions(a, b).first() else return
  expect holds([overview(a, b, first.from)], first.from)
  expect holds(strips(a, b, first.from), first.from)
}
