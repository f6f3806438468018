// Which stretches of the timeline are pictured, and when the jobs are busy in them.
import ./fold { turn }
import ./fold_lemmas { turns_in }
import ./job { Job, begins, ends }
import ./pattern { Collision, collisions, first_comes_within_a_pattern, pattern_of }

const max_runs_pictured = 80
const max_strips = 14

pub data Span { from: Int, to: Int }

pub fn Span.length(self) -> Int { @to - @from }

pub fn Span.within(self, other: Span) -> Span? {
  part = Span { from: max(@from, other.from), to: min(@to, other.to) }
  if part.from < part.to { part } else { none }
}

pub fn run_span(job: Job, run: Int) -> Span {
  Span { from: job.start_of(run), to: job.end_of(run) }
}

spec fn is_drawn(spans: [Span], time: Int) -> Bool {
  any span in spans { span.from <= time < span.to }
}

spec fn is_busy(job: Job, time: Int) -> Bool {
  any run: Int { run >= 0 and begins(job, run) <= time < ends(job, run) }
}

pub fn busy(job: Job, window: Span) -> List<Span> {
  claim every time: Int {
    is_drawn(result, time) == (window.from <= time < window.to and is_busy(job, time))
  }

  // A job that outlasts its interval never rests, and may have thousands of runs going at once.
  if job.length > job.interval {
    prove every time in job.start..window.to { is_busy(job, time) } by {
      run = (time - job.start) / job.interval
      prove 0 <= run <= time and begins(job, run) <= time < ends(job, run)
    }

    return [Span { from: job.start, to: window.to }].filter_map(span => span.within(window))
  }

  var spans = List<Span>()
  for run in job.runs_ended_by(window.from)..job.runs_started_before(window.to) {
    invariant every time: Int {
      if is_drawn(spans, time) { window.from <= time < window.to and is_busy(job, time) }
    }

    invariant every done in 0..run {
      every time in window.from..window.to {
        if begins(job, done) <= time < ends(job, done) { is_drawn(spans, time) }
      }
    }

    if run_span(job, run).within(window) is some(span) { spans.push(span) }
  }

  spans
}

pub fn both_busy(a: Job, b: Job, window: Span) -> List<Span> {
  claim every time: Int {
    is_drawn(result, time)
      == (window.from <= time < window.to and is_busy(a, time) and is_busy(b, time))
  }

  busy(a, window).flat_map(span => busy(b, span))
}

// Whether `time` is in the first whole pattern after both jobs have begun.
spec fn is_in_first_pattern(a: Job, b: Job, time: Int) -> Bool {
  0 <= time - max(a.start, b.start) < pattern_of(a, b).length
}

// A whole pattern from the later first start, with a little before it. If that has too many runs
// to make out, it's the part around the minute `focus`.
pub fn overview(a: Job, b: Job, focus: Int) -> Span {
  claim if is_in_first_pattern(a, b, focus) { result.from <= focus < result.to }

  settled = max(a.start, b.start)
  whole = Span {
    from: max(0, settled - min(a.interval, b.interval)),
    to: settled + pattern_of(a, b).length,
  }

  longest = max_runs_pictured * min(a.interval, b.interval)
  if whole.length() <= longest { return whole }

  from = max(whole.from, focus - longest / 2)
  Span { from, to: from + longest }
}

spec fn are_alike(a: Job, b: Job, one: Int, other: Int) -> Bool {
  is_busy(a, one) == is_busy(a, other) and is_busy(b, one) == is_busy(b, other)
}

// Whatever the jobs are doing at `time`, one of the strips shows it at the same minute of the dial.
spec fn is_on_a_strip(a: Job, b: Job, shown: [Span], time: Int) -> Bool {
  any strip in shown { are_alike(a, b, time, strip.from + time % turn(a, b)) }
}

// One pattern cut into turns of the dial, or as many as there's room for. One of them holds
// `focus`.
pub fn strips(a: Job, b: Job, focus: Int) -> List<Span> {
  claim every strip in result {
    strip.from % turn(a, b) == 0 and strip.to == strip.from + turn(a, b)
  }

  claim if is_in_first_pattern(a, b, focus) { is_drawn(result, focus) }

  // Strips that pass for a whole pattern leave out nothing that happens once both jobs have begun.
  claim if result.size >= pattern_of(a, b).length / turn(a, b) {
    every time: Int {
      if time >= a.start and time >= b.start { is_on_a_strip(a, b, result, time) }
    }
  } else {
    result.size == max_strips
  }

  dial = turn(a, b)
  total = pattern_of(a, b).length / dial
  first = max(max(a.start, b.start) / dial, focus / dial - min(total, max_strips) * 3 / 4)

  // The strip in which the jobs begin may lack the end of a run, and then the pattern follows it.
  lead_in = Int(first * dial < max(steady_from(a), steady_from(b)))
  count = if total <= max_strips { lead_in + total } else { max_strips }
  shown =
    List.filled_by(count, at => Span { from: (first + at) * dial, to: (first + at + 1) * dial })
  prove every time: Int {
    if total <= max_strips and time >= a.start and time >= b.start {
      is_on_a_strip(a, b, shown, time)
    }
  } by {
    prove shown[count - 1].to == (first + lead_in) * dial + pattern_of(a, b).length
    at = lead_in + matching_turn(a, b, first + lead_in, time)
    prove are_alike(a, b, time, shown[at].from + time % dial)
  }

  prove if is_in_first_pattern(a, b, focus) {
    at = focus / dial - first
    0 <= at < count and shown[at].from <= focus < shown[at].to
  }

  shown
}

// Given the minute when the first collision begins, both pictures hold it. Both jobs are busy then,
// so `both_busy` makes it red.
pub proof fn first_collision_is_pictured(a: Job, b: Job, first: Collision) {
  require collisions(a, b).first() == first
  claim is_drawn([overview(a, b, first.from)], first.from)
  claim is_drawn(strips(a, b, first.from), first.from)
  claim is_busy(a, first.from) and is_busy(b, first.from)

  proof first_comes_within_a_pattern(a, b, first)
}

// From this time on, a job is busy just when it would be if it had always been running.
fn steady_from(job: Job) -> Int { job.start - max(0, job.interval - job.length) }

// The upper limit is there because `is_busy` numbers the runs with an Int.
spec fn is_steady(job: Job, time: Int) -> Bool { steady_from(job) <= time <= Int.max_value() }

// Of the turns in the pattern that begins with turn `first`, the one that repeats `time`.
spec fn matching_turn(a: Job, b: Job, first: Int, time: Int) -> Int {
  require time >= 0 and is_steady(a, time) and is_steady(b, time)
  require is_steady(a, first * turn(a, b)) and is_steady(b, first * turn(a, b))
  require first * turn(a, b) + pattern_of(a, b).length <= Int.max_value()
  claim 0 <= result < pattern_of(a, b).length / turn(a, b)
  claim are_alike(a, b, time, (first + result) * turn(a, b) + time % turn(a, b))

  (dial, pattern) = (turn(a, b), pattern_of(a, b))
  total = turns_in(pattern.a_runs, a.interval, dial)
  (repeats, at) = ((time / dial - first).floor_div(total), (time / dial - first).floor_mod(total))
  pictured = (first + at) * dial + time % dial
  prove time == pictured + repeats * pattern.length
  proof busy_repeats(a, pictured, repeats * pattern.a_runs)
  proof busy_repeats(b, pictured, repeats * pattern.b_runs)
  at
}

proof fn busy_repeats(job: Job, time: Int, runs: Int) {
  require is_steady(job, time) and is_steady(job, time + runs * job.interval)
  claim is_busy(job, time) == is_busy(job, time + runs * job.interval)

  prove latest_run(job, time + runs * job.interval) == latest_run(job, time) + runs
}

// The last run to have started by `time`, or -1 if none has. It settles whether the job is busy.
spec fn latest_run(job: Job, time: Int) -> Int {
  require is_steady(job, time)
  claim begins(job, result) <= time < begins(job, result + 1)
  claim is_busy(job, time) == (time < ends(job, result))

  run = (time - job.start).floor_div(job.interval)
  prove if time < ends(job, run) { 0 <= run <= time and begins(job, run) <= time }
  run
}
