// The ways to separate two jobs: a delay, shorter runs, or another interval.
import ./advised_start { AdvisedStart, advised_start }
import ./fold { gap, is_clear, spare, turn }
import ./fold_lemmas { dial_decides, goes_round, same_timetable, seen_from_the_other }
import ./job { Job, Minutes, can_be_parted, hour, stay_clear, week }
import ./schedule { Schedule, Side }

// Putting off one job of `before` by `delay` minutes, which may be none, gives `after`.
pub type Remedy {
  pub readonly before: Schedule,
  pub readonly delayed: Side,
  pub readonly delay: Int,
  pub readonly start: AdvisedStart,
  pub readonly after: Schedule,
}
  // Both the advice and the schedule that the page makes of it stay clear for ever.
  claim stay_clear(@before.job(@delayed.other()), @before.job(@delayed), @delay)
  claim stay_clear(@after.a, @after.b, 0)
  claim @delay >= 0 and @after == @before.with_job(@delayed, @before.job(@delayed).moved(@delay))
  claim @start == advised_start(@before, @delayed, @delay)

// Puts off one job by `delay` minutes. That's a remedy just if the jobs then never collide.
fn put_off(schedule: Schedule, delayed: Side, delay: Int) -> Remedy? {
  require delay >= 0
  claim (result is none)
    == not stay_clear(schedule.job(delayed.other()), schedule.job(delayed), delay)
  claim if result is some(remedy) {
    remedy.before == schedule and remedy.delayed == delayed and remedy.delay == delay
  }

  (fixed, job) = (schedule.job(delayed.other()), schedule.job(delayed))
  moved = job.moved(delay)
  proof same_timetable(fixed, job, moved, turn(fixed, job), delay)
  if not is_clear(fixed, moved) { return none }
  proof seen_from_the_other(fixed, moved)
  start = advised_start(schedule, delayed, delay)
  Remedy { before: schedule, delayed, delay, start, after: schedule.with_job(delayed, moved) }
}

// The least that `moved` can be put off so as never to collide with `fixed`.
pub fn smallest_delay(fixed: Job, moved: Job) -> Int? {
  claim (result is none) == every delay: Int { not stay_clear(fixed, moved, delay) }
  claim if result is some(delay) {
    0 <= delay < turn(fixed, moved)
      and stay_clear(fixed, moved, delay)
      and every less in 0..delay { not stay_clear(fixed, moved, less) }
  }

  if spare(fixed, moved) < 0 { return none }
  if is_clear(fixed, moved) { return 0 }

  // The moved arc goes forward until it starts just where the fixed one ends.
  delay = (fixed.length - gap(fixed, moved)).floor_mod(turn(fixed, moved))
  prove every tried in 0..=delay { stay_clear(fixed, moved, tried) == (tried == delay) } by {
    dial_decides(fixed, moved, turn(fixed, moved), tried)
    goes_round(moved.start - fixed.start, tried, turn(fixed, moved))
  }

  delay
}

pub fn delay_one(schedule: Schedule, delayed: Side) -> Remedy? {
  claim never panics
  claim terminates
  claim result?.delay == smallest_delay(schedule.job(delayed.other()), schedule.job(delayed))
  claim if result is some(remedy) { remedy.before == schedule and remedy.delayed == delayed }

  // The start that's entered is the delayed one, or if that's past day 7, the run before it.
  claim if result is some(remedy) {
    later = schedule.job(delayed).start + remedy.delay
    remedy.after.job(delayed).start
      == if later < week { later } else { later - schedule.job(delayed).interval }
  }

  delay = try smallest_delay(schedule.job(delayed.other()), schedule.job(delayed))
  put_off(schedule, delayed, delay)
}

// The smallest delay for each job, with the shorter first. There are none if the arcs can't fit.
pub fn delays(schedule: Schedule) -> List<Remedy> {
  claim never panics
  claim terminates
  claim every remedy in result { remedy == delay_one(schedule, remedy.delayed) }
  claim if spare(schedule.a, schedule.b) < 0 {
    result.is_empty()
  } else {
    result.size == 2
      and result[0].delayed != result[1].delayed
      and result[0].delay <= result[1].delay
  }

  // In a tie, the second job waits.
  claim if result.size == 2 and result[0].delay == result[1].delay { result[0].delayed == :b }

  prove turn(schedule.a, schedule.b) == turn(schedule.b, schedule.a)
  (some(for_a), some(for_b)) = (delay_one(schedule, :a), delay_one(schedule, :b)) else return []
  if for_a.delay < for_b.delay { [for_a, for_b] } else { [for_b, for_a] }
}

const minutes_between_marks = 5

// Rounding a start up can take a job past a narrow gap and into the other job, which is no remedy.
pub type RoundStart = clear(Remedy) | collides(start: Int)

// Whether `time` is the first from `earliest` on at which a clock's minutes end in 0 or 5.
spec fn is_next_mark(time: Int, earliest: Int) -> Bool {
  (time % hour % 10 == 0 or time % hour % 10 == 5) and earliest <= time < earliest + 5
}

// The start that a job's smallest delay gives, rounded up to a five-minute mark. There's none if
// that start is on a mark already, or if the arcs can't fit.
pub fn round_start(schedule: Schedule, delayed: Side) -> RoundStart? {
  claim never panics
  claim terminates
  spec entered = schedule.job(delayed)
  spec kept = schedule.job(delayed.other())
  spec exact = entered.start + (smallest_delay(kept, entered) else 0)
  claim (result is none) == (not can_be_parted(kept, entered) or is_next_mark(exact, exact))

  // Being a Remedy, it stays clear for ever, and changes only that job's first start.
  claim if result is some(:clear(remedy)) {
    remedy.before == schedule
      and remedy.delayed == delayed
      and is_next_mark(remedy.start.time, exact)
  }

  // Nobody is warned off a start that would have done.
  claim if result is some(:collides(start)) {
    is_next_mark(start, exact) and not stay_clear(kept, entered, start - entered.start)
  }

  (fixed, job) = (schedule.job(delayed.other()), schedule.job(delayed))
  earliest = job.start + try smallest_delay(fixed, job)
  mark = earliest.ceil_div(minutes_between_marks) * minutes_between_marks
  if mark == earliest { return none }
  remedy = put_off(schedule, delayed, mark - job.start) else return :collides(mark)
  :clear(remedy)
}

// Whether `cut` is the same job, with a run that's no longer.
spec fn is_cut_of(cut: Job, job: Job) -> Bool {
  cut == Job { ..job, length: cut.length } and cut.length <= job.length
}

// Ways to cut just enough from the runs: in proportion from both, or all from either one.
// No run is cut to less than a minute.
pub fn shortenings(schedule: Schedule) -> List<Remedy> {
  claim never panics
  claim terminates
  claim every remedy in result {
    is_cut_of(remedy.before.a, schedule.a) and is_cut_of(remedy.before.b, schedule.b)
  }

  // The runs lose just what the answer says they must, and then fill the dial.
  claim every remedy in result {
    kept = remedy.before.a.length + remedy.before.b.length
    kept == schedule.a.length + schedule.b.length + spare(schedule.a, schedule.b)
      and kept == turn(schedule.a, schedule.b)
  }

  claim every remedy in result { remedy == delays(remedy.before).first() }
  claim if spare(schedule.a, schedule.b) < 0 {
    result.is_empty() == (turn(schedule.a, schedule.b) == 1)
  }

  (a, b) = (schedule.a, schedule.b)
  room = turn(a, b)
  fair_share = max(1, a.length * room / (a.length + b.length))

  // If there's any cut to be made, the one in proportion can be.
  spec has_cut = 1 < room < a.length + b.length
  prove if has_cut {
    1 <= fair_share <= a.length and 1 <= room - fair_share <= b.length
  }

  var found = List<Remedy>()
  for tried, a_length in [fair_share, room - b.length, Int(a.length)] {
    invariant if has_cut and tried > 0 { not found.is_empty() }

    b_length = room - a_length
    if not (1 <= a_length <= a.length and 1 <= b_length <= b.length) { continue }
    cut = Schedule { a: Job { ..a, length: a_length }, b: Job { ..b, length: b_length } }
    if delays(cut).first() is some(remedy) and not found.has(remedy) { found.push(remedy) }
  }

  found
}

// Whether the jobs could be parted if `job` were to repeat at this interval.
spec fn makes_room(interval: Minutes, job: Job, other: Job) -> Bool {
  can_be_parted(Job { ..job, interval }, other)
}

// Of two intervals that are as near, the shorter wins, so that the job's work is done no less
// often.
spec fn is_nearest(chosen: Minutes, job: Job, other: Job) -> Bool {
  every rival: Minutes {
    (near, far) = ((chosen - job.interval).abs(), (rival - job.interval).abs())
    if makes_room(rival, job, other) { near < far or (near == far and chosen <= rival) }
  }
}

// The nearest interval for one job whose dial holds both runs as they are.
pub fn nearest_interval(schedule: Schedule, side: Side) -> Remedy? {
  claim never panics
  claim terminates
  spec entered = schedule.job(side)
  spec kept = schedule.job(side.other())
  claim (result is none) == every interval: Minutes { not makes_room(interval, entered, kept) }
  claim if result is some(remedy) {
    interval = remedy.before.job(side).interval
    remedy.before == schedule.with_job(side, Job { ..entered, interval })
      and is_nearest(interval, entered, kept)
      and remedy == delays(remedy.before).first()
  }

  // The advice never leaves a job running into its own next run.
  claim if result is some(remedy) {
    remedy.after.a.length < remedy.after.a.interval
      and remedy.after.b.length < remedy.after.b.interval
  }

  (job, other) = (schedule.job(side), schedule.job(side.other()))

  // No dial is longer than the other job's interval.
  if job.length + other.length > other.interval {
    prove every interval: Minutes { not makes_room(interval, job, other) } by {
      prove spare(Job { ..job, interval }, other) < 0
    }

    return none
  }

  for distance in 0..week {
    invariant every tried: Minutes {
      if (tried - job.interval).abs() < distance { not makes_room(tried, job, other) }
    }

    for minutes in [job.interval - distance, job.interval + distance] {
      interval = Minutes.of(minutes) else continue
      changed = Job { ..job, interval }
      prove turn(changed, other) == turn(other, changed)
      if spare(changed, other) >= 0 { return delays(schedule.with_job(side, changed)).first() }
    }
  }

  none
}
