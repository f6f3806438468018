// The pattern that two jobs repeat, and the collisions in it. These are found from the runs
// themselves, without the dial, and are then proved to agree with it.
import ./fold { is_clear, turn }
import ./fold_lemmas { runs_apart, whole_patterns }
import ./job { Job, Runs, begins, collide, ends, stay_clear }

// The whole pattern lasts `length` minutes, in which the jobs run `a_runs` and `b_runs` times.
pub data Pattern { length: Int, a_runs: Int, b_runs: Int }

pub data Collision { a_run: Int, b_run: Int, from: Int, to: Int }

pub fn Collision.length(self) -> Int { @to - @from }

pub fn pattern_of(a: Job, b: Job) -> Pattern {
  claim result.a_runs >= 1 and result.length == result.a_runs * a.interval
  claim result.b_runs >= 1 and result.length == result.b_runs * b.interval

  (a_runs, b_runs) = (b.interval / turn(a, b), a.interval / turn(a, b))
  Pattern { length: a_runs * a.interval, a_runs, b_runs }
}

// Two runs collide just when the two that come a pattern later do.
pub proof fn pattern_repeats(a: Job, b: Job, runs: Runs) {
  spec later = Runs { i: runs.i + pattern_of(a, b).a_runs, j: runs.j + pattern_of(a, b).b_runs }
  claim if runs.i >= 0 and runs.j >= 0 { collide(a, b, runs, 0) == collide(a, b, later, 0) }
}

// No shorter span holds a whole number of runs of each job.
pub proof fn pattern_is_shortest(a: Job, b: Job, span: Int) {
  require span > 0 and span % a.interval == 0 and span % b.interval == 0
  claim pattern_of(a, b).length <= span

  count = whole_patterns(a.interval, b.interval, turn(a, b), span / a.interval, span / b.interval)
  prove count >= 1
  prove pattern_of(a, b).a_runs <= span / a.interval
}

// A collision is new unless the same one happened a whole pattern earlier.
spec fn is_new_collision(a: Job, b: Job, pattern: Pattern, runs: Runs) -> Bool {
  collide(a, b, runs, 0) and (runs.i < pattern.a_runs or runs.j < pattern.b_runs)
}

spec fn belongs(a: Job, b: Job, pattern: Pattern, entry: Collision) -> Bool {
  is_new_collision(a, b, pattern, Runs { i: entry.a_run, j: entry.b_run })
    and entry.from == max(begins(a, entry.a_run), begins(b, entry.b_run))
    and entry.to == min(ends(a, entry.a_run), ends(b, entry.b_run))
}

spec fn is_listed(entries: [Collision], runs: Runs) -> Bool {
  any entry in entries { entry.a_run == runs.i and entry.b_run == runs.j }
}

// How long after the run of `a` the run of `b` starts. A collision and its repeats share that.
pub spec fn lag(a: Job, b: Job, entry: Collision) -> Int {
  begins(b, entry.b_run) - begins(a, entry.a_run)
}

pub spec fn has_each_lag_once(a: Job, b: Job, entries: [Collision]) -> Bool {
  every later in 0..entries.size {
    every earlier in 0..later { lag(a, b, entries[earlier]) != lag(a, b, entries[later]) }
  }
}

spec fn has_each_pair_once(entries: [Collision]) -> Bool {
  every later in 0..entries.size {
    every earlier in 0..later {
      entries[earlier].a_run != entries[later].a_run
        or entries[earlier].b_run != entries[later].b_run
    }
  }
}

// Each collision at the first time that it happens, in order. They all come back in every pattern.
pub fn collisions(a: Job, b: Job) -> List<Collision> {
  claim never panics
  claim terminates
  claim every entry in result { belongs(a, b, pattern_of(a, b), entry) }
  claim every runs: Runs {
    if is_new_collision(a, b, pattern_of(a, b), runs) { is_listed(result, runs) }
  }

  // No collision is listed twice, either as itself or as one of its repeats.
  claim has_each_lag_once(a, b, result)

  claim every at in 1..result.size { result[at - 1].from <= result[at].from }
  claim result.is_empty() == is_clear(a, b)

  pattern = pattern_of(a, b)
  var found = new_collisions(a, b, pattern)
  prove every runs: Runs {
    if collide(a, b, runs, 0) { found.size > 0 }
  } by {
    prove is_listed(found, first_time(a, b, pattern, runs))
  }

  prove if found.size > 0 { belongs(a, b, pattern, found[0]) and not stay_clear(a, b, 0) }
  found.sort_by(entry => entry.from)

  // Two entries with one lag would be the same two runs, and no two runs were listed twice.
  prove has_each_pair_once(found)
  prove every later in 0..found.size {
    every earlier in 0..later { lag(a, b, found[earlier]) != lag(a, b, found[later]) }
  } by {
    only_one_is_new(a, b, found[earlier], found[later])
  }

  found
}

// Runs start apart by the first starts' difference, give or take any number of whole turns. Each
// such lag that's short enough for them to overlap has its entry in the list.
pub proof fn lag_is_listed(a: Job, b: Job, laps: Int) {
  spec wanted = b.start - a.start - laps * turn(a, b)
  claim if -b.length < wanted < a.length {
    any entry in collisions(a, b) { lag(a, b, entry) == wanted }
  }

  if -b.length < wanted < a.length {
    (i, j) = runs_apart(a.interval, b.interval, turn(a, b), laps)
    prove is_listed(collisions(a, b), first_time(a, b, pattern_of(a, b), Runs { i, j }))
  }
}

// If the first collision began a pattern or more after both jobs had, there would be an earlier
// one.
pub proof fn first_comes_within_a_pattern(a: Job, b: Job, first: Collision) {
  require collisions(a, b).first() == first
  claim 0 <= first.from - max(a.start, b.start) < pattern_of(a, b).length

  pattern = pattern_of(a, b)
  time = first.from - pattern.length
  prove belongs(a, b, pattern, first)
  if time >= max(a.start, b.start) {
    runs = Runs { i: (time - a.start) / a.interval, j: (time - b.start) / b.interval }
    prove begins(a, runs.i) <= time and begins(b, runs.j) <= time
    prove runs.i >= first.a_run - pattern.a_runs and runs.j >= first.b_run - pattern.b_runs

    // So both runs are still going at that time, and they collide.
    prove time < ends(a, runs.i) and time < ends(b, runs.j)
    prove is_listed(collisions(a, b), first_time(a, b, pattern, runs))
  }
}

fn new_collisions(a: Job, b: Job, pattern: Pattern) -> List<Collision> {
  claim every entry in result { belongs(a, b, pattern, entry) }
  claim has_each_pair_once(result)
  claim every runs: Runs {
    if is_new_collision(a, b, pattern, runs) { is_listed(result, runs) }
  }

  // A later run of `a` is past its own first pattern, and past the last run in the first of `b`.
  run_count = max(pattern.a_runs, a.runs_started_before(b.end_of(pattern.b_runs)))

  var found = List<Collision>()
  for a_run in 0..run_count {
    invariant has_each_pair_once(found) and every entry in found { entry.a_run < a_run }
    invariant every runs: Runs {
      if runs.i < a_run and is_new_collision(a, b, pattern, runs) { is_listed(found, runs) }
    }

    found.append(new_collisions_of_run(a, b, pattern, a_run))
  }

  found
}

fn new_collisions_of_run(a: Job, b: Job, pattern: Pattern, a_run: Int) -> List<Collision> {
  require a_run >= 0
  claim every entry in result { belongs(a, b, pattern, entry) and entry.a_run == a_run }
  claim has_each_pair_once(result)
  claim every runs: Runs {
    if runs.i == a_run and is_new_collision(a, b, pattern, runs) { is_listed(result, runs) }
  }

  (start, end) = (a.start_of(a_run), a.end_of(a_run))
  (ended, started) = (b.runs_ended_by(start), b.runs_started_before(end))
  limit = if a_run < pattern.a_runs { started } else { min(started, pattern.b_runs) }

  var found = List<Collision>()
  for b_run in ended..limit {
    invariant has_each_pair_once(found) and every entry in found { entry.b_run < b_run }
    invariant every runs: Runs {
      if runs.i == a_run and ended <= runs.j < b_run { is_listed(found, runs) }
    }

    (from, to) = (max(start, b.start_of(b_run)), min(end, b.end_of(b_run)))
    found.push(Collision { a_run, b_run, from, to })
  }

  found
}

// Going back a pattern at a time takes any collision, however late, to a new one.
spec fn first_time(a: Job, b: Job, pattern: Pattern, runs: Runs) -> Runs {
  require pattern.a_runs >= 1 and pattern.a_runs * a.interval == pattern.b_runs * b.interval
  require collide(a, b, runs, 0)
  decreases runs.i
  claim is_new_collision(a, b, pattern, result)
  claim begins(a, result.i) <= begins(a, runs.i)
  claim begins(b, result.j) - begins(a, result.i) == begins(b, runs.j) - begins(a, runs.i)

  if runs.i < pattern.a_runs or runs.j < pattern.b_runs { return runs }
  first_time(a, b, pattern, Runs { i: runs.i - pattern.a_runs, j: runs.j - pattern.b_runs })
}

// Two collisions with the same lag are whole patterns apart, so the later of them isn't new.
proof fn only_one_is_new(a: Job, b: Job, first: Collision, second: Collision) {
  require belongs(a, b, pattern_of(a, b), first) and belongs(a, b, pattern_of(a, b), second)
  claim if lag(a, b, first) == lag(a, b, second) { first == second }

  if lag(a, b, first) == lag(a, b, second) {
    (i, j) = (second.a_run - first.a_run, second.b_run - first.b_run)
    count = whole_patterns(a.interval, b.interval, turn(a, b), i, j)
    prove i == count * pattern_of(a, b).a_runs and j == count * pattern_of(a, b).b_runs
  }
}
