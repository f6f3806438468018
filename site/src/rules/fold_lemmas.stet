// The proof that the dial tells the truth about every run that there will ever be.
import ./job { Job, Runs, begins, collide, stay_clear, week }

pub spec fn divides_both(span: Int, p: Int, q: Int) -> Bool {
  span > 0 and p % span == 0 and q % span == 0
}

pub spec fn is_greatest_measure(turn: Int, p: Int, q: Int) -> Bool {
  divides_both(turn, p, q) and every span: Int {
    if divides_both(span, p, q) { turn % span == 0 }
  }
}

// Two jobs stay clear for ever exactly when their arcs lie apart on the dial.
pub proof fn dial_decides(a: Job, b: Job, turn: Int, delay: Int) {
  require is_greatest_measure(turn, a.interval, b.interval)
  claim stay_clear(a, b, delay)
    == (a.length <= (b.start + delay - a.start).floor_mod(turn) <= turn - b.length)

  offset = b.start + delay - a.start
  (laps, gap) = (offset.floor_div(turn), offset.floor_mod(turn))

  // If the arcs overlap, some two runs make up the whole laps between the starts, and they collide.
  // If not, any two runs start the same gap apart, give or take whole turns.
  prove offset == laps * turn + gap
  if gap < a.length {
    (i, j) = runs_apart(a.interval, b.interval, turn, laps)
    prove collide(a, b, Runs { i, j }, delay)
  } else if gap > turn - b.length {
    (i, j) = runs_apart(a.interval, b.interval, turn, laps + 1)
    prove collide(a, b, Runs { i, j }, delay)
  } else {
    prove every runs: Runs { not collide(a, b, runs, delay) } by {
      (i, j) = (runs.i, runs.j)
      turns = laps + turns_in(j, b.interval, turn) - turns_in(i, a.interval, turn)
      prove begins(b, j) + delay - begins(a, i) == turns * turn + gap
    }
  }
}

// Any number of intervals is a whole number of turns.
pub spec fn turns_in(count: Int, interval: Int, turn: Int) -> Int {
  require turn > 0 and interval % turn == 0
  claim result * turn == count * interval

  proof multiply_both_sides(interval / turn * turn, interval, count)

  count * (interval / turn)
}

// Euclid's rule finds a common measure of p and q, and (x, y) such that it is x p + y q.
spec fn euclid(p: Int, q: Int) -> (Int, Int, Int) {
  require p > 0 and q >= 0
  decreases q
  claim divides_both(result.0, p, q) and result.0 == result.1 * p + result.2 * q

  if q == 0 { return (p, 1, 0) }
  (measure, x, y) = euclid(q, p % q)
  proof division_is_unique(p, measure, turns_in(p / q, q, measure) + p % q / measure, 0)
  proof multiply_both_sides(p % q, p - p / q * q, y)
  (measure, y, x - p / q * y)
}

// Counts of the two intervals, neither negative, whose totals differ by exactly `laps` turns.
pub spec fn runs_apart(p: Int, q: Int, turn: Int, laps: Int) -> (Int, Int) {
  require 0 < p <= week and 0 < q <= week and is_greatest_measure(turn, p, q)
  claim result.0 >= 0 and result.1 >= 0 and result.0 * p - result.1 * q == laps * turn

  (measure, x, y) = euclid(p, q)
  prove measure <= p
  scale = turns_in(laps, turn, measure)
  proof multiply_both_sides(measure, x * p + y * q, scale)
  (i, j) = (x * scale, -y * scale)

  // Adding q of one interval and p of the other leaves the difference as it was.
  extra = max(0, max(-i, -j))
  proof mul_monotonic(1, q, extra)
  proof mul_monotonic(1, p, extra)
  (i + extra * q, j + extra * p)
}

// If i of one interval come to j of the other, they make up this many whole patterns.
pub spec fn whole_patterns(p: Int, q: Int, turn: Int, i: Int, j: Int) -> Int {
  require 0 < p <= week and 0 < q <= week and is_greatest_measure(turn, p, q) and i * p == j * q
  claim i == result * (q / turn) and j == result * (p / turn)

  // Counted in turns, the intervals are m and n, and some counts of those differ by just one.
  (m, n) = (p / turn, q / turn)
  (x, y) = runs_apart(p, q, turn, 1)
  prove p == m * turn and q == n * turn
  prove (x * m - y * n) * turn == turn
  prove x * m - y * n == 1
  prove (i * m) * turn == (j * n) * turn
  prove i * m == j * n
  proof multiply_both_sides(x * m - y * n, 1, i)
  proof multiply_both_sides(x * m - y * n, 1, j)
  proof multiply_both_sides(i * m, j * n, x)
  proof multiply_both_sides(i * m, j * n, y)
  x * j - y * i
}

// Going forward by less than a turn passes the top of the dial at most once.
pub proof fn goes_round(from: Int, step: Int, turn: Int) {
  require 0 <= step < turn

  spec reached = from.floor_mod(turn) + step
  claim (from + step).floor_mod(turn) == if reached < turn { reached } else { reached - turn }
}

pub proof fn whole_turns(time: Int, laps: Int, turn: Int) {
  require turn > 0
  claim (time + laps * turn).floor_mod(turn) == time.floor_mod(turn)
}

// A delayed job stays clear, or doesn't, whichever of its runs is taken to be the first.
pub proof fn same_timetable(a: Job, b: Job, moved: Job, turn: Int, delay: Int) {
  require is_greatest_measure(turn, a.interval, b.interval)
  require moved.interval == b.interval and moved.length == b.length
  require (moved.start - b.start - delay) % b.interval == 0
  claim stay_clear(a, moved, 0) == stay_clear(a, b, delay)

  // The dial decides both cases, and they differ by whole turns.
  dial_decides(a, b, turn, delay)
  dial_decides(a, moved, turn, 0)
  skipped = (moved.start - b.start - delay) / b.interval
  whole_turns(b.start + delay - a.start, turns_in(skipped, b.interval, turn), turn)
}

pub proof fn seen_from_the_other(a: Job, b: Job) {
  require stay_clear(a, b, 0)
  claim stay_clear(b, a, 0)

  prove every runs: Runs { not collide(b, a, runs, 0) } by {
    prove not collide(a, b, Runs { i: runs.j, j: runs.i }, 0)
  }
}
