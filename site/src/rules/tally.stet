// The list and the dial are worked out separately. They agree on which minutes the jobs share, and
// on how many.
import ./arcs {
  Arc, arc_of, clockwise, covers, every_run_folds_onto_its_arc, every_run_starts_where_its_arc_does,
  shared_arcs,
}
import ./fold { gap, turn }
import ./fold_lemmas { goes_round, turns_in, whole_turns }
import ./job { Job, begins }
import ./pattern { Collision, collisions, has_each_lag_once, lag, lag_is_listed }

pub fn minutes_in_list(listed: [Collision]) -> Int { listed.sum(entry => entry.length()) }

pub fn minutes_on_dial(shared: [Arc]) -> Int { shared.sum(arc => arc.length) }

spec fn is_shared(a: Job, b: Job, minute: Int) -> Bool {
  any arc in shared_arcs(a, b) { covers(arc, minute, turn(a, b)) }
}

spec fn passes_through(entry: Collision, minute: Int, dial: Int) -> Bool {
  any time in entry.from..entry.to { time.floor_mod(dial) == minute }
}

pub proof fn each_listed_minute_is_shared(a: Job, b: Job, entry: Collision, time: Int) {
  require collisions(a, b).has(entry) and entry.from <= time < entry.to
  claim is_shared(a, b, time.floor_mod(turn(a, b)))

  // Both jobs are running then, so both arcs cover that minute.
  dial = turn(a, b)
  minute = time.floor_mod(dial)
  every_run_folds_onto_its_arc(a, dial, entry.a_run, minute)
  every_run_folds_onto_its_arc(b, dial, entry.b_run, minute)
  prove covers(arc_of(a, dial), minute, dial) and covers(arc_of(b, dial), minute, dial)
}

pub proof fn each_shared_minute_is_listed(a: Job, b: Job, minute: Int) {
  require 0 <= minute < turn(a, b) and is_shared(a, b, minute)
  claim any entry in collisions(a, b) { passes_through(entry, minute, turn(a, b)) }

  // Each run reaches that minute so long after it starts, and some two start just that far apart.
  dial = turn(a, b)
  (first, second) = (arc_of(a, dial), arc_of(b, dial))
  prove covers(first, minute, dial) and covers(second, minute, dial)
  (into_a, into_b) = (clockwise(first.from, minute, dial), clockwise(second.from, minute, dial))
  laps = b.start / dial - a.start / dial + Int(minute < second.from) - Int(minute < first.from)
  prove b.start - a.start - laps * dial == into_a - into_b
  lag_is_listed(a, b, laps)
  prove every entry in collisions(a, b) {
    if lag(a, b, entry) == into_a - into_b { passes_through(entry, minute, dial) }
  } by {
    every_run_starts_where_its_arc_does(a, dial, entry.a_run)
    goes_round(begins(a, entry.a_run), into_a, dial)
  }
}

// The last article checks its work by these totals. A run that's longer than the dial passes the
// same minutes more than once, and then they may differ.
pub proof fn totals_agree(a: Job, b: Job) {
  require a.length <= turn(a, b) and b.length <= turn(a, b)
  claim minutes_in_list(collisions(a, b)) == minutes_on_dial(shared_arcs(a, b))

  list_has_two_lags_at_most(a, b)
  dial_has_the_same_two(a, b)
}

// How long two runs overlap, if that of `b` starts `behind` minutes after that of `a`.
spec fn overlap_at(a: Job, b: Job, behind: Int) -> Int {
  max(0, min(a.length, behind + b.length) - max(0, behind))
}

// If neither run is longer than the dial, they can only overlap at the gap, or at a turn less.
spec fn both_overlaps(a: Job, b: Job) -> Int {
  overlap_at(a, b, gap(a, b)) + overlap_at(a, b, gap(a, b) - turn(a, b))
}

proof fn list_has_two_lags_at_most(a: Job, b: Job) {
  require a.length <= turn(a, b) and b.length <= turn(a, b)
  claim minutes_in_list(collisions(a, b)) == both_overlaps(a, b)

  (dial, ahead, listed) = (turn(a, b), gap(a, b), collisions(a, b))
  laps = (b.start - a.start).floor_div(dial)
  prove every entry in listed {
    lag(a, b, entry) == ahead or lag(a, b, entry) == ahead - dial
  } by {
    turns = laps + turns_in(entry.b_run, b.interval, dial) - turns_in(entry.a_run, a.interval, dial)

    // Any lag is the gap and some whole turns.
    prove lag(a, b, entry) == turns * dial + ahead

    // Runs that overlap start less than a turn apart.
    prove turns == 0 or turns == -1
  }

  lag_is_listed(a, b, laps)
  lag_is_listed(a, b, laps + 1)
  total_of_two_lags(a, b, listed, ahead, ahead - dial)
}

// The total of a list that has no lags but these two, and has each of them if it's a collision.
proof fn total_of_two_lags(a: Job, b: Job, listed: [Collision], one: Int, other: Int) {
  require one != other
  require every entry in listed {
    (lag(a, b, entry) == one or lag(a, b, entry) == other)
      and entry.to - entry.from == overlap_at(a, b, lag(a, b, entry))
  }

  require has_each_lag_once(a, b, listed)
  require overlap_at(a, b, one) == 0 or any entry in listed { lag(a, b, entry) == one }
  require overlap_at(a, b, other) == 0 or any entry in listed { lag(a, b, entry) == other }
  claim minutes_in_list(listed) == overlap_at(a, b, one) + overlap_at(a, b, other)
}

proof fn dial_has_the_same_two(a: Job, b: Job) {
  require a.length <= turn(a, b) and b.length <= turn(a, b)
  claim minutes_on_dial(shared_arcs(a, b)) == both_overlaps(a, b)

  dial = turn(a, b)
  whole_turns(b.start % dial - a.start % dial, b.start / dial - a.start / dial, dial)
  prove clockwise(a.start % dial, b.start % dial, dial) == gap(a, b)
}
