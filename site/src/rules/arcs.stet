// Where the runs lie on the dial, and which part of it they share.
import ./fold { gap, is_clear, turn }
import ./fold_lemmas { goes_round, whole_turns }
import ./job { Job, begins }

// `length` minutes of the dial, clockwise from minute `from`. It may pass over the top.
pub data Arc { from: Int, length: Int }

// The minute at which an arc ends. One that ends at the top has gone the full turn.
pub fn Arc.end(self, dial: Int) -> Int {
  claim if lies_on(self, dial) {
    1 <= result <= dial and (result == @from + @length or result == @from + @length - dial)
  }

  (@from + @length - 1) % dial + 1
}

spec fn lies_on(arc: Arc, dial: Int) -> Bool { 0 <= arc.from < dial and 1 <= arc.length <= dial }

pub spec fn covers(arc: Arc, minute: Int, dial: Int) -> Bool {
  arc.from <= minute < arc.from + arc.length or minute + dial < arc.from + arc.length
}

// Whether `arcs` cover each minute that `first` and `second` share just once, and no other minute.
spec fn is_overlap(arcs: [Arc], first: Arc, second: Arc, dial: Int) -> Bool {
  every minute in 0..dial {
    is_shared = covers(first, minute, dial) and covers(second, minute, dial)
    arcs.count(arc => covers(arc, minute, dial)) == if is_shared { 1 } else { 0 }
  }
}

// A run that's longer than the dial covers all of it.
pub fn arc_of(job: Job, dial: Int) -> Arc {
  require dial >= 1
  claim lies_on(result, dial)
  claim result.length == if job.length <= dial { job.length } else { dial }

  Arc { from: job.start % dial, length: min(job.length, dial) }
}

pub proof fn every_run_starts_where_its_arc_does(job: Job, dial: Int, run: Int) {
  require 1 <= dial <= job.interval and job.interval % dial == 0
  claim begins(job, run).floor_mod(dial) == arc_of(job, dial).from
}

// An arc covers just those minutes of the dial that any one run of its job passes through.
pub proof fn every_run_folds_onto_its_arc(job: Job, dial: Int, run: Int, minute: Int) {
  require 0 <= minute < dial <= job.interval and job.interval % dial == 0
  claim covers(arc_of(job, dial), minute, dial)
    == any elapsed in 0..job.length { (begins(job, run) + elapsed).floor_mod(dial) == minute }

  // The run first reaches that minute when it has gone clockwise to it from its start.
  (start, arc) = (begins(job, run), arc_of(job, dial))
  every_run_starts_where_its_arc_does(job, dial, run)
  goes_round(start, clockwise(arc.from, minute, dial), dial)
}

// The parts of the dial that both jobs' arcs cover. There are two if each reaches the other's
// start.
pub fn shared_arcs(a: Job, b: Job) -> List<Arc> {
  claim never panics
  claim terminates
  claim result.is_empty() == is_clear(a, b)
  claim every arc in result { lies_on(arc, turn(a, b)) }
  claim is_overlap(result, arc_of(a, turn(a, b)), arc_of(b, turn(a, b)), turn(a, b))

  dial = turn(a, b)
  (first, second) = (arc_of(a, dial), arc_of(b, dial))
  proof whole_turns(second.from - first.from, b.start / dial - a.start / dial, dial)
  overlap(first, second, dial)
}

pub fn clockwise(from: Int, to: Int, dial: Int) -> Int {
  if from <= to { to - from } else { to + dial - from }
}

fn overlap(first: Arc, second: Arc, dial: Int) -> List<Arc> {
  proved require lies_on(first, dial) and lies_on(second, dial)
  claim is_overlap(result, first, second, dial)

  if first.length == dial { return [second] }
  if second.length == dial { return [first] }

  ahead = clockwise(first.from, second.from, dial)
  var shared = List<Arc>()
  if ahead < first.length {
    shared.push(Arc { from: second.from, length: min(second.length, first.length - ahead) })
  }

  if ahead + second.length > dial {
    shared.push(Arc { from: first.from, length: min(first.length, ahead + second.length - dial) })
  }

  shared
}
