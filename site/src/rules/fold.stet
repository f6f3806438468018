// Folds the endless timeline onto a dial, where one look settles whether two jobs ever collide.
import ./fold_lemmas { dial_decides }
import ./job { Job, Minutes, can_be_parted, stay_clear }

// The minutes in one turn of the dial, which is the longest span that divides both intervals.
pub fn turn(a: Job, b: Job) -> Minutes {
  claim a.interval % result == 0 and b.interval % result == 0
  claim every span: Int {
    if span > 0 and a.interval % span == 0 and b.interval % span == 0 { result % span == 0 }
  }

  a.interval.gcd(b.interval)
}

// How far round the dial `b` starts after `a` does.
pub fn gap(a: Job, b: Job) -> Int { (b.start - a.start).floor_mod(turn(a, b)) }

// Whether the two arcs lie apart on the dial.
pub fn is_clear(a: Job, b: Job) -> Bool {
  claim result == stay_clear(a, b, 0)

  proof dial_decides(a, b, turn(a, b), 0)
  a.length <= gap(a, b) <= turn(a, b) - b.length
}

// The minutes of the dial that are left when both runs are laid on it end to end. It's negative
// just when no change of start time, earlier or later, can separate the jobs.
pub fn spare(a: Job, b: Job) -> Int {
  claim (result >= 0) == can_be_parted(a, b)

  room = turn(a, b) - a.length - b.length

  // If there's room, `b` can start just as `a` ends. If there's none, no delay makes any.
  proof dial_decides(a, b, turn(a, b), a.start + a.length - b.start)
  prove every delay: Int {
    if stay_clear(a, b, delay) { room >= 0 }
  } by {
    dial_decides(a, b, turn(a, b), delay)
  }

  room
}

// "Together the runs must be so much shorter." However a cut is shared, that much is enough and no
// less is.
pub proof fn shortfall_is_the_least_cut(a: Job, b: Job, a_length: Minutes, b_length: Minutes) {
  spec cut = a.length - a_length + b.length - b_length
  claim can_be_parted(Job { ..a, length: a_length }, Job { ..b, length: b_length })
    == (cut >= -spare(a, b))

  prove spare(Job { ..a, length: a_length }, Job { ..b, length: b_length }) == spare(a, b) + cut
}
