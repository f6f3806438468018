// How much a job that's clear of the other may overrun.
import ./fold { gap, is_clear, turn }
import ./fold_lemmas { dial_decides }
import ./job { Job, Minutes, stay_clear, week }

// The most that every run of `job` can overrun and never meet `other`, if they're clear to begin
// with.
pub fn leeway(job: Job, other: Job) -> Int? {
  claim never panics
  claim terminates
  claim (result is none) == not stay_clear(job, other, 0)

  // So much stays clear, as does any less, and a minute more collides. That's still a length that
  // the page accepts, so the limit on Minutes hides no case.
  claim if result is some(most) {
    0 <= most < week - job.length and every length: Minutes {
      stay_clear(Job { ..job, length }, other, 0) == (length <= job.length + most)
    }
  }

  if not is_clear(job, other) { return none }
  prove every length: Minutes {
    stay_clear(Job { ..job, length }, other, 0) == (length <= gap(job, other))
  } by {
    dial_decides(Job { ..job, length }, other, turn(job, other), 0)
  }

  gap(job, other) - job.length
}

// The page gives both jobs' leeway together, and a slow database will have both use it at once.
pub proof fn both_may_overrun(a: Job, b: Job, a_length: Minutes, b_length: Minutes) {
  require leeway(a, b) is some(most) and a_length <= a.length + most
  require leeway(b, a) is some(most) and b_length <= b.length + most
  claim stay_clear(Job { ..a, length: a_length }, Job { ..b, length: b_length }, 0)

  prove turn(a, b) == turn(b, a)

  dial_decides(Job { ..a, length: a_length }, Job { ..b, length: b_length }, turn(a, b), 0)
}
