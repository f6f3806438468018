import ./job { Job }

pub type Side = a | b

pub fn Side.other(self) -> Side {
  claim result != self

  if self == :a { :b } else { :a }
}

// The two jobs that share the database.
pub data Schedule { a: Job, b: Job }

pub fn Schedule.job(self, side: Side) -> Job {
  claim (side, result) == (Side.a, @a) or (side, result) == (Side.b, @b)

  if side == :a { @a } else { @b }
}

pub fn Schedule.with_job(self, side: Side, job: Job) -> Schedule {
  claim result.job(side) == job and result.job(side.other()) == @job(side.other())

  if side == :a { Schedule { a: job, b: @b } } else { Schedule { a: @a, b: job } }
}
