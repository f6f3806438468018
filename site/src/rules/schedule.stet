import ./job { Job }

pub type Side = a | b

pub fn Side.other(self) -> Side {
  if self == :a { :b } else { :a }
}

// The two jobs that share the database.
pub data Schedule { a: Job, b: Job }

pub fn Schedule.job(self, side: Side) -> Job {
  if side == :a { @a } else { @b }
}

pub fn Schedule.with_job(self, side: Side, job: Job) -> Schedule {
  if side == :a { Schedule { a: job, b: @b } } else { Schedule { a: @a, b: job } }
}
