// A problem as an address, such as "?a=90,14,0,Backup&b=120,10,38,Report&end".
import ./problem { JobName, Problem }
import ./rules/job { Job, Minutes, Start }
import ./rules/schedule { Schedule }

// Nothing reads the last word. It keeps mail and chat from dropping a comma that would end the
// link.
pub fn write(problem: Problem) -> Href {
  (a, b) = (problem.schedule.a, problem.schedule.b)
  (first, second) = (problem.a_name, problem.b_name)
  "?a={a.interval},{a.length},{a.start},{first}&b={b.interval},{b.length},{b.start},{second}&end"
}

// Reads the values of the address's two parameters.
pub fn read(first: Str, second: Str) -> Problem? {
  (a_name, a) = try read_job(first)
  (b_name, b) = try read_job(second)
  Problem { a_name, b_name, schedule: Schedule { a, b } }
}

// The name comes last, since it may have commas of its own. It has to be there, even if it's empty,
// to show that the start wasn't cut off.
fn read_job(text: Str) -> (JobName, Job)? {
  parts = text.split(',').list()
  [interval, length, start, _, ..] = parts else return none
  name = try JobName.of(parts[3..].join(","))
  job = Job {
    interval: try Minutes.of(try interval.to_int()),
    length: try Minutes.of(try length.to_int()),
    start: try Start.of(try start.to_int()),
  }

  (name, job)
}
