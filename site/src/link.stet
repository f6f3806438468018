// A problem as an address, such as "?a=90,14,0,Backup&b=120,10,38,Report&end". If the second job
// gives way and may wait an hour, that begins "?way=b,60&a=".
import ./problem { Choice, JobName, Problem, neither }
import ./rules/job { Job, Minutes, Start, Wait }
import ./rules/schedule { Schedule, Side }

// Nothing reads the last word. It keeps mail and chat from dropping a comma that would end the
// link.
pub fn write(problem: Problem) -> Href {
  (a, b, choice) = (problem.schedule.a, problem.schedule.b, problem.choice)
  (first, second) = (problem.a_name, problem.b_name)
  jobs: Href =
    "?a={a.interval},{a.length},{a.start},{first}&b={b.interval},{b.length},{b.start},{second}&end"
  if choice == Choice {} { return jobs }

  // The choice comes first, so that a link that's cut off can't lose it and still open. The parts
  // are joined as text, since an Href would encode `jobs` a second time.
  joined = "?way={choice.giver_name()},{choice.wait}&" + "{jobs}".trim_prefix("?")
  safe_href(joined) else panic("a query is a safe address")
}

// Reads the values of the address's parameters.
pub fn read(first: Str, second: Str, way: Text? = none) -> Problem? {
  (a_name, a) = try read_job(first)
  (b_name, b) = try read_job(second)
  choice = if way is some(text) { try read_choice(text) } else { Choice {} }
  Problem { a_name, b_name, schedule: Schedule { a, b }, choice }
}

fn read_choice(text: Str) -> Choice? {
  (name, some(wait)) = text.cut(',') else return none
  giver = Side.from_name(name)
  if giver is none and name != neither { return none }
  Choice { giver, wait: try Wait.of(try wait.to_int()) }
}

// The name comes last, since it may have commas of its own. It has to be there, even if it's empty,
// to show that the start wasn't cut off.
fn read_job(text: Str) -> (JobName, Job)? {
  parts = text.split(',').list()
  [interval, length, start, _, ..] = parts else return none
  name = try JobName.of(parts[3..].join(","))
  job = Job {
    interval: try Minutes.of(try interval.to_int()),
    length: try Minutes.of(try length.to_int()),
    start: try Start.of(try start.to_int()),
  }

  (name, job)
}
