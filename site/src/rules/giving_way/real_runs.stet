// What § 7 pictures: the runs of a job that gives way, as they really go.
import ../job { begins, ends }
import ../timeline { Span }
import ./fate { Fate, GivingWay }
import ./setbacks { Setback }

// Each run of the job that gives way needs room for a mark, on a phone too.
const max_runs_marked = 22

// The other job's runs only have to be made out.
const max_others_before = 20
const max_others_after = 60

// From the run before a row to the run after it, or as much of that as can be made out.
pub fn around(way: GivingWay, row: Setback) -> Span {
  // The picture holds the minute when the row is due, and all of a held run.
  claim if row.run >= 0 and row.count >= 1 {
    result.from <= begins(way.job, row.run) < result.to
      and if way.fate(row.run) is :held(minutes) { ends(way.job, row.run) + minutes <= result.to }
  }

  (job, other) = (way.job, way.other)
  due = job.start_of(row.run)
  past_row = job.start_of(row.run + row.count) + max(job.interval, job.length)
  limit = min(
    due + max_runs_marked * job.interval,
    max(due, other.start) + max_others_after * other.interval,
  )
  Span {
    from: max(0, due - min(job.interval, max_others_before * other.interval)),
    to: min(past_row, limit),
  }
}

// `span` is where a run goes, or would have gone if it's skipped, as far as the picture shows it.
pub data PicturedRun { key due: Int, fate: Fate, span: Span }

pub fn runs_pictured(way: GivingWay, window: Span) -> List<PicturedRun> {
  job = way.job
  var pictured = List<PicturedRun>()

  // Of the runs that are due before the window, the last reaches furthest into it.
  for run in max(0, job.runs_started_before(window.from) - 1)..job.runs_started_before(window.to) {
    (due, fate) = (job.start_of(run), way.fate(run))
    from = due + fate.minutes_waited()
    span = Span { from, to: from + job.length }.within(window) else continue
    pictured.push(PicturedRun { due, fate, span })
  }

  pictured
}
