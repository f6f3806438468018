// Compares § 5 and the answer with a walk through the jobs' minutes, and presses every remedy.
import test_tabs { BrowserTab, css }
import ../dial_reader { band_minutes, band_radius }
import ../reader {
  all_clear, amounts, figures, job_in_fields, neither_helps, note, put_back, sentences, verdict,
}
import ../rules/job { Job, week }
import ../rules/model {
  Delay, folded, is_clear_after, nearest_with_room, running_minutes, shared_minutes, slow_delays,
  slow_leeway, slow_mark, slow_turn,
}
import ../text/words { minutes, moment }

const names = ["One", "Two"]
const past_day_7 = "That is past day 7, so the page will enter the run before it as the first."
const no_interval = "No new interval for either job alone will do."

fn jobs_in_fields(tab: BrowserTab) -> List<Job> {
  names.map(name => job_in_fields(tab, name) else panic("a field is unreadable"))
}

// Presses a remedy's button, sees that the jobs are clear, and takes it back. Returns those jobs.
fn try_remedy(tab: BrowserTab, button: Str, entered: [Job]) -> List<Job> {
  tab.click(button)
  tried = jobs_in_fields(tab)
  expect shared_minutes(tried[0], tried[1]).is_empty() and verdict(tab) == all_clear
  check_leeway(tab, tried)

  var changes = List<Text>()
  for at, name in names {
    (was, now) = (entered[at], tried[at])
    if now.interval != was.interval {
      changes.push(
        "{name} now repeats every {minutes(now.interval)}, not {was.interval.with_commas()}."
      )
    }

    if now.length != was.length {
      changes.push("{name} now runs for {minutes(now.length)}, not {was.length.with_commas()}.")
    }

    if now.start != was.start {
      changes.push("{name} now first starts at {moment(now.start)}, not {moment(was.start)}.")
    }

    // No remedy advises an earlier start, so the note has to account for one.
    if now.start < was.start {
      changes.push(
        "The delay is to {moment(now.start + now.interval)}. "
          + "That is past day 7, so the page has entered the run before it."
      )
    }
  }

  expect note(tab) == changes
  put_back(tab)
  expect jobs_in_fields(tab) == entered
  tried
}

pub fn check_leeway(tab: BrowserTab, jobs: [Job]) {
  (advice, sums) = (sentences(tab, 5), figures(tab, 5))
  for at, name in names {
    (most, other) = (slow_leeway(jobs[at], jobs[1 - at]), names[1 - at])
    expect sums[3 * at + 2] == "{most.with_commas()} in hand"
    expect advice[at]
      == if most == 0 {
        "{name} must not overrun at all, or it may run into {other}."
      } else {
        "{name} may overrun by {minutes(most)}, and still be clear of {other}."
      }
  }
}

pub fn check_delays(tab: BrowserTab, jobs: [Job], best: Delay, other: Delay) {
  (name, span, start) = (names[best.job], minutes(best.minutes), jobs[best.job].start)
  expect verdict(tab) == "They collide. Start {name} {span} later, and they never will."

  var advice = "Turn the arc of {name} forward until it starts just where {names[other.job]} ends. "
    + "That takes {span}, and no less will do. "
    + "Start it at {moment(start + best.minutes)} instead of {moment(start)}."
  if start + best.minutes >= week { advice += " {past_day_7}" }

  expect sentences(tab, 5)
    == [advice, "If {names[other.job]} is to wait instead, it must wait {minutes(other.minutes)}."]

  dial = slow_turn(jobs[0], jobs[1])
  moved = best.applied_to(jobs)[best.job]
  expect band_minutes(tab, ".suggested", dial).sorted() == folded(running_minutes(moved), dial)
  expect band_radius(tab, ".suggested")
    == band_radius(tab, [".job-a .arc", ".job-b .arc"][best.job])

  sum = amounts(tab, 5)
  expect sum.last() == best.minutes and sum[..sum.size - 1].sum() == best.minutes

  expect try_remedy(tab, css(".answer > .try"), jobs) == best.applied_to(jobs)
  for delay in [best, other] {
    button = css("#article-5 .try", text: "Delay {names[delay.job]} by {minutes(delay.minutes)}")
    expect try_remedy(tab, button, jobs) == delay.applied_to(jobs)
  }
}

// One part of the page rounds up the starts that these `delays` give, and offers those that are
// clear.
pub fn check_round_starts(tab: BrowserTab, jobs: [Job], delays: [Delay], part: Str) {
  var expected = List<Text>(), offered = 0
  for delay in delays {
    (name, job) = (names[delay.job], jobs[delay.job])
    mark = slow_mark(job.start + delay.minutes)
    rounded = Delay { ..delay, minutes: mark - job.start }
    if rounded == delay { continue }
    if not is_clear_after(jobs[1 - delay.job], job, rounded.minutes) {
      expected.push(
        "Do not round the start of {name} up to {moment(mark)}, or they will collide again."
      )
      continue
    }

    worded =
      "For a round time, start {name} at {moment(mark)}, which is {minutes(rounded.minutes)} later."
    expected.push(if mark < week { worded } else { "{worded} {past_day_7}" })
    offered += 1
    button = css("{part} .rounds li:nth-child({expected.size}) button")
    expect try_remedy(tab, button, jobs) == rounded.applied_to(jobs)
  }

  expect tab.texts(css("{part} .rounds li > span")) == expected
  expect tab.count(css("{part} .rounds button")) == offered
}

// An option gives its change, and then the shortest delay that parts the `changed` jobs.
fn check_option(worded: Str, change: Str, changed: [Job], tried: [Job]) {
  delay = slow_delays(changed).first() else panic("the change makes no room")
  expect tried == delay.applied_to(changed)
  expect worded
    == if delay.minutes == 0 {
      "{change} No delay is needed."
    } else {
      "{change} Start {names[delay.job]} {minutes(delay.minutes)} later."
    }
}

pub fn check_cuts(tab: BrowserTab, jobs: [Job]) {
  dial = slow_turn(jobs[0], jobs[1])
  excess = jobs[0].length + jobs[1].length - dial
  if dial > 1 {
    expect verdict(tab)
      == "They collide, and no start time can part them. "
        + "Together the runs must be {minutes(excess)} shorter."
  }

  expect sentences(tab, 5)[0].starts_with("Between them the runs must lose {minutes(excess)}.")
  expect amounts(tab, 5) == [dial + excess, -excess, dial]

  options = tab.texts(css(".cuts span"))
  expect options.is_empty() == (dial == 1) and Set.of(options).size == options.size
  for number, worded in options {
    tried = try_remedy(tab, css("#cuts-{number} + button"), jobs)
    lost = [0, 1].map(at => jobs[at].length - tried[at].length)
    expect lost.all(it => it >= 0) and lost.sum() == excess

    cuts =
      [0, 1].filter(at => lost[at] > 0).map(at => "Cut {names[at]} to {minutes(tried[at].length)}.")
    changed = [0, 1].map(at => Job { ..jobs[at], length: tried[at].length })
    check_option(worded, cuts.join(" "), changed, tried)
  }
}

pub fn check_intervals(tab: BrowserTab, jobs: [Job]) {
  expected = [0, 1].filter_map(
    at => nearest_with_room(jobs[at], jobs[1 - at]).map(interval => (at, interval))
  )
  options = tab.texts(css(".intervals span"))
  expect options.size == expected.size
  for number, (at, interval) in expected {
    var changed: List<Job> = jobs
    changed[at].interval = interval
    dial = slow_turn(changed[0], changed[1])
    change = "Run {names[at]} every {minutes(interval)}, for a dial of {dial.with_commas()}."
    tried = try_remedy(tab, css("#intervals-{number} + button"), jobs)
    check_option(options[number], change, changed, tried)
  }

  is_one_minute = slow_turn(jobs[0], jobs[1]) == 1
  expect sentences(tab, 5).has(no_interval) == (is_one_minute and expected.is_empty())
  if is_one_minute { check_advised_interval(tab, jobs, expected) }
}

// Each of the `offered` is a job's position and its new interval.
fn check_advised_interval(tab: BrowserTab, jobs: [Job], offered: [(Int, Int)]) {
  least = offered.min_by(((job, next)) => ((next - jobs[job].interval).abs(), -job))
  (at, interval) = least else {
    expect verdict(tab) == "{neither_helps} {no_interval}"
    expect tab.count(css(".answer button")) == 0
    return
  }

  var changed: List<Job> = jobs
  changed[at].interval = interval
  delay = slow_delays(changed).first() else panic("the change makes no room")
  ending = if delay.minutes == 0 {
    "no delay is needed"
  } else {
    "start {names[delay.job]} {minutes(delay.minutes)} later"
  }

  expect verdict(tab) == "{neither_helps} Run {names[at]} every {minutes(interval)}, and {ending}."
  expect try_remedy(tab, css(".answer > .try"), jobs) == delay.applied_to(changed)
}
