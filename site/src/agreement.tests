// Reads the whole page back for generated jobs, and compares it with a walk through their minutes.
import test_tabs { BrowserTab, css, open_tab }
import ./dial_reader { band_minutes, band_radius }
import ./reader {
  all_clear, amounts, figures, job_in_fields, listed_rows, neither_helps, note, open_jobs, put_back,
  sentences, verdict,
}
import ./rules/everyday { EverydayJobs }
import ./rules/job { Job, day, hour, week }
import ./rules/model {
  SmallJobs, is_clear_after, running_minutes, shared_minutes, slow_collisions, slow_delay,
  slow_leeway, slow_mark, slow_pattern, slow_turn,
}
import ./text/words { minutes, moment, period, stamp }

with test_tabs

// The minutes of the dial that these times land on, each once and in order.
fn folded(times: [Int], dial: Int) -> List<Int> {
  landed = Set.of(times.map(time => time % dial))
  List.filled_by(dial, minute => minute).filter(minute => landed.has(minute))
}

fn check_dial(tab: BrowserTab, a: Job, b: Job) {
  dial = slow_turn(a, b)
  expect band_minutes(tab, ".job-a .arc", dial).sorted() == folded(running_minutes(a), dial)
  expect band_minutes(tab, ".job-b .arc", dial).sorted() == folded(running_minutes(b), dial)

  shared = folded(shared_minutes(a, b), dial)
  red = band_minutes(tab, ".ring + .shared", dial) + band_minutes(tab, ".shared + .shared", dial)
  expect red.sorted() == shared and (tab.count(css(".shared")) == 0) == shared.is_empty()

  state = if shared.is_empty() { "all clear" } else { "{shared.size.with_commas()} shared" }
  expect tab.texts(css(".hub .turn, .hub .state")) == [dial.with_commas(), state]
}

fn check_working(tab: BrowserTab, a: Job, b: Job) {
  (whole, dial) = (slow_pattern(a, b), slow_turn(a, b))
  expect sentences(tab, 1)[1] == "So the whole pattern repeats every {period(words.span(whole))}."
  expect sentences(tab, 2)[0].contains("divides both intervals is {minutes(dial)}.")

  placing = sentences(tab, 3)
  for at, job in [a, b] {
    last_minute = (job.start + job.length - 1) % dial
    expect placing[at].contains("is minute {(job.start % dial).with_commas()} of the dial.")
    if job.length >= dial {
      expect placing[at].contains("goes all the way round.")
    } else {
      expect placing[at].contains("ends at {(last_minute + 1).with_commas()}.")
      expect placing[at].contains("passes the top") == (last_minute < job.start % dial)
    }

    expect placing[at].contains("Take care") == (job.length > job.interval)
  }

  expect placing[2].ends_with("So the jobs collide.") != shared_minutes(a, b).is_empty()
}

fn check_list(tab: BrowserTab, a: Job, b: Job) {
  (expected, whole) = (slow_collisions(a, b), words.span(slow_pattern(a, b)))
  summary = if expected.first() is some((from, _)) {
    "The first collision is at {moment(from)}. They meet {words.times(expected.size)} in every {period(whole)}."
  } else {
    "The whole pattern lasts {whole}, and is clear throughout."
  }

  expect tab.texts(css(".answer p"))[1] == summary

  rows = listed_rows(tab, [1, 2, 3])
  expect rows.size == expected.size
  for at, (from, to) in expected {
    expect rows[at] == ["{at + 1}", stamp(from), words.short_span(to - from)]
  }

  in_list = expected.sum(((from, to)) => to - from)
  on_dial = folded(shared_minutes(a, b), slow_turn(a, b)).size
  expect figures(tab, 6)
    == ["{in_list.with_commas()} minutes in the list", "{on_dial.with_commas()} shared on the dial"]
  expect tab.has_text(css("#article-6"), "The two agree") == (in_list == on_dial)
}

const names = ["One", "Two"]

// Putting off one of the two jobs, which is given by its position.
data Wait { job: Int, delay: Int }

// Each job's smallest delay, with the shorter first, and in a tie the second job's.
fn slow_waits(jobs: [Job]) -> List<Wait> {
  [1, 0]
    .filter_map(job => slow_delay(jobs[1 - job], jobs[job]).map(delay => Wait { job, delay }))
    .sorted_by(wait => wait.delay)
}

fn Wait.applied_to(self, jobs: [Job]) -> List<Job> {
  late = jobs[@job]
  start = late.start + @delay
  moved = Job { ..late, start: if start < week { start } else { start - late.interval } }
  if @job == 0 { [moved, jobs[1]] } else { [jobs[0], moved] }
}

fn jobs_in_fields(tab: BrowserTab) -> List<Job> {
  names.map(name => job_in_fields(tab, name) else panic("a field is unreadable"))
}

// Presses a remedy's button, sees that the jobs are clear, and takes it back. Returns those jobs.
fn try_remedy(tab: BrowserTab, button: Str, entered: [Job]) -> List<Job> {
  tab.click(button)
  tried = jobs_in_fields(tab)
  expect shared_minutes(tried[0], tried[1]).is_empty() and verdict(tab) == all_clear
  check_leeway(tab, tried)

  var changes = List<Text>()
  for at, name in names {
    (was, now) = (entered[at], tried[at])
    if now.interval != was.interval {
      changes.push(
        "{name} now repeats every {minutes(now.interval)}, not {was.interval.with_commas()}."
      )
    }

    if now.length != was.length {
      changes.push("{name} now runs for {minutes(now.length)}, not {was.length.with_commas()}.")
    }

    if now.start != was.start {
      changes.push("{name} now first starts at {moment(now.start)}, not {moment(was.start)}.")
    }

    // No remedy advises an earlier start, so the note has to account for one.
    if now.start < was.start {
      changes.push(
        "The delay is to {moment(now.start + now.interval)}. "
          + "That is past day 7, so the page has entered the run before it."
      )
    }
  }

  expect note(tab) == changes
  put_back(tab)
  expect jobs_in_fields(tab) == entered
  tried
}

fn check_leeway(tab: BrowserTab, jobs: [Job]) {
  (advice, sums) = (sentences(tab, 5), figures(tab, 5))
  for at, name in names {
    (most, other) = (slow_leeway(jobs[at], jobs[1 - at]), names[1 - at])
    expect sums[3 * at + 2] == "{most.with_commas()} in hand"
    expect advice[at]
      == if most == 0 {
        "{name} must not overrun at all, or it may run into {other}."
      } else {
        "{name} may overrun by {minutes(most)}, and still be clear of {other}."
      }
  }
}

const past_day_7 = "That is past day 7, so the page will enter the run before it as the first."

fn check_delays(tab: BrowserTab, jobs: [Job], best: Wait, other: Wait) {
  (name, delay, start) = (names[best.job], minutes(best.delay), jobs[best.job].start)
  expect verdict(tab) == "They collide. Start {name} {delay} later, and they never will."

  var advice = "Turn the arc of {name} forward until it starts just where {names[other.job]} ends. "
    + "That takes {delay}, and no less will do. "
    + "Start it at {moment(start + best.delay)} instead of {moment(start)}."
  if start + best.delay >= week { advice += " {past_day_7}" }

  expect sentences(tab, 5)
    == [advice, "If {names[other.job]} is to wait instead, it must wait {minutes(other.delay)}."]

  dial = slow_turn(jobs[0], jobs[1])
  moved = best.applied_to(jobs)[best.job]
  expect band_minutes(tab, ".suggested", dial).sorted() == folded(running_minutes(moved), dial)
  expect band_radius(tab, ".suggested")
    == band_radius(tab, [".job-a .arc", ".job-b .arc"][best.job])

  sum = amounts(tab, 5)
  expect sum.last() == best.delay and sum[..sum.size - 1].sum() == best.delay

  expect try_remedy(tab, css(".answer > .try"), jobs) == best.applied_to(jobs)
  for wait in [best, other] {
    button = css("#article-5 .try", text: "Delay {names[wait.job]} by {minutes(wait.delay)}")
    expect try_remedy(tab, button, jobs) == wait.applied_to(jobs)
  }
}

// One part of the page rounds up the starts that these `waits` give, and offers those that are
// clear.
fn check_round_starts(tab: BrowserTab, jobs: [Job], waits: [Wait], part: Str) {
  var expected = List<Text>(), offered = 0
  for wait in waits {
    (name, job) = (names[wait.job], jobs[wait.job])
    mark = slow_mark(job.start + wait.delay)
    rounded = Wait { ..wait, delay: mark - job.start }
    if rounded == wait { continue }
    if not is_clear_after(jobs[1 - wait.job], job, rounded.delay) {
      expected.push(
        "Do not round the start of {name} up to {moment(mark)}, or they will collide again."
      )
      continue
    }

    worded =
      "For a round time, start {name} at {moment(mark)}, which is {minutes(rounded.delay)} later."
    expected.push(if mark < week { worded } else { "{worded} {past_day_7}" })
    offered += 1
    button = css("{part} .rounds li:nth-child({expected.size}) button")
    expect try_remedy(tab, button, jobs) == rounded.applied_to(jobs)
  }

  expect tab.texts(css("{part} .rounds li > span")) == expected
  expect tab.count(css("{part} .rounds button")) == offered
}

// An option gives its change, and then the shortest wait that parts the `changed` jobs.
fn check_option(worded: Str, change: Str, changed: [Job], tried: [Job]) {
  wait = slow_waits(changed).first() else panic("the change makes no room")
  expect tried == wait.applied_to(changed)
  expect worded
    == if wait.delay == 0 {
      "{change} No delay is needed."
    } else {
      "{change} Start {names[wait.job]} {minutes(wait.delay)} later."
    }
}

fn check_cuts(tab: BrowserTab, jobs: [Job]) {
  dial = slow_turn(jobs[0], jobs[1])
  excess = jobs[0].length + jobs[1].length - dial
  if dial > 1 {
    expect verdict(tab)
      == "They collide, and no start time can part them. "
        + "Together the runs must be {minutes(excess)} shorter."
  }

  expect sentences(tab, 5)[0].starts_with("Between them the runs must lose {minutes(excess)}.")
  expect amounts(tab, 5) == [dial + excess, -excess, dial]

  options = tab.texts(css(".cuts span"))
  expect options.is_empty() == (dial == 1) and Set.of(options).size == options.size
  for number, worded in options {
    tried = try_remedy(tab, css("#cuts-{number} + button"), jobs)
    lost = [0, 1].map(at => jobs[at].length - tried[at].length)
    expect lost.all(it => it >= 0) and lost.sum() == excess

    cuts =
      [0, 1].filter(at => lost[at] > 0).map(at => "Cut {names[at]} to {minutes(tried[at].length)}.")
    changed = [0, 1].map(at => Job { ..jobs[at], length: tried[at].length })
    check_option(worded, cuts.join(" "), changed, tried)
  }
}

// Tries every interval that the page accepts.
fn nearest_with_room(job: Job, other: Job) -> Int? {
  List
    .filled_by(week, at => at + 1)
    .filter(interval => interval.gcd(other.interval) >= job.length + other.length)
    .min_by(interval => ((interval - job.interval).abs(), interval))
}

fn check_intervals(tab: BrowserTab, jobs: [Job]) {
  expected = [0, 1].filter_map(
    at => nearest_with_room(jobs[at], jobs[1 - at]).map(interval => (at, interval))
  )
  options = tab.texts(css(".intervals span"))
  expect options.size == expected.size
  for number, (at, interval) in expected {
    var changed: List<Job> = jobs
    changed[at].interval = interval
    dial = slow_turn(changed[0], changed[1])
    change = "Run {names[at]} every {minutes(interval)}, for a dial of {dial.with_commas()}."
    tried = try_remedy(tab, css("#intervals-{number} + button"), jobs)
    check_option(options[number], change, changed, tried)
  }

  is_one_minute = slow_turn(jobs[0], jobs[1]) == 1
  expect sentences(tab, 5).has(no_interval) == (is_one_minute and expected.is_empty())
  if is_one_minute { check_advised_interval(tab, jobs, expected) }
}

const no_interval = "No new interval for either job alone will do."

// Each of the `offered` is a job's position and its new interval.
fn check_advised_interval(tab: BrowserTab, jobs: [Job], offered: [(Int, Int)]) {
  least = offered.min_by(((job, next)) => ((next - jobs[job].interval).abs(), -job))
  (at, interval) = least else {
    expect verdict(tab) == "{neither_helps} {no_interval}"
    expect tab.count(css(".answer button")) == 0
    return
  }

  var changed: List<Job> = jobs
  changed[at].interval = interval
  wait = slow_waits(changed).first() else panic("the change makes no room")
  delay = if wait.delay == 0 {
    "no delay is needed"
  } else {
    "start {names[wait.job]} {minutes(wait.delay)} later"
  }

  expect verdict(tab) == "{neither_helps} Run {names[at]} every {minutes(interval)}, and {delay}."
  expect try_remedy(tab, css(".answer > .try"), jobs) == wait.applied_to(changed)
}

type Ending = clear | delay | delay_past_day_7 | no_room

// Returns how the working ends, so that a test can be sure of having met the case that it's for.
fn check_page(a: Job, b: Job) -> Ending {
  tab = open_jobs(a, b)
  check_dial(tab, a, b)
  check_working(tab, a, b)
  check_list(tab, a, b)

  (waits, is_clear) = (slow_waits([a, b]), shared_minutes(a, b).is_empty())
  expect sentences(tab, 4)[1].starts_with("So the arcs cannot fit.") == waits.is_empty()
  expect (tab.count(css(".suggested")) == 0) == (is_clear or waits.is_empty())
  if is_clear or waits.is_empty() { expect tab.count(css(".rounds")) == 0 }
  if is_clear {
    expect verdict(tab) == all_clear
    check_leeway(tab, [a, b])
    :clear
  } else if waits is [best, other] {
    check_delays(tab, [a, b], best, other)
    check_round_starts(tab, [a, b], waits, "#article-5")
    check_round_starts(tab, [a, b], [best], ".answer")
    if waits.any(wait => [a, b][wait.job].start + wait.delay >= week) {
      :delay_past_day_7
    } else {
      :delay
    }
  } else {
    check_cuts(tab, [a, b])
    check_intervals(tab, [a, b])
    :no_room
  }
}

test "the dial, the working and the list agree, and every remedy does as it says" (
  small: SmallJobs,
) {
  set_time_limit(10m)
  (a, b) = small.jobs()
  _ = check_page(a, b)
}

test "the page is right about daily and weekly jobs" (everyday: EverydayJobs, wanted: Ending) {
  set_time_limit(10m)
  (a, b) = match wanted {
    :clear => everyday.that_are_clear()
    :delay => everyday.that_need_a_delay()
    :delay_past_day_7 => everyday.that_wait_past_day_7()
    :no_room => everyday.that_cannot_fit()
  }

  // Any delay may happen to pass day 7.
  ending = check_page(a, b)
  expect ending == wanted or (wanted == :delay and ending == :delay_past_day_7)
}

test "the page is right at the ends of the week and of the dial" {
  set_time_limit(2m)
  nightly = Job { interval: day, length: hour, start: 23 * hour }
  weekly = Job { interval: week, length: 2 * hour, start: week - 30 }

  // The weekly job waits until the last minute of day 7, and then until the first of day 8.
  expect check_page(Job { ..nightly, length: 59 }, weekly) == :delay
  expect check_page(nightly, weekly) == :delay_past_day_7

  // Both runs are cut, and then the first job waits past day 7.
  late = Job { interval: 5, length: 5, start: week - 2 }
  expect check_page(late, Job { interval: 90, length: 5, start: 6657 }) == :no_room

  // The longest dial is just filled, and then overfilled by a minute.
  last_minute = Job { interval: week, length: 1, start: week - 1 }
  all_but_one = Job { interval: week, length: week - 1, start: 0 }
  expect check_page(all_but_one, last_minute) == :clear
  expect check_page(Job { ..all_but_one, start: 1 }, last_minute) == :delay_past_day_7
  expect check_page(Job { ..all_but_one, length: week }, last_minute) == :no_room

  // Either job must wait for days, and with longer runs there are three ways to cut them.
  three_days = Job { interval: week, length: 3 * day, start: day }
  expect check_page(three_days, three_days) == :delay
  expect check_page(three_days, Job { ..three_days, length: 5 * day }) == :no_room

  // The shortest dial, in a pattern that lasts 61 weeks.
  expect check_page(Job { interval: 61, length: 5, start: 0 }, last_minute) == :no_room
}

test "the page is right about each answer that a dial of one minute can have" {
  set_time_limit(3m)
  (a, b) = each(
    // Only one job has an interval that will do, and then neither has.
    (Job { interval: 3, length: 2, start: 0 }, Job { interval: 10, length: 2, start: 1 }),
    (Job { interval: 10, length: 2, start: 1 }, Job { interval: 3, length: 2, start: 0 }),
    (Job { interval: 1, length: 1, start: 0 }, Job { interval: 1, length: 1, start: 0 }),

    // The new interval needs a delay that passes day 7.
    (Job { interval: 20, length: 3, start: 19 }, Job { interval: 21, length: 3, start: week - 1 }),

    // A dial of two minutes keeps its cut, though no interval would do.
    (Job { interval: 2, length: 2, start: 0 }, Job { interval: 2, length: 1, start: 0 }),
  )
  expect check_page(a, b) == :no_room
}

test "the page is right about round starts, wherever the marks fall in a narrow gap" {
  set_time_limit(3m)

  // The dial isn't a multiple of five minutes, and the later starts are rounded past day 7.
  start = each(0, week - 5) + each(0..5)
  a = Job { interval: 12, length: 4, start }
  expect check_page(a, Job { interval: 24, length: 6, start }) is :delay | :delay_past_day_7
}

// The simulated browser can't tell whether the last column shows, and Chromium is slower.
test "each row says when its collision comes again" {
  set_time_limit(2m)
  weekly = Job { interval: week, length: 13 * hour, start: 6 * day + 20 * hour }
  other = Job { interval: each(hour, 25 * hour, day), length: 20, start: 2 * hour }
  times = slow_collisions(weekly, other).map(((from, _)) => from)
  expect not times.is_empty()
  expect listed_rows(open_jobs(weekly, other), [2, 5]).map(row => (row[0], row[1]))
    == times.map(from => (stamp(from), stamp(from + slow_pattern(weekly, other))))
}

test "random use never breaks the page" {
  set_time_limit(2m)
  open_tab("/").run_random_steps(120)
}
