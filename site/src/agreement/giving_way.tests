// Reads back the offers and § 7 for generated jobs, and compares them with a walk through their
// minutes.
import test_tabs { BrowserTab, css }
import ../reader {
  all_clear, amounts, job_in_fields, listed_rows, open_jobs, open_way, put_back, sentences, verdict,
}
import ../rules/giving_way/fate { GivingWay }
import ../rules/giving_way/way_model {
  SmallWay, slow_best_delay, slow_delayed, slow_longest_between_starts, slow_rows, slow_toll,
}
import ../rules/job { Job, day, hour, week }
import ../rules/model { SmallJobs, slow_collisions, slow_delay, slow_pattern }
import ../rules/schedule { Side }
import ../text/words { counted, minutes, short_span, stamp }

with test_tabs

fn check_fates(tab: BrowserTab, way: GivingWay) {
  (toll, runs) = (slow_toll(way), slow_pattern(way.job, way.other) / way.job.interval)
  expect amounts(tab, 7) == [toll.on_time, toll.held, toll.skipped, runs, toll.waited]
  expect (verdict(tab) == all_clear) == (toll.on_time == runs)
  expect verdict(tab).contains("would never run") == (toll.skipped == runs)
  expect verdict(tab).contains("never collide") == (toll.skipped < runs)
  expect sentences(tab, 7)[1].ends_with(
    if slow_longest_between_starts(way) is some(longest) {
      "is {minutes(longest)}."
    } else {
      "once both have begun."
    }
  )
}

fn check_rows(tab: BrowserTab, way: GivingWay) {
  (expected, whole) = (slow_rows(way), slow_pattern(way.job, way.other))
  rows = listed_rows(tab, [2, 3, 4], article: 7)
  expect rows.size == expected.size
  for at, row in expected {
    (first, last) = (row.due[0], row.due[row.due.size - 1])
    due = if first == last { stamp(first) } else { "{stamp(first)} to {stamp(last)}" }
    fate = if row.wait is some(wait) {
      "held {short_span(wait)}, until {stamp(first + wait)}"
    } else {
      "{counted(row.due.size, "run")} skipped"
    }

    expect rows[at] == [due, fate, stamp(first + whole)]
  }

  // § 6 still has the collisions as they're due, and each begins in a listed run or its repeat.
  begun = slow_collisions(way.job, way.other).map(((from, _)) => from)
  expect listed_rows(tab, [2]).map(row => row[0]) == begun.map(stamp)
  listed = expected.flat_map(row => row.due)
  expect begun.all(time => listed.any(due => due <= time and (time - due) % whole < way.job.length))
}

fn check_way(way: GivingWay, giver: Side) {
  tab = open_way(way, giver)
  check_fates(tab, way)
  check_rows(tab, way)

  delay = slow_best_delay(way)
  expect sentences(tab, 7)[2].ends_with("already best.") == (delay == 0)
  expect tab.is_visible("Try the best delay") == (delay > 0)
  if delay == 0 { return }

  after = slow_delayed(way, delay)
  left = slow_toll(after)
  expect sentences(tab, 7)[2].starts_with("Its best delay is {minutes(delay)},")
  expect sentences(tab, 7)[2]
    .contains("leaves {left.skipped} skipped and {minutes(left.waited)} waited.")
  tab.click("Try the best delay")
  expect job_in_fields(tab, "Giver") == after.job and job_in_fields(tab, "Other") == way.other
  check_fates(tab, after)
  put_back(tab, part: "#article-7")
  expect job_in_fields(tab, "Giver") == way.job
}

test "§ 7 agrees with the answer and § 6, and its button does as it says" (
  small: SmallWay,
  giver: Side,
  is_late: Bool,
) {
  set_time_limit(10m)
  var way = small.way()
  if is_late { way.job.start = week - 1 - way.job.start % way.job.interval }
  check_way(way, giver)
}

test "§ 7 is right about daily and weekly jobs" {
  set_time_limit(5m)
  weekly = Job { interval: week, length: 13 * hour, start: 6 * day + 20 * hour }
  (job, other) = each(
    (Job { interval: hour, length: 20, start: 50 }, weekly),
    (Job { interval: 25 * hour, length: 20, start: 2 * hour }, weekly),
    (weekly, Job { interval: day, length: 90, start: 2 * hour }),
  )
  check_way(GivingWay { job, other, wait: each(0, 5 * hour, week) }, :a)
}

test "each offer does as it says, and the answer takes the smaller share" (small: SmallJobs) {
  set_time_limit(10m)
  (a, b) = small.jobs()
  tab = open_jobs(a, b)
  var expected = List<(Text, Int)>()
  for (side, name, job, other) in [(Side.a, "One", a, b), (Side.b, "Two", b, a)] {
    entered = GivingWay { job, other, wait: 0 }
    delay = slow_best_delay(entered)
    after = slow_delayed(entered, delay)
    (skipped, runs) = (slow_toll(after).skipped, slow_pattern(a, b) / job.interval)
    if slow_delay(a, b) is not none or skipped == runs { continue }

    // A job's share of a pattern goes by the runs that it skips, times its interval.
    start = if delay == 0 { "with no delay" } else { "and start {minutes(delay)} later" }
    worded = "{name} give way {start}, skipping {skipped} of its {runs} runs in a pattern."
    expected.push((worded, skipped * job.interval))

    tab.click(css("#offer-{side.name} + button"))
    expect job_in_fields(tab, name) == after.job and tab.value("{name} may wait") == "0 min"
    check_fates(tab, after)
    put_back(tab, part: "#article-5")
    expect job_in_fields(tab, name) == job and tab.value("Who gives way") == "neither"
  }

  expect tab.texts(css(".offers span")) == expected.map(((worded, _)) => "Let {worded}")
  least = expected.reversed().sorted_by(((_, share)) => share).first()
  expect tab.texts(css("#best-offer")).first() == least.map(((worded, _)) => "Or let {worded}")
}
