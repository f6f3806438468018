// Reads the whole page back for generated jobs, and compares it with the slow model in rules/.
import test_tabs { css, open_tab }
import ../reader { all_clear, listed_rows, open_jobs, sentences, verdict }
import ../rules/everyday { EverydayJobs }
import ../rules/job { Job, day, hour, week }
import ../rules/model { SmallJobs, shared_minutes, slow_collisions, slow_delays, slow_pattern }
import ../text/words { stamp }
import ./remedy_checks {
  check_cuts, check_delays, check_intervals, check_leeway, check_round_starts,
}
import ./working_checks { check_dial, check_list, check_working }

with test_tabs

type Ending = clear | delay | delay_past_day_7 | no_room

// Returns how the working ends, so that a test can be sure of having met the case that it's for.
fn check_page(a: Job, b: Job) -> Ending {
  tab = open_jobs(a, b)
  check_dial(tab, a, b)
  check_working(tab, a, b)
  check_list(tab, a, b)

  (delays, is_clear) = (slow_delays([a, b]), shared_minutes(a, b).is_empty())
  expect sentences(tab, 4)[1].starts_with("So the arcs cannot fit.") == delays.is_empty()
  expect (tab.count(css(".suggested")) == 0) == (is_clear or delays.is_empty())
  if is_clear or delays.is_empty() { expect tab.count(css(".rounds")) == 0 }
  if is_clear {
    expect verdict(tab) == all_clear
    check_leeway(tab, [a, b])
    :clear
  } else if delays is [best, other] {
    check_delays(tab, [a, b], best, other)
    check_round_starts(tab, [a, b], delays, "#article-5")
    check_round_starts(tab, [a, b], [best], ".answer")
    if delays.any(delay => [a, b][delay.job].start + delay.minutes >= week) {
      :delay_past_day_7
    } else {
      :delay
    }
  } else {
    check_cuts(tab, [a, b])
    check_intervals(tab, [a, b])
    :no_room
  }
}

test "the dial, the working and the list agree, and every remedy does as it says" (
  small: SmallJobs,
) {
  set_time_limit(10m)
  (a, b) = small.jobs()
  _ = check_page(a, b)
}

test "the page is right about daily and weekly jobs" (everyday: EverydayJobs, wanted: Ending) {
  set_time_limit(10m)
  (a, b) = match wanted {
    :clear => everyday.that_are_clear()
    :delay => everyday.that_need_a_delay()
    :delay_past_day_7 => everyday.that_wait_past_day_7()
    :no_room => everyday.that_cannot_fit()
  }

  // Any delay may happen to pass day 7.
  ending = check_page(a, b)
  expect ending == wanted or (wanted == :delay and ending == :delay_past_day_7)
}

test "the page is right at the ends of the week and of the dial" {
  set_time_limit(2m)
  nightly = Job { interval: day, length: hour, start: 23 * hour }
  weekly = Job { interval: week, length: 2 * hour, start: week - 30 }

  // The weekly job waits until the last minute of day 7, and then until the first of day 8.
  expect check_page(Job { ..nightly, length: 59 }, weekly) == :delay
  expect check_page(nightly, weekly) == :delay_past_day_7

  // Both runs are cut, and then the first job waits past day 7.
  late = Job { interval: 5, length: 5, start: week - 2 }
  expect check_page(late, Job { interval: 90, length: 5, start: 6657 }) == :no_room

  // The longest dial is just filled, and then overfilled by a minute.
  last_minute = Job { interval: week, length: 1, start: week - 1 }
  all_but_one = Job { interval: week, length: week - 1, start: 0 }
  expect check_page(all_but_one, last_minute) == :clear
  expect check_page(Job { ..all_but_one, start: 1 }, last_minute) == :delay_past_day_7
  expect check_page(Job { ..all_but_one, length: week }, last_minute) == :no_room

  // Either job must wait for days, and with longer runs there are three ways to cut them.
  three_days = Job { interval: week, length: 3 * day, start: day }
  expect check_page(three_days, three_days) == :delay
  expect check_page(three_days, Job { ..three_days, length: 5 * day }) == :no_room

  // The shortest dial, in a pattern that lasts 61 weeks.
  expect check_page(Job { interval: 61, length: 5, start: 0 }, last_minute) == :no_room
}

test "the page is right about each answer that a dial of one minute can have" {
  set_time_limit(3m)
  (a, b) = each(
    // Only one job has an interval that will do, and then neither has.
    (Job { interval: 3, length: 2, start: 0 }, Job { interval: 10, length: 2, start: 1 }),
    (Job { interval: 10, length: 2, start: 1 }, Job { interval: 3, length: 2, start: 0 }),
    (Job { interval: 1, length: 1, start: 0 }, Job { interval: 1, length: 1, start: 0 }),

    // The new interval needs a delay that passes day 7.
    (Job { interval: 20, length: 3, start: 19 }, Job { interval: 21, length: 3, start: week - 1 }),

    // A dial of two minutes keeps its cut, though no interval would do.
    (Job { interval: 2, length: 2, start: 0 }, Job { interval: 2, length: 1, start: 0 }),
  )
  expect check_page(a, b) == :no_room
}

test "the page is right about round starts, wherever the marks fall in a narrow gap" {
  set_time_limit(3m)

  // The dial isn't a multiple of five minutes, and the later starts are rounded past day 7.
  start = each(0, week - 5) + each(0..5)
  a = Job { interval: 12, length: 4, start }
  expect check_page(a, Job { interval: 24, length: 6, start }) is :delay | :delay_past_day_7
}

// The simulated browser can't tell whether the last column shows, and Chromium is slower.
test "each row says when its collision comes again" {
  set_time_limit(2m)
  weekly = Job { interval: week, length: 13 * hour, start: 6 * day + 20 * hour }
  other = Job { interval: each(hour, 25 * hour, day), length: 20, start: 2 * hour }
  times = slow_collisions(weekly, other).map(((from, _)) => from)
  expect not times.is_empty()
  expect listed_rows(open_jobs(weekly, other), [2, 5]).map(row => (row[0], row[1]))
    == times.map(from => (stamp(from), stamp(from + slow_pattern(weekly, other))))
}

test "random use never breaks the page" {
  set_time_limit(2m)
  open_tab("/").run_random_steps(120)
}
