// Compares the dial, §§ 1 to 3 and § 6 with a walk through the jobs' minutes.
import test_tabs { BrowserTab, css }
import ../dial_reader { band_minutes }
import ../reader { figures, listed_rows, sentences }
import ../rules/job { Job }
import ../rules/model {
  folded, running_minutes, shared_minutes, slow_collisions, slow_pattern, slow_turn,
}
import ../text/words { minutes, moment, period, stamp }

pub fn check_dial(tab: BrowserTab, a: Job, b: Job) {
  dial = slow_turn(a, b)
  expect band_minutes(tab, ".job-a .arc", dial).sorted() == folded(running_minutes(a), dial)
  expect band_minutes(tab, ".job-b .arc", dial).sorted() == folded(running_minutes(b), dial)

  shared = folded(shared_minutes(a, b), dial)
  red = band_minutes(tab, ".ring + .shared", dial) + band_minutes(tab, ".shared + .shared", dial)
  expect red.sorted() == shared and (tab.count(css(".shared")) == 0) == shared.is_empty()

  state = if shared.is_empty() { "all clear" } else { "{shared.size.with_commas()} shared" }
  expect tab.texts(css(".hub .turn, .hub .state")) == [dial.with_commas(), state]
}

pub fn check_working(tab: BrowserTab, a: Job, b: Job) {
  (whole, dial) = (slow_pattern(a, b), slow_turn(a, b))
  expect sentences(tab, 1)[1] == "So the whole pattern repeats every {period(words.span(whole))}."
  expect sentences(tab, 2)[0].contains("divides both intervals is {minutes(dial)}.")

  placing = sentences(tab, 3)
  for at, job in [a, b] {
    last_minute = (job.start + job.length - 1) % dial
    expect placing[at].contains("is minute {(job.start % dial).with_commas()} of the dial.")
    if job.length >= dial {
      expect placing[at].contains("goes all the way round.")
    } else {
      expect placing[at].contains("ends at {(last_minute + 1).with_commas()}.")
      expect placing[at].contains("passes the top") == (last_minute < job.start % dial)
    }

    expect placing[at].contains("Take care") == (job.length > job.interval)
  }

  expect placing[2].ends_with("So the jobs collide.") != shared_minutes(a, b).is_empty()
}

pub fn check_list(tab: BrowserTab, a: Job, b: Job) {
  (expected, whole) = (slow_collisions(a, b), words.span(slow_pattern(a, b)))
  summary = if expected.first() is some((from, _)) {
    "The first collision is at {moment(from)}. They meet {words.times(expected.size)} in every {period(whole)}."
  } else {
    "The whole pattern lasts {whole}, and is clear throughout."
  }

  expect tab.texts(css(".answer p"))[1] == summary

  rows = listed_rows(tab, [1, 2, 3])
  expect rows.size == expected.size
  for at, (from, to) in expected {
    expect rows[at] == ["{at + 1}", stamp(from), words.short_span(to - from)]
  }

  in_list = expected.sum(((from, to)) => to - from)
  on_dial = folded(shared_minutes(a, b), slow_turn(a, b)).size
  expect figures(tab, 6)
    == ["{in_list.with_commas()} minutes in the list", "{on_dial.with_commas()} shared on the dial"]
  expect tab.has_text(css("#article-6"), "The two agree") == (in_list == on_dial)
}
