// Reads the whole page back for generated jobs, and compares it with a walk through their minutes.
import test_tabs { BrowserTab, css, open_tab }
import ./reader { all_clear, sentences, verdict }
import ./rules/job { Job }
import ./rules/model { SmallJobs, shared_minutes }
import ./text/reading { read_span, read_start }
import ./text/words

with test_tabs

fn open_jobs(a: Job, b: Job) -> BrowserTab {
  open_tab("/?a={a.interval},{a.length},{a.start},One&b={b.interval},{b.length},{b.start},Two")
}

fn job_in_fields(tab: BrowserTab, name: Str) -> Job? {
  Job {
    interval: try read_span(tab.value("{name} repeats every")),
    length: try read_span(tab.value("{name} runs for")),
    start: try read_start(tab.value("{name} first starts")),
  }
}

test "the dial, the working and the list agree, and a remedy stays clear" (small: SmallJobs) {
  set_time_limit(5m)
  (a, b) = small.jobs()
  tab = open_jobs(a, b)
  minutes = shared_minutes(a, b)
  expect (verdict(tab) == all_clear) == minutes.is_empty()
  expect (tab.count(css(".shared")) == 0) == minutes.is_empty()
  expect sentences(tab, 3)[2].ends_with("So the jobs collide.") != minutes.is_empty()

  if minutes.first() is some(first) {
    folded = Set.of(minutes.map(minute => minute % a.interval.gcd(b.interval)))
    expect tab.texts(css(".state")) == ["{folded.size} shared"]
    expect tab.has_text(css(".answer"), "The first collision is at {words.moment(first)}.")
    expect tab.texts(css("tbody td:nth-child(2)"))[0] == words.stamp(first)
  } else {
    expect tab.count(css("tbody tr")) == 0
  }

  buttons = [".answer .try.delay", "#cuts-0 + button", "#intervals-0 + button"]
  for button in buttons.filter(it => tab.count(css(it)) == 1) {
    tab.click(css(button))
    (some(one), some(two)) =
      (job_in_fields(tab, "One"), job_in_fields(tab, "Two")) else panic("a field is unreadable")
    expect shared_minutes(one, two).is_empty() and verdict(tab) == all_clear
    tab.back()
  }
}

test "random use never breaks the page" {
  set_time_limit(2m)
  open_tab("/").run_random_steps(120)
}
