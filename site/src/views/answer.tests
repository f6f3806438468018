import test_tabs { css, open_tab }
import ../reader { all_clear, neither_helps, note, open_sync, put_back, sentences, verdict }
import ../rules/job { Job }
import ../rules/model { Early, Few }

with test_tabs

test "on a dial of one minute the answer is a new interval, and in a tie the second job's" {
  tab = open_tab("/")
  tab.click("The slow drift")
  expect verdict(tab) == "{neither_helps} Run Cleanup every 60 minutes, and no delay is needed."
  tab.click(css(".answer > .try"))
  expect verdict(tab) == all_clear
  expect note(tab) == ["Cleanup now repeats every 60 minutes, not 61."]
  put_back(tab)
  expect tab.value("Cleanup repeats every") == "61 min"
  expect sentences(tab, 4)[1].contains("They are 9 minutes too long.")
}

test "the answer takes the interval that changes less, with the delay that it needs" {
  tab = open_tab("/?a=61,3,0,Export&b=45,3,0,Cleanup")
  options = tab.texts(css(".intervals span"))
  expect options[0].starts_with("Run Export every 60 minutes")
  expect options[1].starts_with("Run Cleanup every 61 minutes")
  expect verdict(tab)
    == "{neither_helps} Run Export every 60 minutes, and start Cleanup 3 minutes later."
  tab.click(css(".answer > .try"))
  expect verdict(tab) == all_clear
  expect note(tab) == [
    "Export now repeats every 60 minutes, not 61.",
    "Cleanup now first starts at 00:03, not 00:00.",
  ]
}

test "if no interval will do either, the answer and the working say so, and offer nothing" {
  set_time_limit(2m)
  tab = open_tab("/?a=10080,10080,0,One&b=10079,10080,10079,Two")
  expect verdict(tab) == "{neither_helps} No new interval for either job alone will do."
  expect sentences(tab, 5)[0].starts_with("Between them the runs must lose 20,159 minutes.")
  expect sentences(tab, 5)[1] == "No new interval for either job alone will do."
  expect tab.count(css(".answer button, #article-5 button")) == 0
}

test "a pattern of one day comes every day" {
  tab = open_tab("/?a=1440,120,120,Backup&b=10,2,0,Sync")
  expect tab.texts(css(".answer p"))[1].ends_with("They meet 12 times in every day.")
}

test "a job that gives way is told how many runs that costs" {
  tab = open_sync("15,5,5", way: "b,60")
  expect tab.texts(css(".answer.is-clear p")) == [
    "They never collide, so long as Sync gives way.",
    "It has 96 runs in every day: 5 are skipped, and 1 is held.",
  ]
  tab.type("Sync first starts", "00:04")
  expect tab.texts(css(".answer p"))[1]
    == "It has 96 runs in every day: 6 are skipped, and none is held."
}

test "a job that would lose all its runs is warned, and that's no success" {
  tab = open_sync("15,2,165", way: "a,0")
  expect tab.texts(css(".answer:not(.is-clear) p")) == [
    "Take care: by giving way, Backup would never run once both jobs have begun.",
    "It has 1 run in every day: 1 is skipped, and none is held.",
  ]
}

test "jobs that are clear anyway keep their answer and their working" {
  tab = open_tab("/")
  tab.click("A close shave")
  parts = css(".answer, .dial, .article:not(#article-7)")
  before = tab.texts(parts)
  tab.type("Who gives way", "Import")
  expect tab.texts(parts) == before and verdict(tab) == all_clear
}

fn runs_into_itself(name: Str) -> Text {
  "Take care: {name} is still running when its own next run starts."
}

test "the answer warns of a job that runs into itself, though it never collides with the other" {
  tab = open_tab("/?way=a,0&a=15,20,0,A&b=1440,30,150,B")
  expect tab.texts(css(".answer p")) == [
    "They never collide, so long as A gives way.",
    "It has 96 runs in every day: 3 are skipped, and none is held.",
    runs_into_itself("A"),
  ]
  tab.type("Who gives way", "neither")
  expect tab.texts(css(".answer p"))[1..]
    == ["The first collision is at 02:30. They meet 3 times in every day.", runs_into_itself("A")]
  expect tab.is_visible("See what can be done")
  tab.type("A runs for", "15")
  expect not tab.has_text(css(".answer"), "Take care")
}

// Whether any of a job's first minutes has two of its runs going at once.
fn is_ever_doubled(job: Job) -> Bool {
  starts = List.filled_by(20, run => job.start + run * job.interval)
  List
    .filled_by(20, at => job.start + at)
    .any(minute => starts.count(start => start <= minute < start + job.length) > 1)
}

test "whatever the answer is, it and § 3 warn of just the jobs that have two runs going at once" (
  intervals: (Few, Few),
  lengths: (Few, Few),
  start: Early,
  giver: Side?,
  wait: Few,
) {
  set_time_limit(5m)
  a = Job { interval: intervals.0, length: lengths.0, start: 0 }
  b = Job { interval: intervals.1, length: lengths.1, start }
  tab = open_tab(
    "/?way={giver?.name else "neither"},{wait}&a={a.interval},{a.length},0,One&b={b.interval},{b.length},{start},Two"
  )
  doubled = [("One", a), ("Two", b)].filter(((_, job)) => is_ever_doubled(job))
  expect tab.texts(css(".answer p")).filter(text => text.contains("its own next run"))
    == doubled.map(((name, _)) => runs_into_itself(name))
  expect sentences(tab, 3)[..2].map(text => text.contains("its own next run"))
    == [is_ever_doubled(a), is_ever_doubled(b)]
}

test "if both jobs run into themselves, the answer names each" {
  expect open_tab("/?a=1,2,0,One&b=1,3,0,Two").texts(css(".answer p"))[2..]
    == [runs_into_itself("One"), runs_into_itself("Two")]
}
