import test_tabs { css, open_tab }
import ../problem { Problem }
import ../reader { all_clear, job_in_fields, open_jobs, verdict }
import ../rules/job { Job }
import ../rules/schedule { Schedule }

with test_tabs

test "dragging a slider reworks its field and the answer, even over a half-typed entry" {
  tab = open_tab("/")
  tab.type("Backup runs for", "15 m")
  expect tab.value("Backup runs for, slider") == "14"
  tab.type("Backup runs for, slider", "7")
  expect tab.value("Backup runs for") == "8 min"
  expect verdict(tab) == all_clear
}

test "each slider sets its own quantity" {
  tab = open_tab("/")
  tab.type("Report first starts, slider", "44")
  expect tab.value("Report first starts") == "00:44" and verdict(tab) == all_clear
  tab.type("Report repeats every, slider", "23")
  expect tab.value("Report repeats every") == "60 min"
  expect tab.has_text(css(".answer"), "The whole pattern lasts 3 hours")
}

test "from between two stops, an arrow key skips neither" {
  (field, typed, key, expected) = each(
    ("Cleanup repeats every", "61", "left", "60 min"),
    ("Cleanup repeats every", "61", "right", "65 min"),
    ("Cleanup runs for", "2000", "right", "1d 9h 20m"),
    ("Cleanup runs for", "2000", "left", "1 d"),
    ("Cleanup first starts", "1:01", "down", "01:00"),
  )
  tab = open_tab("/")
  tab.click("The slow drift")
  tab.type(field, typed)
  tab.press_in("{field}, slider", key)
  expect tab.value(field) == expected
}

type JobQuantity = Quantity where it != :wait
type Arrow = left | down | right | up

test "each arrow key goes to the nearest stop in its direction, if there is one" (
  job: Job,
  quantity: JobQuantity,
  arrow: Arrow,
  has_shift: Bool,
) {
  set_time_limit(5m)
  schedule = Schedule { a: job, b: Job { interval: job.interval, length: 1, start: 0 } }
  entered = Problem { a_name: "One", b_name: "Two", schedule }
  amount = quantity.amount_in(entered, :a)
  lower = quantity.stops().filter(stop => stop < amount).max() else amount
  higher = quantity.stops().filter(stop => stop > amount).min() else amount
  tab = open_jobs(schedule.a, schedule.b)
  tab.press_in(
    "One {quantity.label}, slider",
    "{if has_shift { "shift+" } else { "" }}{arrow.name}",
  )
  expected = if arrow is :right | :up { higher } else { lower }
  expect job_in_fields(tab, "One") == quantity.set_in(entered, :a, expected).schedule.a
}

test "the wait's slider skips no stop either" {
  (key, expected) = each(("left", "60 min"), ("right", "65 min"))
  tab = open_tab("/?way=b,61&a=60,5,0,One&b=60,5,0,Two")
  tab.press_in("Two may wait, slider", key)
  expect tab.value("Two may wait") == expected
}

test "End and Home take each slider to its last stop and its first" {
  set_time_limit(2m)
  tab = open_tab("/")
  tab.type("Who gives way", "Report")
  fields = ["repeats every", "runs for", "first starts", "may wait"].map(label => "Report {label}")
  for field in fields { tab.press_in("{field}, slider", "end") }

  expect fields.map(field => tab.value(field)) == ["7 d", "1 d", "day 7, 00:00", "7 d"]
  for field in fields { tab.press_in("{field}, slider", "home") }

  expect fields.map(field => tab.value(field)) == ["1 min", "1 min", "00:00", "0 min"]
}
