import test_tabs { css, open_tab }
import ../reader { job_in_fields, open_jobs }
import ../rules/job { Job }

with test_tabs

test "from between two stops, an arrow key skips neither" {
  (field, typed, key, expected) = each(
    ("Cleanup repeats every", "61", "left", "60 min"),
    ("Cleanup repeats every", "61", "right", "65 min"),
    ("Cleanup runs for", "2000", "right", "1d 9h 20m"),
    ("Cleanup runs for", "2000", "left", "1 d"),
    ("Cleanup first starts", "1:01", "down", "01:00"),
  )
  tab = open_tab("/")
  tab.click("The slow drift")
  tab.type(field, typed)
  tab.press_in("{field}, slider", key)
  expect tab.value(field) == expected
}

type Arrow = left | down | right | up

test "each arrow key goes to the nearest stop in its direction, if there is one" (
  entered: Job,
  which: Quantity,
  arrow: Arrow,
  has_shift: Bool,
) {
  set_time_limit(5m)
  amount = which.of_job(entered)
  lower = which.field.stops().filter(stop => stop < amount).max() else amount
  higher = which.field.stops().filter(stop => stop > amount).min() else amount
  tab = open_jobs(entered, Job { interval: entered.interval, length: 1, start: 0 })
  tab.press_in(
    "One {which.field.label}, slider",
    "{if has_shift { "shift+" } else { "" }}{arrow.name}",
  )
  expected = if arrow is :right | :up { higher } else { lower }
  expect job_in_fields(tab, "One") == which.set_in(entered, expected)
}

test "a comma may set off thousands, and nothing else" {
  (typed, kept) =
    each(("1,440", "1 d"), ("1,44", "90 min"), ("1,5", "90 min"), ("10,081", "90 min"))
  tab = open_tab("/")
  tab.type("Backup repeats every", typed)
  expect tab.is_visible(css(".hint")) == (kept == "90 min")
  tab.press(if kept == "90 min" { "escape" } else { "tab" })
  expect tab.value("Backup repeats every") == kept
}

test "a start may be typed as the sentences write it" {
  tab = open_tab("/")
  tab.type("Report first starts", "04:38 on day 2")
  tab.press("tab")
  expect tab.value("Report first starts") == "day 2, 04:38"
}

test "neither job gives way at first, and the wait is asked of one that does" {
  tab = open_tab("/")
  expect tab.value("Who gives way") == "neither"
  expect tab.is_disabled("A job that gives way may wait")
  tab.type("Who gives way", "Report")
  expect tab.value("Report may wait") == "0 min" and not tab.is_disabled("Report may wait")
  tab.type("Report may wait, slider", "31")
  expect tab.value("Report may wait") == "35 min"
}

test "a wait may be from nothing to a week" {
  (typed, kept) = each(("0", "0 min"), ("10,080", "7 d"), ("10,081", "5 min"), ("", "5 min"))
  tab = open_tab("/?way=b,5&a=60,5,0,One&b=60,5,0,Two")
  tab.type("Two may wait", typed)
  expect tab.is_visible(css(".hint")) == (kept == "5 min")
  tab.press(if kept == "5 min" { "escape" } else { "tab" })
  expect tab.value("Two may wait") == kept
}

test "the wait's slider skips no stop either" {
  (key, expected) = each(("left", "60 min"), ("right", "65 min"))
  tab = open_tab("/?way=b,61&a=60,5,0,One&b=60,5,0,Two")
  tab.press_in("Two may wait, slider", key)
  expect tab.value("Two may wait") == expected
}
