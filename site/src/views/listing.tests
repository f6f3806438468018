import test_tabs { css, open_tab }
import ../reader { amounts, figures, listed_rows, open_jobs, open_with, sentences, verdict }
import ../rules/job { Job, day }
import ../rules/model { slow_collisions }

with test_tabs

test "each collision is listed, and they add up to what the dial shares" {
  tab = open_with(["30", "20", "0:25"], ["60", "18", "23:40"])
  expect tab.texts(css("tbody tr")) == ["1 23:40 5 min day 2, 00:40", "2 23:55 3 min day 2, 00:55"]
  expect figures(tab, 6) == ["8 minutes in the list", "8 shared on the dial"]
  expect tab.attribute(css("tbody tr:first-child .bars-a"), "d") == "M0 1h20v4h-20z"
  expect tab.attribute(css("tbody tr:first-child .bars-b"), "d") == "M15 5h18v4h-18z"
  expect tab.attribute(css("tbody tr:first-child .bars-both"), "d") == "M15 0h5v10h-5z"
}

test "the margin says why the totals differ, if a run is longer than the dial" {
  tab = open_tab("/")
  tab.click(css("nav a", text: "Giving way"))
  expect figures(tab, 6) == ["12 minutes in the list", "2 shared on the dial"]
  expect tab.texts(css("#article-6 .margin > i"))
    == ["A run that is longer than the dial passes the same minutes more than once."]
}

test "jobs that are clear have no list" {
  tab = open_tab("/")
  expect tab.texts(css("tbody tr")) == ["1 04:38 6 min 10:38"]
  tab.type("Report first starts", "0:44")
  expect tab.count(css("tbody tr")) == 0
  expect sentences(tab, 6) == ["Go through the whole pattern, run by run. There are none."]
}

test "a long list has pages, and one that shrinks isn't left on an empty page" {
  tab = open_with(["10", "1", "0:00"], ["1 day", "2h", "1:00"])
  expect tab.texts(css("tbody tr")).size == 10
  tab.click("Next page")
  expect tab.texts(css("tbody tr"))
    == ["11 02:40 1 min day 2, 02:40", "12 02:50 1 min day 2, 02:50"]
  tab.type("Report runs for", "5")
  expect tab.texts(css("tbody tr")) == ["1 01:00 1 min day 2, 01:00"]
  tab.type("Report runs for", "2h")
  expect tab.texts(css("tbody tr")).size == 10
}

test "a page can hold more rows" {
  tab = open_with(["10", "1", "0:00"], ["1 day", "2h", "1:00"])
  tab.type("Rows per page", "25")
  expect tab.texts(css("tbody tr")).size == 12
}

test "choosing more rows doesn't take the choice away" {
  tab = open_with(["10", "1", "0:00"], ["1 day", "2h", "1:00"])
  tab.type("Rows per page", "25")
  expect tab.is_visible("Rows per page")
}

test "at any size of page, a list can be read to its end and put back to ten rows" {
  set_time_limit(2m)
  (size, count) = (each(25, 50, 100), each(11, 25, 26, 100, 101))
  tab = open_tab("/?a=10,1,0,One&b=1440,{10 * count},0,Two")
  tab.type("Rows per page", "{size}")
  expect listed_rows(tab, [1]).map(row => row[0]) == List.filled_by(count, at => "{at + 1}")
  tab.type("Rows per page", "10")
  expect tab.texts(css("tbody tr")).size <= 10
}

test "a printed list has every row, and the screen keeps its page" {
  set_time_limit(2m)
  tab = open_tab("/?a=1440,120,120,Backup&b=10,2,0,Sync")
  expect verdict(tab).ends_with("must be 112 minutes shorter.")
  tab.click("Next page")
  tab.set_printing(true)
  times = tab.texts(css("tbody td:nth-child(2)"))
  expect times.size == 12 and times[0] == "02:00" and times[11] == "03:50"
  tab.set_printing(false)
  expect tab.texts(css("tbody td:nth-child(1)")) == ["11", "12"]
}

test "a printed list stops at 100 rows, and accounts for the rest" {
  set_time_limit(2m)
  tab = open_tab("/?a=1440,600,0,Backup&b=5,1,0,Sync")
  expect tab.texts(css(".left-out")).is_empty()
  tab.set_printing(true)
  times = tab.texts(css("tbody td:nth-child(2)"))
  expect times.size == 100 and times[99] == "08:15"
  expect tab.texts(css(".left-out")) == ["20 more are left out, with 20 minutes of the list's 120."]
}

test "the paper accounts for every collision and every minute, whatever the screen shows" {
  set_time_limit(5m)
  (count, size) = (each(1, 10, 11, 26, 99, 100, 101, 144), each(10, 25, 100))

  // The first collision and the last are shorter than the rest.
  a = Job { interval: 10, length: 4, start: 0 }
  b = Job { interval: day, length: 10 * count - 9, start: 1 }
  expected = slow_collisions(a, b)
  expect expected.size == count

  tab = open_jobs(a, b)
  if count > 10 { tab.type("Rows per page", "{size}") }
  if count > size { tab.click("Next page") }
  on_screen = tab.texts(css("#article-6"))

  tab.set_printing(true)
  printed = expected[..min(count, 100)]
  var lines: List<Text> = ["No. Begins Lasts The two runs Again at"]
  for at, (from, to) in printed {
    lines.push("{at + 1} {words.stamp(from)} {to - from} min {words.stamp(from + day)}")
  }

  total = amounts(tab, 6)[0]
  unprinted = expected[printed.size..].sum(((from, to)) => to - from)
  expect printed.sum(((from, to)) => to - from) + unprinted == total
  if count > 100 {
    verb = if count == 101 { "is" } else { "are" }
    lines.push(
      "{count - 100} more {verb} left out, with {unprinted} minutes of the list's {total}."
    )
  }

  expect tab.texts(css("#article-6 .plate")) == [lines.join(" ")]
  expect tab.texts(css("#article-6 button, #article-6 select")).is_empty()
  tab.set_printing(false)
  expect tab.texts(css("#article-6")) == on_screen
}

test "a total of nine digits stands clear of its note" {
  set_time_limit(2m)
  tab = open_tab("/?a=10080,10080,0,One&b=10079,10080,10079,Two")
  tab.resize(each(1400, 360), 800)
  expect figures(tab, 6)[0] == "101,606,400 minutes in the list"
  expect not tab.overflows_horizontally(css("#article-6 .figure"))
}
