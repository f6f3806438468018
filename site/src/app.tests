import test_tabs { css, open_tab }
import ./reader { all_clear, first_verdict, open_with, verdict }

with test_tabs

test "the first screen answers a worked example" {
  tab = open_tab("/")
  expect tab.texts(css(".answer p"))
    == [first_verdict, "The first collision is at 04:38. They meet once in every 6 hours."]
}

test "one job may start just as the other ends" {
  tab = open_tab("/")
  tab.type("Report first starts", "0:44")
  expect verdict(tab) == all_clear
  tab.type("Report first starts", "0:51")
  expect verdict(tab) == "They collide. Start Backup 1 minute later, and they never will."
}

test "runs that can't fit are told how much to lose" {
  tab = open_with(["1h", "12", "0:00"], ["45", "9", "0:20"])
  expect verdict(tab)
    == "They collide, and no start time can part them. Together the runs must be 6 minutes shorter."
}
