import test_tabs { css, open_tab }
import ./dial_reader { band_ends }
import ./reader { all_clear, first_verdict, note, open_with, verdict }

with test_tabs

test "the first screen answers a worked example" {
  tab = open_tab("/")
  expect tab.texts(css(".answer p"))
    == [first_verdict, "The first collision is at 04:38. They meet once in every 6 hours."]
}

test "the example in README.md runs as it's shown" {
  tab = open_with(["1h", "12", "00:00"], ["40", "5", "00:25"])
  expect tab.texts(css(".answer p")) == [
    "They collide. Start Report 7 minutes later, and they never will.",
    "The first collision is at 01:05. They meet once in every 2 hours.",
  ]
  expect band_ends(tab, ".job-a .arc", 20) == (0, 12)
  expect band_ends(tab, ".job-b .arc", 20) == (5, 10) and tab.texts(css(".hub .turn")) == ["20"]
  tab.click(css(".answer button", text: "Delay Report by 7 minutes"))
  expect tab.value("Report first starts") == "00:32" and verdict(tab) == all_clear
  expect note(tab) == ["Report now first starts at 00:32, not 00:25."]
}

test "one job may start just as the other ends" {
  tab = open_tab("/")
  tab.type("Report first starts", "0:44")
  expect verdict(tab) == all_clear
  tab.type("Report first starts", "0:51")
  expect verdict(tab) == "They collide. Start Backup 1 minute later, and they never will."
}

test "runs that can't fit are told how much to lose" {
  tab = open_with(["1h", "12", "0:00"], ["45", "9", "0:20"])
  expect verdict(tab)
    == "They collide, and no start time can part them. Together the runs must be 6 minutes shorter."
}
