// What becomes of a figure that can't be read.
import test_tabs { BrowserTab, css, open_tab }
import ./reader { first_verdict, verdict }

with test_tabs

const run = "Backup runs for"

fn hints(tab: BrowserTab) -> List<Text> { tab.texts(css(".hint")) }

fn open_with_bad_run() -> BrowserTab {
  tab = open_tab("/")
  tab.type(run, "1.5h")
  tab.press("tab")
  tab
}

test "text that can't be read stays with its hint when its field is left, until it's corrected" {
  tab = open_with_bad_run()
  tab.type("Backup first starts", "1:30")
  expect tab.value(run) == "1.5h" and tab.attribute(run, "aria-invalid") == "true"
  expect hints(tab)
    == ["Write 45 or 1 h 30, from a minute to a week. The working still uses 14 min."]
  expect verdict(tab) == first_verdict
  tab.type(run, "90")
  expect hints(tab) == [] and verdict(tab).ends_with("the runs must be 70 minutes shorter.")
}

test "Escape gives up text that has stayed" {
  tab = open_with_bad_run()
  expect tab.value(run) == "1.5h"
  tab.press_in(run, "escape")
  expect tab.value(run) == "14 min" and hints(tab) == []
}

test "text that has stayed goes with its figure, and doesn't come back with it" {
  tab = open_with_bad_run()
  expect tab.value(run) == "1.5h"
  tab.click("No room for both")
  expect tab.value("Sync runs for") == "12 min" and hints(tab) == []
  tab.back()
  expect tab.value(run) == "14 min" and hints(tab) == []
}

test "a wait that can't be read stays until its field is disabled" {
  tab = open_tab("/?way=b,10&a=90,14,0,Backup&b=120,10,38,Report")
  tab.type("Report may wait", "soon")
  tab.press("tab")
  expect tab.value("Report may wait") == "soon"
  expect hints(tab) == ["Write 45 or 1 h 30, from 0 to a week. The working still uses 10 min."]
  tab.type("Who gives way", "neither")
  expect tab.value("A job that gives way may wait") == "10 min" and hints(tab) == []
  tab.type("Who gives way", "Report")
  expect tab.value("Report may wait") == "10 min" and hints(tab) == []
}
