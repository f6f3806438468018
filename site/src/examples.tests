import test_tabs { css, open_tab }
import ./reader { all_clear }

with test_tabs

fn answer_to(title: Str) -> List<Text> {
  tab = open_tab("/")
  tab.type("Backup runs for", "half typed")
  tab.click(title)
  expect tab.texts(css("nav a[aria-current]")) == [title] and tab.count(css(".hint")) == 0
  tab.texts(css(".answer p"))
}

test "each example ends as its title says" {
  expect answer_to("No room for both") == [
    "They collide, and no start time can part them. Together the runs must be 6 minutes shorter.",
    "The first collision is at 02:05. They meet once in every 3 hours.",
  ]
  expect answer_to("A close shave")
    == [all_clear, "The whole pattern lasts 2 hours, and is clear throughout."]
  expect answer_to("The slow drift")[1]
    == "The first collision is at 23:00 on day 2. They meet 9 times in every 2 days 13 hours."
  expect answer_to("The fourth night") == [
    "They collide. Start Vacuum 30 minutes later, and they never will.",
    "The first collision is at 03:00 on day 4. They meet once in every 5 days.",
  ]
  expect answer_to("Giving way") == [
    "They collide, and no start time can part them. Together the runs must be 77 minutes shorter.",
    "The first collision is at 02:00. They meet 7 times in every day.",
  ]
}
