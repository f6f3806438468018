import test_tabs { css, open_tab }
import ./reader { all_clear, first_verdict, open_with, open_with_longest_names, verdict }

with test_tabs

test "the first screen answers a worked example" {
  tab = open_tab("/")
  expect tab.texts(css(".answer p"))
    == [first_verdict, "The first collision is at 04:38. They meet once in every 6 hours."]
}

test "one job may start just as the other ends" {
  tab = open_tab("/")
  tab.type("Report first starts", "0:44")
  expect verdict(tab) == all_clear
  tab.type("Report first starts", "0:51")
  expect verdict(tab) == "They collide. Start Backup 1 minute later, and they never will."
}

test "runs that can't fit are told how much to lose" {
  tab = open_with(["1h", "12", "0:00"], ["45", "9", "0:20"])
  expect verdict(tab)
    == "They collide, and no start time can part them. Together the runs must be 6 minutes shorter."
}

test "dragging a slider reworks its field and the answer, even over a half-typed entry" {
  tab = open_tab("/")
  tab.type("Backup runs for", "15 m")
  expect tab.value("Backup runs for, slider") == "14"
  tab.type("Backup runs for, slider", "7")
  expect tab.value("Backup runs for") == "8 min"
  expect verdict(tab) == all_clear
}

test "each slider sets its own quantity" {
  tab = open_tab("/")
  tab.type("Report first starts, slider", "44")
  expect tab.value("Report first starts") == "00:44" and verdict(tab) == all_clear
  tab.type("Report repeats every, slider", "23")
  expect tab.value("Report repeats every") == "60 min"
  expect tab.has_text(css(".answer"), "The whole pattern lasts 3 hours")
}

test "an entry that can't be read is explained, and leaves the working as it was" {
  tab = open_tab("/")
  tab.type("Backup repeats every", "2000")
  tab.type("Backup repeats every", "20000")
  expect tab.texts(css(".hint"))
    == ["Write 45 or 1 h 30, from a minute to a week. The working still uses 90 min."]
  expect verdict(tab) == first_verdict
  tab.press("tab")
  expect tab.value("Backup repeats every") == "20000" and tab.count(css(".hint")) == 1
}

test "Enter tidies an entry, and Escape takes one back" {
  tab = open_tab("/")
  tab.type("Backup repeats every", "150")
  tab.press("enter")
  expect tab.value("Backup repeats every") == "2 h 30 min"
  tab.type("Backup repeats every", "7")
  tab.press("escape")
  expect tab.value("Backup repeats every") == "2 h 30 min"
}

test "the sentences can tell the jobs apart whatever they're called" {
  tab = open_tab("/")
  tab.type("Second job's name", " ")
  expect verdict(tab) == "They collide. Start Job B 6 minutes later, and they never will."
  tab.type("Second job's name", "Backup")
  expect verdict(tab) == "They collide. Start Backup B 6 minutes later, and they never will."
}

test "the largest problem, with the longest names, fits a phone" {
  set_time_limit(120s)
  tab = open_with_longest_names("10080,10080,0", "10079,10080,10079")
  tab.resize(360, 800)
  expect tab.has_text(css(".answer"), "They meet 20,159 times in every 70,553 days.")
  expect tab.has_text(css("#article-1"), "That is about 193 years.")
  expect not tab.overflows_horizontally(css("html"))
  tab.press_in(css(".ring.job-a"), "right")
  expect tab.texts(css("tbody td:nth-child(3)"))[0] == "2 min"
}

test "a printed page keeps the jobs and the working, and drops the remedies' buttons" {
  set_time_limit(120s)
  tab = open_tab("/?a=60,12,0,Sync&b=45,9,35,Billing")
  working = css(".answer p, .hub text, .prose > p, .options li > span, .margin, tbody tr")
  (on_screen, buttons) = (tab.texts(working), tab.texts(css(".try")))
  tab.set_printing(true)
  tab.resize(700, 1000)
  expect tab.texts(working) == on_screen and tab.is_visible("Billing first starts")
  expect buttons.has("Try it") and tab.texts(css(".try")).is_empty()
  expect not tab.overflows_horizontally(css("html"))
}

test "every kind of answer fits the paper, whichever way it's turned" {
  set_time_limit(120s)
  (a, b) = each(
    ("60,12,0", "40,8,12"),
    ("90,14,0", "120,10,38"),
    ("60,12,0", "45,9,35"),
    ("10080,10080,0", "10079,10080,10079"),
  )
  tab = open_with_longest_names(a, b)
  tab.set_printing(true)
  for width in [480, 700, 1040] {
    tab.resize(width, 1000)
    expect not tab.overflows_horizontally(css("html"))
  }
}

test "no sentence counts a single minute, hour or day after the word every" {
  set_time_limit(120s)
  tab = open_tab("/?a={each(1, 20, 60, 1440)},1,0,One&b={each(1, 60, 1440)},1,0,Two")
  said = tab.texts(css(".answer, .prose, .margin, figcaption"))
  expect said.any(text => text.contains("every "))
  expect said.filter(text => text.contains("every 1 ") or text.contains("every 1.")) == []
}

test "every figure in a margin is clear of its note, and in line with the rest of its sum" {
  set_time_limit(120s)
  (a, b) = each(
    ("10080,10079,0", "10080,1,10079"),
    ("10080,10079,10001", "10080,1,10079"),
    ("1440,1440,0", "1439,1440,0"),
    ("10080,10080,0", "10079,10080,10079"),
  )
  tab = open_with_longest_names(a, b)
  for width in [320, 700, 1400] {
    tab.resize(width, 800)
    expect not tab.overflows_horizontally(css(".margin, .figure"))
    for article in 4..=6 {
      figures = tab.bounding_boxes(css("#article-{article} .figure"))
      notes = tab.bounding_boxes(css("#article-{article} .term i"))
      edge = figures[0].x + figures[0].width
      expect figures.all(box => (box.x + box.width - edge).abs() < 0.5)
      expect notes.all(box => box.x > edge + 4.0)
    }
  }
}

test "the longest lists of § 7 and the offers fit a phone and the paper, with the longest names" {
  set_time_limit(120s)
  (way, a, b) = each(
    ("b,5000", "10080,10078,0", "10079,1,10079"),
    ("a,10080", "10080,10080,0", "10079,10080,10079"),
    ("a,10080", "10080,1,0", "10079,20,10020"),
    ("neither,0", "10080,5000,0", "10079,5000,10079"),
  )
  tab = open_with_longest_names(a, b, way: way)
  for (width, is_printing) in [(360, false), (480, true), (700, true)] {
    tab.set_printing(is_printing)
    tab.resize(width, 800)
    expect not tab.overflows_horizontally(css("html, .margin, .figure, .setbacks div:has(> table)"))
  }
}
