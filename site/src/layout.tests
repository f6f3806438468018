// How the whole page fits a phone, a wide window and a sheet of paper.
import test_tabs { css, open_tab }
import ./reader { open_with_longest_names }

with test_tabs

test "the largest problem, with the longest names, fits a phone" {
  set_time_limit(120s)
  tab = open_with_longest_names("10080,10080,0", "10079,10080,10079")
  tab.resize(360, 800)
  expect tab.has_text(css(".answer"), "They meet 20,159 times in every 70,553 days.")
  expect tab.has_text(css("#article-1"), "That is about 193 years.")
  expect not tab.overflows_horizontally(css("html"))
  tab.press_in(css(".ring.job-a"), "right")
  expect tab.texts(css("tbody td:nth-child(3)"))[0] == "2 min"
}

test "a printed page keeps the jobs and the working, and drops the remedies' buttons" {
  set_time_limit(120s)
  tab = open_tab("/?a=60,12,0,Sync&b=45,9,35,Billing")
  working = css(".answer p, .hub text, .prose > p, .options li > span, .margin, tbody tr")
  (on_screen, buttons) = (tab.texts(working), tab.texts(css(".try")))
  tab.set_printing(true)
  tab.resize(700, 1000)
  expect tab.texts(working) == on_screen and tab.is_visible("Billing first starts")
  expect buttons.has("Try it") and tab.texts(css(".try")).is_empty()
  expect not tab.overflows_horizontally(css("html"))
}

test "every kind of answer fits the paper, whichever way it's turned" {
  set_time_limit(120s)
  (a, b) = each(
    ("60,12,0", "40,8,12"),
    ("90,14,0", "120,10,38"),
    ("60,12,0", "45,9,35"),
    ("10080,10080,0", "10079,10080,10079"),
  )
  tab = open_with_longest_names(a, b)
  tab.set_printing(true)
  for width in [480, 700, 1040] {
    tab.resize(width, 1000)
    expect not tab.overflows_horizontally(css("html"))
  }
}

test "every figure in a margin is clear of its note, and in line with the rest of its sum" {
  set_time_limit(120s)
  (a, b) = each(
    ("10080,10079,0", "10080,1,10079"),
    ("10080,10079,10001", "10080,1,10079"),
    ("1440,1440,0", "1439,1440,0"),
    ("10080,10080,0", "10079,10080,10079"),
  )
  tab = open_with_longest_names(a, b)
  for width in [320, 700, 1400] {
    tab.resize(width, 800)
    expect not tab.overflows_horizontally(css(".margin, .figure"))
    for article in 4..=6 {
      figures = tab.bounding_boxes(css("#article-{article} .figure"))
      notes = tab.bounding_boxes(css("#article-{article} .term i"))
      edge = figures[0].x + figures[0].width
      expect figures.all(box => (box.x + box.width - edge).abs() < 0.5)
      expect notes.all(box => box.x > edge + 4.0)
    }
  }
}

test "the longest lists of § 7 and the offers fit a phone and the paper, with the longest names" {
  set_time_limit(120s)
  (way, a, b) = each(
    ("b,5000", "10080,10078,0", "10079,1,10079"),
    ("a,10080", "10080,10080,0", "10079,10080,10079"),
    ("a,10080", "10080,1,0", "10079,20,10020"),
    ("neither,0", "10080,5000,0", "10079,5000,10079"),
  )
  tab = open_with_longest_names(a, b, way: way)
  for (width, is_printing) in [(360, false), (480, true), (700, true)] {
    tab.set_printing(is_printing)
    tab.resize(width, 800)
    expect not tab.overflows_horizontally(css("html, .margin, .figure, .setbacks div:has(> table)"))
  }
}
