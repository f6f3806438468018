import test_tabs { BrowserTab, css, open_tab }
import ../reader { open_with }

with test_tabs

// Where each drawn bar starts, and how long it is.
fn bars(tab: BrowserTab, selector: Str) -> List<(Int, Int)> {
  outline = tab.attribute(css(selector), "d") else panic("bars have an outline")
  outline.split('M').list().filter_map(bar => {
    numbers = bar.replace("h", " ").replace("v", " ")
    [x, _, width, ..] = numbers.split(' ').list() else return none
    some((try x.to_int(), try width.to_int()))
  })
}

test "the overview draws every run of one pattern, and the collision" {
  tab = open_tab("/")
  expect tab.texts(css(".ends span")) == ["00:00", "06:38"]
  expect tab.attribute(css(".overview svg"), "viewBox") == "0 0 398 10"
  expect bars(tab, ".overview .bars-a") == [(0, 14), (90, 14), (180, 14), (270, 14), (360, 14)]
  expect bars(tab, ".overview .bars-b") == [(38, 10), (158, 10), (278, 10)]
  expect bars(tab, ".overview .bars-both") == [(278, 6)]

  // The brace marks the pattern, which is 360 of the 398 minutes.
  expect tab.attribute(css(".brace"), "style") is some(style) and style.contains("90.45")
}

test "the collision is in the same place on its strip as on the stack" {
  tab = open_tab("/")
  expect tab.texts(css(".strips figcaption")) == ["The pattern makes 12 strips of 30 minutes."]
  expect tab.texts(css(".strip:nth-of-type(9)")) == ["04:30"]
  expect bars(tab, ".strip:nth-of-type(9) .bars-both") == [(8, 6)]
  expect bars(tab, ".stacked .bars-both") == [(8, 6)]
  expect bars(tab, ".stacked .bars-b") == [(8, 10)]
  tab.type("Backup first starts", "0:25")
  expect bars(tab, ".stacked .bars-a") == [(25, 14), (-5, 14)]
}

test "a picture of part of the pattern says so" {
  tab = open_with(["100", "5", "0:00"], ["101", "5", "0:20"])
  expect tab.has_text(css(".overview"), "Part of the pattern")
  expect tab.has_text(css(".strips"), "10,100 strips of 1 minute. Here are 14 of them")
}

test "a first run that passes the top of the dial is drawn to its end" {
  tab = open_with(["60", "10", "0:55"], ["60", "20", "0:58"])
  expect bars(tab, ".stacked .bars-both") == [(58, 7), (-2, 7)]
  expect tab.texts(css(".strip")) == ["00:00", "01:00", "stacked"]
  expect bars(tab, ".strip:nth-of-type(1) .bars-both") == [(58, 2)]
  expect bars(tab, ".strip:nth-of-type(2) .bars-both") == [(0, 5), (58, 2)]
}
