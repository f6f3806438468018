// How the sentences are put, in whichever part of the page they are.
import test_tabs { css, open_tab }
import ./reader { verdict }

with test_tabs

test "the sentences can tell the jobs apart whatever they're called" {
  tab = open_tab("/")
  tab.type("Second job's name", " ")
  expect verdict(tab) == "They collide. Start Job B 6 minutes later, and they never will."
  tab.type("Second job's name", "Backup")
  expect verdict(tab) == "They collide. Start Backup B 6 minutes later, and they never will."
}

test "no sentence counts a single minute, hour or day after the word every" {
  set_time_limit(120s)
  tab = open_tab("/?a={each(1, 20, 60, 1440)},1,0,One&b={each(1, 60, 1440)},1,0,Two")
  said = tab.texts(css(".answer, .prose, .margin, figcaption"))
  expect said.any(text => text.contains("every "))
  expect said.filter(text => text.contains("every 1 ") or text.contains("every 1.")) == []
}
