// What the page tests do as its reader.
import test_tabs { BrowserTab, css, open_tab }

// Opens the page, and types each job's interval, length and first start.
pub fn open_with(backup: [Str], report: [Str]) -> BrowserTab {
  tab = open_tab("/")
  for at, label in ["repeats every", "runs for", "first starts"] {
    tab.type("Backup {label}", backup[at])
    tab.type("Report {label}", report[at])
  }

  tab
}

pub fn verdict(tab: BrowserTab) -> Text { tab.texts(css(".verdict")).join("") }

pub const all_clear = "They never collide. Leave both start times just as they are."
pub const first_verdict = "They collide. Start Report 6 minutes later, and they never will."

pub fn sentences(tab: BrowserTab, article: Int) -> List<Text> {
  tab.texts(css("#article-{article} .prose > p"))
}

pub fn figures(tab: BrowserTab, article: Int) -> List<Text> {
  tab.texts(css("#article-{article} .equation, #article-{article} .term"))
}
