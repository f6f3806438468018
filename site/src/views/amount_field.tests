import test_tabs { css, open_tab }
import ../reader { first_verdict, verdict }

with test_tabs

test "an entry that can't be read is explained, and leaves the working as it was" {
  tab = open_tab("/")
  tab.type("Backup repeats every", "2000")
  tab.type("Backup repeats every", "20000")
  expect tab.texts(css(".hint"))
    == ["Write 45 or 1 h 30, from a minute to a week. The working still uses 90 min."]
  expect verdict(tab) == first_verdict
  tab.press("tab")
  expect tab.value("Backup repeats every") == "20000" and tab.count(css(".hint")) == 1
}

test "Enter tidies an entry, and Escape takes one back" {
  tab = open_tab("/")
  tab.type("Backup repeats every", "150")
  tab.press("enter")
  expect tab.value("Backup repeats every") == "2 h 30 min"
  tab.type("Backup repeats every", "7")
  tab.press("escape")
  expect tab.value("Backup repeats every") == "2 h 30 min"
}

test "a comma may set off thousands, and nothing else" {
  (typed, kept) =
    each(("1,440", "1 d"), ("1,44", "90 min"), ("1,5", "90 min"), ("10,081", "90 min"))
  tab = open_tab("/")
  tab.type("Backup repeats every", typed)
  expect tab.is_visible(css(".hint")) == (kept == "90 min")
  tab.press(if kept == "90 min" { "escape" } else { "tab" })
  expect tab.value("Backup repeats every") == kept
}

test "a start may be typed as the sentences write it" {
  tab = open_tab("/")
  tab.type("Report first starts", "04:38 on day 2")
  tab.press("tab")
  expect tab.value("Report first starts") == "day 2, 04:38"
}

test "a wait may be from nothing to a week" {
  (typed, kept) = each(("0", "0 min"), ("10,080", "7 d"), ("10,081", "5 min"), ("", "5 min"))
  tab = open_tab("/?way=b,5&a=60,5,0,One&b=60,5,0,Two")
  tab.type("Two may wait", typed)
  expect tab.is_visible(css(".hint")) == (kept == "5 min")
  tab.press(if kept == "5 min" { "escape" } else { "tab" })
  expect tab.value("Two may wait") == kept
}
