import test_tabs { open_tab }

with test_tabs

test "neither job gives way at first, and the wait is asked of one that does" {
  tab = open_tab("/")
  expect tab.value("Who gives way") == "neither"
  expect tab.is_disabled("A job that gives way may wait")
  tab.type("Who gives way", "Report")
  expect tab.value("Report may wait") == "0 min" and not tab.is_disabled("Report may wait")
  tab.type("Report may wait, slider", "31")
  expect tab.value("Report may wait") == "35 min"
}
