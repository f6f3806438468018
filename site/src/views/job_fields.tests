import test_tabs { open_tab }

with test_tabs

test "from between two stops, an arrow key skips neither" {
  (field, typed, key, expected) = each(
    ("Cleanup repeats every", "61", "left", "60 min"),
    ("Cleanup repeats every", "61", "right", "65 min"),
    ("Cleanup runs for", "2000", "right", "1d 9h 20m"),
    ("Cleanup runs for", "2000", "left", "1 d"),
  )
  tab = open_tab("/")
  tab.click("The slow drift")
  tab.type(field, typed)
  tab.press_in("{field}, slider", key)
  expect tab.value(field) == expected
}
