import test_tabs { BrowserTab, css, open_tab }
import ../dial_reader { band_ends, face }
import ../reader { all_clear, first_verdict, open_with, verdict }

with test_tabs

test "the dial draws both runs, what they share and the suggested delay" {
  tab = open_tab("/")
  expect band_ends(tab, ".job-a .arc", 30) == (0, 14)
  expect band_ends(tab, ".job-b .arc", 30) == (8, 18)
  expect band_ends(tab, ".shared", 30) == (8, 14)
  expect band_ends(tab, ".suggested", 30) == (14, 24)
  expect tab.texts(css(".hub text")) == ["30", "minutes round", "6 shared"]
  expect tab.texts(css(".numeral")) == ["0", "5", "10", "15", "20", "25"]
}

test "arcs that can't fit may overlap twice, and get no suggestion" {
  tab = open_with(["30", "20", "0:25"], ["60", "18", "0:40"])
  expect band_ends(tab, ".job-a .arc", 30) == (25, 15)
  expect tab.count(css(".shared")) == 2 and tab.count(css(".suggested")) == 0
  expect tab.texts(css(".state")) == ["8 shared"]
}

test "dragging an arc reworks the page as it goes, until it's let go" {
  tab = open_tab("/")
  tab.point_at(face(), 97.0, 31.5)  // Minute 9.
  tab.pointer_down()
  tab.point_at(face(), -41.5, 93.2)  // Minute 17.
  expect tab.value("Report first starts") == "00:46" and verdict(tab) == all_clear
  expect band_ends(tab, ".job-b .arc", 30) == (16, 26) and tab.count(css(".shared")) == 0
  tab.pointer_up()
  tab.point_at(face(), -100.0, 0.0)
  expect tab.value("Report first starts") == "00:46"
}

test "Escape puts a dragged arc back" {
  tab = open_tab("/")
  tab.point_at(face(), 0.0, 140.0)  // Minute 15.
  tab.pointer_down()
  tab.point_at(face(), 121.2, 70.0)  // Minute 10.
  expect tab.value("Backup first starts") == "01:25"
  tab.press("escape")
  tab.point_at(face(), 140.0, 0.0)
  tab.pointer_up()
  expect tab.value("Backup first starts") == "00:00"
}

test "a second finger is ignored, and a canceled touch changes nothing" {
  tab = open_tab("/")
  tab.finger_down(face(), 97.0, 31.5)
  tab.finger_down(face(), 140.0, 0.0, finger: 2)
  tab.finger_move(face(), 0.0, -140.0, finger: 2)
  tab.finger_up(finger: 2)
  tab.finger_move(face(), -41.5, 93.2)
  expect tab.value("Backup first starts") == "00:00" and verdict(tab) == all_clear
  tab.cancel_touch()
  expect verdict(tab) == first_verdict
}

test "the arrow keys move an arc a minute at a time" {
  tab = open_tab("/")
  for _ in 0..5 { tab.press_in("Arc of Report", "right") }

  expect tab.texts(css(".state")) == ["1 shared"]
  tab.press_in("Arc of Backup", "left")
  expect tab.texts(css(".state")) == ["all clear"]
}

test "Page Up and Page Down move an arc ten minutes, even over the end of the week" {
  tab = open_with(["1 day", "30", "0:00"], ["1 week", "5", "day 7, 23:55"])
  expect verdict(tab) == all_clear
  tab.press_in("Arc of Report", "PageUp")
  expect tab.value("Report first starts") == "00:05" and tab.texts(css(".state")) == ["5 shared"]
  tab.press_in("Arc of Report", "PageDown")
  expect tab.value("Report first starts") == "day 7, 23:55" and verdict(tab) == all_clear
}

test "dragging an arc reworks who is skipped as it goes" {
  tab = open_tab("/?way=b,0&a=1440,90,120,Backup&b=15,2,14,Sync")
  tab.point_at(face(), 0.0, -102.0)  // Minute 0.
  tab.pointer_down()
  tab.point_at(face(), 41.5, -93.2)  // Minute 1.
  expect tab.value("Sync first starts") == "00:15"
    and tab.has_text(css(".answer"), ": 6 are skipped")
  expect tab.texts(css("#article-7 td:nth-child(2)")) == ["02:00 to 03:15"]
}

test "the caption speaks of red and of dashes only if the dial has them" {
  (title, rest) = each(
    (
      "Quiet until dawn",
      "Backup is the outer, Report the inner. Red is where they meet. "
        + "The dashes show the delay that parts them.",
    ),
    ("No room for both", "Sync is the outer, Billing the inner. Red is where they meet."),
    ("A close shave", "Import is the outer, Reindex the inner."),
  )
  tab = open_tab("/")
  tab.click(title)
  expect tab.texts(css(".dial figcaption")) == ["Drag either arc. {rest}"]
}

test "an arrow key with Ctrl is left to the browser" {
  tab = open_tab("/")
  tab.press_in("Arc of Report", "ctrl+up")
  expect tab.value("Report first starts") == "00:38"
  tab.press("up")
  expect tab.value("Report first starts") == "00:39"
}
