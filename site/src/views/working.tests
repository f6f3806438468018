import test_tabs { css, open_tab }
import ../reader { figures, open_with, sentences }
import ../rules/job { Minutes }

test "the margin's last divisor is the dial's turn" (first: Minutes, second: Minutes) {
  expect divisions(first, second).last()?.1 == first.gcd(second)
}

test "the first example is worked in words and in figures" with test_tabs {
  tab = open_tab("/")
  expect sentences(tab, 1) == [
    "Backup starts every 90 minutes, and Report every 120. The least number that both divide is 360. "
      + "In that many minutes the one runs 4 times, and the other 3 times.",
    "So the whole pattern repeats every 6 hours.",
  ]
  expect figures(tab, 1) == ["4 × 90 = 360", "3 × 120 = 360"]
  expect sentences(tab, 2)[0].contains("divides both intervals is 30 minutes.")
  expect figures(tab, 2) == ["120 = 1 × 90 + 30", "90 = 3 × 30 + 0"]
  expect sentences(tab, 3) == [
    "Backup first starts at 00:00, which is minute 0 of the dial. Its arc ends at 14.",
    "Report first starts at 00:38, which is minute 8 of the dial. Its arc ends at 18.",
    "The arcs share 6 minutes, from 8 to 14. So the jobs collide.",
  ]
  expect figures(tab, 3) == ["0 = 0 × 30 + 0", "38 = 1 × 30 + 8"]
  expect sentences(tab, 4) == [
    "Laid end to end, the two runs take 24 minutes. The dial holds 30.",
    "So the arcs can fit side by side, with 6 minutes to spare.",
  ]
  expect figures(tab, 4)
    == ["14 Backup", "+ 10 Report", "24 together", "+ 6 to spare", "30 the dial"]
}

test "arcs that fill the dial exactly only touch" with test_tabs {
  tab = open_with(["90", "20", "0:00"], ["120", "10", "0:20"])
  expect sentences(tab, 3)[1].ends_with("Its arc ends at 30.")
  expect sentences(tab, 3)[2].starts_with("The arcs only touch.")
  expect sentences(tab, 4)[1] == "So the arcs can fit side by side, with nothing to spare."
}

test "arcs that are too long are worked out over the top of the dial" with test_tabs {
  tab = open_with(["30", "20", "0:25"], ["60", "18", "day 2, 0:40"])
  expect sentences(tab, 3) == [
    "Backup first starts at 00:25, which is minute 25 of the dial. Its arc passes the top, and ends at 15.",
    "Report first starts at 00:40 on day 2, which is minute 10 of the dial. Its arc ends at 28.",
    "The arcs share 8 minutes, from 10 to 15 and from 25 to 28. So the jobs collide.",
  ]
  expect figures(tab, 4)
    == ["20 Backup", "+ 18 Report", "38 together", "− 30 the dial", "8 too long"]
}

test "a job that outlasts its own interval is pointed out" with test_tabs {
  tab = open_with(["30", "31", "0:00"], ["60", "60", "0:00"])
  expect sentences(tab, 3)[0].ends_with("it is still running when its own next run starts.")
  expect sentences(tab, 3)[1].ends_with("Its arc goes all the way round.")
  expect sentences(tab, 3)[2] == "The arcs share the whole dial. So the jobs collide."
}

test "arcs touch at either end, and lie apart in between" with test_tabs {
  tab = open_tab("/")
  for (start, state) in [("0:44", "only touch"), ("0:47", "lie apart"), ("0:50", "only touch")] {
    tab.type("Report first starts", start)
    expect sentences(tab, 3)[2].starts_with("The arcs {state}.")
  }
}

test "jobs that start every minute are said to" with test_tabs {
  tab = open_with(["1", "1", "0:00"], ["1", "1", "0:00"])
  expect sentences(tab, 1)[0].starts_with("Backup starts every minute, and Report every minute.")
  expect sentences(tab, 6)[0].ends_with("It comes again every minute.")
}

test "while a job gives way, the dial and each article say what would happen, in the same figures"
    with test_tabs {
  tab = open_tab("/?a=60,{each(12, 2)},0,Sync&b=45,9,30,Billing")
  numbers = css(".hub, .article:not(#article-7) .margin, #article-6 td:nth-child(2)")
  before = tab.texts(numbers)
  expect not tab.has_text(css("main"), "would")
  tab.type("Who gives way", "Billing")
  expect tab.texts(numbers) == before

  // If the arcs can fit, § 4 speaks of no collision.
  for part in tab.texts(css(".dial, .article:not(#article-7)")) {
    expect part.contains("if nobody gave way") != part.contains("can fit")
  }

  expect sentences(tab, 3)[2].ends_with("So the jobs would collide if nobody gave way.")
  expect sentences(tab, 6)[0]
    .ends_with("It would have 1 collision if nobody gave way. It would come again every 3 hours.")
}
