import test_tabs { css, open_tab }
import ../reader {
  all_clear, can_put_back, figures, first_verdict, note, open_sync, open_with, put_back, sentences,
  verdict,
}

with test_tabs

test "the smallest delay is worked out, tried and taken back" {
  tab = open_tab("/")
  expect sentences(tab, 5) == [
    "Turn the arc of Report forward until it starts just where Backup ends. "
      + "That takes 6 minutes, and no less will do. Start it at 00:44 instead of 00:38.",
    "If Backup is to wait instead, it must wait 18 minutes.",
  ]
  expect figures(tab, 5) == ["14 Backup ends", "− 8 Report starts", "6 the delay"]
  tab.click(css(".answer > .try"))
  expect verdict(tab) == all_clear and tab.value("Report first starts") == "00:44"
  expect note(tab) == ["Report now first starts at 00:44, not 00:38."]
  expect sentences(tab, 5) == [
    "Backup must not overrun at all, or it may run into Report.",
    "Report may overrun by 6 minutes, and still be clear of Backup.",
  ]
  expect figures(tab, 5)[..3] == ["14 to the other arc", "− 14 Backup", "0 in hand"]
  expect figures(tab, 5)[3..] == ["16 to the other arc", "− 10 Report", "6 in hand"]
  put_back(tab)
  expect verdict(tab) == first_verdict and not can_put_back(tab)
}

test "a remedy can't be taken back over a later change" {
  tab = open_tab("/")
  tab.click("Delay Backup by 18 minutes")
  expect verdict(tab) == all_clear and can_put_back(tab)
  tab.type("Report runs for", "9")
  expect not can_put_back(tab)
}

test "a remedy's note comes back with the figures that it left" {
  tab = open_tab("/")
  tab.click(css(".answer button", text: "Delay Report by 6 minutes"))
  tab.type("Report first starts", "00:50")
  expect note(tab) == []
  tab.type("Report first starts", "00:44")
  expect note(tab) == ["Report now first starts at 00:44, not 00:38."]
  put_back(tab)
  expect tab.value("Report first starts") == "00:38"
}

test "a delay that passes the top of the dial borrows a turn" {
  tab = open_with(["60", "10", "0:55"], ["60", "20", "0:58"])
  expect figures(tab, 5)
    == ["5 Backup ends", "+ 60 borrow a turn", "− 58 Report starts", "7 the delay"]
}

test "an arc that ends at the top has the same end in the sentences and in the sum" {
  tab = open_with(["60", "10", "0:50"], ["60", "20", "0:58"])
  expect sentences(tab, 3)[0].ends_with("Its arc ends at 60.")
  expect figures(tab, 5) == ["60 Backup ends", "− 58 Report starts", "2 the delay"]
}

test "a double click tries a delay once, and doesn't take it back" {
  tab = open_tab("/")
  tab.double_click(css(".answer > .try"))
  expect tab.value("Report first starts") == "00:44"
}

test "a delay past the end of the first week is still clear" {
  tab = open_with(["60", "10", "0:55"], ["60", "20", "day 7, 23:58"])
  expect sentences(tab, 5)[0].contains("Start it at 00:05 on day 8")
  expect sentences(tab, 5)[0].ends_with("will enter the run before it as the first.")
  tab.click(css(".answer > .try"))
  expect verdict(tab) == all_clear and tab.value("Report first starts") == "day 7, 23:05"
}

test "the note of a remedy gives the delayed start, even where it's past day 7" {
  (length, button) = each(("2h", ".answer > .try"), ("1 day", ".cuts li:last-child button"))
  tab = open_with(["1 day", "60", "23:20"], ["1 week", length, "day 7, 23:50"])
  tab.click(css(button))
  expect tab.value("Report first starts") == "00:20"
  expect note(tab).any(text => text.contains("00:20 on day 8"))
}

test "each cut and each new interval does what it says" {
  tab = open_with(["60", "12", "0:00"], ["45", "9", "0:20"])
  expect tab.texts(css(".cuts span, .intervals span")) == [
    "Cut Backup to 8 minutes. Cut Report to 7 minutes. Start Report 3 minutes later.",
    "Cut Backup to 6 minutes. Start Report 1 minute later.",
    "Cut Report to 3 minutes. Start Report 7 minutes later.",
    "Run Backup every 45 minutes, for a dial of 45. No delay is needed.",
    "Run Report every 30 minutes, for a dial of 30. No delay is needed.",
  ]
  for option in ["cuts-0", "cuts-1", "cuts-2", "intervals-0", "intervals-1"] {
    tab.click(css("#{option} + button"))
    expect verdict(tab) == all_clear
    put_back(tab, part: "#article-5")
  }

  tab.click(css("#cuts-2 + button"))
  expect note(tab)
    == ["Report now runs for 3 minutes, not 9.", "Report now first starts at 00:27, not 00:20."]
}

test "§ 5 has the note of an offer that's taken there, and not of § 7's best delay" {
  tab = open_sync("15,2,14")
  tab.click(css("#offer-b + button"))
  expect note(tab, part: "#article-5")[0] == "Sync now gives way, where neither did."
  tab.type("Sync first starts", "00:14")
  tab.click("Try the best delay")
  expect note(tab, part: "#article-7") == ["Sync now first starts at 00:15, not 00:14."]
  expect note(tab, part: "#article-5") == []
}

test "an answer that asks for a cut leads to the ways of making it" {
  tab = open_with(["60", "5", "0:00"], ["62", "5", "0:20"])
  tab.click("See what can be done")
  expect tab.is_focused(css("#article-5")) and tab.count(css(".cuts li")) == 1
}

test "a dial of one minute has no cut to offer" {
  tab = open_with(["60", "5", "0:00"], ["61", "5", "0:20"])
  expect sentences(tab, 5)[0].starts_with("Between them the runs must lose 9 minutes. They would")
  expect tab.count(css(".cuts li")) == 0 and tab.count(css(".intervals li")) == 2
}

test "a delay, a cut and a new interval leave the choice and the wait alone" {
  (length, button) =
    each((2, ".delay:first-child"), (12, "#cuts-0 + button"), (12, "#intervals-1 + button"))
  tab = open_tab("/?way=a,7&a=60,{length},0,One&b=45,9,30,Two&end")
  entered = tab.address()
  tab.click(css(button))
  expect verdict(tab) == all_clear and tab.value("One may wait") == "7 min"
  put_back(tab, part: "#article-5")
  expect tab.address() == entered
}

test "a remedy can't be taken back over a later choice" {
  tab = open_tab("/")
  tab.click("Delay Backup by 18 minutes")
  tab.type("Who gives way", "Report")
  expect not can_put_back(tab)
}
