// The round starts that § 5 and the answer offer, with answers worked by hand.
import test_tabs { BrowserTab, css, open_tab }
import ../reader {
  all_clear, first_verdict, note, open_with_longest_names, put_back, sentences, verdict,
}

with test_tabs

fn offer(name: Str, time: Str, later: Int) -> Text {
  "For a round time, start {name} at {time}, which is {later} minutes later."
}

fn warning(name: Str, time: Str) -> Text {
  "Do not round the start of {name} up to {time}, or they will collide again."
}

fn in_working(tab: BrowserTab) -> List<Text> { tab.texts(css("#article-5 .rounds li > span")) }

fn in_answer(tab: BrowserTab) -> List<Text> { tab.texts(css(".answer .rounds li > span")) }

const first_offers = [offer("Report", "00:45", 7), offer("Backup", "00:20", 20)]

test "the first example's round start is tried, and undone by Put it back and by Back" {
  tab = open_tab("/")
  expect verdict(tab) == first_verdict and in_working(tab) == first_offers
  expect in_answer(tab) == [offer("Report", "00:45", 7)]
  expect tab.texts(css(".answer button")) == ["Delay Report by 6 minutes", "Try it"]

  button = css(each("#round-b + button", "#best-round-b + button"))
  tab.click(button)
  expect tab.value("Report first starts") == "00:45" and verdict(tab) == all_clear
  expect note(tab) == ["Report now first starts at 00:45, not 00:38."]
  expect sentences(tab, 5) == [
    "Backup may overrun by 1 minute, and still be clear of Report.",
    "Report may overrun by 5 minutes, and still be clear of Backup.",
  ]
  expect tab.count(css(".rounds")) == 0
  put_back(tab)
  expect tab.value("Report first starts") == "00:38"

  tab.click(button)
  tab.back()
  expect tab.value("Report first starts") == "00:38" and verdict(tab) == first_verdict
}

test "starts that are on a mark already get no second offer" {
  tab = open_tab("/")
  tab.click("The fourth night")
  expect sentences(tab, 5)[0].ends_with("Start it at 05:30 instead of 05:00.")
  expect sentences(tab, 5)[1] == "If Archive is to wait instead, it must wait 85 minutes."
  expect tab.count(css(".rounds")) == 0
}

test "only the job that waits longer may have a round start" {
  tab = open_tab("/?a=60,20,0,One&b=60,12,11,Two")
  expect verdict(tab) == "They collide. Start Two 9 minutes later, and they never will."
  expect in_working(tab) == [offer("One", "00:25", 25)] and in_answer(tab) == []
}

test "the smallest delays decide who waits, though the other's round start is nearer" {
  tab = open_tab("/?a=60,16,0,One&b=60,10,3,Two")
  expect verdict(tab) == "They collide. Start Two 13 minutes later, and they never will."
  expect in_working(tab) == [offer("Two", "00:20", 17), offer("One", "00:15", 15)]
  expect in_answer(tab) == [offer("Two", "00:20", 17)]
}

test "a round start may be on the next day" {
  tab = open_tab("/?a=1440,37,1400,One&b=60,10,1425,Two")
  expect tab.is_visible("Delay Two by 12 minutes")
  expect in_working(tab) == [offer("Two", "00:00 on day 2", 15)]
  expect in_answer(tab) == in_working(tab)
}

test "a round start past day 7 is entered as the run before, and the note gives both times" {
  tab = open_tab("/?a=60,17,40,One&b=60,10,10070,Two")
  expect verdict(tab) == "They collide. Start Two 7 minutes later, and they never will."
  expect in_working(tab) == [
    offer("Two", "00:00 on day 8", 10)
      + " That is past day 7, so the page will enter the run before it as the first.",
  ]
  expect in_answer(tab) == in_working(tab)
  tab.click(css(each("#round-b + button", "#best-round-b + button")))
  expect tab.value("Two first starts") == "day 7, 23:00" and verdict(tab) == all_clear
  expect note(tab) == [
    "Two now first starts at 23:00 on day 7, not 23:50 on day 7.",
    "The delay is to 00:00 on day 8. That is past day 7, so the page has entered the run before it.",
  ]
}

test "what's entered for a round start past day 7 may be off the marks" {
  tab = open_tab("/?a=72,17,0,One&b=72,10,10075,Two")
  expect tab.texts(css("#round-b"))[0].starts_with(offer("Two", "00:20 on day 8", 25))
  tab.click(css("#round-b + button"))
  expect tab.value("Two first starts") == "day 7, 23:08" and verdict(tab) == all_clear
  expect note(tab) == [
    "Two now first starts at 23:08 on day 7, not 23:55 on day 7.",
    "The delay is to 00:20 on day 8. That is past day 7, so the page has entered the run before it.",
  ]
}

test "if the run before is past day 7 too, the last run of day 7 is entered" {
  tab = open_tab("/?a=4,2,3,One&b=4,1,10079,Two")
  expect tab.texts(css("#round-b")) == [
    offer("Two", "00:05 on day 8", 6)
      + " That is past day 7, so the page will enter the last run of day 7 as the first.",
  ]
  tab.click(css("#round-b + button"))
  expect tab.value("Two first starts") == "day 7, 23:57" and verdict(tab) == all_clear
  expect note(tab)[1].ends_with("so the page has entered the last run of day 7.")
}

test "a round start leaves the choice and the wait alone" {
  tab = open_tab("/?way=b,10&a=90,14,0,Backup&b=120,10,38,Report")
  expect verdict(tab) == "They never collide, so long as Report gives way."
  expect sentences(tab, 7)[2].starts_with("Its best delay is 6 minutes,")
  expect in_working(tab) == first_offers and in_answer(tab) == []
  tab.click(css("#round-b + button"))
  expect tab.address() == "/?way=b,10&a=90,14,0,Backup&b=120,10,45,Report&end"
}

test "a round start that collides gets a warning, and no button" {
  tab = open_tab("/?a=60,16,0,One&b=60,42,5,Two")
  expect in_working(tab) == [warning("Two", "00:20"), warning("One", "00:50")]
  expect in_answer(tab) == [warning("Two", "00:20")] and tab.count(css(".rounds button")) == 0

  // Two may now end just as One starts, and One's smallest delay is to a mark.
  tab.type("Two runs for", "40")
  expect in_working(tab) == [offer("Two", "00:20", 15)]
  tab.click(css("#round-b + button"))
  expect verdict(tab) == all_clear
}

test "the round starts are reworked as an arc is moved" {
  tab = open_tab("/")
  tab.press_in("Arc of Backup", "right")
  expect in_working(tab) == [offer("Backup", "00:20", 19)] and in_answer(tab) == []
  tab.press_in("Arc of Backup", "right")
  expect in_working(tab) == [offer("Report", "00:50", 12), offer("Backup", "00:20", 18)]
  expect in_answer(tab) == [offer("Report", "00:50", 12)]
}

test "the working doesn't jump as an arc is moved, and the answer's round start comes and goes" {
  set_time_limit(2m)
  tab = open_tab("/?a=60,14,0,Backup&b=60,{each(10, 44)},8,Report")
  tab.resize(each(1400, 900, 700, 390), 800)
  height = tab.bounding_box(css(".answer")).height
  var counts = Set<Int>()
  for _ in 0..8 {
    tab.press_in("Arc of Backup", "left")
    counts.add(in_answer(tab).size)
    expect tab.bounding_box(css(".answer")).height == height
  }

  expect counts.size == 2 and verdict(tab) == all_clear
}

test "a double click tries a round start, and presses nothing that moves under it" {
  set_time_limit(2m)
  tab = open_tab("/")
  tab.double_click(css(each("#round-b + button", "#best-round-b + button")))
  expect tab.address() == "/?a=90,14,0,Backup&b=120,10,45,Report&end"
}

test "round starts and warnings print without buttons, and fit a phone with the longest names" {
  set_time_limit(2m)
  b = each("10080,5000,10079", "10080,5077,10079")
  tab = open_with_longest_names("10080,5003,10079", b)
  tab.resize(360, 800)
  expect not tab.overflows_horizontally(css("html"))

  on_screen = in_answer(tab) + in_working(tab)
  tab.set_printing(true)
  tab.resize(480, 1000)
  expect on_screen.size == 3 and in_answer(tab) + in_working(tab) == on_screen
  expect tab.texts(css(".rounds button")).is_empty() and not tab.overflows_horizontally(css("html"))
}
