import test_tabs { BrowserTab, css, open_tab }
import ../reader {
  all_clear, amounts, figures, note, open_copied_link, open_sync, put_back, sentences, verdict,
}

with test_tabs

const already_best = "No delay would save anything, so its start is already best."

fn longest_is(span: Str) -> Text {
  "The longest time from one of its starts to the next is {span}."
}

fn shown_rows(tab: BrowserTab) -> List<Text> {
  tab.texts(css("#article-7 td")).chunks(4).map(cells => cells.join(" | "))
}

fn open_example(title: Str, giver: Str, wait: Str) -> BrowserTab {
  tab = open_tab("/")
  tab.click(title)
  tab.type("Who gives way", giver)
  tab.type("{giver} may wait", wait)
  tab
}

expect saving(Toll { skipped: 3, waited: 9 }, Toll { skipped: 1, waited: 8 })
  == "2 runs from being skipped, and 1 minute of waiting"

test "a job that's chosen to give way gets a seventh article, which a copied link opens too" {
  tab = open_sync("15,2,14")
  expect tab.count(css("#article-7")) == 0
  tab.type("Who gives way", "Sync")
  expect sentences(tab, 7) == [
    "Sync has 96 runs in a pattern, and 7 would collide with Backup, as in § 6. "
      + "Such a run may not wait, so it is skipped.",
    longest_is("120 minutes"),
    "Its best delay is 1 minute, which saves 1 run from being skipped. "
      + "That leaves 6 skipped and 0 minutes waited. Start it at 00:15 instead of 00:14.",
  ]
  expect figures(tab, 7)
    == ["89 on time", "+ 0 held", "+ 7 skipped", "96 in a pattern", "0 minutes waited"]
  expect tab.count(css("#article-6 tbody tr")) == 7

  other = open_copied_link(tab)
  expect other.texts(css(".answer, .prose, .margin")) == tab.texts(css(".answer, .prose, .margin"))
}

test "a run that's held is explained in § 5, in § 7 and at the foot of the page" {
  tab = open_example("Quiet until dawn", "Report", "10")
  expect sentences(tab, 5)[0]
    == "They would collide if nobody gave way. Here is what it takes for no run to give way."
  expect sentences(tab, 7)[0].contains(
    "Such a run is held until it can go clear, if that is within 10 minutes "
      + "and it ends by the time the next is due."
  )
  expect shown_rows(tab) == ["1 | 04:38 | held 6 min, until 04:44 | 10:38"]
  expect sentences(tab, 7)[1] == longest_is("126 minutes")
  expect tab.texts(css(".real-runs figcaption b")) == ["→"]

  foot = css(".colophon")
  expect tab.has_text(foot, "start on time unless it gives way, and to last")
  tab.type("Who gives way", "neither")
  expect tab.has_text(foot, "start on time, and to last")
}

test "the best delay may save waiting, or spend it on a run" {
  tab = open_sync("15,5,5", way: "b,60")
  expect amounts(tab, 7) == [90, 1, 5, 96, 10] and sentences(tab, 7)[1] == longest_is("100 minutes")
  expect sentences(tab, 7)[2].starts_with(
    "Its best delay is 5 minutes, which saves 5 minutes of waiting. That leaves 5 skipped and 5 minutes waited."
  )
  tab.type("Sync first starts", "00:04")
  expect amounts(tab, 7) == [90, 0, 6, 96, 0]
  expect sentences(tab, 7)[2]
    .contains("saves 1 run from being skipped, for 5 minutes more of waiting.")

  tab.click("Try the best delay")
  expect amounts(tab, 7) == [90, 1, 5, 96, 5] and sentences(tab, 7)[2] == already_best
  expect note(tab) == ["Sync now first starts at 00:10, not 00:04."]
  put_back(tab, part: "#article-7")
  expect tab.value("Sync first starts") == "00:04" and tab.value("Sync may wait") == "60 min"
}

test "the best delay may part the jobs, and then no run needs to give way" {
  (wait, fates, longest) =
    each(("29", [11, 0, 1, 12, 0], "1,200 minutes"), ("30", [11, 1, 0, 12, 30], "630 minutes"))
  tab = open_example("The fourth night", "Vacuum", wait)
  expect amounts(tab, 7) == fates and sentences(tab, 7)[1] == longest_is(longest)
  expect sentences(tab, 7)[2].starts_with("Its best delay is 30 minutes,")
  tab.click("Try the best delay")
  expect verdict(tab) == all_clear and amounts(tab, 7) == [12, 0, 0, 12, 0]
  expect sentences(tab, 7) == [
    "Vacuum is clear of Archive anyway, so no run needs to give way.",
    longest_is("600 minutes"),
    already_best,
  ]
}

test "the best delay stops short of making another run collide" {
  tab = open_example("No room for both", "Billing", "10")
  expect sentences(tab, 7)[2].starts_with(
    "Its best delay is 1 minute, which saves 1 minute of waiting. That leaves 0 skipped and 6 minutes waited."
  )
}

test "a job that would never run has no longest time between starts" {
  tab = open_tab("/?way=b,60&a=60,40,0,One&b=60,25,0,Two")
  expect verdict(tab).contains("Two would never run") and amounts(tab, 7) == [0, 0, 1, 1, 0]
  expect sentences(tab, 7)[1..]
    == ["Every run is skipped, so it would never run once both have begun.", already_best]
}

test "the longest time between starts counts from the job's very first" {
  (wait, sync, report, longest) = each(
    (30, "60,10,0", "60,20,55", "75 minutes"),   // It starts at 00:00, 01:15 and 02:15.
    (30, "60,10,0", "60,20,0", "60 minutes"),    // It starts at 00:20 and 01:20.
    (10, "60,11,0", "90,29,70", "120 minutes"),  // It starts at 00:00, 02:00, 03:09 and 05:00.
    (10, "15,2,14", "1440,90,120", "106 minutes"),
  )
  tab = open_tab("/?way=a,{wait}&a={sync},Sync&b={report},Report")
  expect sentences(tab, 7)[1] == longest_is(longest)
}

test "a job that runs only until the other begins has no longest time either" {
  tab = open_tab("/?way=b,60&a=60,40,180,One&b=60,25,0,Two")
  expect sentences(tab, 7)[1] == "Every run is skipped, so it would never run once both have begun."
}

test "no wait helps a job that's due again as soon as it ends" {
  tab = open_tab("/?way=b,{each(0, 10_080)}&a=10080,600,10079,Archive&b=1,1,0,Poll")
  expect amounts(tab, 7) == [9480, 0, 600, 10_080, 0]
  expect sentences(tab, 7)[1] == longest_is("601 minutes")
}

test "a best delay that passes day 7 is entered as the run before" {
  tab = open_sync("15,2,10079", way: "b,0")
  expect sentences(tab, 7)[2].ends_with(
    "Start it at 00:00 on day 8 instead of 23:59 on day 7. "
      + "That is past day 7, so the page will enter the run before it as the first."
  )
  tab.click("Try the best delay")
  expect tab.value("Sync first starts") == "day 7, 23:45" and amounts(tab, 7)[2] == 6
  expect note(tab, part: "#article-7")[1].starts_with("The delay is to 00:00 on day 8.")
}

test "skipped runs share a row, and a held run has its own" {
  expect shown_rows(open_sync("15,2,14", way: "b,0"))
    == ["1 | 01:59 to 03:29 | 7 runs skipped | day 2, 01:59"]
  expect shown_rows(open_sync("15,5,5", way: "b,60")) == [
    "1 | 02:05 to 03:05 | 5 runs skipped | day 2, 02:05",
    "2 | 03:20 | held 10 min, until 03:30 | day 2, 03:20",
  ]
}

test "each run is listed at its first occurrence, and never as a repeat" {
  tab = open_sync("15,2,165", way: "b,0")
  expect amounts(tab, 7) == [90, 0, 6, 96, 0]
  expect shown_rows(tab) == [
    "1 | 02:45 to 03:15 | 3 runs skipped | day 2, 02:45",
    "2 | day 2, 02:00 to day 2, 02:30 | 3 runs skipped | day 3, 02:00",
  ]
  tab.type("Who gives way", "Backup")
  expect shown_rows(tab) == ["1 | 02:00 | 1 run skipped | day 2, 02:00"]
  expect shown_rows(open_tab("/?way=b,0&a=10080,600,10079,Archive&b=1,1,0,Poll"))
    == ["1 | day 7, 23:59 to day 8, 09:58 | 600 runs skipped | day 14, 23:59"]
}

test "a longer wait turns a skipped run into a held one" {
  (title, giver, wait, row) = each(
    ("The fourth night", "Vacuum", "29", "day 4, 03:00 | 1 run skipped | day 9, 03:00"),
    (
      "The fourth night",
      "Vacuum",
      "30",
      "day 4, 03:00 | held 30 min, until day 4, 03:30 | day 9, 03:00",
    ),
    ("No room for both", "Billing", "0", "02:05 | 1 run skipped | 05:05"),
    ("No room for both", "Billing", "10", "02:05 | held 7 min, until 02:12 | 05:05"),
  )
  expect shown_rows(open_example(title, giver, wait)) == ["1 | {row}"]
}

// Each run of Two comes 2 minutes further into a run of One. So the first 25 of those that collide
// are skipped, and the other 125 wait for 250 minutes, 248 and so on.
const long_list = "/?way=b,250&a=400,300,0,One&b=402,1,0,Two"

test "a long list has its own pages, and one that shrinks isn't left on an empty page" {
  set_time_limit(2m)
  tab = open_tab(long_list)
  tab.click(css("#article-7 [aria-label='Next page']"))
  expect shown_rows(tab).size == 10 and shown_rows(tab)[0].starts_with("11 | ")
  expect tab.texts(css("#article-6 td:first-child"))[0] == "1"
  tab.type("Two may wait", "2")
  expect tab.texts(css("#article-7 td:nth-child(3)"))
    == ["149 runs skipped", "held 2 min, until day 42, 14:20"]
  tab.type("Two may wait", "250")
  expect shown_rows(tab)[0].starts_with("1 | ")
  tab.type("Who gives way", "neither")
  expect shown_rows(tab).is_empty()
}

test "the paper has the choice, the wait and the first 100 rows, and accounts for the rest" {
  set_time_limit(2m)
  tab = open_tab(long_list)
  tab.click(css("#article-7 [aria-label='Next page']"))
  on_screen = shown_rows(tab)
  tab.set_printing(true)
  expect tab.is_visible("Who gives way") and tab.is_visible("Two may wait")
  expect shown_rows(tab).size == 100 and shown_rows(tab)[0].contains("25 runs skipped")
  expect amounts(tab, 7) == [50, 125, 25, 200, 15_750]
  expect tab.texts(css("#article-7 .left-out"))
    == ["26 more are left out, with 0 runs skipped, 26 held and 702 minutes waited."]
  expect tab.texts(css("#article-7 button, #article-7 select")).is_empty()
  tab.set_printing(false)
  expect shown_rows(tab) == on_screen
}

test "the sixth example offers to let the sync give way, which is tried and taken back" {
  tab = open_tab("/")
  tab.click(css("nav a", text: "Giving way"))
  offer = "Sync give way and start 1 minute later, skipping 6 of its 96 runs in a pattern."
  expect verdict(tab).ends_with("77 minutes shorter.")
  expect tab.texts(css("#best-offer, .offers span")) == ["Or let {offer}", "Let {offer}"]

  (place, id) = each((".answer", "best-offer"), ("#article-5", "offer-b"))
  tab.click(css("#{id} + button"))
  expect verdict(tab) == "They never collide, so long as Sync gives way."
  expect note(tab, part: place)
    == ["Sync now gives way, where neither did.", "Sync now first starts at 00:15, not 00:14."]
  expect shown_rows(tab) == ["1 | 02:00 to 03:15 | 6 runs skipped | day 2, 02:00"]
  expect sentences(tab, 7)[1..] == [longest_is("105 minutes"), already_best]
  expect tab.count(css("#best-offer, .offers")) == 0

  put_back(tab, part: place)
  expect tab.value("Sync first starts") == "00:14" and tab.value("Who gives way") == "neither"
}

test "both jobs may be offered, and the answer takes the smaller share" {
  tab = open_tab("/")
  tab.click("No room for both")
  expect tab.texts(css("#best-offer, .offers span")) == [
    "Or let Billing give way with no delay, skipping 1 of its 4 runs in a pattern.",
    "Let Sync give way with no delay, skipping 1 of its 3 runs in a pattern.",
    "Let Billing give way with no delay, skipping 1 of its 4 runs in a pattern.",
  ]
}

test "neither job is offered if each would lose all its runs" {
  expect open_tab("/?a=60,40,0,One&b=60,25,0,Two").count(css("#best-offer, .offers")) == 0
}

test "an offer has no waiting, and putting it back restores a wait from before" {
  tab = open_sync("15,5,10", way: "neither,60")
  tab.click(css("#offer-b + button"))
  expect tab.value("Sync may wait") == "0 min" and amounts(tab, 7) == [90, 0, 6, 96, 0]
  expect note(tab)
    == ["Sync now gives way, where neither did.", "Sync now may wait 0 minutes, not 60."]
  put_back(tab)
  expect tab.value("A job that gives way may wait") == "60 min"
}

test "a double click takes an offer, and presses nothing that moves under it" {
  set_time_limit(2m)
  tab = open_tab("/?a=60,12,0,Sync&b=45,9,35,Billing")
  (id, giver) = each(("best-offer", "b"), ("offer-a", "a"), ("offer-b", "b"))
  tab.double_click(css("#{id} + button"))
  expect tab.address() == "/?way={giver},0&a=60,12,0,Sync&b=45,9,35,Billing&end"
}
