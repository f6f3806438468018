import test_tabs { css, open_tab }
import ./examples
import ./reader { all_clear, first_verdict, open_copied_link, problem_at, verdict }

// The address is the only place where the reader's work is kept.
test "every problem is read back from its address" (entered: Problem) {
  expect problem_at("{write(entered)}") == entered
}

test "an address that's cut off anywhere never opens as other jobs" (entered: Problem) {
  address = "{write(entered)}"
  for size in 0..address.size {
    if problem_at(address.first_bytes(size)) is some(found) {
      expect found.schedule == entered.schedule and found.choice == entered.choice
    }
  }
}

// Mail and chat take it to belong to the sentence.
test "an address never ends in punctuation" {
  entered = examples.all[0].problem.with_name(:b, each("", "Misc.", "Why?"))
  expect "{write(entered)}".bytes.last() is some('a'..='z' | 'A'..='Z' | '0'..='9')
}

test "a job that's incomplete or out of range isn't read" {
  text = each("", "60,5", "0,5,0,A", "60,0,0,A", "60,5,-1,A", "60,5,10080,A", "x,5,0,A")
  expect read(text, "60,5,0,B") is none and read("60,5,0,B", text) is none
}

test "a link without a choice is written and read as it always was" {
  address = "?a=90,14,0,Backup&b=120,10,38,Report&end"
  expect "{write(examples.all[0].problem)}" == address
  expect problem_at(address)?.choice == Choice { giver: none, wait: 0 }
}

test "a choice that's incomplete or out of range isn't read" {
  jobs = "a=60,5,0,A&b=60,5,0,B"
  expect problem_at("?way=b,10080&{jobs}")?.choice == Choice { giver: Side.b, wait: 10_080 }
  expect problem_at("?way={each("", "b", "b,", ",5", "c,5", "b,-1", "b,10081", "b,5,5")}&{jobs}")
    is none
}

test "a link may have the longest name that a field takes, and no longer" {
  expect read("60,5,0,{"é".repeat(24)}", "60,5,0,B")?.a_name == "é".repeat(24)
  expect read("60,5,0,{"é".repeat(25)}", "60,5,0,B") is none
}

// A browser lets text run past `maxlength` while it's being composed, as Chinese or Japanese is.
// A test's tab can't compose, so this takes the steps that the field's handler does.
test "a name that runs past its limit is cut, and the jobs are kept" {
  entered = examples.all[1].problem
  expect problem_at("{write(entered.with_name(:a, "x".repeat(25)))}")
    == Problem { ..entered, a_name: "x".repeat(24) }
}

test "a name that looks like part of an address changes no figure" with test_tabs {
  name = each("&b=1,1,1,x", "%26b%3D", "%", "#", "?a=1", ",1,2,", "a+b c", "../..", "🌙".repeat(12))
  tab = open_tab("/")
  tab.type("First job's name", name)
  tab.reload()
  expect tab.value("First job's name") == name and verdict(tab) == first_verdict
}

test "the work survives a reload, and a copied link opens it elsewhere" with test_tabs {
  tab = open_tab("/")
  tab.type("Report first starts", "0:44")
  tab.type("First job's name", " R&D, 5% + #é ")
  tab.reload()
  other = open_copied_link(tab)
  expect other.value("First job's name") == " R&D, 5% + #é " and verdict(other) == all_clear
}

test "Back takes back all the nudges of one arc" with test_tabs {
  tab = open_tab("/")
  for _ in 0..6 { tab.press_in("Arc of Report", "right") }

  expect verdict(tab) == all_clear
  tab.back()
  expect verdict(tab) == first_verdict
}

test "Back takes back a remedy, and leaves the entry before it" with test_tabs {
  tab = open_tab("/")
  tab.type("Report runs for", "9")
  tab.click(css(".answer > .try"))
  expect verdict(tab) == all_clear
  tab.back()
  expect verdict(tab) == first_verdict and tab.value("Report runs for") == "9 min"
}

test "a damaged link says so, until something is entered" with test_tabs {
  tab = open_tab("/?a=60,5,0,Sync&b=45,")
  expect tab.count(css(".notice")) == 1 and verdict(tab) == first_verdict
  tab.type("Report runs for", "9")
  expect tab.count(css(".notice")) == 0
}

test "a link that's cut off inside its last figure is damaged" with test_tabs {
  tab = open_tab("/?a=60,10,0,Sync&b=60,20,30")  // It went on with "5,Billing", and they collide.
  expect tab.count(css(".notice")) == 1
}

test "a link that's cut off after its choice is damaged" with test_tabs {
  expect open_tab("/?way=b,6").count(css(".notice")) == 1
}

test "a reload keeps the choice and the wait, and Back takes back each in turn" with test_tabs {
  tab = open_tab("/")
  tab.type("Who gives way", "Backup")
  tab.type("Backup may wait", "1h")
  tab.type("Report runs for", "9")
  tab.type("Who gives way", "neither")
  tab.reload()
  expect tab.value("A job that gives way may wait") == "60 min"
  tab.back()
  expect tab.value("Backup may wait") == "60 min" and tab.value("Report runs for") == "9 min"
  tab.back()
  tab.back()
  expect tab.value("Who gives way") == "a" and tab.value("Backup may wait") == "0 min"
  tab.back()
  expect tab.value("Who gives way") == "neither"
}
