// What becomes of a figure that can't be read.
import test_tabs { BrowserTab, css, open_tab }
import ./dial_reader { face }
import ./examples
import ./problem { Problem }
import ./quantity { Quantity }
import ./reader { first_verdict, problem_in, verdict }

with test_tabs

const run = "Backup runs for"

fn hints(tab: BrowserTab) -> List<Text> { tab.texts(css(".hint")) }

fn open_with_bad_run() -> BrowserTab {
  tab = open_tab("/")
  tab.type(run, "1.5h")
  tab.press("tab")
  tab
}

test "text that can't be read stays with its hint when its field is left, until it's corrected" {
  tab = open_with_bad_run()
  tab.type("Backup first starts", "1:30")
  expect tab.value(run) == "1.5h" and tab.attribute(run, "aria-invalid") == "true"
  expect hints(tab)
    == ["Write 45 or 1 h 30, from a minute to a week. The working still uses 14 min."]
  expect verdict(tab) == first_verdict
  tab.type(run, "90")
  expect hints(tab) == [] and verdict(tab).ends_with("the runs must be 70 minutes shorter.")
}

test "Escape gives up text that has stayed" {
  tab = open_with_bad_run()
  expect tab.value(run) == "1.5h"
  tab.press_in(run, "escape")
  expect tab.value(run) == "14 min" and hints(tab) == []
}

test "text that has stayed goes with its figure, and doesn't come back with it" {
  tab = open_with_bad_run()
  expect tab.value(run) == "1.5h"
  tab.click("No room for both")
  expect tab.value("Sync runs for") == "12 min" and hints(tab) == []
  tab.back()
  expect tab.value(run) == "14 min" and hints(tab) == []
}

test "text that has stayed outlasts a change to an example that has the same figure" {
  tab = open_tab("/")
  tab.type("Backup first starts", "2.30")
  tab.press("tab")
  tab.click("No room for both")
  expect tab.value("Sync first starts") == "2.30"
  expect hints(tab) == ["Write 14:30 or day 2, 14:30, up to day 7. The working still uses 00:00."]
}

test "a wait that can't be read stays until its field is disabled" {
  tab = open_tab("/?way=b,10&a=90,14,0,Backup&b=120,10,38,Report")
  tab.type("Report may wait", "soon")
  tab.press("tab")
  expect tab.value("Report may wait") == "soon"
  expect hints(tab) == ["Write 45 or 1 h 30, from 0 to a week. The working still uses 10 min."]
  tab.type("Who gives way", "neither")
  expect tab.value("A job that gives way may wait") == "10 min" and hints(tab) == []
  tab.type("Who gives way", "Report")
  expect tab.value("Report may wait") == "10 min" and hints(tab) == []
}

// A field of each kind, which is found by its group whatever the jobs are called.
table Blank | quantity: Quantity | group: Str {
  interval  | :interval          | ".job.job-a"
  length    | :length            | ".job.job-a"
  start     | :start             | ".job.job-b"
  wait      | :wait              | ".choice"
}

fn Blank.input(self, ending: Str = "") -> Text {
  "{@group} [aria-label$='{@quantity.label}{ending}']"
}

fn Blank.hint(self) -> Text {
  "{@group} .amount:has([aria-label$='{@quantity.label}']) .hint"
}

fn Blank.figure(self, entered: Problem) -> Int {
  match self {
    :interval => entered.schedule.a.interval
    :length => entered.schedule.a.length
    :start => entered.schedule.b.start
    :wait => entered.choice.wait
  }
}

table Typo | text: Str {
  decimal  | "1.5h"
  too_long | "99999"
  blank    | ""
}

type Few = Int where 0 <= it <= 2

type Step =
  | mistype(Blank, Typo)
  | correct(Blank, Few)
  | escape(Blank)
  | enter(Blank)
  | slide(Blank, Few)
  | leave
  | nudge(is_later: Bool)
  | choose(Few)
  | take_example(Few)

// Takes the step if it can be taken, and keeps track of the text that should be `left` in each
// field.
fn Step.take_in(self, tab: BrowserTab, edit left: Map<Blank, Text>) {
  if self is :mistype(blank, _)
        | :correct(blank, _)
        | :escape(blank)
        | :enter(blank)
        | :slide(blank, _)
      and tab.is_disabled(css(blank.input())) {
    return
  }

  before = problem_in(tab)
  match self {
    :mistype(blank, typo) => tab.type(css(blank.input()), typo.text)
    :correct(blank, few) => tab.type(css(blank.input()), blank.quantity.write(14 + few))
    :escape(blank) => tab.press_in(css(blank.input()), "escape")
    :enter(blank) => tab.press_in(css(blank.input()), "enter")
    :slide(blank, few) => tab.type(css(blank.input(ending: ", slider")), "{12 + few}")
    :leave => tab.focus("First job's name")
    :nudge(is_later) => tab.press_in(css(".ring.job-b"), if is_later { "right" } else { "left" })
    :choose(few) => tab.type("Who gives way", ["neither", before.name(:a), before.name(:b)][few])
    :take_example(few) => tab.click(examples.all[few].title)
  }

  after = problem_in(tab)
  left.retain(
    (blank, _) => blank.figure(after) == blank.figure(before)
      and not tab.is_disabled(css(blank.input()))
  )
  if self is :correct(blank, _) | :escape(blank) { _ = left.swap_remove(blank) }
  if self is :mistype(blank, typo) { left[blank] = typo.text }
}

test "each field shows the figure that the working uses, or keeps her text and says which it uses" (
  steps: [Step; 10],
) {
  set_time_limit(2m)
  tab = open_tab("/?way=b,10&a=90,14,0,Backup&b=120,10,38,Report")
  var left = Map<Blank, Text>()
  for step in steps {
    step.take_in(tab, edit left)
    worked = problem_in(tab)
    for blank in Blank.all {
      (field, used) = (css(blank.input()), blank.figure(worked))
      hint = tab.texts(css(blank.hint()))
      expect (tab.attribute(field, "aria-invalid") == "true") == left.has(blank)
      if left.get(blank) is some(text) {
        expect tab.value(field) == text
        expect hint
          == ["{blank.quantity.hint} The working still uses {blank.quantity.write(used)}."]
      } else {
        expect blank.quantity.read(tab.value(field)) == used and hint == []
      }
    }
  }
}

fn covers_nothing(tab: BrowserTab) -> Bool {
  others = tab.bounding_boxes(css(".question :is(label, input, svg)"))
  tab.bounding_boxes(css(".hint")).all(hint => not others.any(other => hint.overlaps(other)))
}

test "hints that stay cover no field, label or slider, on a screen or on paper" {
  set_time_limit(2m)
  tab = open_tab("/?way=b,10&a=90,14,0,Backup&b=120,10,38,Report")
  for label in ["repeats every", "runs for", "first starts"] {
    tab.type("Backup {label}", "soon")
    tab.type("Report {label}", "soon")
  }

  // Paper has the hint of the field that she's still in, too.
  tab.type("Report may wait", "soon")
  tab.set_printing(true)
  expect hints(tab).size == 7 and covers_nothing(tab)
  tab.set_printing(false)

  tab.type(run, "later")
  for width in [320, 390, 700, 1280] {
    tab.resize(width, 800)
    expect hints(tab).size == 7 and covers_nothing(tab)
    expect not tab.overflows_horizontally(css("html"))
  }
}

test "a hint moves nothing while an entry is half typed, nor under the press that leaves it" {
  tab = open_tab("/")
  tab.resize(390, 1400)
  button = css(".answer > .try")
  place = tab.bounding_box(button)
  tab.type(run, "1.5h")
  expect tab.bounding_box(button) == place
  if each(true, false) { tab.tap(button) } else { tab.click(button) }
  expect tab.value("Report first starts") == "00:44"
  expect tab.value(run) == "1.5h" and covers_nothing(tab)
}

test "the dial keeps still under a drag that takes a hint away" {
  tab = open_tab("/")
  tab.resize(1280, 1000)
  tab.type("Report first starts", "soon")
  tab.press("tab")
  place = tab.bounding_box(face())
  expect hints(tab).size == 1
  tab.point_at(face(), 41.5, 93.2)  // Minute 13.
  tab.pointer_down()
  tab.point_at(face(), -75.8, 68.3)  // Minute 19.
  expect tab.value("Report first starts") == "00:44" and hints(tab) == []
  expect tab.bounding_box(face()) == place
  tab.pointer_up()
  expect tab.bounding_box(face()).y < place.y
}
