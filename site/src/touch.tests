// What a finger does on a phone, where the sliders and the dial lie on the way to the answer.
import test_tabs { BrowserTab, css, open_blank_tab }
import ./reader { first_verdict, verdict }

with test_tabs

fn open_on_phone(address: Str) -> BrowserTab {
  tab = open_blank_tab()
  tab.add_touch_screen()
  tab.resize(390, 800)
  tab.visit(address)
  tab
}

fn face() -> Text { css(".dial svg") }

fn scrolled(tab: BrowserTab) -> F64 { -tab.bounding_box(css("html")).y }

// Returns whether the page scrolled.
fn swipe(tab: BrowserTab, target: Str, from: (F64, F64), by: (F64, F64)) -> Bool {
  tab.finger_down(target, from.0, from.1)
  before = scrolled(tab)
  tab.finger_move(target, from.0 + by.0, from.1 + by.1)
  tab.finger_up()
  scrolled(tab) != before
}

// A point of a slider, at a share of the way from its first stop to its last.
fn along(tab: BrowserTab, slider: Str, share: F64) -> (F64, F64) {
  (8.0 + share * (tab.bounding_box(slider).width - 16.0), 12.0)
}

fn knob_of(tab: BrowserTab, slider: Str) -> (F64, F64) {
  last = tab.attribute(slider, "max")?.to_float() else panic("a slider has an end")
  along(tab, slider, (tab.value(slider).to_float() else panic("a slider has a place")) / last)
}

const run_slider = "Backup runs for, slider"

test "a swipe up from a slider's line scrolls, and changes no figure" {
  tab = open_on_phone("/")
  expect swipe(tab, run_slider, (137.0, 12.0), (0.0, -200.0))
  expect tab.value("Backup runs for") == "14 min" and verdict(tab) == first_verdict
  expect tab.value(run_slider) == "13"
}

test "a swipe up from a knob between two stops keeps its figure, and a drag sideways changes it" {
  tab = open_on_phone("/")
  tab.type("Backup runs for", "61")
  tab.press("enter")
  (x, y) = knob_of(tab, run_slider)
  expect swipe(tab, run_slider, (x + each(0.0, 6.0), y), (0.0, -200.0))
  expect tab.value("Backup runs for") == "61 min"

  tab.finger_down(run_slider, x, y)
  tab.finger_move(run_slider, along(tab, run_slider, 0.0).0, y)
  expect tab.value("Backup runs for") == "1 min"
  tab.finger_up()
  expect tab.value("Backup runs for") == "1 min"
}

test "a swipe up from the bare outer ring or the dial's middle scrolls, and changes no start" {
  tab = open_on_phone("/")
  expect swipe(tab, face(), each((-143.5, -42.0), (0.0, 0.0)), (0.0, -270.0))
  expect tab.value("Backup first starts") == "00:00" and tab.value("Report first starts") == "00:38"
}

test "a finger drags an arc by its knob, and the page doesn't scroll" {
  tab = open_on_phone("/")
  expect not swipe(tab, face(), (41.5, 93.2), (-117.3, -24.9))  // From minute 13 to minute 19.
  expect tab.value("Report first starts") == "00:44"
}
