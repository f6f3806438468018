// What a finger does on a phone, where the sliders and the dial lie on the way to the answer.
import test_tabs { BrowserTab, css, open_blank_tab }
import ./dial_reader { face }
import ./dial_shapes { point }
import ./reader { first_verdict, verdict }

with test_tabs

fn open_on_phone(address: Str) -> BrowserTab {
  tab = open_blank_tab()
  tab.add_touch_screen()
  tab.resize(390, 800)
  tab.visit(address)
  tab
}

fn scrolled(tab: BrowserTab) -> F64 { -tab.bounding_box(css("html")).y }

// Returns whether the page scrolled.
fn swipe(tab: BrowserTab, target: Str, from: (F64, F64), by: (F64, F64)) -> Bool {
  tab.finger_down(target, from.0, from.1)
  before = scrolled(tab)
  tab.finger_move(target, from.0 + by.0, from.1 + by.1)
  tab.finger_up()
  scrolled(tab) != before
}

// A point of a slider, at a share of the way from its first stop to its last.
fn along(tab: BrowserTab, slider: Str, share: F64) -> (F64, F64) {
  (8.0 + share * (tab.bounding_box(slider).width - 16.0), 12.0)
}

fn knob_of(tab: BrowserTab, slider: Str) -> (F64, F64) {
  last = tab.attribute(slider, "max")?.to_float() else panic("a slider has an end")
  along(tab, slider, (tab.value(slider).to_float() else panic("a slider has a place")) / last)
}

const run_slider = "Backup runs for, slider"

test "a swipe up from a slider's line scrolls, and changes no figure" {
  tab = open_on_phone("/")
  expect swipe(tab, run_slider, (137.0, 12.0), (0.0, -200.0))
  expect tab.value("Backup runs for") == "14 min" and verdict(tab) == first_verdict
  expect tab.value(run_slider) == "13"
}

test "a swipe up from a knob between two stops keeps its figure, and a drag sideways changes it" {
  tab = open_on_phone("/")
  tab.type("Backup runs for", "61")
  tab.press("enter")
  (x, y) = knob_of(tab, run_slider)
  expect swipe(tab, run_slider, (x + each(0.0, 6.0), y), (0.0, -200.0))
  expect tab.value("Backup runs for") == "61 min"

  tab.finger_down(run_slider, x, y)
  tab.finger_move(run_slider, along(tab, run_slider, 0.0).0, y)
  expect tab.value("Backup runs for") == "1 min"
  tab.finger_up()
  expect tab.value("Backup runs for") == "1 min"
}

test "a swipe up from the bare outer ring or the dial's middle scrolls, and changes no start" {
  tab = open_on_phone("/")
  expect swipe(tab, face(), each((-143.5, -42.0), (0.0, 0.0)), (0.0, -270.0))
  expect tab.value("Backup first starts") == "00:00" and tab.value("Report first starts") == "00:38"
}

test "a finger drags an arc by its knob, and the page doesn't scroll" {
  tab = open_on_phone("/")
  expect not swipe(tab, face(), (41.5, 93.2), (-117.3, -24.9))  // From minute 13 to minute 19.
  expect tab.value("Report first starts") == "00:44"
}

test "a finger drags the shortest arc by any part of its knob" {
  tab = open_on_phone("/?a=10080,1,2520,One&b=10080,1,7560,Two")
  (name, x, start) = each(("One", 140.0, "day 2, 18:00"), ("Two", -102.0, "day 6, 06:00"))
  expect tab.value("{name} first starts") == start
  expect not swipe(tab, face(), (x, each(-9.0, 9.0)), (0.0, -80.0))
  expect tab.value("{name} first starts") != start
}

test "a tap on a slider's line still takes its knob there" {
  tab = open_on_phone("/")
  tab.finger_down(run_slider, 137.0, 12.0)
  tab.finger_up()
  expect tab.value("Backup runs for") == "105 min"
}

test "a swipe that wavers sideways before it scrolls changes no figure, and the mouse works after" {
  tab = open_on_phone("/")
  tab.finger_down(run_slider, 137.0, 12.0)
  tab.finger_move(run_slider, 127.0, 12.0)
  tab.finger_move(run_slider, 127.0, -188.0)
  tab.finger_up()
  expect scrolled(tab) > 100.0 and tab.address() == "/"
  tab.point_at(run_slider, 137.0, 12.0)
  tab.pointer_down()
  expect tab.value("Backup runs for") == "105 min"
  tab.point_at(run_slider, 8.0, 40.0)
  expect tab.value("Backup runs for") == "1 min"
}

type Percent = Int where 0 <= it <= 100
type DialMinute = Int where 0 <= it < 30
type SliderNumber = Int where 0 <= it < 7

// Up or down, and leaning by as much as 45 degrees.
data Stroke { is_down: Bool, lean: Percent }

fn Stroke.by(self) -> (F64, F64) {
  (F64(@lean - 50), if @is_down { 50.0 } else { -50.0 })
}

// The page would write this address otherwise, so even a change that's put back shows in it.
fn open_midway(address: Str) -> BrowserTab {
  tab = open_on_phone(address)
  tab.scroll_by(css("h1"), 0.0, 150.0)
  tab
}

test "a swipe from anywhere on any slider scrolls, and never changes a figure" (
  number: SliderNumber,
  place: Percent,
  stroke: Stroke,
) {
  set_time_limit(10m)

  // Most of these figures are between two stops.
  address = "/?way=b,31&a=91,61,62,One&b=182,10,38,Two"
  tab = open_midway(address)
  labels = ["repeats every", "runs for", "first starts"]
  fields = labels.flat_map(label => ["One {label}", "Two {label}"]) + ["Two may wait"]
  slider = "{fields[number]}, slider"
  stop = tab.value(slider)
  (from, (across, down)) = (along(tab, slider, F64(place) / 100.0), stroke.by())
  is_on_screen = 0.0 < tab.bounding_box(slider).x + from.0 + across < 389.0
  if swipe(tab, slider, from, (if is_on_screen { across } else { -across }, down)) {
    expect tab.address() == address and tab.value(slider) == stop
  } else {
    expect across.abs() == down.abs()  // The browser may take an exact diagonal for a drag.
  }
}

table Circle | radius: F64 {
  hub        | 40.0
  inner      | 102.0
  outer      | 140.0
  numerals   | 190.0
}

test "a swipe on the dial drags an arc that it begins on, and otherwise only scrolls" (
  starts: (DialMinute, DialMinute),
  lengths: (DialMinute, DialMinute),
  circle: Circle,
  minute: DialMinute,
  stroke: Stroke,
) {
  set_time_limit(10m)
  address = "/?a=90,{lengths.0 + 1},{starts.0},One&b=120,{lengths.1 + 1},{starts.1},Two"
  tab = open_midway(address)
  is_on_arc = match circle {
    :outer => (minute - starts.0).floor_mod(30) <= lengths.0
    :inner => (minute - starts.1).floor_mod(30) <= lengths.1
    :hub | :numerals => false
  }

  from = point((F64(minute) + 0.5) / 30.0, circle.radius)
  expect swipe(tab, face(), from, stroke.by()) == not is_on_arc
  expect is_on_arc or tab.address() == address
}
