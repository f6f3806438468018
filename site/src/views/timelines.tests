import test_tabs { BrowserTab, css, open_tab }
import ../reader { open_jobs, open_sync, open_way, open_with }
import ../rules/giving_way/way_model { SmallWay, slow_rows, slow_start }
import ../rules/job { Job, day, hour }
import ../rules/model {
  Early, Few, SmallJobs, is_running, slow_collisions, slow_pattern, slow_turn,
}
import ../rules/schedule { Side }
import ../text/reading { read_start }

with test_tabs

// Where each drawn bar starts, and how long it is.
fn bars(tab: BrowserTab, selector: Str) -> List<(Int, Int)> {
  outline = tab.attribute(css(selector), "d") else panic("bars have an outline")
  outline.split('M').list().filter_map(bar => {
    numbers = bar.replace("h", " ").replace("v", " ")
    [x, _, width, ..] = numbers.split(' ').list() else return none
    some((try x.to_int(), try width.to_int()))
  })
}

test "the overview draws every run of one pattern, and the collision" {
  tab = open_tab("/")
  expect tab.texts(css(".ends span")) == ["00:00", "06:38"]
  expect tab.attribute(css(".overview svg"), "viewBox") == "0 0 398 10"
  expect bars(tab, ".overview .bars-a") == [(0, 14), (90, 14), (180, 14), (270, 14), (360, 14)]
  expect bars(tab, ".overview .bars-b") == [(38, 10), (158, 10), (278, 10)]
  expect bars(tab, ".overview .bars-both") == [(278, 6)]

  // The brace marks the pattern, which is 360 of the 398 minutes.
  expect tab.attribute(css(".brace"), "style") is some(style) and style.contains("90.45")
}

test "the collision is in the same place on its strip as on the stack" {
  tab = open_tab("/")
  expect tab.texts(css(".strips figcaption")) == ["The pattern makes 12 strips of 30 minutes."]
  expect tab.texts(css(".strip:nth-of-type(9)")) == ["04:30"]
  expect bars(tab, ".strip:nth-of-type(9) .bars-both") == [(8, 6)]
  expect bars(tab, ".stacked .bars-both") == [(8, 6)]
  expect bars(tab, ".stacked .bars-b") == [(8, 10)]
  tab.type("Backup first starts", "0:25")
  expect bars(tab, ".stacked .bars-a") == [(25, 14), (-5, 14)]
}

test "a picture of part of the pattern says so" {
  tab = open_with(["100", "5", "0:00"], ["101", "5", "0:20"])
  expect tab.has_text(css(".overview"), "Part of the pattern")
  expect tab.has_text(css(".strips"), "10,100 strips of 1 minute. Here are 14 of them")
}

test "a first run that passes the top of the dial is drawn to its end" {
  tab = open_with(["60", "10", "0:55"], ["60", "20", "0:58"])
  expect bars(tab, ".stacked .bars-both") == [(58, 7), (-2, 7)]
  expect tab.texts(css(".strip")) == ["00:00", "01:00", "stacked"]
  expect bars(tab, ".strip:nth-of-type(1) .bars-both") == [(58, 2)]
  expect bars(tab, ".strip:nth-of-type(2) .bars-both") == [(0, 5), (58, 2)]
  expect tab.has_text(css(".strips"), "makes 1 strip of 60 minutes. One more is drawn first")
}

// The minutes of a picture that one kind of bar covers.
fn drawn(tab: BrowserTab, picture: Str, lane: Lane, width: Int) -> List<Int> {
  found = bars(tab, "{picture} .bars-{lane.name}")
  List
    .filled_by(width, minute => minute)
    .filter(minute => found.any(((from, length)) => from <= minute < from + length))
}

// Compares a picture with what the jobs do in `window`, and returns each lane's minutes.
fn check_picture(tab: BrowserTab, picture: Str, window: Span, a: Job, b: Job) -> List<List<Int>> {
  expect tab.attribute(css("{picture} svg"), "viewBox") == "0 0 {window.length()} 10"
  minutes = List.filled_by(window.length(), minute => minute)
  running = [a, b].map(job => minutes.filter(minute => is_running(job, window.from + minute)))
  lanes = Lane.all.map(lane => drawn(tab, picture, lane, window.length()))
  expect lanes == [running[0], running[1], running[0].filter(minute => running[1].has(minute))]
  lanes
}

fn labels(tab: BrowserTab, selector: Str) -> List<Int> {
  tab.texts(css(selector)).map(label => read_label(label) else panic("not a time"))
}

// Unlike a first start, a label may be past day 7.
fn read_label(label: Str) -> Int? {
  rest = label.strip_prefix("day ") else return Int(try read_start(label))
  (number, clock) = rest.cut(' ')
  (try number.replace(",", "").to_int() - 1) * day + try read_start(try clock)
}

test "the pictures show what their labels say, and a pattern's strips make the stack" (
  small: SmallJobs,
) {
  set_time_limit(5m)
  (a, b) = small.jobs()
  (tab, dial) = (open_jobs(a, b), slow_turn(a, b))

  ends = labels(tab, ".ends span")
  _ = check_picture(tab, ".overview", Span { from: ends[0], to: ends[1] }, a, b)
  begun = max(a.start, b.start)
  expect tab.has_text(css(".overview"), "One whole pattern")
    == (ends[0] <= begun and ends[1] == begun + slow_pattern(a, b))

  var pictures = List<List<List<Int>>>()
  for at, from in labels(tab, ".strip:not(.stacked)") {
    window = Span { from, to: from + dial }
    pictures.push(check_picture(tab, ".strip:nth-of-type({at + 1})", window, a, b))
  }

  is_partial = pictures.size * dial < slow_pattern(a, b)
  expect tab.has_text(css(".strips"), "Here are {pictures.size} of them") == is_partial
  expect tab.has_text(css(".strips"), "One more") == (pictures.size * dial > slow_pattern(a, b))
  for at, lane in Lane.all {
    on_strips = pictures.flat_map(lanes => lanes[at])
    stacked = drawn(tab, ".stacked", lane, dial)
    expect on_strips.all(minute => stacked.has(minute))
    expect is_partial or stacked.all(minute => on_strips.has(minute))
  }
}

fn is_red(tab: BrowserTab, picture: Str, window: Span, time: Int) -> Bool {
  drawn(tab, picture, :both, window.length()).has(time - window.from)
}

fn check_red_in_both(tab: BrowserTab, dial: Int, time: Int) {
  ends = labels(tab, ".ends span")
  expect is_red(tab, ".overview", Span { from: ends[0], to: ends[1] }, time)

  starts = labels(tab, ".strip:not(.stacked)")
  strip = Span { from: time - time % dial, to: time - time % dial + dial }
  expect starts.find(strip.from) is some(at)
    and is_red(tab, ".strip:nth-of-type({at + 1})", strip, time)
}

test "both pictures show a first collision that's weeks away" {
  tab = open_with(["200", "5", "0:00"], ["201", "5", "0:20"])
  expect tab.has_text(css(".answer"), "The first collision is at 14:00 on day 25.")
  check_red_in_both(tab, 1, 24 * day + 14 * hour)
}

type Turns = Int where 1 <= it <= 250

// Intervals that differ by one turn of the dial drift together slowly, in a pattern too long to
// draw.
test "both pictures show where the first collision begins, however late that is" (
  dial: Few,
  turns: Turns,
  length: Few,
  start: Early,
  is_swapped: Bool,
) {
  set_time_limit(5m)
  fast = Job { interval: dial * turns, length, start: 0 }
  slow = Job { interval: dial * (turns + 1), length: dial, start }
  (a, b) = if is_swapped { (slow, fast) } else { (fast, slow) }
  check_red_in_both(open_jobs(a, b), dial, slow_collisions(a, b)[0].0)
}

test "the real runs are drawn from the one before the first row to the one after it" {
  tab = open_sync("15,5,5", way: "b,60")
  expect tab.texts(css(".real-runs .ends span")) == ["01:50", "03:35"]
  expect bars(tab, ".real-runs svg > .bars-a") == [(10, 90)]
  expect bars(tab, ".real-runs svg > .bars-b") == [(0, 5), (100, 5)]
  expect bars(tab, ".skipped .bars") == [(15, 5), (30, 5), (45, 5), (60, 5), (75, 5)]
  expect bars(tab, ".waits") == [(90, 10)]
  expect tab.texts(css(".marks span")).join("") == "×××××→"

  // The arrow is under the middle of the held run.
  (frame, mark) =
    (tab.bounding_box(css(".real-runs svg")), tab.bounding_box(css(".marks span:last-child")))
  expect ((mark.x + mark.width / 2.0 - frame.x) / frame.width * 105.0 - 102.5).abs() < 0.5
}

test "the real runs are drawn where a walk through the minutes puts them" (
  small: SmallWay,
  giver: Side,
) {
  set_time_limit(5m)
  way = small.way()
  (tab, job) = (open_way(way, giver), way.job)
  first = slow_rows(way).first() else {
    expect tab.count(css(".real-runs")) == 0
    return
  }

  [from, to] = labels(tab, ".real-runs .ends span") else panic("a picture has two ends")
  expect from <= first.due[0] < to

  var going = Set<Int>(), skipped = Set<Int>(), waits = List<(Int, Int)>(), marks = ""
  for due in job.start..to by job.interval {
    start = slow_start(way, due) else {
      for minute in due..due + job.length { _ = skipped.add(minute) }
      marks += "×"
      continue
    }

    for minute in start..start + job.length { _ = going.add(minute) }
    if due < start < to {
      waits.push((due - from, start - due))
      marks += "→"
    }
  }

  minutes = List.filled_by(to - from, minute => Int(minute))
  (own, other) = if giver == :a { (Lane.a, Lane.b) } else { (Lane.b, Lane.a) }
  expect drawn(tab, ".real-runs svg >", other, to - from)
    == minutes.filter(minute => is_running(way.other, from + minute))
  expect drawn(tab, ".real-runs svg >", own, to - from)
    == minutes.filter(minute => going.has(from + minute))
  expect drawn(tab, ".skipped", own, to - from)
    == minutes.filter(minute => skipped.has(from + minute))
  expect bars(tab, ".waits") == waits and tab.texts(css(".marks span")).join("") == marks
}
