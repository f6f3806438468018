// What the page tests do as its reader.
import test_tabs { BrowserTab, css, open_tab }
import ./rules/giving_way { GivingWay }
import ./rules/job { Job }
import ./rules/schedule { Side }
import ./text/reading { read_span, read_start }

// Opens the page, and types each job's interval, length and first start.
pub fn open_with(backup: [Str], report: [Str]) -> BrowserTab {
  tab = open_tab("/")
  for at, label in ["repeats every", "runs for", "first starts"] {
    tab.type("Backup {label}", backup[at])
    tab.type("Report {label}", report[at])
  }

  tab
}

pub fn open_jobs(a: Job, b: Job) -> BrowserTab {
  open_tab("/?a={a.interval},{a.length},{a.start},One&b={b.interval},{b.length},{b.start},Two")
}

// Opens a way of giving way, in which the `giver` is called Giver and the other job Other.
pub fn open_way(way: GivingWay, giver: Side) -> BrowserTab {
  (job, other) = (way.job, way.other)
  open_tab(
    "/?way={giver.name},{way.wait}&{giver.name}={job.interval},{job.length},{job.start},Giver"
      + "&{giver.other().name}={other.interval},{other.length},{other.start},Other"
  )
}

// Opens the nightly backup and a sync, as in `open_sync("15,2,14", way: "b,0")`.
pub fn open_sync(sync: Str, way: Str = "neither,0") -> BrowserTab {
  open_tab("/?way={way}&a=1440,90,120,Backup&b={sync},Sync")
}

pub fn job_in_fields(tab: BrowserTab, name: Str) -> Job? {
  Job {
    interval: try read_span(tab.value("{name} repeats every")),
    length: try read_span(tab.value("{name} runs for")),
    start: try read_start(tab.value("{name} first starts")),
  }
}

pub fn verdict(tab: BrowserTab) -> Text { tab.texts(css(".verdict")).join("") }

pub const all_clear = "They never collide. Leave both start times just as they are."
pub const first_verdict = "They collide. Start Report 6 minutes later, and they never will."

pub const neither_helps =
  "They collide, and neither a start time nor a cut in whole minutes can part them."

pub fn sentences(tab: BrowserTab, article: Int) -> List<Text> {
  tab.texts(css("#article-{article} .prose > p"))
}

pub fn figures(tab: BrowserTab, article: Int) -> List<Text> {
  tab.texts(css("#article-{article} .equation, #article-{article} .term"))
}

// The numbers in an article's sum, each with its sign.
pub fn amounts(tab: BrowserTab, article: Int) -> List<Int> {
  tab.texts(css("#article-{article} .figure")).map(figure => {
    figure.replace("−", "-").replace(" ", "").replace(",", "").to_int() else panic("not a number")
  })
}

fn outline_numbers(tab: BrowserTab, selector: Str) -> List<F64> {
  outline = tab.attribute(css(selector), "d") else panic("a band has an outline")
  outline.split(' ').list().filter_map(word => word.to_float())
}

// Halfway between a drawn band's edges, which tells what ring it's in.
pub fn band_radius(tab: BrowserTab, selector: Str) -> F64 {
  numbers = outline_numbers(tab, selector)
  (numbers[2] + numbers[18]) / 2.0
}

// The minutes that a drawn band covers, going clockwise. They're measured from the three points on
// its outer edge, since its two ends alone can't tell a full turn from none.
pub fn band_minutes(tab: BrowserTab, selector: Str, dial: Int) -> List<Int> {
  if tab.count(css(selector)) == 0 { return [] }
  numbers = outline_numbers(tab, selector)
  full_turn = 2 * dial  // The middle of a band may be at a half minute.
  halves = [0, 7, 14].map(at => {
    degrees = numbers[at + 1].atan2(numbers[at]) * 57.29578 + 450.0
    (degrees / 360.0 * F64(full_turn)).round().to_int_clamped(0, 2 * full_turn) % full_turn
  })

  swept =
    (halves[1] - halves[0]).floor_mod(full_turn) + (halves[2] - halves[1]).floor_mod(full_turn)
  List.filled_by(swept / 2, at => (halves[0] / 2 + at) % dial)
}

// The chosen columns of every row in an article's list, which it pages through to the end.
pub fn listed_rows(tab: BrowserTab, columns: [Int], article: Int = 6) -> List<List<Text>> {
  cells = columns.map(column => "#article-{article} tbody td:nth-child({column})").join(", ")
  next = css("#article-{article} [aria-label='Next page']")
  var rows = List<List<Text>>()
  loop {
    for row in tab.texts(css(cells)).chunks(columns.size) { rows.push(row) }

    if not tab.is_visible(next) or tab.is_disabled(next) { return rows }
    tab.click(next)
  }
}
