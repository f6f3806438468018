// What the page tests do as its reader.
import test_tabs { BrowserTab, css, open_tab }
import ./link
import ./problem { Problem }
import ./rules/giving_way/fate { GivingWay }
import ./rules/job { Job }
import ./rules/schedule { Side }
import ./text/reading { read_span, read_start }

// Opens the page, and types each job's interval, length and first start.
pub fn open_with(backup: [Str], report: [Str]) -> BrowserTab {
  tab = open_tab("/")
  for at, label in ["repeats every", "runs for", "first starts"] {
    tab.type("Backup {label}", backup[at])
    tab.type("Report {label}", report[at])
  }

  tab
}

pub fn open_jobs(a: Job, b: Job) -> BrowserTab {
  open_tab("/?a={a.interval},{a.length},{a.start},One&b={b.interval},{b.length},{b.start},Two")
}

// Opens a way of giving way, in which the `giver` is called Giver and the other job Other.
pub fn open_way(way: GivingWay, giver: Side) -> BrowserTab {
  (job, other) = (way.job, way.other)
  open_tab(
    "/?way={giver.name},{way.wait}&{giver.name}={job.interval},{job.length},{job.start},Giver"
      + "&{giver.other().name}={other.interval},{other.length},{other.start},Other"
  )
}

// Opens the nightly backup and a sync, as in `open_sync("15,2,14", way: "b,0")`.
pub fn open_sync(sync: Str, way: Str = "neither,0") -> BrowserTab {
  open_tab("/?way={way}&a=1440,90,120,Backup&b={sync},Sync")
}

// Opens two jobs such as "60,12,0", with names that are as long and as wide as names can be.
pub fn open_with_longest_names(a: Str, b: Str, way: Str = "neither,0") -> BrowserTab {
  open_tab("/?way={way}&a={a},{"W".repeat(24)}&b={b},{"M".repeat(24)}")
}

// Copies the page's link, and opens it in another browser.
pub fn open_copied_link(tab: BrowserTab) -> BrowserTab {
  tab.click("Copy a link to this working")
  address = tab.copied() else panic("nothing was copied")
  open_tab("/?{address.cut('?').1 else ""}", browser: "phone")
}

// What the page makes of an address, which may begin with its "/".
pub fn problem_at(address: Str) -> Problem? {
  parameters = address.trim_prefix("/").trim_prefix("?").split('&').list()
  values = ["a=", "b=", "way="].map(name => {
    parameters
      .filter_map(it => it.strip_prefix(name))
      .first()
      .map(it => it.percent_decode_lenient().utf8_lossy())
  })

  link.read(values[0] else "", values[1] else "", way: values[2])
}

// The problem that the page is working.
pub fn problem_in(tab: BrowserTab) -> Problem {
  problem_at(tab.address()) else panic("the address has a problem in it")
}

pub fn job_in_fields(tab: BrowserTab, name: Str) -> Job? {
  Job {
    interval: try read_span(tab.value("{name} repeats every")),
    length: try read_span(tab.value("{name} runs for")),
    start: try read_start(tab.value("{name} first starts")),
  }
}

pub fn verdict(tab: BrowserTab) -> Text { tab.texts(css(".verdict")).join("") }

pub const all_clear = "They never collide. Leave both start times just as they are."
pub const first_verdict = "They collide. Start Report 6 minutes later, and they never will."

pub const neither_helps =
  "They collide, and neither a start time nor a cut in whole minutes can part them."

// The sentences of a remedy's note, as one `part` of the page has it.
pub fn note(tab: BrowserTab, part: Str = ".answer") -> List<Text> {
  tab.texts(css("{part} .trial span"))
}

pub fn put_back(tab: BrowserTab, part: Str = ".answer") {
  tab.click(css("{part} button", text: "Put it back"))
}

pub fn can_put_back(tab: BrowserTab) -> Bool { tab.is_visible("Put it back") }

pub fn sentences(tab: BrowserTab, article: Int) -> List<Text> {
  tab.texts(css("#article-{article} .prose > p"))
}

pub fn figures(tab: BrowserTab, article: Int) -> List<Text> {
  tab.texts(css("#article-{article} .equation, #article-{article} .term"))
}

// The numbers in an article's sum, each with its sign.
pub fn amounts(tab: BrowserTab, article: Int) -> List<Int> {
  tab.texts(css("#article-{article} .figure")).map(figure => {
    figure.replace("−", "-").replace(" ", "").replace(",", "").to_int() else panic("not a number")
  })
}

// The chosen columns of every row in an article's list, which it pages through to the end.
pub fn listed_rows(tab: BrowserTab, columns: [Int], article: Int = 6) -> List<List<Text>> {
  cells = columns.map(column => "#article-{article} tbody td:nth-child({column})").join(", ")
  next = css("#article-{article} [aria-label='Next page']")
  var rows = List<List<Text>>()
  loop {
    for row in tab.texts(css(cells)).chunks(columns.size) { rows.push(row) }

    if not tab.is_visible(next) or tab.is_disabled(next) { return rows }
    tab.click(next)
  }
}
