// The pictures of the timeline, straight and folded.
import ../desk { Outcome }
import ../rules/arcs { Arc, arc_of }
import ../rules/giving_way/real_runs { PicturedRun, around, runs_pictured }
import ../rules/giving_way/setbacks { Setback }
import ../rules/pattern { Collision }
import ../rules/timeline { Span, both_busy, busy, overview, run_span, strips }
import ../text/words
import ./typesetting { Name, if_nobody_gave_way }

const would_collide = " Red is where they would collide {if_nobody_gave_way}."

live settled = max(desk.jobs.a.start, desk.jobs.b.start)
live focus = desk.listed.first()?.from else Int(@settled)

// Where each kind of bar lies in a picture that's 10 high.
table Lane | top: Int | height: Int {
  a        | 1        | 4
  b        | 5        | 4
  both     | 0        | 10
}

// A picture of `window`, in which one unit across is a minute.
view Frame(window: Span, children: view()) {
  <svg
    class="lanes"
    viewBox="0 0 {window.length()} 10"
    preserveAspectRatio="none"
    aria-hidden="true"
  >
    children()
  </svg>
}

view Bars(lane: Lane, spans: List<Span>, origin: Int = 0) {
  <path
    class="bars bars-{lane.name}"
    d={
      spans
        .map(it => "M{it.from - origin} {lane.top}h{it.length()}v{lane.height}h{-it.length()}z")
        .join("")
    }
  />
}

view Lanes(window: Span) {
  (a, b) = (desk.jobs.a, desk.jobs.b)

  <Frame window={window}>
    <Bars lane={:a} spans={busy(a, window)} origin={window.from}/>
    <Bars lane={:b} spans={busy(b, window)} origin={window.from}/>
    <Bars lane={:both} spans={both_busy(a, b, window)} origin={window.from}/>
  </Frame>
}

pub view Overview() {
  window = overview(desk.jobs.a, desk.jobs.b, @focus)
  is_whole = window.from <= @settled and window.to == @settled + desk.whole.length

  <figure class="overview">
    <div class="ends">
      <span>{words.stamp(window.from)}</span><span>{words.stamp(window.to)}</span>
    </div>
    <Lanes window={window}/>
    if is_whole {
      <div
        class="brace"
        style.width="{100.0 * F64(desk.whole.length) / F64(window.length())}%"
      ></div>
    }
    <figcaption>
      if is_whole {
        "One whole pattern, from {words.moment(@settled)}, when both jobs have begun."
      } else {
        "Part of the pattern, which is too long to draw."
      }
      if desk.is_averted { "{would_collide}" } else if not desk.is_clear { " Collisions are red." }
    </figcaption>
  </figure>
}

// An arc laid flat. The frame cuts off what passes its end, and the second span brings that round.
fn unrolled(arc: Arc, dial: Int) -> List<Span> {
  [arc.from, arc.from - dial]
    .map(from => Span { from, to: from + arc.length })
    .filter(span => span.to > 0)
}

pub view Strips() {
  (a, b, dial) = (desk.jobs.a, desk.jobs.b, desk.turn)
  shown = strips(a, b, @focus)
  total = desk.whole.length / dial

  <figure class="strips">
    for at, strip in shown key at {
      <div class="strip"><span>{words.stamp(strip.from)}</span><Lanes window={strip}/></div>
    }
    <div class="strip stacked">
      <span>"stacked"</span>
      <Frame window={Span { from: 0, to: dial }}>
        <Bars lane={:a} spans={unrolled(arc_of(a, dial), dial)}/>
        <Bars lane={:b} spans={unrolled(arc_of(b, dial), dial)}/>
        <Bars lane={:both} spans={desk.shared.flat_map(arc => unrolled(arc, dial))}/>
      </Frame>
    </div>
    <figcaption>
      "The pattern makes {words.counted(total, "strip")} of {words.minutes(dial)}."
      if shown.size < total { " Here are {shown.size} of them, and the stack of them all." }
      if shown.size > total {
        " One more is drawn first, in which the jobs are getting started."
      }
      if desk.is_averted { "{would_collide}" }
    </figcaption>
  </figure>
}

// The two runs that make one collision.
pub view Meeting(collision: Collision) {
  (a, b) = (run_span(desk.jobs.a, collision.a_run), run_span(desk.jobs.b, collision.b_run))
  window = Span { from: min(a.from, b.from), to: max(a.to, b.to) }

  <Frame window={window}>
    <Bars lane={:a} spans={[a]} origin={window.from}/>
    <Bars lane={:b} spans={[b]} origin={window.from}/>
    <Bars
      lane={:both}
      spans={[Span { from: collision.from, to: collision.to }]}
      origin={window.from}
    />
  </Frame>
}

// The runs as they really go, around the `first` that gives way.
pub view RealRuns(outcome: Outcome, first: Setback) {
  (giver, way) = (outcome.giver, outcome.way)
  window = around(way, first)
  runs = runs_pictured(way, window)
  (held, skipped) =
    (runs.filter(run => run.fate is :held(_)), runs.filter(run => run.fate is :skipped))
  going = runs.filter(run => run.fate is not :skipped)
  (own, other) = if giver == :a { (Lane.a, Lane.b) } else { (Lane.b, Lane.a) }

  <figure class="real-runs">
    <div class="ends">
      <span>{words.stamp(window.from)}</span><span>{words.stamp(window.to)}</span>
    </div>
    if giver == :a {
      <Marks runs={runs} window={window} interval={way.job.interval}/>
    }
    <Frame window={window}>
      <Bars lane={other} spans={busy(way.other, window)} origin={window.from}/>
      <Bars lane={own} spans={going.map(run => run.span)} origin={window.from}/>
      <g class="skipped">
        <Bars lane={own} spans={skipped.map(run => run.span)} origin={window.from}/>
      </g>
      <path
        class="waits"
        d={
          held
            .map(run => "M{run.due - window.from} {own.top + 2}h{run.fate.minutes_waited()}")
            .join("")
        }
      />
    </Frame>
    if giver == :b {
      <Marks runs={runs} window={window} interval={way.job.interval}/>
    }
    <figcaption>
      "The runs as they really go, with "
      <Name side={:a}/>
      " above and "
      <Name side={:b}/>
      " below."
      if not skipped.is_empty() { " A skipped run is hollow, and marked\u{a0}" <b>"×"</b> "." }
      if not held.is_empty() {
        " A held run has a line from when it was due, and is marked\u{a0}" <b>"→"</b> "."
      }
    </figcaption>
  </figure>
}

// A bar may be only a hairline, so each held or skipped run also gets a mark of a fixed size.
view Marks(runs: List<PicturedRun>, window: Span, interval: Int) {
  <div class="marks" aria-hidden="true">
    for run in runs if run.fate is not :on_time {
      middle = F64(run.span.from - window.from) + F64(min(run.span.length(), interval)) / 2.0
      <span style.left="{100.0 * middle / F64(window.length())}%">
        if run.fate is :skipped { "×" } else { "→" }
      </span>
    }
  </div>
}
