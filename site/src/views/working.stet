// The first four articles, which go from the two intervals to whether the arcs can fit.
import ../desk
import ../rules/arcs { arc_of }
import ../rules/fold { gap }
import ../rules/job { day }
import ../rules/schedule { Side }
import ../text/words { minutes, period, times }
import ./timelines { Overview, Strips }
import ./typesetting { Article, Division, Name, Term, if_nobody_gave_way }

const year = 365 * day

pub view Repeating() {
  (a, b, whole) = (desk.jobs.a, desk.jobs.b, desk.whole)

  <Article number={1} title="How often the pattern repeats">
    <p>
      <Name side={:a}/> " starts every {period(minutes(a.interval))}, and "
      <Name side={:b}/>
      " every {if b.interval == 1 { "minute" } else { b.interval.with_commas() }}. "
      "The least number that both divide is {whole.length.with_commas()}. "
      "In that many minutes the one runs {times(whole.a_runs)}, and the other {times(whole.b_runs)}."
    </p>
    <p>
      "So the whole pattern repeats every " <strong>{period(words.span(whole.length))}</strong> "."
      if whole.length >= 2 * year { " That is about {(whole.length + year / 2) / year} years." }
    </p>
    view margin() {
      for side in Side.all {
        interval = desk.jobs.job(side).interval
        runs = whole.length / interval
        <div class="equation">
          "{runs.with_commas()} × {interval.with_commas()} = {whole.length.with_commas()}"
        </div>
      }
      <i>"The least common multiple."</i>
    }
    view plate() { <Overview/> }
  </Article>
}

// Euclid's rule, as (dividend, divisor) for each division. The last divisor is the dial's turn.
fn divisions(first: Int, second: Int) -> List<(Int, Int)> {
  var steps = List<(Int, Int)>(), dividend = max(first, second), divisor = min(first, second)
  while divisor > 0 {
    steps.push((dividend, divisor))
    (dividend, divisor) = (divisor, dividend % divisor)
  }

  steps
}

pub view Folding() {
  <Article number={2} title="Folding the timeline">
    <p>
      "The longest span that divides both intervals is " <strong>{minutes(desk.turn)}</strong> ". "
      "Cut the timeline into strips of that length, and stack them. "
      "Every run of a job lands in the same place."
    </p>
    <p>
      "Bend the stack into a ring, and you have the dial. "
      "If both jobs use a minute of it, then sooner or later they use it on the same strip. "
      "If they share none, they can never meet."
    </p>
    view margin() {
      for at, step in divisions(desk.jobs.a.interval, desk.jobs.b.interval) key at {
        <Division dividend={step.0} divisor={step.1}/>
      }
      <i>"Divide by each remainder until nothing is left. The last divisor is the span."</i>
    }
    view plate() { <Strips/> }
  </Article>
}

pub view Placing() {
  <Article number={3} title="Placing the arcs">
    for side in Side.all {
      <Placement side={side}/>
    }
    <Sharing/>
    view margin() {
      for side in Side.all {
        <Division dividend={desk.jobs.job(side).start} divisor={desk.turn}/>
      }
      <i>"Count each start in minutes from the first midnight. The remainder is its place."</i>
    }
  </Article>
}

view Placement(side: Side) {
  placed = desk.jobs.job(side)
  arc = arc_of(placed, desk.turn)

  <p>
    <Name side={side}/> " first starts at {words.moment(placed.start)}, "
    "which is minute {arc.from.with_commas()} of the dial. "
    if arc.length == desk.turn {
      "Its arc goes all the way round."
    } else if arc.from + arc.length > desk.turn {
      "Its arc passes the top, and ends at {arc.end(desk.turn).with_commas()}."
    } else {
      "Its arc ends at {arc.end(desk.turn).with_commas()}."
    }
    if placed.runs_into_itself() {
      " " <em class="caution">"Take care: it is still running when its own next run starts."</em>
    }
  </p>
}

view Sharing() {
  (a, b) = (desk.jobs.a, desk.jobs.b)
  collide: Text = if desk.is_averted { "would collide {if_nobody_gave_way}" } else { "collide" }

  <p>
    if desk.shared_minutes == desk.turn {
      "The arcs share " <strong>"the whole dial"</strong> ". So the jobs {collide}."
    } else if not desk.is_clear {
      places = desk.shared.map(
        arc => "from {arc.from.with_commas()} to {arc.end(desk.turn).with_commas()}"
      )
      "The arcs share " <strong>{minutes(desk.shared_minutes)}</strong>
      ", {places.join(" and ")}. So the jobs {collide}."
    } else if gap(a, b) == a.length or gap(b, a) == b.length {
      "The arcs " <strong>"only touch"</strong>
      ". One job ends just as the other starts, and that is no collision."
    } else {
      "The arcs " <strong>"lie apart"</strong> ". So the jobs never collide."
    }
  </p>
}

pub view Fitting() {
  (a, b) = (desk.jobs.a, desk.jobs.b)

  <Article number={4} title="Whether there is room">
    <p>
      "Laid end to end, the two runs take {minutes(a.length + b.length)}. "
      "The dial holds {desk.turn.with_commas()}."
    </p>
    <p>
      if desk.spare >= 0 {
        "So the arcs " <strong>"can fit"</strong> " side by side, "
        "with {if desk.spare == 0 { "nothing" } else { minutes(desk.spare) }} to spare."
      } else {
        "So the arcs " <strong>"cannot fit"</strong> ". They are {minutes(-desk.spare)} too long. "
        if desk.is_averted {
          "Turn them as you please, the jobs would still collide {if_nobody_gave_way}."
        } else {
          "Turn them as you please, they will still overlap."
        }
      }
    </p>
    view margin() {
      <Term amount={a.length} note={desk.current.name(:a)}/>
      <Term sign="+" amount={b.length} note={desk.current.name(:b)}/>
      <Term amount={a.length + b.length} note="together" is_total={true}/>
      if desk.spare >= 0 {
        <Term sign="+" amount={desk.spare} note="to spare"/>
        <Term amount={desk.turn} note="the dial" is_total={true}/>
      } else {
        <Term sign="−" amount={desk.turn} note="the dial"/>
        <Term amount={-desk.spare} note="too long" is_total={true}/>
      }
    }
  </Article>
}
