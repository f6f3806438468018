// The seventh article, which follows the runs of a job that gives way as they really go.
import ../desk { Outcome }
import ../rules/giving_way/best_start { best_start }
import ../rules/giving_way/fate { GivingWay }
import ../rules/giving_way/setbacks { Setback, setbacks, toll_in_list }
import ../rules/giving_way/starts { longest_between_starts }
import ../rules/giving_way/toll { Toll }
import ../text/words { counted, minutes, stamp }
import ./advised_start { StartInstead }
import ./paged_list { PagedList, max_printed }
import ./timelines { RealRuns }
import ./trial { TrialNote }
import ./typesetting { Article, Name, Term }

const headings = [("number", "No."), ("due", "Due"), ("fate", "Fate"), ("again", "Again at")]

live rows = desk.giving_way.map(outcome => setbacks(outcome.way)) else []

pub view GivingWayArticle() {
  outcome = desk.giving_way else return
  (way, toll) = (outcome.way, outcome.toll)

  <Article number={7} title="Giving way">
    <Rule outcome={outcome}/>
    <p>
      if longest_between_starts(way) is some(longest) {
        "The longest time from one of its starts to the next is "
        <strong>{minutes(longest)}</strong> "."
      } else {
        <em class="caution">"Every run is skipped, so it would never run once both have begun."</em>
      }
    </p>
    <BestDelay outcome={outcome}/>
    <TrialNote/>
    view margin() {
      <div class="sum">
        <Term amount={toll.on_time} note="on time"/>
        <Term sign="+" amount={toll.held} note="held"/>
        <Term sign="+" amount={toll.skipped} note="skipped"/>
        <Term amount={way.runs_in_pattern()} note="in a pattern" is_total={true}/>
      </div>
      <div class="sum"><Term amount={toll.waited} note="minutes waited"/></div>
    }
    view plate() {
      if @rows.first() is some(first) {
        <RealRuns outcome={outcome} first={first}/>
        <SetbackList way={way}/>
      }
    }
  </Article>
}

view Rule(outcome: Outcome) {
  Outcome { giver, way, toll } = outcome

  <p>
    if desk.is_clear {
      <Name side={giver}/> " is clear of " <Name side={giver.other()}/> " anyway, so "
      <strong>"no run needs to give way"</strong> "."
    } else {
      <Name side={giver}/> " has {counted(toll.runs(), "run")} in a pattern, and "
      <strong>"{(toll.held + toll.skipped).with_commas()} would collide"</strong> " with "
      <Name side={giver.other()}/> ", as in § 6. "
      if way.wait == 0 {
        "Such a run may not wait, so it is skipped."
      } else {
        "Such a run is held until it can go clear, if that is within {minutes(way.wait)} "
        "and it ends by the time the next is due. Otherwise it is skipped."
      }
    }
  </p>
}

// A run that's saved may cost more waiting.
fn saving(now: Toll, then: Toll) -> Text {
  (runs, waiting) = (now.skipped - then.skipped, now.waited - then.waited)
  if runs == 0 { return "{minutes(waiting)} of waiting" }
  saved = "{counted(runs, "run")} from being skipped"
  if waiting > 0 { return "{saved}, and {minutes(waiting)} of waiting" }
  if waiting < 0 { "{saved}, for {minutes(-waiting)} more of waiting" } else { saved }
}

view BestDelay(outcome: Outcome) {
  live best = best_start(desk.jobs, outcome.giver, outcome.way.wait)

  if @best.delay == 0 {
    <p>"No delay would save anything, so its start is " <strong>"already best"</strong> "."</p>
  } else {
    <p>
      "Its best delay is " <strong>{minutes(@best.delay)}</strong>
      ", which saves {saving(outcome.toll, @best.toll)}. "
      "That leaves {@best.toll.skipped.with_commas()} skipped and {minutes(@best.toll.waited)} waited. "
      <StartInstead start={@best.start}/>
    </p>
    <div class="choices">
      <button class="try" on.click={desk.try_best_start(@best)}>"Try the best delay"</button>
    </div>
  }
}

view SetbackList(way: GivingWay) {
  <div class="setbacks">
    <PagedList rows={@rows} label="Held and skipped runs" headings={headings}>
      view cell(row, field) {
        (due, last_due) = (way.job.start_of(row.run), way.job.start_of(row.run + row.count - 1))
        match (field, row.fate) {
          ("due", _) if row.count > 1 => "{stamp(due)} to {stamp(last_due)}"
          ("due", _) => "{stamp(due)}"
          ("fate", :held(wait)) => "held {words.short_span(wait)}, until {stamp(due + wait)}"
          ("fate", _) => "{counted(row.count, "run")} skipped"
          else => "{stamp(due + desk.whole.length)}"
        }
      }
      view unprinted() {
        rest = toll_in_list(@rows[max_printed..])
        "{counted(rest.skipped, "run")} skipped, {rest.held.with_commas()} held "
        "and {minutes(rest.waited)} waited"
      }
    </PagedList>
  </div>
}
