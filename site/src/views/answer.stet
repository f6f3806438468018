import ../desk { Outcome }
import ../rules/giving_way/offers { gentlest }
import ../rules/schedule { Side }
import ../text/words
import ./buttons { DelayButton }
import ./suggestions { OfferItem, RoundStarts, no_interval }
import ./trial { TrialNote }
import ./typesetting { Name }

const no_cut = "They collide, and neither a start time nor a cut in whole minutes can part them."

// The result in brief, for a reader who won't stay for the working.
pub view Answer() {
  is_success = desk.is_clear or (desk.giving_way is some(outcome) and not outcome.toll.skips_all())

  <section class="answer" class.is-clear={is_success} aria-live="polite" tabindex="-1">
    <h2>"Answer"</h2>
    if desk.is_averted and desk.giving_way is some(outcome) {
      <GivingWayVerdict outcome={outcome}/>
    } else if desk.listed.first() is some(first) {
      <p class="verdict"><Verdict/></p>
      <p>
        "The first collision is at {words.moment(first.from)}. "
        "They meet {words.times(desk.listed.size)} in every {words.period(words.span(desk.whole.length))}."
      </p>
      <NextStep/>
      if gentlest(desk.offered) is some(offer) {
        <ul class="options"><OfferItem offer={offer} opening="Or let" id="best-offer"/></ul>
      }
    } else {
      <p class="verdict">
        "They " <strong>"never collide"</strong> ". Leave both start times just as they are."
      </p>
      <p>"The whole pattern lasts {words.span(desk.whole.length)}, and is clear throughout."</p>
      <TrialNote/>
    }
    for side in Side.all {
      if desk.jobs.job(side).runs_into_itself() {
        <p class="caution">
          "Take care: " <Name side={side}/> " is still running when its own next run starts."
        </p>
      }
    }
  </section>
}

fn how_many_are(count: Int) -> Text {
  match count {
    0 => "none is"
    1 => "1 is"
    else => "{count.with_commas()} are"
  }
}

view GivingWayVerdict(outcome: Outcome) {
  (giver, toll) = (outcome.giver, outcome.toll)

  <p class="verdict">
    if toll.skips_all() {
      "Take care: by giving way, " <Name side={giver}/> " " <strong>"would never run"</strong>
      " once both jobs have begun."
    } else {
      "They " <strong>"never collide"</strong> ", so long as " <Name side={giver}/> " gives way."
    }
  </p>
  <p>
    "It has {words.counted(toll.runs(), "run")} in every {words.period(words.span(desk.whole.length))}: "
    "{how_many_are(toll.skipped)} skipped, and {how_many_are(toll.held)} held."
  </p>
  <TrialNote/>
}

view Verdict() {
  match desk.advised {
    :delay(best) => {
      "They collide. Start " <Name side={best.delayed}/> " "
      <strong>"{words.minutes(best.delay)} later"</strong> ", and they never will."
    }
    :cut(minutes) => {
      "They collide, and no start time can part them. Together the runs must be "
      <strong>"{words.minutes(minutes)} shorter"</strong> "."
    }
    :new_interval(side, best) => {
      "{no_cut} Run " <Name side={side}/> " "
      <strong>"every {words.minutes(best.before.job(side).interval)}"</strong>
      if best.delay == 0 {
        ", and no delay is needed."
      } else {
        ", and start " <Name side={best.delayed}/> " "
        <strong>"{words.minutes(best.delay)} later"</strong> "."
      }
    }
    :nothing => "{no_cut} {no_interval}"
  }
}

view NextStep() {
  match desk.advised {
    :delay(best) => {
      <DelayButton remedy={best}/>
      <RoundStarts sides={[best.delayed]} place="best-round"/>
    }
    :cut(_) => {
      <button
        class="try"
        on.click={
          Window.scroll_to("article-5")
          Window.focus("article-5")
        }
      >
        "See what can be done"
      </button>
    }
    :new_interval(_, best) => {
      <button class="try" on.click={desk.try_remedy(best)}>"Try the new interval"</button>
    }
    :nothing => {}
  }
}
