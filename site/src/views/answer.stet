import ../desk
import ../text/words
import ./print { Name }
import ./remedy { no_interval }
import ./trial { DelayButton, TrialNote }

const no_cut = "They collide, and neither a start time nor a cut in whole minutes can part them."

// The result in brief, for a reader who won't stay for the working.
pub view Answer() {
  <section class="answer" class.is-clear={desk.is_clear} aria-live="polite" tabindex="-1">
    <h2>"Answer"</h2>
    if desk.listed.first() is some(first) {
      <p class="verdict"><Verdict/></p>
      <p>
        "The first collision is at {words.moment(first.from)}. "
        "They meet {words.times(desk.listed.size)} in every {words.period(words.span(desk.whole.length))}."
      </p>
      <NextStep/>
    } else {
      <p class="verdict">
        "They " <strong>"never collide"</strong> ". Leave both start times just as they are."
      </p>
      <p>"The whole pattern lasts {words.span(desk.whole.length)}, and is clear throughout."</p>
      <TrialNote/>
    }
  </section>
}

view Verdict() {
  match desk.advised {
    :delay(best) => {
      "They collide. Start " <Name side={best.delayed}/> " "
      <strong>"{words.minutes(best.delay)} later"</strong> ", and they never will."
    }
    :cut(minutes) => {
      "They collide, and no start time can part them. Together the runs must be "
      <strong>"{words.minutes(minutes)} shorter"</strong> "."
    }
    :new_interval(side, best) => {
      "{no_cut} Run " <Name side={side}/> " "
      <strong>"every {words.minutes(best.before.job(side).interval)}"</strong>
      if best.delay == 0 {
        ", and no delay is needed."
      } else {
        ", and start " <Name side={best.delayed}/> " "
        <strong>"{words.minutes(best.delay)} later"</strong> "."
      }
    }
    :nothing => "{no_cut} {no_interval}"
  }
}

view NextStep() {
  match desk.advised {
    :delay(best) => <DelayButton remedy={best}/>
    :cut(_) => {
      <button
        class="try"
        on.click={
          Window.scroll_to("article-5")
          Window.focus("article-5")
        }
      >
        "See what can be done"
      </button>
    }
    :new_interval(_, best) => {
      <button class="try" on.click={desk.try_remedy(best)}>"Try the new interval"</button>
    }
    :nothing => {}
  }
}
